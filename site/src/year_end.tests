import ./fixtures { company, hub, lab, lamps_with_lab, lamps_with_ranges, maker, range, shop }
import ./report { work_out }

fn assessed(sheet: Sheet, id: CompanyId) -> Assessment { work_out(sheet).assessments[id] }

test "each measure has its own base, without what's passed through" {
  sheet = lamps_with_lab()
  expect [maker, shop, lab].map(id => assessed(sheet, id)) == [
    Assessment {
      profit: 2000_00,
      base: 53_000_00,
      percent: 3_77,
      finding: :tested(:below),
      adjustment: 1180_00,
    },
    Assessment {
      profit: 600_00,
      base: 80_000_00,
      percent: 75,
      finding: :tested(:below),
      adjustment: 1800_00,
    },
    Assessment {
      profit: 750_00,
      base: 4250_00,
      percent: 17_65,
      finding: :tested(:above),
      adjustment: -537_50,
    },
  ]
}

test "the measure is the range's, whatever the card says" {
  var sheet = lamps_with_ranges()
  sheet.set_range(maker, range(:operating_margin, 3, 4, 5))
  sheet.set_range(shop, range(:total_costs, 0, 0, 1))
  expect [maker, shop].map(id => assessed(sheet, id)) == [
    Assessment { profit: 2000_00, base: 55_000_00, percent: 3_64, finding: :tested(:within) },
    Assessment { profit: 600_00, base: 79_400_00, percent: 76, finding: :tested(:within) },
  ]
}

test "the company that keeps what's left isn't tested, even if it has a range" {
  var sheet = lamps_with_ranges()
  expect assessed(sheet, hub) == Assessment { profit: 22_500_00, finding: :untested(:is_principal) }
  sheet.set_range(hub, range(:operating_margin, 1, 2, 3))
  expect assessed(sheet, hub) == Assessment {
    profit: 22_500_00,
    base: 72_000_00,
    percent: 31_25,
    finding: :untested(:is_principal),
  }
}

test "a company isn't tested without a range, or without a base above zero" {
  var sheet = lamps_with_ranges()
  idle = sheet.add_supplier(company("Idle", :eur, :markup, 5))
  expect assessed(sheet, idle) == Assessment { profit: 0, finding: :untested(:no_range) }
  sheet.set_range(idle, range(:total_costs, 1, 2, 3))
  expect assessed(sheet, idle) == Assessment { profit: 0, base: 0, finding: :untested(:no_costs) }

  // Customers don't even pay for the freight.
  sheet.market_price.price = 9
  expect assessed(sheet, shop)
    == Assessment { profit: -16_200_00, base: -800_00, finding: :untested(:no_sales) }
}
