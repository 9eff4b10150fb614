import ./drawn { Reach, drawn_royalties, drawn_year }
import ./fixtures {
  booked, brand, company, cost, lab, lamps_with_lab, lamps_with_ranges, maker, range, shop,
}
import ./report { work_out }
import ./sheet { Cost }
import ./statements

fn assessed(sheet: Sheet, id: CompanyId) -> Assessment { work_out(sheet).assessments[id] }

test "each measure has its own base, without what's passed through" {
  sheet = lamps_with_lab()
  expect [maker, shop, lab].map(id => assessed(sheet, id)) == [
    Assessment {
      profit: 2000_00,
      base: 53_000_00,
      percent: 3_77,
      finding: :tested(:below),
      adjustment: 1180_00,
    },
    Assessment {
      profit: 600_00,
      base: 80_000_00,
      percent: 75,
      finding: :tested(:below),
      adjustment: 1800_00,
    },
    Assessment {
      profit: 750_00,
      base: 4250_00,
      percent: 17_65,
      finding: :tested(:above),
      adjustment: -537_50,
    },
  ]
}

test "the measure is the range's, whatever the card says" {
  var sheet = lamps_with_ranges()
  sheet.set_range(maker, range(:operating_margin, 3, 4, 5))
  sheet.set_range(shop, range(:total_costs, 0, 0, 1))
  expect [maker, shop].map(id => assessed(sheet, id)) == [
    Assessment { profit: 2000_00, base: 55_000_00, percent: 3_64, finding: :tested(:within) },
    Assessment { profit: 600_00, base: 79_400_00, percent: 76, finding: :tested(:within) },
  ]
}

test "the company that keeps what's left isn't tested, even if it has a range" {
  var sheet = lamps_with_ranges()
  expect assessed(sheet, brand)
    == Assessment { profit: 22_500_00, finding: :untested(:is_principal) }
  sheet.set_range(brand, range(:operating_margin, 1, 2, 3))
  expect assessed(sheet, brand) == Assessment {
    profit: 22_500_00,
    base: 72_000_00,
    percent: 31_25,
    finding: :untested(:is_principal),
  }
}

test "a company isn't tested without a range, or without a base above zero" {
  var sheet = lamps_with_ranges()
  idle = sheet.add_supplier(company("Idle", :eur, :markup, 5))
  expect assessed(sheet, idle) == Assessment { profit: 0, finding: :untested(:no_range) }
  sheet.set_range(idle, range(:total_costs, 1, 2, 3))
  expect assessed(sheet, idle) == Assessment { profit: 0, base: 0, finding: :untested(:no_costs) }

  // Customers don't even pay for the freight.
  sheet.market_price.price = 9
  expect assessed(sheet, shop)
    == Assessment { profit: -16_200_00, base: -800_00, finding: :untested(:no_sales) }
}

test "each booked adjustment is an invoice from the company that gains, in its currency" {
  expect work_out(lamps_with_lab()).adjustments.is_empty()
  report = work_out(booked(lamps_with_lab()))
  expect report.adjustments.all(it => it.purpose == :adjustment)
  expect report.adjustments.map(it => (it.seller, it.buyer, it.currency, it.amount, it.reported))
    == [
      (maker, brand, :eur, 1180_00, 1180_00),
      (shop, brand, :usd, 2250_00, 1800_00),
      (brand, lab, :eur, 537_50, 537_50),
    ]
  expect [maker, brand, shop, lab].map(id => report.books.account(id).profit())
    == [3180_00, 15_557_50, 2400_00, 212_50]
}

test "a company that's outside its range by less than a coin gets no invoice" {
  var sheet = booked(lamps_with_ranges())
  tiny = sheet.add_supplier(company("Tiny", :eur, :markup, 0))
  sheet.add_cost(Cost { ..cost("Ink", brand, 0.0001, :eur), supplier: :group(tiny) })
  sheet.set_range(tiny, range(:total_costs, 1, 2, 3))
  report = work_out(sheet)
  expect report.assessments[tiny].finding == :tested(:below) and report.adjustments.size == 2
}

test "at any size, booking brings each adjusted company to its median, at no cost to the group" (
  seed: u64,
  reach: Reach,
) {
  var sheet = each(drawn_year(seed, reach), drawn_royalties(seed, reach))
  sheet.are_adjustments_booked = false
  report = work_out(booked(sheet)) catch TooLarge(_) { return }
  proposed = work_out(sheet)
  expect report.books.group_profit() == proposed.books.group_profit()
  expect report.books.company_profits() == proposed.books.company_profits()
  for closing in statements.closings(proposed) {
    (found, profit) = (closing.assessment, report.books.account(closing.id).profit())
    expect found.profit == proposed.books.account(closing.id).profit()
    expect profit == closing.profit_afterwards()
    if found.finding is :tested(:below | :above) and sheet.principal is not none {
      median = sheet.company(closing.id).range?.median else panic("it has a range")
      base = found.base else panic("it has a base")
      expect (i128(profit) * 100_00 - i128(base) * median.units).abs() <= 50_00
    } else if closing.id != sheet.principal {
      expect profit == found.profit
    }
  }
}

// With the last company keeping what's left, every other price is built up. report.tests has the
// prices that are worked back.
test "at any size, what's passed through moves no royalty, base or adjustment by a coin" (
  seed: u64,
) {
  var sheet = booked(each(drawn_year(seed, :ordinary), drawn_royalties(seed, :ordinary)))
  last = sheet.chain[sheet.chain.size - 1].company
  sheet.set_principal(last)
  report = work_out(sheet) catch TooLarge(_) { return }
  without = work_out(sheet.without_passed_through())
  expect report.royalties == without.royalties and report.adjustments == without.adjustments
  for id, _ in sheet.companies {
    expect id == last or report.assessments[id] == without.assessments[id]
  }
}
