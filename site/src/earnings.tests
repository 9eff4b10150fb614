import ./examples { Example }
import ./fixtures { caps, cost, hub, kettles_in_stock, maker }
import ./money { Quote }
import ./report { work_out }
import ./sheet { Company, Cost, Sheet }

fn misses(sheet: Sheet) -> List<Earning?> {
  report = work_out(sheet)
  report.billings().map(billing => off_policy(report, billing))
}

test "an ordinary product has nothing to point out" {
  sheet = each(kettles_in_stock(), Example.bikes.sheet(), Example.coffee.sheet(), caps(180))
  expect misses(sheet).all(miss => miss is none)
}

test "a markup is held against the cost, and a margin against the price" {
  // A cap costs 0.00424, and is sold for 0.0044 and then for 0.0049.
  expect misses(caps(4.24))
    == [Earning { profit: 1600_00, base: 42_400_00 }, Earning { profit: 5000_00, base: 49_000_00 }]
}

test "what the last company keeps of a passed-through cost's rounding is pointed out" {
  var sheet = caps(10)
  freight = Quote { price: 2500, currency: :eur, per: 10_000_000 }
  sheet.add_cost(Cost {
    ..cost("Freight", maker, 0, :eur),
    quote: freight,
    is_passed_through: true,
  })

  sheet.market_price = Quote { price: 0.0203, currency: :eur }
  sheet.set_principal(maker)

  // The freight comes off the market price as 0.0003, so Hub gets 500 on top of its 20,000.
  expect misses(sheet) == [none, Earning { profit: 20_500_00, base: 200_500_00 }]
}

test "a company that the market can't pay isn't put down to rounding" {
  var sheet = kettles_in_stock()
  sheet.market_price = Quote { price: 12, currency: :eur }
  sheet.set_principal(hub)
  expect misses(sheet).all(miss => miss is none)
}
