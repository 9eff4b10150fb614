import ./examples { Example }
import ./fixtures { caps, cost, hub, kettles_in_stock, maker }
import ./money { Quote }
import ./report { work_out }
import ./sheet { Company, Cost, Sheet }

fn misses(sheet: Sheet) -> List<Earning?> {
  report = work_out(sheet)
  report.billings().map(billing => off_policy(report, billing))
}

test "an ordinary product has nothing to point out" {
  sheet = each(kettles_in_stock(), Example.bikes.sheet(), Example.coffee.sheet(), caps(180))
  expect misses(sheet).all(miss => miss is none)
}

test "cheap goods have nothing to point out in a large batch" {
  expect misses(caps(each(0.04, 0.84, 4.24))).all(miss => miss is none)
}

test "a markup is held against the cost, and a margin against the price" {
  // A hundred caps cost 0.424, and are sold for 0.4452 and then for 0.4947.
  var sheet = caps(4.24)
  sheet.set_made(100)
  expect misses(sheet) == [Earning { profit: 3, base: 42 }, Earning { profit: 4, base: 49 }]
}

test "what the last company keeps of a passed-through cost's rounding is pointed out" {
  var sheet = caps(10)
  freight = Quote { price: 2500, currency: :eur, per: 10_000_000 }
  sheet.add_cost(Cost {
    ..cost("Freight", maker, 0, :eur),
    quote: freight,
    is_passed_through: true,
  })

  sheet.market_price = Quote { price: 0.0203, currency: :eur }
  sheet.set_principal(maker)
  expect misses(sheet) == [none, none]

  // Customers pay 0.3654 for 18, whose freight of 0.0045 is billed as nothing. The goods are
  // 0.3248.
  sheet.set_made(18)
  expect misses(sheet) == [none, Earning { profit: 5, base: 37 }]
}

test "a company that the market can't pay isn't put down to rounding" {
  var sheet = kettles_in_stock()
  sheet.market_price = Quote { price: 12, currency: :eur }
  sheet.set_principal(hub)
  expect misses(sheet).all(miss => miss is none)
}
