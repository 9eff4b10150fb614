import ./fixtures { charge, company, cost, exactly, hub, kettles, lab, maker, shop }
import ./money { Price, Quote }
import ./sheet { CompanyId, Kind, Supplier }

fn figures(sheet: Sheet) -> List<UnitPrice> { prices(sheet).map(it => it.price) }

fn all_exactly(typed: [Price]) -> List<UnitPrice> { typed.map(exactly) }

fn sold_at(price: Price, principal: CompanyId) -> Sheet {
  var sheet = kettles()
  sheet.market_price = Quote { price, currency: :eur }
  sheet.set_principal(principal)
  sheet
}

test "prices build up from cost, each in its seller's currency" {
  expect prices(kettles()) == [charge(440, :cny), charge(72, :eur), charge(125, :usd)]
}

test "a supplier in the group marks up its cost, unless that's passed through" {
  design = Cost { ..cost("Design", maker, 10, :eur), supplier: :group(lab) }
  expect charge_for(kettles(), design, :gbp) == exactly(9.6)
  expect charge_for(kettles(), Cost { ..design, is_passed_through: true }, :eur) == exactly(10)
}

test "after the principal, prices are worked back from what customers pay" {
  // Of 130, 10 is passed through. Shop keeps a quarter of 120, and spends 3 on delivery.
  expect figures(sold_at(130, hub)) == all_exactly([440, 87, 150])

  // Hub's 87 is 72.50 and 20%, of which 5 is packing.
  expect figures(sold_at(130, maker)) == all_exactly([540, 87, 150])
  expect figures(sold_at(130, shop)) == all_exactly([440, 72, 150])
}

test "at the built-up price, it doesn't matter which company is the principal" {
  expect figures(sold_at(110, each(maker, hub, shop))) == figures(kettles())
}

test "a resale margin isn't taken on a cost that customers pay back" {
  var sheet = sold_at(150, maker)
  sheet.add_cost(Cost {
    ..cost("Lids", each(maker, hub, shop), 20, :eur),
    kind: each(Kind.all),
    supplier: each(Supplier.outside("Acme"), Supplier.group(lab)),
    is_passed_through: true,
  })

  expect figures(sheet) == figures(sold_at(130, maker))
}

test "no price is below zero, however little customers pay" {
  expect figures(sold_at(12, maker)) == all_exactly([0, 0, 2.5])
  expect figures(sold_at(0, maker)) == all_exactly([0, 0, 0])
}

test "prices that grow beyond any real figure are refused" {
  var sheet = kettles()
  for _ in 0..4 {
    _ = sheet.add_to_chain(company("Greedy", :eur, :margin, 99.99))
  }

  expect prices(sheet) fails TooLarge {}
}
