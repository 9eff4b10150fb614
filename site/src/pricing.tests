import ./fixtures { company, cost, hub, kettles, lab, maker, shop }
import ./sheet { CompanyId, Kind, Supplier }

fn figures(sheet: Sheet) -> List<Price> { prices(sheet).map(quote => quote.price) }

fn sold_at(price: Price, principal: CompanyId) -> Sheet {
  var sheet = kettles()
  sheet.market_price = Quote { price, currency: :eur }
  sheet.set_principal(principal)
  sheet
}

test "prices build up from cost, each in its seller's currency" {
  expect prices(kettles()) == [
    Quote { price: 440, currency: :cny },
    Quote { price: 72, currency: :eur },
    Quote { price: 125, currency: :usd },
  ]
}

test "a supplier in the group marks up its cost, unless that's passed through" {
  design = Cost { ..cost("Design", maker, 10, :eur), supplier: :group(lab) }
  expect charge_for(kettles(), design) == Quote { price: 9.6, currency: :gbp }
  expect charge_for(kettles(), Cost { ..design, is_passed_through: true }) == design.quote
}

test "after the principal, prices are worked back from what customers pay" {
  // Of 130, 10 is passed through. Shop keeps a quarter of 120, and spends 3 on delivery.
  expect figures(sold_at(130, hub)) == [440, 87, 150]

  // Hub's 87 is 72.50 and 20%, of which 5 is packing.
  expect figures(sold_at(130, maker)) == [540, 87, 150]
  expect figures(sold_at(130, shop)) == [440, 72, 150]
}

test "at the built-up price, it doesn't matter which company is the principal" {
  expect figures(sold_at(110, each(maker, hub, shop))) == figures(kettles())
}

test "a resale margin isn't taken on a cost that customers pay back" {
  var sheet = sold_at(150, maker)
  sheet.add_cost(Cost {
    ..cost("Lids", each(maker, hub, shop), 20, :eur),
    kind: each(Kind.all),
    supplier: each(Supplier.outside("Acme"), Supplier.group(lab)),
    is_passed_through: true,
  })

  expect figures(sheet) == figures(sold_at(130, maker))
}

test "no price is below zero, however little customers pay" {
  expect figures(sold_at(12, maker)) == [0, 0, 2.5]
  expect figures(sold_at(0, maker)) == [0, 0, 0]
}

test "prices that grow beyond any real figure are refused" {
  var sheet = kettles()
  for _ in 0..4 {
    _ = sheet.add_to_chain(company("Greedy", :eur, :margin, 99.99))
  }

  expect prices(sheet) fails TooLarge {}
}
