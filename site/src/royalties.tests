import ./arms_length { Measure }
import ./drawn { Reach, drawn_royalties, drawn_year }
import ./fixtures { brand, chairs, chairs_with_royalties, lamps, maker, range, shop }
import ./money { Quote }
import ./report { work_out }
import ./sheet { CompanyId }

fn profits_on(sheet: Sheet) -> List<Int> {
  books = work_out(sheet).books
  [maker, brand, shop].map(id => books.account(id).profit())
}

fn paid_on(sheet: Sheet) -> List<(CompanyId, Int)> {
  work_out(sheet).royalties.map(it => (it.buyer, it.reported))
}

test "each royalty is an invoice from the company that keeps what's left, in its currency" {
  invoices = work_out(chairs_with_royalties()).royalties
  expect invoices.all(it => it.purpose == :royalty)
  expect invoices.map(it => (it.seller, it.buyer, it.currency, it.amount, it.reported))
    == [(brand, maker, :chf, 1045_00, 1100_00), (brand, shop, :chf, 3800_00, 4000_00)]
  expect profits_on(chairs_with_royalties()) == [3900_00, 27_600_00, 12_000_00]
}

test "the invoices follow the chain when a company is moved" {
  var sheet = chairs_with_royalties()
  sheet.move(brand, 0)
  expect paid_on(sheet).map(it => it.0) == [maker, shop]
  sheet.move(shop, 1)
  expect paid_on(sheet).map(it => it.0) == [shop, maker]
}

test "there's an invoice only if the royalty comes to a coin in the reporting currency" {
  var sheet = chairs()
  sheet.set_royalty(shop, 0.01)

  // Customers buy 800 chairs, for 49.99 or 50.00 in all.
  sheet.market_price = Quote { price: 49.99, currency: :eur, per: 800 }
  expect paid_on(sheet).is_empty()
  sheet.market_price.price = 50
  expect paid_on(sheet) == [(shop, 1)]
}

test "no royalty is paid on what's passed through, at a market price too" {
  var sheet = lamps()
  sheet.set_royalty(maker, 2)
  sheet.set_royalty(shop, 5)

  // Their invoices are for 65,000 and 88,000, of which 10,000 and 8,000 are freight.
  expect paid_on(sheet) == [(maker, 1100_00), (shop, 4000_00)]

  // Customers don't even pay for the freight.
  sheet.market_price.price = 9
  expect paid_on(sheet) == [(maker, 1100_00)]
}

test "a royalty that's received is in the profit, and in neither base" {
  (measure, base) = each((Measure.operating_margin, 72_000_00), (Measure.total_costs, 49_500_00))
  var sheet = chairs_with_royalties()
  sheet.set_range(brand, range(measure, 1, 2, 3))
  found = work_out(sheet).assessments[brand]
  expect (found.profit, found.base) == (27_600_00, base)
}

test "a royalty is refused if its invoice would be over the limit in its currency" {
  var sheet = chairs()
  sheet.rates.entered[:chf] = 1_000_000
  sheet.set_made(100_200)

  // Customers pay ten million euros, which is ten trillion francs, and Brand invoices 80% of that.
  sheet.set_royalty(shop, 100)
  expect work_out(sheet).royalties[0].amount == 10_000_000_000_000_00
  sheet.set_stock(shop, 99)
  expect work_out(sheet) fails TooLarge {}
  sheet.set_royalty(shop, 99)
  expect work_out(sheet) succeeds
}

test "at any size, a royalty never changes the group's profit, a price or the value of any stock" (
  seed: u64,
  reach: Reach,
) {
  report = work_out(drawn_royalties(seed, reach)) catch TooLarge(_) { return }
  plain = work_out(drawn_year(seed, reach)) catch TooLarge(_) { return }
  expect report.books.group_profit() == plain.books.group_profit()
  expect report.books.company_profits() == plain.books.company_profits()
  expect report.prices == plain.prices and report.unit_worths == plain.unit_worths
  expect report.legs == plain.legs and report.books.stages == plain.books.stages
  for id, _ in plain.sheet.companies {
    (now, was) = (report.books.account(id), plain.books.account(id))
    expect (now.sales, now.cost_of_sales(), now.stock)
      == (was.sales, was.cost_of_sales(), was.stock)
  }
}
