import ./drawn { Reach, drawn_royalties, drawn_sheet, drawn_year }
import ./fixtures {
  brand, cost, exactly, hub, kettles, kettles_in_stock, lab, lamps_with_expenses, maker, shop,
}
import ./money { Currency, Price, Quote }
import ./rounding { largest }
import ./sheet { Company, Cost, Expense }
import ./statements

test "the kettles' profit, with stock in every warehouse" {
  books = work_out(kettles_in_stock()).books

  // Lab earns 2 on each of 1,000 units, Maker 5 on 900, Hub 12 on 700 and Shop 25 on 400.
  expect [lab, maker, hub, shop].map(id => books.account(id).profit())
    == [2000_00, 4500_00, 8400_00, 10_000_00]

  // The warehouses hold 100 units with 2 of markup, 200 with 7 and 300 with 19.
  expect books.stages.map(stage => stage.stock.all_markups()) == [200_00, 1400_00, 5700_00]
  expect books.group_profit() == 400 * (110_00 - 66_00)
}

test "a supplier in the group bills only the units that its buyer received" {
  var sheet = kettles_in_stock()
  sheet.add_cost(Cost { ..cost("Manual", shop, 1, :gbp), supplier: :group(lab) })
  lines = work_out(sheet).legs[2].supplies.flat_map(invoice => invoice.lines)
  expect lines.map(line => (line.units, line.amount)) == [(700, 840_00)]
}

test "with nothing sold outside, the group has earned nothing" {
  var sheet = kettles()
  sheet.set_stock(shop, 1000)
  books = work_out(sheet).books
  expect (books.company_profits(), books.group_profit()) == (19_000_00, 0)
}

test "with nothing made, there's still a price to take apart" {
  var sheet = kettles()
  sheet.set_made(0)
  report = work_out(sheet)
  expect report.books.company_profits() == 0
  expect report.unit_worths.map(it => it.total()) == [exactly(59), exactly(82), exactly(110)]
}

test "the largest batch of an ordinary product can be worked out" {
  var sheet = kettles()
  sheet.set_made(1_000_000_000)
  expect work_out(sheet).books.group_profit() == 44_00 * 1_000_000_000
}

test "the limit on a figure is in coins, so it's lowest in rupiah" {
  var sheet = kettles()
  sheet.reporting = :idr
  sheet.rates.entered[:idr] = 20_000

  // Shop's line for the goods is 100 euros a unit, so five million come to ten trillion rupiah.
  sheet.set_made(5_000_000)
  expect work_out(sheet).books.group_profit() == 44_00 * 20_000 * 5_000_000
  sheet.set_made(5_000_001)
  expect work_out(sheet) fails TooLarge {}
}

test "the limit on one unit's price, once it's reported, is a hundredth of that on an amount" {
  (currency, most) = each((Currency.idr, Price(5_000_000)), (Currency.vnd, Price(500_000_000)))
  var sheet = kettles()
  sheet.set_made(1)
  sheet.set_principal(hub)
  sheet.reporting = currency
  sheet.rates.entered[currency] = 20_000
  sheet.market_price = Quote { price: most, currency: :eur }
  expect work_out(sheet) succeeds
  sheet.market_price.price += 0.0001
  expect work_out(sheet) fails TooLarge {}
}

test "a cost that's finer than four decimals a unit is marked up, unless it's passed through" {
  var sheet = kettles()
  sheet.set_made(10_000_000)
  before = work_out(sheet).books
  quote = Quote { price: 40, currency: :eur, per: 1_000_000 }
  is_passed_through = each(false, true)
  sheet.add_cost(Cost { ..cost("Glue", hub, 0, :eur), quote, is_passed_through })
  gained = work_out(sheet).books.account(hub).profit() - before.account(hub).profit()
  expect gained == if is_passed_through { 0 } else { 80_00 }
}

test "at any size, what's passed through moves no profit by a coin if prices are built up" (
  seed: u64,
  reach: Reach,
) {
  var sheet = drawn_sheet(seed, reach)
  sheet.set_principal(none)
  books = (work_out(sheet) catch TooLarge(_) { return }).books
  without = work_out(sheet.without_passed_through()).books
  for id, _ in sheet.companies {
    expect books.account(id).profit() == without.account(id).profit()
    expect books.profit_in_stock_of(id) == without.profit_in_stock_of(id)
  }
}

test "at any size, what customers pay back moves no profit but the last seller's, by rounding" (
  seed: u64,
) {
  var sheet = each(
    drawn_sheet(seed, :ordinary),
    drawn_year(seed, :ordinary),
    drawn_royalties(seed, :ordinary),
  )
  sheet.are_adjustments_booked = false
  last = sheet.chain[sheet.chain.size - 1].company
  currency = sheet.company(last).currency
  sheet.set_principal(sheet.principal else sheet.chain[0].company)
  sheet.reporting = currency

  // The last seller's royalty would hand a part of its rounding on.
  sheet.set_royalty(last, 0)
  market = Charge { price: sheet.rates.unit_price(sheet.market_price, currency), currency }
  sheet.market_price = market.as_typed()
  plain = sheet.without_passed_through()

  // One more cost tops them up to four decimals a unit, so that a typed price can pay them all
  // back.
  step = 10_000_000_000_000_000
  due = sheet.costs.values()
    .filter(it => it.is_passed_through)
    .sum(it => i128(sheet.rates.unit_price(it.quote, currency)))
  quote = Quote { price: Price.units(Int(step - due % step)), currency, per: step }
  sheet.add_cost(Cost { ..cost("Top-up", last, 0, currency), quote, is_passed_through: true })
  sheet.market_price.price += Price.units(Int(due / step) + 1)

  report = work_out(sheet) catch TooLarge(_) { return }
  plain_report = work_out(plain)
  without = plain_report.books

  // Each cost's amount is off by up to half a coin, and so are the two invoices to customers.
  rounding = sheet.costs.count((_, it) => it.is_passed_through) / 2 + 1
  for id, _ in sheet.companies {
    moved = report.books.account(id).profit() - without.account(id).profit()
    expect moved.abs() <= if id == last { rounding } else { 0 }
    (found, was) = (report.assessments[id], plain_report.assessments[id])
    expect id == last or found == was
    expect ((found.base else 0) - (was.base else 0)).abs() <= rounding
    expect report.books.profit_in_stock_of(id) == without.profit_in_stock_of(id)
  }
}

// The most that rounding amounts to coins can move a company's sales and costs, in the reporting
// currency's coins. Each line is rounded in its own currency and then translated. Each cost that
// the company pays is rounded, and so is each part of its stock.
fn coin_rounding(report: Report, id: CompanyId) -> F64 {
  sheet = report.sheet
  coins_to_base = Map.of(Currency.all, it => (it, F64(sheet.rates.of(it).units * it.coins)))
  invoices = report.billings().map(it => it.invoice).filter(it => it.seller == id or it.buyer == id)
  lines = invoices.sum(
    it => F64(it.lines.size) * (coins_to_base[sheet.reporting] / coins_to_base[it.currency] + 1.0)
  )
  paid = sheet.costs.count((_, it) => it.buyer == id or it.supplier == :group(id))
  (lines + F64(paid + sheet.companies.size + 1)) / 2.0
}

test "at any size, a company earns its percent on all but what's passed through, to a few coins" (
  seed: u64,
  reach: Reach,
) {
  sheet = drawn_sheet(seed, reach)
  report = work_out(sheet) catch TooLarge(_) { return }
  for id, company in sheet.companies {
    is_squeezed = sheet.position(id) is some(at) and at > 0 and report.is_squeezed_out(at - 1)
    if id == sheet.principal or is_squeezed { continue }

    (account, percent) = (report.books.account(id), company.policy.percent.units)
    passed = report.billings()
      .filter(billing => billing.invoice.seller == id)
      .sum(billing => billing.worth.outlay.passed_through)
    base = if company.policy.method == :markup { account.cost_of_sales() } else { account.sales }
    miss = i128(account.profit()) * 100_00 - i128(base - passed) * percent
    expect F64(miss.abs()) <= coin_rounding(report, id) * F64(100_00 + percent)
  }
}

test "at any size, the rows that the page shows add up to the books" (seed: u64, reach: Reach) {
  sheet = each(drawn_sheet(seed, reach), drawn_year(seed, reach), drawn_royalties(seed, reach))
  report = work_out(sheet) catch TooLarge(_) { return }
  results = statements.company_results(report)
  expect results.sum(it => it.profit) == report.books.company_profits()
  expect results.sum(it => it.in_stock) == report.books.profit_in_stock()
  expect results.sum(it => it.earned) == report.books.group_profit()
  expect report.costings.values().sum(it => it.batch)
    == report.books.accounts.values().sum(it => it.bought_outside)
  for billing in report.billings() { expect billing.worth.total() == billing.invoice.reported() }
}

test "expenses come off their companies' profits and the group's" {
  books = work_out(lamps_with_expenses()).books
  expect [maker, brand, shop].map(id => books.account(id).profit()) == [2000_00, 22_500_00, 600_00]
  expect (books.profit_in_stock(), books.group_profit()) == (3500_00, 21_600_00)
}

test "an expense is paid in full with nothing made, and each is translated by itself" {
  var sheet = kettles()
  sheet.set_made(0)

  // Four fen are half a cent.
  for _ in 0..3 {
    sheet.add_expense(lab, Expense { name: "Stamp", currency: :cny, coins: 4 })
  }

  books = work_out(sheet).books
  expect (books.account(lab).profit(), books.group_profit()) == (-3, -3)
}

test "an expense is refused if it's over the limit once it's translated, or they can't be added up" {
  var sheet = kettles()
  expense = Expense { name: "Rent", currency: :eur, coins: largest }
  sheet.add_expense(hub, expense)
  expect work_out(sheet).books.expenses == largest
  if each(false, true) {
    sheet.reporting = :usd
  } else {
    sheet.set_company(hub, Company { ..sheet.company(hub), expenses: List.filled(10_000, expense) })
  }

  expect work_out(sheet) fails TooLarge {}
}

test "at any size, the year's end moves no price, no invoice for goods and no stock" (
  seed: u64,
  reach: Reach,
) {
  closed = work_out(drawn_year(seed, reach)) catch TooLarge(_) { return }
  plain = work_out(drawn_sheet(seed, reach))
  expect closed.prices == plain.prices and closed.unit_worths == plain.unit_worths
  expect closed.legs == plain.legs and closed.books.stages == plain.books.stages
  for id, _ in plain.sheet.companies {
    (now, was) = (closed.books.account(id), plain.books.account(id))
    expect (now.sales, now.cost_of_sales(), now.stock)
      == (was.sales, was.cost_of_sales(), was.stock)
  }
}
