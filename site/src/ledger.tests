// Compares the report, on sheets of a real size, with a plain ledger that rounds where README.md
// says to. The two have to agree to the coin. The ledger only reads the sheet's fields, and works
// in numbers that can't overflow.
import big { Integer }
import ./drawn { Reach, drawn_royalties, drawn_sheet, drawn_year }
import ./invoices { LumpSum }
import ./money { Currency, Quote }
import ./policy { Policy }
import ./report { Report, work_out }
import ./rounding { TooLarge }
import ./sheet { CompanyId, Cost, Sheet }

data OverTheLimit {}

fn product(factors: [i128]) -> Integer {
  var total = Integer.from_int(1)
  for factor in factors { total = total.mul(Integer.from_i128(factor)) }
  total
}

fn within(most: i128, top: [i128], bottom: [i128]) -> i128 {
  quotient = product(top).div_rounded(product(bottom), :half_up) else panic("no rate is zero")
  figure = quotient.to_i128() else fail OverTheLimit {}
  if figure.abs() > most { fail OverTheLimit {} }
  figure
}

// An amount, to its coin.
fn rounded(top: [i128], bottom: [i128]) -> Int { Int(within(1_000_000_000_000_000, top, bottom)) }

// A price for one unit is carried to twenty decimals.
const one: i128 = 100_000_000_000_000_000_000

fn carried(top: [i128], bottom: [i128]) -> i128 { within(100_000_000_000 * one, top, bottom) }

fn with_profit(cost: i128, policy: Policy) -> i128 {
  share = policy.percent.units
  if policy.method == :markup { return carried([cost, 100_00 + share], [100_00]) }
  carried([cost, 100_00], [100_00 - share])
}

fn without_profit(price: i128, policy: Policy) -> i128 {
  share = policy.percent.units
  if policy.method == :markup { return carried([price, 100_00], [100_00 + share]) }
  carried([price, 100_00 - share], [100_00])
}

// A price that's been typed or worked out, with twenty decimals.
data Tag { price: i128, currency: Currency, per: Int = 1 }

fn quoted(price: i128, currency: Currency) -> Tag { Tag { price, currency } }

fn typed(quote: Quote) -> Tag {
  Tag { price: quote.price.units * (one / 10_000), currency: quote.currency, per: quote.per }
}

// One line of an invoice. `reported` is what both sides book.
data Entry {
  seller: Int,
  buyer: Int,
  item: Text,
  units: Int,
  currency: Text,
  each: i128,
  amount: Int,
  reported: Int,
  is_at_cost: Bool,
}

Entry is Ordered

const customers = -1

// A sheet, and a batch that may be other than its own.
data Ledger { sheet: Sheet, made: Int, stock: List<Int> }

fn Ledger.rate(self, currency: Currency) -> Int {
  base = @sheet.rates.base
  if currency == base { return 1_000_000 }
  if @sheet.rates.entered.get(currency) is some(rate) { return rate.units }
  rounded([currency.per_euro.units, 1_000_000], [base.per_euro.units])
}

fn Ledger.each(self, quote: Tag, to: Currency) -> i128 {
  carried([quote.price, @rate(to)], [@rate(quote.currency), quote.per])
}

fn Ledger.amount(self, quote: Tag, units: Int, to: Currency) -> Int {
  rounded([quote.price, units, @rate(to), to.coins], [@rate(quote.currency), quote.per, one])
}

fn Ledger.translated(self, coins: Int, from: Currency, to: Currency) -> Int {
  rounded([coins, @rate(to), to.coins], [@rate(from), from.coins])
}

fn Ledger.expenses(self, id: CompanyId) -> Int {
  @sheet.companies[id].expenses
    .map(it => @translated(it.coins, it.currency, @sheet.reporting))
    .sum()
}

fn Ledger.id(self, at: Int) -> CompanyId { @sheet.chain[at].company }

fn Ledger.currency(self, id: CompanyId) -> Currency { @sheet.companies[id].currency }

fn Ledger.place(self, id: CompanyId) -> Int {
  @sheet.chain.find_where(stop => stop.company == id) else panic("it's on the chain")
}

fn Ledger.received(self, at: Int) -> Int { @made - @stock[..at].sum() }

fn Ledger.charge(self, cost: Cost) -> Tag {
  :group(id) = cost.supplier else return typed(cost.quote)
  if cost.is_passed_through { return typed(cost.quote) }
  at_cost = @each(typed(cost.quote), @currency(id))
  quoted(with_profit(at_cost, @sheet.companies[id].policy), @currency(id))
}

fn Ledger.own_costs(self, at: Int) -> i128 {
  own = @sheet.costs.values().filter(cost => cost.buyer == @id(at) and not cost.is_passed_through)
  own.map(cost => @each(@charge(cost), @currency(@id(at)))).sum()
}

fn Ledger.passed_by(self, at: Int) -> List<Cost> {
  @sheet.costs.values().filter(cost => cost.is_passed_through and @place(cost.buyer) <= at)
}

fn Ledger.price(self, at: Int) -> Tag {
  company = @sheet.companies[@id(at)]
  currency = company.currency
  if @sheet.principal is none or at < @place(@sheet.principal else @id(0)) {
    bought = if at == 0 { 0 } else { @each(@price(at - 1), currency) }
    return quoted(with_profit(bought + @own_costs(at), company.policy), currency)
  }

  if at == @stock.size - 1 {
    passed = @passed_by(at).map(cost => @each(typed(cost.quote), currency)).sum()
    return quoted(max(@each(typed(@sheet.market_price), currency) - passed, 0), currency)
  }

  buyer = @sheet.companies[@id(at + 1)]
  left = without_profit(@price(at + 1).price, buyer.policy) - @own_costs(at + 1)
  quoted(@each(quoted(max(left, 0), buyer.currency), currency), currency)
}

// The line is at cost if `at_cost_in` gives a currency, and is otherwise in the quote's own.
fn Ledger.entry(
  self,
  seller: CompanyId,
  buyer: Int,
  item: Str,
  quote: Tag,
  units: Int,
  at_cost_in: Currency? = none,
) -> Entry {
  (currency, reporting) = (at_cost_in else quote.currency, @sheet.reporting)
  amount = @amount(quote, units, currency)
  reported = if at_cost_in is none {
    @translated(amount, currency, reporting)
  } else {
    @amount(quote, units, reporting)
  }

  Entry {
    seller: Int(seller),
    buyer,
    item,
    units,
    currency: currency.code,
    each: @each(quote, currency),
    amount,
    reported,
    is_at_cost: at_cost_in is not none,
  }
}

// The line for a cost, if it comes from a supplier in the group.
fn Ledger.supply(self, cost: Cost) -> Entry? {
  :group(id) = cost.supplier else return none
  units = @received(@place(cost.buyer))
  at_cost_in = if cost.is_passed_through { some(@currency(id)) } else { none }
  @entry(id, Int(cost.buyer), cost.name, @charge(cost), units, at_cost_in: at_cost_in)
}

fn Ledger.sale(self, at: Int) -> List<Entry> {
  (seller, units) = (@id(at), @received(at + 1))
  buyer = if at + 1 < @stock.size { Int(@id(at + 1)) } else { customers }
  if buyer == customers and @sheet.principal is not none {
    return [@entry(seller, buyer, @sheet.product, typed(@sheet.market_price), units)]
  }

  [@entry(seller, buyer, @sheet.product, @price(at), units)] + @passed_by(at).map(
    cost => @entry(
      seller,
      buyer,
      cost.name,
      typed(cost.quote),
      units,
      at_cost_in: @currency(seller),
    )
  )
}

// What some goods hold: outside costs, costs that are passed through, and each company's markup.
data Parts { markable: Int, passed: Int, markups: List<Int> }

fn Parts.total(self) -> Int { @markable + @passed + @markups.sum() }

// What the year's end makes of a company. It has a verdict only if it's tested.
data Review { base: Int?, percent: i128?, verdict: Text? = none, adjustment: Int = 0 }

// `sales` and `costs` leave out what's passed through, and `costs` has the expenses and any royalty
// that the company pays.
fn Ledger.review(self, id: CompanyId, sales: Int, costs: Int, profit: Int) -> Review {
  range = @sheet.companies[id].range else return Review { base: none, percent: none }
  base = if range.measure == :operating_margin { sales } else { costs }
  if base <= 0 { return Review { base, percent: none } }
  percent = within(i128.max_value(), [profit, 100, 100], [base])
  if id == @sheet.principal { return Review { base, percent } }
  if range.lower.units <= percent <= range.upper.units {
    return Review { base, percent, verdict: "Within" }
  }

  verdict = if percent > range.upper.units { "Above" } else { "Below" }
  if @sheet.principal is none { return Review { base, percent, verdict } }
  due = within(i128.max_value(), [range.median.units, base], [100, 100])
  Review { base, percent, verdict, adjustment: rounded([due - profit], [1]) }
}

// A company's sales, less what it paid outside for the passed-through costs in them.
fn Ledger.own_sales(self, id: CompanyId, entries: [Entry]) -> Int {
  sold = entries.filter(it => it.seller == Int(id) and not it.is_at_cost).sum(it => it.reported)
  last = @stock.size - 1
  if @sheet.principal is none or id != @id(last) { return sold }
  units = @received(last + 1)
  sold - @passed_by(last).map(cost => @amount(typed(cost.quote), units, @sheet.reporting)).sum()
}

// The royalty of the company at `at`, which is on its invoice for the goods, less what it paid
// outside for the passed-through costs in that.
fn Ledger.royalty(self, at: Int) -> Entry? {
  principal = try @sheet.principal
  if principal == @id(at) { return none }
  units = @received(at + 1)
  passed = @passed_by(at).map(cost => @amount(typed(cost.quote), units, @sheet.reporting)).sum()
  base = max(@sale(at).sum(it => it.reported) - passed, 0)
  due = rounded([base, @sheet.chain[at].royalty.units], [100, 100])
  if due < 1 { none } else { @lump_entry("Royalty", principal, @id(at), due) }
}

fn Ledger.lump_entry(self, item: Str, seller: CompanyId, buyer: CompanyId, reported: Int) -> Entry {
  Entry {
    seller: Int(seller),
    buyer: Int(buyer),
    item,
    units: 0,
    currency: @currency(seller).code,
    each: 0,
    amount: @translated(reported, @sheet.reporting, @currency(seller)),
    reported,
    is_at_cost: false,
  }
}

// The lists of profits, reviews and markups go by company id.
data Figures {
  entries: List<Entry>,
  royalties: List<Entry>,
  profits: List<Int>,
  reviews: List<Review>,
  warehouses: List<Parts>,
  group_profit: Int,
}

fn Ledger.figures(self) -> Figures {
  var profits = List.filled(@sheet.companies.size, 0)
  var entries = List<Entry>(), warehouses = List<Parts>()
  var goods = Parts { markable: 0, passed: 0, markups: profits }
  for at, in_stock in @stock {
    (id, received) = (Int(@id(at)), @received(at))
    for cost in @sheet.costs.values().filter(it => it.buyer == @id(at)) {
      paid = @amount(typed(cost.quote), received, @sheet.reporting)
      if cost.is_passed_through { goods.passed += paid } else { goods.markable += paid }
      if @supply(cost) is some(entry) {
        entries.push(entry)
        profits[entry.seller] -= paid
        goods.markups[entry.seller] += entry.reported - paid
      } else {
        profits[id] -= paid
      }
    }

    sold = received - in_stock
    passed_on = @passed_by(at).map(cost => @amount(typed(cost.quote), sold, @sheet.reporting)).sum()
    kept = Parts {
      markable: rounded([goods.markable, in_stock], [max(received, 1)]),
      passed: goods.passed - passed_on,
      markups: goods.markups.map(markup => rounded([markup, in_stock], [max(received, 1)])),
    }

    goods.markable -= kept.markable
    goods.passed -= kept.passed
    for i, markup in kept.markups { goods.markups[i] -= markup }
    sale = @sale(at)
    goods.markups[id] += sale.sum(entry => entry.reported) - goods.total()
    profits[id] += kept.total()
    entries.extend(sale)
    warehouses.push(kept)
  }

  royalties = List.filled_by(@stock.size, at => @royalty(at)).filter_map(it => it)
  for entry in entries + royalties {
    profits[entry.seller] += entry.reported
    if entry.buyer != customers { profits[entry.buyer] -= entry.reported }
  }

  var group_profit = goods.markups.sum()
  for id, _ in @sheet.companies {
    profits[Int(id)] -= @expenses(id)
    group_profit -= @expenses(id)
  }

  reviews = List.filled_by(profits.size, id => {
    sales = @own_sales(CompanyId(id), entries)
    received = royalties.filter(it => it.seller == id).sum(it => it.reported)
    @review(CompanyId(id), sales, sales + received - profits[id], profits[id])
  })

  for id, review in reviews {
    if not @sheet.are_adjustments_booked or review.adjustment == 0 { continue }
    principal = @sheet.principal else panic("someone bears it")
    profits[id] += review.adjustment
    profits[Int(principal)] -= review.adjustment
    entries.push(
      if review.adjustment > 0 {
        @lump_entry("Year-end adjustment", CompanyId(id), principal, review.adjustment)
      } else {
        @lump_entry("Year-end adjustment", principal, CompanyId(id), -review.adjustment)
      }
    )
  }

  Figures { entries: entries.sorted(), royalties, profits, reviews, warehouses, group_profit }
}

// The chart's figures are for one unit as it's sold by the company at `at`.
fn Ledger.unit_outlay(self, at: Int, is_passed_through: Bool = false) -> i128 {
  @sheet.costs.values()
    .filter(cost => cost.is_passed_through == is_passed_through and @place(cost.buyer) <= at)
    .map(cost => @each(typed(cost.quote), @sheet.reporting))
    .sum()
}

// What the goods sell for, apart from what's passed through.
fn Ledger.unit_sale(self, at: Int) -> i128 {
  is_market = at == @stock.size - 1 and @sheet.principal is not none
  currency = if is_market { @sheet.market_price.currency } else { @currency(@id(at)) }
  price = @each(if is_market { typed(@sheet.market_price) } else { @price(at) }, currency)
  reported = within(i128.max_value(), [price, @rate(@sheet.reporting)], [@rate(currency)])
  reported - if is_market { @unit_outlay(at, is_passed_through: true) } else { 0 }
}

fn Ledger.unit_markup(self, id: CompanyId, at: Int) -> i128 {
  var markup: i128 = 0
  for cost in @sheet.costs.values() {
    if cost.is_passed_through or @place(cost.buyer) > at { continue }
    charged = @each(@charge(cost), @sheet.reporting)
    if cost.supplier == :group(id) {
      markup += charged - @each(typed(cost.quote), @sheet.reporting)
    }

    if cost.buyer == id { markup -= charged }
  }

  for sold in 0..=at {
    if @id(sold) == id {
      markup += @unit_sale(sold) - if sold > 0 { @unit_sale(sold - 1) } else { 0 }
    }
  }

  markup
}

fn ledger_of(sheet: Sheet) -> Ledger {
  Ledger { sheet, made: sheet.made, stock: sheet.chain.map(stop => Int(stop.in_stock)) }
}

// However small the batch, a sheet is refused if a hundred units would be over the limit.
fn sample_of(sheet: Sheet) -> Ledger {
  Ledger { sheet, made: 100, stock: List.filled(sheet.chain.size, 0) }
}

fn entries_in(report: Report) -> List<Entry> {
  report.billings().flat_map(billing => billing.invoice.lines.map(line => Entry {
    seller: Int(billing.invoice.seller),
    buyer: billing.invoice.buyer.map(id => Int(id)) else customers,
    item: line.description,
    units: line.units,
    currency: billing.invoice.currency.code,
    each: i128(line.unit_price),
    amount: line.amount,
    reported: line.reported,
    is_at_cost: line.is_at_cost,
  }))
}

fn lumps_in(invoices: [LumpSum]) -> List<Entry> {
  invoices.map(it => Entry {
    seller: Int(it.seller),
    buyer: Int(it.buyer),
    item: it.purpose.item,
    units: 0,
    currency: it.currency.code,
    each: 0,
    amount: it.amount,
    reported: it.reported,
    is_at_cost: false,
  })
}

fn expect_agreement(report: Report) {
  (ledger, books) = (ledger_of(report.sheet), report.books)
  ids = List.filled_by(report.sheet.companies.size, id => CompanyId(id))
  figures = ledger.figures()
  expect report.prices.map(it => quoted(i128(it.price), it.currency))
    == List.filled_by(ledger.stock.size, at => ledger.price(at))
  expect (entries_in(report) + lumps_in(report.adjustments)).sorted() == figures.entries
  expect lumps_in(report.royalties) == figures.royalties
  expect figures.reviews == ids.map(id => report.assessments[id]).map(it => Review {
    base: it.base,
    percent: it.percent,
    verdict: if it.finding is :tested(verdict) { verdict.label } else { none },
    adjustment: it.adjustment,
  })

  expect ids.map(id => books.account(id).profit()) == figures.profits
  expect books.group_profit() == figures.group_profit
  expect figures.warehouses == books.stages.map(stage => Parts {
    markable: stage.stock.outlay.markable,
    passed: stage.stock.outlay.passed_through,
    markups: ids.map(id => stage.stock.markup_of(id)),
  })

  for at, worth in report.unit_worths {
    expect i128(worth.markable) == ledger.unit_outlay(at, is_passed_through: false)
    expect i128(worth.passed_through) == ledger.unit_outlay(at, is_passed_through: true)
    expect ids.map(id => i128(worth.markups.get(id) else 0))
      == ids.map(id => ledger.unit_markup(id, at))
  }
}

test "an ordinary sheet is the ledger's to the coin, and is refused only if a figure is too large" (
  seed: u64,
) {
  sheet = drawn_sheet(seed, each(Reach.ordinary, Reach.cheap))
  report = work_out(sheet) catch TooLarge(_) {
    expect [ledger_of(sheet), sample_of(sheet)].map(it => it.figures()) fails OverTheLimit {}
    return
  }

  expect_agreement(report)
}

test "an extreme sheet is the ledger's to the coin, or else is refused" (seed: u64) {
  report = work_out(drawn_sheet(seed, :extreme)) catch TooLarge(_) { return }
  expect_agreement(report)
}

test "a sheet at the year's end is the ledger's to the coin" (seed: u64, reach: Reach) {
  sheet = drawn_year(seed, reach)
  report = work_out(sheet) catch TooLarge(_) {
    _ = work_out(drawn_sheet(seed, reach)) catch TooLarge(_) { return }
    expect ledger_of(sheet).figures() fails OverTheLimit {}
    return
  }

  expect_agreement(report)
}

test "a sheet with royalties is the ledger's to the coin" (seed: u64, reach: Reach) {
  sheet = drawn_royalties(seed, reach)
  report = work_out(sheet) catch TooLarge(_) {
    _ = work_out(drawn_sheet(seed, reach)) catch TooLarge(_) { return }
    expect ledger_of(sheet).figures() fails OverTheLimit {}
    return
  }

  expect_agreement(report)
}
