// Every edit that the page can make to the open sheet. No other file calls `desk.change`, so only
// these, Undo, Redo and another tab can change it. An edit that returns a Bool says whether it was
// made.
import unicode
import widgets/toasts
import ./arms_length { Range }
import ./desk
import ./figures
import ./flow { Units, most_units }
import ./money { Currency, Millionths, Price, Quote, Rate }
import ./policy { Hundredths, Method, Percent, Policy }
import ./report { work_out }
import ./rounding { TooLarge }
import ./sheet { Company, CompanyId, Cost, Expense, ExpenseId, Royalty, Sheet }

// ## The whole sheet

pub fn replace_sheet(other: Sheet) -> ignorable Bool { desk.change(sheet => sheet = copy other) }

pub fn rename(typed: Str) {
  product = unicode.trim(typed)
  if product.is_empty() {
    return desk.refuse("The product needs a name, which goes on its invoices.")
  }

  desk.change(sheet => sheet.product = product)
}

// ## Companies

pub fn add_to_chain(company: Company) -> Bool {
  desk.change(sheet => _ = sheet.add_to_chain(company))
}

pub fn add_supplier(company: Company) -> Bool {
  desk.change(sheet => _ = sheet.add_supplier(company))
}

pub fn set_company(id: CompanyId, company: Company) -> Bool {
  desk.change(sheet => sheet.set_company(id, company))
}

pub fn move_company(id: CompanyId, to: Size) { desk.change(sheet => sheet.move(id, to)) }

pub fn remove_company(id: CompanyId) -> Bool {
  message = removal_message(id)
  is_removed = desk.change(sheet => sheet.remove_company(id))
  if is_removed { toasts.show(message) }
  is_removed
}

// It has to be worded while the sheet still has the company.
fn removal_message(id: CompanyId) -> Text {
  sheet = desk.sheet
  removed = "Removed {desk.name_of(id)}{belongings(id)}."
  position = sheet.position(id) else return removed
  heir = sheet.heir_of(position) else return removed
  units = sheet.chain[position].in_stock
  if units == 0 { return removed }

  name = desk.name_of(sheet.chain[heir].company)
  "{removed} Its {units.with_noun("unit", "units")} went to the warehouse of {name}."
}

// What goes with a company, as in " and its 2 costs and 1 expense".
fn belongings(id: CompanyId) -> Text {
  (bought, paid) = (desk.sheet.costs_of(id).size, desk.sheet.company(id).expenses.size)
  var parts = List<Text>()
  if bought > 0 { parts.push(bought.with_noun("cost", "costs")) }
  if paid > 0 { parts.push(paid.with_noun("expense", "expenses")) }
  if desk.sheet.chain.any(stop => stop.company == id and stop.royalty > 0) { parts.push("royalty") }
  if desk.sheet.company(id).range is not none { parts.push("range") }
  figures.listed(parts).map(words => " and its {words}") else ""
}

// ## What each company earns

// How a company on the chain earns its profit.
pub table Role | label: Str {
  markup       | "Markup on cost"
  margin       | "Margin on resale"
  principal    | "Keeps what’s left"
}

pub fn role_of(id: CompanyId) -> Role {
  if desk.sheet.principal == id { return :principal }
  if desk.sheet.company(id).policy.method == :markup { :markup } else { :margin }
}

pub fn set_role(id: CompanyId, role: Role) {
  if role == :principal { return make_principal(id) }

  method: Method = if role == :markup { :markup } else { :margin }
  policy = checked_policy(method, desk.sheet.company(id).policy.percent) else return
  desk.change(sheet => {
    sheet.set_company(id, Company { ..sheet.company(id), policy })
    if sheet.principal == id { sheet.set_principal(none) }
  })
}

// A sheet that has never had a market price starts from the one that's been built up, as nearly as
// that can be typed.
fn make_principal(id: CompanyId) {
  (built_up, is_first) = (copy desk.report.customer_price, desk.sheet.market_price.price == 0)
  start = built_up.as_typed(per: built_up.handy_units())
  is_changed = desk.change(sheet => {
    if is_first { sheet.market_price = start }
    sheet.set_principal(id)
  })

  exact = built_up.price * start.per
  if is_changed and is_first and not (exact.rounded(4) - exact).is_negligible() {
    price = "{start.currency.code} {figures.price(start.price, start.currency)}"
    units = if start.per == 1 { "" } else { " for {start.per.with_commas()} units" }
    toasts.show(
      "The customers’ price starts at {price}{units}, since a typed price has four decimals. For a finer one, enter it for more units.",
      duration: 8s,
    )
  }
}

pub fn set_percent(id: CompanyId, percent: Hundredths, is_drag: Bool = false) {
  policy = checked_policy(desk.sheet.company(id).policy.method, percent) else return
  desk.change(
    sheet => sheet.set_company(id, Company { ..sheet.company(id), policy }),
    is_drag: is_drag,
  )
}

fn checked_policy(method: Method, given: Hundredths) -> Policy? {
  if method == :margin and given >= 100 {
    desk.refuse("A margin on resale has to be less than 100%.")
  } else if Percent.of(given) is some(percent) {
    return Policy { method, percent }
  } else {
    desk.refuse("A markup can be 10,000% at most.")
  }

  none
}

pub fn set_royalty(id: CompanyId, percent: Hundredths) {
  royalty = Royalty.of(percent) else return desk.refuse("A royalty can be 100% at most.")
  desk.change(sheet => sheet.set_royalty(id, royalty))
}

// ## The customers' price

pub fn set_market_price(price: Price) { desk.change(sheet => sheet.market_price.price = price) }

pub fn set_market_currency(currency: Currency) {
  desk.change(sheet => sheet.market_price.currency = currency)
}

pub const bad_units = "Enter how many units the price is for, as a whole number from 1 up."

pub fn set_market_units(per: Int) {
  if per < 1 { return desk.refuse(bad_units) }
  desk.change(sheet => sheet.market_price.per = per)
}

// ## Units

pub fn set_made(count: Int) {
  units = Units.of(count)
    else return desk.refuse("A batch can have {most_units.with_commas()} units at most.")
  desk.change(sheet => sheet.set_made(units))
}

pub fn set_stock(id: CompanyId, count: Int) { desk.change(sheet => sheet.set_stock(id, count)) }

// ## Costs

pub fn add_cost(cost: Cost) -> Bool { desk.change(sheet => sheet.add_cost(cost)) }

pub fn set_cost(id: Int, cost: Cost) -> Bool { desk.change(sheet => sheet.set_cost(id, cost)) }

pub fn set_cost_price(id: Int, price: Price) {
  change_cost(id, cost => Cost { ..cost, quote: Quote { ..cost.quote, price } })
}

pub fn set_passed_through(id: Int, is_passed_through: Bool) {
  change_cost(id, cost => Cost { ..cost, is_passed_through })
}

fn change_cost(id: Int, changed: fn(Cost) -> Cost) {
  desk.change(sheet => if sheet.costs.get(id) is some(cost) { sheet.set_cost(id, changed(cost)) })
}

pub fn remove_cost(id: Int) {
  name = copy (desk.sheet.costs.get(id) else return).name
  if desk.change(sheet => sheet.remove_cost(id)) { toasts.show("Removed {name}.") }
}

// ## Expenses

pub fn add_expense(payer: CompanyId, expense: Expense) -> Bool {
  desk.change(sheet => sheet.add_expense(payer, expense))
}

pub fn set_expense(id: ExpenseId, payer: CompanyId, expense: Expense) -> Bool {
  desk.change(sheet => sheet.set_expense(id, payer, expense))
}

pub fn remove_expense(id: ExpenseId) {
  name = copy (desk.sheet.expense(id) else return).name
  if desk.change(sheet => sheet.remove_expense(id)) { toasts.show("Removed {name}.") }
}

// ## The year's end

pub fn set_range(id: CompanyId, range: Range) -> Bool {
  desk.change(sheet => sheet.set_range(id, range))
}

pub fn remove_range(id: CompanyId) {
  if desk.change(sheet => sheet.set_range(id, none)) {
    toasts.show("Removed the range for {desk.name_of(id)}.")
  }
}

pub fn set_adjustments_booked(are_booked: Bool) {
  desk.change(sheet => sheet.are_adjustments_booked = are_booked)
}

// ## Currencies and rates

pub fn set_reporting(currency: Currency) { desk.change(sheet => sheet.reporting = currency) }

pub fn set_rate(currency: Currency, units: Int) {
  rate = Rate.of(Millionths.units(units))
    else return desk.refuse("A rate has to be more than 0, and 1,000,000 at most.")
  desk.change(sheet => sheet.rates.entered[currency] = rate)
}

pub action set_base(base: Currency) {
  skip if running

  // Going by way of a placeholder would make guesses look like rates that the adviser had entered.
  if desk.sheet.rates.is_placeholder(base) and not desk.sheet.rates.entered.is_empty() {
    return desk.refuse(
      "The sheet has no rate for {base.code} yet. Report in it or use it somewhere, and enter its rate first."
    )
  }

  warning = rounding_warning(base) catch TooLarge(_) { return desk.refuse(desk.too_large) }
  if warning is some(detail) {
    title = "Round your rates to quote them against {base.code}?"
    if not await desk.confirm(title, detail, "Round the rates") { return }
  }

  desk.change(sheet => sheet.rates = sheet.rates.quoted_against(base))
}

// It's none if every rate that was entered can be kept exactly.
fn rounding_warning(base: Currency) -> Text? fails TooLarge {
  var quoted = copy desk.sheet
  quoted.rates = desk.sheet.rates.quoted_against(base)
  percent = quoted.rates.rounding_from(desk.sheet.rates) * 100.0
  if percent == 0.0 { return none }

  moved = if percent < 0.01 { "less than 0.01%" } else { "up to {percent.to_fixed(2)}%" }
  before = figures.money(desk.report.books.group_profit(), quoted.reporting)
  after = figures.money(work_out(quoted).books.group_profit(), quoted.reporting)
  "Rates have six decimals, so yours would move by {moved}, and switching back won’t restore them. The group’s profit is {before}, and would be {after}."
}
