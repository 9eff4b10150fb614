// What the page's controls do to the open sheet.
import unicode
import widgets/toasts
import ./cost_draft { Mistake }
import ./desk
import ./figures
import ./flow { Units, most_units }
import ./money { Currency, Millionths, Price, Quote, Rate }
import ./policy { Hundredths, Method, Percent, Policy }
import ./sheet { Company, CompanyId, Cost, Royalty, Sheet }

// How a company on the chain earns its profit.
pub table Role | label: Str {
  markup       | "Markup on cost"
  margin       | "Margin on resale"
  principal    | "Keeps what’s left"
}

pub fn role_of(id: CompanyId) -> Role {
  if desk.sheet.principal == id { return :principal }
  if desk.sheet.company(id).policy.method == :markup { :markup } else { :margin }
}

pub fn set_role(id: CompanyId, role: Role) {
  if role == :principal { return make_principal(id) }

  method: Method = if role == :markup { :markup } else { :margin }
  policy = checked_policy(method, desk.sheet.company(id).policy.percent) else return
  desk.change(sheet => {
    sheet.set_company(id, Company { ..sheet.company(id), policy })
    if sheet.principal == id { sheet.set_principal(none) }
  })
}

// A sheet that has never had a market price starts from the one that's been built up, as nearly as
// that can be typed.
fn make_principal(id: CompanyId) {
  (built_up, is_first) = (copy desk.report.customer_price, desk.sheet.market_price.price == 0)
  start = built_up.as_typed(per: built_up.handy_units())
  is_changed = desk.change(sheet => {
    if is_first { sheet.market_price = start }
    sheet.set_principal(id)
  })

  exact = built_up.price * start.per
  if is_changed and is_first and not (exact.rounded(4) - exact).is_negligible() {
    price = "{start.currency.code} {figures.price(start.price, start.currency)}"
    units = if start.per == 1 { "" } else { " for {start.per.with_commas()} units" }
    toasts.show(
      "The customers’ price starts at {price}{units}, since a typed price has four decimals. For a finer one, enter it for more units.",
      duration: 8s,
    )
  }
}

pub fn set_percent(id: CompanyId, percent: Hundredths, is_drag: Bool = false) {
  policy = checked_policy(desk.sheet.company(id).policy.method, percent) else return
  desk.change(
    sheet => sheet.set_company(id, Company { ..sheet.company(id), policy }),
    is_drag: is_drag,
  )
}

fn checked_policy(method: Method, given: Hundredths) -> Policy? {
  if method == :margin and given >= 100 {
    desk.refuse("A margin on resale has to be less than 100%.")
  } else if Percent.of(given) is some(percent) {
    return Policy { method, percent }
  } else {
    desk.refuse("A markup can be 10,000% at most.")
  }

  none
}

pub fn set_royalty(id: CompanyId, percent: Hundredths) {
  royalty = Royalty.of(percent) else return desk.refuse("A royalty can be 100% at most.")
  desk.change(sheet => sheet.set_royalty(id, royalty))
}

pub fn set_market_price(price: Price) { desk.change(sheet => sheet.market_price.price = price) }

pub fn set_market_currency(currency: Currency) {
  desk.change(sheet => sheet.market_price.currency = currency)
}

pub fn set_market_units(per: Int) {
  if per < 1 { return desk.refuse(Mistake.bad_per.message) }
  desk.change(sheet => sheet.market_price.per = per)
}

pub fn set_made(count: Int) {
  units = Units.of(count)
    else return desk.refuse("A batch can have {most_units.with_commas()} units at most.")
  desk.change(sheet => sheet.set_made(units))
}

pub fn set_stock(id: CompanyId, count: Int) { desk.change(sheet => sheet.set_stock(id, count)) }

pub fn set_cost_price(id: Int, price: Price) {
  desk.change(sheet => if sheet.costs.get(id) is some(cost) {
    sheet.set_cost(id, Cost { ..cost, quote: Quote { ..cost.quote, price } })
  })
}

pub fn set_rate(currency: Currency, units: Int) {
  rate = Rate.of(Millionths.units(units))
    else return desk.refuse("A rate has to be more than 0, and 1,000,000 at most.")
  desk.change(sheet => sheet.rates.entered[currency] = rate)
}

pub fn rename(typed: Str) {
  product = unicode.trim(typed)
  if product.is_empty() {
    return desk.refuse("The product needs a name, which goes on its invoices.")
  }

  desk.change(sheet => sheet.product = product)
}
