// The invoices that the companies send each other, and the one that customers get.
import ./due_invoices {
  are_supplies, as_due, due_at_cost, due_at_market, due_at_price, due_from, is_bought_by, is_sale,
  is_supply, passed_up_to,
}
import ./due_prices { supplier_price }
import ./flow { Units }
import ./money { Charge, Currency }
import ./pricing { charge_for }
import ./rounding { TooLarge, common_factor_cancels }
import ./sheet { CompanyId, Cost, Sheet, Stop }
import ./unit_price { UnitPrice, unit_steps }

// `amount` is in the invoice's currency, and `reported` in the group's. The seller and the buyer
// both book the same `reported`, so no difference in rounding opens up between them.
pub data Line {
  description: Text,
  units: Units,
  unit_price: UnitPrice,
  amount: Int,
  reported: Int,
  is_at_cost: Bool,
}

// The unit price as an invoice states it, with the fewest decimals, from four to twelve, at which
// units times price rounds to the amount.
pub fn Line.stated_price(self, currency: Currency) -> UnitPrice {
  for places in 4..=12 {
    price = @unit_price.rounded(places)
    if @excess_at(price, currency) == 0 { return price }
  }

  // The amount was so near half a coin that only the other way of rounding the twelfth gives it.
  price = @unit_price.rounded(12)
  price - UnitPrice(@excess_at(price, currency).sign() * (unit_steps / 1_000_000_000_000))
}

// How many coins more than its amount the line would come to at another price.
fn Line.excess_at(self, price: UnitPrice, currency: Currency) -> i128 {
  coins = i128(price).mul_div(@units * currency.coins, unit_steps, :half_up)
  (coins else panic("a price has a limit")) - @amount
}

// The buyer is none for customers outside the group.
pub data Invoice { seller: CompanyId, buyer: CompanyId?, currency: Currency, lines: List<Line> }

pub fn Invoice.total(self) -> Int { @lines.sum(line => line.amount) }

pub fn Invoice.reported(self) -> Int { @lines.sum(line => line.reported) }

// What a lump sum is for. `item` is the wording of its line.
pub table Purpose | label: Str   | item: Str {
  royalty         | "Royalty"    | "Royalty"
  adjustment      | "Adjustment" | "Year-end adjustment"
}

// An invoice that has one line, and no units. Both companies book `reported`, and `amount` is that
// in the seller's currency.
pub data LumpSum {
  purpose: Purpose,
  seller: CompanyId,
  buyer: CompanyId,
  currency: Currency,
  amount: Int,
  reported: Int,
}

pub fn lump_sum(
  sheet: Sheet,
  purpose: Purpose,
  seller: CompanyId,
  buyer: CompanyId,
  reported: Int,
) -> LumpSum fails TooLarge {
  currency = sheet.company(seller).currency
  amount = sheet.rates.convert_amount(reported, sheet.reporting, currency)
  LumpSum { purpose, seller, buyer, currency, amount, reported }
}

fn priced_line(sheet: Sheet, description: Str, charge: Charge, units: Units) -> Line
    fails TooLarge {
  claim if succeeds {
    as_due(result) == due_at_price(sheet, description, i128(charge.price), charge.currency, units)
  }

  amount = charge.amount(units)
  reported = sheet.rates.convert_amount(amount, charge.currency, sheet.reporting)
  Line { description, units, unit_price: charge.price, amount, reported, is_at_cost: false }
}

fn market_line(sheet: Sheet, units: Units) -> Line fails TooLarge {
  claim if succeeds { as_due(result) == due_at_market(sheet, units) }

  quote = sheet.market_price
  unit_price = sheet.rates.unit_price(quote, quote.currency)
  amount = sheet.rates.amount(quote, units, quote.currency)
  reported = sheet.rates.convert_amount(amount, quote.currency, sheet.reporting)
  Line { description: sheet.product, units, unit_price, amount, reported, is_at_cost: false }
}

// Both amounts come straight from what the outside supplier charged, so not even rounding builds up
// along the chain.
fn line_at_cost(sheet: Sheet, cost: Cost, units: Units, currency: Currency) -> Line fails TooLarge {
  claim if succeeds { as_due(result) == due_at_cost(sheet, cost, units, currency) }

  Line {
    description: cost.name,
    units,
    unit_price: sheet.rates.unit_price(cost.quote, currency),
    amount: sheet.rates.amount(cost.quote, units, currency),
    reported: sheet.rates.amount(cost.quote, units, sheet.reporting),
    is_at_cost: true,
  }
}

// The line on which a supplier in the group bills a cost.
fn supply_line(sheet: Sheet, cost: Cost, units: Units, currency: Currency) -> Line fails TooLarge {
  claim if succeeds and cost.is_passed_through {
    as_due(result) == due_at_cost(sheet, cost, units, currency)
  }

  claim if succeeds and cost.supplier is :group(id) and sheet.companies.get(id) is some(supplier) {
    if currency == supplier.currency { as_due(result) == due_from(sheet, supplier, cost, units) }
  }

  if cost.is_passed_through { return line_at_cost(sheet, cost, units, currency) }
  charge = Charge { price: charge_for(sheet, cost, currency), currency }
  proof if cost.supplier is :group(id) {
    common_factor_cancels(
      supplier_price(sheet, sheet.companies[id], cost),
      1,
      sheet.rates.exact_rate(currency),
    )
  }

  priced_line(sheet, cost.name, charge, units)
}

// What the company at `position` is billed by suppliers in the group, for so many units.
pub fn supply_invoices(sheet: Sheet, position: Size, units: Units) -> List<Invoice> fails TooLarge {
  require position < sheet.chain.size
  claim if succeeds { are_supplies(sheet, position, units, result) }

  buyer = sheet.chain[position].company
  costs = sheet.costs_of(buyer)
  var invoices = List<Invoice>()
  for seller, supplier in sheet.companies {
    invariant every invoice in invoices {
      is_supply(sheet, position, units, invoice) and not _rest.has(invoice.seller)
    }

    invariant every cost in costs {
      if cost.supplier is :group(id) and not _rest.has(id) {
        invoices.count(invoice => invoice.seller == id) == 1
      }
    }

    supplied = costs.filter(cost => cost.supplier == :group(seller))
    if supplied.is_empty() { continue }
    lines = supplied.map(cost => supply_line(sheet, cost, units, supplier.currency))
    invoices.push(Invoice { seller, buyer, currency: supplier.currency, lines })
  }

  invoices
}

// The costs that are passed through by the company at `position`, or by one before it.
pub fn passed_on_at(sheet: Sheet, position: Size) -> List<Cost> {
  require position < sheet.chain.size
  claim is_permutation(result, passed_up_to(sheet, position))

  proof each_cost_is_met_once(sheet, position + 1)
  costs = sheet.chain[..=position].flat_map(stop => sheet.costs_of(stop.company))
  costs.filter(cost => cost.is_passed_through)
}

// The invoice for the goods that the company at `position` has sold, at its `price`.
pub fn goods_invoice(sheet: Sheet, position: Size, price: Charge, units: Units) -> Invoice
    fails TooLarge {
  require position < sheet.chain.size
  claim if succeeds { result.lines.all(line => line.units == units) }
  claim if succeeds { is_sale(sheet, position, price, units, result) }

  seller = sheet.chain[position].company
  buyer = sheet.chain.get(position + 1)?.company
  if buyer is none and sheet.principal is not none {
    // The market's price is for everything.
    line = market_line(sheet, units)
    return Invoice { seller, buyer, currency: sheet.market_price.currency, lines: [line] }
  }

  var lines: List<Line> = [priced_line(sheet, sheet.product, price, units)]
  passed = passed_on_at(sheet, position)
  for at, cost in passed {
    invariant lines.size == at + 1
      and as_due(lines[0])
        == due_at_price(sheet, sheet.product, i128(price.price), price.currency, units)
    invariant identical(
      lines[1..].map(as_due),
      passed[..at].map(it => due_at_cost(sheet, it, units, price.currency)),
    )

    lines.push(line_at_cost(sheet, cost, units, price.currency))
  }

  proof permutation_map(
    passed,
    passed_up_to(sheet, position),
    it => due_at_cost(sheet, it, units, price.currency),
  )
  Invoice { seller, buyer, currency: price.currency, lines }
}

// No company is on the chain twice, so going along it meets each of their costs once.
proof fn each_cost_is_met_once(sheet: Sheet, count: Int) {
  require 0 <= count <= sheet.chain.size
  claim is_permutation(
    sheet.chain[..count].flat_map(stop => sheet.costs_of(stop.company)),
    sheet.costs.values().filter(cost => is_bought_by(sheet.chain[..count], cost)),
  )

  if count > 0 { each_cost_is_met_once(sheet, count - 1) }
}
