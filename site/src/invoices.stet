// The invoices that the companies send each other, and the one that customers get.
import ./flow { Units }
import ./money { Currency, Price, Quote }
import ./pricing { charge_for }
import ./rounding { TooLarge }
import ./sheet { CompanyId, Cost, Sheet }

// `amount` is in the invoice's currency, and `reported` in the group's. The seller and the buyer
// both book the same `reported`, so no difference in rounding opens up between them.
pub data Line {
  description: Text,
  units: Units,
  unit_price: Price,
  amount: Int,
  reported: Int,
  is_at_cost: Bool,
}

// The buyer is none for customers outside the group.
pub data Invoice { seller: CompanyId, buyer: CompanyId?, currency: Currency, lines: List<Line> }

pub fn Invoice.total(self) -> Int { @lines.sum(line => line.amount) }

pub fn Invoice.reported(self) -> Int { @lines.sum(line => line.reported) }

fn priced_line(sheet: Sheet, description: Str, quote: Quote, units: Units) -> Line fails TooLarge {
  unit_price = sheet.rates.unit_price(quote, quote.currency)
  amount = sheet.rates.amount(quote, units, quote.currency)
  reported = sheet.rates.convert_amount(amount, quote.currency, sheet.reporting)
  Line { description, units, unit_price, amount, reported, is_at_cost: false }
}

// Both amounts come straight from what the outside supplier charged, so not even rounding builds up
// along the chain.
fn line_at_cost(sheet: Sheet, cost: Cost, units: Units, currency: Currency) -> Line fails TooLarge {
  Line {
    description: cost.name,
    units,
    unit_price: sheet.rates.unit_price(cost.quote, currency),
    amount: sheet.rates.amount(cost.quote, units, currency),
    reported: sheet.rates.amount(cost.quote, units, sheet.reporting),
    is_at_cost: true,
  }
}

// The line on which a supplier in the group bills a cost.
pub fn supply_line(sheet: Sheet, cost: Cost, units: Units, currency: Currency) -> Line
    fails TooLarge {
  claim if succeeds and cost.is_passed_through { bills_just(sheet, cost, result, currency) }

  if cost.is_passed_through { return line_at_cost(sheet, cost, units, currency) }
  priced_line(sheet, cost.name, charge_for(sheet, cost), units)
}

// The costs that are passed through by the company at `position`, or by one before it.
pub fn passed_on_at(sheet: Sheet, position: Size) -> List<Cost> {
  costs = sheet.chain[..=position].flat_map(stop => sheet.costs_of(stop.company))
  costs.filter(cost => cost.is_passed_through)
}

// The invoice for the goods that the company at `position` has sold, at its `price`.
pub fn goods_invoice(sheet: Sheet, position: Size, price: Quote, units: Units) -> Invoice
    fails TooLarge {
  require position < sheet.chain.size
  claim if succeeds { result.lines.all(line => line.units == units) }

  // Inside the group, each cost that's passed through has a line of its own, at cost.
  claim if succeeds and result.buyer is not none {
    spec passed = passed_on_at(sheet, position)
    result.lines.size == passed.size + 1 and every i in 0..passed.size {
      bills_just(sheet, passed[i], result.lines[i + 1], result.currency)
    }
  }

  seller = sheet.chain[position].company
  buyer = sheet.chain.get(position + 1)?.company
  if buyer is none and sheet.principal is not none {
    // The market's price is for everything.
    line = priced_line(sheet, sheet.product, sheet.market_price, units)
    return Invoice { seller, buyer, currency: sheet.market_price.currency, lines: [line] }
  }

  var lines: List<Line> = [priced_line(sheet, sheet.product, price, units)]
  for cost in passed_on_at(sheet, position) {
    lines.push(line_at_cost(sheet, cost, units, price.currency))
  }

  Invoice { seller, buyer, currency: price.currency, lines }
}

// The line bills what its units cost the group, and no more.
spec fn bills_just(sheet: Sheet, cost: Cost, line: Line, currency: Currency) -> Bool {
  line.amount == sheet.rates.exact_amount(cost.quote, line.units, currency)
    and line.reported == sheet.rates.exact_amount(cost.quote, line.units, sheet.reporting)
}
