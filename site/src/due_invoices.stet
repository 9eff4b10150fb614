// What each invoice has to say, in terms of the sheet alone. This is only for claims, and calls
// none of the code that it judges.
import ./due_prices { supplier_price }
import ./invoices { Invoice, Line }
import ./money { Charge, Currency }
import ./rounding { nearest }
import ./sheet { Company, Cost, Sheet, Stop }
import ./unit_price { unit_steps }

// A Line, with figures that a claim can work out.
pub spec data DueLine {
  description: Text,
  units: Int,
  unit_price: Int,
  amount: Int,
  reported: Int,
  is_at_cost: Bool,
}

pub spec fn as_due(line: Line) -> DueLine {
  DueLine {
    description: line.description,
    units: line.units,
    unit_price: i128(line.unit_price),
    amount: line.amount,
    reported: line.reported,
    is_at_cost: line.is_at_cost,
  }
}

// What leaves the group for so many units of a cost, in the reporting currency.
pub spec fn spent_on(sheet: Sheet, cost: Cost, units: Int) -> Int {
  sheet.rates.exact_amount(cost.quote, units, sheet.reporting)
}

// The line bills what its units cost the group, and no more.
pub spec fn due_at_cost(sheet: Sheet, cost: Cost, units: Int, currency: Currency) -> DueLine {
  DueLine {
    description: cost.name,
    units,
    unit_price: sheet.rates.exact_unit_price(cost.quote, currency),
    amount: sheet.rates.exact_amount(cost.quote, units, currency),
    reported: spent_on(sheet, cost, units),
    is_at_cost: true,
  }
}

// The amount comes from the price with all its decimals, and is rounded once.
pub spec fn due_at_price(
  sheet: Sheet,
  description: Text,
  unit_price: Int,
  currency: Currency,
  units: Int,
) -> DueLine {
  amount = nearest(unit_price * units * currency.coins, unit_steps)
  reported = sheet.rates.exact_conversion(amount, currency, sheet.reporting)
  DueLine { description, units, unit_price, amount, reported, is_at_cost: false }
}

pub spec fn due_at_market(sheet: Sheet, units: Int) -> DueLine {
  price = sheet.market_price
  amount = sheet.rates.exact_amount(price, units, price.currency)
  DueLine {
    description: sheet.product,
    units,
    unit_price: sheet.rates.exact_unit_price(price, price.currency),
    amount,
    reported: sheet.rates.exact_conversion(amount, price.currency, sheet.reporting),
    is_at_cost: false,
  }
}

// The line on which a supplier in the group bills so many units of a cost.
pub spec fn due_from(sheet: Sheet, supplier: Company, cost: Cost, units: Int) -> DueLine {
  if cost.is_passed_through { return due_at_cost(sheet, cost, units, supplier.currency) }
  due_at_price(sheet, cost.name, supplier_price(sheet, supplier, cost), supplier.currency, units)
}

pub spec fn is_bought_by(stops: [Stop], cost: Cost) -> Bool {
  stops.any(stop => stop.company == cost.buyer)
}

// Every cost that's passed through by the company at `at`, or by any before it.
pub spec fn passed_up_to(sheet: Sheet, at: Int) -> [Cost] {
  require 0 <= at < sheet.chain.size

  sheet.costs.values()
    .filter(cost => is_bought_by(sheet.chain[..at + 1], cost))
    .filter(cost => cost.is_passed_through)
}

// The invoice on which the company at `at` sells so many units at its price.
pub spec fn is_sale(sheet: Sheet, at: Int, price: Charge, units: Int, invoice: Invoice) -> Bool {
  require 0 <= at < sheet.chain.size

  if invoice.seller != sheet.chain[at].company or invoice.lines.is_empty() { return false }
  if invoice.buyer != sheet.chain.get(at + 1)?.company { return false }

  // Customers who pay the market's price get one line, and aren't billed for any cost on top.
  goods = as_due(invoice.lines[0])
  if invoice.buyer is none and sheet.principal is not none {
    return invoice.currency == sheet.market_price.currency
      and invoice.lines.size == 1
      and goods == due_at_market(sheet, units)
  }

  // Any other has the goods, and then just one line for each cost that's been passed through.
  passed = passed_up_to(sheet, at).map(cost => due_at_cost(sheet, cost, units, price.currency))
  invoice.currency == price.currency
    and goods == due_at_price(sheet, sheet.product, i128(price.price), price.currency, units)
    and is_permutation(invoice.lines[1..].map(as_due), passed)
}

// The invoices that the company at `at` gets for its costs, when it has made or received so many
// units. Each supplier in the group sends it just one.
pub spec fn are_supplies(sheet: Sheet, at: Int, units: Int, invoices: [Invoice]) -> Bool {
  require 0 <= at < sheet.chain.size

  invoices.all(invoice => is_supply(sheet, at, units, invoice))
    and every cost in bought_at(sheet, at) {
      if cost.supplier is :group(id) { invoices.count(invoice => invoice.seller == id) == 1 }
    }
}

pub spec fn is_supply(sheet: Sheet, at: Int, units: Int, invoice: Invoice) -> Bool {
  require 0 <= at < sheet.chain.size

  supplier = sheet.companies.get(invoice.seller) else return false
  supplied = bought_at(sheet, at).filter(cost => cost.supplier == :group(invoice.seller))
  invoice.buyer == sheet.chain[at].company
    and invoice.currency == supplier.currency
    and invoice.lines.all(line => line.units == units)
    and invoice.lines.size == supplied.size
    and every i, cost in supplied {
      as_due(invoice.lines[i]) == due_from(sheet, supplier, cost, units)
    }
}

pub spec fn bought_at(sheet: Sheet, at: Int) -> [Cost] {
  require 0 <= at < sheet.chain.size

  sheet.costs.values().filter(cost => cost.buyer == sheet.chain[at].company)
}
