// Finds the invoices on which rounding has left the seller with other than its percent. That
// happens when an invoice is so small that one coin matters.
import ./policy { Policy, hundred_percent }
import ./report { Billing, Report }

// A seller may miss its percent by this many hundredths of a point before it's pointed out.
const allowance = 10

// What a seller earns on one invoice. `base` is the cost or the price that its percent is of, apart
// from what's passed through. Both are in the reporting currency.
pub data Earning { profit: Int, base: Int }

// What the seller really earns on this invoice, if its policy calls for something else.
pub fn off_policy(report: Report, billing: Billing) -> Earning? {
  policy = try policy_for(report, billing)
  price = billing.worth.total() - billing.worth.outlay.passed_through
  cost = sellers_cost(report, billing) - billing.worth.outlay.passed_through
  (profit, base) = (price - cost, if policy.method == :markup { cost } else { price })
  miss = i128(profit) * hundred_percent - i128(base) * policy.percent.units
  if miss.abs() > i128(base).abs() * allowance { Earning { profit, base } } else { none }
}

// No percent is promised to the principal on the goods, or to a buyer that got them for nothing
// because customers pay too little.
fn policy_for(report: Report, billing: Billing) -> Policy? {
  seller = billing.invoice.seller
  if billing.position is some(at) {
    if seller == report.sheet.principal or (at > 0 and report.is_squeezed_out(at - 1)) {
      return none
    }
  }

  report.sheet.company(seller).policy
}

// What the seller's own books say that it paid for all that's on the invoice.
fn sellers_cost(report: Report, billing: Billing) -> Int {
  at = billing.position else return billing.worth.outlay.total()
  trade = report.legs[at].trade
  goods = if at == 0 { 0 } else { report.legs[at - 1].trade.invoiced }
  bought = goods + trade.outlay.total() + trade.supplies.sum(supply => supply.invoiced)
  bought - report.books.stages[at].stock.total()
}
