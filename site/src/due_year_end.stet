// What the year's end has to come to, in terms of the sheet and its trades. This is only for
// claims, and calls none of the code that it judges.
import ./arms_length { Measure }
import ./books { Account, Books }
import ./invoices { LumpSum }
import ./legs { Leg }
import ./rounding { nearest }
import ./sheet { Company, CompanyId, Sheet }
import ./year_end { Assessment, Assessments }

// Each expense is paid in full, and is translated by itself.
pub spec fn due_expenses(sheet: Sheet, company: Company) -> Int {
  company.expenses.sum(it => sheet.rates.exact_conversion(it.coins, it.currency, sheet.reporting))
}

pub spec fn are_paid(sheet: Sheet, books: Books) -> Bool {
  books.expenses == sheet.companies.values().sum(company => due_expenses(sheet, company))
    and every id, company in sheet.companies {
      books.account(id).expenses == due_expenses(sheet, company)
    }
}

// What outside suppliers charged for the passed-through costs that a company billed on in one leg.
pub spec fn passed_on_in(leg: Leg, id: CompanyId) -> Int {
  leg.trade.supplies.sum(it => if it.supplier == id { it.outlay.passed_through } else { 0 })
    + if leg.trade.company == id { leg.trade.passed_on } else { 0 }
}

pub spec fn total_costs(account: Account) -> Int {
  account.bought_inside
    + account.bought_outside
    - account.stock
    + account.expenses
    + account.royalty_paid
}

// A royalty that's received is no sale, and lowers no cost.
pub spec fn tested_profit(account: Account) -> Int {
  account.sales - total_costs(account) + account.royalties_received
}

pub spec fn due_base(measure: Measure, account: Account, passed_on: Int) -> Int {
  (if measure == :operating_margin { account.sales } else { total_costs(account) }) - passed_on
}

pub spec fn is_assessment(
  sheet: Sheet,
  id: CompanyId,
  company: Company,
  account: Account,
  passed_on: Int,
  found: Assessment,
) -> Bool {
  if found.profit != tested_profit(account) { return false }
  is_left_alone = found.finding is :untested(_) and found.adjustment == 0
  range = company.range else return is_left_alone and found.base is none and found.percent is none

  base = due_base(range.measure, account, passed_on)
  if not (found.base is some(given) and given == base) { return false }
  if base <= 0 { return is_left_alone and found.percent is none }

  percent = nearest(found.profit * 100_00, base)
  if not (found.percent is some(shown) and shown == percent) { return false }
  if sheet.principal == id { return is_left_alone }

  if range.lower.units <= percent <= range.upper.units {
    return found.finding == :tested(:within) and found.adjustment == 0
  }

  gap = nearest(range.median.units * base, 100_00) - found.profit
  found.finding == :tested(if percent > range.upper.units { :above } else { :below })
    and found.adjustment == if sheet.principal is none { 0 } else { gap }
}

pub spec fn are_assessed(sheet: Sheet, legs: [Leg], books: Books, all: Assessments) -> Bool {
  every id, company in sheet.companies {
    passed_on = legs.sum(leg => passed_on_in(leg, id))
    all.get(id) is some(found)
      and is_assessment(sheet, id, company, books.account(id), passed_on, found)
  }
}

pub spec fn gain_from(invoice: LumpSum, id: CompanyId) -> Int {
  (if invoice.seller == id { invoice.reported } else { 0 })
    - if invoice.buyer == id { invoice.reported } else { 0 }
}

// It's to or from the company that keeps what's left, in the currency of the one that gains.
pub spec fn is_adjustment(sheet: Sheet, invoice: LumpSum) -> Bool {
  invoice.purpose == :adjustment
    and (sheet.principal == invoice.seller) != (sheet.principal == invoice.buyer)
    and invoice.reported > 0
    and sheet.companies.get(invoice.seller)?.currency == invoice.currency
    and invoice.amount
      == sheet.rates.exact_conversion(invoice.reported, sheet.reporting, invoice.currency)
}

// Once they're booked, each other company's invoices come to just its adjustment.
pub spec fn are_invoiced(sheet: Sheet, all: Assessments, invoices: [LumpSum]) -> Bool {
  if not sheet.are_adjustments_booked or sheet.principal is none { return invoices.is_empty() }
  invoices.all(invoice => is_adjustment(sheet, invoice)) and every id, found in all {
    id == sheet.principal or invoices.sum(it => gain_from(it, id)) == found.adjustment
  }
}

// Both companies book an invoice's reporting figure, and nothing else is an adjustment.
pub spec fn are_booked(invoices: [LumpSum], books: Books) -> Bool {
  every id: CompanyId {
    books.account(id).adjustment == invoices.sum(it => gain_from(it, id))
  }
}
