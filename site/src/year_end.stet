// Tests each company's profit against its range, and works out what would bring it to the median.
import ./arms_length { Measure, Verdict, percent_of }
import ./books { Account, Books }
import ./due_year_end {
  are_assessed, are_invoiced, gain_from, is_adjustment, is_assessment, passed_on_in,
}
import ./invoices { LumpSum, lump_sum }
import ./legs { Leg }
import ./rounding { TooLarge }
import ./sheet { Company, CompanyId, Sheet }

// Why a company isn't tested.
pub table Reason | words: Str {
  is_principal   | "It keeps what’s left"
  no_range       | "It has no range"
  no_sales       | "It has no sales, apart from any that are passed through"
  no_costs       | "It has no costs, apart from any that are passed through"
}

pub type Finding = tested(Verdict) | untested(Reason)

pub fn Finding.label(self) -> Str {
  if self is :tested(verdict) { verdict.label } else { "Not tested" }
}

// `profit` is after expenses and royalties, and before any adjustment. There's a `base` only if
// there's a range to give the measure, and a `percent`, in hundredths, only if that base is above
// zero. The company that keeps what's left has no `adjustment` of its own, since it bears those of
// the others.
pub data Assessment {
  profit: Int,
  base: Int? = none,
  percent: i128? = none,
  finding: Finding,
  adjustment: Int = 0,
}

pub type Assessments = Map<CompanyId, Assessment>

pub fn assessments_of(sheet: Sheet, legs: [Leg], books: Books) -> Assessments fails TooLarge {
  proved require every id: CompanyId { books.account(id).adjustment == 0 }
  claim if succeeds { are_assessed(sheet, legs, books, result) }

  var assessments = Assessments()
  for id, company in sheet.companies {
    assessments[id] = assess(sheet, id, company, books.account(id), passed_on_by(legs, id))
  }

  assessments
}

// What's passed through in all that a company sold. It's in its sales and in their cost alike.
fn passed_on_by(legs: [Leg], id: CompanyId) -> Int {
  claim result == legs.sum(leg => passed_on_in(leg, id))

  legs.sum(leg => {
    in_goods = if leg.trade.company == id { leg.trade.passed_on } else { 0 }
    in_goods
      + leg.trade.supplies.sum(it => if it.supplier == id { it.outlay.passed_through } else { 0 })
  })
}

fn assess(
  sheet: Sheet,
  id: CompanyId,
  company: Company,
  account: Account,
  passed_on: Int,
) -> Assessment fails TooLarge {
  proved require account.adjustment == 0
  claim if succeeds {
    is_assessment(sheet, id, company, account, passed_on, result)
  }

  (profit, is_principal) = (account.profit(), sheet.principal == id)
  range = company.range else return Assessment {
    profit,
    finding: :untested(if is_principal { :is_principal } else { :no_range }),
  }

  base = match range.measure {
    :operating_margin => account.sales - passed_on
    :total_costs => account.cost_of_sales() - passed_on + account.expenses + account.royalty_paid
  }

  if base <= 0 {
    reason = if is_principal { Reason.is_principal } else { lack_of(range.measure) }
    return Assessment { profit, base, finding: :untested(reason) }
  }

  percent = percent_of(profit, base)
  if is_principal {
    return Assessment { profit, base, percent, finding: :untested(:is_principal) }
  }

  verdict = range.verdict(percent)
  is_adjusted = verdict != :within and sheet.principal is not none
  adjustment = if is_adjusted { range.adjustment(profit, base) } else { 0 }
  Assessment { profit, base, percent, finding: :tested(verdict), adjustment }
}

table lack_of(measure: Measure) -> Reason {
  :operating_margin => :no_sales
  :total_costs      => :no_costs
}

// Each is from the company that gains, and they're in the order of the companies that are adjusted.
// There are none until they're booked.
pub fn adjustments_of(sheet: Sheet, assessments: Assessments) -> List<LumpSum> fails TooLarge {
  claim if succeeds { are_invoiced(sheet, assessments, result) }

  if not sheet.are_adjustments_booked { return [] }
  principal = sheet.principal else return []

  var adjustments = List<LumpSum>()
  for id, found in assessments {
    // Each invoice so far is sound, and they come to the adjustments of the companies so far.
    invariant adjustments.all(it => is_adjustment(sheet, it))
    invariant every other: CompanyId {
      spec due = if _rest.has(other) { 0 } else { assessments.get(other)?.adjustment else 0 }
      other == principal or adjustments.sum(it => gain_from(it, other)) == due
    }

    if id == principal or found.adjustment == 0 { continue }
    (seller, buyer) = if found.adjustment > 0 { (id, principal) } else { (principal, id) }
    adjustments.push(lump_sum(sheet, :adjustment, seller, buyer, found.adjustment.abs()))
  }

  adjustments.sort_by(it => sheet.rank(if it.seller == principal { it.buyer } else { it.seller }))
  adjustments
}
