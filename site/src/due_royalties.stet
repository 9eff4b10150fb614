// What each royalty has to be, in terms of the sheet and its trades. This is only for claims, and
// calls none of the code that it judges.
import ./books { Books, Trade }
import ./invoices { LumpSum }
import ./legs { Leg }
import ./rounding { nearest }
import ./sheet { CompanyId, Sheet, Stop }

// Its percent of what a company invoiced for the goods, apart from what it passed through.
pub spec fn due_royalty(sheet: Sheet, stop: Stop, trade: Trade) -> Int {
  if sheet.principal is none or sheet.principal == stop.company { return 0 }
  max(nearest((trade.invoiced - trade.passed_on) * stop.royalty.units, 100_00), 0)
}

pub spec fn billed_to(invoices: [LumpSum], id: CompanyId) -> Int {
  invoices.sum(it => if it.buyer == id { it.reported } else { 0 })
}

pub spec fn billed_by(invoices: [LumpSum], id: CompanyId) -> Int {
  invoices.sum(it => if it.seller == id { it.reported } else { 0 })
}

// It's from the company that keeps what's left, in that one's currency, for a coin or more.
pub spec fn is_royalty(sheet: Sheet, invoice: LumpSum) -> Bool {
  invoice.purpose == :royalty
    and sheet.principal == invoice.seller
    and invoice.reported > 0
    and sheet.companies.get(invoice.seller)?.currency == invoice.currency
    and invoice.amount
      == sheet.rates.exact_conversion(invoice.reported, sheet.reporting, invoice.currency)
}

// Each of these companies is billed just its royalty, on one invoice at most, and no other is.
pub spec fn are_royalties(sheet: Sheet, stops: [Stop], legs: [Leg], invoices: [LumpSum]) -> Bool {
  stops.size <= legs.size
    and invoices.all(it => is_royalty(sheet, it) and stops.any(stop => stop.company == it.buyer))
    and every at, stop in stops {
      billed_to(invoices, stop.company) == due_royalty(sheet, stop, legs[at].trade)
        and invoices.count(it => it.buyer == stop.company) <= 1
    }
}

// Both companies book an invoice's reporting figure, and nothing else is a royalty.
pub spec fn are_royalties_booked(invoices: [LumpSum], books: Books) -> Bool {
  every id: CompanyId {
    books.account(id).royalty_paid == billed_to(invoices, id)
      and books.account(id).royalties_received == billed_by(invoices, id)
  }
}
