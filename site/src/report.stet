// Works a sheet out: its units, then its prices, then its invoices, from those its books and its
// royalties, and last its year's end.
import ./books { Account, Books }
import ./due_books { are_entered, are_posted, has_no_royalties, has_only_trades, have_same_trades }
import ./due_prices { are_prices_of }
import ./due_royalties { are_royalties, are_royalties_booked }
import ./due_year_end { are_assessed, are_booked, are_invoiced, are_paid, due_expenses }
import ./flow { movements }
import ./invoices { Invoice, LumpSum }
import ./legs { Leg, is_true_leg, legs_of }
import ./money { Charge }
import ./pricing
import ./rounding { TooLarge }
import ./royalties { royalties_of }
import ./sheet { Company, CompanyId, Sheet }
import ./unit_price { UnitPrice }
import ./unit_worth { UnitWorth, unit_worths }
import ./worth { Worth }
import ./year_end { Assessments, adjustments_of, assessments_of }

// One cost in the reporting currency: what leaves the group for a unit, what a supplier in the
// group adds to that, and what leaves the group for all the units that the buyer handled.
pub data Costing { outside: UnitPrice, markup: UnitPrice, batch: Int }

pub data Report {
  sheet: Sheet,
  prices: List<Charge>,
  unit_costs: List<UnitPrice>,
  customer_price: Charge,
  legs: List<Leg>,
  costings: Map<Int, Costing>,
  books: Books,
  royalties: List<LumpSum>,
  assessments: Assessments,
  adjustments: List<LumpSum>,
  unit_worths: List<UnitWorth>,
}

pub fn Report.units_delivered(self) -> Int { @sheet.made - @sheet.units_in_stock() }

// Whether working back from the market price left nothing for this company to charge.
pub fn Report.is_squeezed_out(self, position: Size) -> Bool {
  @sheet.is_worked_back(position) and @prices[position].price == 0
}

// An invoice, and what's inside its total. `position` is its seller's, if it's for the goods.
pub data Billing { invoice: Invoice, worth: Worth, position: Size? }

// Every invoice for goods or supplies, in the order that they're sent.
pub fn Report.billings(self) -> List<Billing> {
  var billings = List<Billing>()
  for position, leg in @legs {
    for i, supply in leg.trade.supplies {
      var worth = Worth { outlay: supply.outlay }
      worth.add_markup(supply.supplier, supply.invoiced - supply.outlay.total())
      billings.push(Billing { invoice: leg.supplies[i], worth, position: none })
    }

    billings.push(Billing { invoice: leg.sale, worth: @books.stages[position].sold, position })
  }

  billings
}

pub fn work_out(sheet: Sheet) -> Report fails TooLarge {
  claim if succeeds { result.legs.size == sheet.chain.size }

  // The maker starts with what it made, and every other company with what was sold to it.
  claim if succeeds { result.legs[0].trade.movement.received == sheet.made }
  claim if succeeds {
    every i in 1..result.legs.size {
      result.legs[i].trade.movement.received == result.legs[i - 1].trade.movement.sold
    }
  }

  // Its invoice is for just those units, less the ones that are in its warehouse.
  claim if succeeds {
    every i, leg in result.legs {
      every line in leg.sale.lines {
        line.units == leg.trade.movement.received - sheet.chain[i].in_stock
      }
    }
  }

  // A supplier in the group bills just the units that its buyer made or received.
  claim if succeeds {
    every leg in result.legs {
      every invoice in leg.supplies {
        invoice.lines.all(line => line.units == leg.trade.movement.received)
      }
    }
  }

  claim if succeeds { identical(result.sheet, sheet) and is_worked_out(result) }

  prices = pricing.prices(sheet)
  legs = legs_of(sheet, prices, movements(sheet.made, sheet.chain.map(stop => stop.in_stock)))
  var books = books_of(legs)
  pay_expenses(edit books, sheet)
  royalties = royalties_of(sheet, legs)
  pay_royalties(edit books, royalties)
  assessments = assessments_of(sheet, legs, books)
  adjustments = adjustments_of(sheet, assessments)
  book_adjustments(edit books, adjustments)
  Report {
    sheet,
    prices,
    unit_costs: pricing.unit_costs(sheet, prices),
    customer_price: pricing.customer_price(sheet, prices[prices.size - 1]),
    legs,
    costings: costings_of(sheet, legs),
    books,
    royalties,
    assessments,
    adjustments,
    unit_worths: unit_worths(sheet, prices),
  }
}

// The prices, the invoices, the books, the royalties and the year's end are all what the sheet
// calls for. safeguards.stet says what follows from that.
pub spec fn is_worked_out(report: Report) -> Bool {
  (sheet, legs) = (report.sheet, report.legs)
  legs.size == sheet.chain.size
    and are_prices_of(sheet, report.prices)
    and are_posted(legs, report.books)
    and are_entered(legs, report.books)
    and are_paid(sheet, report.books)
    and are_royalties(sheet, sheet.chain, legs, report.royalties)
    and are_royalties_booked(report.royalties, report.books)
    and are_assessed(sheet, legs, report.books, report.assessments)
    and are_invoiced(sheet, report.assessments, report.adjustments)
    and are_booked(report.adjustments, report.books)
    and every at, leg in legs {
      movement = leg.trade.movement
      movement.in_stock == sheet.chain[at].in_stock
        and movement.received
          == (if at == 0 { sheet.made } else { legs[at - 1].trade.movement.sold })
        and is_true_leg(sheet, at, report.prices[at], movement, leg)
    }
}

fn costings_of(sheet: Sheet, legs: [Leg]) -> Map<Int, Costing> fails TooLarge {
  var costings = Map<Int, Costing>()
  for id, cost in sheet.costs {
    leg = legs.first_where(it => it.trade.company == cost.buyer)
      else panic("a buyer is on the chain")
    outside = sheet.rates.unit_price(cost.quote, sheet.reporting)
    charged = pricing.charge_for(sheet, cost, sheet.reporting)
    batch = sheet.rates.amount(cost.quote, leg.trade.movement.received, sheet.reporting)
    costings[id] = Costing { outside, markup: charged - outside, batch }
  }

  costings
}

fn books_of(legs: [Leg]) -> Books fails TooLarge {
  claim if succeeds { are_posted(legs, result) and are_entered(legs, result) }
  claim if succeeds { has_only_trades(result) }

  var books = Books()
  for at, leg in legs {
    invariant are_posted(legs[..at], books) and are_entered(legs[..at], books)
    invariant has_only_trades(books)

    books = books.post(leg.trade)
  }

  books
}

fn pay_expenses(edit books: Books, sheet: Sheet) fails TooLarge {
  proved require has_only_trades(books)
  claim if succeeds {
    are_paid(sheet, books) and have_same_trades(old books, books) and has_no_royalties(books)
  }

  claim if succeeds {
    every id: CompanyId { books.account(id).adjustment == 0 }
  }

  for payer, company in sheet.companies {
    invariant have_same_trades(old books, books) and has_no_royalties(books)
    invariant books.expenses + _rest.entry_list().sum(it => due_expenses(sheet, it.value))
      == sheet.companies.values().sum(it => due_expenses(sheet, it))
    invariant every id, it in sheet.companies {
      books.account(id).expenses == if _rest.has(id) { 0 } else { due_expenses(sheet, it) }
    }

    books.pay_expense(payer, expenses_of(sheet, company))
  }
}

fn expenses_of(sheet: Sheet, company: Company) -> Int fails TooLarge {
  claim if succeeds { result == due_expenses(sheet, company) }

  var total = 0
  for expense in company.expenses {
    total = total.checked_add(sheet.reported(expense)) else fail TooLarge {}
  }

  total
}

fn pay_royalties(edit books: Books, royalties: [LumpSum]) {
  proved require has_no_royalties(books)
  claim are_royalties_booked(royalties, books) and have_same_trades(old books, books)
  claim every id: CompanyId {
    spec (was, now) = ((old books).account(id), books.account(id))
    now.expenses == was.expenses and now.adjustment == was.adjustment
  }

  claim books.expenses == old books.expenses

  for it in royalties { books.pay_royalty(it.seller, it.buyer, it.reported) }
}

fn book_adjustments(edit books: Books, adjustments: [LumpSum]) {
  proved require every id: CompanyId { books.account(id).adjustment == 0 }
  claim are_booked(adjustments, books) and have_same_trades(old books, books)
  claim every id: CompanyId {
    spec now = books.account(id)
    now == Account { ..(old books).account(id), adjustment: now.adjustment }
  }

  claim books.expenses == old books.expenses

  for it in adjustments { books.adjust(it.seller, it.buyer, it.reported) }
}
