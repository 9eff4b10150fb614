// The report, laid out in the rows that the page and the CSV show. Apart from an invoice's, amounts
// are in the reporting currency.
import fields
import ./books { Account, Books, net_royalties, profit_of }
import ./invoices { LumpSum }
import ./report { Billing, Report }
import ./royalties { royalty_base }
import ./sheet { CompanyId, Expense, ExpenseId, Royalty }
import ./worth { markups_in, outlay_in }
import ./year_end { Assessment }

// `royalties` is negative for a company that pays one. `in_stock` is the part of `profit` that no
// customer has paid for, and `earned` is the rest.
pub data CompanyResult {
  id: Int,
  name: Text,
  sales: Int,
  cost_of_sales: Int,
  expenses: Int,
  royalties: Int,
  adjustment: Int,
  profit: Int,
  in_stock: Int,
  earned: Int,
}

pub CompanyResult is fields.Fields

// Each has the name of its field in a CompanyResult.
pub table Figure | label: Str {
  sales          | "Sales"
  cost_of_sales  | "Cost of sales"
  expenses       | "Operating expenses"
  royalties      | "Royalties"
  adjustment     | "Adjustment"
  profit         | "Profit"
  in_stock       | "In unsold stock"
  earned         | "Earned from customers"
}

pub fn CompanyResult.figure(self, figure: Figure) -> Int {
  match figure {
    :sales => @sales
    :cost_of_sales => @cost_of_sales
    :expenses => @expenses
    :royalties => @royalties
    :adjustment => @adjustment
    :profit => @profit
    :in_stock => @in_stock
    :earned => @earned
  }
}

// The profit table's columns. Those for expenses, royalties and adjustments are left out if empty.
pub fn figures_in(results: [CompanyResult]) -> List<Figure> {
  Figure.all.filter(
    figure => figure is not (:expenses | :royalties | :adjustment)
      or results.any(it => it.figure(figure) != 0)
  )
}

pub fn company_results(report: Report) -> List<CompanyResult> {
  sheet = report.sheet
  sheet.companies_in_order().map(id => company_result(report.books, id, sheet.company(id).name))
}

fn company_result(books: Books, id: CompanyId, name: Str) -> CompanyResult {
  claim result.profit - result.in_stock == result.earned
  claim result.sales - result.cost_of_sales - result.expenses + result.royalties + result.adjustment
    == result.profit
  claim result.sales == books.account(id).sales and result.expenses == books.account(id).expenses
  claim result.royalties == net_royalties(books.account(id))
  claim result.adjustment == books.account(id).adjustment
  claim result.earned
    == books.delivered.markup_of(id) - result.expenses + result.royalties + result.adjustment
  claim result.in_stock == books.stages.sum(stage => stage.stock.markup_of(id))

  account = books.account(id)
  CompanyResult {
    id: Int(id),
    name,
    sales: account.sales,
    cost_of_sales: account.cost_of_sales(),
    expenses: account.expenses,
    royalties: account.royalties(),
    adjustment: account.adjustment,
    profit: account.profit(),
    in_stock: books.profit_in_stock_of(id),
    earned: books.delivered.markup_of(id)
      - account.expenses
      + account.royalties()
      + account.adjustment,
  }
}

// One line of the consolidation. The companies' figure and the group's are worked out separately.
pub data Consolidated { item: Text, companies: Int, group: Int }
pub Consolidated is fields.Fields

pub fn Consolidated.eliminated(self) -> Int { @group - @companies }

// Each column's lines add up to its profit, so costs are negative.
pub fn consolidation(books: Books) -> List<Consolidated> {
  claim result.sum(line => line.companies) == books.accounts.values().sum(profit_of)
  claim result.sum(line => line.group)
    == books.outside_sales - outlay_in(books.delivered) - books.expenses

  accounts = books.accounts.values()
  proof profits_add_up_by_line(accounts)
  real_stock = books.stages.sum(stage => stage.stock.outlay.total())
  var lines: List<Consolidated> = [
    Consolidated {
      item: "Sales",
      companies: accounts.sum(it => it.sales),
      group: books.outside_sales,
    },
    Consolidated {
      item: "Bought inside the group",
      companies: -accounts.sum(it => it.bought_inside),
      group: 0,
    },
    Consolidated {
      item: "Bought outside",
      companies: -accounts.sum(it => it.bought_outside),
      group: -(books.delivered.outlay.total() + real_stock),
    },
    Consolidated {
      item: "Closing stock",
      companies: accounts.sum(it => it.stock),
      group: real_stock,
    },
  ]

  if books.expenses != 0 {
    lines.push(Consolidated {
      item: "Operating expenses",
      companies: -accounts.sum(it => it.expenses),
      group: -books.expenses,
    })
  }

  lines
}

proof fn profits_add_up_by_line(accounts: [Account]) {
  claim accounts.sum(profit_of)
    == accounts.sum(it => it.sales)
      - accounts.sum(it => it.bought_inside)
      - accounts.sum(it => it.bought_outside)
      + accounts.sum(it => it.stock)
      - accounts.sum(it => it.expenses)
      + accounts.sum(net_royalties)
      + accounts.sum(it => it.adjustment)

  if accounts.size > 0 { profits_add_up_by_line(accounts[..accounts.size - 1]) }
}

pub fn consolidated_profit(books: Books) -> Consolidated {
  Consolidated { item: "Profit", companies: books.company_profits(), group: books.group_profit() }
}

// `position` is the warehouse's on the chain.
pub data Warehouse {
  position: Int,
  name: Text,
  units: Int,
  book_value: Int,
  real_cost: Int,
  internal_profit: Int,
}

pub Warehouse is fields.Fields

pub fn warehouses(report: Report) -> List<Warehouse> {
  claim result.size == report.books.stages.size
  claim every at, row in result {
    spec stage = report.books.stages[at]
    row.position == at
      and row.units == stage.movement.in_stock
      and row.real_cost == outlay_in(stage.stock)
      and row.internal_profit == markups_in(stage.stock)
      and row.book_value == row.real_cost + row.internal_profit
  }

  List.filled_by(report.books.stages.size, position => {
    stage = report.books.stages[position]
    Warehouse {
      position,
      name: report.sheet.company(stage.company).name,
      units: stage.movement.in_stock,
      book_value: stage.stock.total(),
      real_cost: stage.stock.outlay.total(),
      internal_profit: stage.stock.all_markups(),
    }
  })
}

// `reported` is in the reporting currency.
pub data Payment { id: ExpenseId, expense: Expense, reported: Int }

pub fn payments(report: Report) -> List<Payment> {
  var listed = List<Payment>()
  for payer in report.sheet.companies_in_order() {
    for index, expense in report.sheet.company(payer).expenses {
      reported = report.sheet.reported(expense) catch _ { panic("it's on the books") }
      listed.push(Payment { id: ExpenseId { payer, index }, expense, reported })
    }
  }

  listed
}

pub type Document = billing(Billing) | lump_sum(LumpSum)

pub data NumberedInvoice { key number: Int, document: Document }

// Every invoice, in the order and with the number that the page and the CSV both give it.
pub fn numbered_invoices(report: Report) -> List<NumberedInvoice> {
  var numbered = List<NumberedInvoice>()
  for billing in take report.billings() { add_next(edit numbered, :billing(billing)) }
  for invoice in report.royalties + report.adjustments {
    add_next(edit numbered, :lump_sum(invoice))
  }

  numbered
}

fn add_next(edit numbered: List<NumberedInvoice>, take document: Document) {
  numbered.push(NumberedInvoice { number: numbered.size + 1, document })
}

// Why a royalty isn't paid.
pub table Unpaid | words: Str {
  is_principal   | "Not paid, since it keeps what’s left"
  no_principal   | "Not paid, since no company keeps what’s left"
  under_a_coin   | "Not paid, since it comes to less than a coin"
}

pub data RoyaltyRow { payer: CompanyId, percent: Royalty, base: Int, paid: Int, unpaid: Unpaid? }

// It's none unless the company has a royalty.
pub fn royalty_row(report: Report, payer: CompanyId) -> RoyaltyRow? {
  claim (result is not none) == report.sheet.chain.any(it => it.company == payer and it.royalty > 0)
  claim if result is some(row) {
    row.paid == report.books.account(payer).royalty_paid and (row.unpaid is none) == (row.paid > 0)
  }

  at = try report.sheet.position(payer)
  (percent, principal) = (report.sheet.chain[at].royalty, report.sheet.principal)
  if percent == 0 { return none }

  paid = report.books.account(payer).royalty_paid
  unpaid: Unpaid? = if paid > 0 {
    none
  } else if principal is none {
    :no_principal
  } else if principal == payer {
    :is_principal
  } else {
    :under_a_coin
  }

  RoyaltyRow { payer, percent, base: royalty_base(report.legs[at].trade), paid, unpaid }
}

// A company's row at the year's end. `adjustment` is what it gains, whether or not that's booked,
// so the company that keeps what's left has the opposite of all the others'.
pub data Closing { id: CompanyId, assessment: Assessment, adjustment: Int }

pub fn Closing.profit_afterwards(self) -> Int { @assessment.profit + @adjustment }

pub fn closings(report: Report) -> List<Closing> {
  claim is_permutation(result.map(row => row.id), report.sheet.companies.keys())
  claim every row in result {
    spec others = report.assessments.values().sum(it => it.adjustment)
    report.assessments.get(row.id) == row.assessment
      and row.adjustment
        == if row.id == report.sheet.principal { -others } else { row.assessment.adjustment }
  }

  borne = -report.assessments.values().sum(it => it.adjustment)
  report.sheet.companies_in_order().map(id => {
    assessment = report.assessments[id]
    adjustment = if id == report.sheet.principal { borne } else { assessment.adjustment }
    Closing { id, assessment, adjustment }
  })
}
