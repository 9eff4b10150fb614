// The report as CSV: one table under another, each with a title.
import csv { Writer }
import ./arms_length { Range }
import ./figures
import ./invoices { Invoice, LumpSum }
import ./report { Report }
import ./sheet { Sheet }
import ./statements

pub fn to_csv(report: Report) -> Text {
  var out = Writer.for_people(',')
  out.write_row([report.sheet.product, "Reported in {report.sheet.reporting.code}"])
  write_costs(edit out, report)
  if report.sheet.has_expenses() { write_expenses(edit out, report) }
  write_royalties(edit out, report)
  write_invoices(edit out, report)
  write_results(edit out, report)
  write_warehouses(edit out, report)
  if report.sheet.has_ranges() { write_year_end(edit out, report) }
  write_rates(edit out, report)

  // Without the byte-order mark, Excel misreads letters that aren't ASCII.
  "\u{feff}{out.take_text()}"
}

fn begin_table(edit out: Writer, title: Str, headings: [Text]) {
  out.write_row([""])
  out.write_row([title])
  out.write_row(headings)
}

// A figure as a spreadsheet reads it.
fn plain(figure: Str) -> Text { figure.replace(",", "").replace("−", "-") }

fn reported(report: Report, amounts: [Int]) -> List<Text> {
  amounts.map(amount => plain(figures.amount(amount, report.sheet.reporting)))
}

fn yes_or_no(answer: Bool) -> Text {
  if answer { "Yes" } else { "No" }
}

fn write_costs(edit out: Writer, report: Report) {
  sheet = report.sheet
  begin_table(edit out, "Costs", [
    "Name", "Kind", "Buyer", "Supplier", "Currency", "Price", "For units", "Passed through",
  ])
  for (_, cost) in sheet.costs_in_order() {
    out.write_row([
      cost.name,
      cost.kind.label,
      sheet.company(cost.buyer).name,
      sheet.supplier_name(cost),
      cost.quote.currency.code,
      plain(figures.price(cost.quote.price, cost.quote.currency)),
      "{cost.quote.per}",
      yes_or_no(cost.is_passed_through),
    ])
  }
}

fn write_expenses(edit out: Writer, report: Report) {
  begin_table(edit out, "Operating expenses", [
    "Name", "Paid by", "Currency", "Fixed sum", "Reported",
  ])
  for payment in statements.payments(report) {
    expense = payment.expense
    out.write_row([
      expense.name,
      report.sheet.company(payment.id.payer).name,
      expense.currency.code,
      plain(figures.amount(expense.coins, expense.currency)),
      plain(figures.amount(payment.reported, report.sheet.reporting)),
    ])
  }
}

fn write_royalties(edit out: Writer, report: Report) {
  rows = report.sheet.chain.filter_map(stop => statements.royalty_row(report, stop.company))
  if rows.is_empty() { return }

  begin_table(edit out, "Royalties", ["Company", "Percent", "Base", "Paid", "Reason"])
  for row in rows {
    out.write_row(
      [report.sheet.company(row.payer).name, percent(row.percent.units)]
        + reported(report, [row.base, row.paid])
        + [Text(row.unpaid?.words else "")]
    )
  }
}

fn write_invoices(edit out: Writer, report: Report) {
  begin_table(edit out, "Invoices", [
    "No.", "Seller", "Buyer", "Item", "At cost", "Units", "Currency", "Each", "Amount", "Reported",
  ])
  for it in statements.numbered_invoices(report) {
    match it.document {
      :billing(billing) => write_lines(edit out, report.sheet, it.number, billing.invoice)
      :lump_sum(invoice) => write_lump_sum(edit out, report.sheet, it.number, invoice)
    }
  }
}

fn write_lines(edit out: Writer, sheet: Sheet, number: Int, invoice: Invoice) {
  for line in invoice.lines {
    out.write_row([
      "{number}",
      sheet.company(invoice.seller).name,
      if invoice.buyer is some(id) { sheet.company(id).name } else { "Customers" },
      line.description,
      yes_or_no(line.is_at_cost),
      "{line.units}",
      invoice.currency.code,
      plain(figures.in_full(line.stated_price(invoice.currency), invoice.currency)),
      plain(figures.amount(line.amount, invoice.currency)),
      plain(figures.amount(line.reported, sheet.reporting)),
    ])
  }
}

fn write_lump_sum(edit out: Writer, sheet: Sheet, number: Int, invoice: LumpSum) {
  out.write_row([
    "{number}",
    sheet.company(invoice.seller).name,
    sheet.company(invoice.buyer).name,
    invoice.purpose.item,
    yes_or_no(false),
    "",
    invoice.currency.code,
    "",
    plain(figures.amount(invoice.amount, invoice.currency)),
    plain(figures.amount(invoice.reported, sheet.reporting)),
  ])
}

fn write_results(edit out: Writer, report: Report) {
  results = statements.company_results(report)
  columns = statements.figures_in(results)
  begin_table(edit out, "Profit", ["Company"] + columns.map(figure => Text(figure.label)))
  for it in results {
    out.write_row([it.name] + reported(report, columns.map(figure => it.figure(figure))))
  }

  // Added up, sales and their cost would count the same goods at each company, so they're blank.
  totals = columns.map(figure => match figure {
    :sales | :cost_of_sales => Text("")
    else => plain(figures.amount(results.sum(it => it.figure(figure)), report.sheet.reporting))
  })

  out.write_row(["All companies"] + totals)
}

fn write_warehouses(edit out: Writer, report: Report) {
  begin_table(edit out, "Unsold stock", [
    "Warehouse", "Units", "On its books", "Real cost", "Internal profit",
  ])
  for it in statements.warehouses(report) {
    out.write_row(
      [it.name, "{it.units}"] + reported(report, [it.book_value, it.real_cost, it.internal_profit])
    )
  }
}

fn percent(hundredths: i128) -> Text { plain(figures.decimal(hundredths, 2, least: 2)) }

fn range_cells(range: Range) -> List<Text> {
  [Text(range.measure.label)]
    + [range.lower, range.median, range.upper].map(it => percent(it.units))
}

fn write_year_end(edit out: Writer, report: Report) {
  begin_table(edit out, "Year end", [
    "Company", "Base", "Profit before", "Percent", "Measure", "Lower end", "Median", "Upper end",
    "Verdict", "Reason", "Adjustment", "Profit afterwards",
  ])
  for closing in statements.closings(report) {
    (company, found) = (report.sheet.company(closing.id), closing.assessment)
    out.write_row(
      [
        company.name,
        found.base.map(base => plain(figures.amount(base, report.sheet.reporting))) else "",
        plain(figures.amount(found.profit, report.sheet.reporting)),
        found.percent.map(percent) else "",
      ]
        + (company.range.map(range_cells) else List.filled(4, Text("")))
        + [
          Text(found.finding.label()),
          if found.finding is :untested(why) { why.words } else { "" },
        ]
        + reported(report, [closing.adjustment, closing.profit_afterwards()])
    )
  }

  out.write_row(["Book the adjustments", yes_or_no(report.sheet.are_adjustments_booked)])
  if report.sheet.principal is none {
    out.write_row(["No company keeps what’s left, so nothing is adjusted."])
  }
}

fn write_rates(edit out: Writer, report: Report) {
  rates = report.sheet.rates
  begin_table(edit out, "Exchange rates", ["Currency", "1 {rates.base.code} buys", "Placeholder"])
  for currency in report.sheet.currencies() {
    rate = plain(figures.decimal(rates.of(currency).units, 6))
    out.write_row([currency.code, rate, yes_or_no(rates.is_placeholder(currency))])
  }
}
