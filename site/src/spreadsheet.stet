// The report as CSV: one table under another, each with a title.
import csv { Writer }
import ./figures
import ./report { Report }
import ./statements

pub fn to_csv(report: Report) -> Text {
  var out = Writer.for_people(',')
  out.write_row([report.sheet.product, "Reported in {report.sheet.reporting.code}"])
  write_costs(edit out, report)
  if report.sheet.has_expenses() { write_expenses(edit out, report) }
  write_invoices(edit out, report)
  write_results(edit out, report)
  write_warehouses(edit out, report)
  write_rates(edit out, report)

  // Without the byte-order mark, Excel misreads letters that aren't ASCII.
  "\u{feff}{out.take_text()}"
}

fn begin_table(edit out: Writer, title: Str, headings: [Text]) {
  out.write_row([""])
  out.write_row([title])
  out.write_row(headings)
}

// A figure as a spreadsheet reads it.
fn plain(figure: Str) -> Text { figure.replace(",", "").replace("−", "-") }

fn reported(report: Report, amounts: [Int]) -> List<Text> {
  amounts.map(amount => plain(figures.amount(amount, report.sheet.reporting)))
}

fn yes_or_no(answer: Bool) -> Text {
  if answer { "Yes" } else { "No" }
}

fn write_costs(edit out: Writer, report: Report) {
  sheet = report.sheet
  begin_table(edit out, "Costs", [
    "Name", "Kind", "Buyer", "Supplier", "Currency", "Price", "For units", "Passed through",
  ])
  for (_, cost) in sheet.costs_in_order() {
    out.write_row([
      cost.name,
      cost.kind.label,
      sheet.company(cost.buyer).name,
      sheet.supplier_name(cost),
      cost.quote.currency.code,
      plain(figures.price(cost.quote.price, cost.quote.currency)),
      "{cost.quote.per}",
      yes_or_no(cost.is_passed_through),
    ])
  }
}

fn write_expenses(edit out: Writer, report: Report) {
  begin_table(edit out, "Operating expenses", [
    "Name", "Paid by", "Currency", "Fixed sum", "Reported",
  ])
  for payment in statements.payments(report) {
    expense = payment.expense
    out.write_row([
      expense.name,
      report.sheet.company(payment.id.payer).name,
      expense.currency.code,
      plain(figures.amount(expense.coins, expense.currency)),
      plain(figures.amount(payment.reported, report.sheet.reporting)),
    ])
  }
}

fn write_invoices(edit out: Writer, report: Report) {
  sheet = report.sheet
  begin_table(edit out, "Invoices", [
    "No.", "Seller", "Buyer", "Item", "At cost", "Units", "Currency", "Each", "Amount", "Reported",
  ])
  for i, billing in report.billings() {
    invoice = billing.invoice
    for line in invoice.lines {
      out.write_row([
        "{i + 1}",
        sheet.company(invoice.seller).name,
        if invoice.buyer is some(id) { sheet.company(id).name } else { "Customers" },
        line.description,
        yes_or_no(line.is_at_cost),
        "{line.units}",
        invoice.currency.code,
        plain(figures.in_full(line.stated_price(invoice.currency), invoice.currency)),
        plain(figures.amount(line.amount, invoice.currency)),
        plain(figures.amount(line.reported, sheet.reporting)),
      ])
    }
  }
}

fn write_results(edit out: Writer, report: Report) {
  results = statements.company_results(report)
  columns = statements.figures_in(results)
  begin_table(edit out, "Profit", ["Company"] + columns.map(figure => Text(figure.label)))
  for it in results {
    out.write_row([it.name] + reported(report, columns.map(figure => it.figure(figure))))
  }

  totals = reported(report, columns[2..].map(figure => results.sum(it => it.figure(figure))))
  out.write_row(["All companies", "", ""] + totals)
}

fn write_warehouses(edit out: Writer, report: Report) {
  begin_table(edit out, "Unsold stock", [
    "Warehouse", "Units", "On its books", "Real cost", "Internal profit",
  ])
  for it in statements.warehouses(report) {
    out.write_row(
      [it.name, "{it.units}"] + reported(report, [it.book_value, it.real_cost, it.internal_profit])
    )
  }
}

fn write_rates(edit out: Writer, report: Report) {
  rates = report.sheet.rates
  begin_table(edit out, "Exchange rates", ["Currency", "1 {rates.base.code} buys", "Placeholder"])
  for currency in report.sheet.currencies() {
    rate = plain(figures.decimal(rates.of(currency).units, 6))
    out.write_row([currency.code, rate, yes_or_no(rates.is_placeholder(currency))])
  }
}
