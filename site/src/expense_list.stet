// Each company's operating expenses, under the product's costs.
import fields
import icons { Icon }
import extra/data_table { column }
import ./desk
import ./figures
import ./forms
import ./statements { Payment }
import ./tints { CompanyName }
import ./totals_table { Amount, TotalsTable }

data Row { index: Int, name: Text, payer: Text, reported: Int }
Row is fields.Fields

pub view ExpenseList() {
  live payments = statements.payments(desk.report)
  live rows = List.filled_by(@payments.size, index => {
    Payment { id, expense, reported } = @payments[index]
    Row { index, name: expense.name, payer: desk.name_of(id.payer), reported }
  })

  live columns = [
    column("name", "Expense", cell_class: "wrap"),
    column("payer", "Paid by"),
    column("sum", "Fixed sum", numeric: true, has_data: false),
    column("reported", "In {desk.sheet.reporting.code}"),
  ]

  <h3 class="subhead">"Operating expenses"</h3>
  <header class="panel-head">
    <p>
      "An expense is a fixed sum, which is paid outside the group whatever the units. It comes off its company’s profit, and is in no price and no stock."
    </p>
    <button on.click={forms.open(:new_expense)}><Icon name={icons.plus}/>"Add an expense"</button>
  </header>
  if not @rows.is_empty() {
    <TotalsTable
      rows={@rows}
      id={row => "{row.index}"}
      columns={@columns}
      label="Operating expenses"
    >
      view cell(row, field) {
        payment = @payments.get(row.index) else return
        match field {
          "name" => <button
            class="plain opener"
            aria-label="Edit {row.name} of {row.payer}"
            on.click={forms.open(:expense(payment.id))}
          >
            <span>{row.name}</span><Icon class="pencil" name={icons.pencil}/>
          </button>
          "payer" => <CompanyName id={payment.id.payer}/>
          "sum" => "{figures.money(payment.expense.coins, payment.expense.currency)}"
          else => <Amount amount={row.reported}/>
        }
      }
      view total(field) {
        if field == "name" { "All expenses" }
        if field == "reported" { <Amount amount={desk.report.books.expenses}/> }
      }
    </TotalsTable>
  }
}
