import fields
import extra/data_table { Column, Query }
import ./desk
import ./figures

// A table that people can sort, whose last row has the totals. `total` draws that row's cell for a
// field. One that `is_crowded` is printed in smaller type.
pub view TotalsTable<T: fields.Fields + Owned + Copy>(
  rows: List<T>,
  id: fn(T) -> Text,
  columns: [Column],
  label: Str,
  cell: view(T, Text),
  total: view(Text),
  is_crowded: Bool = false,
) {
  var query = Query { page_size: 500 }
  live table = data_table.table(rows, id, columns, @query, on.query: @query = value)

  <data_table.Table class="figures" class.crowded={is_crowded} table={@table} label={label}>
    view body() {
      <data_table.Rows table={@table}>
        view row(index, row) {
          <data_table.TableRow table={@table} index={index} row={row} cell={cell}/>
        }
      </data_table.Rows>
      // The totals borrow a row, so that they're laid out as the others are, on a phone too.
      if @table.page.last() is some(last) {
        <data_table.TableRow class="totals" table={@table} index={@table.page.size} row={last}>
          view cell(_, field) { total(field) }
        </data_table.TableRow>
      }
    }
  </data_table.Table>
  if @table.page_count > 1 { <data_table.Footer table={@table}/> }
}

// An amount in the reporting currency, which stands out if it's a loss.
pub view Amount(amount: Int) {
  <span class.loss={amount < 0}>{figures.amount(amount, desk.sheet.reporting)}</span>
}
