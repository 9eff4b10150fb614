import fields
import extra/data_table { Column, Query }
import ./desk
import ./figures

// With more columns than this, a crowded table fits the paper only in the smallest type. The
// companies' books come to that once they have expenses, royalties and adjustments.
const most_in_small_type = 8

// A table that people can sort, whose last row has the totals. `total` draws that row's cell for a
// field. One that `is_crowded` is printed in smaller type.
pub view TotalsTable<T: fields.Fields + Owned + Copy>(
  rows: List<T>,
  id: fn(T) -> Text,
  columns: [Column],
  label: Str,
  cell: view(T, Text),
  total: view(Text),
  is_crowded: Bool = false,
  ...data_table.Table,
) {
  var query = Query { page_size: 500 }
  live table = data_table.table(rows, id, columns, @query, on.query: @query = value)

  <data_table.Table
    class="figures"
    class.crowded={is_crowded}
    class.very-crowded={is_crowded and columns.size > most_in_small_type}
    table={@table}
    label={label}
    ...
  >
    view body() {
      <data_table.Rows table={@table}>
        view row(index, row) {
          <data_table.TableRow table={@table} index={index} row={row} cell={cell}/>
        }
      </data_table.Rows>
      // The totals borrow a row, so that they're laid out as the others are, on a phone too.
      if @table.page.last() is some(last) {
        <data_table.TableRow class="totals" table={@table} index={@table.page.size} row={last}>
          view cell(_, field) { total(field) }
        </data_table.TableRow>
      }
    }
  </data_table.Table>
  if @table.page_count > 1 { <data_table.Footer table={@table}/> }
}

// A data table needs rows with named fields, and an id for each. An item that's never sorted is
// known well enough by its place in its list.
data Place { index: Int }
Place is fields.Fields

// A TotalsTable whose items stay in their order. Each column has to say `has_data: false`.
pub view UnsortedTable<T: Owned + Copy>(
  items: [T],
  columns: [Column],
  label: Str,
  item_cell: view(T, Text),
  total: view(Text),
  is_crowded: Bool = false,
) {
  <TotalsTable
    rows={List.filled_by(items.size, index => Place { index })}
    id={place => "{place.index}"}
    columns={columns}
    label={label}
    total={total}
    is_crowded={is_crowded}
  >
    view cell(place, field) {
      if items.get(place.index) is some(item) { item_cell(item, field) }
    }
  </TotalsTable>
}

// An amount in the reporting currency, which stands out if it's a loss.
pub view Amount(amount: Int) {
  <span class.loss={amount < 0}>{figures.amount(amount, desk.sheet.reporting)}</span>
}
