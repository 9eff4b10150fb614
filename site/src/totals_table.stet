import fields
import extra/data_table { Column, Query }
import ./desk
import ./figures
import ./printing

// A table that people can sort, whose last row has the totals. `total` draws that row's cell for a
// field. One that `is_crowded` is printed in smaller type.
pub view TotalsTable<T: fields.Fields + Owned + Copy>(
  rows: List<T>,
  id: fn(T) -> Text,
  columns: [Column],
  label: Str,
  cell: view(T, Text),
  total: view(Text),
  is_crowded: Bool = false,
) {
  var query = Query { page_size: 500 }
  live table = data_table.table(rows, id, columns, @query, on.query: @query = value)

  <data_table.Table class="figures" class.crowded={is_crowded} table={@table} label={label}>
    view body() {
      <data_table.Rows table={@table}>
        view row(index, row) {
          <data_table.TableRow table={@table} index={index} row={row} cell={cell}/>
        }
      </data_table.Rows>
      // The totals borrow a row, so that they're laid out as the others are, on a phone too.
      if @table.page.last() is some(last) {
        <data_table.TableRow class="totals" table={@table} index={@table.page.size} row={last}>
          view cell(_, field) { total(field) }
        </data_table.TableRow>
      }
    }
  </data_table.Table>
  if @table.page_count > 1 { <data_table.Footer table={@table}/> }
}

// How many characters of figures fit across the paper in smaller type, beside a column of names.
const paper_characters = 110

// A TotalsTable with a column of names and then columns of `amounts`. Where paper is too narrow for
// it, it's split into several that each have the names. A heading needs `heading_size` characters.
pub view AmountsTable<T: fields.Fields + Owned + Copy>(
  rows: List<T>,
  id: fn(T) -> Text,
  columns: [Column],
  label: Str,
  amount: fn(T, Str) -> Int,
  heading_size: Int,
  cell: view(T, Text),
  total: view(Text),
) {
  live sizes = columns[1..].flat_map(column => {
    amounts = rows.map(row => amount(row, column.field))
    (amounts + [amounts.sum()]).map(it => figures.amount(it, desk.sheet.reporting).char_count())
  })

  live most_across = paper_characters / max(@sizes.max() else 0, heading_size)
  live count = if printing.is_printing { (columns.size - 1).ceil_div(@most_across) } else { 1 }

  for i, part in columns[1..].chunks((columns.size - 1).ceil_div(@count)) key i {
    <TotalsTable
      rows={rows}
      id={id}
      columns={columns[..1].list() + part.list()}
      label={if i == 0 { Text(label) } else { "{label}, part {i + 1}" }}
      cell={cell}
      total={total}
      is_crowded
    />
  }
}

// An amount in the reporting currency, which stands out if it's a loss.
pub view Amount(amount: Int) {
  <span class.loss={amount < 0}>{figures.amount(amount, desk.sheet.reporting)}</span>
}
