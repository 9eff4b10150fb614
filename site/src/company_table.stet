// A table of amounts, with a row for each company and their totals at the foot.
import extra/data_table { Column, column }
import ./desk
import ./figures
import ./printing
import ./sheet { CompanyId }
import ./statements { CompanyResult }
import ./tints { CompanyName }
import ./totals_table { Amount, TotalsTable }

// `amounts` has one for each company, by its id.
pub type AmountColumn { heading: Column, amounts: Map<Int, Int> }

pub fn AmountColumn.new(
  heading: Column,
  results: [CompanyResult],
  amount_of: fn(CompanyResult) -> Int,
) -> AmountColumn {
  AmountColumn { heading, amounts: Map.of(results, result => (result.id, amount_of(result))) }
}

fn AmountColumn.total(self) -> Int { @amounts.values().sum() }

// However short the amounts are, only `most_across` headings fit across the paper. One that names a
// company needs more room than a word or two does.
pub table Headings | most_across: Int {
  short            | 8
  company_names    | 6
}

// How many characters of figures fit across the paper in smaller type, beside a column of names.
const paper_characters = 110

// Shares the columns out evenly, among as few tables as will fit the paper.
fn columns_in_each_part(columns: [AmountColumn], headings: Headings) -> Int {
  sizes = columns
    .flat_map(it => it.amounts.values() + [it.total()])
    .map(amount => figures.amount(amount, desk.sheet.reporting).char_count())
  longest = sizes.max() else panic("there's at least one total")
  most_across = min(paper_characters / longest, headings.most_across)
  columns.size.ceil_div(columns.size.ceil_div(most_across))
}

// Where paper is too narrow for it, it's split into several parts that each have the names.
pub view CompanyTable(
  results: List<CompanyResult>,
  label: Str,
  name_heading: Str,
  columns: [AmountColumn],
  headings: Headings,
  is_zero_a_dash: Bool = false,
) {
  live across = if printing.is_printing {
    columns_in_each_part(columns, headings)
  } else {
    columns.size
  }

  live by_field = Map.of(columns, it => (it.heading.field, it))

  for i, part in columns.chunks(@across) key i {
    <TotalsTable
      class.names-in-headings={headings == :company_names}
      rows={results}
      id={row => "{row.id}"}
      columns={[column("name", name_heading)] + part.map(it => it.heading)}
      label={if i == 0 { Text(label) } else { "{label}, part {i + 1}" }}
      is_crowded
    >
      view cell(row, field) {
        if field == "name" {
          <CompanyName id={CompanyId(row.id)}/>
        } else if @by_field.get(field)?.amounts.get(row.id) is some(amount) {
          if amount == 0 and is_zero_a_dash { "–" } else { <Amount amount={amount}/> }
        }
      }
      view total(field) {
        if field == "name" {
          "All companies"
        } else if @by_field.get(field) is some(it) {
          <Amount amount={it.total()}/>
        }
      }
    </TotalsTable>
  }
}
