// Where the profit lands, and how the companies' books come to the group's.
import extra/data_table { column }
import ./company_table { AmountColumn, CompanyTable }
import ./desk
import ./figures
import ./sheet { CompanyId }
import ./statements { CompanyResult, Consolidated, Figure }
import ./strip { Piece }
import ./tints { CompanyName, tint_of }
import ./totals_table { Amount, TotalsTable }

pub view Profits() {
  live results = statements.company_results(desk.report)

  <header class="panel-head">
    <p>
      "A company books its profit when it invoices, but the group earns nothing until a customer buys. The pale part of each bar is still in a warehouse. Amounts are in {desk.sheet.reporting.code}."
    </p>
  </header>
  <ProfitBars results={@results}/>
  <h3 class="subhead">"Each company’s books"</h3>
  <ResultTable results={@results}/>
  <h3 class="subhead">"From the companies to the group"</h3>
  <Consolidation/>
}

// Losses reach to the left of a shared zero, and profits to the right.
view ProfitBars(results: [CompanyResult]) {
  live ends = results.flat_map(it => [0, it.earned, it.profit])
  live zero = -(@ends.min() else 0)
  live top = @zero + (@ends.max() else 0)
  live has_loss = results.any(it => it.profit < 0)
  live total = results.sum(it => it.profit)

  <ul class="profit-bars">
    for result in results key result.id {
      id = CompanyId(result.id)
      <li>
        <CompanyName id={id}/>
        <div class="strip">
          <Piece
            from={@zero + min(result.earned, 0)}
            amount={result.earned.abs()}
            top={@top}
            tint={tint_of(id)}
            label={earned_label(result)}
          />
          <Piece
            class="unearned"
            from={@zero + min(result.earned, result.profit)}
            amount={result.in_stock.abs()}
            top={@top}
            tint={tint_of(id)}
            label={if result.in_stock < 0 { "Loss in unsold stock" } else { "In unsold stock" }}
          />
          <span class="zero" style.left="{F64(@zero) / F64(max(@top, 1)) * 100.0}%"></span>
        </div>
        <b><Amount amount={result.profit}/></b>
        // Shares of a total say little once some of its parts are negative.
        <small>
          if not @has_loss { {figures.share(result.profit, @total)} }
        </small>
      </li>
    }
  </ul>
}

fn earned_label(result: CompanyResult) -> Str {
  if result.earned >= 0 { return "Earned from customers" }
  is_from_sales = result.expenses == 0 and result.royalties == 0 and result.adjustment == 0
  if is_from_sales { "Lost on outside sales" } else { "Lost, apart from unsold stock" }
}

view ResultTable(results: List<CompanyResult>) {
  live columns = statements.figures_in(results).map(figure => {
    AmountColumn(column(figure.name, figure.label), results, result => result.figure(figure))
  })

  <CompanyTable
    results={results}
    label="Company results"
    name_heading="Company"
    columns={@columns}
    headings={:short}
  />
}

view Consolidation() {
  live books = desk.report.books
  live columns = [
    column("item", "Item", sortable: false),
    column("companies", "Companies added up", sortable: false),
    column("eliminated", "Eliminated", numeric: true, has_data: false),
    column("group", "Group", sortable: false),
  ]

  <TotalsTable
    rows={statements.consolidation(@books)}
    id={row => row.item}
    columns={@columns}
    label="Consolidation"
  >
    view cell(row, field) { <ConsolidatedCell row={row} field={field}/> }
    view total(field) {
      <ConsolidatedCell row={statements.consolidated_profit(@books)} field={field}/>
    }
  </TotalsTable>
}

view ConsolidatedCell(row: Consolidated, field: Str) {
  currency = desk.sheet.reporting

  match field {
    "item" => "{row.item}"
    "companies" => "{figures.amount(row.companies, currency)}"
    "eliminated" => "{figures.amount(row.eliminated(), currency)}"
    else => "{figures.amount(row.group, currency)}"
  }
}
