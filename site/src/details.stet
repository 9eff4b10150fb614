// The tabs under the chain.
import widgets/tabs
import ./cost_sheet { CostSheet }
import ./exchange_rates { ExchangeRates }
import ./expense_list { ExpenseList }
import ./invoice_list { InvoiceList }
import ./printing
import ./profits { Profits }
import ./unsold_stock { UnsoldStock }
import ./year_end_tab { YearEnd }

table Part | label: Str {
  costs    | "Cost sheet"
  invoices | "Invoices"
  profits  | "Where the profit lands"
  stock    | "Unsold stock"
  year_end | "Year end"
  rates    | "Exchange rates"
}

var shown = Part.costs

pub fn show_rates() {
  @shown = :rates
  Window.scroll_to("detail-tabs")
}

pub view Details() {
  <section id="detail-tabs" class="panel details" aria-label="Details">
    if printing.is_printing { <AllParts/> } else { <ChosenPart/> }
  </section>
}

view ChosenPart() {
  <tabs.Tabs
    id="details"
    aria-label="Details"
    items={Part.all}
    selected={@shown}
    on.select={@shown = value}
  >
    view label(part) { {part.label} }
  </tabs.Tabs>
  <tabs.Panel id="details"><Content part={@shown}/></tabs.Panel>
}

view AllParts() {
  for part in Part.all {
    <h2 class="part-title">{part.label}</h2>
    <Content part={part}/>
  }
}

view Content(part: Part) {
  match part {
    :costs => {
      <CostSheet/>
      <ExpenseList/>
    }
    :invoices => <InvoiceList/>
    :profits => <Profits/>
    :stock => <UnsoldStock/>
    :year_end => <YearEnd/>
    :rates => <ExchangeRates/>
  }
}
