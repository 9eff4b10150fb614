// The tabs under the chain.
import widgets/tabs
import ./cost_sheet { CostSheet }
import ./exchange_rates { ExchangeRates }
import ./invoice_list { InvoiceList }
import ./profits { Profits }
import ./unsold_stock { UnsoldStock }

table Part | label: Str {
  costs    | "Cost sheet"
  invoices | "Invoices"
  profits  | "Where the profit lands"
  stock    | "Unsold stock"
  rates    | "Exchange rates"
}

var shown = Part.costs

pub fn show_rates() {
  @shown = :rates
  Window.scroll_to("detail-tabs")
}

pub view Details() {
  <section id="detail-tabs" class="panel details" aria-label="Details">
    <tabs.Tabs
      id="details"
      aria-label="Details"
      items={Part.all}
      selected={@shown}
      on.select={@shown = value}
    >
      view label(part) { {part.label} }
    </tabs.Tabs>
    <tabs.Panel id="details"><Content part={@shown}/></tabs.Panel>
  </section>
}

view Content(part: Part) {
  match part {
    :costs => <CostSheet/>
    :invoices => <InvoiceList/>
    :profits => <Profits/>
    :stock => <UnsoldStock/>
    :rates => <ExchangeRates/>
  }
}
