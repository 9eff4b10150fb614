// Each invoice as a document, with how its price was set and what's inside its total.
import extra/data_table { column }
import ./bands { by_company }
import ./desk
import ./earnings { Earning, off_policy }
import ./figures
import ./invoices { Invoice, Line, LumpSum }
import ./money { Currency }
import ./policy { Policy }
import ./report { Billing }
import ./sheet { CompanyId }
import ./statements { royalty_row }
import ./strip { Strip }
import ./tints { CompanyName, Swatch, source_label, tint_of }
import ./totals_table { UnsortedTable }
import ./worth { Worth }

pub view InvoiceList() {
  live invoices = statements.numbered_invoices(desk.report)

  <header class="panel-head">
    <p>
      "The invoices for this batch, in the order that they’re sent. Each is for just the units that changed hands."
      if not desk.report.royalties.is_empty() {
        " The royalties come after the customers’ invoice, and have no units."
      }
      if not desk.report.adjustments.is_empty() {
        " The year-end adjustments come last, and have no units."
      }
    </p>
  </header>
  <div class="invoices">
    for it in @invoices {
      match it.document {
        :billing(billing) => <BillingDocument number={it.number} billing={billing}/>
        :lump_sum(invoice) => <LumpSumDocument number={it.number} invoice={invoice}/>
      }
    }
  </div>
}

view BillingDocument(number: Int, billing: Billing) {
  invoice = billing.invoice

  <article
    class="invoice"
    class.wide={is_wide(invoice)}
    data-tint={tint_of(invoice.seller)}
    aria-label="Invoice {number}"
  >
    <Heading number={number} seller={invoice.seller} buyer={invoice.buyer} kind={kind_of(billing)}/>
    <Lines number={number} invoice={invoice}/>
    <p class="basis">{basis_of(billing)}</p>
    if off_policy(desk.report, billing) is some(earning) {
      <p class="basis loss">{rounding_note(invoice, earning)}</p>
    }
    <Contents worth={billing.worth}/>
  </article>
}

view Heading(number: Int, seller: CompanyId, buyer: CompanyId?, kind: Str) {
  <header>
    <h3>
      <CompanyName id={seller}/>
      <span class="muted">" to "</span>
      if buyer is some(id) { <CompanyName id={id}/> } else { "customers" }
    </h3>
    <p>"No. {number} · {kind}"</p>
  </header>
}

fn each_of(line: Line, currency: Currency) -> Text {
  figures.in_full(line.stated_price(currency), currency)
}

// Whether its figures would be cut off if it shared a row with another invoice.
fn is_wide(invoice: Invoice) -> Bool {
  total = figures.amount(invoice.total(), invoice.currency)
  invoice.lines.any(line => each_of(line, invoice.currency).size + total.size > 28)
}

fn kind_of(billing: Billing) -> Str {
  if billing.position is none { return "Supplies" }
  if billing.invoice.buyer is none { "Outside sale" } else { "Goods" }
}

// Says how the invoice's price came about.
fn basis_of(billing: Billing) -> Text {
  seller = desk.sheet.company(billing.invoice.seller)
  position = billing.position else return supplies_basis(billing.invoice, seller.policy)
  cost =
    "{seller.currency.code} {figures.per_unit(desk.report.unit_costs[position], seller.currency)}"
  spent = "{seller.name} spends {cost} a unit, apart from what’s passed through."
  if not desk.sheet.is_worked_back(position) {
    return "{spent} It earns {in_words(seller.policy)}."
  }

  buyer = desk.sheet.company(
    billing.invoice.buyer else return "{spent} The market sets the price, which covers everything."
  )
  if desk.report.is_squeezed_out(position) {
    return "{spent} Even at no charge, {buyer.name} can’t earn {in_words(buyer.policy)}."
  }

  "{spent} The price is worked back, so that {buyer.name} earns {in_words(buyer.policy)}."
}

fn supplies_basis(invoice: Invoice, policy: Policy) -> Text {
  if invoice.lines.all(line => line.is_at_cost) { return "All of it is passed through at cost." }
  "{desk.name_of(invoice.seller)} earns {in_words(policy)}, apart from what’s passed through."
}

fn rounding_note(invoice: Invoice, earning: Earning) -> Text {
  seller = desk.sheet.company(invoice.seller)
  profit = figures.money(earning.profit, desk.sheet.reporting)
  share = if earning.base > 0 { ", or {figures.share(earning.profit, earning.base)}," } else { "" }
  "After rounding, {seller.name} earns {profit}{share} in place of {in_words(seller.policy)}."
}

fn in_words(policy: Policy) -> Text {
  "{figures.decimal(policy.percent.units, 2)}% {policy.method.base}"
}

view Lines(number: Int, invoice: Invoice) {
  live currency = invoice.currency
  live columns = [
    column("item", "Item", cell_class: "wrap", has_data: false),
    column("units", "Units", numeric: true, has_data: false),
    column("price", "Each", numeric: true, has_data: false),
    column("amount", "Amount", numeric: true, has_data: false),
  ]

  <UnsortedTable items={invoice.lines} columns={@columns} label="Lines of invoice {number}">
    view item_cell(line, field) {
      match field {
        "item" => {
          "{line.description} "
          if line.is_at_cost { <span class="badge">"at cost"</span> }
        }
        "units" => "{line.units.with_commas()}"
        "price" => "{each_of(line, @currency)}"
        else => "{figures.amount(line.amount, @currency)}"
      }
    }
    view total(field) {
      if field == "item" { "Total in {@currency.code}" }
      if field == "amount" { {figures.amount(invoice.total(), @currency)} }
    }
  </UnsortedTable>
}

view Contents(worth: Worth) {
  live currency = desk.sheet.reporting
  live stack = by_company(worth)

  <footer>
    <h4>"Inside its " <b>{figures.money(worth.total(), @currency)}</b></h4>
    <Strip stack={@stack} top={@stack.height}/>
    <dl>
      <div>
        <dt><Swatch tint="outside"/>{source_label(:outside)}</dt>
        <dd>{figures.amount(worth.outlay.markable, @currency)}</dd>
      </div>
      <div>
        <dt><Swatch tint="passed"/>"Passed through"</dt>
        <dd>{figures.amount(worth.outlay.passed_through, @currency)}</dd>
      </div>
      <div>
        <dt>"The group’s markups"</dt>
        <dd class.loss={worth.all_markups() < 0}>
          {figures.amount(worth.all_markups(), @currency)}
        </dd>
      </div>
    </dl>
  </footer>
}

fn royalty_basis(invoice: LumpSum) -> Text {
  row = royalty_row(desk.report, invoice.buyer) else panic("it pays a royalty")
  base = figures.money(row.base, desk.sheet.reporting)
  "It’s {figures.decimal(row.percent.units, 2)}% of the {base} that {desk.name_of(row.payer)} invoices for the goods, apart from what’s passed through."
}

fn adjustment_basis(invoice: LumpSum) -> Text {
  adjusted = if invoice.seller == desk.sheet.principal { invoice.buyer } else { invoice.seller }
  "It brings {desk.name_of(adjusted)} to the median of its range."
}

view LumpSumDocument(number: Int, invoice: LumpSum) {
  live basis = match invoice.purpose {
    :royalty => royalty_basis(invoice)
    :adjustment => adjustment_basis(invoice)
  }

  live amount = figures.amount(invoice.amount, invoice.currency)
  live columns = [
    column("item", "Item", has_data: false),
    column("amount", "Amount", numeric: true, has_data: false),
  ]

  <article class="invoice" data-tint={tint_of(invoice.seller)} aria-label="Invoice {number}">
    <Heading
      number={number}
      seller={invoice.seller}
      buyer={invoice.buyer}
      kind={invoice.purpose.label}
    />
    <UnsortedTable items={[invoice.purpose]} columns={@columns} label="Lines of invoice {number}">
      view item_cell(purpose, field) {
        if field == "item" { {purpose.item} } else { {@amount} }
      }
      view total(field) {
        if field == "item" { "Total in {invoice.currency.code}" } else { {@amount} }
      }
    </UnsortedTable>
    <p class="basis">
      "{@basis} Both companies book {figures.money(invoice.reported, desk.sheet.reporting)}."
    </p>
  </article>
}
