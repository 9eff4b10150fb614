// A card for each company, with what it charges and holds, and one for the customers.
import icons { Icon }
import ./currency_select { CurrencySelect }
import ./desk
import ./earnings { off_policy }
import ./edits { Role }
import ./figures
import ./forms
import ./number_field { NumberField }
import ./policy { Hundredths }
import ./sheet { CompanyId }
import ./slider { Slider }
import ./statements { royalty_row }
import ./tints { tint_of }
import ./typing

pub view CompanyCard(id: CompanyId) {
  company = desk.sheet.companies.get(id) else return
  role = edits.role_of(id)
  position = desk.sheet.position(id)

  <article
    class="company"
    class.supplier={position is none}
    data-tint={tint_of(id)}
    aria-label={company.name}
  >
    <header>
      <h3>
        <button class="plain" aria-label="Edit {company.name}" on.click={forms.open(:company(id))}>
          <span>{company.name}</span><Icon class="pencil" name={icons.pencil}/>
        </button>
      </h3>
      <p>
        if position is none { "Supplier · " }
        if not company.country.is_empty() { "{company.country} · " } {company.currency.code}
      </p>
    </header>
    <select
      aria-label="How {company.name} earns"
      value={role}
      on.change={edits.set_role(id, value)}
    >
      for choice in Role.all if choice != :principal or position is not none {
        <option value={choice.name}>{choice.label}</option>
      }
    </select>
    if role == :principal { <PrincipalNote id={id}/> } else { <PercentFields id={id}/> }
    if position is some(at) { <RoyaltyField id={id} position={at}/> }
    <dl>
      if position is some(at) { <Stock id={id} position={at}/> }
      <Profit label="Profit" amount={desk.report.books.account(id).profit()}/>
    </dl>
    if position is some(at) and desk.report.is_squeezed_out(at) {
      <p class="warning-note" role="status">
        "Customers pay too little to leave any price for these goods."
      </p>
    }
    if is_off_policy(id) {
      <p class="warning-note" role="status">
        "Rounding keeps it from earning this percent. Its invoices say what it does earn."
      </p>
    }
  </article>
}

fn is_off_policy(id: CompanyId) -> Bool {
  desk.report.billings()
    .any(it => it.invoice.seller == id and off_policy(desk.report, it) is not none)
}

// A principal has no policy for the goods, but still needs one for whatever else it supplies.
view PrincipalNote(id: CompanyId) {
  <p class="note">"It gets what customers pay, less all costs and the others’ profits."</p>
  if desk.sheet.costs.any((_, cost) => cost.supplier == :group(id)) {
    <p class="note">
      "On its supplies, {desk.sheet.company(id).policy.method.label.lower_ascii()}:"
    </p>
    <PercentFields id={id}/>
  }
}

view PercentFields(id: CompanyId) {
  company = desk.sheet.companies.get(id) else return
  hundredths = company.policy.percent.units

  <div class="percent">
    <Slider
      aria-label="Percent for {company.name}, by slider"
      aria-valuetext="{figures.decimal(hundredths, 2)}%"
      min="0"
      max="6000"
      step="50"
      position={hundredths}
      on.slide={
        // A finger doesn't take the focus, so it leaves no field.
        typing.enter()
        edits.set_percent(id, Hundredths.units(value), is_drag: true)
      }
      on.release={desk.end_drag()}
    />
    <NumberField aria-label="Percent for {company.name}" number={:percent(id)} units={hundredths}/>
    "%"
  </div>
  if desk.left_out is some(words) { <p class="note caveat">"Before {words}"</p> }
}

view RoyaltyField(id: CompanyId, position: Size) {
  stop = desk.sheet.chain.get(position) else return

  <div class="royalty">
    <span>"Royalty"</span>
    <div class="percent">
      <NumberField
        aria-label="Royalty for {desk.name_of(id)}"
        number={:royalty(id)}
        units={stop.royalty.units}
      />
      "%"
    </div>
    if royalty_row(desk.report, id) is some(row) {
      <p class="note">
        if row.unpaid is some(why) {
          {why.words}
        } else {
          "It pays {figures.money(row.paid, desk.sheet.reporting)}"
        }
      </p>
    }
  </div>
}

view Stock(id: CompanyId, position: Size) {
  movement = (desk.report.legs.get(position) else return).trade.movement

  <div>
    if position == 0 {
      <dt>"Made"</dt>
      <dd>
        <NumberField aria-label="Units made" number={:made} units={movement.received}/>
      </dd>
    } else {
      <dt>"Received"</dt>
      <dd>{movement.received.with_commas()}</dd>
    }
  </div>
  <div>
    <dt>"In stock"</dt>
    <dd>
      <NumberField
        aria-label="In stock at {desk.name_of(id)}"
        number={:stock(id)}
        units={movement.in_stock}
      />
    </dd>
  </div>
  <div><dt>"Sold"</dt><dd>{movement.sold.with_commas()}</dd></div>
}

view Profit(label: Str, amount: Int) {
  <div class="profit">
    <dt>{label}</dt>
    <dd class.loss={amount < 0}>{figures.money(amount, desk.sheet.reporting)}</dd>
  </div>
}

pub view CustomersCard() {
  live price = desk.report.customer_price

  <article class="company" data-tint="group" aria-label="Customers">
    <header><h3>"Customers"</h3><p>"Outside the group"</p></header>
    if desk.sheet.principal is not none {
      <MarketPriceFields/>
      <p class="note">"The market sets this price, so markups only move profit around."</p>
    } else {
      <p class="built-up">
        "{@price.currency.code} {figures.per_unit(@price.price, @price.currency)}"
      </p>
      <p class="note">"Built up from cost. To set a price, have a company keep what’s left."</p>
    }
    <dl>
      <div><dt>"Bought"</dt><dd>{desk.report.units_delivered().with_commas()}</dd></div>
      <div>
        <dt>"Paid"</dt>
        <dd>{figures.money(desk.report.books.outside_sales, desk.sheet.reporting)}</dd>
      </div>
      <div>
        <dt>"Real cost"</dt>
        <dd>{figures.money(desk.report.books.delivered.outlay.total(), desk.sheet.reporting)}</dd>
      </div>
      if desk.sheet.has_expenses() {
        <div>
          <dt>"Expenses"</dt>
          <dd>{figures.money(desk.report.books.expenses, desk.sheet.reporting)}</dd>
        </div>
      }
      <Profit label="Group profit" amount={desk.report.books.group_profit()}/>
    </dl>
  </article>
}

view MarketPriceFields() {
  live quote = desk.sheet.market_price

  <div class="price">
    <CurrencySelect
      aria-label="Customers’ currency"
      is_narrow
      currency={@quote.currency}
      on.pick={edits.set_market_currency(value)}
    />
    <NumberField
      aria-label="Customers’ price"
      number={:market_price}
      units={@quote.price.units}
      least={figures.places_of(@quote.currency)}
    />
  </div>
  <div class="per">
    "for"
    <NumberField
      aria-label="Units that the customers’ price is for"
      number={:market_units}
      units={@quote.per}
    />
    if @quote.per == 1 { "unit" } else { "units" }
  </div>
}
