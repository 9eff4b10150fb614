// The product's materials and services, in the order that the goods meet them.
import fields
import icons { Icon }
import extra/data_table { column }
import ./desk
import ./edits
import ./figures
import ./forms
import ./number_field { NumberField }
import ./sheet { Cost }
import ./tints { CompanyName }
import ./totals_table { TotalsTable }
import ./unit_price { UnitPrice }

// The figures are in the reporting currency.
data Row {
  id: Int,
  name: Text,
  buyer: Text,
  supplier: Text,
  outside: UnitPrice,
  markup: UnitPrice,
  batch: Int,
}

Row is fields.Fields

fn row_for(id: Int, cost: Cost) -> Row {
  costing = desk.report.costings.get(id) else panic("each cost has been worked out")
  Row {
    id,
    name: cost.name,
    buyer: desk.name_of(cost.buyer),
    supplier: desk.sheet.supplier_name(cost),
    outside: costing.outside,
    markup: costing.markup,
    batch: costing.batch,
  }
}

pub view CostSheet() {
  live currency = desk.sheet.reporting
  live rows = desk.sheet.costs_in_order().map(((id, cost)) => row_for(id, cost))
  live columns = [
    column("name", "Material or service"),
    column("buyer", "Bought by"),
    column("supplier", "Supplied by", cell_class: "wrap"),
    column("quote", "Outside price", has_data: false),
    column("passed", "Pass through", has_data: false),
    column("outside", "A unit", numeric: true),
    column("markup", "Markup", numeric: true),
    column("batch", "The batch"),
  ]

  <header class="panel-head">
    <p>
      "Each company pays its costs on every unit that it makes or receives. A cost that’s passed through is billed on at cost all the way to the customer, and nobody marks it up. The last three columns are in {@currency.code}, and the markup is that of a supplier in the group."
    </p>
    <button class="primary" on.click={forms.open(:new_cost)}>
      <Icon name={icons.plus}/>"Add a cost"
    </button>
  </header>
  if @rows.is_empty() {
    <p class="empty">
      "There are no costs yet. Add the first material or service that goes into the product."
    </p>
  } else {
    <TotalsTable
      rows={@rows}
      id={row => "{row.id}"}
      columns={@columns}
      label="Cost sheet"
      is_crowded
    >
      view cell(row, field) { <Cell row={row} field={field}/> }
      view total(field) {
        match field {
          "name" => "All costs"
          "outside" => "{figures.per_unit(@rows.sum(row => row.outside), @currency)}"
          "markup" => "{figures.per_unit(@rows.sum(row => row.markup), @currency)}"
          "batch" => "{figures.amount(@rows.sum(row => row.batch), @currency)}"
          else => ""
        }
      }
    </TotalsTable>
  }
}

view Cell(row: Row, field: Str) {
  cost = desk.sheet.costs.get(row.id) else return
  currency = desk.sheet.reporting

  match field {
    "name" => <button
      class="plain opener"
      aria-label="Edit {cost.name}"
      on.click={forms.open(:cost(row.id))}
    >
      <Icon name={if cost.kind == :material { icons.package } else { icons.wrench }}/>
      <span>{cost.name}</span>
      <Icon class="pencil" name={icons.pencil}/>
    </button>
    "buyer" => <CompanyName id={cost.buyer}/>
    "supplier" => if cost.supplier is :group(id) {
      <CompanyName id={id}/>
    } else {
      <span class="muted">{row.supplier}</span>
    }
    "quote" => <QuoteField id={row.id} cost={cost}/>
    "passed" => <input
      type="checkbox"
      role="switch"
      aria-label="Pass through {cost.name}"
      checked={cost.is_passed_through}
      on.change={edits.set_passed_through(row.id, checked)}
    />
    "outside" => "{figures.per_unit(row.outside, currency)}"
    "markup" => if row.markup.is_negligible() {
      "–"
    } else {
      {figures.per_unit(row.markup, currency)}
    }
    else => "{figures.amount(row.batch, currency)}"
  }
}

view QuoteField(id: Int, cost: Cost) {
  <span class="quote">
    <span class="muted">"{cost.quote.currency.code} "</span>
    <NumberField
      aria-label="Price of {cost.name}"
      number={:cost_price(id)}
      units={cost.quote.price.units}
      least={figures.places_of(cost.quote.currency)}
    />
    if cost.quote.per > 1 {
      <span class="muted">" for {cost.quote.per.with_commas()}"</span>
    }
  </span>
}
