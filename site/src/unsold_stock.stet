// The internal profit that no outside sale has yet earned: where it is, and who booked it.
import extra/data_table { column }
import ./bands { by_company }
import ./desk
import ./figures
import ./number_field { NumberField }
import ./sheet { CompanyId }
import ./statements { CompanyResult, Warehouse }
import ./strip { Strip }
import ./tints { CompanyName }
import ./totals_table { Amount, AmountsTable, TotalsTable }

pub view UnsoldStock() {
  live warehouses = statements.warehouses(desk.report)
  live stages = desk.report.books.stages
  live earners = statements.company_results(desk.report)
    .filter(result => @stages.any(stage => stage.stock.markup_of(CompanyId(result.id)) != 0))

  <header class="panel-head">
    <p>
      "Enter the units still in each warehouse. A company carries them at what it paid, which includes the markups of those before it. Amounts are in {desk.sheet.reporting.code}."
    </p>
  </header>
  <p class="verdict" role="status">{verdict()}</p>
  <WarehouseTable warehouses={@warehouses}/>
  if not @earners.is_empty() {
    <h3 class="subhead">"Whose profit is in which warehouse"</h3>
    <EarnerTable earners={@earners} warehouses={@warehouses}/>
  }
}

fn verdict() -> Text {
  (units, profit) = (desk.sheet.units_in_stock(), desk.report.books.profit_in_stock())
  if units == 0 {
    return "Every warehouse is empty, so all the profit has been earned from customers."
  }

  held = "In {units.with_noun("unsold unit", "unsold units")}"
  amount = figures.money(profit.abs(), desk.sheet.reporting)
  if profit == 0 { return "{held} there’s no internal profit to take out." }
  if profit < 0 {
    return "{held} there’s an internal loss of {amount}, which the group adds back to its stock and its profit."
  }

  "{held} there’s {amount} of internal profit, which the group takes out of its stock and its profit."
}

view WarehouseTable(warehouses: List<Warehouse>) {
  live top = desk.report.books.stages.map(stage => by_company(stage.stock).height).max() else 0
  live columns = [
    column("name", "Warehouse"),
    column("units", "Units"),
    column("strip", "What’s in its value", has_data: false),
    column("book_value", "On its books"),
    column("real_cost", "Real cost"),
    column("internal_profit", "Internal profit"),
  ]

  <TotalsTable
    rows={warehouses}
    id={row => "{row.position}"}
    columns={@columns}
    label="Warehouses"
    is_crowded
  >
    view cell(row, field) {
      stage = desk.report.books.stages.get(row.position) else return
      match field {
        "name" => <CompanyName id={stage.company}/>
        "units" => <NumberField
          aria-label="Units in the warehouse of {row.name}"
          number={:stock(stage.company)}
          units={row.units}
        />
        "strip" => <Strip stack={by_company(stage.stock)} top={@top}/>
        else => <Amount amount={figure_of(row, field)}/>
      }
    }
    view total(field) {
      match field {
        "name" => "All warehouses"
        "units" => "{warehouses.sum(row => row.units).with_commas()}"
        "strip" => ""
        else => <Amount amount={warehouses.sum(row => figure_of(row, field))}/>
      }
    }
  </TotalsTable>
}

fn figure_of(warehouse: Warehouse, field: Str) -> Int {
  match field {
    "book_value" => warehouse.book_value
    "real_cost" => warehouse.real_cost
    else => warehouse.internal_profit
  }
}

// A warehouse's column has its position as its field.
view EarnerTable(earners: List<CompanyResult>, warehouses: [Warehouse]) {
  live columns = [column("name", "Booked by")]
    + warehouses.map(it => column("{it.position}", "At {it.name}", numeric: true, has_data: false))
    + [column("in_stock", "Not yet earned")]

  <AmountsTable
    rows={earners}
    id={row => "{row.id}"}
    columns={@columns}
    label="Profit in stock"
    amount={held_in}
    heading_size={18}
  >
    view cell(row, field) {
      if field == "name" {
        <CompanyName id={CompanyId(row.id)}/>
      } else if held_in(row, field) == 0 {
        "–"
      } else {
        <Amount amount={held_in(row, field)}/>
      }
    }
    view total(field) {
      if field == "name" {
        "All companies"
      } else {
        <Amount amount={earners.sum(row => held_in(row, field))}/>
      }
    }
  </AmountsTable>
}

fn held_in(earner: CompanyResult, field: Str) -> Int {
  position = field.to_int() else return earner.in_stock
  desk.report.books.stages.get(position)?.stock.markup_of(CompanyId(earner.id)) else 0
}
