// The internal profit that no outside sale has yet earned: where it is, and who booked it.
import extra/data_table { column }
import ./bands { by_company }
import ./books { Stage }
import ./company_table { AmountColumn, CompanyTable }
import ./desk
import ./figures
import ./number_field { NumberField }
import ./sheet { CompanyId }
import ./statements { CompanyResult, Warehouse }
import ./strip { Strip }
import ./tints { CompanyName }
import ./totals_table { Amount, TotalsTable }

pub view UnsoldStock() {
  live warehouses = statements.warehouses(desk.report)
  live stages = desk.report.books.stages
  live earners = statements.company_results(desk.report)
    .filter(result => @stages.any(stage => stage.stock.markup_of(CompanyId(result.id)) != 0))

  <header class="panel-head">
    <p>
      "Enter the units still in each warehouse. A company carries them at what it paid, which includes the markups of those before it. Amounts are in {desk.sheet.reporting.code}."
    </p>
  </header>
  <p class="verdict" role="status">{verdict()}</p>
  <WarehouseTable warehouses={@warehouses}/>
  if not @earners.is_empty() {
    <h3 class="subhead">"Whose profit is in which warehouse"</h3>
    <EarnerTable earners={@earners}/>
  }
}

fn verdict() -> Text {
  (units, profit) = (desk.sheet.units_in_stock(), desk.report.books.profit_in_stock())
  if units == 0 {
    return "Every warehouse is empty, so all the profit has been earned from customers."
  }

  held = "In {units.with_noun("unsold unit", "unsold units")}"
  amount = figures.money(profit.abs(), desk.sheet.reporting)
  if profit == 0 { return "{held} there’s no internal profit to take out." }
  if profit < 0 {
    return "{held} there’s an internal loss of {amount}, which the group adds back to its stock and its profit."
  }

  "{held} there’s {amount} of internal profit, which the group takes out of its stock and its profit."
}

view WarehouseTable(warehouses: List<Warehouse>) {
  live top = desk.report.books.stages.map(stage => by_company(stage.stock).height).max() else 0
  live columns = [
    column("name", "Warehouse"),
    column("units", "Units"),
    column("strip", "What’s in its value", has_data: false),
    column("book_value", "On its books"),
    column("real_cost", "Real cost"),
    column("internal_profit", "Internal profit"),
  ]

  <TotalsTable
    rows={warehouses}
    id={row => "{row.position}"}
    columns={@columns}
    label="Warehouses"
    is_crowded
  >
    view cell(row, field) {
      stage = desk.report.books.stages.get(row.position) else return
      match field {
        "name" => <CompanyName id={stage.company}/>
        "units" => <NumberField
          aria-label="Units in the warehouse of {row.name}"
          number={:stock(stage.company)}
          units={row.units}
        />
        "strip" => <Strip stack={by_company(stage.stock)} top={@top}/>
        else => <Amount amount={figure_of(row, field)}/>
      }
    }
    view total(field) {
      match field {
        "name" => "All warehouses"
        "units" => "{warehouses.sum(row => row.units).with_commas()}"
        "strip" => ""
        else => <Amount amount={warehouses.sum(row => figure_of(row, field))}/>
      }
    }
  </TotalsTable>
}

fn figure_of(warehouse: Warehouse, field: Str) -> Int {
  match field {
    "book_value" => warehouse.book_value
    "real_cost" => warehouse.real_cost
    else => warehouse.internal_profit
  }
}

view EarnerTable(earners: List<CompanyResult>) {
  live columns = desk.report.books.stages.map(stage => warehouse_column(stage, earners))
    + [AmountColumn(column("in_stock", "Not yet earned"), earners, earner => earner.in_stock)]

  <CompanyTable
    results={earners}
    label="Profit in stock"
    name_heading="Booked by"
    columns={@columns}
    headings={:company_names}
    is_zero_a_dash
  />
}

fn warehouse_column(stage: Stage, earners: [CompanyResult]) -> AmountColumn {
  (field, label) = ("at_{Int(stage.company)}", "At {desk.name_of(stage.company)}")
  heading = column(field, label, numeric: true, has_data: false)
  AmountColumn(heading, earners, earner => stage.stock.markup_of(CompanyId(earner.id)))
}
