// Each company's profit against its arm's length range, and the adjustments that follow.
import icons { Icon }
import extra/data_table { column }
import ./desk
import ./edits
import ./figures
import ./forms
import ./sheet { CompanyId }
import ./statements { Closing }
import ./tints { CompanyName }
import ./totals_table { Amount, UnsortedTable }
import ./year_end { Finding }

pub view YearEnd() {
  live closings = statements.closings(desk.report)

  <header class="panel-head">
    <p>
      "Each company’s profit after operating expenses and royalties is tested against its arm’s length range. One that’s outside it is brought to the median, by the company that keeps what’s left. No base includes what’s passed through. Amounts are in {desk.sheet.reporting.code}."
    </p>
    <label>
      <input
        type="checkbox"
        role="switch"
        checked={desk.sheet.are_adjustments_booked}
        on.change={edits.set_adjustments_booked(checked)}
      />
      "Book the adjustments"
    </label>
  </header>
  <p class="verdict" role="status">{outcome(@closings)}</p>
  <ClosingTable closings={@closings}/>
}

fn outcome(closings: [Closing]) -> Text {
  if not desk.sheet.has_ranges() { return "Set a range to test a company." }
  principal = closings.first_where(it => it.id == desk.sheet.principal)
    else return "No company keeps what’s left, so there’s nobody to pay or receive an adjustment, and nothing is adjusted."
  count = closings.count(it => it.assessment.adjustment != 0)
  if count == 0 { return "No company needs an adjustment." }

  adjustments = count.with_noun("adjustment is", "adjustments are")
  verb = if principal.adjustment > 0 { "receive" } else { "pay" }
  net = figures.money(principal.adjustment.abs(), desk.sheet.reporting)
  name = desk.name_of(principal.id)
  if desk.sheet.are_adjustments_booked {
    return "{adjustments} booked. {name} {verb}s {net} in all."
  }

  "{adjustments} only proposed. {name} would {verb} {net} in all."
}

view ClosingTable(closings: List<Closing>) {
  live columns = [
    column("name", "Company", has_data: false),
    column("base", "Base", numeric: true, has_data: false),
    column("profit", "Profit before", numeric: true, has_data: false),
    column("percent", "Percent", numeric: true, has_data: false),
    column("range", "Range", has_data: false),
    column("verdict", "Verdict", cell_class: "wrap", has_data: false),
    column("adjustment", "Adjustment", numeric: true, has_data: false),
    column("after", "Profit afterwards", numeric: true, has_data: false),
  ]

  <UnsortedTable items={closings} columns={@columns} label="Year end" is_crowded>
    view item_cell(closing, field) { <Cell closing={closing} field={field}/> }
    view total(field) {
      match field {
        "name" => "All companies"
        "profit" => <Amount amount={closings.sum(it => it.assessment.profit)}/>
        "adjustment" => <Amount amount={closings.sum(it => it.adjustment)}/>
        "after" => <Amount amount={closings.sum(it => it.profit_afterwards())}/>
        else => ""
      }
    }
  </UnsortedTable>
}

view Cell(closing: Closing, field: Str) {
  found = closing.assessment

  match field {
    "name" => <CompanyName id={closing.id}/>
    "base" => if found.base is some(base) { <Amount amount={base}/> } else { "–" }
    "profit" => <Amount amount={found.profit}/>
    "percent" => if found.percent is some(percent) { {figures.percent(percent)} } else { "–" }
    "range" => <RangeButton id={closing.id}/>
    "verdict" => <Badge finding={found.finding}/>
    "adjustment" => if closing.adjustment == 0 {
      "–"
    } else {
      <Amount amount={closing.adjustment}/>
    }
    else => <Amount amount={closing.profit_afterwards()}/>
  }
}

view RangeButton(id: CompanyId) {
  company = desk.sheet.companies.get(id) else return

  if company.range is some(range) {
    ends = "{figures.percent(range.lower.units)} to {figures.percent(range.upper.units)}"
    median = "median {figures.percent(range.median.units)}"
    <div class="lines">
      <button
        class="plain opener"
        aria-label="Edit the range for {company.name}"
        aria-description="{ends}, {median}"
        on.click={forms.open(:range(id))}
      >
        <span>"{ends}, " <span class="median">{median}</span>" "</span>
        <Icon class="pencil" name={icons.pencil}/>
      </button>
      <small>{range.measure.label}</small>
    </div>
  } else {
    <button
      class="small"
      aria-label="Set a range for {company.name}"
      on.click={forms.open(:range(id))}
    >
      "Set a range"
    </button>
  }
}

view Badge(finding: Finding) {
  <div class="lines">
    <span
      class="badge"
      class.success={finding == :tested(:within)}
      class.warning={finding is :tested(:below | :above)}
    >
      {finding.label()}
    </span>
    if finding is :untested(reason) { <small>" {reason.words}"</small> }
  </div>
}
