// The reporting currency, and a rate for each currency that the sheet uses.
import fields
import extra/data_table { column }
import ./currency_select { CurrencySelect }
import ./desk
import ./edits
import ./figures
import ./money { Currency }
import ./number_field { NumberField }
import ./report { work_out }
import ./rounding { TooLarge }

data Row { currency: Currency }
Row is fields.Fields

pub view ExchangeRates() {
  live rates = desk.sheet.rates
  live rows =
    desk.sheet.currencies().filter(it => it != @rates.base).map(currency => Row { currency })
  live columns = [
    column("currency", "Currency", sortable: false),
    column("rate", "1 {@rates.base.code} buys", has_data: false),
  ]
  live table =
    data_table.table(@rows, row => row.currency.code, @columns, data_table.Query { page_size: 100 })

  <header class="panel-head">
    <p>
      "One set of rates serves the invoices and the books, so there are no exchange gains or losses. Reporting in another currency changes no invoice."
    </p>
  </header>
  <div class="rates">
    <div class="stack">
      <label>
        "Reporting currency"
        <CurrencySelect
          currency={desk.sheet.reporting}
          on.pick={desk.change(sheet => sheet.reporting = value)}
        />
      </label>
      <label>
        "Rates are quoted against"
        <CurrencySelect currency={@rates.base} on.pick={set_base(value)}/>
      </label>
    </div>
    <data_table.Table
      class="figures"
      table={@table}
      label="Exchange rates"
      empty="Everything is in {@rates.base.code}, so no rates are needed."
      cards={false}
    >
      view cell(row, field) {
        if field == "currency" {
          <b>"{row.currency.code} "</b> {row.currency.title}
        } else {
          <RateField currency={row.currency}/>
        }
      }
    </data_table.Table>
  </div>
}

view RateField(currency: Currency) {
  live units = desk.sheet.rates.of(currency).units

  <span class="rate">
    <NumberField aria-label="Rate for {currency.code}" number={:rate(currency)} units={@units}/>
    if desk.sheet.rates.is_placeholder(currency) {
      <span class="badge warning">"Placeholder"</span>
      <button
        class="ghost small"
        aria-label="Use this rate for {currency.code}"
        on.click={edits.set_rate(currency, @units)}
      >
        "Use it"
      </button>
    }
  </span>
}

action set_base(base: Currency) {
  skip if running

  // Going by way of a placeholder would make guesses look like rates that the adviser had entered.
  if desk.sheet.rates.is_placeholder(base) and not desk.sheet.rates.entered.is_empty() {
    return desk.refuse(
      "The sheet has no rate for {base.code} yet. Report in it or use it somewhere, and enter its rate first."
    )
  }

  warning = rounding_warning(base) catch TooLarge(_) { return desk.refuse(desk.too_large) }
  if warning is some(detail) {
    title = "Round your rates to quote them against {base.code}?"
    if not await desk.confirm(title, detail, "Round the rates") { return }
  }

  desk.change(sheet => sheet.rates = sheet.rates.quoted_against(base))
}

// It's none if every rate that was entered can be kept exactly.
fn rounding_warning(base: Currency) -> Text? fails TooLarge {
  var quoted = copy desk.sheet
  quoted.rates = desk.sheet.rates.quoted_against(base)
  percent = quoted.rates.rounding_from(desk.sheet.rates) * 100.0
  if percent == 0.0 { return none }

  moved = if percent < 0.01 { "less than 0.01%" } else { "up to {percent.to_fixed(2)}%" }
  before = figures.money(desk.report.books.group_profit(), quoted.reporting)
  after = figures.money(work_out(quoted).books.group_profit(), quoted.reporting)
  "Rates have six decimals, so yours would move by {moved}, and switching back won’t restore them. The group’s profit is {before}, and would be {after}."
}

pub view PlaceholderNotice(on.mend) {
  live codes = desk.sheet.currencies_without_rates().map(currency => currency.code)

  if not @codes.is_empty() {
    <p class="alert warning placeholder-notice" role="status">
      <span>
        "These figures use a rough placeholder for the rate of {@codes.join(", ")}. "
        <button class="link" on.click={on.mend()}>"Enter the rates"</button>
      </span>
    </p>
  }
}
