// The reporting currency, and a rate for each currency that the sheet uses.
import fields
import extra/data_table { column }
import ./currency_select { CurrencySelect }
import ./desk
import ./edits
import ./figures
import ./money { Currency }
import ./number_field { NumberField }

data Row { currency: Currency }
Row is fields.Fields

pub view ExchangeRates() {
  live rates = desk.sheet.rates
  live rows =
    desk.sheet.currencies().filter(it => it != @rates.base).map(currency => Row { currency })
  live columns = [
    column("currency", "Currency", sortable: false),
    column("rate", "1 {@rates.base.code} buys", has_data: false),
  ]
  live table =
    data_table.table(@rows, row => row.currency.code, @columns, data_table.Query { page_size: 100 })

  <header class="panel-head">
    <p>
      "One set of rates serves the invoices and the books, so there are no exchange gains or losses. Reporting in another currency changes no invoice."
    </p>
  </header>
  <div class="rates">
    <div class="stack">
      <label>
        "Reporting currency"
        <CurrencySelect currency={desk.sheet.reporting} on.pick={edits.set_reporting(value)}/>
      </label>
      <label>
        "Rates are quoted against"
        <CurrencySelect currency={@rates.base} on.pick={edits.set_base(value)}/>
      </label>
    </div>
    <data_table.Table
      class="figures"
      table={@table}
      label="Exchange rates"
      empty="Everything is in {@rates.base.code}, so no rates are needed."
      cards={false}
    >
      view cell(row, field) {
        if field == "currency" {
          <b>"{row.currency.code} "</b> {row.currency.title}
        } else {
          <RateField currency={row.currency}/>
        }
      }
    </data_table.Table>
  </div>
}

view RateField(currency: Currency) {
  live units = desk.sheet.rates.of(currency).units

  <span class="rate">
    <NumberField aria-label="Rate for {currency.code}" number={:rate(currency)} units={@units}/>
    if desk.sheet.rates.is_placeholder(currency) {
      <span class="badge warning">"Placeholder"</span>
      <button
        class="ghost small"
        aria-label="Use this rate for {currency.code}"
        on.click={edits.set_rate(currency, @units)}
      >
        "Use it"
      </button>
    }
  </span>
}

pub view PlaceholderNotice(on.mend) {
  live codes = desk.sheet.currencies_without_rates().map(currency => currency.code)

  if not @codes.is_empty() {
    <p class="alert warning placeholder-notice" role="status">
      <span>
        "These figures use a rough placeholder for the rate of {@codes.join(", ")}. "
        <button class="link" on.click={on.mend()}>"Enter the rates"</button>
      </span>
    </p>
  }
}
