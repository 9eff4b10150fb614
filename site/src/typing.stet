// What's been typed in a field outside a form, until it's entered or dropped. It's kept here and
// not left to the browser, so that a field only ever shows the sheet or this typing.
import ./desk
import ./edits
import ./figures
import ./money { Currency, Price }
import ./policy { Hundredths }
import ./sheet { CompanyId }

// A number on the sheet, which isn't negative, and is counted in its last decimal.
pub table Number           | places: Int {
  percent(id: CompanyId)   | 2
  royalty(id: CompanyId)   | 2
  made                     | 0
  stock(id: CompanyId)     | 0
  cost_price(id: Int)      | 4
  market_price             | 4
  market_units             | 0
  rate(currency: Currency) | 6
}

pub type Field = product | number(Number)

data Typing { field: Field, text: Text }

var typing: Typing? = none

pub live is_waiting = @typing is not none

pub fn drop() { @typing = none }

// Another tab may have opened another sheet, or given an id to another company.
task drop_on_outside_change {
  restart on desk.outside_changes

  drop()
}

pub fn enter() {
  Typing { field, text } = @typing.take() else return
  match field {
    :product => edits.rename(text)
    :number(number) => enter_number(number, text)
  }
}

fn enter_number(number: Number, text: Str) {
  // A royalty is removed by clearing its field.
  typed = if number is :royalty(_) and text.is_blank() { "0" } else { text }
  units = figures.read(typed, number.places) else return desk.refuse(hint(number.places))

  match number {
    :percent(id) => edits.set_percent(id, Hundredths.units(units))
    :royalty(id) => edits.set_royalty(id, Hundredths.units(units))
    :made => edits.set_made(units)
    :stock(id) => edits.set_stock(id, units)
    :cost_price(id) => edits.set_cost_price(id, Price.units(units))
    :market_price => edits.set_market_price(Price.units(units))
    :market_units => edits.set_market_units(units)
    :rate(currency) => edits.set_rate(currency, units)
  }
}

fn hint(places: Int) -> Text {
  if places == 0 {
    return "Enter a whole number that isn’t negative, such as 1,200."
  }

  "Enter a number that isn’t negative, with up to {places} decimals after a point, such as 12.5."
}

// `text` is what the sheet has. Typing is entered at Enter or on leaving the field, and if it's
// refused, the field goes back to `text`.
pub view EntryField(field: Field, text: Str, ...input) {
  live shown: Text = if @typing is some(it) and it.field == field { it.text } else { text }

  <input
    autocomplete="off"
    value={@shown}
    on.input={
      // The browser's own undo can reach here from a form, with a text that was entered long ago.
      is_typed = value != text and not event.input_type.starts_with("history")
      @typing = if is_typed { Typing { field, text: value } } else { none }
    }
    on.keydown={if event.key == "Enter" { enter() }}
    on.blur={enter()}
    ...
  />
}
