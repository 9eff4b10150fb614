import ./figures
import ./typing { EntryField, Number }

// `units` is the number as the sheet has it. It's shown with at least `least` decimals.
pub view NumberField(number: Number, units: Int, least: Int = 0, ...input) {
  live text = figures.decimal(units, number.places, least: least)

  <EntryField
    class="number-field"
    inputmode={if number.places == 0 { "numeric" } else { "decimal" }}
    field={:number(number)}
    text={@text}
    style.--characters={@text.size}
    ...
  />
}
