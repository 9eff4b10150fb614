import ./desk
import ./figures

// A field for a number that isn't negative, which is counted in its last decimal. An entry takes
// effect at Enter or on leaving the field. If it's refused, the field goes back to `units`. One
// that `is_optional` can be cleared, which enters zero.
pub view NumberField(
  units: Int,
  places: Int = 0,
  least: Int = 0,
  is_optional: Bool = false,
  on.enter: Int,
  ...input,
) {
  live text = figures.decimal(units, places, least: least)

  fn enter(typed: Str) {
    if is_optional and typed.is_blank() {
      on.enter(0)
    } else if figures.read(typed, places) is some(number) {
      on.enter(number)
    } else {
      desk.refuse(hint(places))
    }
  }

  <input
    class="number-field"
    inputmode={if places == 0 { "numeric" } else { "decimal" }}
    autocomplete="off"
    value={@text}
    style.--characters={@text.size}
    on.change={enter(value)}
    ...
  />
}

pub fn hint(places: Int) -> Text {
  if places == 0 {
    return "Enter a whole number that isn’t negative, such as 1,200."
  }

  "Enter a number that isn’t negative, with up to {places} decimals after a point, such as 12.5."
}
