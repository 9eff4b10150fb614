// Writes figures, and reads those that people type. The page is in English, so commas group the
// thousands and a point comes before the decimals.
import ./money { Currency, Price }
import ./rounding { power_of_ten }
import ./unit_price { UnitPrice, unit_places, unit_steps }

// `units` counts steps of the last of `places` decimals. Zeros at the end are left out, down to
// `least` decimals.
pub fn decimal(units: i128, places: Int, least: Int = 0) -> Text {
  one = power_of_ten(places)
  var decimals = if places == 0 { "" } else { "{units.abs() % one}".pad_start(places, fill: '0') }
  while decimals.size > least and decimals.ends_with("0") { decimals.truncate(decimals.size - 1) }

  sign = if units < 0 { "−" } else { "" }
  point = if decimals.is_empty() { "" } else { "." }
  "{sign}{with_commas(units.abs() / one)}{point}{decimals}"
}

// A percent of a tiny base can be too large for an Int.
fn with_commas(whole: i128) -> Text {
  if Int.of(whole) is some(small) { return small.with_commas() }
  "{with_commas(whole / 1000)},{Int(whole % 1000).zero_pad(3)}"
}

pub fn places_of(currency: Currency) -> Int {
  if currency.coins == 100 { 2 } else { 0 }
}

pub fn amount(coins: Int, currency: Currency) -> Text {
  decimal(coins, places_of(currency), least: places_of(currency))
}

pub fn money(coins: Int, currency: Currency) -> Text { "{currency.code} {amount(coins, currency)}" }

pub fn price(value: Price, currency: Currency) -> Text {
  decimal(value.units, 4, least: places_of(currency))
}

// A price that has already been rounded, with all the decimals that it has left.
pub fn in_full(value: UnitPrice, currency: Currency) -> Text {
  decimal(i128(value), unit_places, least: places_of(currency))
}

// A figure for one unit has four decimals, or up to eight if that gives four significant digits.
pub fn per_unit(value: UnitPrice, currency: Currency) -> Text {
  var places = 4
  while places < 8 and i128(value).abs() < 1000 * power_of_ten(unit_places - places) { places += 1 }
  in_full(value.rounded(places), currency)
}

// A price to the nearest coin, unless it's so small that this would hide most of it.
pub fn rough_price(value: UnitPrice, currency: Currency) -> Text {
  if i128(value).abs() < unit_steps { return per_unit(value, currency) }
  in_full(value.rounded(places_of(currency)), currency)
}

// A part of a whole, as in "12.5%". It's a dash unless the whole is more than zero.
pub fn share(part: Int, whole: Int) -> Text {
  if whole <= 0 { return "–" }
  "{(F64(part) / F64(whole) * 100.0).to_fixed(1).replace("-", "−")}%"
}

// A count of hundredths of a percent, as in "3.50%".
pub fn percent(hundredths: i128) -> Text { "{decimal(hundredths, 2, least: 2)}%" }

// Some things in a sentence, as in "costs, expenses and range". It's none if there are none.
pub fn listed(take things: List<Text>) -> Text? {
  last = try things.pop()
  if things.is_empty() { last } else { "{things.join(", ")} and {last}" }
}

// Reads a number that may have a minus sign, as a keyboard types it or as this page writes it.
pub fn read_signed(typed: Str, places: Int) -> Int? {
  text = typed.trim()
  unsigned = (text.strip_prefix("-") else text.strip_prefix("−")) else return read(text, places)
  -(try read(unsigned, places))
}

// Reads a number that isn't negative, as a count of its last decimal. A comma that isn't between
// thousands may have been meant as a point, so it's refused and not guessed at.
pub fn read(typed: Str, places: Int) -> Int? {
  (whole, after_point) = typed.trim().cut('.')
  decimals = after_point else ""
  if whole.is_empty() and decimals.is_empty() { return none }
  if decimals.size > places or not is_grouped_by_thousands(whole) { return none }

  digits = whole.replace(",", "") + decimals + "0".repeat(places - decimals.size)
  digits.parse_digits(10)
}

fn is_grouped_by_thousands(whole: Str) -> Bool {
  (first, some(rest)) = whole.cut(',') else return true
  1 <= first.size <= 3 and not first.starts_with("0") and rest.split(',').all(it => it.size == 3)
}
