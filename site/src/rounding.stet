// The one place where a figure is rounded.

// No figure may be larger than this many of its smallest unit, which is ten trillion euros. That
// leaves room to add up thousands of them in an Int.
pub const largest = 1_000_000_000_000_000

pub data TooLarge {}

// The whole number that's nearest to a fraction, where a half goes away from zero.
pub spec fn nearest(top: Int, bottom: Int) -> Int {
  require bottom > 0

  if top >= 0 { (2 * top + bottom) / (2 * bottom) } else { -((bottom - 2 * top) / (2 * bottom)) }
}

pub proof fn common_factor_cancels(top: Int, bottom: Int, factor: Int) {
  require bottom > 0 and factor > 0
  claim nearest(top * factor, bottom * factor) == nearest(top, bottom)
}

// Multiplies a value by a fraction, and rounds once.
pub fn scale(value: Int, times: i128, over: i128) -> Int fails TooLarge {
  require over > 0
  claim if succeeds {
    result == nearest(value * times, over) and -largest <= result <= largest
  }

  // It refuses only a figure that's too large, or a product that has more than 38 digits.
  claim if i128.min_value() <= value * times <= i128.max_value() {
    succeeds == (-largest <= nearest(value * times, over) <= largest)
  }

  product = i128(value).checked_mul(times) else fail TooLarge {}
  whole = product / over
  if not (-largest <= whole <= largest) { fail TooLarge {} }

  rest = (product % over).abs()
  away = if rest < over - rest { 0 } else if product < 0 { -1 } else { 1 }
  rounded = Int(whole) + away
  if rounded.abs() > largest { fail TooLarge {} }
  rounded
}

expect scale(10, 1, 3) == 3
expect scale(20, 1, 3) == 7
expect scale(5, 1, 2) == 3
expect scale(-5, 1, 2) == -3
expect scale(largest, 3, 3) == largest
expect scale(largest, 2, 1) fails TooLarge {}
expect scale(largest, i128.max_value(), 1) fails TooLarge {}
