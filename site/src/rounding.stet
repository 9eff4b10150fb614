// The one place where a figure is rounded.

// No amount may be larger than this many of its smallest coin, which is ten trillion euros. That
// leaves room to add up thousands of them in an Int.
pub const largest = 1_000_000_000_000_000

pub data TooLarge {}

// The whole number that's nearest to a fraction, where a half goes away from zero.
pub spec fn nearest(top: Int, bottom: Int) -> Int {
  require bottom > 0

  if top >= 0 { (2 * top + bottom) / (2 * bottom) } else { -((bottom - 2 * top) / (2 * bottom)) }
}

pub proof fn common_factor_cancels(top: Int, bottom: Int, factor: Int) {
  require bottom > 0 and factor > 0
  claim nearest(top * factor, bottom * factor) == nearest(top, bottom)
}

proof fn only_nearest_is_within_half(whole: Int, top: Int, bottom: Int) {
  spec error = whole * bottom - top

  require bottom > 0
  require if top >= 0 { -bottom < 2 * error <= bottom } else { -bottom <= 2 * error < bottom }

  claim whole == nearest(top, bottom)
}

// Multiplies a value by a fraction, and rounds once.
pub fn scale_within(value: i128, times: i128, over: i128, most: i128) -> i128 fails TooLarge {
  require over > 0 and most >= 0
  claim if succeeds {
    result == nearest(value * times, over) and -most <= result <= most
  }

  // It refuses only a figure that's too large. Past a product of 38 digits, that's only tested.
  claim if i128.min_value() <= value * times <= i128.max_value() {
    succeeds == (-most <= nearest(value * times, over) <= most)
  }

  rounded = value.mul_div(times, over, :half_up) else fail TooLarge {}
  proof only_nearest_is_within_half(rounded, value * times, over)
  if not (-most <= rounded <= most) { fail TooLarge {} }
  rounded
}

pub fn scale(value: i128, times: i128, over: i128) -> Int fails TooLarge {
  require over > 0
  claim if succeeds {
    result == nearest(value * times, over) and -largest <= result <= largest
  }

  claim if i128.min_value() <= value * times <= i128.max_value() {
    succeeds == (-largest <= nearest(value * times, over) <= largest)
  }

  Int(scale_within(value, times, over, largest))
}

pub fn power_of_ten(exponent: Int) -> i128 {
  var power: i128 = 1
  for _ in 0..exponent { power *= 10 }
  power
}

expect scale(10, 1, 3) == 3
expect scale(20, 1, 3) == 7
expect scale(5, 1, 2) == 3
expect scale(-5, 1, 2) == -3
expect scale(largest, 3, 3) == largest
expect scale(largest, 2, 1) fails TooLarge {}
expect scale(largest, i128.max_value(), 1) fails TooLarge {}
