// A price or a cost that the page works out for one unit.
//
// It's carried to twenty decimals. So on the largest batch, what's lost at the last of them comes
// to less than a billionth of a coin, and only amounts are rounded enough to matter.
import ./rounding { TooLarge, nearest, power_of_ten, scale_within }

pub type UnitPrice = distinct i128

pub const unit_places = 20

// A price of 1 has this many steps.
pub const unit_steps: i128 = 100_000_000_000_000_000_000

// No price may be more than this many steps, in any currency.
const dearest: i128 = 100_000_000_000 * unit_steps

// The price that has `value * times / over` steps.
pub fn scaled_price(value: i128, times: i128, over: i128) -> UnitPrice fails TooLarge {
  require over > 0
  claim if succeeds {
    i128(result) == nearest(value * times, over) and -dearest <= i128(result) <= dearest
  }

  // On a billion units, in cents, it's out by less than a billionth of one.
  claim if succeeds {
    spec error = (i128(result) * over - value * times) * 1_000_000_000 * 100
    -over * unit_steps < error * 1_000_000_000 < over * unit_steps
  }

  UnitPrice(scale_within(value, times, over, dearest))
}

// It's for showing a price, or for offering it as a typed one. No amount is worked out from it.
pub fn UnitPrice.rounded(self, places: Int) -> UnitPrice {
  step = power_of_ten(unit_places - places)
  UnitPrice((i128(self).div_round(step, :half_up) else panic("a step isn't zero")) * step)
}

// Whether there's nothing but what the last decimals can pick up from a change of currency.
pub fn UnitPrice.is_negligible(self) -> Bool { @rounded(12) == 0 }
