// How a company prices what it sells.
import json { Json }
import ./rounding { TooLarge, nearest }
import ./unit_price { UnitPrice, scaled_price }

pub type Hundredths = Decimal(2)
pub type Percent = Hundredths where 0 <= it <= 10_000

// 100%, in the units of a Hundredths. The spec functions write the number out for themselves.
pub const hundred_percent = 100_00

pub table Method | label: Str         | base: Str {
  markup         | "Markup on cost"   | "on cost"
  margin         | "Margin on resale" | "of the resale price"
}

// A margin of 100% would mean that the goods cost nothing, whatever they're resold for.
pub data Policy { method: Method, percent: Percent } where method == :markup or percent < 100
pub Policy is Json

// Under this policy, the cost and the price are in this ratio.
fn Policy.ratio(self) -> (Int, Int) {
  match @method {
    :markup => (hundred_percent, hundred_percent + @percent.units)
    :margin => (hundred_percent - @percent.units, hundred_percent)
  }
}

// The usual formulas, on a UnitPrice's steps and rounded once.
pub spec fn Policy.exact_price(self, cost: Int) -> Int {
  match @method {
    :markup => nearest(cost * (100_00 + @percent.units), 100_00)
    :margin => nearest(cost * 100_00, 100_00 - @percent.units)
  }
}

pub spec fn Policy.exact_cost(self, price: Int) -> Int {
  match @method {
    :markup => nearest(price * 100_00, 100_00 + @percent.units)
    :margin => nearest(price * (100_00 - @percent.units), 100_00)
  }
}

pub fn Policy.price_for(self, cost: UnitPrice) -> UnitPrice fails TooLarge {
  claim if succeeds { i128(result) == @exact_price(i128(cost)) }

  // No price is below its cost.
  claim if succeeds and cost >= 0 { result >= cost }

  (cost_parts, price_parts) = @ratio()
  scaled_price(i128(cost), price_parts, cost_parts)
}

// The cost at which a company that sells for `price` earns just what its policy says.
pub fn Policy.cost_for(self, price: UnitPrice) -> UnitPrice fails TooLarge {
  claim if succeeds { i128(result) == @exact_cost(i128(price)) }
  claim if succeeds and price >= 0 { 0 <= result <= price }

  (cost_parts, price_parts) = @ratio()
  scaled_price(i128(price), cost_parts, price_parts)
}

test "a markup is a share of the cost, and a margin a share of the price" {
  markup = Policy { method: :markup, percent: 25 }
  margin = Policy { method: :margin, percent: 25 }
  expect (markup.price_for(60), margin.price_for(60)) == (75, 80)
  expect (markup.cost_for(100), margin.cost_for(100)) == (80, 75)
}
