// The range of profits that independent companies earn, and how a company's compares with it.
import json { Json }
import ./policy { Hundredths, hundred_percent }
import ./rounding { TooLarge, largest, nearest, scale_within }

pub table Measure  | label: Str {
  operating_margin | "Operating margin"
  total_costs      | "Markup on total costs"
}

pub type Bound = Hundredths where -100 <= it <= 100

pub data Range { measure: Measure, lower: Bound, median: Bound, upper: Bound }
  where lower <= median <= upper

pub Range is Json

pub table Verdict | label: Str {
  below           | "Below"
  within          | "Within"
  above           | "Above"
}

// A profit as a share of its base, in hundredths of a percent. It's no amount, so it has no limit.
pub fn percent_of(profit: Int, base: Int) -> i128 {
  require base > 0
  claim result == nearest(profit * 100_00, base)

  scale_within(profit, hundred_percent, base, i128.max_value()) catch _ {
    panic("it has 23 digits at most")
  }
}

pub fn Range.verdict(self, percent: i128) -> Verdict {
  if percent < @lower.units { :below } else if percent > @upper.units { :above } else { :within }
}

// What has to be added to a profit to bring it to the median.
pub fn Range.adjustment(self, profit: Int, base: Int) -> Int fails TooLarge {
  claim if succeeds { profit + result == nearest(@median.units * base, 100_00) }

  gap = scale_within(@median.units, base, hundred_percent, i128.max_value()) - profit
  if gap.abs() > largest { fail TooLarge {} }
  Int(gap)
}

test "a percent has two decimals, and a half goes away from zero" {
  expect [1596_00, 1595_99, -1596_00, -1595_99].map(profit => percent_of(profit, 80_000_00))
    == [2_00, 1_99, -2_00, -1_99]
  expect percent_of(-largest, 1) == -i128(largest) * 100_00
}

test "the ends of a range are within it" {
  range = Range { measure: :total_costs, lower: -1.5, median: 0, upper: 2 }
  expect [-1_51, -1_50, 2_00, 2_01].map(percent => range.verdict(percent))
    == [:below, :within, :within, :above]
}

test "it's the median's profit that's rounded, and not the gap to it" {
  range = Range { measure: :total_costs, lower: 5, median: 5, upper: 5 }
  expect [0, 7].map(profit => range.adjustment(profit, 50)) == [3, -4]
  expect range.adjustment(-largest + 3, 50) == largest
  expect range.adjustment(-largest + 2, 50) fails TooLarge {}
}
