// Stacks the parts of a Worth or a UnitWorth on one another, for drawing.
import ./sheet { CompanyId }
import ./unit_price { UnitPrice }
import ./unit_worth { UnitWorth }
import ./worth { Worth }

pub type Source = outside | passed_through | markup(CompanyId) | group_profit

// A band reaches from `from` to `from + amount`.
pub data Band { source: Source, from: i128, amount: i128 }

// A loss can't be stacked, so `bands` has only what's above zero, and reaches to `height`. The
// losses are what lies between that and `total`.
pub data Stack { bands: List<Band>, height: i128, total: i128 }

pub fn Stack.loss(self) -> i128 { @height - @total }

fn stack(parts: [(Source, i128)]) -> Stack {
  var bands = List<Band>(), height: i128 = 0
  for (source, amount) in parts {
    if amount <= 0 { continue }
    bands.push(Band { source, from: height, amount })
    height += amount
  }

  Stack { bands, height, total: parts.sum(part => part.1) }
}

// The figures are coins.
pub fn by_company(worth: Worth) -> Stack {
  outlay: List<(Source, i128)> = [
    (:outside, worth.outlay.markable),
    (:passed_through, worth.outlay.passed_through),
  ]
  stack(outlay + worth.markups.map((id, amount) => (Source.markup(id), i128(amount))))
}

// The figures are a UnitPrice's steps.
fn unit_stack(worth: UnitWorth, markups: List<(Source, UnitPrice)>) -> Stack {
  outlay: List<(Source, UnitPrice)> = [
    (:outside, worth.markable),
    (:passed_through, worth.passed_through),
  ]
  parts = (outlay + markups).filter(((_, price)) => not price.is_negligible())
  stack(parts.map(((source, price)) => (source, i128(price))))
}

pub fn unit_by_company(worth: UnitWorth) -> Stack {
  unit_stack(worth, worth.markups.map((id, price) => (Source.markup(id), price)))
}

// To the group as a whole, all the markups are one profit.
pub fn unit_as_one_group(worth: UnitWorth) -> Stack {
  unit_stack(worth, [(Source.group_profit, worth.all_markups())])
}

// A band on its way from one stack to the next, where it may start higher up or be cut short.
pub data Ribbon { source: Source, from: i128, amount: i128, to: i128, amount_there: i128 }

pub fn ribbons(left: Stack, right: Stack) -> List<Ribbon> {
  left.bands.map(band => {
    there = right.bands.first_where(other => other.source == band.source)
    to = there?.from else min(band.from, right.height)
    amount_there = min(band.amount, there?.amount else (right.height - to))
    Ribbon { source: band.source, from: band.from, amount: band.amount, to, amount_there }
  })
}

test "a loss is left out of the bands, and taken from the total" {
  (first, second) = (Source.markup(CompanyId(0)), Source.markup(CompanyId(1)))
  stacked = stack([(:outside, 50), (:passed_through, 0), (first, -20), (second, 5)])
  expect stacked.bands == [
    Band { source: :outside, from: 0, amount: 50 },
    Band { source: second, from: 50, amount: 5 },
  ]
  expect (stacked.height, stacked.total, stacked.loss()) == (55, 35, 20)
}

test "a ribbon rises by what the next company adds below it" {
  markup = Source.markup(CompanyId(0))
  found = ribbons(stack([(:outside, 50), (markup, 5)]), stack([(:outside, 70), (markup, 5)]))
  expect found.map(it => (it.from, it.to, it.amount_there)) == [(0, 0, 50), (50, 70, 5)]
}
