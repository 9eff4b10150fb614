// Sheets of a real size for the other tests, drawn from a seed. They have up to a billion units,
// eight companies on the chain in any order, both kinds of cost, and any of the currencies.
import random { Rng }
import ./arms_length { Measure, Range }
import ./flow { most_units }
import ./money { Currency, Millionths, Price, Quote }
import ./policy { Hundredths, Method, Policy }
import ./report { work_out }
import ./rounding { TooLarge, largest }
import ./sheet { Company, Cost, Expense, Kind, Sheet }

// An ordinary sheet has rates, prices and percentages that an adviser might meet. An extreme one
// also has a few of any that the page lets you type. A cheap one is ordinary, but its prices are
// for up to ten million times as many units.
pub type Reach = ordinary | extreme | cheap

type Dice { rng: Rng, reach: Reach, cheaper: Int = 1 }

pub fn drawn_sheet(seed: u64, reach: Reach) -> Sheet {
  var dice = Dice { rng: random.new(seed), reach }
  if reach == :cheap { dice.cheaper = Int(10).pow(2 + dice.up_to(5)) }
  made = if dice.is_one_in(2) { dice.up_to(20_000_000) } else { dice.of_any_length(most_units) }
  var sheet = Sheet("Goods", dice.company(), made)
  for _ in 0..dice.up_to(7) {
    id = sheet.add_to_chain(dice.company())
    sheet.move(id, dice.up_to(sheet.chain.size - 1))
  }

  for _ in 0..dice.up_to(3) { _ = sheet.add_supplier(dice.company()) }

  sheet.reporting = dice.pick(Currency.all)
  sheet.rates.base = dice.pick(Currency.all)
  for currency in Currency.all {
    if dice.is_one_in(8) { continue }
    usual = sheet.rates.of(currency).units
    units = if dice.is_wild() {
      dice.of_any_length(999_999_999_999)
    } else {
      usual / 2 + dice.up_to(usual)
    }

    sheet.rates.entered[currency] = Millionths.units(max(units, 1))
  }

  for number in 0..dice.up_to(12) { sheet.add_cost(dice.cost(sheet, "Cost {number}")) }
  for at, stop in copy sheet.chain {
    room = sheet.room_at(at)
    if dice.is_one_in(3) { continue }
    sheet.set_stock(stop.company, if dice.is_one_in(12) { room } else { dice.up_to(room / 3) })
  }

  sheet.market_price = dice.quote(most_euros: 2000)
  if dice.is_one_in(2) { sheet.set_principal(dice.pick(sheet.chain).company) }
  sheet
}

// The same sheet, ready for the year's end.
pub fn drawn_year(seed: u64, reach: Reach) -> Sheet {
  var sheet = drawn_sheet(seed, reach), dice = Dice { rng: random.new(~seed), reach }
  for id in sheet.companies.keys() {
    for _ in 0..dice.up_to(3) { sheet.add_expense(id, dice.expense()) }
    if not dice.is_one_in(4) { sheet.set_range(id, dice.range()) }
  }

  sheet.are_adjustments_booked = not dice.is_one_in(4)
  sheet
}

// The same again, with royalties.
pub fn drawn_royalties(seed: u64, reach: Reach) -> Sheet {
  var sheet = drawn_year(seed, reach), dice = Dice { rng: random.new(seed +% 1), reach }
  for stop in copy sheet.chain {
    if dice.is_one_in(4) { continue }
    most = if dice.is_one_in(6) { 100_00 } else { 10_00 }
    sheet.set_royalty(stop.company, Hundredths.units(dice.up_to(most)))
  }

  sheet
}

fn Dice.up_to(edit self, most: Int) -> Int { @rng.below(most + 1) }

fn Dice.is_one_in(edit self, count: Int) -> Bool { @rng.below(count) == 0 }

fn Dice.is_wild(edit self) -> Bool { @reach == :extreme and @is_one_in(12) }

fn Dice.pick<T: Copy>(edit self, choices: [T]) -> T { choices[@rng.below(choices.size)] }

// A short number is about as likely as a long one.
fn Dice.of_any_length(edit self, most: Int) -> Int {
  @up_to(most / Int(10).pow(@rng.below("{most}".size)))
}

fn Dice.company(edit self) -> Company {
  method = @pick(Method.all)
  most = if not @is_wild() { 50_00 } else if method == :markup { 10_000_00 } else { 99_99 }
  policy = Policy { method, percent: Hundredths.units(@up_to(most)) }
  Company { name: "Company", currency: @pick(Currency.all), policy }
}

fn Dice.quote(edit self, most_euros: Int) -> Quote {
  currency = @pick(Currency.all)
  if @is_wild() {
    most = Int.max_value() - 1
    return Quote {
      price: Price.units(@of_any_length(most)),
      currency,
      per: 1 + @of_any_length(most),
    }
  }

  per = if @is_one_in(3) { 1 + @of_any_length(100_000) } else { 1 }
  most = most_euros * currency.per_euro.units / 100 * per
  units = if @is_one_in(4) { @of_any_length(most) } else { @up_to(most) }
  Quote { price: Price.units(units), currency, per: per * @cheaper }
}

fn Dice.cost(edit self, sheet: Sheet, name: Str) -> Cost {
  buyer = @pick(sheet.chain).company
  supplier = @pick(sheet.companies.keys())
  Cost {
    name,
    kind: @pick(Kind.all),
    buyer,
    supplier: if supplier == buyer or @is_one_in(3) { :outside("Acme") } else { :group(supplier) },
    quote: @quote(most_euros: 100),
    is_passed_through: @is_one_in(2),
  }
}

fn Dice.expense(edit self) -> Expense {
  currency = @pick(Currency.all)
  most = if @is_wild() { largest } else { 100 * currency.per_euro.units * currency.coins }
  Expense { name: "Expense", currency, coins: @of_any_length(most) }
}

fn Dice.range(edit self) -> Range {
  (least, most) = if @is_one_in(6) { (-100_00, 100_00) } else { (-5_00, 40_00) }
  ends = List.filled_by(3, _ => Hundredths.units(least + @up_to(most - least))).sorted()
  Range { measure: @pick(Measure.all), lower: ends[0], median: ends[1], upper: ends[2] }
}

// Tests on these sheets would show little if most of them were small, or were refused.
test "many of the sheets are large, and can be worked out" {
  reach = each(Reach.all)
  var large = List<Sheet>()
  for seed in 0..300 {
    report = work_out(drawn_sheet(u64(seed), reach)) catch TooLarge(_) { continue }
    if report.units_delivered() >= 1_000_000 { large.push(report.sheet) }
  }

  expect large.count(sheet => sheet.principal is none) >= 15
  expect large.count(sheet => sheet.principal is not none) >= 15
  expect Currency.all.all(currency => large.any(sheet => sheet.currencies().has(currency)))
}

test "at the year's end, many companies get each verdict, and many adjustments are booked" {
  reach = each(Reach.all)
  var findings = List<Text>(), booked = 0
  for seed in 0..100 {
    report = work_out(drawn_year(u64(seed), reach)) catch TooLarge(_) { continue }
    findings += report.assessments.values().map(it => Text(it.finding.label()))
    booked += report.adjustments.size
  }

  for label in ["Below", "Within", "Above", "Not tested"] {
    expect findings.count(it => it == label) >= 20
  }

  expect booked >= 30
}

test "many royalties are paid, and many of those by a company that's then adjusted" {
  reach = each(Reach.all)
  var paid = 0, adjusted = 0
  for seed in 0..100 {
    report = work_out(drawn_royalties(u64(seed), reach)) catch TooLarge(_) { continue }
    paid += report.royalties.size
    adjusted += report.royalties.count(it => report.books.account(it.buyer).adjustment != 0)
  }

  expect paid >= 30 and adjusted >= 10
}
