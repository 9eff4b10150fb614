// Currencies, and the rates between them.
//
// An amount, such as an invoice's total, is an Int that counts its currency's smallest coin. A
// Price is one that's typed, and has four decimals in every currency. One that's worked out is a
// UnitPrice.
import json { Json }
import ./rounding { TooLarge, nearest, scale }
import ./unit_price { UnitPrice, scaled_price, unit_steps }

pub type Price = Decimal(4)
pub type Millionths = Decimal(6)
pub type Rate = Millionths where 0.000001 <= it <= 1_000_000

// How many of its smallest coin make one of a currency.
pub type Coins = Int where it == 1 or it == 100

// A price of 1 has this many of a Price's units.
const price_steps = 10_000

// `per_euro` is only a rough figure, which stands in until the adviser enters a rate.
pub table Currency | code: Str | title: Str           | coins: Coins | per_euro: Rate {
  aud              | "AUD"     | "Australian dollar"  | 100          | 1.65
  brl              | "BRL"     | "Brazilian real"     | 100          | 6
  cad              | "CAD"     | "Canadian dollar"    | 100          | 1.5
  chf              | "CHF"     | "Swiss franc"        | 100          | 0.95
  cny              | "CNY"     | "Chinese yuan"       | 100          | 8
  czk              | "CZK"     | "Czech koruna"       | 100          | 25
  dkk              | "DKK"     | "Danish krone"       | 100          | 7.46
  eur              | "EUR"     | "Euro"               | 100          | 1
  gbp              | "GBP"     | "Pound sterling"     | 100          | 0.85
  hkd              | "HKD"     | "Hong Kong dollar"   | 100          | 8.6
  huf              | "HUF"     | "Hungarian forint"   | 100          | 400
  idr              | "IDR"     | "Indonesian rupiah"  | 100          | 18_000
  inr              | "INR"     | "Indian rupee"       | 100          | 95
  jpy              | "JPY"     | "Japanese yen"       | 1            | 165
  krw              | "KRW"     | "South Korean won"   | 1            | 1500
  mxn              | "MXN"     | "Mexican peso"       | 100          | 21
  myr              | "MYR"     | "Malaysian ringgit"  | 100          | 4.9
  nok              | "NOK"     | "Norwegian krone"    | 100          | 11.6
  nzd              | "NZD"     | "New Zealand dollar" | 100          | 1.85
  pln              | "PLN"     | "Polish złoty"       | 100          | 4.3
  ron              | "RON"     | "Romanian leu"       | 100          | 5
  sek              | "SEK"     | "Swedish krona"      | 100          | 11.2
  sgd              | "SGD"     | "Singapore dollar"   | 100          | 1.45
  thb              | "THB"     | "Thai baht"          | 100          | 37
  try_             | "TRY"     | "Turkish lira"       | 100          | 45
  twd              | "TWD"     | "New Taiwan dollar"  | 100          | 35
  usd              | "USD"     | "US dollar"          | 100          | 1.1
  vnd              | "VND"     | "Vietnamese dong"    | 1            | 28_000
  zar              | "ZAR"     | "South African rand" | 100          | 20
}

pub Currency is Json

// Each rate says how much of its currency one unit of `base` buys. The base needn't be the
// reporting currency, so reporting in another one changes no rate, and no invoice for goods or
// supplies. A royalty or an adjustment is rounded in the reporting currency, so its invoice can
// move by that rounding.
pub data Rates { base: Currency = :eur, entered: Map<Currency, Rate> = Map() }
pub Rates is Json

pub fn Rates.of(self, currency: Currency) -> Rate {
  claim result.units == @exact_rate(currency)

  if currency == @base { return 1 }
  @entered.get(currency) else (cross(currency.per_euro, @base.per_euro) else panic("it's in range"))
}

// The rate that was entered, or else the placeholder, in millionths.
pub spec fn Rates.exact_rate(self, currency: Currency) -> Int {
  claim result > 0

  if currency == @base { return 1_000_000 }
  if @entered.get(currency) is some(rate) { return rate.units }
  nearest(currency.per_euro.units * 1_000_000, @base.per_euro.units)
}

pub fn Rates.is_placeholder(self, currency: Currency) -> Bool {
  currency != @base and not @entered.has(currency)
}

fn cross(rate: Rate, base_rate: Rate) -> Rate? {
  units = scale(rate.units, 1_000_000, base_rate.units) catch _ { return none }
  Rate.of(Millionths.units(units))
}

// The same rates against another base, to six decimals. Nothing is known against a base that had
// only a placeholder.
pub fn Rates.quoted_against(self, base: Currency) -> Rates fails TooLarge {
  if @is_placeholder(base) { return Rates { base } }

  var entered = Map<Currency, Rate>()
  for currency in Currency.all {
    if currency == base or @is_placeholder(currency) { continue }
    entered[currency] = cross(@of(currency), @of(base)) else fail TooLarge {}
  }

  Rates { base, entered }
}

// The most that quoting `original` against this base has moved any entered rate, as a share of that
// rate. It's zero only if they were all kept exactly.
pub fn Rates.rounding_from(self, original: Rates) -> F64 {
  moves = @entered.map((currency, rate) => {
    exact = i128(original.of(currency).units) * 1_000_000
    F64((i128(rate.units) * original.of(@base).units - exact).abs()) / F64(exact)
  })

  moves.max() else 0.0
}

pub fn Rates.convert_amount(self, amount: Int, from: Currency, to: Currency) -> Int fails TooLarge {
  claim if succeeds { result == @exact_conversion(amount, from, to) }

  scale(amount, i128(@of(to).units) * to.coins, i128(@of(from).units) * from.coins)
}

// An amount at the two currencies' rates, to the nearest coin.
pub spec fn Rates.exact_conversion(self, amount: Int, from: Currency, to: Currency) -> Int {
  nearest(amount * @exact_rate(to) * to.coins, @exact_rate(from) * from.coins)
}

// A price in some currency, which may be for several units, as in "USD 4,800 for 4,000".
pub data Quote { price: Price, currency: Currency, per: Int where it >= 1 = 1 }

// What a company charges for one unit.
pub data Charge { price: UnitPrice, currency: Currency }

// What one unit costs.
pub fn Rates.unit_price(self, quote: Quote, to: Currency) -> UnitPrice fails TooLarge {
  claim if succeeds { i128(result) == @exact_unit_price(quote, to) }

  times = i128(@of(to).units) * (unit_steps / price_steps)
  scaled_price(quote.price.units, times, i128(@of(quote.currency).units) * quote.per)
}

// The price of one unit at the two currencies' rates, in a UnitPrice's steps.
pub spec fn Rates.exact_unit_price(self, quote: Quote, to: Currency) -> Int {
  top = quote.price.units * 10_000_000_000_000_000 * @exact_rate(to)
  nearest(top, quote.per * @exact_rate(quote.currency))
}

pub fn Rates.convert_price(self, charge: Charge, to: Currency) -> UnitPrice fails TooLarge {
  claim if succeeds {
    i128(result) == @exact_price(i128(charge.price), charge.currency, to)
  }

  scaled_price(i128(charge.price), @of(to).units, @of(charge.currency).units)
}

// A price in a UnitPrice's steps, at the two currencies' rates.
pub spec fn Rates.exact_price(self, price: Int, from: Currency, to: Currency) -> Int {
  nearest(price * @exact_rate(to), @exact_rate(from))
}

// What so many units come to. This is the only rounding that a worked-out price's line gets.
pub fn Charge.amount(self, units: Int) -> Int fails TooLarge {
  claim if succeeds {
    result == nearest(i128(@price) * units * @currency.coins, unit_steps)
  }

  scale(i128(@price), i128(units) * @currency.coins, unit_steps)
}

// The nearest price that could be typed for so many units.
pub fn Charge.as_typed(self, per: Int = 1) -> Quote {
  units = Int(i128((@price * per).rounded(4)) / (unit_steps / price_steps))
  Quote { price: Price.units(units), currency: @currency, per }
}

// How many units to quote it for, so that four decimals lose little of a price that's below 1.
pub fn Charge.handy_units(self) -> Int {
  // A change of currency can leave a round price a few steps short.
  steps = i128(@price.rounded(12))
  if @price <= 0 or steps >= unit_steps { return 1 }

  var per = 1
  while per < 1_000_000_000 and steps * per < 100 * unit_steps { per *= 10 }
  per
}

// What a number of units cost. It comes straight from the quote, and is rounded only once.
pub fn Rates.amount(self, quote: Quote, units: Int, to: Currency) -> Int fails TooLarge {
  claim if succeeds { result == @exact_amount(quote, units, to) }

  times = i128(@of(to).units) * to.coins * units
  scale(quote.price.units, times, i128(@of(quote.currency).units) * price_steps * quote.per)
}

// The price of that many units at the two currencies' rates, to the nearest coin.
pub spec fn Rates.exact_amount(self, quote: Quote, units: Int, to: Currency) -> Int {
  top = quote.price.units * units * @exact_rate(to) * to.coins
  nearest(top, 10_000 * quote.per * @exact_rate(quote.currency))
}
