import ./fixtures { charge, exactly }

fn sample_rates() -> Rates {
  var rates = Rates { base: :eur }
  rates.entered[:usd] = 1.25
  rates.entered[:jpy] = 160
  rates
}

test "an amount is converted between currencies whose coins differ" {
  rates = sample_rates()
  expect rates.convert_amount(100_00, :eur, :usd) == 125_00
  expect rates.convert_amount(125_00, :usd, :jpy) == 16_000
  expect rates.convert_amount(1, :jpy, :eur) == 1
  expect rates.convert_amount(-240, :jpy, :eur) == -1_50
}

test "a price for several units is spread over them, and its total is rounded only once" {
  rates = sample_rates()
  freight = Quote { price: 1000, currency: :usd, per: 3000 }
  expect rates.unit_price(freight, :usd) == 33_333_333_333_333_333_333
  expect rates.unit_price(freight, :eur) == 26_666_666_666_666_666_667
  expect rates.amount(freight, 3000, :usd) == 1000_00
  expect rates.amount(freight, 1500, :jpy) == 64_000
}

test "every currency has a placeholder against every base" (base: Currency, currency: Currency) {
  rates = Rates { base }
  expect rates.of(currency) > 0
  expect rates.is_placeholder(currency) == (currency != base)
}

test "rates are quoted against another base" {
  rates = sample_rates().quoted_against(:usd)
  expect (rates.of(:usd), rates.of(:eur), rates.of(:jpy)) == (1, 0.8, 128)
  expect rates.is_placeholder(:gbp) and not rates.is_placeholder(:eur)
}

test "a price below 1 is quoted for the fewest units, up to a billion, that make it 100" {
  prices: List<Price> = [0, 0.0001, 0.0999, 0.1, 0.9999, 1, 99]
  expect prices.map(price => charge(price, :eur).handy_units())
    == [1, 1_000_000, 10_000, 1000, 1000, 1, 1]

  tiny = [100, 101, 1000, 1001, 1_000_000_000_000].map(per => exactly(0.0001) / per)
  expect tiny.map(price => Charge { price, currency: :eur }.handy_units())
    == [100_000_000] + List.filled(4, 1_000_000_000)
}

test "a round price that's a step short is quoted as the round one would be" {
  short = [exactly(1), exactly(0.1)].map(price => Charge { price: price - 1, currency: :eur })
  expect short.map(it => it.handy_units()) == [1, 1000]
}
