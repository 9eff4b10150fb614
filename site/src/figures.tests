import ./fixtures { exactly }

expect money(1_234_567_80, :eur) == "EUR 1,234,567.80"
expect money(-5, :usd) == "USD −0.05"
expect money(1200, :jpy) == "JPY 1,200"

expect price(12.5, :eur) == "12.50"
expect price(12.3456, :eur) == "12.3456"
expect price(1200, :jpy) == "1,200"
expect rough_price(exactly(12.3456), :eur) == "12.35"
expect rough_price(exactly(0.0042), :eur) == "0.0042"

test "a figure for one unit that's below 1 has four significant digits, within eight decimals" {
  sevenths = [1, 10, 100, 1000, 10_000, 100_000, 10_000_000_000].map(per => exactly(10) / (7 * per))
  expect sevenths.map(it => per_unit(it, :eur))
    == ["1.4286", "0.1429", "0.01429", "0.001429", "0.0001429", "0.00001429", "0.00"]
  expect per_unit(exactly(1) / 7_000_000, :eur) == "0.00000014"
  expect per_unit(exactly(-0.1) / 7, :jpy) == "−0.01429"
  expect per_unit(exactly(0.04) / 1000, :eur) == "0.00004"
}

expect share(1, 8) == "12.5%"
expect share(-1, 8) == "−12.5%"
expect share(1, 0) == "–"

expect read(" 12,000 ", 0) == 12_000
expect read("1,234.5", 2) == 1234_50
expect read(".5", 4) == 5000

test "what isn't plainly one number is refused" {
  typed = each("", ".", "1,5", "0,125", "12,34,567", "1.234", "1.2.3", "-4", "+4", "1e3", "ten")
  expect read(typed, 2) is none
  expect read("99999999999999999999", 2) is none
}

test "a figure reads back as it's written" (units: u32) {
  places = each(0, 2, 4, 6)
  expect read(decimal(units, places), places) == Int(units)
}

expect percent(-8_00) == "−8.00%"
expect percent(100_000_000_000_000_000_000_00) == "100,000,000,000,000,000,000.00%"

expect ["-1.5", " −1.5", "1.5"].map(typed => read_signed(typed, 2)) == [-1_50, -1_50, 1_50]
expect ["-", "--1", "1-", "-1,5"].all(typed => read_signed(typed, 2) is none)
