import ./drawn { Reach, drawn_sheet }
import ./fixtures {
  booked, caps, chairs, chairs_with_royalties, hub, range, shop, kettles, kettles_in_stock,
  lamps_with_expenses, lamps_with_ranges,
}
import ./money { Quote }
import ./report { work_out }
import ./rounding { TooLarge, power_of_ten }

test "each table has its figures as plain numbers" {
  lines = to_csv(work_out(kettles_in_stock())).lines()
  expect lines.has("Freight,Material,Hub,Acme,USD,3750.00,500,Yes")
  expect lines.has("2,Maker,Hub,License,Yes,900,CNY,32.00,28800.00,3600.00")
  expect lines.has("4,Shop,Customers,Kettle,No,400,USD,125.00,50000.00,40000.00")
  expect lines.has("Hub,57400.00,49000.00,8400.00,3600.00,4800.00")
  expect lines.has("All companies,,,24900.00,7300.00,17600.00")
  expect lines.has("Shop,300,25500.00,19800.00,5700.00")
  expect lines.has("USD,1.25,No")
}

test "a price has the decimals that its amount needs" {
  lines = to_csv(work_out(caps(0.84))).lines()
  expect lines.has("1,Maker,Hub,Cap,No,10000000,EUR,0.000882,8820.00,8820.00")
}

// A figure that has no sign, as a count of its last decimal, and how many decimals that is.
fn digits_of(figure: Str) -> (i128, Int) {
  (i128.parse(figure.replace(".", "")), (figure.cut('.').1 else "").size)
}

test "at any size, units times price rounds to the amount, and wouldn't with fewer decimals" (
  seed: u64,
  reach: Reach,
) {
  report = work_out(drawn_sheet(seed, reach)) catch TooLarge(_) { return }
  written = to_csv(report).replace(`"`, "").lines()
  first = (written.find("Invoices") else panic("there's such a table")) + 2
  for i, line in report.billings().flat_map(billing => billing.invoice.lines) {
    [_, _, _, _, _, units, _, price, amount, _] =
      written[first + i].split(',').list() else panic("a line has ten cells")
    (count, (digits, places), (coins, coin_places)) =
      (i128.parse(units), digits_of(price), digits_of(amount))
    times = count * power_of_ten(coin_places)
    expect digits.mul_div(times, power_of_ten(places), :half_up) == coins

    step = power_of_ten(20 - max(places, 4))
    expect places <= 12
      and (digits * power_of_ten(20 - places) - i128(line.unit_price)).abs() <= step
    for fewer in 4..places {
      shorter = i128(line.unit_price).div_round(power_of_ten(20 - fewer), :half_up) else never
      expect shorter.mul_div(times, power_of_ten(fewer), :half_up) != coins
    }
  }
}

test "a loss is a negative number, and a name can't run as a formula" {
  var sheet = kettles()
  sheet.product = "=1+1"
  sheet.market_price = Quote { price: 82, currency: :eur }
  sheet.set_principal(hub)

  // The writer puts quotes round the cells of a row that has a sign in it.
  text = to_csv(work_out(sheet)).replace(`"`, "")
  expect text.lines().has("Hub,61000.00,70000.00,-9000.00,0.00,-9000.00")
  expect text.contains("'=1+1") and not text.contains(",=1+1")
}

test "expenses have a table, and a column in the profit table" {
  lines = to_csv(work_out(lamps_with_expenses())).lines()
  expect lines.has("Sales staff,Shop,USD,19250.00,15400.00")
  expect lines.has(
    "Company,Sales,Cost of sales,Operating expenses,Profit,In unsold stock,Earned from customers"
  )
  expect lines.has("Plant,65000.00,60000.00,3000.00,2000.00,1000.00,1000.00")
  expect lines.has("All companies,,,18400.00,25100.00,3500.00,21600.00")
}

test "the year's end has a table, and a booked adjustment has an invoice with no units" {
  proposed = to_csv(work_out(lamps_with_ranges())).replace(`"`, "")
  expect proposed.lines().has("Book the adjustments,No")
  expect not proposed.contains("Year-end adjustment")

  lines = to_csv(work_out(booked(lamps_with_ranges()))).replace(`"`, "").lines()
  first = (lines.find("Year end") else panic("there's such a table")) + 2
  expect lines[first..first + 4] == [
    "Plant,53000.00,2000.00,3.77,Markup on total costs,4.00,6.00,8.00,Below,,1180.00,3180.00",
    "Brand,,22500.00,,,,,,Not tested,It keeps what’s left,-2980.00,19520.00",
    "Shop,80000.00,600.00,0.75,Operating margin,2.00,3.00,4.00,Below,,1800.00,2400.00",
    "Book the adjustments,Yes",
  ]
  expect lines.has("5,Shop,Brand,Year-end adjustment,No,,USD,,2250.00,1800.00")
  expect lines.has("Shop,88000.00,72000.00,15400.00,1800.00,2400.00,0.00,2400.00")
  expect lines.has("All companies,,,18400.00,0.00,25100.00,3500.00,21600.00")
}

test "royalties have a table, an invoice each and a column, once there are any" {
  expect not to_csv(work_out(chairs())).contains("Royalt")
  lines = to_csv(work_out(chairs_with_royalties())).replace(`"`, "").lines()
  first = (lines.find("Royalties") else panic("there's such a table")) + 1
  expect lines[first..first + 4] == [
    "Company,Percent,Base,Paid,Reason",
    "Plant,2.00,55000.00,1100.00,",
    "Shop,5.00,80000.00,4000.00,",
    "",
  ]
  expect lines.has("4,Brand,Plant,Royalty,No,,CHF,,1045.00,1100.00")
  expect lines.has("5,Brand,Shop,Royalty,No,,CHF,,3800.00,4000.00")
  profits = (lines.find("Profit") else panic("there's such a table")) + 1
  expect lines[profits..profits + 5] == [
    "Company,Sales,Cost of sales,Royalties,Profit,In unsold stock,Earned from customers",
    "Plant,55000.00,50000.00,-1100.00,3900.00,1000.00,2900.00",
    "Brand,72000.00,49500.00,5100.00,27600.00,2500.00,25100.00",
    "Shop,80000.00,64000.00,-4000.00,12000.00,0.00,12000.00",
    "All companies,,,0.00,43500.00,3500.00,40000.00",
  ]
}

test "an adjustment's number comes after those of the royalties" {
  var sheet = booked(chairs_with_royalties())
  sheet.set_range(shop, range(:operating_margin, 2, 3, 4))
  lines = to_csv(work_out(sheet)).replace(`"`, "").lines()
  expect lines.has("6,Brand,Shop,Year-end adjustment,No,,CHF,,9120.00,9600.00")
}

test "a royalty that isn't paid keeps its percent, and has the reason" {
  var sheet = chairs_with_royalties()
  sheet.set_principal(shop)
  lines = to_csv(work_out(sheet)).replace(`"`, "").lines()
  expect lines.has("Shop,5.00,80000.00,0.00,Not paid, since it keeps what’s left")
}
