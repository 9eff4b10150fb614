import test_tabs { css }
import ./examples { Example }
import ./fixtures { cost, kettles, kettles_in_stock, maker, valves }
import ./money { Currency }
import ./pages { enter, open_with, profits, rows, summary }

with test_tabs

test "each cost is shown for a unit, and for the units that its buyer handled" {
  tab = open_with(kettles_in_stock())
  expect rows(tab, "Cost sheet") == [
    "Steel | Maker | Acme | CNY | 38.00 | – | 38,000.00",
    "Design | Maker | Lab | GBP | 10.00 | 2.00 | 10,000.00",
    "License | Maker | Acme | USD | 4.00 | – | 4,000.00",
    "Packing | Hub | Acme | EUR | 5.00 | – | 4,500.00",
    "Freight | Hub | Acme | USD for 500 | 6.00 | – | 5,400.00",
    "Delivery | Shop | Acme | USD | 3.00 | – | 2,100.00",
    "All costs | 66.00 | 2.00 | 64,000.00",
  ]
  expect tab.value("Price of Freight") == "3,750.00"
}

test "a cost that's passed through loses every markup that it had" {
  tab = open_with(kettles())
  tab.click("Pass through Design")

  // Maker marks up only the steel: 38, 41.80, then 56.16 and 78.88, with 14, 20 and 20 at cost.
  expect tab.texts(css(".total b")) == ["55.80", "76.16", "98.88", "98.88"]
  expect rows(tab, "Cost sheet")[1] == "Design | Maker | Lab | GBP | 10.00 | – | 10,000.00"
}

test "a cost that's no longer passed through is marked up by each company" {
  tab = open_with(valves())
  tab.click("Pass through Testing")
  expect profits(tab, ["Lab", "Plant", "Shop"]) == ["EUR 500.00", "EUR 6,050.00", "EUR 16,637.50"]
}

test "a dearer pass-through cost raises the price by as much, and no profit" {
  tab = open_with(kettles())
  enter(tab, "Price of License", "30")
  expect tab.texts(css(".total b")) == ["79.00", "102.00", "130.00", "130.00"]
  expect summary(tab)[0] == "EUR 44,000.00"
}

test "costs are sorted by what a unit comes to, and its figures line up as numbers do" {
  var sheet = kettles()
  sheet.add_cost(cost("Glue", maker, 0.0009, :cny))
  sheet.add_cost(cost("Mold", maker, 12_000, :eur))
  tab = open_with(sheet)
  tab.click("A unit")
  names = rows(tab, "Cost sheet").map(row => Text(row.cut(' ').0))
  expect names
    == ["Glue", "Delivery", "License", "Packing", "Freight", "Design", "Steel", "Mold", "All"]

  classes =
    [6, 7, 8].map(at => tab.attribute(css("tbody tr:first-child td:nth-child({at})"), "class"))
  expect classes[0] is not none and classes.all(it => it == classes[2])
}

test "an empty cost sheet says what to do" {
  tab = open_with(Example.blank.sheet())
  expect tab.has_text(css(".details"), "There are no costs yet.")
  expect summary(tab) == ["EUR 0.00", "EUR 0.00", "EUR 0.00"]
}

test "on a phone, every currency's code stays on one line and clear of its price" {
  var sheet = Example.blank.sheet()
  for currency in Currency.all { sheet.add_cost(cost(currency.title, maker, 6300, currency)) }
  tab = open_with(sheet)
  tab.resize(390, 800)
  codes = tab.bounding_boxes(css(".quote > :first-child"))
  expect codes.size == Currency.all.size and codes.all(box => box.height < 30.0)
  expect not tab.overflows_horizontally(css(".quote > :first-child"))
}
