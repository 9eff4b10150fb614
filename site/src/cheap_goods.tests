// Goods that cost under a cent, in batches so large that a price's last decimals are real money.
import test_tabs { css }
import ./fixtures { caps, company, cost, maker }
import ./money { Price, Quote }
import ./pages { card, enter, open_with, profits, rows, summary, toast }
import ./sheet { CompanyId, Cost, Sheet }

with test_tabs

const dist = CompanyId(1)

fn plant_and_dist(product: Str, made: Int) -> Sheet {
  var sheet = Sheet(product, company("Plant", :eur, :markup, 5), made)
  _ = sheet.add_to_chain(company("Dist", :eur, :margin, 4))
  sheet
}

fn bulk(name: Str, price: Price, per: Int) -> Cost {
  Cost { ..cost(name, maker, 0, :eur), quote: Quote { price, currency: :eur, per } }
}

fn lined_caps() -> Sheet {
  var sheet = plant_and_dist("Cap", 200_000_000)
  costs: List<(Text, Price)> = [("Resin", 6.45), ("Liner", 0.84), ("Ink", 0.04), ("Molding", 1.13)]
  for (name, price) in costs { sheet.add_cost(bulk(name, price, 1000)) }
  sheet.set_stock(dist, 10_000_000)
  sheet
}

fn shipped_lids() -> Sheet {
  var sheet = plant_and_dist("Lid", 10_000_000)
  sheet.add_cost(bulk("Resin", 6, 1000))
  sheet.add_cost(Cost { ..bulk("Freight", 2500, 10_000_000), is_passed_through: true })
  sheet.market_price = Quote { price: 0.01, currency: :eur }
  sheet.set_principal(maker)
  sheet
}

test "ten million at 0.84 a thousand earn their 5%" {
  expect profits(open_with(caps(0.84)), ["Maker"]) == ["EUR 420.00"]
}

test "each company earns its percent on costs that are finer than four decimals a unit" {
  tab = open_with(lined_caps())
  expect profits(tab, ["Plant", "Dist"]) == ["EUR 84,600.00", "EUR 70,323.75"]
  expect summary(tab) == ["EUR 154,923.75", "EUR 4,230.00", "EUR 150,693.75"]
  expect tab.count(css(".warning-note")) == 0
}

test "an invoice gives each price with the decimals that its amount needs" {
  tab = open_with(lined_caps())
  tab.click("Invoices")
  expect rows(tab, "Lines of invoice 1")[0] == "Cap | 200,000,000 | 0.008883 | 1,776,600.00"
  expect rows(tab, "Lines of invoice 2")[0] == "Cap | 190,000,000 | 0.009253125 | 1,758,093.75"
}

test "the cost sheet, the customers' card and an invoice's basis show what one unit comes to" {
  tab = open_with(lined_caps())
  expect rows(tab, "Cost sheet")[2..] == [
    "Ink | Plant | Acme | EUR for 1,000 | 0.00004 | – | 8,000.00",
    "Molding | Plant | Acme | EUR for 1,000 | 0.00113 | – | 226,000.00",
    "All costs | 0.00846 | 0.00 | 1,692,000.00",
  ]
  expect tab.texts(css(".built-up")) == ["EUR 0.009253"]
  tab.click("Invoices")
  expect tab.texts(css(".basis"))[0].starts_with("Plant spends EUR 0.00846 a unit")
}

test "a line at cost has those decimals too" {
  tab = open_with(shipped_lids())
  tab.click("Invoices")
  expect rows(tab, "Lines of invoice 1")[..2] == [
    "Lid | 10,000,000 | 0.00936 | 93,600.00",
    "Freight at cost | 10,000,000 | 0.00025 | 2,500.00",
  ]
}

fn resin_caps(price: Price, per: Int) -> Sheet {
  var sheet = plant_and_dist("Cap", 200_000_000)
  sheet.add_cost(bulk("Resin", price, per))
  sheet.set_stock(dist, 10_000_000)
  sheet
}

test "a first market price that's below 1 is for enough units to keep the group's profit" {
  tab = open_with(resin_caps(8.46, 1000))
  tab.type("How Plant earns", "Keeps what’s left")
  expect tab.value("Customers’ price") == "925.3125"
  expect tab.value("Units that the customers’ price is for") == "100,000"
  expect toast(tab).is_empty() and summary(tab)[2] == "EUR 150,693.75"
}

test "the page says so if a first market price is rounded" {
  // The price is 1.09375 times the cost.
  (per, start) = each((1, "EUR 9.2531"), (11, "EUR 841.1932 for 1,000 units"))
  tab = open_with(resin_caps(8.46, per))
  tab.type("How Plant earns", "Keeps what’s left")
  expect toast(tab).starts_with("The customers’ price starts at {start}, since")
}

test "at a market price, the last company earns nothing on freight that's passed through" {
  expect profits(open_with(shipped_lids()), ["Plant", "Dist"]) == ["EUR 33,600.00", "EUR 3,900.00"]
}

test "a market price that pays the freight back leaves the profits that there'd be without it" {
  tab = open_with(shipped_lids())
  enter(tab, "Customers’ price", "10.25")
  enter(tab, "Units that the customers’ price is for", "1,000")
  tab.reload()
  expect tab.value("Customers’ price") == "10.25"
  expect tab.value("Units that the customers’ price is for") == "1,000"
  expect card(tab, "Customers")[1] == "EUR 102,500.00"
  expect profits(tab, ["Plant", "Dist"]) == ["EUR 36,000.00", "EUR 4,000.00"]
  tab.click("Invoices")
  expect rows(tab, "Lines of invoice 2")[0] == "Lid | 10,000,000 | 0.01025 | 102,500.00"

  without = open_with(shipped_lids().without_passed_through())
  expect profits(without, ["Plant", "Dist"]) == ["EUR 36,000.00", "EUR 4,000.00"]
}
