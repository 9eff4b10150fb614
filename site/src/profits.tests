import test_tabs { css }
import ./fixtures {
  chairs_with_lab, chairs_with_royalties, company, cost, hub, kettles, kettles_in_stock,
  lamps_with_expenses, maker, shop,
}
import ./money { Quote }
import ./sheet { Cost }
import ./pages { enter, open_with, rows }

with test_tabs

test "each company's profit is split into what's earned and what's in stock" {
  tab = open_with(kettles_in_stock())
  tab.click("Where the profit lands")
  expect rows(tab, "Company results") == [
    "Maker | 53,100.00 | 48,600.00 | 4,500.00 | 2,500.00 | 2,000.00",
    "Hub | 57,400.00 | 49,000.00 | 8,400.00 | 3,600.00 | 4,800.00",
    "Shop | 44,000.00 | 34,000.00 | 10,000.00 | 0.00 | 10,000.00",
    "Lab | 12,000.00 | 10,000.00 | 2,000.00 | 1,200.00 | 800.00",
    "All companies | 166,500.00 | 141,600.00 | 24,900.00 | 7,300.00 | 17,600.00",
  ]
  expect tab.texts(css(".profit-bars b")) == ["4,500.00", "8,400.00", "10,000.00", "2,000.00"]
  expect tab.texts(css(".profit-bars small")) == ["18.1%", "33.7%", "40.2%", "8.0%"]
}

test "the consolidation eliminates the internal invoices, and the profit in stock" {
  tab = open_with(kettles_in_stock())
  tab.click("Where the profit lands")
  expect rows(tab, "Consolidation") == [
    "Sales | 166,500.00 | −122,500.00 | 44,000.00",
    "Bought inside the group | −122,500.00 | 122,500.00 | 0.00",
    "Bought outside | −64,000.00 | 0.00 | −64,000.00",
    "Closing stock | 44,900.00 | −7,300.00 | 37,600.00",
    "Profit | 24,900.00 | −7,300.00 | 17,600.00",
  ]
}

test "a loss is drawn to the left of zero, with its unsold part outermost" {
  tab = open_with(kettles_in_stock())
  tab.type("How Hub earns", "Keeps what’s left")
  enter(tab, "Customers’ price", "102.50")
  tab.click("Where the profit lands")

  // Hub loses 9 on each of 700 units, of which 300 are unsold. Shop earns 18 on each of 400.
  expect tab.texts(css(".profit-bars b"))[1..3] == ["−6,300.00", "7,200.00"]
  strip = tab.bounding_box(css(".profit-bars li:nth-child(2) .strip"))
  pieces = tab.bounding_boxes(css(".profit-bars li:nth-child(2) .piece"))
  edges = pieces.flat_map(box => [box.x, box.x + box.width])
  expect edges.map(x => ((x - strip.x) / strip.width * 135.0).round()) == [27.0, 63.0, 0.0, 27.0]
}

test "a bar stays in its strip when a company has profit in stock and a loss from customers" {
  var sheet = kettles()
  sheet.set_company(shop, company("Shop", :usd, :markup, 100))
  sheet.add_cost(Cost { ..cost("Parts", maker, 100, :eur), supplier: :group(shop) })
  sheet.set_principal(shop)
  sheet.market_price = Quote { price: 200, currency: :eur }
  sheet.set_stock(hub, 500)
  tab = open_with(sheet)
  tab.click("Where the profit lands")

  // Shop earns 100 on each of 1,000 parts, and loses 149 on each of the 500 kettles that it sells.
  expect rows(tab, "Company results")[2].ends_with("25,500.00 | 50,000.00 | −24,500.00")
  strip = tab.bounding_box(css(".profit-bars li:nth-child(3) .strip"))
  expect tab.bounding_boxes(css(".profit-bars .piece")).all(box => box.x >= strip.x - 1.0)
}

test "expenses have a figure of their own, in the companies' books and in the consolidation" {
  tab = open_with(lamps_with_expenses())
  tab.click("Where the profit lands")
  expect tab.texts(css(`[aria-label="Company results"] th`))[3] == "Operating expenses"
  expect rows(tab, "Company results") == [
    "Plant | 65,000.00 | 60,000.00 | 3,000.00 | 2,000.00 | 1,000.00 | 1,000.00",
    "Brand | 81,000.00 | 58,500.00 | 0.00 | 22,500.00 | 2,500.00 | 20,000.00",
    "Shop | 88,000.00 | 72,000.00 | 15,400.00 | 600.00 | 0.00 | 600.00",
    "All companies | 234,000.00 | 190,500.00 | 18,400.00 | 25,100.00 | 3,500.00 | 21,600.00",
  ]
  expect tab.texts(css(".profit-bars b")) == ["2,000.00", "22,500.00", "600.00"]
  expect rows(tab, "Consolidation")[3..] == [
    "Closing stock | 15,500.00 | −3,500.00 | 12,000.00",
    "Operating expenses | −18,400.00 | 0.00 | −18,400.00",
    "Profit | 25,100.00 | −3,500.00 | 21,600.00",
  ]
}

test "royalties have a figure of their own, and are in no sales, cost of sales or stock" {
  tab = open_with(chairs_with_royalties())
  tab.click("Where the profit lands")
  expect tab.texts(css(`[aria-label="Company results"] th`))[3] == "Royalties"
  expect rows(tab, "Company results") == [
    "Plant | 55,000.00 | 50,000.00 | −1,100.00 | 3,900.00 | 1,000.00 | 2,900.00",
    "Brand | 72,000.00 | 49,500.00 | 5,100.00 | 27,600.00 | 2,500.00 | 25,100.00",
    "Shop | 80,000.00 | 64,000.00 | −4,000.00 | 12,000.00 | 0.00 | 12,000.00",
    "All companies | 207,000.00 | 163,500.00 | 0.00 | 43,500.00 | 3,500.00 | 40,000.00",
  ]
  expect rows(tab, "Consolidation") == [
    "Sales | 207,000.00 | −127,000.00 | 80,000.00",
    "Bought inside the group | −127,000.00 | 127,000.00 | 0.00",
    "Bought outside | −50,000.00 | 0.00 | −50,000.00",
    "Closing stock | 13,500.00 | −3,500.00 | 10,000.00",
    "Profit | 43,500.00 | −3,500.00 | 40,000.00",
  ]
}

test "a royalty on goods that no customer has bought isn't called a loss on outside sales" {
  tab = open_with(chairs_with_royalties())
  enter(tab, "In stock at Shop", "900")
  tab.click("Where the profit lands")
  expect tab.name_of(css(".profit-bars li:first-child .piece:first-child"))
    == "Lost, apart from unsold stock: EUR 1,100.00"
}

test "the companies' books are sorted by profit, and their total stays last" {
  tab = open_with(chairs_with_lab())
  tab.click("Where the profit lands")
  tab.click("Profit")
  cells = `[aria-label="Company results"] td`
  expect tab.texts(css("{cells}:first-child")) == ["Lab", "Plant", "Shop", "Brand", "All companies"]
  expect tab.texts(css("{cells}:nth-child(5)"))
    == ["1,000.00", "4,290.00", "12,000.00", "22,760.00", "40,050.00"]
}
