// Booked adjustments, as they follow changes to the sheet.
import test_tabs { BrowserTab, css, role }
import ./fixtures { booked, chairs, company, lamps, lamps_with_lab, lamps_with_ranges, range, shop }
import ./pages {
  adjustment, enter, invoices, open_with, profits, rows, summary, three_profits, toast,
}
import ./sheet { Expense }

with test_tabs

// A company's row on the Year end tab, without its range.
fn closing(tab: BrowserTab, index: Int) -> Text {
  tab.click("Year end")
  cells = rows(tab, "Year end")[index].split_text(" | ").list()
  (cells[..4] + cells[5..]).join(" | ")
}

fn expect_lamps_booked(tab: BrowserTab) {
  expect three_profits(tab) == ["EUR 3,180.00", "EUR 19,520.00", "EUR 2,400.00"]
  expect summary(tab) == ["EUR 25,100.00", "EUR 3,500.00", "EUR 21,600.00"]
  expect invoices(tab)[3..] == [
    adjustment("Plant to Brand", "EUR", "1,180.00"),
    adjustment("Shop to Brand", "USD", "2,250.00"),
  ]
  expect closing(tab, 0) == "Plant | 53,000.00 | 2,000.00 | 3.77% | Below | 1,180.00 | 3,180.00"
  expect closing(tab, 2) == "Shop | 80,000.00 | 600.00 | 0.75% | Below | 1,800.00 | 2,400.00"
  expect tab.is_checked("Book the adjustments")
}

test "booking moves the profits and sends the invoices, which a reload keeps" {
  tab = open_with(lamps_with_ranges())
  expect invoices(tab).size == 3
  tab.click("Year end")
  tab.click("Book the adjustments")
  expect tab.is_visible("2 adjustments are booked. Brand pays EUR 2,980.00 in all.")
  expect_lamps_booked(tab)
  tab.reload()
  expect_lamps_booked(tab)

  tab.click("Book the adjustments")
  expect three_profits(tab) == ["EUR 2,000.00", "EUR 22,500.00", "EUR 600.00"]
  tab.click("Undo")
  expect_lamps_booked(tab)
}

test "dearer freight that customers pay back changes no figure" {
  tab = open_with(booked(lamps_with_ranges()))
  enter(tab, "Price of Freight", "30")
  enter(tab, "Customers’ price", "130")
  expect_lamps_booked(tab)
}

test "an adjustment has its own figure in the profit table, and is in no sales, cost or stock" {
  tab = open_with(booked(lamps_with_ranges()))
  tab.click("Where the profit lands")
  expect tab.texts(css(`[aria-label="Company results"] th`))[4] == "Adjustment"
  expect rows(tab, "Company results") == [
    "Plant | 65,000.00 | 60,000.00 | 3,000.00 | 1,180.00 | 3,180.00 | 1,000.00 | 2,180.00",
    "Brand | 81,000.00 | 58,500.00 | 0.00 | −2,980.00 | 19,520.00 | 2,500.00 | 17,020.00",
    "Shop | 88,000.00 | 72,000.00 | 15,400.00 | 1,800.00 | 2,400.00 | 0.00 | 2,400.00",
    "All companies | 234,000.00 | 190,500.00 | 18,400.00 | 0.00 | 25,100.00 | 3,500.00 | 21,600.00",
  ]
  expect rows(tab, "Consolidation").last() == "Profit | 25,100.00 | −3,500.00 | 21,600.00"
  expect tab.count(css(".warning-note")) == 0
  expect tab.texts(css(".caveat"))[0] == "Before operating expenses and adjustments"
}

test "without expenses, the percents and the chart say that they're before adjustments" {
  var sheet = booked(lamps())
  sheet.set_range(shop, range(:operating_margin, 2, 3, 4))
  tab = open_with(sheet)
  expect tab.texts(css(".caveat"))[0] == "Before adjustments"
  expect tab.has_text(css("#chart-title"), "before adjustments")
}

test "the percents and the chart say that they're before royalties, once any is paid" {
  var sheet = booked(lamps_with_ranges())
  sheet.set_royalty(shop, 5)
  tab = open_with(sheet)
  expect tab.texts(css(".caveat"))[0] == "Before operating expenses, royalties and adjustments"
  expect tab.has_text(css("#chart-title"), "before operating expenses, royalties and adjustments")
  enter(tab, "In stock at Shop", "900")
  expect tab.texts(css(".caveat"))[0] == "Before operating expenses and adjustments"
}

fn set_shop_expense(tab: BrowserTab, sum: Str) {
  tab.click("Cost sheet")
  tab.click("Edit Sales staff of Shop")
  enter(tab, "Fixed sum", sum)
}

test "an adjustment follows an expense, and the verdict goes by the percent as it's shown" {
  tab = open_with(booked(lamps_with_ranges()))
  set_shop_expense(tab, "12,500.00")
  expect closing(tab, 2) == "Shop | 80,000.00 | 6,000.00 | 7.50% | Above | −3,600.00 | 2,400.00"
  expect invoices(tab)[4..] == [adjustment("Brand to Shop", "EUR", "3,600.00")]
  expect profits(tab, ["Brand"]) == ["EUR 24,920.00"]

  set_shop_expense(tab, "18,005.00")
  expect closing(tab, 2) == "Shop | 80,000.00 | 1,596.00 | 2.00% | Within | – | 1,596.00"
  expect invoices(tab).size == 4 and profits(tab, ["Shop"]) == ["EUR 1,596.00"]

  set_shop_expense(tab, "18,006.25")
  expect closing(tab, 2) == "Shop | 80,000.00 | 1,595.00 | 1.99% | Below | 805.00 | 2,400.00"
  expect invoices(tab)[4..] == [adjustment("Shop to Brand", "USD", "1,006.25")]
  expect tab.has_text(
    css(`[aria-label="Invoice 5"]`),
    "It brings Shop to the median of its range. Both companies book EUR 805.00.",
  )
}

test "a company that has sold nothing isn't tested" {
  tab = open_with(booked(lamps_with_ranges()))
  enter(tab, "In stock at Shop", "900")
  expect closing(tab, 2).starts_with("Shop | 0.00 | −15,400.00 | – | Not tested It has no sales")
  expect three_profits(tab) == ["EUR 3,180.00", "EUR 21,320.00", "EUR −15,400.00"]
  expect summary(tab) == ["EUR 9,100.00", "EUR 27,500.00", "EUR −18,400.00"]
}

test "with nobody to keep what's left, nothing is adjusted, and one Undo brings it all back" {
  tab = open_with(booked(lamps_with_ranges()))
  tab.click("Edit Brand")
  tab.click("Remove company")
  expect closing(tab, 0) == "Plant | 48,000.00 | 1,500.00 | 3.13% | Below | – | 1,500.00"
  expect closing(tab, 1) == "Shop | 55,000.00 | −4,400.00 | −8.00% | Below | – | −4,400.00"
  expect tab.has_text(css(".verdict"), "No company keeps what’s left")
  expect profits(tab, ["Plant", "Shop"]) == ["EUR 1,500.00", "EUR −4,400.00"]
  expect summary(tab) == ["EUR −2,900.00", "EUR 500.00", "EUR −3,400.00"]
  expect invoices(tab).size == 2
  tab.click("Undo")
  expect_lamps_booked(tab)
}

test "a supplier is adjusted too, on a base without the fee that it passes through" {
  tab = open_with(booked(lamps_with_lab()))
  expect closing(tab, 3) == "Lab | 4,250.00 | 750.00 | 17.65% | Above | −537.50 | 212.50"
  expect invoices(tab)[6..] == [adjustment("Brand to Lab", "EUR", "537.50")]
  expect profits(tab, ["Plant", "Brand", "Shop", "Lab"])
    == ["EUR 3,180.00", "EUR 15,557.50", "EUR 2,400.00", "EUR 212.50"]
  expect summary(tab) == ["EUR 21,350.00", "EUR 3,200.00", "EUR 18,150.00"]
}

test "booking is refused if an invoice would be over the limit in its currency" {
  var sheet = lamps_with_ranges()
  sheet.add_expense(shop, Expense { name: "Fine", currency: :eur, coins: 9_000_000_000_000_00 })
  tab = open_with(sheet)
  tab.click("Year end")
  tab.click("Book the adjustments")
  expect toast(tab).contains("too large") and not tab.is_checked("Book the adjustments")
}

test "an expense's form closes even if removing it is refused" {
  // Shop is within its range only because of the fine. Without it, Brand's invoice is too large.
  var sheet = booked(chairs())
  sheet.rates.entered[:chf] = 1_000_000
  sheet.set_company(shop, company("Shop", :usd, :margin, 90))
  sheet.set_made(200_200)
  sheet.add_expense(shop, Expense { name: "Fine", currency: :eur, coins: 17_400_000_00 })
  sheet.set_range(shop, range(:operating_margin, 2, 3, 4))
  tab = open_with(sheet)
  tab.click("Edit Fine of Shop")
  tab.click("Remove expense")
  expect toast(tab).contains("too large") and tab.is_disabled("Undo")
  expect not tab.is_visible(role(:dialog))
}
