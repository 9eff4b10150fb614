import test_tabs { BrowserTab, css, role }
import ./fixtures { chairs, kettles, lamps, lamps_with_expenses }
import ./pages { card, enter, open_with, profits, rows, stock_rows, summary, three_profits, toast }

with test_tabs

fn add_expense(tab: BrowserTab, name: Str, payer: Str, sum: Str, currency: Str? = none) {
  tab.click("Add an expense")
  tab.type("Name", name)
  tab.type("Paid by", payer)
  if currency is some(code) { tab.type("Currency", code) }
  enter(tab, "Fixed sum", sum)
}

fn invoices_and_stock(tab: BrowserTab) -> List<Text> {
  tab.click("Invoices")
  invoices = tab.texts(css(".invoice"))
  stock = stock_rows(tab)
  tab.click("Cost sheet")
  invoices + stock
}

test "expenses come off the profits, and move no invoice and no warehouse" {
  tab = open_with(lamps())
  expect three_profits(tab) == ["EUR 5,000.00", "EUR 22,500.00", "EUR 16,000.00"]
  expect summary(tab) == ["EUR 43,500.00", "EUR 3,500.00", "EUR 40,000.00"]
  before = invoices_and_stock(tab)

  add_expense(tab, "Sales staff", "Shop", "19,250.00")
  add_expense(tab, "Rent", "Plant", "3,000")
  tab.reload()
  expect rows(tab, "Operating expenses") == [
    "Rent | Plant | EUR 3,000.00 | 3,000.00",
    "Sales staff | Shop | USD 19,250.00 | 15,400.00",
    "All expenses | 18,400.00",
  ]
  expect three_profits(tab) == ["EUR 2,000.00", "EUR 22,500.00", "EUR 600.00"]
  expect summary(tab) == ["EUR 25,100.00", "EUR 3,500.00", "EUR 21,600.00"]
  expect invoices_and_stock(tab) == before and tab.count(css(".warning-note")) == 0
}

test "a supplier can have an expense, and a sum can be zero" {
  tab = open_with(kettles())
  add_expense(tab, "Rent", "Lab", "400")
  add_expense(tab, "Gifts", "Lab", "0")
  expect profits(tab, ["Lab"]) == ["EUR 1,500.00"] and rows(tab, "Operating expenses").size == 3
}

test "an expense is changed, moved and removed, and each step is undone" {
  tab = open_with(lamps_with_expenses())
  tab.click("Edit Rent of Plant")
  expect tab.value("Fixed sum") == "3,000.00"
  tab.type("Paid by", "Shop")
  enter(tab, "Fixed sum", "500.25")
  expect three_profits(tab) == ["EUR 5,000.00", "EUR 22,500.00", "EUR 99.75"]

  tab.click("Edit Sales staff of Shop")
  tab.click("Remove expense")
  expect toast(tab).starts_with("Removed Sales staff.")
    and profits(tab, ["Shop"]) == ["EUR 15,499.75"]
  for _ in 0..2 { tab.click("Undo") }
  expect three_profits(tab) == ["EUR 2,000.00", "EUR 22,500.00", "EUR 600.00"]
}

test "removing a company's second expense leaves its first" {
  tab = open_with(chairs())
  add_expense(tab, "Rent", "Shop", "1,000.00", currency: "EUR")
  add_expense(tab, "Sales staff", "Shop", "2,500.00", currency: "USD")
  expect profits(tab, ["Shop"]) == ["EUR 13,000.00"]

  tab.click("Edit Sales staff of Shop")
  tab.click("Remove expense")
  expect rows(tab, "Operating expenses")
    == ["Rent | Shop | EUR 1,000.00 | 1,000.00", "All expenses | 1,000.00"]
  expect profits(tab, ["Shop"]) == ["EUR 15,000.00"] and summary(tab)[2] == "EUR 39,000.00"
}

test "an expense that can't be one is refused with a message, and changes nothing" {
  (name, sum, currency, why) = each(
    ("Rent", "-1", "EUR", "isn’t negative"),
    ("Rent", "−1", "EUR", "isn’t negative"),
    ("Rent", "", "EUR", "Enter a sum"),
    ("Rent", "1.005", "EUR", "up to 2 decimals"),
    ("Rent", "1.50", "JPY", "no cents"),
    ("Rent", "10,000,000,000,000.01", "EUR", "too large"),
    (" ", "1", "EUR", "Say what"),
  )
  tab = open_with(lamps())
  add_expense(tab, name, "Plant", sum, currency: currency)
  expect tab.has_text(css("dialog .alert"), why)
  tab.click("Cancel")
  expect tab.is_disabled("Undo")
}

test "an expense that's too large once it's translated is refused" {
  tab = open_with(lamps())
  add_expense(tab, "Rent", "Plant", "10,000,000,000,000", currency: "GBP")
  expect toast(tab).contains("too large") and tab.is_visible(role(:dialog))
}

test "an expense in a new currency asks for its rate" {
  tab = open_with(lamps())
  expect tab.count(css(".placeholder-notice")) == 0
  add_expense(tab, "Audit", "Brand", "850", currency: "GBP")
  expect tab.has_text(css(".placeholder-notice"), "placeholder for the rate of GBP")
  tab.click("Enter the rates")
  enter(tab, "Rate for GBP", "0.5")
  expect profits(tab, ["Brand"]) == ["EUR 20,800.00"]
}

test "a company keeps its expenses when it's edited, and takes them along when it's removed" {
  tab = open_with(lamps_with_expenses())
  tab.click("Edit Plant")
  enter(tab, "Name", "Works")
  expect rows(tab, "Operating expenses")[0] == "Rent | Works | EUR 3,000.00 | 3,000.00"
  tab.click("Edit Works")
  tab.click("Remove company")
  expect toast(tab).starts_with("Removed Works and its 2 costs and 1 expense.")

  // The new company gets the id that's free.
  tab.click("Add a supplier")
  enter(tab, "Name", "Lab")
  expect rows(tab, "Operating expenses").size == 2 and profits(tab, ["Lab"]) == ["EUR 0.00"]
}

test "the percents and the chart are before expenses, and say so once there are any" {
  tab = open_with(lamps())
  bars = tab.texts(css(".plot"))
  expect tab.count(css(".caveat")) == 0 and not tab.has_text(css("#chart-title"), "before")
  add_expense(tab, "Rent", "Plant", "3,000")
  expect tab.texts(css(".caveat")) == List.filled(2, Text("Before operating expenses"))
  expect tab.has_text(css("#chart-title"), "before operating expenses")
  expect tab.texts(css(".plot")) == bars and tab.value("Percent for Plant") == "10"
  expect card(tab, "Customers")[1..]
    == ["EUR 88,000.00", "EUR 48,000.00", "EUR 3,000.00", "EUR 37,000.00"]
}
