import test_tabs { BrowserTab, css, open_tab }
import ./fixtures { booked, chairs_with_royalties, kettles, kettles_in_stock, lamps_with_ranges }
import ./pages { drop_file, enter, open_with, profits, summary, three_profits, toast }

with test_tabs

fn start(tab: BrowserTab, example: Example) {
  tab.click("New")
  tab.click(example.label)
}

test "a sheet is saved to a file, and opened in another browser" {
  tab = open_with(kettles_in_stock())
  enter(tab, "Product", " Kettle Mk II ")
  tab.click("Export")
  tab.click("Save the sheet to a file")
  file = tab.downloads()[0]
  expect file.name == "Kettle Mk II.json"

  other = open_tab("/", browser: "other")
  drop_file(other, file.name, file.text())
  expect other.value("Product") == "Kettle Mk II"
  expect summary(other) == ["EUR 24,900.00", "EUR 7,300.00", "EUR 17,600.00"]
}

test "a file that isn't a sheet, or that breaks a rule, is refused" {
  saved = json.encode(kettles_in_stock())
  tab = open_tab("/")
  text = each(
    "hello",
    saved.replace(`"made":1000`, `"made":599`),
    saved.replace(`"market_price":{"price":0`, `"market_price":{"price":-1`),
    saved.replace(`"price":304`, `"price":900000000000000`),
  )
  drop_file(tab, "odd.json", text)
  expect toast(tab).starts_with("odd.json isn’t a sheet")
  expect tab.value("Product") == "Tern city e-bike"
}

test "work that isn't in a file is replaced only after a question, and can be brought back" {
  tab = open_with(kettles())
  start(tab, :blank)
  tab.click("Cancel")
  expect tab.value("Product") == "Kettle"
  start(tab, :blank)
  tab.click("Replace")
  expect tab.value("Product") == "New product"
  tab.click("Undo")
  expect summary(tab)[2] == "EUR 44,000.00"
}

test "a yes to replacing one sheet doesn't replace what another tab has made since" {
  tab = open_with(kettles())
  start(tab, :blank)
  other = open_tab("/")
  enter(other, "Product", "Toaster")
  tab.click("Replace")
  expect other.value("Product") == "Toaster"
}

test "an untouched example, or a sheet that was just saved, is replaced at once" {
  tab = open_tab("/")
  start(tab, :coffee)
  enter(tab, "Units made", "50,000")
  tab.click("Export")
  tab.click("Save the sheet to a file")
  start(tab, :blank)
  expect tab.value("Product") == "New product"
}

test "the product needs a name" {
  tab = open_with(kettles())
  enter(tab, "Product", "  ")
  expect toast(tab).starts_with("The product needs a name") and tab.value("Product") == "Kettle"
}

test "the figures are downloaded for a spreadsheet" {
  tab = open_with(kettles_in_stock())
  tab.click("Export")
  tab.click("Download the figures as CSV")
  file = tab.downloads()[0]
  expect file.name == "Kettle.csv" and file.text().contains("24900.00,7300.00,17600.00")
}

test "a file that's dropped on the top bar is opened as a sheet" {
  tab = open_tab("/")
  tab.add_file("Kettle.json", "application/json", json.encode(kettles()).bytes)
  tab.drop_files(css(".wordmark"), ["Kettle.json"])
  expect tab.value("Product") == "Kettle"
}

test "wherever a file is dropped, the page keeps it from the browser" {
  tab = open_tab("/")
  tab.resize(2000, 4000)
  tab.add_file("Kettle.json", "application/json", json.encode(kettles()).bytes)

  // The page's outermost element fills the window, and its middle is below the sheet.
  for target in [css(".wordmark"), "Open", "Product", css(".details"), css("body > div")] {
    tab.drop_files(target, ["Kettle.json"])
    expect tab.value("Product") == "Kettle"
    tab.click("Undo")
    expect tab.is_disabled("Undo")
  }

  // A form belongs to the sheet that's open, so that isn't replaced behind it.
  tab.click("Edit Assembly")
  tab.drop_files(css("dialog h2"), ["Kettle.json"])
  expect tab.value("Name") == "Assembly" and tab.value("Product") == "Tern city e-bike"
}

test "a file keeps the expenses, the ranges and the booking" {
  tab = open_tab("/")
  start(tab, :heat_pumps)
  tab.click("Export")
  tab.click("Save the sheet to a file")
  other = open_tab("/", browser: "other")
  drop_file(other, "pumps.json", tab.downloads()[0].text())
  expect profits(other, ["Thames Heating", "Porto Lab"]) == ["EUR 100,800.00", "EUR 6,800.00"]
}

test "a file with a range or an expense that the forms would refuse is refused too" {
  saved = json.encode(booked(lamps_with_ranges()))
  tab = open_tab("/")
  text = each(
    saved.replace(`"median":6`, `"median":3`),
    saved.replace(`"upper":8.00`, `"upper":100.01`),
    saved.replace(`"coins":300000`, `"coins":-100`),
  )
  drop_file(tab, "odd.json", text)
  expect toast(tab).starts_with("odd.json isn’t a sheet")
  expect tab.value("Product") == "Tern city e-bike"
}

test "a file keeps the royalties, and is refused if it has one that a card would refuse" {
  tab = open_with(chairs_with_royalties())
  tab.click("Export")
  tab.click("Save the sheet to a file")
  saved = tab.downloads()[0].text()
  other = open_tab("/", browser: "other")
  for odd in ["-1", "100.01", "2.555"] {
    drop_file(other, "{odd}.json", saved.replace(`"royalty": 5.00`, `"royalty": ` + odd))
    expect toast(other).starts_with("{odd}.json isn’t a sheet") and other.is_disabled("Undo")
  }

  drop_file(other, "chairs.json", saved)
  expect three_profits(other) == ["EUR 3,900.00", "EUR 27,600.00", "EUR 12,000.00"]
}
