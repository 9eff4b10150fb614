// Typing that hasn't been entered when something else happens.
import json
import test_tabs { BrowserTab, css, open_tab }
import ./examples { Example }
import ./fixtures { chairs }
import ./pages { click_empty, open_with, rows, summary, the_three, toast }
import ./sheet { Sheet }

with test_tabs

fn drop_sheet(tab: BrowserTab, sheet: Sheet) {
  tab.add_file("sheet.json", "application/json", json.encode(sheet).bytes)
  tab.drop_files(css(".wordmark"), ["sheet.json"])
}

test "what's typed for the e-bikes doesn't end up in the coffee" {
  set_time_limit(2m)
  (typed_in, in_its_place, due) = each(
    ("Percent for Taichung Works", "Percent for Cerrado Mill", "12"),
    ("Price of Frame and wheels", "Price of Coffee cherries", "27.00"),
    ("Royalty for Taichung Works", "Royalty for Cerrado Mill", "0"),
    ("Product", "Product", "Coffee, 1 kg bag"),
  )
  tab = open_with(Example.bikes.sheet())
  tab.type(typed_in, "33")
  drop_sheet(if each(false, true) { open_tab("/") } else { tab }, Example.coffee.sheet())
  for _ in 0..2 {
    expect (tab.value(in_its_place), summary(tab)[2]) == (due, "EUR 145,860.00")
    click_empty(tab)
  }
}

test "printing enters a percent that's been typed" {
  tab = open_with(chairs())
  tab.type("Percent for Plant", "25")
  tab.set_printing(true)
  expect tab.value("Percent for Plant") == "25"
  expect rows(tab, "Lines of invoice 1")[0] == "Chair | 1,000 | 62.50 | 62,500.00"
  expect the_three(tab) == ["12,500.00", "15,750.00", "16,000.00"]
}

test "printing enters a price that's been typed" {
  tab = open_with(chairs())
  tab.type("Price of Parts", "60")
  tab.set_printing(true)
  expect the_three(tab) == ["6,000.00", "12,600.00", "16,000.00"]
  tab.set_printing(false)
  expect tab.value("Price of Parts") == "60.00"
}

test "printing refuses what isn't a number, and has the sheet's own" {
  tab = open_with(chairs())
  tab.type("Price of Parts", "abc")
  tab.set_printing(true)
  expect tab.value("Price of Parts") == "50.00"
  expect the_three(tab) == ["5,000.00", "22,500.00", "16,000.00"]
  tab.set_printing(false)
  expect toast(tab).starts_with("Enter a number that isn’t negative")
}
