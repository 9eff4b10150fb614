// Typing that hasn't been entered when something else happens.
import json
import test_tabs { BrowserTab, css, open_tab, wait }
import ./examples { Example }
import ./fixtures { chairs, lamps }
import ./pages {
  click_empty, drop_file, entries, fields, open_with, parts_with_fields, rows, summary, text_fields,
  three_profits, toast,
}
import ./sheet { Sheet }

with test_tabs

fn drop_sheet(tab: BrowserTab, sheet: Sheet) { drop_file(tab, "sheet.json", json.encode(sheet)) }

test "what's typed for the e-bikes doesn't end up in the coffee" {
  set_time_limit(2m)
  (typed_in, in_its_place, due) = each(
    ("Percent for Taichung Works", "Percent for Cerrado Mill", "12"),
    ("Price of Frame and wheels", "Price of Coffee cherries", "27.00"),
    ("Royalty for Taichung Works", "Royalty for Cerrado Mill", "0"),
    ("Product", "Product", "Coffee, 1 kg bag"),
  )
  tab = open_with(Example.bikes.sheet())
  tab.type(typed_in, "33")
  drop_sheet(if each(false, true) { open_tab("/") } else { tab }, Example.coffee.sheet())
  for _ in 0..2 {
    expect (tab.value(in_its_place), summary(tab)[2]) == (due, "EUR 145,860.00")
    click_empty(tab)
  }
}

test "printing enters a percent that's been typed" {
  tab = open_with(chairs())
  tab.type("Percent for Plant", "25")
  tab.set_printing(true)
  expect tab.value("Percent for Plant") == "25"
  expect rows(tab, "Lines of invoice 1")[0] == "Chair | 1,000 | 62.50 | 62,500.00"
  expect three_profits(tab) == ["EUR 12,500.00", "EUR 15,750.00", "EUR 16,000.00"]
}

test "printing enters a price that's been typed" {
  tab = open_with(chairs())
  tab.type("Price of Parts", "60")
  tab.set_printing(true)
  expect three_profits(tab) == ["EUR 6,000.00", "EUR 12,600.00", "EUR 16,000.00"]
  tab.set_printing(false)
  expect tab.value("Price of Parts") == "60.00"
}

test "printing refuses what isn't a number, and has the sheet's own" {
  tab = open_with(chairs())
  tab.type("Price of Parts", "abc")
  tab.set_printing(true)
  expect tab.value("Price of Parts") == "50.00"
  expect three_profits(tab) == ["EUR 5,000.00", "EUR 22,500.00", "EUR 16,000.00"]
  tab.set_printing(false)
  expect toast(tab).starts_with("Enter a number that isn’t negative")
}

// Opens a part, and gives its fields. Those above the tabs go with the first part.
fn fields_of(tab: BrowserTab, part: Str) -> List<Text> {
  seen = if part == parts_with_fields[0] { List<Text>() } else { text_fields(tab) }
  tab.click(part)
  text_fields(tab).filter(field => not seen.has(field))
}

// How another sheet comes to take the place of the one that's open, or nearly does.
type Arrival = file | same_file | file_after_question | file_turned_down | other_tab

// The lamps have the same companies and costs as the chairs, so each field stays on the page.
test "however another sheet arrives, neither it nor the old one gets what was typed in any field" {
  set_time_limit(3m)
  (arrival, part) = (each(Arrival.all), each(parts_with_fields))
  tab = open_tab("/")
  drop_sheet(tab, chairs())
  for field in fields_of(tab, part) {
    // Nothing is asked before a sheet that came from a file is replaced.
    tab.store(:local, "sheet", json.encode(Example.blank.sheet()))
    drop_sheet(tab, chairs())
    if arrival is :file_after_question | :file_turned_down {
      pages.enter(tab, "In stock at Plant", "1")
    }

    old_entries = entries(tab)
    tab.type(field, "33")
    match arrival {
      :same_file => drop_sheet(tab, chairs())
      :other_tab => tab.store(:local, "sheet", json.encode(lamps()))
      else => drop_sheet(tab, lamps())
    }

    if arrival == :file_after_question { tab.click("Replace") }
    if arrival == :file_turned_down { tab.click("Cancel") }
    expect not fields(tab).any(((_, text)) => text == "33")
    tab.press("tab")
    if arrival is not :same_file | :file_turned_down {
      expect tab.stored(:local, "sheet") == json.encode(lamps())
      if arrival == :other_tab { continue }
      tab.click("Undo")
    }

    expect entries(tab) == old_entries
  }
}

// The paper, and what's saved and said afterwards.
fn print(tab: BrowserTab) -> (Text, Text?, List<Text>) {
  tab.set_printing(true)
  paper = tab.screen()
  tab.set_printing(false)
  (paper, tab.stored(:local, "sheet"), tab.texts(css(".toast")))
}

test "a printout is the same whether or not Enter was pressed first, in any field" {
  set_time_limit(3m)
  (text, part) = (each("333", "3 or 4", " "), each(parts_with_fields))
  tab = open_with(chairs())
  for field in fields_of(tab, part) {
    [with_enter, without] = [true, false].map(is_entered => {
      tab.store(:local, "sheet", json.encode(chairs()))
      wait(10s)
      tab.type(field, text)
      if is_entered { tab.press("enter") }
      print(tab)
    }) else panic("there are two")

    expect without == with_enter
  }
}
