import test_tabs { BrowserTab, css, open_tab, role }
import ./fixtures { lamps_with_expenses, lamps_with_ranges }
import ./pages { click_outside, enter, open_with, rows, summary, three_profits, toast }
import ./sheet { Sheet }

with test_tabs

fn open_year_end(sheet: Sheet) -> BrowserTab {
  tab = open_with(sheet)
  tab.click("Year end")
  tab
}

fn enter_range(tab: BrowserTab, lower: Str, median: Str, upper: Str) {
  tab.type("Lower end, %", lower)
  tab.type("Median, %", median)
  enter(tab, "Upper end, %", upper)
}

fn outcome_on(tab: BrowserTab) -> Text { tab.texts(css(".verdict")).join("") }

test "a company outside its range is due an adjustment, which moves no profit yet" {
  tab = open_year_end(lamps_with_expenses())
  expect outcome_on(tab) == "Set a range to test a company."
  expect rows(tab, "Year end")[0]
    == "Plant | – | 2,000.00 | – | Set a range | Not tested It has no range | – | 2,000.00"

  tab.click("Set a range for Plant")
  enter_range(tab, "4", "6", "8")
  tab.click("Set a range for Shop")
  enter_range(tab, "2", "3", "4")
  expect rows(tab, "Year end") == [
    "Plant | 53,000.00 | 2,000.00 | 3.77% | 4.00% to 8.00%, median 6.00% Markup on total costs | Below | 1,180.00 | 3,180.00",
    "Brand | – | 22,500.00 | – | Set a range | Not tested It keeps what’s left | −2,980.00 | 19,520.00",
    "Shop | 80,000.00 | 600.00 | 0.75% | 2.00% to 4.00%, median 3.00% Operating margin | Below | 1,800.00 | 2,400.00",
    "All companies | 25,100.00 | 0.00 | 25,100.00",
  ]
  expect outcome_on(tab) == "2 adjustments are only proposed. Brand would pay EUR 2,980.00 in all."
  expect three_profits(tab) == ["EUR 2,000.00", "EUR 22,500.00", "EUR 600.00"]
  expect summary(tab) == ["EUR 25,100.00", "EUR 3,500.00", "EUR 21,600.00"]
}

test "a range is changed and removed, and each step is undone" {
  tab = open_year_end(lamps_with_ranges())
  before = rows(tab, "Year end")
  tab.click("Edit the range for Plant")
  expect ["Lower end, %", "Median, %", "Upper end, %"].map(it => tab.value(it)) == ["4", "6", "8"]
  tab.type("Measure", "Operating margin")
  enter(tab, "Lower end, %", "3.64")
  expect rows(tab, "Year end")[0]
    == "Plant | 55,000.00 | 2,000.00 | 3.64% | 3.64% to 8.00%, median 6.00% Operating margin | Within | – | 2,000.00"

  tab.click("Edit the range for Shop")
  tab.click("Remove range")
  expect toast(tab).starts_with("Removed the range for Shop.")
  expect outcome_on(tab) == "No company needs an adjustment."
  for _ in 0..2 { tab.click("Undo") }
  expect rows(tab, "Year end") == before
}

test "a range that's out of order or past 100% is refused with a message, and changes nothing" {
  (lower, median, upper, why) = each(
    ("4", "3", "5", "can’t be below the lower end"),
    ("4", "6", "5", "above the upper end"),
    ("4", "6", "100.01", "from −100 to 100"),
    ("-100.01", "6", "8", "from −100 to 100"),
    ("4", "6.001", "8", "up to 2 decimals"),
    ("4", "", "8", "Enter three percents"),
  )
  tab = open_year_end(lamps_with_ranges())
  tab.click("Edit the range for Plant")
  enter_range(tab, lower, median, upper)
  expect tab.has_text(css("dialog .alert"), why)
  tab.click("Cancel")
  expect tab.is_disabled("Undo")
}

test "a range's figures may be equal, or negative, and it can be saved again as it's shown" {
  (lower, median, upper, shown) = each(
    ("3", "3", "3", "3.00% to 3.00%, median 3.00% Markup on total costs | Above | −410.00"),
    ("-1.5", "0", "2", "−1.50% to 2.00%, median 0.00% Markup on total costs | Above | −2,000.00"),
    ("-100", "0", "100", "−100.00% to 100.00%, median 0.00% Markup on total costs | Within | –"),
  )
  tab = open_year_end(lamps_with_ranges())
  tab.click("Edit the range for Plant")
  enter_range(tab, lower, median, upper)
  tab.click("Edit the range for Plant")
  tab.click("Save")
  expect not tab.is_visible(role(:dialog)) and rows(tab, "Year end")[0].contains(shown)
}

test "a company that comes to keep what's left keeps its range for later" {
  tab = open_year_end(lamps_with_ranges())
  before = rows(tab, "Year end")
  tab.type("How Plant earns", "Keeps what’s left")
  expect rows(tab, "Year end")[0]
    .contains("median 6.00% Markup on total costs | Not tested It keeps")
  tab.type("How Brand earns", "Keeps what’s left")
  expect rows(tab, "Year end") == before
}

test "a range's form stays open at a click outside it, and closes at another tab's change" {
  tab = open_year_end(lamps_with_ranges())
  tab.click("Edit the range for Plant")
  click_outside(tab)
  expect tab.is_visible(role(:dialog))
  other = open_tab("/")
  other.click("Edit Plant")
  other.click("Remove company")
  expect toast(other).starts_with("Removed Plant and its 2 costs, 1 expense and range.")
  expect not tab.is_visible(role(:dialog))
}
