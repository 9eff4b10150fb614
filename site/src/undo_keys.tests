// Ctrl+Z and Ctrl+Shift+Z, which the browser has its own use for in a field.
import test_tabs { BrowserTab }
import ./fixtures { chairs }
import ./pages { click_empty, enter, open_with, the_three }

with test_tabs

// Shop's royalty, the price of the parts, and what the three earn.
fn state(tab: BrowserTab) -> List<Text> {
  [tab.value("Royalty for Shop"), tab.value("Price of Parts")].list() + the_three(tab)
}

const with_neither: List<Text> = ["0", "50.00", "5,000.00", "22,500.00", "16,000.00"]
const with_royalty: List<Text> = ["5", "50.00", "5,000.00", "26,500.00", "12,000.00"]
const with_both: List<Text> = ["5", "60.00", "6,000.00", "16,600.00", "12,000.00"]

test "Ctrl+Z undoes two entries in turn, and Ctrl+Shift+Z brings them back" {
  (leave, is_clicking) = (each("enter", "tab"), each(false, true))
  tab = open_with(chairs())
  for (field, text) in [("Royalty for Shop", "5"), ("Price of Parts", "60")] {
    tab.type(field, text)
    tab.press(leave)
  }

  expect state(tab) == with_both
  for (key, due) in [
    ("control+z", with_royalty),
    ("control+z", with_neither),
    ("control+shift+z", with_royalty),
    ("control+shift+z", with_both),
  ] {
    tab.press(key)
    expect state(tab) == due
    if is_clicking { click_empty(tab) }
    expect state(tab) == due
  }
}

test "Ctrl+Z takes back typing first, and then the last entry" {
  tab = open_with(chairs())
  enter(tab, "Royalty for Shop", "5")
  tab.type("Price of Parts", "60")
  tab.press("control+z")
  expect state(tab) == with_royalty
  tab.press("control+z")
  expect state(tab) == with_neither
  click_empty(tab)
  expect state(tab) == with_neither
}
