// Ctrl+Z and Ctrl+Shift+Z, which the browser has its own use for in a field.
import random
import test_tabs { BrowserTab, css }
import ./fixtures { chairs }
import ./pages {
  click_empty, enter, entries, open_with, parts_with_fields, text_fields, three_profits,
}

with test_tabs

// Shop's royalty, the price of the parts, and what the three earn.
fn state(tab: BrowserTab) -> List<Text> {
  [tab.value("Royalty for Shop"), tab.value("Price of Parts")].list() + three_profits(tab)
}

const with_neither: List<Text> = ["0", "50.00", "EUR 5,000.00", "EUR 22,500.00", "EUR 16,000.00"]
const with_royalty: List<Text> = ["5", "50.00", "EUR 5,000.00", "EUR 26,500.00", "EUR 12,000.00"]
const with_both: List<Text> = ["5", "60.00", "EUR 6,000.00", "EUR 16,600.00", "EUR 12,000.00"]

test "Ctrl+Z undoes two entries in turn, and Ctrl+Shift+Z brings them back" {
  (leave, is_clicking) = (each("enter", "tab"), each(false, true))
  tab = open_with(chairs())
  for (field, text) in [("Royalty for Shop", "5"), ("Price of Parts", "60")] {
    tab.type(field, text)
    tab.press(leave)
  }

  expect state(tab) == with_both
  for (key, due) in [
    ("control+z", with_royalty),
    ("control+z", with_neither),
    ("control+shift+z", with_royalty),
    ("control+shift+z", with_both),
  ] {
    tab.press(key)
    expect state(tab) == due
    if is_clicking { click_empty(tab) }
    expect state(tab) == due
  }
}

test "Ctrl+Z takes back typing first, and then the last entry" {
  tab = open_with(chairs())
  enter(tab, "Royalty for Shop", "5")
  tab.type("Price of Parts", "60")
  tab.press("control+z")
  expect state(tab) == with_royalty
  tab.press("control+z")
  expect state(tab) == with_neither
  click_empty(tab)
  expect state(tab) == with_neither
}

test "the keys undo and redo wherever the focus is" {
  set_time_limit(2m)
  tab = open_with(chairs())
  tab.click(each(parts_with_fields))
  before = entries(tab)
  enter(tab, "Percent for Plant", "12")
  after = entries(tab)

  tab.focus("New")
  for _ in 0..tab.count(css(`button:enabled, input, select, [tabindex="0"]`)) {
    tab.press("control+z")
    expect entries(tab) == before
    tab.press("control+shift+z")
    expect entries(tab) == after
    tab.press("tab")
  }
}

type Step = enter | enter_by_tab | take_back | undo | redo | focus | leave | undo_in_form

// The model is a list of the sheets that were entered, and a place in it.
test "whatever is typed, undone and redone, the page has just the sheet that Undo and Redo lead to" {
  set_time_limit(3m)
  seed = each(0..6)
  var rng = random.new(u64(seed))
  tab = open_with(chairs())
  tab.click(parts_with_fields[seed % parts_with_fields.size])
  click_empty(tab)
  labels = text_fields(tab)
  var history = [entries(tab)].list(), at = 0

  for number in 31..61 {
    field = labels[rng.below(labels.size)]
    match Step.all[rng.below(Step.all.size)] {
      :enter => enter(tab, field, "{number}")
      :enter_by_tab => {
        tab.type(field, "{number}")
        tab.press("tab")
      }
      :take_back => {
        tab.type(field, "{number}")
        tab.press("control+shift+z")
        expect tab.value(field) == "{number}" and entries(tab).0 == history[at].0
        tab.press("control+z")
        expect entries(tab) == history[at]
      }
      :undo => {
        tab.press("control+z")
        at = max(at - 1, 0)
        expect entries(tab) == history[at]
      }
      :redo => {
        tab.press("control+shift+z")
        at = min(at + 1, history.size - 1)
        expect entries(tab) == history[at]
      }
      :focus => {
        tab.focus(field)
        expect entries(tab) == history[at]
      }
      :leave => {
        click_empty(tab)
        expect entries(tab) == history[at]
      }
      :undo_in_form => {
        tab.click("Edit Plant")
        tab.type("Name", "Works")
        for _ in 0..4 { tab.press("control+z") }
        expect tab.value("Name") == "Plant"
        tab.press("escape")
        expect entries(tab) == history[at]
      }
    }

    if entries(tab) != history[at] {
      history = history[..=at].list() + [entries(tab)]
      at += 1
    }
  }
}
