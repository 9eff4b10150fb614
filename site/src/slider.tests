// A finger on a touch screen, which may be scrolling and not mean the control that it lands on.
import test_tabs { BrowserTab, css }
import ./fixtures { chairs }
import ./pages { enter, entries, fields, open_on_phone }

with test_tabs

const slider = "Percent for Plant, by slider"

// Puts a finger on the middle of the target, and moves it to each of these offsets on the screen.
fn swipe(tab: BrowserTab, target: Str, path: [(F64, F64)]) {
  size = tab.bounding_box(target)
  tab.finger_down(target, size.width / 2.0, size.height / 2.0)
  start = tab.bounding_box(target)
  for (right, down) in path {
    now = tab.bounding_box(target)
    (x, y) = (start.x + start.width / 2.0 + right, start.y + start.height / 2.0 + down)
    tab.finger_move(target, x - now.x, y - now.y)
  }

  tab.finger_up()
}

fn page_top(tab: BrowserTab) -> F64 { tab.bounding_box(css("main")).y }

test "a swipe up from a slider only scrolls" {
  tab = open_on_phone(chairs())
  top = page_top(tab)
  swipe(tab, slider, [(0.0, -200.0)])
  expect page_top(tab) < top - 100.0
  expect (tab.value("Percent for Plant"), tab.value(slider)) == ("10", "1000")
  expect tab.is_disabled("Undo")
  tab.reload()
  expect tab.value("Percent for Plant") == "10"
}

test "a finger's drag along a slider sets the percent, as one step" {
  tab = open_on_phone(chairs())
  swipe(tab, slider, [(40.0, 0.0), (200.0, 30.0)])
  expect tab.value("Percent for Plant") == "60"
  tab.click("Undo")
  expect tab.value("Percent for Plant") == "10" and tab.is_disabled("Undo")
}

test "a tap on a slider sets the percent, as one step, after a swipe too" {
  tab = open_on_phone(chairs())
  if each(false, true) { swipe(tab, slider, [(0.0, -100.0)]) }
  tab.tap(slider)
  expect tab.value("Percent for Plant") == "30"
  tab.click("Undo")
  expect tab.value("Percent for Plant") == "10" and tab.is_disabled("Undo")
}

// Straight, slanted, with a wobble first, and turning sideways once the page is moving.
const scrolls: List<List<(F64, F64)>> = [
  [(0.0, 120.0)],
  [(-30.0, 33.0), (-30.0, 120.0)],
  [(9.0, 0.0), (9.0, 120.0)],
  [(0.0, 30.0), (60.0, 30.0)],
]

test "a swipe that scrolls leaves the sheet, Undo and Redo alone, whichever control it starts on" {
  set_time_limit(3m)
  path = each(scrolls)
  tab = open_on_phone(chairs())
  var sheets = [entries(tab)].list()
  for stock in ["1", "2"] {
    enter(tab, "In stock at Plant", stock)
    sheets.push(entries(tab))
  }

  tab.click("Undo")
  controls = fields(tab).map(((label, _)) => label).filter(label => label != "Product")
  for control in controls + ["Pass through Parts", "Edit Shop"] {
    tab.scroll_by(css("main"), 0.0, 2000.0)
    tab.hover(control)
    top = page_top(tab)
    swipe(tab, control, path)
    expect page_top(tab) > top and entries(tab) == sheets[1]
  }

  for (step, due) in [("Redo", 2), ("Undo", 1), ("Undo", 0)] {
    tab.click(step)
    expect entries(tab) == sheets[due]
  }

  expect tab.is_disabled("Undo")
}

test "a swipe that scrolls doesn't enter what's being typed" {
  tab = open_on_phone(chairs())
  tab.type("Royalty for Plant", "5")
  swipe(tab, slider, [(0.0, -200.0)])
  expect tab.value("Royalty for Plant") == "5" and tab.is_disabled("Undo")
}

test "a finger's drag comes after what's being typed, and isn't then overwritten by it" {
  tab = open_on_phone(chairs())
  tab.type("Percent for Plant", "25")
  swipe(tab, slider, [(40.0, 0.0), (200.0, 0.0)])
  tab.press("enter")
  expect tab.value("Percent for Plant") == "60"
  tab.click("Undo")
  expect tab.value("Percent for Plant") == "25"
}

test "a touch that's interrupted sets nothing, and the thumb doesn't move meanwhile" {
  tab = open_on_phone(chairs())
  tab.finger_down(slider, 150.0, 8.0)
  expect tab.value(slider) == "1000"
  tab.cancel_touch()
  expect tab.value("Percent for Plant") == "10" and tab.is_disabled("Undo")
}
