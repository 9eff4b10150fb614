// A finger on a touch screen, which may be scrolling and not mean the control that it lands on.
import test_tabs { BrowserTab, css }
import ./fixtures { chairs }
import ./pages { open_on_phone }

with test_tabs

const slider = "Percent for Plant, by slider"

// Puts a finger on the middle of the target, and moves it to each of these offsets on the screen.
fn swipe(tab: BrowserTab, target: Str, path: [(F64, F64)]) {
  size = tab.bounding_box(target)
  tab.finger_down(target, size.width / 2.0, size.height / 2.0)
  start = tab.bounding_box(target)
  for (right, down) in path {
    now = tab.bounding_box(target)
    (x, y) = (start.x + start.width / 2.0 + right, start.y + start.height / 2.0 + down)
    tab.finger_move(target, x - now.x, y - now.y)
  }

  tab.finger_up()
}

fn page_top(tab: BrowserTab) -> F64 { tab.bounding_box(css("main")).y }

test "a swipe up from a slider only scrolls" {
  tab = open_on_phone(chairs())
  top = page_top(tab)
  swipe(tab, slider, [(0.0, -200.0)])
  expect page_top(tab) < top - 100.0
  expect (tab.value("Percent for Plant"), tab.value(slider)) == ("10", "1000")
  expect tab.is_disabled("Undo")
  tab.reload()
  expect tab.value("Percent for Plant") == "10"
}

test "a finger's drag along a slider sets the percent, as one step" {
  tab = open_on_phone(chairs())
  swipe(tab, slider, [(40.0, 0.0), (200.0, 30.0)])
  expect tab.value("Percent for Plant") == "60"
  tab.click("Undo")
  expect tab.value("Percent for Plant") == "10" and tab.is_disabled("Undo")
}

test "a tap on a slider sets the percent, as one step, after a swipe too" {
  tab = open_on_phone(chairs())
  if each(false, true) { swipe(tab, slider, [(0.0, -100.0)]) }
  tab.tap(slider)
  expect tab.value("Percent for Plant") == "30"
  tab.click("Undo")
  expect tab.value("Percent for Plant") == "10" and tab.is_disabled("Undo")
}
