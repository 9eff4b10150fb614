import test_tabs { BrowserTab, open_tab }
import ./fixtures { kettles, kettles_in_stock }
import ./pages { enter, open_with }

with test_tabs

test "a change is undone and redone, by button or by key" {
  tab = open_with(kettles())
  expect tab.is_disabled("Undo") and tab.is_disabled("Redo")
  enter(tab, "In stock at Hub", "10")
  enter(tab, "In stock at Hub", "20")
  tab.click("Undo")
  expect tab.value("In stock at Hub") == "10"
  tab.press("control+z")
  expect tab.value("In stock at Hub") == "0"
  tab.press("control+shift+z")
  tab.click("Redo")
  tab.reload()
  expect tab.value("In stock at Hub") == "20"
}

test "an entry that's refused, or that changes nothing, isn't a step" {
  tab = open_with(kettles())
  enter(tab, "In stock at Hub", "5000")
  enter(tab, "Units made", "1000")
  expect tab.is_disabled("Undo")
}

// Returns the percent at which the slider was let go.
fn drag_slider(tab: BrowserTab, stops: [F64]) -> Text {
  slider = "Percent for Hub, by slider"
  tab.point_at(slider, stops[0], 8.0)
  tab.pointer_down()
  for x in stops { tab.point_at(slider, x, 8.0) }
  tab.pointer_up()
  tab.value("Percent for Hub")
}

test "each drag of a slider is one step" {
  tab = open_with(kettles())
  first = drag_slider(tab, [80.0, 90.0, 100.0])
  second = drag_slider(tab, [40.0, 30.0, 20.0])
  expect first != "20" and second != first
  tab.click("Undo")
  expect tab.value("Percent for Hub") == first
  tab.click("Undo")
  expect tab.value("Percent for Hub") == "20" and tab.is_disabled("Undo")
}

test "a change is made to the newest sheet, once this tab has shown it" {
  tab = open_with(kettles())
  tab.store(:local, "sheet", json.encode(kettles_in_stock()), is_heard: false)
  enter(tab, "In stock at Hub", "10")
  expect (tab.value("In stock at Hub"), tab.value("In stock at Shop")) == ("200", "300")
  enter(tab, "In stock at Hub", "10")
  expect (tab.value("In stock at Hub"), tab.value("In stock at Shop")) == ("10", "300")
}

test "Undo doesn't erase what another tab did while this one was asleep" {
  tab = open_with(kettles())
  enter(tab, "In stock at Hub", "10")
  tab.store(:local, "sheet", json.encode(kettles_in_stock()), is_heard: false)
  tab.click("Undo")
  tab.reload()
  expect tab.value("In stock at Shop") == "300"
}

test "two tabs share the sheet, and neither undoes the other's work" {
  first = open_with(kettles())
  second = open_tab("/")
  enter(first, "In stock at Hub", "600")
  enter(second, "In stock at Shop", "500")
  expect second.value("In stock at Shop") == "0"
  enter(second, "In stock at Shop", "400")
  expect (first.value("In stock at Hub"), first.value("In stock at Shop")) == ("600", "400")
  expect first.is_disabled("Undo")
}

test "the sheet can still be worked on when the browser can't save it" {
  tab = open_with(kettles())
  tab.set_storage_full(true)
  enter(tab, "In stock at Hub", "10")
  enter(tab, "In stock at Shop", "20")
  expect (tab.value("In stock at Hub"), tab.value("In stock at Shop")) == ("10", "20")
}
