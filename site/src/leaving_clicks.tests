// A click that leaves a field, whose entry may move the control that's being clicked.
import json
import test_tabs { BrowserTab, css, role }
import ./fixtures { chairs, cost, lamps, maker }
import ./money { Price }
import ./pages { open_with, three_profits, toast }
import ./sheet { Sheet }

with test_tabs

// The pointer is let go where it was pressed, wherever the control has gone by then.
fn press(tab: BrowserTab, target: Str) {
  size = tab.bounding_box(target)
  tab.point_at(target, size.width / 2.0, size.height / 2.0)
  tab.pointer_down()
  tab.pointer_up()
}

fn open_large(sheet: Sheet) -> BrowserTab {
  tab = open_with(sheet)
  tab.resize(1400, 1400)
  tab
}

fn chairs_in_pieces() -> Sheet {
  var sheet = chairs()
  sheet.remove_cost(0)
  for (name, euros) in [("Legs", 10), ("Seat", 20), ("Back", 25), ("Arms", 30)] {
    sheet.add_cost(cost(name, maker, Price.units(euros * 10_000), :eur))
  }

  sheet
}

test "a switch goes on after a first royalty, which moves it" {
  tab = open_large(chairs())
  tab.type("Royalty for Shop", "5")
  press(tab, "Pass through Parts")
  expect tab.is_checked("Pass through Parts")
  expect three_profits(tab) == ["EUR 0.00", "EUR 38,000.00", "EUR 6,000.00"]
}

test "a tab or a button works after a first royalty too" {
  (target, due) = each(("Invoices", css(".invoices")), ("Add a cost", role(:dialog)))
  tab = open_large(chairs())
  tab.type("Royalty for Shop", "5")
  press(tab, target)
  expect tab.is_visible(due)
    and three_profits(tab) == ["EUR 5,000.00", "EUR 26,500.00", "EUR 12,000.00"]
}

test "a switch goes on after a price that moves its row, and no other does" {
  tab = open_large(chairs_in_pieces())
  tab.click("A unit")
  tab.type("Price of Legs", "99")
  press(tab, "Pass through Seat")
  expect tab.value("Price of Legs") == "99.00" and three_profits(tab)[0] == "EUR 15,400.00"
  expect ["Legs", "Seat", "Back", "Arms"].filter(it => tab.is_checked("Pass through {it}"))
    == ["Seat"]
}

// One of each kind, and some in the row that moves.
const controls: List<Text> = [
  "Pass through Legs", "Pass through Back", "Edit Seat", "Price of Seat", "The batch", "Year end",
  "Add a supplier", "Add an expense", "Move Brand", "Percent for Shop, by slider", "Export", "Undo",
]

test "a click or a tap that leaves a field does just what it would after Enter" {
  set_time_limit(4m)
  (field, text) = each(("Royalty for Shop", "5"), ("Price of Legs", "99"))
  is_finger = each(false, true)
  tab = open_large(chairs_in_pieces())
  for control in controls {
    [after_enter, at_once] = [true, false].map(is_entered => {
      tab.store(:local, "sheet", json.encode(chairs_in_pieces()))
      tab.reload()
      tab.click("Pass through Arms")
      tab.click("A unit")
      tab.type(field, text)
      if is_entered { tab.press("enter") }
      if is_finger { tab.tap(control) } else { press(tab, control) }
      (tab.stored(:local, "sheet"), tab.screen())
    }) else panic("there are two")

    expect at_once == after_enter
  }
}

test "the click takes the focus, as any other would" {
  control = each("Pass through Seat", "Price of Seat")
  tab = open_large(chairs_in_pieces())
  tab.click("A unit")
  tab.type("Price of Legs", "99")
  press(tab, control)
  expect tab.is_focused(control)
}

test "dragging a card enters what's typed first" {
  tab = open_large(chairs())
  tab.type("Units made", "2000")
  tab.drag("Move Plant", "Move Shop")
  expect tab.texts(css(".stops h3"))[0] == "Brand" and tab.value("Units made") == "2,000"
  tab.click("Undo")
  expect tab.texts(css(".stops h3"))[0] == "Plant" and tab.value("Units made") == "2,000"
}

test "the click doesn't act on another sheet that the entry brings to light" {
  tab = open_large(chairs())
  tab.type("Price of Parts", "60")
  tab.store(:local, "sheet", json.encode(lamps()), is_heard: false)
  press(tab, "Pass through Parts")
  expect toast(tab).starts_with("Another tab has changed the sheet")
  expect tab.stored(:local, "sheet") == json.encode(lamps())
  expect not tab.is_checked("Pass through Parts")
}
