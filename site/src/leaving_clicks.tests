// A click that leaves a field, whose entry may move the control that's being clicked.
import test_tabs { BrowserTab, css, role }
import ./fixtures { chairs, cost, maker }
import ./money { Price }
import ./pages { open_with, the_three }
import ./sheet { Sheet }

with test_tabs

// The pointer is let go where it was pressed, wherever the control has gone by then.
fn press(tab: BrowserTab, target: Str) {
  size = tab.bounding_box(target)
  tab.point_at(target, size.width / 2.0, size.height / 2.0)
  tab.pointer_down()
  tab.pointer_up()
}

fn open_large(sheet: Sheet) -> BrowserTab {
  tab = open_with(sheet)
  tab.resize(1400, 1400)
  tab
}

fn chairs_in_pieces() -> Sheet {
  var sheet = chairs()
  sheet.remove_cost(0)
  for (name, euros) in [("Legs", 10), ("Seat", 20), ("Back", 25), ("Arms", 30)] {
    sheet.add_cost(cost(name, maker, Price.units(euros * 10_000), :eur))
  }

  sheet
}

test "a switch goes on after a first royalty, which moves it" {
  tab = open_large(chairs())
  tab.type("Royalty for Shop", "5")
  press(tab, "Pass through Parts")
  expect tab.is_checked("Pass through Parts")
  expect the_three(tab) == ["0.00", "38,000.00", "6,000.00"]
}

test "a tab or a button works after a first royalty too" {
  (target, due) = each(("Invoices", css(".invoices")), ("Add a cost", role(:dialog)))
  tab = open_large(chairs())
  tab.type("Royalty for Shop", "5")
  press(tab, target)
  expect tab.is_visible(due) and the_three(tab) == ["5,000.00", "26,500.00", "12,000.00"]
}

test "a switch goes on after a price that moves its row, and no other does" {
  tab = open_large(chairs_in_pieces())
  tab.click("A unit")
  tab.type("Price of Legs", "99")
  press(tab, "Pass through Seat")
  expect tab.value("Price of Legs") == "99.00" and the_three(tab)[0] == "15,400.00"
  expect ["Legs", "Seat", "Back", "Arms"].filter(it => tab.is_checked("Pass through {it}"))
    == ["Seat"]
}
