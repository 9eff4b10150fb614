import test_tabs { css }
import ./examples { Example }
import ./fixtures { cost, kettles_in_stock, maker }
import ./pages { open_with, rows }

test "a printout has every part, whichever tab is open" with test_tabs {
  tab = open_with(kettles_in_stock())
  expect rows(tab, "Warehouses").is_empty()
  tab.set_printing(true)
  expect tab.texts(css(".part-title")) == Part.all.map(part => "{part.label}")
  expect rows(tab, "Warehouses").size == 4
  tab.set_printing(false)
  expect tab.is_visible("Invoices") and rows(tab, "Warehouses").is_empty()
}

test "a printout has every digit of a price in rupiah" with test_tabs {
  var sheet = kettles_in_stock()
  sheet.add_cost(cost("Mold", maker, 12_500_000, :idr))
  tab = open_with(sheet)
  tab.set_printing(true)
  expect not tab.overflows_horizontally("Price of Mold")
}

test "a printout has the expenses, the year's end and the adjustments, with nothing cut off"
    with test_tabs {
  var sheet = Example.heat_pumps.sheet()

  // In rupiah, this many pumps have sales of trillions.
  sheet.reporting = :idr
  sheet.set_made(100_000)
  tab = open_with(sheet)
  tab.resize(1030, 800)
  tab.set_printing(true)
  expect ["Operating expenses", "Year end", "Lines of invoice 6"].map(it => rows(tab, it).size)
    == [6, 5, 2]
  expect tab.bounding_boxes(css("table")).all(box => box.x + box.width <= 1030.0)
}

test "a printout has the royalties too, with nothing cut off" with test_tabs {
  var sheet = Example.heat_pumps.sheet()
  sheet.reporting = :idr
  sheet.set_made(100_000)
  for stop in copy sheet.chain { sheet.set_royalty(stop.company, 12.25) }
  tab = open_with(sheet)
  tab.resize(1030, 800)
  tab.set_printing(true)
  expect tab.value("Royalty for Brno Works") == "12.25" and tab.count(css(".royalty .note")) == 3
  expect [5, 6].all(number => rows(tab, "Lines of invoice {number}")[0].starts_with("Royalty | "))
  expect tab.texts(css(`[aria-label="Company results"] th`))[4] == "Royalties"
  expect tab.bounding_boxes(css("table")).all(box => box.x + box.width <= 1030.0)
  expect not tab.overflows_horizontally(css(".data-table, .royalty"))
}
