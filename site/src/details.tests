import test_tabs { css }
import ./fixtures { cost, kettles_in_stock, maker }
import ./pages { open_with, rows }

test "a printout has every part, whichever tab is open" with test_tabs {
  tab = open_with(kettles_in_stock())
  expect rows(tab, "Warehouses").is_empty()
  tab.set_printing(true)
  expect tab.texts(css(".part-title")) == Part.all.map(part => "{part.label}")
  expect rows(tab, "Warehouses").size == 4
  tab.set_printing(false)
  expect tab.is_visible("Invoices") and rows(tab, "Warehouses").is_empty()
}

test "a printout has every digit of a price in rupiah" with test_tabs {
  var sheet = kettles_in_stock()
  sheet.add_cost(cost("Mold", maker, 12_500_000, :idr))
  tab = open_with(sheet)
  tab.set_printing(true)
  expect not tab.overflows_horizontally("Price of Mold")
}
