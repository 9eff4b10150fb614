import test_tabs { css }
import ./fixtures { kettles_in_stock }
import ./pages { open_with, rows }

test "a printout has every part, whichever tab is open" with test_tabs {
  tab = open_with(kettles_in_stock())
  expect rows(tab, "Warehouses").is_empty()
  tab.set_printing(true)
  expect tab.texts(css(".part-title")) == Part.all.map(part => "{part.label}")
  expect rows(tab, "Warehouses").size == 4
  tab.set_printing(false)
  expect tab.is_visible("Invoices") and rows(tab, "Warehouses").is_empty()
}
