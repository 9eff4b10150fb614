import test_tabs { BrowserTab, css }
import ./examples { Example }
import ./fixtures { cost, kettles_in_stock, maker }
import ./pages { open_with, paper_width, printed, rows }
import ./sheet { Sheet }

with test_tabs

test "a printout has every part, whichever tab is open" {
  tab = open_with(kettles_in_stock())
  expect rows(tab, "Warehouses").is_empty()
  tab.set_printing(true)
  expect tab.texts(css(".part-title")) == Part.all.map(part => "{part.label}")
  expect rows(tab, "Warehouses").size == 4
  tab.set_printing(false)
  expect tab.is_visible("Invoices") and rows(tab, "Warehouses").is_empty()
}

test "a printout has every digit of a price in rupiah" {
  var sheet = kettles_in_stock()
  sheet.add_cost(cost("Mold", maker, 12_500_000, :idr))
  tab = open_with(sheet)
  tab.set_printing(true)
  expect not tab.overflows_horizontally("Price of Mold")
}

// In rupiah, this many pumps have sales of trillions.
fn heat_pumps_in_rupiah() -> Sheet {
  var sheet = Example.heat_pumps.sheet()
  sheet.reporting = :idr
  sheet.set_made(100_000)
  sheet
}

fn expect_nothing_cut_off(tab: BrowserTab) {
  expect tab.bounding_boxes(css("table")).all(box => box.x + box.width <= F64(paper_width))
  expect not tab.overflows_horizontally(css(".data-table, .royalty"))
}

test "a printout has the expenses, the year's end and the adjustments, with nothing cut off" {
  tab = printed(heat_pumps_in_rupiah())
  expect ["Operating expenses", "Year end", "Lines of invoice 6"].map(it => rows(tab, it).size)
    == [6, 5, 2]
  expect_nothing_cut_off(tab)
}

test "a printout has the royalties too, with nothing cut off" {
  var sheet = heat_pumps_in_rupiah()
  for stop in copy sheet.chain { sheet.set_royalty(stop.company, 12.25) }
  tab = printed(sheet)
  expect tab.value("Royalty for Brno Works") == "12.25" and tab.count(css(".royalty .note")) == 3
  expect [5, 6].all(number => rows(tab, "Lines of invoice {number}")[0].starts_with("Royalty | "))
  expect tab.texts(css(`[aria-label="Company results"] th`))[4] == "Royalties"
  expect_nothing_cut_off(tab)
}
