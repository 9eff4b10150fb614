import test_tabs { css }
import ./fixtures { kettles, kettles_in_stock }
import ./pages { enter, open_with, rows }

with test_tabs

test "entering each warehouse's units sums up the profit that isn't yet earned" {
  tab = open_with(kettles())
  tab.click("Unsold stock")
  expect tab.has_text(css(".verdict"), "Every warehouse is empty")
  for (name, units) in [("Maker", "100"), ("Hub", "200"), ("Shop", "300")] {
    enter(tab, "Units in the warehouse of {name}", units)
  }

  expect tab.has_text(
    css(".verdict"),
    "In 600 unsold units there’s EUR 7,300.00 of internal profit",
  )
  expect rows(tab, "Warehouses") == [
    "Maker | 5,400.00 | 5,200.00 | 200.00",
    "Hub | 14,000.00 | 12,600.00 | 1,400.00",
    "Shop | 25,500.00 | 19,800.00 | 5,700.00",
    "All warehouses | 600 | 44,900.00 | 37,600.00 | 7,300.00",
  ]
  expect rows(tab, "Profit in stock") == [
    "Maker | – | 1,000.00 | 1,500.00 | 2,500.00",
    "Hub | – | – | 3,600.00 | 3,600.00",
    "Lab | 200.00 | 400.00 | 600.00 | 1,200.00",
    "All companies | 200.00 | 1,400.00 | 5,700.00 | 7,300.00",
  ]
}

test "the warehouses' strips are drawn to one scale" {
  tab = open_with(kettles_in_stock())
  tab.click("Unsold stock")
  width = tab.bounding_box(css("tr:first-child .strip")).width
  pieces = tab.bounding_boxes(css("tr:nth-child(2) .piece"))
  expect pieces.map(box => (box.width / width * 255.0).round()) == [106.0, 20.0, 4.0, 10.0]
}

test "stock that was sold at a loss is added back" {
  tab = open_with(kettles())
  tab.type("How Hub earns", "Keeps what’s left")
  enter(tab, "Customers’ price", "102.50")
  tab.click("Unsold stock")

  // Hub's loss of 9 outweighs the others' 7.
  enter(tab, "Units in the warehouse of Shop", "1")
  expect tab.has_text(css(".verdict"), "In 1 unsold unit there’s an internal loss of EUR 2.00")
}

test "an entry goes to its own warehouse after the table is sorted" {
  tab = open_with(kettles_in_stock())
  tab.click("Unsold stock")
  tab.click("Warehouse")
  enter(tab, "Units in the warehouse of Hub", "50")
  expect rows(tab, "Warehouses")[0] == "Hub | 3,500.00 | 3,150.00 | 350.00"
}
