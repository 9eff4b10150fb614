import test_tabs { css, role }
import ./fixtures { chairs, kettles }
import ./pages { card, click_outside, enter, open_with, rows, three_profits, toast }

with test_tabs

test "a cost that's opened and saved again is the same" {
  for _, cost in kettles().costs { expect Draft.of(cost).cost() == cost }
}

test "a service that one company supplies to another is added, and marked up by each" {
  tab = open_with(kettles())
  tab.click("Add a cost")
  tab.type("Name", "Testing")
  tab.type("Kind", "Service")
  tab.type("Buyer", "Hub")
  tab.type("Supplier", "Maker")
  tab.type("Price", "8,000")
  tab.type("For how many units", "100")
  tab.click("Save")
  expect rows(tab, "Cost sheet")[5]
    == "Testing | Hub | Maker | CNY for 100 | 10.00 | 1.00 | 10,000.00"
  expect (card(tab, "Maker").last(), card(tab, "Hub").last()) == ("EUR 6,000.00", "EUR 14,200.00")
}

test "the form says what's missing, and keeps what was typed" {
  tab = open_with(kettles())
  tab.click("Add a cost")
  tab.click("Save")
  expect tab.is_visible("Say what the material or service is.")
  tab.type("Name", "Cord")
  enter(tab, "Price", "1,5")
  expect tab.has_text(css("dialog .alert"), "Enter a price")
  tab.type("Price", "1.5")
  enter(tab, "For how many units", "0")
  expect tab.has_text(css("dialog .alert"), "how many units")
  enter(tab, "For how many units", "1")
  expect rows(tab, "Cost sheet")[3]
    == "Cord | Maker | Outside the group | CNY | 0.1875 | – | 187.50"
}

test "a click outside the form keeps what was typed, and Escape drops it" {
  tab = open_with(kettles())
  before = tab.stored(:local, "sheet")
  tab.click("Add a cost")
  tab.type("Name", "Freight")
  click_outside(tab)
  expect tab.is_visible(role(:dialog)) and tab.value("Name") == "Freight"
  tab.press("escape")
  expect not tab.is_visible(role(:dialog)) and tab.stored(:local, "sheet") == before
}

test "a supplier that's picked as the buyer no longer supplies the cost" {
  tab = open_with(kettles())
  tab.click("Edit Steel")
  tab.type("Supplier", "Hub")
  tab.type("Buyer", "Hub")
  tab.click("Save")
  expect rows(tab, "Cost sheet")[2] == "Steel | Hub | Acme | CNY | 38.00 | – | 38,000.00"
}

test "a price that's too large leaves the form open" {
  tab = open_with(kettles())
  tab.click("Edit Steel")
  enter(tab, "Price", "900,000,000,000,000")
  expect toast(tab).contains("too large") and tab.is_visible(role(:dialog))
}

test "a form's message goes when the form is opened again, or the mistake is mended" {
  no_name = "Say what the material or service is."
  tab = open_with(chairs())
  tab.click("Add a cost")
  tab.type("Price", "7")
  tab.click("Save")
  expect tab.texts(css("dialog form .alert")) == [no_name]
  tab.click("Cancel")
  tab.click("Add a cost")
  expect tab.count(css("dialog form .alert")) == 0 and tab.value("Price").is_empty()

  tab.click("Save")
  expect tab.texts(css("dialog form .alert")) == [no_name]
  tab.type("Name", "Gold")
  enter(tab, "Price", "900,000,000,000,000")
  expect tab.is_visible(role(:dialog)) and tab.count(css("dialog form .alert")) == 0
  expect tab.is_visible("That would make a figure too large to work out.")
}

test "a cost is removed" {
  tab = open_with(kettles())
  tab.click("Edit Freight")
  tab.click("Remove cost")
  expect rows(tab, "Cost sheet").last() == "All costs | 60.00 | 2.00 | 60,000.00"
}

test "removing a cost closes its form, and says so" {
  tab = open_with(chairs())
  tab.click("Edit Parts")
  tab.click("Remove cost")
  expect not tab.is_visible(role(:dialog)) and tab.is_visible("Removed Parts.")
  expect three_profits(tab) == ["EUR 0.00", "EUR 72,000.00", "EUR 16,000.00"]
}
