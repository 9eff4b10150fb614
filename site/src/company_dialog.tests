import json
import test_tabs { css, open_tab, role }
import ./examples { Example }
import ./fixtures { chairs_with_lab, chairs_with_royalties, kettles, pumps, valves }
import ./pages { card, enter, open_with, profits, summary, three_profits, three_royalties, toast }
import ./sheet { Sheet }

with test_tabs

test "a company joins the end of the chain, and sells to the customers" {
  tab = open_with(kettles())
  tab.click("Add a company")
  tab.type("Name", " Kiosk ")
  tab.type("Invoices in", "GBP · Pound sterling")
  tab.click("Save")
  expect tab.texts(css(".stops h3")) == ["Maker", "Hub", "Shop", "Kiosk"]
  expect card(tab, "Kiosk") == ["1,000", "1,000", "EUR 5,000.00"]
  expect tab.is_visible("GBP 92.00")
}

test "a supplier stays off the chain, and has a policy of its own" {
  tab = open_with(kettles())
  tab.click("Add a supplier")
  enter(tab, "Name", "Studio")
  expect tab.texts(css(".suppliers h3")) == ["Lab", "Studio"]
  tab.type("How Lab earns", "Margin on resale")
  expect card(tab, "Lab") == ["EUR 2,500.00"]
}

test "a company needs a name of its own" {
  tab = open_with(kettles())
  tab.click("Edit Hub")
  enter(tab, "Name", " ")
  expect tab.is_visible("Give the company a name.")
  enter(tab, "Name", "shop")
  expect tab.is_visible("Another company has that name.")
  enter(tab, "Name", "HUB")
  expect tab.texts(css(".stops h3")) == ["Maker", "HUB", "Shop"]
}

test "a form that's left half filled changes nothing" {
  tab = open_with(kettles())
  tab.click("Edit Hub")
  tab.type("Name", "Depot")
  tab.press("escape")
  tab.click("Edit Hub")
  expect tab.value("Name") == "Hub"
}

test "a company is removed with its costs, and undo brings it back" {
  tab = open_with(kettles())
  tab.click("Edit Hub")
  tab.click("Remove company")
  expect toast(tab).starts_with("Removed Hub and its 2 costs.") and not toast(tab).contains("went")
  expect tab.texts(css(".total b")) == ["59.00", "81.33", "81.33"]
  tab.click("Undo")
  expect summary(tab)[2] == "EUR 44,000.00"
}

test "a removed company's stock stays unsold, and one undo brings it back" {
  tab = open_with(pumps())
  tab.click("Edit Hub")
  tab.click("Remove company")
  expect card(tab, "Customers")[0] == "400"
  expect (tab.value("In stock at Plant"), tab.value("In stock at Shop")) == ("400", "200")
  expect (card(tab, "Plant").last(), card(tab, "Shop").last()) == ("EUR 18,000.00", "EUR 8,000.00")
  expect summary(tab) == ["EUR 26,000.00", "EUR 6,000.00", "EUR 20,000.00"]
  expect toast(tab).starts_with("Removed Hub. Its 300 units went to the warehouse of Plant.")

  tab.click("Undo")
  expect json.decode<Sheet>(tab.stored(:local, "sheet") else "") == pumps()
}

test "the maker's stock goes to the next warehouse, and the last company's to the one before" {
  (name, moved, other, stock) =
    each(("Plant", 100, "Shop", ("400", "200")), ("Shop", 200, "Plant", ("500", "100")))
  tab = open_with(pumps())
  tab.click("Edit {name}")
  tab.click("Remove company")
  expect (tab.value("In stock at Hub"), tab.value("In stock at {other}")) == stock
  expect toast(tab).contains("Its {moved} units went to the warehouse of Hub.")
}

test "what a removed supplier passed through is still passed through" {
  tab = open_with(valves())
  expect profits(tab, ["Plant", "Shop", "Lab"]) == ["EUR 5,000.00", "EUR 13,750.00", "EUR 0.00"]
  tab.click("Edit Lab")
  tab.click("Remove company")
  expect profits(tab, ["Plant", "Shop"]) == ["EUR 5,000.00", "EUR 13,750.00"]
  expect tab.is_checked("Pass through Testing")
}

test "the company that keeps what's left still does after another is removed" {
  tab = open_with(valves())
  tab.type("How Plant earns", "Keeps what’s left")
  enter(tab, "Customers’ price", "100")
  expect profits(tab, ["Plant", "Shop"]) == ["EUR 22,000.00", "EUR 18,000.00"]
  tab.click("Edit Lab")
  tab.click("Remove company")
  expect profits(tab, ["Plant", "Shop"]) == ["EUR 22,000.00", "EUR 18,000.00"]
}

test "a company is removed with its royalty" {
  tab = open_with(chairs_with_royalties())
  tab.click("Edit Plant")
  tab.click("Remove company")
  expect toast(tab).starts_with("Removed Plant and its 1 cost and royalty.")
  expect profits(tab, ["Brand", "Shop"]) == ["EUR 76,000.00", "EUR 12,000.00"]
}

test "removing a supplier leaves the chain, its royalties and its stock as they were" {
  tab = open_with(chairs_with_lab())
  expect three_profits(tab) == ["EUR 4,290.00", "EUR 22,760.00", "EUR 12,000.00"]
  expect profits(tab, ["Lab"]) == ["EUR 1,000.00"] and summary(tab)[2] == "EUR 36,800.00"

  tab.click("Edit Lab")
  tab.click("Remove company")
  expect tab.is_visible("Removed Lab.")
  expect tab.texts(css(".stops h3")) == ["Plant", "Brand", "Shop"]
  expect three_royalties(tab) == ["2", "0", "5"]
  expect ["Plant", "Brand", "Shop"].map(it => tab.value("In stock at {it}")) == ["0", "100", "100"]
  expect three_profits(tab) == ["EUR 4,212.00", "EUR 23,728.00", "EUR 12,000.00"]
  expect summary(tab)[2] == "EUR 36,800.00"
}

test "the only company on the chain can't be removed, and its form stays open" {
  tab = open_with(Example.blank.sheet())
  tab.click("Edit Factory")
  tab.click("Remove company")
  expect toast(tab).starts_with("The chain needs at least one company.")
  expect tab.is_visible(role(:dialog)) and tab.value("Name") == "Factory"
}

test "the form closes if another tab changes the sheet" {
  tab = open_with(kettles())
  tab.click("Edit Hub")
  expect tab.is_visible(role(:dialog))
  other = open_tab("/")
  other.click("Edit Hub")
  other.click("Remove company")
  expect not tab.is_visible(role(:dialog))
}
