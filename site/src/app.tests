import test_tabs { css, open_blank_tab, open_tab, role }
import ./examples { Example }
import ./fixtures { kettles_in_stock, lamps_with_expenses }
import ./pages { click_outside, enter, invoices, open_with, profits, rows, summary }

with test_tabs

test "a first visit opens the e-bikes" {
  // 3,100 bikes sold for 1,490 dollars at 1.10, which is 4,199,090.91 euros. Each cost 732.
  expect summary(open_tab("/"))[2] == "EUR 1,929,890.91"
}

test "the summary takes the profit in stock from the companies' profits" {
  expect summary(open_with(kettles_in_stock()))
    == ["EUR 24,900.00", "EUR 7,300.00", "EUR 17,600.00"]
}

test "a batch of a billion units is shown to the cent" {
  tab = open_with(kettles_in_stock())
  enter(tab, "Units made", "1,000,000,000")
  enter(tab, "In stock at Shop", "123,456,789")
  tab.click("Exchange rates")
  tab.type("Reporting currency", "CNY · Chinese yuan")

  // In euros, the warehouses hold 100 units with 2 of markup, 200 with 7 and the rest with 19.
  // The group earns 44 on each of the 876,542,911 that were sold. A euro is 8 yuan.
  expect summary(tab)
    == ["CNY 327,308,549,400.00", "CNY 18,765,444,728.00", "CNY 308,543,104,672.00"]
}

test "a saved sheet that can't be read gives way to the example" {
  tab = open_blank_tab()
  tab.store(:local, "sheet", `{"product":"Kettle"}`)
  tab.visit("/")
  expect tab.has_text(css("main"), "couldn’t be read")
  expect summary(tab) == summary(open_tab("/", browser: "other"))
  enter(tab, "Units made", "6,000")
  expect tab.value("Units made") == "6,000"
}

// These are the steps under "A first sheet", so change the two together.
test "a sheet is built from nothing, just as README.md says" {
  tab = open_tab("/")
  tab.click("New")
  tab.click("A blank sheet")
  expect (tab.value("Units made"), tab.value("Percent for Factory")) == ("1,000", "5")

  tab.click("Add the first cost")
  tab.type("Name", "Oak")
  tab.type("Price", "40")
  tab.click("Save")

  tab.click("Add a company")
  tab.type("Name", "Showroom")
  tab.click("Save")

  tab.type("How Showroom earns", "Margin on resale")
  enter(tab, "Percent for Showroom", "30")
  enter(tab, "In stock at Showroom", "400")

  expect invoices(tab) == [
    "Factory to Showroom: New product | 1,000 | 42.00 | 42,000.00, Total in EUR | 42,000.00",
    "Showroom to customers: New product | 600 | 60.00 | 36,000.00, Total in EUR | 36,000.00",
  ]
  expect profits(tab, ["Factory", "Showroom"]) == ["EUR 2,000.00", "EUR 10,800.00"]
  expect summary(tab) == ["EUR 12,800.00", "EUR 800.00", "EUR 12,000.00"]
  tab.click("Unsold stock")
  expect rows(tab, "Profit in stock")[0] == "Factory | – | 800.00 | 800.00"
}

test "each form has its own heading and buttons, and closes at Escape" {
  (part, opener, title, buttons) = each(
    ("Cost sheet", "Add a company", "Add a company to the chain", "Cancel, Save"),
    ("Cost sheet", "Add a supplier", "Add a supplier in the group", "Cancel, Save"),
    ("Cost sheet", "Add a cost", "Add a cost", "Cancel, Save"),
    ("Cost sheet", "Add an expense", "Add an operating expense", "Cancel, Save"),
    ("Year end", "Set a range for Shop", "Arm’s length range for Shop", "Cancel, Save"),
    ("Cost sheet", "Edit Plant", "Edit company", "Remove company, Cancel, Save"),
    ("Cost sheet", "Edit Parts", "Edit cost", "Remove cost, Cancel, Save"),
    ("Cost sheet", "Edit Rent of Plant", "Edit expense", "Remove expense, Cancel, Save"),
  )
  tab = open_with(lamps_with_expenses())
  tab.click(part)
  tab.click(opener)
  expect tab.texts(css("dialog h2")) == [title] and tab.name_of(role(:dialog)) == title
  expect tab.texts(css("dialog footer button")).join(", ") == buttons
  tab.press("escape")
  expect not tab.is_visible(role(:dialog))
}

test "no form closes at a click outside it, and each does at Escape, Cancel or another tab's change" {
  set_time_limit(2m)
  tab = open_with(kettles_in_stock())
  other = open_tab("/")
  for i, form in [
    "Add a cost", "Edit Steel", "Add a company", "Add a supplier", "Edit Hub", "Add an expense",
  ] {
    for close in ["escape", "Cancel", "other tab"] {
      tab.click(form)
      tab.type("Name", "Half typed")
      click_outside(tab)
      expect tab.is_visible(role(:dialog)) and tab.value("Name") == "Half typed"
      match close {
        "escape" => tab.press(close)
        "Cancel" => tab.click(close)
        else => enter(other, "Product", "Kettle {i}")
      }

      expect not tab.is_visible(role(:dialog)) and tab.is_disabled("Undo")
    }
  }
}

test "every part fits a phone" {
  tab = open_with(each(Example.bikes, Example.heat_pumps).sheet())
  tab.resize(360, 800)
  for part in [
    "Cost sheet",
    "Invoices",
    "Where the profit lands",
    "Unsold stock",
    "Year end",
    "Exchange rates",
  ] {
    tab.click(part)
    expect not tab.overflows_horizontally(css("html"))
  }
}

test "the summary adds up whatever is clicked or typed" {
  set_time_limit(4m)
  tab = open_with(each(kettles_in_stock(), Example.heat_pumps.sheet()))
  for _ in 0..15 {
    tab.run_random_steps(10)
    [companies, in_stock, group] = summary(tab).map(coins_in) else panic("there are three figures")
    expect companies - in_stock == group
  }
}

fn coins_in(money: Str) -> Int {
  digits = money.cut(' ').1 else ""
  digits.replace("−", "-").replace(",", "").replace(".", "").to_int() else panic("it's an amount")
}

// The profit bars are left out, since the table under them has their figures.
test "every tooltip is on something that the keyboard reaches, or inside one that it does" {
  tab = open_with(kettles_in_stock())
  tab.click(
    each("Cost sheet", "Invoices", "Where the profit lands", "Unsold stock", "Exchange rates")
  )
  reached = `button, [tabindex="0"], [tabindex="0"][data-tip] *`
  expect tab.count(css(".band[data-tip]")) == 18
  expect tab.count(css("[data-tip]:not({reached}, .profit-bars *)")) == 0
}
