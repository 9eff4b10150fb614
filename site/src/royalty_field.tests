// Royalties, as they're entered on the cards and follow changes to the sheet.
import json
import test_tabs { BrowserTab, css }
import ./fixtures { chairs, chairs_with_royalties, maker, range, shop }
import ./pages {
  adjustment, enter, invoices, open_with, rows, royalty, stock_rows, summary, three_profits,
  three_royalties, toast,
}
import ./sheet { Expense, Sheet }

with test_tabs

const usual_totals: List<Text> = ["EUR 43,500.00", "EUR 3,500.00", "EUR 40,000.00"]

fn notes(tab: BrowserTab) -> List<Text> { tab.texts(css(".royalty .note")) }

fn expect_both_paid(tab: BrowserTab) {
  expect invoices(tab)[3..]
    == [royalty("Brand to Plant", "CHF", "1,045.00"), royalty("Brand to Shop", "CHF", "3,800.00")]
  expect three_profits(tab) == ["EUR 3,900.00", "EUR 27,600.00", "EUR 12,000.00"]
  expect summary(tab) == usual_totals
  expect three_royalties(tab) == ["2", "0", "5"]
  expect notes(tab) == ["It pays EUR 1,100.00", "It pays EUR 4,000.00"]
}

test "a royalty moves two profits and nothing else, and one Undo takes it away" {
  tab = open_with(chairs())
  (held, sent) = (stock_rows(tab), invoices(tab))
  expect tab.count(css(".caveat")) == 0
  enter(tab, "Royalty for Shop", "5")
  expect stock_rows(tab) == held
  expect invoices(tab) == sent + [royalty("Brand to Shop", "CHF", "3,800.00")]
  expect tab.has_text(css(`[aria-label="Invoice 4"]`), "Both companies book EUR 4,000.00.")
  expect three_profits(tab) == ["EUR 5,000.00", "EUR 26,500.00", "EUR 12,000.00"]
  expect summary(tab) == usual_totals and tab.count(css(".warning-note")) == 0
  expect tab.texts(css(".caveat")) == ["Before royalties", "Before royalties"]

  tab.click("Undo")
  expect three_profits(tab) == ["EUR 5,000.00", "EUR 22,500.00", "EUR 16,000.00"]
  expect invoices(tab) == sent
    and three_royalties(tab) == ["0", "0", "0"]
    and tab.is_disabled("Undo")
}

test "the royalties' invoices are in the chain's order, and a reload keeps them" {
  tab = open_with(chairs())
  enter(tab, "Royalty for Shop", "5")
  enter(tab, "Royalty for Plant", "2")
  expect_both_paid(tab)
  tab.reload()
  expect_both_paid(tab)
}

test "the year's end tests the profit after royalties, and booking reaches the median" {
  var sheet = chairs_with_royalties()
  sheet.add_expense(maker, Expense { name: "Rent", currency: :eur, coins: 3000_00 })
  sheet.add_expense(shop, Expense { name: "Sales staff", currency: :usd, coins: 12_500_00 })
  sheet.set_range(maker, range(:total_costs, 4, 6, 8))
  sheet.set_range(shop, range(:operating_margin, 2, 3, 4))
  tab = open_with(sheet)
  tab.click("Year end")
  expect rows(tab, "Year end")[..3] == [
    "Plant | 54,100.00 | 900.00 | 1.66% | 4.00% to 8.00%, median 6.00% Markup on total costs | Below | 2,346.00 | 3,246.00",
    "Brand | – | 27,600.00 | – | Set a range | Not tested It keeps what’s left | −2,346.00 | 25,254.00",
    "Shop | 80,000.00 | 2,000.00 | 2.50% | 2.00% to 4.00%, median 3.00% Operating margin | Within | – | 2,000.00",
  ]

  tab.click("Book the adjustments")
  expect invoices(tab)[5..] == [adjustment("Plant to Brand", "EUR", "2,346.00")]
  expect three_profits(tab) == ["EUR 3,246.00", "EUR 25,254.00", "EUR 2,000.00"]
  expect summary(tab) == ["EUR 30,500.00", "EUR 3,500.00", "EUR 27,000.00"]
}

test "a company that has sold nothing gets no invoice for its royalty" {
  tab = open_with(chairs_with_royalties())
  expect_both_paid(tab)
  enter(tab, "In stock at Shop", "900")
  expect invoices(tab)[3..] == [royalty("Brand to Plant", "CHF", "1,045.00")]
  expect three_profits(tab) == ["EUR 3,900.00", "EUR 23,600.00", "EUR 0.00"]
  expect summary(tab) == ["EUR 27,500.00", "EUR 27,500.00", "EUR 0.00"]
  expect notes(tab)[1] == "Not paid, since it comes to less than a coin"
}

test "royalties go to whichever company keeps what's left, and each keeps its percent" {
  tab = open_with(chairs_with_royalties())
  expect_both_paid(tab)
  tab.type("How Brand earns", "Markup on cost")
  enter(tab, "Percent for Brand", "20")
  expect invoices(tab).size == 3 and tab.count(css(".caveat")) == 0
  expect three_profits(tab) == ["EUR 5,000.00", "EUR 9,900.00", "EUR 13,200.00"]
  expect three_royalties(tab) == ["2", "0", "5"]
  expect notes(tab) == List.filled(2, Text("Not paid, since no company keeps what’s left"))

  tab.type("How Shop earns", "Keeps what’s left")
  expect invoices(tab)[3..] == [royalty("Shop to Plant", "USD", "1,375.00")]
  expect three_profits(tab) == ["EUR 3,900.00", "EUR 9,900.00", "EUR 28,300.00"]
  expect summary(tab) == ["EUR 42,100.00", "EUR 2,100.00", "EUR 40,000.00"]
  expect three_royalties(tab) == ["2", "0", "5"]
  expect notes(tab) == ["It pays EUR 1,100.00", "Not paid, since it keeps what’s left"]

  tab.type("How Brand earns", "Keeps what’s left")
  expect_both_paid(tab)
}

test "a royalty is rounded once in the reporting currency, and its invoice is translated from that" {
  tab = open_with(chairs())
  enter(tab, "Royalty for Shop", "2.5")
  enter(tab, "In stock at Shop", "101")
  enter(tab, "Customers’ price", "100.20")
  expect invoices(tab)[2].ends_with("Total in EUR | 80,059.80")
  expect invoices(tab)[3..] == [royalty("Brand to Shop", "CHF", "1,901.43")]
  expect notes(tab) == ["It pays EUR 2,001.50"]
  expect three_profits(tab) == ["EUR 5,000.00", "EUR 24,645.50", "EUR 14,010.46"]
}

test "a royalty that's negative, past 100% or too fine is refused with a message" {
  (typed, why) = each(
    ("-1", "isn’t negative"),
    ("−1", "isn’t negative"),
    ("100.01", "100% at most"),
    ("2.555", "up to 2 decimals"),
  )
  tab = open_with(chairs_with_royalties())
  enter(tab, "Royalty for Shop", typed)
  expect toast(tab).contains(why) and tab.is_disabled("Undo")
  expect_both_paid(tab)
}

test "a royalty of 100 is accepted, and one that's 0 or cleared is the same as none" {
  tab = open_with(chairs())
  enter(tab, "Royalty for Shop", "100")
  expect invoices(tab)[3..] == [royalty("Brand to Shop", "CHF", "76,000.00")]
  expect three_profits(tab) == ["EUR 5,000.00", "EUR 102,500.00", "EUR −64,000.00"]
  enter(tab, "Royalty for Shop", each("0", ""))
  expect json.decode<Sheet>(tab.stored(:local, "sheet") else "") == chairs()
  expect invoices(tab).size == 3
    and notes(tab).is_empty()
    and three_royalties(tab) == ["0", "0", "0"]
}

test "the invoices follow when a payer, or the company that's paid, is removed" {
  (name, count) = each(("Plant", 1), ("Brand", 0))
  tab = open_with(chairs_with_royalties())
  expect_both_paid(tab)
  tab.click("Edit {name}")
  tab.click("Remove company")
  expect invoices(tab)[2..] == List.filled(count, royalty("Brand to Shop", "CHF", "3,800.00"))
  tab.click("Undo")
  expect_both_paid(tab)
}

test "a supplier has no royalty to enter" {
  tab = open_with(chairs())
  tab.click("Add a supplier")
  enter(tab, "Name", "Lab")
  expect tab.is_visible("Percent for Lab") and not tab.is_visible("Royalty for Lab")
}
