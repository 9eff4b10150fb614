import test_tabs { BrowserTab, css, open_tab, role }
import ./examples { Example }
import ./fixtures { caps, chairs_with_lab, kettles, kettles_in_stock, lamps, range, shop }
import ./money { Quote }
import ./pages { card, enter, open_with, printed, rows, summary }

with test_tabs

fn part(tab: BrowserTab, number: Int, selector: Str) -> List<Text> {
  tab.texts(css("[aria-label=\"Invoice {number}\"] {selector}"))
}

test "each invoice is in its seller's currency, for the units that changed hands" {
  tab = open_with(kettles_in_stock())
  tab.click("Invoices")
  expect tab.texts(css(".invoice h3"))
    == ["Lab to Maker", "Maker to Hub", "Hub to Shop", "Shop to customers"]
  expect rows(tab, "Lines of invoice 1")
    == ["Design | 1,000 | 9.60 | 9,600.00", "Total in GBP | 9,600.00"]
  expect rows(tab, "Lines of invoice 2") == [
    "Kettle | 900 | 440.00 | 396,000.00",
    "License at cost | 900 | 32.00 | 28,800.00",
    "Total in CNY | 424,800.00",
  ]
  expect rows(tab, "Lines of invoice 4") == [
    "Kettle | 400 | 125.00 | 50,000.00",
    "License at cost | 400 | 5.00 | 2,000.00",
    "Freight at cost | 400 | 7.50 | 3,000.00",
    "Total in USD | 55,000.00",
  ]
}

test "the e-bikes' prices have more than four decimals only where their amounts need them" {
  tab = open_tab("/")
  tab.click("Invoices")
  expect rows(tab, "Lines of invoice 3")[0] == "Tern city e-bike | 4,500 | 944.6808 | 4,251,063.60"
  expect rows(tab, "Lines of invoice 4")[0]
    == "Tern city e-bike | 4,000 | 981.505455 | 3,926,021.82"
  expect summary(tab)[2] == "EUR 1,929,890.91"
}

test "a printed invoice has room for a price with many decimals" {
  var sheet = Example.bikes.sheet()
  sheet.set_made(each(9_999_937, 39_999_937, 399_999_937))
  sheet.market_price = Quote { price: 1_490_000.25, currency: :usd, per: 1003 }
  tab = printed(sheet)
  expect tab.value("Units made") == sheet.made.with_commas()
  expect not tab.overflows_horizontally(css(".invoice, .invoice .data-table"))
}

test "each total is taken apart into outside costs and the group's markups" {
  tab = open_with(kettles_in_stock())
  tab.click("Invoices")
  expect part(tab, 1, "dd") == ["10,000.00", "0.00", "2,000.00"]
  expect part(tab, 3, "h4") == ["Inside its EUR 57,400.00"]
  expect part(tab, 3, "dd") == ["37,100.00", "7,000.00", "13,300.00"]
}

test "each invoice says how its price was set" {
  tab = open_with(kettles())
  tab.click("Invoices")
  expect part(tab, 1, ".basis") == ["Lab earns 20% on cost, apart from what’s passed through."]
  expect part(tab, 4, ".basis") == [
    "Shop spends USD 93.75 a unit, apart from what’s passed through. It earns 25% of the resale price.",
  ]

  tab.type("How Hub earns", "Keeps what’s left")
  expect part(tab, 2, ".basis")[0]
    .ends_with("CNY 400.00 a unit, apart from what’s passed through. It earns 10% on cost.")
  expect part(tab, 3, ".basis")[0]
    .ends_with("worked back, so that Shop earns 25% of the resale price.")
  expect rows(tab, "Lines of invoice 4")[0] == "Kettle | 1,000 | 137.50 | 137,500.00"
  enter(tab, "Customers’ price", "15")
  expect part(tab, 3, ".basis")[0]
    .ends_with("Even at no charge, Shop can’t earn 25% of the resale price.")
}

test "an invoice's strip has the parts of that invoice" {
  tab = open_with(kettles_in_stock())
  tab.click("Invoices")
  pieces = `[aria-label="Invoice 2"] .piece`
  labels =
    List.filled_by(tab.count(css(pieces)), i => tab.name_of(css("{pieces}:nth-child({i + 1})")))
  expect labels == [
    "Outside costs: EUR 43,200.00",
    "Passed through at cost: EUR 3,600.00",
    "Kept by Lab: EUR 1,800.00",
    "Kept by Maker: EUR 4,500.00",
  ]

  tab.focus(css(`[aria-label="Invoice 2"] .data-table`))
  tab.press("tab")
  expect tab.texts(role(:tooltip)) == [labels.join(" ")]
}

test "an invoice so small that one coin matters doesn't just say that it earns 5%" {
  // A hundred caps cost 0.084 and are sold for 0.0882, which are billed as 0.08 and 0.09.
  tab = open_with(caps(0.84))
  enter(tab, "Units made", "100")
  tab.click("Invoices")
  expect card(tab, "Maker").last() == "EUR 0.01"
  expect part(tab, 1, ".basis").last()
    == "After rounding, Maker earns EUR 0.01, or 12.5%, in place of 5% on cost."
  expect tab.count(css(`[aria-label="Maker"] .warning-note`)) == 1
}

test "a royalty's invoice has no units, and says what it's a percent of" {
  var sheet = lamps()
  sheet.set_royalty(shop, 2.5)
  tab = open_with(sheet)
  tab.click("Invoices")
  expect rows(tab, "Lines of invoice 3").last() == "Total in EUR | 88,000.00"
  expect part(tab, 4, "header > *") == ["Brand to Shop", "No. 4 · Royalty"]
  expect rows(tab, "Lines of invoice 4") == ["Royalty | 2,000.00", "Total in EUR | 2,000.00"]
  expect part(tab, 4, ".basis") == [
    "It’s 2.5% of the EUR 80,000.00 that Shop invoices for the goods, apart from what’s passed through. Both companies book EUR 2,000.00.",
  ]
}

test "the tab and the CSV have the same invoices, with the same numbers" {
  var sheet = chairs_with_lab()
  sheet.set_range(shop, range(:operating_margin, 2, 3, 4))
  tab = open_with(sheet)
  tab.click("Year end")
  expect tab.is_visible("1 adjustment is only proposed. Brand would receive EUR 9,600.00 in all.")
  tab.click("Book the adjustments")
  expect tab.is_visible("1 adjustment is booked. Brand receives EUR 9,600.00 in all.")

  tab.click("Invoices")
  shown = List.filled_by(tab.count(css(".invoice")), i => {
    (part(tab, i + 1, "header p") + part(tab, i + 1, "h3") + part(tab, i + 1, ".totals td"))
      .filter(text => not text.is_empty())
      .join(" | ")
  })

  expect shown == [
    "No. 1 · Supplies | Lab to Plant | Total in EUR | 5,000.00",
    "No. 2 · Goods | Plant to Brand | Total in EUR | 60,500.00",
    "No. 3 · Goods | Brand to Shop | Total in CHF | 68,400.00",
    "No. 4 · Outside sale | Shop to customers | Total in EUR | 80,000.00",
    "No. 5 · Royalty | Brand to Plant | Total in CHF | 1,149.50",
    "No. 6 · Royalty | Brand to Shop | Total in CHF | 3,800.00",
    "No. 7 · Adjustment | Brand to Shop | Total in CHF | 9,120.00",
  ]

  tab.click("Export")
  tab.click("Download the figures as CSV")
  lines = tab.downloads()[0].text().replace(`"`, "").lines()
  first = (lines.find("Invoices") else panic("there's such a table")) + 2
  expect lines[first..first + 8] == [
    "1,Lab,Plant,Testing,No,1000,EUR,5.00,5000.00,5000.00",
    "2,Plant,Brand,Chair,No,1000,EUR,60.50,60500.00,60500.00",
    "3,Brand,Shop,Chair,No,900,CHF,76.00,68400.00,72000.00",
    "4,Shop,Customers,Chair,No,800,EUR,100.00,80000.00,80000.00",
    "5,Brand,Plant,Royalty,No,,CHF,,1149.50,1210.00",
    "6,Brand,Shop,Royalty,No,,CHF,,3800.00,4000.00",
    "7,Brand,Shop,Year-end adjustment,No,,CHF,,9120.00,9600.00",
    "",
  ]
}
