import test_tabs { css }
import ./drawn { drawn_sheet }
import ./fixtures { company, kettles, kettles_in_stock, pumps }
import ./money { Quote }
import ./pages { card, enter, open_with, paper_width, summary, toast }
import ./report { Report, work_out }
import ./rounding { TooLarge }
import ./sheet { Company, Cost, Sheet }

with test_tabs

const priced_units = "Units that the customers’ price is for"

test "each card has its company's units and profit" {
  tab = open_with(kettles_in_stock())
  expect (tab.value("Units made"), tab.value("In stock at Hub")) == ("1,000", "200")
  expect card(tab, "Maker") == ["900", "EUR 4,500.00"]
  expect card(tab, "Hub") == ["900", "700", "EUR 8,400.00"]
  expect card(tab, "Customers") == ["400", "EUR 44,000.00", "EUR 26,400.00", "EUR 17,600.00"]
  expect tab.is_visible("USD 137.50")
}

test "stock that's entered holds profit back, and is still there after a reload" {
  tab = open_with(kettles())
  enter(tab, "In stock at Shop", "250")
  tab.reload()
  expect summary(tab) == ["EUR 37,750.00", "EUR 4,750.00", "EUR 33,000.00"]
}

test "more stock than a company could have is refused" {
  tab = open_with(kettles_in_stock())
  enter(tab, "In stock at Shop", each("701", "5,000,000,000"))
  expect toast(tab).contains("can hold 700 units at most")
  expect tab.value("In stock at Shop") == "300"
  enter(tab, "Units made", "599")
  expect toast(tab).contains("already hold 600 units")
  expect tab.value("Units made") == "1,000"
}

test "an entry that isn't a number is refused" {
  tab = open_with(kettles_in_stock())
  enter(tab, "In stock at Hub", each("", "-5", "2.5", "lots"))
  expect toast(tab).contains("Enter a whole number")
  expect tab.value("In stock at Hub") == "200"
}

test "a markup and a margin of the same percent give different prices" {
  tab = open_with(kettles())
  tab.type("How Hub earns", "Margin on resale")
  expect card(tab, "Hub").last() == "EUR 15,000.00"
  tab.type("Percent for Hub, by slider", "4000")
  expect (tab.value("Percent for Hub"), card(tab, "Hub").last()) == ("40", "EUR 40,000.00")
}

test "a margin of 100% is refused, however it's reached" {
  tab = open_with(kettles())
  enter(tab, "Percent for Shop", "100")
  expect toast(tab).contains("less than 100%") and tab.value("Percent for Shop") == "25"
  enter(tab, "Percent for Hub", "150")
  tab.type("How Hub earns", "Margin on resale")
  expect tab.value("How Hub earns") == "markup"
}

test "once the market sets the price, a markup only moves profit around" {
  tab = open_with(kettles())
  tab.type("How Hub earns", "Keeps what’s left")
  expect tab.value("Customers’ price") == "137.50"
  enter(tab, "Percent for Maker", "20")
  expect (card(tab, "Maker").last(), card(tab, "Hub").last()) == ("EUR 10,000.00", "EUR 7,000.00")
  expect summary(tab)[2] == "EUR 44,000.00"

  enter(tab, "Customers’ price", "150")
  expect summary(tab)[2] == "EUR 54,000.00"
  tab.type("Customers’ currency", "EUR")
  expect summary(tab)[2] == "EUR 84,000.00"
}

test "a market price for a hundred units isn't shown as the price of one" {
  var sheet = pumps()
  sheet.market_price = Quote { price: 850, currency: :eur, per: 100 }
  tab = open_with(sheet)
  expect (tab.value("Customers’ price"), tab.value(priced_units)) == ("850.00", "100")
  enter(tab, "Customers’ price", "900")
  expect card(tab, "Customers")[..2] == ["400", "EUR 3,600.00"]
}

test "the units that a market price is for start at 1, and changing them leaves the price alone" {
  tab = open_with(kettles())
  tab.type("How Hub earns", "Keeps what’s left")
  expect tab.value(priced_units) == "1" and toast(tab).is_empty()
  enter(tab, priced_units, "2")
  expect (tab.value("Customers’ price"), card(tab, "Customers")[1]) == ("137.50", "EUR 55,000.00")

  enter(tab, priced_units, "0")
  expect toast(tab).contains("a whole number from 1 up") and tab.value(priced_units) == "2"
  tab.type("Customers’ currency", "EUR")
  expect (tab.value(priced_units), card(tab, "Customers")[1]) == ("2", "EUR 68,750.00")
}

test "customers are billed just what their card says, however many units its price is for" {
  seed = each(0..12)
  var sheet = drawn_sheet(u64(seed), :ordinary)
  sheet.market_price.per *= Int(10).pow(seed % 4)
  sheet.set_principal(sheet.chain[0].company)
  report = work_out(sheet) catch TooLarge(_) { return }
  tab = open_with(sheet)
  [price, units, bought] = [
    figures.read(tab.value("Customers’ price"), 4),
    figures.read(tab.value(priced_units), 0),
    figures.read(card(tab, "Customers")[0], 0),
  ].map(it => i128(it else panic("it's a number"))) else panic("there are three")
  invoice = report.legs[sheet.chain.size - 1].sale
  expect tab.value("Customers’ currency") == invoice.currency.name
  expect (price * bought * invoice.currency.coins).div_round(units * 10_000, :half_up)
    == i128(invoice.total())
}

test "only one company keeps what's left, and the market price outlasts it" {
  tab = open_with(kettles())
  tab.type("How Hub earns", "Keeps what’s left")
  enter(tab, "Customers’ price", "150")
  tab.type("How Shop earns", "Keeps what’s left")
  expect tab.value("How Hub earns") == "markup"
  tab.type("How Shop earns", "Margin on resale")
  expect tab.is_visible("USD 137.50")
  tab.type("How Maker earns", "Keeps what’s left")
  expect tab.value("Customers’ price") == "150.00"
}

test "a price that the market can't bear is pointed out" {
  tab = open_with(kettles())
  tab.type("How Hub earns", "Keeps what’s left")
  expect tab.count(css(".warning-note")) == 0
  enter(tab, "Customers’ price", "15")
  expect tab.count(css(`[aria-label="Hub"] .warning-note`)) == 1
}

test "a figure that's too large is refused, and changes nothing" {
  tab = open_with(kettles())
  tab.type("How Hub earns", "Keeps what’s left")
  enter(tab, "Customers’ price", "900,000,000,000,000")
  expect toast(tab).contains("too large") and tab.value("Customers’ price") == "137.50"
}

test "a company is moved along the chain" {
  tab = open_with(kettles())
  tab.focus(css(".stops > li:first-child > button"))
  for key in ["space", "right", "space"] { tab.press(key) }
  expect tab.texts(css(".stops h3")) == ["Hub", "Maker", "Shop"]

  // Hub now marks up only its packing, and Maker marks up that 6 and its own 50.
  expect tab.texts(css(".total b"))[..2] == ["12.00", "71.60"]
}

test "a principal that also supplies another company keeps a policy for that" {
  tab = open_with(kettles())
  tab.type("How Hub earns", "Keeps what’s left")
  expect not tab.is_visible("Percent for Hub")
  tab.click("Edit Design")
  tab.type("Supplier", "Hub")
  tab.click("Save")
  enter(tab, "Percent for Hub", "120")

  // The design now costs Maker 22, which raises its markup by 1.
  expect (card(tab, "Maker").last(), card(tab, "Hub").last()) == ("EUR 6,000.00", "EUR 13,000.00")
}

test "a long name stays on its card" {
  var sheet = kettles()
  _ = sheet.add_to_chain(
    company("Internationale Vertriebsgesellschaft für Hausgeräte", :eur, :markup, 3)
  )
  tab = open_with(sheet)
  name = tab.bounding_box(css(".stops > li:last-child h3 span"))
  expect not name.overlaps(tab.bounding_box(css(".stops > li:last-child > button")))
}

fn chain_of_ten(name: Str) -> Sheet {
  var sheet = Sheet("Kettle", company("{name} 1", :eur, :markup, 5), 1000)
  for number in 2..=10 {
    _ = sheet.add_to_chain(company("{name} {number}", :eur, :markup, 5))
  }

  sheet
}

test "on a chain of ten, names that differ only at the end can be told apart" {
  tab = open_with(chain_of_ten("Company Number"))
  expect tab.texts(css(".stops h3"))[..2] == ["Company Number 1", "Company Number 2"]
  expect not tab.overflows_horizontally(css(".stops h3 span"))
}

test "every card shows its whole name and country, on a screen, a phone and paper" {
  name = each("Tern Brands International Holdings", "Hausgerätevertriebsgesellschaft".repeat(3))
  var sheet = chain_of_ten(name)
  _ = sheet.add_supplier(Company { ..company(name, :eur, :markup, 5), country: name })
  tab = open_with(sheet)
  for (width, is_printing) in [(1280, false), (360, false), (paper_width, true)] {
    tab.resize(width, 800)
    tab.set_printing(is_printing)
    expect not tab.overflows_horizontally(css(".company header, .company header *"))
    for number in 1..=10 {
      header = "[aria-label=\"{name} {number}\"] header"
      (text, room) = (tab.bounding_box(css("{header} span")), tab.bounding_box(css("{header} h3")))
      expect text.y >= room.y and text.y + text.height <= room.y + room.height
    }
  }
}

// Whether the company's books show its percent, to within a tenth of a point.
fn earns_its_policy(report: Report, id: CompanyId) -> Bool {
  (account, policy) = (report.books.account(id), report.sheet.company(id).policy)
  passed = report.billings()
    .filter(billing => billing.invoice.seller == id)
    .sum(billing => billing.worth.outlay.passed_through)
  base = (if policy.method == :markup { account.cost_of_sales() } else { account.sales }) - passed
  due = F64(base) * F64(policy.percent.units) / 10_000.0
  (F64(account.profit()) - due).abs() <= F64(base).abs() * 0.001_000_1
}

test "however cheap the product, a company earns its percent or its card has a warning" {
  set_time_limit(2m)
  seed = each(0..40)
  var sheet = drawn_sheet(u64(seed), :ordinary)
  cheaper = Int(10).pow(seed % 8)
  sheet.market_price.per *= cheaper
  for id, cost in copy sheet.costs {
    sheet.set_cost(id, Cost {
      ..cost,
      quote: Quote { ..cost.quote, per: cost.quote.per * cheaper },
    })
  }

  for id, it in copy sheet.companies { sheet.set_company(id, Company { ..it, name: "C{Int(id)}" }) }
  report = work_out(sheet) catch TooLarge(_) { return }
  tab = open_with(sheet)
  for id, it in sheet.companies {
    // A market that pays too little is pointed out on the card of the company that gets nothing.
    is_squeezed = sheet.position(id) is some(at) and at > 0 and report.is_squeezed_out(at - 1)
    if id == sheet.principal or is_squeezed or earns_its_policy(report, id) { continue }
    expect tab.count(css("[aria-label=\"{it.name}\"] .warning-note")) > 0
  }
}
