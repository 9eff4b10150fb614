import test_tabs { BrowserTab, css, role }
import ./fixtures { caps, company, hub, kettles, kettles_in_stock }
import ./money { Quote }
import ./pages { open_with }

with test_tabs

fn bands_of(tab: BrowserTab, title: Str) -> List<Text> {
  bands = `[aria-label="` + title + `"] .band`
  List.filled_by(tab.count(css(bands)), i => tab.name_of(css("{bands}:nth-of-type({i + 1})")))
}

test "each bar has one unit's price, and its parts" {
  tab = open_with(kettles_in_stock())
  expect tab.texts(css(".total b")) == ["59.00", "82.00", "110.00", "110.00"]
  expect bands_of(tab, "Hub invoices") == [
    "Outside costs: 53.00",
    "Passed through at cost: 10.00",
    "Kept by Lab: 2.00",
    "Kept by Maker: 5.00",
    "Kept by Hub: 12.00",
  ]
  expect bands_of(tab, "As one group")
    == ["Outside costs: 56.00", "Passed through at cost: 10.00", "Group profit: 44.00"]
}

test "the bands are drawn to one scale, each on the one before" {
  tab = open_with(kettles())
  plot = tab.bounding_box(css(".plot"))
  band = tab.bounding_box(css(`[aria-label="Hub invoices"] [data-tint="violet"]`))
  expect (band.height - plot.height * 12.0 / 110.0).abs() < 1.0
  expect (band.y - plot.y - plot.height * 28.0 / 110.0).abs() < 1.0
}

test "a principal that sells below its cost shows a loss" {
  var sheet = kettles()
  sheet.market_price = Quote { price: 82, currency: :eur }
  sheet.set_principal(hub)
  tab = open_with(sheet)

  // Shop pays three quarters of 72, less 3, for what cost Hub 60.
  expect tab.texts(css(".total b")) == ["59.00", "61.00", "82.00", "82.00"]
  expect bands_of(tab, "Hub invoices").last() == "Loss: 9.00"
}

test "a price in yen is for one unit too" {
  var sheet = kettles()
  sheet.reporting = :jpy
  sheet.rates.entered[:jpy] = 100
  expect open_with(sheet).texts(css(".total b")) == ["5,900", "8,200", "11,000", "11,000"]
}

test "a cheap unit's parts have four significant digits, in yen too" {
  var sheet = caps(0.84)
  expect bands_of(open_with(sheet), "Hub invoices")
    == ["Outside costs: 0.00084", "Kept by Maker: 0.000042", "Kept by Hub: 0.000098"]

  sheet.reporting = :jpy
  sheet.rates.entered[:jpy] = 163.41
  tab = open_with(sheet)
  expect tab.texts(css(".total b")) == ["0.1441", "0.1601", "0.1601"]
  expect bands_of(tab, "Maker invoices") == ["Outside costs: 0.1373", "Kept by Maker: 0.006863"]
}

test "a company that adds nothing has no band and no loss, whatever its currency" {
  var sheet = kettles()
  _ = sheet.add_to_chain(company("Agent", :chf, :markup, 0))
  sheet.rates.entered[:usd] = 1.0873
  sheet.rates.entered[:chf] = each(0.000007, 0.000013, 0.93)
  tab = open_with(sheet)
  expect bands_of(tab, "Agent invoices") == bands_of(tab, "Shop invoices")
}

test "a ribbon joins a band to the same band in the next bar" {
  tab = open_with(kettles())
  plot = tab.bounding_box(css(".plot"))
  ribbon = tab.bounding_box(css(`path[data-tint="rose"]:nth-child(3)`))

  // Lab's 2 sits on 52 in the first bar, and on 63 in the second.
  edges = [ribbon.y, ribbon.y + ribbon.height]
  expect edges.map(y => (110.0 - (y - plot.y) / plot.height * 110.0).round()) == [65.0, 52.0]
}

test "the keyboard can bring up the figure of a band that's too thin to have it written on" {
  tab = open_with(kettles())
  tab.focus("Product")
  tab.press("tab")
  expect tab.texts(role(:tooltip))
    == ["Outside costs: 48.00 Passed through at cost: 4.00 Kept by Lab: 2.00 Kept by Maker: 5.00"]
}

test "on a chain of ten, the whole legend is in sight" {
  var sheet = kettles()
  for number in 4..=10 {
    _ = sheet.add_to_chain(company("Company Number {number}", :eur, :markup, 5))
  }

  tab = open_with(sheet)
  for width in [1280, 800, 390] {
    tab.resize(width, 800)
    panel = tab.bounding_box(css(`[aria-label="The chain"]`))
    entries = tab.bounding_boxes(css(".legend li"))
    expect entries.size == 13 and entries.all(box => box.x + box.width <= panel.x + panel.width)
  }
}
