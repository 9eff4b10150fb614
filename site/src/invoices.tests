import ./fixtures { charge, company, cost, exactly, hub, kettles, lab, maker, shop }
import ./money { Quote }

fn summary(line: Line) -> (Text, UnitPrice, Int, Int) {
  (line.description, line.unit_price, line.amount, line.reported)
}

test "an invoice for goods carries each cost that's been passed through so far, at cost" {
  sheet = kettles()
  first = goods_invoice(sheet, 0, charge(440, :cny), 10)
  expect (first.seller, first.buyer, first.currency) == (maker, hub, :cny)
  expect first.lines.map(summary)
    == [("Kettle", exactly(440), 4400_00, 550_00), ("License", exactly(32), 320_00, 40_00)]

  last = goods_invoice(sheet, 2, charge(125, :usd), 10)
  expect last.lines.map(line => line.description) == ["Kettle", "License", "Freight"]
  expect (last.seller, last.buyer, last.total(), last.reported()) == (shop, none, 1375_00, 1100_00)
}

test "a cost that's passed through is still at cost many companies on" {
  var sheet = kettles()
  for _ in 0..5 { _ = sheet.add_to_chain(company("Agent", :eur, :markup, 10)) }
  invoice = goods_invoice(sheet, each(3..8), charge(200, :eur), 10)
  expect invoice.lines[1..].map(summary)
    == [("License", exactly(4), 40_00, 40_00), ("Freight", exactly(6), 60_00, 60_00)]
}

test "where the market sets the price, customers get one line in the market's currency" {
  var sheet = kettles()
  sheet.set_principal(hub)
  sheet.market_price = Quote { price: 104, currency: :gbp }
  invoice = goods_invoice(sheet, 2, charge(150, :usd), 10)
  expect invoice.currency == :gbp
  expect invoice.lines.map(summary) == [("Kettle", exactly(104), 1040_00, 1300_00)]
}

test "a stated price gives its amount, even when that's exactly half a coin before it's rounded" {
  // Three units at 0.05 for 6 are 0.025, but at 0.008333333333 they'd round down.
  var sheet = kettles()
  sheet.market_price = Quote { price: 0.05, currency: :eur, per: 6 }
  line = market_line(sheet, 3)
  expect line.amount == 3 and line.stated_price(:eur) == 8_333_333_334 * 100_000_000
}

test "a line for no units has its price to four decimals" {
  var sheet = kettles()
  sheet.market_price = Quote { price: 1, currency: :eur, per: 3 }
  expect market_line(sheet, 0).stated_price(:eur) == exactly(0.3333)
}

test "a supplier bills its markup only on what isn't passed through" {
  design = Cost { ..cost("Design", maker, 10, :eur), supplier: :group(lab) }
  passed = Cost { ..design, is_passed_through: true }
  expect summary(supply_line(kettles(), design, 10, :gbp))
    == ("Design", exactly(9.6), 96_00, 120_00)
  expect summary(supply_line(kettles(), passed, 10, :gbp)) == ("Design", exactly(8), 80_00, 100_00)
}
