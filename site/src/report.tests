import ./fixtures { cost, hub, kettles, kettles_in_stock, lab, maker, shop }

test "the kettles' profit, with stock in every warehouse" {
  books = work_out(kettles_in_stock()).books

  // Lab earns 2 on each of 1,000 units, Maker 5 on 900, Hub 12 on 700 and Shop 25 on 400.
  expect [lab, maker, hub, shop].map(id => books.account(id).profit())
    == [2000_00, 4500_00, 8400_00, 10_000_00]

  // The warehouses hold 100 units with 2 of markup, 200 with 7 and 300 with 19.
  expect books.stages.map(stage => stage.stock.all_markups()) == [200_00, 1400_00, 5700_00]
  expect books.group_profit() == 400 * (110_00 - 66_00)
}

test "a supplier in the group bills only the units that its buyer received" {
  var sheet = kettles_in_stock()
  sheet.add_cost(Cost { ..cost("Manual", shop, 1, :gbp), supplier: :group(lab) })
  lines = work_out(sheet).legs[2].supplies.flat_map(invoice => invoice.lines)
  expect lines.map(line => (line.units, line.amount)) == [(700, 840_00)]
}

test "with nothing sold outside, the group has earned nothing" {
  var sheet = kettles()
  sheet.set_stock(shop, 1000)
  books = work_out(sheet).books
  expect (books.company_profits(), books.group_profit()) == (19_000_00, 0)
}

test "with nothing made, there's still a price to take apart" {
  var sheet = kettles()
  sheet.set_made(0)
  report = work_out(sheet)
  expect report.books.company_profits() == 0
  expect report.sample.stages.map(stage => stage.sold.total()) == [59_00_00, 82_00_00, 110_00_00]
}

test "the largest batch of an ordinary product can be worked out" {
  var sheet = kettles()
  sheet.set_made(1_000_000_000)
  expect work_out(sheet).books.group_profit() == 44_00 * 1_000_000_000
}
