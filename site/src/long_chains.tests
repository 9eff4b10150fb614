// Chains that are too long for one row, on paper and on a phone.
import test_tabs { BoundingBox, BrowserTab, css }
import ./drawn { drawn_royalties }
import ./fixtures { booked, company, cost, long_chain, long_names, range }
import ./flow { most_units }
import ./money { Price }
import ./pages { card, open_on_phone, paper_width, printed }
import ./report { work_out }
import ./rounding { TooLarge }
import ./sheet { Company, Cost, Expense, Sheet, Supplier }

with test_tabs

const card_parts = ".company, .company :is(div, h3, p, dt, dd, .number-field)"

const letters: List<Text> = ["A", "B", "C", "D", "E", "F", "G", "H", "I", "J"]

fn the_six() -> Sheet { long_chain(long_names[..6], :eur, 5000, 500, 1490, 200) }

fn is_within(tab: BrowserTab, selector: Str, width: Int) -> Bool {
  tab.bounding_boxes(css(selector)).all(box => box.x >= 0.0 and box.x + box.width <= F64(width))
}

test "a printout of the six has whose profit is in every warehouse" {
  tab = printed(the_six())
  tables = `table[aria-label^="Profit in stock"]`
  expect tab.texts(css("{tables} th:not(:first-child)"))
    == long_names[..6].map(name => "At {name}") + ["Not yet earned"]
  expect tab.texts(css("{tables} .totals td:not(:first-child)"))[5..]
    == ["170,909.09", "472,081.89"]
  expect is_within(tab, "table", paper_width)
}

test "a printout of the seven has every digit on the cards" {
  tab = printed(long_chain(letters[..7], :krw, 50_000, 750_000, 2_000_000, 200))
  expect card(tab, "C").last() == "KRW 22,651,229,390"
  customers = card(tab, "Customers")
  expect (customers[1], customers[3]) == ("KRW 97,200,000,000", "KRW 60,750,000,000")
  expect not tab.overflows_horizontally(css("html, {card_parts}"))
}

test "a printout of the ten has the units made and each role, however long the names" {
  names = each(letters, long_names)
  tab = printed(long_chain(names, :eur, 1_000_000, 500, 1490, 1000))
  expect tab.value("Units made") == "1,000,000"
  expect card(tab, "Customers").last() == "EUR 980,100,000.00"
  expect not tab.overflows_horizontally(css("html, {card_parts}"))
  expect is_within(tab, "table", paper_width)

  // A select doesn't report that it has cut its text short. The longest role takes about this much.
  expect tab.bounding_boxes(css(".stops select")).all(box => box.width >= 160.0)
}

test "each of the six's cards fits a phone" {
  tab = open_on_phone(the_six())
  expect card(tab, long_names[2]).last() == "EUR 2,263,619.83"
  expect is_within(tab, ".company, .company input, .company dd", 390)
}

// A drawn sheet whose chain has been made up to `size`, and whose companies have long names.
fn drawn_chain(seed: Int, size: Int) -> Sheet? {
  var sheet = drawn_royalties(u64(seed), if seed % 2 == 0 { :ordinary } else { :extreme })
  while sheet.chain.size < size {
    _ = sheet.add_to_chain(company("Company", sheet.reporting, :markup, 10))
  }

  for id, it in copy sheet.companies {
    name = "{long_names[Int(id) % long_names.size]} {Int(id)}"
    sheet.set_company(id, Company { ..it, name })
  }

  _ = work_out(sheet) catch TooLarge(_) { return none }
  sheet
}

// The amounts are close to the limit, and so is a unit's price. There's a loss too, and every
// column that a table can have.
fn at_the_limits(size: Int, made: Int, parts: Price) -> Sheet {
  var sheet = long_chain(long_names[..size], :idr, made, parts, parts, made / 20)
  supplier = Supplier.group(sheet.add_supplier(company("{long_names[6]} Lab", :idr, :markup, 10)))
  name = "Testing and certification for the European and American markets"
  buyer = sheet.chain[1].company
  sheet.add_cost(Cost { ..cost(name, buyer, Price.units(parts.units / 7), :idr), supplier })
  for stop in copy sheet.chain {
    sheet.set_royalty(stop.company, 12.25)
    sheet.set_range(stop.company, range(:total_costs, -12.25, 33.75, 45.75))
    sheet.add_expense(stop.company, Expense { name, currency: :idr, coins: 88_888_888_888_888 })
  }

  booked(sheet)
}

fn are_apart(boxes: [BoundingBox]) -> Bool {
  for later, box in boxes {
    if boxes[..later].any(other => other.overlaps(box)) { return false }
  }

  true
}

// Whatever holds a figure or a name has room for it, on the paper and clear of the others.
fn expect_whole_on_paper(sheet: Sheet) {
  tab = printed(sheet)
  for holder in [
    "html",
    card_parts,
    ".summary, .chart, .total b, .data-table, th, td, td .number-field, .profit-bars :is(.company-name, b)",
    ".invoice, .invoice :is(h3, h4, p, dd)",
  ] {
    expect not tab.overflows_horizontally(css(holder))
    expect is_within(tab, holder, paper_width)
  }

  expect tab.bounding_boxes(css(".company select:not(.price *)")).all(box => box.width >= 160.0)
  expect are_apart(tab.bounding_boxes(css(".legend, .total > *, .band span, .company")))
  expect are_apart(
    tab.bounding_boxes(
      css(".company :is(h3, select, .number-field, dt, dd:not(:has(input)), .note)")
    )
  )
  columns = tab.count(css(`[aria-label^="Profit in stock"] th:not(:first-child)`))
  expect columns == 0 or columns == sheet.chain.size + 1
  tab.set_printing(false)
}

fn expect_cards_to_fit_a_phone(sheet: Sheet) {
  tab = open_on_phone(sheet)
  expect not tab.overflows_horizontally(css("html, {card_parts}"))
  expect is_within(tab, card_parts, 390)
}

test "with up to ten companies, every figure and name is whole on paper, and each card fits a phone" {
  set_time_limit(3m)
  seed = each(0..24)
  sheet = drawn_chain(seed, 10 - seed % 8) else return
  expect_whole_on_paper(sheet)
  expect_cards_to_fit_a_phone(sheet)
}

test "so it is when the figures are as large as they can be" {
  set_time_limit(2m)
  size = each(3, 4, 5, 10)
  (made, parts) =
    each((100, Price.units(44_444_444_444_4444)), (most_units, Price.units(4_444_4444)))
  sheet = at_the_limits(size, made, parts)
  _ = work_out(sheet)
  expect_whole_on_paper(sheet)
  expect_cards_to_fit_a_phone(sheet)
}
