// Chains that are too long for one row, on paper and on a phone.
import test_tabs { BrowserTab, css }
import ./fixtures { long_chain, long_names }
import ./pages { card, open_on_phone, open_with }
import ./sheet { Sheet }

with test_tabs

// A4 landscape, less its margins.
const paper_width = 1030

const card_parts = ".company, .company :is(div, h3, p, dt, dd, .number-field)"

const letters: List<Text> = ["A", "B", "C", "D", "E", "F", "G", "H", "I", "J"]

fn the_six() -> Sheet { long_chain(long_names[..6], :eur, 5000, 500, 1490, 200) }

fn printed(sheet: Sheet) -> BrowserTab {
  tab = open_with(sheet)
  tab.resize(paper_width, 700)
  tab.set_printing(true)
  tab
}

fn is_within(tab: BrowserTab, selector: Str, width: Int) -> Bool {
  tab.bounding_boxes(css(selector)).all(box => box.x >= 0.0 and box.x + box.width <= F64(width))
}

test "a printout of the six has whose profit is in every warehouse" {
  tab = printed(the_six())
  tables = `table[aria-label^="Profit in stock"]`
  expect tab.texts(css("{tables} th:not(:first-child)"))
    == long_names[..6].map(name => "At {name}") + ["Not yet earned"]
  expect tab.texts(css("{tables} .totals td:not(:first-child)"))[5..]
    == ["170,909.09", "472,081.89"]
  expect is_within(tab, "table", paper_width)
}

test "a printout of the seven has every digit on the cards" {
  tab = printed(long_chain(letters[..7], :krw, 50_000, 750_000, 2_000_000, 200))
  expect card(tab, "C").last() == "KRW 22,651,229,390"
  customers = card(tab, "Customers")
  expect (customers[1], customers[3]) == ("KRW 97,200,000,000", "KRW 60,750,000,000")
  expect not tab.overflows_horizontally(css("html, {card_parts}"))
}

test "a printout of the ten has the units made and each role, however long the names" {
  names = each(letters, long_names)
  tab = printed(long_chain(names, :eur, 1_000_000, 500, 1490, 1000))
  expect tab.value("Units made") == "1,000,000"
  expect card(tab, "Customers").last() == "EUR 980,100,000.00"
  expect not tab.overflows_horizontally(css("html, {card_parts}"))
  expect is_within(tab, "table", paper_width)

  // A select doesn't report that it has cut its text short. The longest role takes about this much.
  expect tab.bounding_boxes(css(".stops select")).all(box => box.width >= 160.0)
}

test "each of the six's cards fits a phone" {
  tab = open_on_phone(the_six())
  expect card(tab, long_names[2]).last() == "EUR 2,263,619.83"
  expect is_within(tab, ".company, .company input, .company dd", 390)
}
