// Helpers for the tests that open the page.
import json
import test_tabs { BrowserTab, css, open_blank_tab }
import ./sheet { Sheet }

pub fn open_with(sheet: Sheet) -> BrowserTab { load(open_blank_tab(), sheet) }

pub fn open_on_phone(sheet: Sheet) -> BrowserTab {
  tab = open_blank_tab()
  tab.add_touch_screen()
  tab.resize(390, 844)
  load(tab, sheet)
}

fn load(tab: BrowserTab, sheet: Sheet) -> BrowserTab {
  tab.store(:local, "sheet", json.encode(sheet))
  tab.visit("/")
  tab
}

// A4 landscape, less its margins.
pub const paper_width = 1030

pub fn put_on_paper(tab: BrowserTab) {
  tab.resize(paper_width, 700)
  tab.set_printing(true)
}

pub fn printed(sheet: Sheet) -> BrowserTab {
  tab = open_with(sheet)
  put_on_paper(tab)
  tab
}

pub fn drop_file(tab: BrowserTab, name: Str, text: Str) {
  tab.add_file(name, "application/json", text.bytes)
  tab.drop_files(css("main"), [name])
}

// Company profits, internal profit in unsold stock, and the group's profit.
pub fn summary(tab: BrowserTab) -> List<Text> { tab.texts(css(".summary dd")) }

pub fn enter(tab: BrowserTab, field: Str, text: Str) {
  tab.type(field, text)
  tab.press("enter")
}

// Clicks on the backdrop, just outside the open dialog.
pub fn click_outside(tab: BrowserTab) {
  tab.point_at(css("dialog"), -20.0, 10.0)
  tab.pointer_down()
  tab.pointer_up()
}

// Clicks where there's no control. Pointing moves the test to Chromium, which has its own undo.
pub fn click_empty(tab: BrowserTab) {
  tab.point_at(css(".wordmark"), 5.0, 5.0)
  tab.pointer_down()
  tab.pointer_up()
}

// The newest one.
pub fn toast(tab: BrowserTab) -> Text { tab.texts(css(".toast")).first() else "" }

// The figures on a card that aren't in fields.
pub fn card(tab: BrowserTab, name: Str) -> List<Text> {
  tab.texts(css(`article[aria-label="` + name + `"] dd`)).filter(text => not text.is_empty())
}

// The profit on each of these companies' cards.
pub fn profits(tab: BrowserTab, names: [Str]) -> List<Text> {
  names.map(name => card(tab, name).last() else panic("a card has a profit"))
}

// The chain of the lamps and of the chairs.
const three_names: List<Str> = ["Plant", "Brand", "Shop"]

pub fn three_profits(tab: BrowserTab) -> List<Text> { profits(tab, three_names) }

pub fn three_royalties(tab: BrowserTab) -> List<Text> {
  three_names.map(name => tab.value("Royalty for {name}"))
}

// Each row of a table, as the texts of its cells that aren't empty.
pub fn rows(tab: BrowserTab, label: Str) -> List<Text> {
  row = `table[aria-label="` + label + `"] tbody tr`
  List.filled_by(tab.count(css(row)), i => {
    tab.texts(css("{row}:nth-child({i + 1}) td")).filter(text => not text.is_empty()).join(" | ")
  })
}

// Each invoice's parties and lines.
pub fn invoices(tab: BrowserTab) -> List<Text> {
  tab.click("Invoices")
  parties = tab.texts(css(".invoice h3"))
  List.filled_by(parties.size, i => {
    "{parties[i]}: {rows(tab, "Lines of invoice {i + 1}").join(", ")}"
  })
}

// How `invoices` gives a royalty.
pub fn royalty(parties: Str, code: Str, amount: Str) -> Text {
  one_line_invoice("Royalty", parties, code, amount)
}

// How `invoices` gives an adjustment.
pub fn adjustment(parties: Str, code: Str, amount: Str) -> Text {
  one_line_invoice("Year-end adjustment", parties, code, amount)
}

fn one_line_invoice(item: Str, parties: Str, code: Str, amount: Str) -> Text {
  "{parties}: {item} | {amount}, Total in {code} | {amount}"
}

// The rows of both tables on the Unsold stock tab.
pub fn stock_rows(tab: BrowserTab) -> List<Text> {
  tab.click("Unsold stock")
  rows(tab, "Warehouses") + rows(tab, "Profit in stock")
}

// The label of each field, select and slider that shows, and what's in it.
pub fn fields(tab: BrowserTab) -> List<(Text, Text)> {
  tab.screen().split('<').list()[1..].map(piece => {
    (label, rest) = piece.cut_text(": \"")
    (Text(label), Text((rest else panic("a field has a value")).cut('"').0))
  })
}

// The labels of those that are typed in.
pub fn text_fields(tab: BrowserTab) -> List<Text> {
  fields(tab)
    .map(((label, _)) => label)
    .filter(label => tab.count(css("input:not([type])[aria-label=\"{label}\"]")) == 1)
}

// All that has been entered, as it's saved and as it's shown.
pub fn entries(tab: BrowserTab) -> (Text?, List<(Text, Text)>) {
  (tab.stored(:local, "sheet"), fields(tab))
}

// Each of these has fields of its own.
pub const parts_with_fields: List<Text> = ["Cost sheet", "Unsold stock", "Exchange rates"]
