// Helpers for the tests that open the page.
import json
import test_tabs { BrowserTab, css, open_blank_tab }
import ./sheet { Sheet }

pub fn open_with(sheet: Sheet) -> BrowserTab { load(open_blank_tab(), sheet) }

pub fn open_on_phone(sheet: Sheet) -> BrowserTab {
  tab = open_blank_tab()
  tab.add_touch_screen()
  tab.resize(390, 844)
  load(tab, sheet)
}

fn load(tab: BrowserTab, sheet: Sheet) -> BrowserTab {
  tab.store(:local, "sheet", json.encode(sheet))
  tab.visit("/")
  tab
}

// Company profits, internal profit in unsold stock, and the group's profit.
pub fn summary(tab: BrowserTab) -> List<Text> { tab.texts(css(".summary dd")) }

pub fn enter(tab: BrowserTab, field: Str, text: Str) {
  tab.type(field, text)
  tab.press("enter")
}

// Clicks on the backdrop, just outside the open dialog.
pub fn click_outside(tab: BrowserTab) {
  tab.point_at(css("dialog"), -20.0, 10.0)
  tab.pointer_down()
  tab.pointer_up()
}

// Clicks where there's no control. Pointing moves the test to Chromium, which has its own undo.
pub fn click_empty(tab: BrowserTab) {
  tab.point_at(css(".wordmark"), 5.0, 5.0)
  tab.pointer_down()
  tab.pointer_up()
}

// The newest one.
pub fn toast(tab: BrowserTab) -> Text { tab.texts(css(".toast")).first() else "" }

// The figures on a card that aren't in fields.
pub fn card(tab: BrowserTab, name: Str) -> List<Text> {
  tab.texts(css(`article[aria-label="` + name + `"] dd`)).filter(text => not text.is_empty())
}

// The profit on each of these companies' cards.
pub fn profits(tab: BrowserTab, names: [Str]) -> List<Text> {
  names.map(name => card(tab, name).last() else panic("a card has a profit"))
}

// Each row of a table, as the texts of its cells that aren't empty.
pub fn rows(tab: BrowserTab, label: Str) -> List<Text> {
  row = `table[aria-label="` + label + `"] tbody tr`
  List.filled_by(tab.count(css(row)), i => {
    tab.texts(css("{row}:nth-child({i + 1}) td")).filter(text => not text.is_empty()).join(" | ")
  })
}

// What Plant, Brand and Shop earn, in euros.
pub fn the_three(tab: BrowserTab) -> List<Text> {
  profits(tab, ["Plant", "Brand", "Shop"]).map(profit => profit.replace("EUR ", ""))
}

// The label of each field, select and slider that shows, and what's in it.
pub fn fields(tab: BrowserTab) -> List<(Text, Text)> {
  tab.screen().split('<').list()[1..].map(piece => {
    (label, rest) = piece.cut_text(": \"")
    (Text(label), Text((rest else panic("a field has a value")).cut('"').0))
  })
}

// The labels of those that are typed in.
pub fn text_fields(tab: BrowserTab) -> List<Text> {
  fields(tab)
    .map(((label, _)) => label)
    .filter(label => tab.count(css("input:not([type])[aria-label=\"{label}\"]")) == 1)
}

// All that has been entered, as it's saved and as it's shown.
pub fn entries(tab: BrowserTab) -> (Text?, List<(Text, Text)>) {
  (tab.stored(:local, "sheet"), fields(tab))
}

// Each of these has fields of its own.
pub const parts_with_fields: List<Text> = ["Cost sheet", "Unsold stock", "Exchange rates"]
