// Whatever is done in one tab, it never overwrites a sheet that the person there hasn't seen.
import json
import test_tabs { BrowserTab, css }
import ./examples { Example }
import ./fixtures { hub, kettles, kettles_in_stock }
import ./pages { enter, open_with, toast }
import ./sheet { Sheet }

with test_tabs

// Each way in which the page comes to save the sheet.
type Way =
  | undo
  | redo
  | stock
  | percent
  | price
  | cost_form
  | removal
  | new_at_once
  | new
  | open
  | base

// Takes every step but the one that saves.
fn Way.begin(self) -> BrowserTab {
  tab = open_with(if self == :new_at_once { Example.bikes.sheet() } else { kettles() })
  if self is :undo | :redo { enter(tab, "In stock at Hub", "10") }
  if self is :new | :new_at_once { tab.click("New") }
  match self {
    :redo => tab.click("Undo")
    :cost_form => tab.click("Edit Steel")
    :removal => tab.click("Edit Maker")
    :new => tab.click("A blank sheet")
    :open => {
      tab.add_file("a.json", "application/json", json.encode(kettles_in_stock()).bytes)
      tab.type(css(`[type="file"]`), "a.json")
    }
    :base => {
      tab.click("Exchange rates")
      enter(tab, "Rate for USD", "1.1")
      tab.type("Rates are quoted against", "USD · US dollar")
    }
    else => {}
  }

  tab
}

fn Way.finish(self, tab: BrowserTab) {
  match self {
    :undo => tab.click("Undo")
    :redo => tab.click("Redo")
    :stock => enter(tab, "In stock at Maker", "7")
    :percent => enter(tab, "Percent for Hub", "30")
    :price => enter(tab, "Price of Steel", "300")
    :cost_form => tab.click("Save")
    :removal => tab.click("Remove company")
    :new_at_once => tab.click("A blank sheet")
    :new | :open => tab.click("Replace")
    :base => tab.click("Round the rates")
  }
}

fn without_hub() -> Sheet {
  var sheet = kettles()
  sheet.remove_company(hub)
  sheet
}

// The coffee's companies and costs have the same ids as the kettles'.
test "a tab that has missed a change shows it, says so, and saves nothing over it" {
  way = each(Way.all)
  theirs = json.encode(each(Example.coffee.sheet(), without_hub()))
  tab = way.begin()
  tab.store(:local, "sheet", theirs, is_heard: false)
  way.finish(tab)
  expect tab.stored(:local, "sheet") == theirs
  expect toast(tab).starts_with("Another tab has changed the sheet")
  expect not tab.is_visible("Percent for Hub")
}

test "an answer counts only for the sheet that the question was about" {
  way = each(Way.new, Way.open, Way.base)
  theirs = json.encode(Example.coffee.sheet())
  tab = way.begin()
  tab.store(:local, "sheet", theirs)
  way.finish(tab)
  expect tab.stored(:local, "sheet") == theirs
  expect toast(tab).starts_with("Another tab has changed the sheet")
}
