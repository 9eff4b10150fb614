import json
import test_tabs { css }
import ./drawn { drawn_sheet }
import ./examples { Example }
import ./fixtures { kettles }
import ./pages { enter, open_with, rows, summary, toast }
import ./report { work_out }
import ./rounding { TooLarge }
import ./sheet { Sheet }

with test_tabs

test "reporting in another currency restates the profit, and changes no invoice for goods" {
  tab = open_with(kettles())
  tab.click("Exchange rates")
  tab.type("Reporting currency", "USD · US dollar")
  expect summary(tab)[2] == "USD 55,000.00"
  tab.click("Invoices")
  expect rows(tab, "Lines of invoice 2").last() == "Total in CNY | 472,000.00"
}

test "a new rate changes what a cost comes to" {
  tab = open_with(kettles())
  tab.click("Exchange rates")
  expect rows(tab, "Exchange rates") == ["CNY Chinese yuan", "GBP Pound sterling", "USD US dollar"]
  enter(tab, "Rate for CNY", "7.6")
  expect tab.texts(css(".total b"))[0] == "61.20"
  enter(tab, "Rate for CNY", "0")
  expect toast(tab).contains("more than 0") and tab.value("Rate for CNY") == "7.6"
}

test "rates are quoted against another currency, once it has a rate of its own" {
  tab = open_with(kettles())
  tab.click("Exchange rates")
  tab.type("Rates are quoted against", "USD · US dollar")
  expect ["CNY", "EUR", "GBP"].map(code => tab.value("Rate for {code}")) == ["6.4", "0.8", "0.64"]
  expect summary(tab)[2] == "EUR 44,000.00"
  tab.type("Rates are quoted against", "JPY · Japanese yen")
  expect toast(tab).contains("no rate for JPY") and tab.value("Rates are quoted against") == "usd"
}

test "a currency that has no rate is pointed out until it gets one" {
  tab = open_with(kettles())
  tab.click("Edit Hub")
  tab.type("Invoices in", "CHF · Swiss franc")
  tab.click("Save")
  expect tab.has_text(css(".placeholder-notice"), "the rate of CHF.")
  tab.click("Enter the rates")
  tab.click("Use this rate for CHF")
  expect tab.count(css(".placeholder-notice")) == 0
}

test "a sheet in one currency needs no rates" {
  tab = open_with(Example.blank.sheet())
  tab.click("Exchange rates")
  expect tab.is_visible("Everything is in EUR, so no rates are needed.")
  tab.type("Rates are quoted against", "USD · US dollar")
  expect tab.count(css(".placeholder-notice")) == 0

  tab.type("Reporting currency", "USD · US dollar")
  expect tab.has_text(css(".placeholder-notice"), "the rate of EUR.")
}

test "quoting the rates against the dong doesn't quietly move the profit" {
  var sheet = Example.bikes.sheet()
  sheet.rates.entered[:vnd] = 28_000
  tab = open_with(sheet)
  tab.click("Exchange rates")
  tab.type("Rates are quoted against", "VND · Vietnamese dong")
  expect summary(tab)[2] == "EUR 1,929,890.91"

  // A dong buys 0.00003571 euros, which would become 0.000036.
  expect tab.has_text(css("dialog"), "move by up to 0.80%")
  expect tab.has_text(css("dialog"), "is EUR 1,929,890.91, and would be EUR 1,974,798.21.")
  tab.click("Cancel")
  expect tab.value("Rates are quoted against") == "eur" and tab.is_disabled("Undo")

  tab.type("Rates are quoted against", "VND · Vietnamese dong")
  tab.click("Round the rates")
  expect summary(tab)[2] == "EUR 1,974,798.21" and tab.value("Rates are quoted against") == "vnd"
  tab.click("Undo")
  expect summary(tab)[2] == "EUR 1,929,890.91"
}

test "until the adviser agrees, no choice of base changes what one currency buys of another" {
  set_time_limit(2m)
  base = each(Currency.all)
  var sheet = kettles()
  sheet.rates = drawn_sheet(u64(Int(base)), :ordinary).rates
  _ = work_out(sheet) catch TooLarge(_) { return }
  tab = open_with(sheet)
  tab.click("Exchange rates")
  tab.type("Rates are quoted against", "{base.code} · {base.title}")

  (was, now) = (sheet.rates, json.decode<Sheet>(tab.stored(:local, "sheet") else "").rates)
  entered = Currency.all.filter(currency => not was.is_placeholder(currency))
  for from in entered {
    for to in entered {
      expect i128(now.of(to).units) * was.of(from).units
        == i128(was.of(to).units) * now.of(from).units
    }
  }
}
