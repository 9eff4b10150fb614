import test_tabs { css }
import ./fixtures { hub, kettles, maker }
import ./flow { most_units }
import ./money { Quote }
import ./pages { open_with, put_on_paper }
import ./policy { Policy }
import ./sheet { Company, Cost, Sheet }

// Each kind of field has a number that's as long as it allows, or nearly.
fn long_numbers() -> Sheet {
  var sheet = kettles()
  sheet.set_made(most_units)
  sheet.set_stock(hub, 888_888_888)
  policy = Policy { method: :markup, percent: 8888.88 }
  sheet.set_company(maker, Company { ..sheet.company(maker), policy })
  quote = Quote { price: 88_888_888_888.8888, currency: :idr, per: 1_000_000 }
  sheet.set_cost(0, Cost { ..sheet.costs[0], quote })
  sheet.market_price = Quote { price: 8_888_888.8888, currency: :vnd, per: 888_888_888 }
  sheet.set_principal(hub)
  sheet.rates.entered[:idr] = 888_888.888888
  sheet.rates.entered[:vnd] = 888_888.888888
  sheet
}

test "every field shows its whole number, on a screen, a phone and paper" with test_tabs {
  tab = open_with(long_numbers())
  expect tab.value("Units made") == "1,000,000,000"
  for width in [1280, 360] {
    tab.resize(width, 800)
    for part in ["Cost sheet", "Unsold stock", "Exchange rates"] {
      tab.click(part)
      expect not tab.overflows_horizontally(css(".number-field"))
      expect not tab.overflows_horizontally(css("html"))
    }
  }

  put_on_paper(tab)
  expect not tab.overflows_horizontally(css(".number-field"))
}
