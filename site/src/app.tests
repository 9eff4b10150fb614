import test_tabs { css, open_blank_tab, open_tab }
import ./fixtures { kettles_in_stock }
import ./pages { open_with, summary }

with test_tabs

test "a first visit opens the e-bikes" {
  // 3,100 bikes sold for 1,490 dollars at 1.10, which is 4,199,090.91 euros. Each cost 732.
  expect summary(open_tab("/"))[2] == "EUR 1,929,890.91"
}

test "the summary takes the profit in stock from the companies' profits" {
  expect summary(open_with(kettles_in_stock()))
    == ["EUR 24,900.00", "EUR 7,300.00", "EUR 17,600.00"]
}

test "a saved sheet that can't be read gives way to the example" {
  tab = open_blank_tab()
  tab.store(:local, "sheet", `{"product":"Kettle"}`)
  tab.visit("/")
  expect summary(tab) == summary(open_tab("/", browser: "other"))
}
