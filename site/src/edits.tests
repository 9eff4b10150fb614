import test_tabs
import ./fixtures { chairs }
import ./pages { enter, open_with, three_profits }

with test_tabs

test "a markup, a batch or a rate that's just over its limit is refused, and isn't a step" {
  (field, typed, had, why) = each(
    ("Percent for Plant", "10,000.01", "10", "A markup can be 10,000% at most."),
    ("Units made", "1,000,000,001", "1,000", "A batch can have 1,000,000,000 units at most."),
    (
      "Rate for USD",
      "1,000,000.000001",
      "1.25",
      "A rate has to be more than 0, and 1,000,000 at most.",
    ),
  )
  tab = open_with(chairs())
  tab.click("Exchange rates")
  enter(tab, field, typed)
  expect tab.is_visible(why) and tab.value(field) == had and tab.is_disabled("Undo")
}

test "a markup of 10,000% is accepted" {
  tab = open_with(chairs())
  enter(tab, "Percent for Plant", "10,000")
  expect three_profits(tab) == ["EUR 5,000,000.00", "EUR −4,473,000.00", "EUR 16,000.00"]
}
