import ./report { work_out }

test "each example can be worked out, and makes no loss" {
  books = work_out(each(Example.all).sheet()).books
  expect books.accounts.all((_, account) => account.profit() >= 0)
}

test "the group's profit on the coffee" {
  // 5.50 and 12% is 6.16. With 1.84 more, and 25%, it's 10 euros, which is 70% of 2,357 1/7 yen.
  // So 21,000 bags sell for 49,500,000 yen, or 300,000 euros, and each cost 7.34.
  expect work_out(Example.coffee.sheet()).books.group_profit() == 300_000_00 - 21_000 * 7_34
}

test "the heat pumps have every verdict, and an adjustment each way" {
  report = work_out(Example.heat_pumps.sheet())
  expect report.assessments.values().map(it => it.finding.label())
    == ["Within", "Not tested", "Below", "Above"]

  // Thames Heating earns 32,000 on sales of 3,360,000, and Porto Lab 15,000 on costs of 85,000.
  expect report.adjustments.map(it => (it.currency.code, it.reported))
    == [("GBP", 100_800_00 - 32_000_00), ("CHF", 15_000_00 - 6800_00)]

  // 1,400 pumps sell for 2,460 euros, and each cost 1,100.
  expect report.books.group_profit() == 1400 * 1360_00 - 1_165_000_00
}

test "no example has a royalty" {
  expect each(Example.all).sheet().chain.all(stop => stop.royalty == 0)
}
