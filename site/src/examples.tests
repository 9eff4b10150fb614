import ./report { work_out }

test "each example can be worked out, and makes no loss" {
  books = work_out(each(Example.all).sheet()).books
  expect books.accounts.all((_, account) => account.profit() >= 0)
}

test "the group's profit on the coffee" {
  // 5.50 and 12% is 6.16. With 1.84 more, and 25%, it's 10 euros, which is 70% of 2,357 1/7 yen.
  // So 21,000 bags sell for 49,500,000 yen, or 300,000 euros, and each cost 7.34.
  expect work_out(Example.coffee.sheet()).books.group_profit() == 300_000_00 - 21_000 * 7_34
}
