import ./fixtures { hub, kettles, kettles_in_stock }
import ./money { Quote }
import ./report { work_out }

test "each table has its figures as plain numbers" {
  lines = to_csv(work_out(kettles_in_stock())).lines()
  expect lines.has("Freight,Material,Hub,Acme,USD,3750.00,500,Yes")
  expect lines.has("2,Maker,Hub,License,Yes,900,CNY,32.00,28800.00,3600.00")
  expect lines.has("4,Shop,Customers,Kettle,No,400,USD,125.00,50000.00,40000.00")
  expect lines.has("Hub,57400.00,49000.00,8400.00,3600.00,4800.00")
  expect lines.has("All companies,,,24900.00,7300.00,17600.00")
  expect lines.has("Shop,300,25500.00,19800.00,5700.00")
  expect lines.has("USD,1.25,No")
}

test "a loss is a negative number, and a name can't run as a formula" {
  var sheet = kettles()
  sheet.product = "=1+1"
  sheet.market_price = Quote { price: 82, currency: :eur }
  sheet.set_principal(hub)

  // The writer puts quotes round the cells of a row that has a sign in it.
  text = to_csv(work_out(sheet)).replace(`"`, "")
  expect text.lines().has("Hub,61000.00,70000.00,-9000.00,0.00,-9000.00")
  expect text.contains("'=1+1") and not text.contains(",=1+1")
}
