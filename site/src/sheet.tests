import ./drawn { drawn_sheet }
import ./fixtures {
  chairs_with_royalties, cost, hub, kettles, kettles_in_stock, lab, lamps, lamps_with_expenses,
  lamps_with_ranges, maker, pumps, shop,
}

test "a warehouse can't keep units that a later one has received" {
  var sheet = kettles_in_stock()
  expect sheet.set_stock(maker, 501) fails :too_much_stock(500)
  sheet.set_stock(maker, 500)
  expect sheet.units_in_stock() == 1000
}

test "no fewer units can be made than are in stock" {
  var sheet = kettles_in_stock()
  expect sheet.set_made(599) fails :too_few_made(600)
  sheet.set_made(600)
}

test "a company moves along the chain with its stock" {
  var sheet = kettles_in_stock()
  sheet.move(maker, 2)
  expect sheet.chain.map(stop => (stop.company, stop.in_stock))
    == [(hub, 200), (shop, 300), (maker, 100)]
  sheet.move(maker, 0)
  expect sheet == kettles_in_stock()
}

test "a company's purchases are removed with it, and its supplies come from outside" {
  var sheet = kettles()
  sheet.set_principal(hub)
  sheet.remove_company(hub)
  sheet.remove_company(lab)
  expect sheet.principal is none
  expect sheet.costs.values().map(it => it.name) == ["Steel", "Design", "License", "Delivery"]
  expect sheet.costs.get(1)?.supplier == :outside("Lab")

  sheet.remove_company(shop)
  expect sheet.remove_company(maker) fails :last_on_chain
}

test "customers have bought as many units, whichever companies are removed" (seed: u64, first: u8) {
  var sheet = drawn_sheet(seed, :ordinary)
  bought = sheet.made - sheet.units_in_stock()
  while sheet.chain.size > 1 {
    ids = sheet.companies.keys()
    sheet.remove_company(ids[Int(first) % ids.size])
    expect sheet.made - sheet.units_in_stock() == bought
  }
}

test "a cost needs a buyer on the chain, and a supplier that isn't the buyer" {
  var sheet = kettles()
  expect sheet.add_cost(cost("Pens", lab, 1, :eur)) fails :no_such_company
  expect sheet.add_cost(Cost {
    ..cost("Pens", hub, 1, :eur),
    supplier: :group(hub),
  }) fails :supplies_itself
}

test "a saved sheet reads back, unless it breaks a rule" {
  saved = json.encode(kettles_in_stock())
  expect json.try_decode<Sheet>(saved) == kettles_in_stock()
  expect json.try_decode<Sheet>(saved.replace(`"made":1000`, `"made":599`)) is none
  expect json.try_decode<Sheet>(saved.replace(`"buyer":2`, `"buyer":9`)) is none
}

fn expense_names(sheet: Sheet) -> List<Text> {
  sheet.companies.values().map(company => company.expenses.map(it => it.name).join(" "))
}

test "an expense is changed in its place, moved to another payer, and removed" {
  var sheet = lamps()
  [rent, power, heat] = ["Rent", "Power", "Heat"].map(name => Expense {
    name,
    currency: :eur,
    coins: 1,
  }) else panic("there are three")

  for expense in [rent, power] { sheet.add_expense(maker, expense) }
  first = ExpenseId { payer: maker, index: 0 }
  sheet.set_expense(first, maker, heat)
  expect expense_names(sheet) == ["Heat Power", "", ""]
  expect sheet.set_expense(first, lab, rent) fails :no_such_company
  sheet.set_expense(first, shop, rent)
  expect expense_names(sheet) == ["Power", "", "Rent"]
  sheet.remove_expense(first)
  expect expense_names(sheet) == ["", "", "Rent"]
  expect sheet.remove_expense(first) fails :no_such_expense
}

test "a saved expense reads back, unless it's negative or over the limit" {
  saved = json.encode(lamps_with_expenses())
  expect json.try_decode<Sheet>(saved) == lamps_with_expenses()
  odd = saved.replace(`"coins":300000`, each(`"coins":-1`, `"coins":1000000000000001`))
  expect json.try_decode<Sheet>(odd) is none
}

test "a saved range reads back, unless it's out of order or past 100%" {
  saved = json.encode(lamps_with_ranges())
  expect json.try_decode<Sheet>(saved) == lamps_with_ranges()
  (sound, odd) = each(
    (`"median":6`, `"median":3`),
    (`"median":6`, `"median":9`),
    (`"upper":8.00`, `"upper":100.01`),
    (`"lower":4.00`, `"lower":-100.01`),
    (`"lower":4.00`, `"lower":4.001`),
  )
  expect json.try_decode<Sheet>(saved.replace(sound, odd)) is none
}

test "only a company on the chain has a royalty, which moves with it and goes with it" {
  var sheet = kettles()
  expect sheet.set_royalty(lab, 5) fails :no_such_company
  sheet.set_royalty(maker, 2)
  sheet.set_royalty(shop, 5)
  sheet.move(maker, 1)
  sheet.remove_company(shop)
  expect sheet.chain == [Stop { company: hub }, Stop { company: maker, royalty: 2 }]
}

test "a saved royalty reads back, unless it's negative, past 100% or has three decimals" {
  saved = json.encode(chairs_with_royalties())
  expect json.try_decode<Sheet>(saved) == chairs_with_royalties()
  (royalty, is_sound) = each(("-1", false), ("100.01", false), ("2.555", false), ("100", true))
  found = json.try_decode<Sheet>(saved.replace(`"royalty":5.00`, `"royalty":` + royalty))
  expect (found is not none) == is_sound
}

test "a sheet that was saved before there were expenses, ranges and royalties reads as it did" {
  saved = [
    `{"product":"Pump","reporting":"eur","rates":{"base":"eur","entered":[]},`,
    `"market_price":{"price":100.0000,"currency":"eur","per":1},"made":1000,"companies":[`,
    `[0,{"name":"Plant","country":"","currency":"eur","policy":{"method":"markup","percent":10.00}}],`,
    `[1,{"name":"Hub","country":"","currency":"eur","policy":{"method":"markup","percent":5.00}}],`,
    `[2,{"name":"Shop","country":"","currency":"eur","policy":{"method":"margin","percent":20.00}}]],`,
    `"chain":[{"company":0,"in_stock":100},{"company":1,"in_stock":300},{"company":2,"in_stock":200}],`,
    `"costs":[[0,{"name":"Parts","kind":"material","buyer":0,"supplier":{"outside":"Acme"},`,
    `"quote":{"price":50.0000,"currency":"eur","per":1},"is_passed_through":false}]],"principal":0}`,
  ]
  expect json.try_decode<Sheet>(saved.join("")) == pumps()
}
