// Compares the report, on generated sheets, with a plain model that works in floats on one unit.
// The model shares no code with it, and never rounds, so this shows that rounding moves no figure
// far. ledger.tests compares larger sheets to the coin.
import ./fixtures { company }
import ./money { Currency, Price, Quote }
import ./policy { Hundredths, Method, Policy }
import ./report { work_out }
import ./sheet { Company, CompanyId, Cost, Kind, Sheet }

type Few = Int where 0 <= it <= 20
type Cents = Int where 0 <= it <= 50_000
type Share = Int where 0 <= it <= 4000
type Coin = eur | usd | jpy

data Firm { coin: Coin, method: Method, share: Share, in_stock: Few }

data Item {
  kind: Kind,
  buyer: Few,
  supplier: Few?,
  cents: Cents,
  coin: Coin,
  per: Few,
  is_passed: Bool,
}

data World {
  firms: [Firm; 5],
  chain_size: Few,
  items: [Item; 6],
  sold: Few,
  principal: Few?,
  market_cents: Cents,
  reporting: Coin,
}

fn Coin.currency(self) -> Currency { Currency.from_name(@name) else panic("it's a currency") }

table per_euro(coin: Coin) -> F64 {
  :eur => 1.0
  :usd => 1.0873
  :jpy => 163.41
}

fn World.size(self) -> Int { 1 + @chain_size % 5 }

fn World.buyer(self, item: Item) -> Int { item.buyer % @size() }

fn World.supplier(self, item: Item) -> Int? {
  supplier = (try item.supplier) % 5
  if supplier == @buyer(item) { none } else { supplier }
}

fn World.received(self, at: Int) -> Int { @sold + @firms[at..@size()].sum(firm => firm.in_stock) }

fn World.sheet(self) -> Sheet {
  firms =
    @firms.map(firm => company("", firm.coin.currency(), firm.method, Hundredths.units(firm.share)))
  var sheet = Sheet("", firms[0], @received(0))
  for at in 1..@size() { _ = sheet.add_to_chain(firms[at]) }
  for at in @size()..5 { _ = sheet.add_supplier(firms[at]) }
  for at in 0..@size() { sheet.set_stock(CompanyId(at), @firms[at].in_stock) }
  for item in @items { sheet.add_cost(@cost(item)) }

  sheet.reporting = @reporting.currency()
  sheet.rates.base = :eur
  sheet.rates.entered[:usd] = 1.0873
  sheet.rates.entered[:jpy] = 163.41
  sheet.market_price = Quote { price: Price.units(@market_cents * 1000), currency: :usd }
  sheet.set_principal(@principal.map(at => CompanyId(at % @size())))
  sheet
}

fn World.cost(self, item: Item) -> Cost {
  Cost {
    name: "",
    kind: item.kind,
    buyer: CompanyId(@buyer(item)),
    supplier: if @supplier(item) is some(at) { :group(CompanyId(at)) } else { :outside("") },
    quote: Quote {
      price: Price.units(item.cents * 100),
      currency: item.coin.currency(),
      per: item.per + 1,
    },
    is_passed_through: item.is_passed,
  }
}

fn Item.euros(self) -> F64 { F64(@cents) / 100.0 / F64(@per + 1) / per_euro(@coin) }

fn Firm.factor(self) -> F64 {
  share = F64(@share) / 10_000.0
  if @method == :markup { 1.0 + share } else { 1.0 / (1.0 - share) }
}

fn World.charged(self, item: Item) -> F64 {
  if @supplier(item) is some(at) { item.euros() * @firms[at].factor() } else { item.euros() }
}

fn World.own_costs(self, at: Int) -> F64 {
  @items.filter(item => @buyer(item) == at and not item.is_passed).sum(item => @charged(item))
}

// The price of the goods, in euros, without what's passed through.
fn World.price(self, at: Int) -> F64 {
  if at < 0 { return 0.0 }
  if @principal is none or at < (@principal else 0) % @size() {
    return (@price(at - 1) + @own_costs(at)) * @firms[at].factor()
  }

  if at == @size() - 1 {
    passed = @items.filter(item => item.is_passed).sum(item => item.euros())
    return F64(@market_cents) / 10.0 / per_euro(:usd) - passed
  }

  max(@price(at + 1) / @firms[at + 1].factor() - @own_costs(at + 1), 0.0)
}

// What one company earns on each unit as it reaches the warehouse at `at`.
fn World.markup_on_arrival(self, earner: Int, at: Int) -> F64 {
  supplied =
    @items.filter(item => @buyer(item) == at and @supplier(item) == earner and not item.is_passed)
  supplied.sum(item => @charged(item) - item.euros())
    + if earner == at - 1 { @price(earner) - @price(earner - 1) - @own_costs(earner) } else { 0.0 }
}

// Customers are the warehouse after the last.
fn World.profit(self, earner: Int, of_stock_only: Bool) -> F64 {
  var total = 0.0
  for at in 0..=@size() {
    units = @received(at) - (if of_stock_only { @sold } else { 0 })
    total += F64(units) * @markup_on_arrival(earner, at)
  }

  total
}

// Rounding a few dozen figures to cents can move a total this far.
fn World.is_near(self, amount: Int, euros: F64) -> Bool {
  reported = F64(amount) / F64(@reporting.currency().coins) / per_euro(@reporting)
  (reported - euros).abs() <= 0.1
}

test "each company's profit, and how much of it is in stock, is the model's" (world: World) {
  books = work_out(world.sheet()).books
  for at in 0..5 {
    expect world.is_near(books.account(CompanyId(at)).profit(), world.profit(at, false))
    expect world.is_near(books.profit_in_stock_of(CompanyId(at)), world.profit(at, true))
  }
}

test "the group's profit is what customers paid, less what their units cost" (world: World) {
  passed = world.items.filter(item => item.is_passed).sum(item => item.euros())
  each_unit = world.price(world.size() - 1) + passed - world.items.sum(item => item.euros())
  expect world.is_near(work_out(world.sheet()).books.group_profit(), F64(world.sold) * each_unit)
}

test "at a market price, no policy moves the group's profit by a cent" (
  world: World,
  other: Policy,
) {
  var sheet = World { ..world, principal: world.principal else 0 }.sheet()
  before = work_out(sheet).books.group_profit()
  id = CompanyId(world.chain_size % 5)
  sheet.set_company(id, Company { ..sheet.company(id), policy: other })
  sheet.set_principal(CompanyId(0))
  expect work_out(sheet).books.group_profit() == before
}

test "what's passed through moves no company's profit by a cent" (world: World) {
  sheet = World { ..world, principal: none }.sheet()
  (books, without) = (work_out(sheet).books, work_out(sheet.without_passed_through()).books)
  for id, _ in sheet.companies {
    expect books.account(id).profit() == without.account(id).profit()
    expect books.profit_in_stock_of(id) == without.profit_in_stock_of(id)
  }
}
