// All that the adviser enters. Everything else is worked out from it.
import json { Json }
import ./arms_length { Range }
import ./flow { Units }
import ./money { Currency, Price, Quote, Rates }
import ./policy { Hundredths, Policy }
import ./rounding { TooLarge, largest }

pub type CompanyId = distinct Int

// An amount in a currency's smallest coin.
pub type FixedSum = Int where 0 <= it <= largest

// An operating expense. It's paid outside the group, in full, whatever the units.
pub data Expense { name: Text, currency: Currency, coins: FixedSum }

// A company sends its invoices in its `currency`.
pub data Company {
  name: Text,
  country: Text = "",
  currency: Currency,
  policy: Policy,
  expenses: List<Expense> = [],
  range: Range? = none,
}

// The percent of its sales of the goods that a company pays to the one that keeps what's left.
pub type Royalty = Hundredths where 0 <= it <= 100

// A company that the goods pass through, the units that are still in its warehouse, and its
// royalty.
pub data Stop { company: CompanyId, in_stock: Units = 0, royalty: Royalty = 0 }

pub table Kind | label: Str {
  material     | "Material"
  service      | "Service"
}

pub type Offer = Quote where it.price >= 0

pub type Supplier = outside(name: Text) | group(CompanyId)

// Something that a company on the chain buys for each unit that it makes or receives. The quote is
// always what leaves the group. A supplier inside the group adds its own markup to that.
pub data Cost {
  name: Text,
  kind: Kind,
  buyer: CompanyId,
  supplier: Supplier,
  quote: Offer,
  is_passed_through: Bool = false,
}

pub type Refusal =
  | too_much_stock(most: Int)
  | too_few_made(least: Int)
  | last_on_chain
  | supplies_itself
  | no_such_company
  | no_such_expense

// The first company on the chain makes the product, and the last sells it to outside customers. A
// company that isn't on the chain only supplies the others.
//
// If there's a `principal`, customers pay `market_price`, and the principal keeps whatever the
// others' policies leave. Otherwise customers pay the price that the chain builds up.
pub type Sheet {
  pub product: Text,
  pub reporting: Currency,
  pub rates: Rates,
  pub market_price: Offer,
  pub readonly made: Units,
  pub readonly companies: Map<CompanyId, Company>,
  pub readonly chain: List<Stop>,
  pub readonly costs: Map<Int, Cost> = Map(),
  pub readonly principal: CompanyId? = none,
  pub are_adjustments_booked: Bool = false,
}
  // The warehouses never hold more units than were made.
  claim @chain.sum(stop => stop.in_stock) <= @made
  // The chain has at least one company, and none twice.
  claim @chain.size > 0
  claim every stop in @chain { @companies.has(stop.company) }
  // allow(slow-guard): A chain has only a handful of companies.
  claim every later in 0..@chain.size {
    every earlier in 0..later { @chain[earlier].company != @chain[later].company }
  }
  // Nothing refers to a company that has gone.
  // allow(slow-guard): A chain has only a handful of companies.
  claim every _, cost in @costs { is_on(@chain, cost.buyer) }
  claim every _, cost in @costs {
    if cost.supplier is :group(id) { @companies.has(id) and id != cost.buyer }
  }
  claim if @principal is some(id) { is_on(@chain, id) }

pub Sheet is Json

fn is_on(chain: [Stop], id: CompanyId) -> Bool { chain.any(stop => stop.company == id) }

// A sheet whose chain has only the maker, which is company 0.
pub fn Sheet.new(product: Str, maker: Company, made: Units) -> Sheet {
  currency = maker.currency
  var companies = Map<CompanyId, Company>()
  companies[CompanyId(0)] = maker
  Sheet {
    product,
    reporting: currency,
    rates: Rates { base: currency },
    market_price: Quote { price: 0, currency },
    made,
    companies,
    chain: [Stop { company: CompanyId(0) }],
  }
}

pub fn Sheet.company(self, id: CompanyId) -> read Company {
  @companies.get(id) else panic("ids come from the sheet")
}

pub fn Sheet.position(self, id: CompanyId) -> Size? {
  @chain.find_where(stop => stop.company == id)
}

// Whether the company at this position gets its price from the market, and not from its costs.
pub fn Sheet.is_worked_back(self, position: Size) -> Bool {
  @chain[..=position].any(stop => stop.company == @principal)
}

pub fn Sheet.supplier_name(self, cost: Cost) -> Text {
  match cost.supplier {
    :outside(name) => if name.is_empty() { "Outside the group" } else { name }
    :group(id) => @company(id).name
  }
}

// Each cost with its id, in the order that the goods meet them.
pub fn Sheet.costs_in_order(self) -> List<(Int, Cost)> {
  @costs.map((id, cost) => (id, cost)).sorted_by(((_, cost)) => @position(cost.buyer) else 0)
}

// The companies on the chain come first, and then their suppliers.
pub fn Sheet.rank(self, id: CompanyId) -> Size { @position(id) else @chain.size }

pub fn Sheet.companies_in_order(self) -> List<CompanyId> {
  claim is_permutation(result, @companies.keys())

  @companies.keys().sorted_by(id => @rank(id))
}

pub fn Sheet.has_expenses(self) -> Bool {
  @companies.any((_, company) => not company.expenses.is_empty())
}

pub fn Sheet.has_ranges(self) -> Bool { @companies.any((_, company) => company.range is not none) }

pub fn Sheet.costs_of(self, buyer: CompanyId) -> List<Cost> {
  @costs.values().filter(cost => cost.buyer == buyer)
}

pub fn Sheet.without_passed_through(self) -> Sheet {
  claim identical(
    result.costs.entry_list(),
    @costs.entry_list().filter(entry => not entry.value.is_passed_through),
  )
  claim identical(result.costs.values(), @costs.values().filter(cost => not cost.is_passed_through))
  claim identical(result, Sheet { ..self, costs: result.costs })

  var sheet = copy self
  sheet.costs.retain((_, cost) => not cost.is_passed_through)
  sheet
}

// The currencies that some figure depends on, in the order of their codes.
pub fn Sheet.currencies(self) -> List<Currency> {
  Currency.all.filter(
    currency => currency == @reporting
      or (@principal is not none and currency == @market_price.currency)
      or @companies.any((_, company) => company.currency == currency)
      or @companies.any((_, company) => company.expenses.any(it => it.currency == currency))
      or @costs.any((_, cost) => cost.quote.currency == currency)
  )
}

pub fn Sheet.currencies_without_rates(self) -> List<Currency> {
  used = @currencies()
  if used.size == 1 { [] } else { used.filter(currency => @rates.is_placeholder(currency)) }
}

pub fn Sheet.units_in_stock(self) -> Int { @chain.sum(stop => stop.in_stock) }

// Customers have bought all that isn't in a warehouse. No change to the companies may move this.
spec fn Sheet.units_bought(self) -> Int { @made - @chain.sum(stop => stop.in_stock) }

pub fn Sheet.set_made(edit self, units: Units) fails Refusal {
  claim succeeds == (units >= old @units_in_stock())
  claim if succeeds { @made == units } else { @made == old @made }
  claim identical(self, Sheet { ..old self, made: @made })

  if units < @units_in_stock() { fail :too_few_made(@units_in_stock()) }
  @made = units
}

// The most that a warehouse could hold, given what the others do.
pub fn Sheet.room_at(self, position: Size) -> Int {
  require position < @chain.size

  @made - @units_in_stock() + @chain[position].in_stock
}

pub fn Sheet.set_stock(edit self, id: CompanyId, count: Int) fails Refusal {
  require count >= 0

  // Stock is refused only if the warehouses would hold more than was made.
  claim if (old self).position(id) is some(at) {
    spec others = (old @chain).sum(stop => stop.in_stock) - (old @chain)[at].in_stock
    succeeds == (others + count <= @made) and (fails or @chain[at].in_stock == count)
  }

  // The other warehouses are unchanged, and so is the rest of the sheet.
  claim @chain.size == old @chain.size
  claim every at, stop in old @chain {
    spec units = if succeeds and stop.company == id { count } else { stop.in_stock }
    @chain[at].company == stop.company
      and @chain[at].in_stock == units
      and @chain[at].royalty == stop.royalty
  }

  claim identical(self, Sheet { ..old self, chain: @chain })

  position = @position(id) else fail :no_such_company
  if count > @room_at(position) { fail :too_much_stock(@room_at(position)) }
  @chain[position].in_stock = count
}

pub fn Sheet.set_royalty(edit self, id: CompanyId, royalty: Royalty) fails Refusal {
  claim succeeds == is_on(old @chain, id)
  claim @chain.size == old @chain.size
  claim every at, was in old @chain {
    @chain[at] == if was.company == id { Stop { ..was, royalty } } else { was }
  }

  claim identical(self, Sheet { ..old self, chain: @chain })

  position = @position(id) else fail :no_such_company
  @chain[position].royalty = royalty
}

// Ids are reused, lowest first, since a company's id also picks its color.
pub fn Sheet.add_supplier(edit self, company: Company) -> CompanyId {
  var id = 0
  while @companies.has(CompanyId(id)) { id += 1 }
  @companies[CompanyId(id)] = company
  CompanyId(id)
}

// Adds a company at the end of the chain.
pub fn Sheet.add_to_chain(edit self, company: Company) -> CompanyId {
  claim @units_bought() == (old self).units_bought()

  id = @add_supplier(company)
  @chain.push(Stop { company: id })
  id
}

pub fn Sheet.set_company(edit self, id: CompanyId, company: Company) fails Refusal {
  if not @companies.has(id) { fail :no_such_company }
  @companies[id] = company
}

pub fn Sheet.set_range(edit self, id: CompanyId, range: Range?) fails Refusal {
  claim succeeds == (old @companies).has(id)
  claim every other, was in old @companies {
    @companies.get(other) == if other == id { Company { ..was, range } } else { was }
  }

  claim identical(self, Sheet { ..old self, companies: @companies })

  edit company = @companies.get(id) else fail :no_such_company
  company.range = range
}

pub fn Sheet.set_principal(edit self, principal: CompanyId?) fails Refusal {
  if principal is some(id) and not is_on(@chain, id) { fail :no_such_company }
  @principal = principal
}

// Moves a company to another place on the chain, with its stock, its royalty and its costs.
pub fn Sheet.move(edit self, id: CompanyId, to: Size) fails Refusal {
  claim succeeds == is_on(old @chain, id)
  claim if succeeds { @chain[min(to, @chain.size - 1)].company == id }
  claim is_permutation(@chain, old @chain)
  claim @units_bought() == (old self).units_bought()
  claim identical(self, Sheet { ..old self, chain: @chain })

  var at = @position(id) else fail :no_such_company
  while at > to {
    @chain.swap(at, at - 1)
    at -= 1
  }

  while at < to and at + 1 < @chain.size {
    @chain.swap(at, at + 1)
    at += 1
  }
}

// Whose warehouse takes the stock at this position if its company is removed. That's the one before
// it, or the next if it's the maker, and none if it's alone on the chain.
pub fn Sheet.heir_of(self, position: Size) -> Size? {
  if position > 0 { position - 1 } else if @chain.size > 1 { 1 } else { none }
}

// What the company bought goes with it, and its stock stays unsold. What it supplied is still a
// real cost, and so comes from outside the group from now on.
pub fn Sheet.remove_company(edit self, id: CompanyId) fails Refusal {
  spec is_alone = old @chain.size == 1 and is_on(old @chain, id)
  claim succeeds == ((old @companies).has(id) and not is_alone)
  claim @units_bought() == (old self).units_bought()

  // Its units go to the warehouse before it, or to the next if it was the maker, and no others
  // move.
  claim if succeeds and (old self).position(id) is some(gone) {
    @chain.size == old @chain.size - 1 and every at, stop in @chain {
      spec was = (old @chain)[if at < gone { at } else { at + 1 }]
      spec moved = if at == max(gone - 1, 0) { (old @chain)[gone].in_stock } else { 0 }
      stop.company == was.company
        and stop.in_stock == was.in_stock + moved
        and stop.royalty == was.royalty
    }
  }

  // The other companies' costs all stay, and change only in who supplies them.
  claim if succeeds {
    every number, cost in old @costs {
      spec supplier = if cost.supplier == :group(id) {
        Supplier.outside((old @companies)[id].name)
      } else {
        cost.supplier
      }

      if cost.buyer == id {
        not @costs.has(number)
      } else {
        @costs.get(number) == Cost { ..cost, supplier }
      }
    }
  }

  // Any other company that keeps what's left still does, and nothing else on the sheet changes.
  claim @principal == if succeeds and old @principal == id { none } else { old @principal }
  claim every other, company in old @companies {
    if succeeds and other == id { not @companies.has(id) } else { @companies.get(other) == company }
  }

  claim identical(self, Sheet {
    ..old self,
    companies: @companies,
    chain: @chain,
    costs: @costs,
    principal: @principal,
  })

  name = copy (@companies.get(id) else fail :no_such_company).name
  if @position(id) is some(position) {
    heir = @heir_of(position) else fail :last_on_chain
    @chain[heir].in_stock += @chain[position].in_stock
    _ = @chain.remove(position)
  }

  @costs.retain((_, cost) => cost.buyer != id)
  for _, edit cost in @costs {
    if cost.supplier == :group(id) { cost.supplier = :outside(name) }
  }

  if @principal == id { @principal = none }
  @companies.retain((other, _) => other != id)
}

pub fn Sheet.add_cost(edit self, cost: Cost) fails Refusal {
  claim if cost.is_passed_through {
    identical(@without_passed_through(), (old self).without_passed_through())
  }

  claim if succeeds { identical(@costs.values(), (old @costs).values() + [cost]) }
  claim identical(self, Sheet { ..old self, costs: @costs })

  proof maps_go_by_entries()
  var id = 0
  while @costs.has(id) { id += 1 }
  @set_cost(id, cost)
}

pub fn Sheet.set_cost(edit self, id: Int, cost: Cost) fails Refusal {
  // The cost is kept just as it was entered, and nothing else changes.
  claim if succeeds { @costs.get(id) == cost } else { identical(self, old self) }
  claim every other: Int { other == id or @costs.get(other) == (old @costs).get(other) }
  claim identical(self, Sheet { ..old self, costs: @costs })

  if not is_on(@chain, cost.buyer) { fail :no_such_company }
  if cost.supplier is :group(supplier) {
    if not @companies.has(supplier) { fail :no_such_company }
    if supplier == cost.buyer { fail :supplies_itself }
  }

  @costs[id] = cost
}

pub fn Sheet.remove_cost(edit self, id: Int) { @costs.retain((other, _) => other != id) }

// Which of its payer's expenses one is.
pub data ExpenseId { payer: CompanyId, index: Size }

pub fn Sheet.expense(self, id: ExpenseId) -> read Expense? {
  (try @companies.get(id.payer)).expenses.get(id.index)
}

// What an expense comes to in the reporting currency.
pub fn Sheet.reported(self, expense: Expense) -> Int fails TooLarge {
  @rates.convert_amount(expense.coins, expense.currency, @reporting)
}

pub fn Sheet.add_expense(edit self, payer: CompanyId, expense: Expense) fails Refusal {
  claim succeeds == (old @companies).has(payer)
  claim every id, was in old @companies {
    @companies.get(id) is some(now)
      and now == Company { ..was, expenses: now.expenses }
      and now.expenses == if id == payer { was.expenses + [expense] } else { was.expenses }
  }

  claim identical(self, Sheet { ..old self, companies: @companies })

  edit company = @companies.get(payer) else fail :no_such_company
  company.expenses.push(expense)
}

// The expense keeps its place, unless it goes to another payer.
pub fn Sheet.set_expense(edit self, id: ExpenseId, payer: CompanyId, expense: Expense)
    fails Refusal {
  claim succeeds == ((old self).expense(id) is not none and (old @companies).has(payer))
  claim if succeeds and payer == id.payer { @expense(id) == expense }
  claim if succeeds and payer != id.payer { @companies.get(payer)?.expenses.last() == expense }
  claim identical(self, Sheet { ..old self, companies: @companies })

  if @expense(id) is none { fail :no_such_expense }
  if payer == id.payer {
    @companies[payer].expenses[id.index] = expense
  } else {
    @add_expense(payer, expense)
    @remove_expense(id)
  }
}

pub fn Sheet.remove_expense(edit self, id: ExpenseId) fails Refusal {
  if @expense(id) is none { fail :no_such_expense }
  _ = @companies[id.payer].expenses.remove(id.index)
}
