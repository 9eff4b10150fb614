// Each company's books and the group's, in the reporting currency.
//
// A company's profit comes from its own sales, purchases, stock, expenses, royalties and
// adjustment. The group's comes only from what crossed its border. The claims on Books say that the
// two always agree.
import ./due_books { is_outcome, markup_on, paid_outside_by, sold_by, spent_by, supplied_by }
import ./flow { Movement }
import ./rounding { TooLarge }
import ./sheet { CompanyId }
import ./worth { Outlay, Worth, markups_in, outlay_in }

// What a supplier in the group spent, and what it invoiced for that.
pub data Supply { supplier: CompanyId, outlay: Outlay, invoiced: Int }

// All that one company on the chain bought and sold, apart from the goods that it received.
// `passed_on` is the cost that's passed through in the units that it sold.
pub data Trade {
  company: CompanyId,
  movement: Movement,
  outlay: Outlay,
  supplies: List<Supply>,
  invoiced: Int,
  passed_on: Int,
}

pub data Account {
  sales: Int = 0,
  bought_inside: Int = 0,
  bought_outside: Int = 0,
  stock: Int = 0,
  expenses: Int = 0,
  royalty_paid: Int = 0,
  royalties_received: Int = 0,
  adjustment: Int = 0,
}

pub spec fn profit_of(account: Account) -> Int {
  account.sales
    - (account.bought_inside + account.bought_outside - account.stock)
    - account.expenses
    + net_royalties(account)
    + account.adjustment
}

pub spec fn net_royalties(account: Account) -> Int {
  account.royalties_received - account.royalty_paid
}

pub fn Account.cost_of_sales(self) -> Int { @bought_inside + @bought_outside - @stock }

pub fn Account.royalties(self) -> Int { @royalties_received - @royalty_paid }

pub fn Account.profit(self) -> Int {
  claim result == profit_of(self)

  @sales - @cost_of_sales() - @expenses + @royalties() + @adjustment
}

pub type Accounts = Map<CompanyId, Account>

// What became of the goods at one company. Those that it sold are worth what it invoiced.
pub data Stage { company: CompanyId, movement: Movement, stock: Worth, sold: Worth }

// The last company to be posted is the one that sells outside the group, and `delivered` is what
// its customers got.
pub type Books {
  pub readonly accounts: Accounts = Map(),
  pub readonly stages: List<Stage> = [],
  pub readonly outside_sales: Int = 0,
  pub readonly delivered: Worth = Worth {},
  pub readonly expenses: Int = 0,
}
  // Company profits, less internal profit in unsold stock, are exactly the group's profit.
  claim @accounts.values().sum(profit_of) - @stages.sum(stage => markups_in(stage.stock))
    == @outside_sales - outlay_in(@delivered) - @expenses
  claim @accounts.values().sum(account => account.expenses) == @expenses
  // What one company gains by a royalty or an adjustment, another pays.
  claim @accounts.values().sum(net_royalties) == 0
  claim @accounts.values().sum(account => account.adjustment) == 0
  // Each company's profit before its expenses, its royalties and its adjustment has been earned
  // from customers, or else is in some warehouse.
  claim every id: CompanyId {
    profit_of(@account(id))
        + @account(id).expenses
        - net_royalties(@account(id))
        - @account(id).adjustment
      == @delivered.markup_of(id) + @stages.sum(stage => stage.stock.markup_of(id))
  }
  // Every other cent that left the group is in what customers got, or in some warehouse.
  claim @accounts.values().sum(account => account.bought_outside)
    == outlay_in(@delivered) + @stages.sum(stage => outlay_in(stage.stock))
  claim @outside_sales == outlay_in(@delivered) + markups_in(@delivered)
  // A company's closing stock is what's in its warehouse.
  claim every id: CompanyId {
    @account(id).stock == @stages.sum(stage => if stage.company == id {
      outlay_in(stage.stock) + markups_in(stage.stock)
    } else {
      0
    })
  }

// The same rule, for the three figures that the page shows.
pub proof fn figures_add_up(books: Books) {
  claim books.company_profits() - books.profit_in_stock() == books.group_profit()
}

pub fn Books.new() -> Books { Books {} }

pub fn Books.account(self, id: CompanyId) -> Account { @accounts.get(id) else Account {} }

pub fn Books.company_profits(self) -> Int {
  claim result == @accounts.values().sum(profit_of)

  @accounts.values().sum(account => account.profit())
}

pub fn Books.profit_in_stock(self) -> Int {
  claim result == @stages.sum(stage => markups_in(stage.stock))

  @stages.sum(stage => stage.stock.all_markups())
}

pub fn Books.profit_in_stock_of(self, id: CompanyId) -> Int {
  @stages.sum(stage => stage.stock.markup_of(id))
}

pub fn Books.group_profit(self) -> Int { @outside_sales - @delivered.outlay.total() - @expenses }

// Books an operating expense, which goes nowhere near the goods.
pub fn Books.pay_expense(edit self, payer: CompanyId, amount: Int) fails TooLarge {
  require amount >= 0
  claim identical(self, Books { ..old self, accounts: @accounts, expenses: @expenses })
  claim if succeeds { @expenses == old @expenses + amount }
  claim if succeeds {
    every id: CompanyId {
      spec was = (old self).account(id)
      @account(id).expenses == was.expenses + (if id == payer { amount } else { 0 })
        and @account(id) == Account { ..was, expenses: @account(id).expenses }
    }
  }

  @expenses = @expenses.checked_add(amount) else fail TooLarge {}
  enter(edit @accounts, payer, Account { expenses: amount })
}

// Books a royalty, which `buyer` pays to `seller`.
pub fn Books.pay_royalty(edit self, seller: CompanyId, buyer: CompanyId, amount: Int) {
  claim identical(self, Books { ..old self, accounts: @accounts })
  claim every id: CompanyId {
    spec (was, now) = ((old self).account(id), @account(id))
    now.royalties_received == was.royalties_received + (if id == seller { amount } else { 0 })
      and now.royalty_paid == was.royalty_paid + (if id == buyer { amount } else { 0 })
      and now == Account {
        ..was,
        royalty_paid: now.royalty_paid,
        royalties_received: now.royalties_received,
      }
  }

  enter(edit @accounts, seller, Account { royalties_received: amount })
  enter(edit @accounts, buyer, Account { royalty_paid: amount })
}

// Books a year-end adjustment, which `buyer` pays to `seller`.
pub fn Books.adjust(edit self, seller: CompanyId, buyer: CompanyId, amount: Int) {
  claim identical(self, Books { ..old self, accounts: @accounts })
  claim every id: CompanyId {
    spec was = (old self).account(id)
    spec gain = (if id == seller { amount } else { 0 }) - (if id == buyer { amount } else { 0 })
    @account(id).adjustment == was.adjustment + gain
      and @account(id) == Account { ..was, adjustment: @account(id).adjustment }
  }

  enter(edit @accounts, seller, Account { adjustment: amount })
  enter(edit @accounts, buyer, Account { adjustment: -amount })
}

// Adds the next company on the chain, which buys all that the one before it sold.
pub fn Books.post(take self, trade: Trade) -> Books fails TooLarge {
  claim if succeeds {
    result.outside_sales == trade.invoiced and result.expenses == old @expenses
  }

  claim if succeeds {
    result.stages.size == (old @stages).size + 1
      and identical(result.stages[..(old @stages).size], old @stages)
  }

  claim if succeeds and result.stages.last() is some(stage) {
    is_outcome(old @delivered, trade, stage) and identical(result.delivered, stage.sold)
  }

  claim if succeeds {
    every id: CompanyId {
      spec (was, now) = ((old self).account(id), result.account(id))
      now.sales == was.sales + sold_by(trade, id)
        and now.bought_outside == was.bought_outside + paid_outside_by(trade, id)
    }
  }

  claim if succeeds {
    every id: CompanyId {
      spec (was, now) = ((old self).account(id), result.account(id))
      now.expenses == was.expenses
        and now.royalty_paid == was.royalty_paid
        and now.royalties_received == was.royalties_received
        and now.adjustment == was.adjustment
    }
  }

  id = trade.company
  var accounts = @accounts, goods = @delivered
  goods.add_outlay(trade.outlay)
  post_supplies(edit accounts, edit goods, id, trade.supplies)
  stock = goods.take_stock(trade.movement, trade.passed_on)
  goods.add_markup(id, trade.invoiced - goods.total())

  entry = Account {
    sales: trade.invoiced,
    bought_inside: @outside_sales,
    bought_outside: trade.outlay.total(),
    stock: stock.total(),
  }

  enter(edit accounts, id, entry)
  stage = Stage { company: id, movement: trade.movement, stock, sold: goods }
  Books {
    accounts,
    stages: @stages + [stage],
    outside_sales: trade.invoiced,
    delivered: goods,
    expenses: @expenses,
  }
}

fn enter(edit accounts: Accounts, id: CompanyId, entry: Account) {
  claim accounts.values().sum(profit_of)
    == (old accounts).values().sum(profit_of) + profit_of(entry)

  edit account = accounts.get_or_insert(id, Account {})
  account.sales += entry.sales
  account.bought_inside += entry.bought_inside
  account.bought_outside += entry.bought_outside
  account.stock += entry.stock
  account.expenses += entry.expenses
  account.royalty_paid += entry.royalty_paid
  account.royalties_received += entry.royalties_received
  account.adjustment += entry.adjustment
}

fn post_supplies(edit accounts: Accounts, edit goods: Worth, buyer: CompanyId, supplies: [Supply]) {
  claim is_balanced_change(old accounts, old goods, accounts, goods, buyer)
  claim has_gained(old goods, goods, supplies)
  claim has_entered(old accounts, accounts, supplies)

  for at, supply in supplies {
    invariant is_balanced_change(old accounts, old goods, accounts, goods, buyer)
    invariant has_gained(old goods, goods, supplies[..at])
    invariant has_entered(old accounts, accounts, supplies[..at])

    sale = Account { sales: supply.invoiced, bought_outside: supply.outlay.total() }
    enter(edit accounts, supply.supplier, sale)
    enter(edit accounts, buyer, Account { bought_inside: supply.invoiced })
    goods.add_outlay(supply.outlay)
    goods.add_markup(supply.supplier, supply.invoiced - supply.outlay.total())
  }
}

spec fn has_entered(before: Accounts, after: Accounts, supplies: [Supply]) -> Bool {
  every id: CompanyId {
    (was, now) = (before.get(id) else Account {}, after.get(id) else Account {})
    now.sales == was.sales + supplied_by(supplies, id)
      and now.bought_outside == was.bought_outside + spent_by(supplies, id)
      and now.stock == was.stock
      and now.expenses == was.expenses
      and now.royalty_paid == was.royalty_paid
      and now.royalties_received == was.royalties_received
      and now.adjustment == was.adjustment
  }
}

spec fn has_gained(was: Worth, now: Worth, supplies: [Supply]) -> Bool {
  now.outlay.markable == was.outlay.markable + supplies.sum(it => it.outlay.markable)
    and now.outlay.passed_through
      == was.outlay.passed_through + supplies.sum(it => it.outlay.passed_through)
    and every id: CompanyId {
      now.markup_of(id) == was.markup_of(id) + markup_on(supplies, id)
    }
}

// The goods have gained just what the buyer paid, and each supplier's profit is its markup on them.
spec fn is_balanced_change(
  before: Accounts,
  was: Worth,
  after: Accounts,
  now: Worth,
  buyer: CompanyId,
) -> Bool {
  spent = outlay_in(now) - outlay_in(was)
  paid = spent + markups_in(now) - markups_in(was)
  after.values().sum(it => it.bought_outside)
      == before.values().sum(it => it.bought_outside) + spent
    and after.values().sum(it => it.expenses) == before.values().sum(it => it.expenses)
    and after.values().sum(net_royalties) == before.values().sum(net_royalties)
    and after.values().sum(it => it.adjustment) == before.values().sum(it => it.adjustment)
    and after.values().sum(profit_of) == before.values().sum(profit_of) - spent
    and every id: CompanyId {
      gain = profit_of(after.get(id) else Account {}) - profit_of(before.get(id) else Account {})
      gain + (if id == buyer { paid } else { 0 }) == now.markup_of(id) - was.markup_of(id)
    }
}
