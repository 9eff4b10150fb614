// What some goods are worth on a company's books, taken apart by where the money went. All the
// amounts are in the reporting currency.
import ./flow { Movement }
import ./rounding { TooLarge, nearest, scale }
import ./sheet { CompanyId }

// Money that has left the group.
pub data Outlay { markable: Int = 0, passed_through: Int = 0 }

pub fn Outlay.total(self) -> Int { @markable + @passed_through }

// A markup is negative if its company sold at a loss.
pub data Worth { outlay: Outlay = Outlay {}, markups: Map<CompanyId, Int> = Map() }

// The two parts of a Worth, for claims, whose sums can't overflow.
pub spec fn outlay_in(worth: Worth) -> Int { worth.outlay.markable + worth.outlay.passed_through }

pub spec fn markups_in(worth: Worth) -> Int { worth.markups.values().sum() }

pub fn Worth.all_markups(self) -> Int { @markups.values().sum() }

pub fn Worth.markup_of(self, id: CompanyId) -> Int { @markups.get(id) else 0 }

pub fn Worth.total(self) -> Int { @outlay.total() + @all_markups() }

pub fn Worth.add_outlay(edit self, outlay: Outlay) {
  @outlay.markable += outlay.markable
  @outlay.passed_through += outlay.passed_through
}

pub fn Worth.add_markup(edit self, id: CompanyId, amount: Int) {
  @markups.get_or_insert(id, 0) += amount
}

// Each unit that a company had carries an equal part of an amount, so this much is in stock.
pub spec fn due_share(amount: Int, movement: Movement) -> Int {
  claim if movement.in_stock == 0 { result == 0 }
  claim if movement.in_stock > 0 and movement.sold == 0 { result == amount }

  if movement.received == 0 { 0 } else { nearest(amount * movement.in_stock, movement.received) }
}

// The part of an amount that belongs to the units in stock.
fn share_in_stock(amount: Int, movement: Movement) -> Int fails TooLarge {
  claim if succeeds { result == due_share(amount, movement) }

  if movement.in_stock == 0 { return 0 }
  scale(amount, movement.in_stock, movement.received)
}

// Takes out the units that stay in the warehouse, and leaves those that are sold. Each part is
// shared by units, except that the sold ones keep exactly the costs that their invoice passes on.
pub fn Worth.take_stock(edit self, movement: Movement, passed_on: Int) -> Worth fails TooLarge {
  claim if succeeds {
    markups_in(result) + markups_in(self) == markups_in(old self)
  }

  claim if succeeds { outlay_in(result) + outlay_in(self) == outlay_in(old self) }

  claim if succeeds {
    every id: CompanyId {
      result.markup_of(id) + @markup_of(id) == (old self).markup_of(id)
    }
  }

  claim if succeeds { @outlay.passed_through == passed_on }
  claim if succeeds {
    result.outlay.markable == due_share((old self).outlay.markable, movement)
  }

  claim if succeeds {
    result.outlay.markable + @outlay.markable == (old self).outlay.markable
  }

  claim if succeeds {
    every id: CompanyId {
      result.markup_of(id) == due_share((old self).markup_of(id), movement)
    }
  }

  var stock = Worth {}
  stock.outlay.markable = share_in_stock(@outlay.markable, movement)
  stock.outlay.passed_through = @outlay.passed_through - passed_on
  @outlay = Outlay { markable: @outlay.markable - stock.outlay.markable, passed_through: passed_on }

  markups = copy @markups
  for id, markup in markups {
    invariant markups_in(stock) + markups_in(self) == markups_in(old self)
    invariant every other: CompanyId {
      stock.markup_of(other)
        == if _rest.has(other) { 0 } else { due_share((old self).markup_of(other), movement) }
    }

    share = share_in_stock(markup, movement)
    stock.add_markup(id, share)
    @add_markup(id, -share)
  }

  stock
}
