// How a batch's units move along the chain. The adviser enters how many were made and how many are
// still in each warehouse, and each company has sold the rest.

pub const most_units = 1_000_000_000

pub type Units = Int where 0 <= it <= most_units

// No company sells more units than it made or received, and none goes missing.
pub type Movement {
  pub readonly received: Units,
  pub readonly in_stock: Units,
  pub readonly sold: Units,
}
  claim @sold + @in_stock == @received

// One movement for each company, given the stock of each.
pub fn movements(made: Units, stock: [Units]) -> List<Movement> {
  require stock.sum() <= made
  claim result.size == stock.size
  claim every i in 0..result.size { result[i].in_stock == stock[i] }

  // The first company has what it made, and each of the others what was sold to it.
  claim if result.size > 0 { result[0].received == made }
  claim every i in 1..result.size { result[i].received == result[i - 1].sold }

  var moved = List<Movement>(), received: Units = made
  for in_stock in stock {
    sold = received - in_stock
    moved.push(Movement { received, in_stock, sold })
    received = sold
  }

  moved
}

test "each company sells what it doesn't keep" {
  expect movements(100, [10, 0, 90]) == [
    Movement { received: 100, in_stock: 10, sold: 90 },
    Movement { received: 90, in_stock: 0, sold: 90 },
    Movement { received: 90, in_stock: 90, sold: 0 },
  ]
}
