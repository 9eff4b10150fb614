import ./fixtures { hub, lab, maker }
import ./flow { movements }

// Maker makes 10 for 800 and a design of 200, on which Lab earns 50. It sells 8 of them to Hub at
// 120 each, and Hub sells 5 for what's given.
fn two_companies(outside_sales: Int) -> Books {
  moved = movements(10, [2, 3])
  design = Supply { supplier: lab, outlay: Outlay { markable: 150 }, invoiced: 200 }
  making = Trade {
    company: maker,
    movement: moved[0],
    outlay: Outlay { markable: 800 },
    supplies: [design],
    invoiced: 960,
    passed_on: 0,
  }

  selling = Trade {
    company: hub,
    movement: moved[1],
    outlay: Outlay { passed_through: 80 },
    supplies: [],
    invoiced: outside_sales,
    passed_on: 50,
  }

  Books().post(making).post(selling)
}

test "markups on unsold units are taken out of the group's profit" {
  books = two_companies(1000)
  expect [lab, maker, hub].map(id => books.account(id).profit()) == [50, 160, 350]
  expect [lab, maker, hub].map(id => books.profit_in_stock_of(id)) == [25, 60, 0]
  expect books.stages.map(stage => stage.stock.total()) == [200, 390]
  expect books.group_profit() == 1000 - 5 * (80 + 15 + 10)
}

test "a sale at a loss is the seller's loss, and the group's" {
  books = two_companies(400)
  expect books.account(hub).profit() == -250
  expect books.group_profit() == -125
}
