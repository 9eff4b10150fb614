// What has to be posted to the books, in terms of the sheet and its invoices. This is only for
// claims, and calls none of the code that it judges.
import ./books { Account, Books, Stage, Supply, Trade }
import ./due_invoices { bought_at, passed_up_to, spent_on }
import ./invoices { Invoice }
import ./legs { Leg }
import ./sheet { CompanyId, Cost, Sheet }
import ./worth { Outlay, Worth, due_share, markups_in, outlay_in }

pub spec fn reported_on(invoice: Invoice) -> Int { invoice.lines.sum(line => line.reported) }

pub spec fn markable_in(sheet: Sheet, costs: [Cost], units: Int) -> Int {
  costs.sum(cost => if cost.is_passed_through { 0 } else { spent_on(sheet, cost, units) })
}

pub spec fn passed_in(sheet: Sheet, costs: [Cost], units: Int) -> Int {
  costs.sum(cost => if cost.is_passed_through { spent_on(sheet, cost, units) } else { 0 })
}

pub spec fn is_outlay(sheet: Sheet, costs: [Cost], units: Int, outlay: Outlay) -> Bool {
  outlay.markable == markable_in(sheet, costs, units)
    and outlay.passed_through == passed_in(sheet, costs, units)
}

// A leg's trade has just its invoices, and what its costs come to for the units that it had.
pub spec fn is_true_trade(sheet: Sheet, at: Int, leg: Leg) -> Bool {
  require 0 <= at < sheet.chain.size

  (trade, costs) = (leg.trade, bought_at(sheet, at))
  received = trade.movement.received
  trade.company == sheet.chain[at].company
    and trade.invoiced == reported_on(leg.sale)
    and trade.passed_on == passed_in(sheet, passed_up_to(sheet, at), trade.movement.sold)
    and is_outlay(sheet, costs.filter(cost => cost.supplier is :outside(_)), received, trade.outlay)
    and trade.supplies.size == leg.supplies.size
    and every i, supply in trade.supplies {
      is_true_supply(sheet, costs, received, leg.supplies[i], supply)
    }
}

pub spec fn is_true_supply(
  sheet: Sheet,
  costs: [Cost],
  units: Int,
  invoice: Invoice,
  supply: Supply,
) -> Bool {
  supplied = costs.filter(cost => cost.supplier == :group(invoice.seller))
  supply.supplier == invoice.seller
    and supply.invoiced == reported_on(invoice)
    and is_outlay(sheet, supplied, units, supply.outlay)
}

// Each leg is posted once, in order, to the goods that the one before it sold.
pub spec fn are_posted(legs: [Leg], books: Books) -> Bool {
  books.stages.size == legs.size
    and identical(books.delivered, arrived_at(books, legs.size))
    and every at, leg in legs {
      is_outcome(arrived_at(books, at), leg.trade, books.stages[at])
    }
}

// With the claims on Books, this fixes every figure in every account.
pub spec fn are_entered(legs: [Leg], books: Books) -> Bool {
  every id: CompanyId {
    books.account(id).sales == legs.sum(leg => sold_by(leg.trade, id))
      and books.account(id).bought_outside == legs.sum(leg => paid_outside_by(leg.trade, id))
  }
}

pub spec fn arrived_at(books: Books, at: Int) -> Worth {
  require 0 <= at <= books.stages.size

  if at == 0 { Worth {} } else { books.stages[at - 1].sold }
}

// What a trade makes of the goods that arrived. The warehouse keeps its units' share of the outside
// costs and of every company's markup, and the seller's own markup is on the sold units alone.
pub spec fn is_outcome(arrived: Worth, trade: Trade, stage: Stage) -> Bool {
  (stock, sold) = (stage.stock, stage.sold)
  markable =
    arrived.outlay.markable + trade.outlay.markable + trade.supplies.sum(it => it.outlay.markable)
  passed = arrived.outlay.passed_through
    + trade.outlay.passed_through
    + trade.supplies.sum(it => it.outlay.passed_through)
  stage.company == trade.company
    and stage.movement == trade.movement
    and stock.outlay.markable == due_share(markable, trade.movement)
    and sold.outlay.markable == markable - stock.outlay.markable
    and sold.outlay.passed_through == trade.passed_on
    and stock.outlay.passed_through == passed - trade.passed_on
    and outlay_in(sold) + markups_in(sold) == trade.invoiced
    and every id: CompanyId {
      markup = arrived.markup_of(id) + markup_on(trade.supplies, id)
      stock.markup_of(id) == due_share(markup, trade.movement)
        and (id == trade.company or sold.markup_of(id) == markup - stock.markup_of(id))
    }
}

pub spec fn sold_by(trade: Trade, id: CompanyId) -> Int {
  supplied_by(trade.supplies, id) + if id == trade.company { trade.invoiced } else { 0 }
}

pub spec fn paid_outside_by(trade: Trade, id: CompanyId) -> Int {
  spent_by(trade.supplies, id) + if id == trade.company { total_of(trade.outlay) } else { 0 }
}

pub spec fn supplied_by(supplies: [Supply], id: CompanyId) -> Int {
  supplies.sum(it => if it.supplier == id { it.invoiced } else { 0 })
}

pub spec fn spent_by(supplies: [Supply], id: CompanyId) -> Int {
  supplies.sum(it => if it.supplier == id { total_of(it.outlay) } else { 0 })
}

pub spec fn total_of(outlay: Outlay) -> Int { outlay.markable + outlay.passed_through }

pub spec fn markup_on(supplies: [Supply], id: CompanyId) -> Int {
  supplied_by(supplies, id) - spent_by(supplies, id)
}

// The books differ in nothing but their expenses, royalties and adjustments.
pub spec fn have_same_trades(was: Books, now: Books) -> Bool {
  identical(now.stages, was.stages)
    and identical(now.delivered, was.delivered)
    and now.outside_sales == was.outside_sales
    and every id: CompanyId {
      (before, after) = (was.account(id), now.account(id))
      after == Account {
        ..before,
        expenses: after.expenses,
        royalty_paid: after.royalty_paid,
        royalties_received: after.royalties_received,
        adjustment: after.adjustment,
      }
    }
}

pub spec fn has_no_royalties(books: Books) -> Bool {
  every id: CompanyId {
    books.account(id).royalty_paid == 0 and books.account(id).royalties_received == 0
  }
}

pub spec fn has_only_trades(books: Books) -> Bool {
  books.expenses == 0 and has_no_royalties(books) and every id: CompanyId {
    books.account(id).expenses == 0 and books.account(id).adjustment == 0
  }
}
