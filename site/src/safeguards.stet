// What an adviser relies on, worded without the rules for working a sheet out. Each lemma holds for
// any report that work_out returns, since that claims `is_worked_out`.
import ./books { Supply }
import ./due_books {
  arrived_at, is_outlay, is_true_supply, is_true_trade, markable_in, markup_on, passed_in,
  reported_on,
}
import ./due_invoices {
  are_supplies, as_due, bought_at, due_at_cost, due_from, is_bought_by, is_sale, is_supply,
  passed_up_to, spent_on,
}
import ./invoices { Invoice, Line }
import ./money { Charge, Currency }
import ./report { Leg, Report, is_worked_out }
import ./sheet { Company, CompanyId, Cost, Sheet }
import ./worth { markups_in }

part proofs/safeguards

// The group has paid each cost once, for the units that its buyer made or received.
pub proof fn no_cost_is_lost_or_paid_twice(report: Report, at: Size) {
  require is_worked_out(report) and at < report.sheet.chain.size

  spec (sheet, stage) = (report.sheet, report.books.stages[at])
  spec (costs, units) = (bought_at(sheet, at), stage.movement.received)
  spec arrived = arrived_at(report.books, at)
  claim stage.stock.outlay.markable + stage.sold.outlay.markable
    == arrived.outlay.markable + markable_in(sheet, costs, units)
  claim stage.stock.outlay.passed_through + stage.sold.outlay.passed_through
    == passed_in(sheet, passed_up_to(sheet, at), units)

  each_cost_is_paid_once(sheet, at, report.legs[at])
  passed_costs_gather(sheet, at, units)
}

// An empty warehouse has no cost and no profit in it.
pub proof fn empty_warehouse_holds_nothing(report: Report, at: Size, id: CompanyId) {
  require is_worked_out(report) and at < report.sheet.chain.size
  require report.sheet.chain[at].in_stock == 0

  spec stock = report.books.stages[at].stock
  claim stock.outlay.markable == 0 and stock.outlay.passed_through == 0 and stock.markup_of(id) == 0

  no_cost_is_lost_or_paid_twice(report, at)
}

// A warehouse that has sold none of its units holds every markup that was charged on them.
pub proof fn full_warehouse_holds_every_markup(report: Report, at: Size, id: CompanyId) {
  require is_worked_out(report) and at < report.sheet.chain.size

  spec trade = report.legs[at].trade

  require 0 < trade.movement.received == report.sheet.chain[at].in_stock

  claim report.books.stages[at].stock.markup_of(id)
    == arrived_at(report.books, at).markup_of(id) + markup_on(trade.supplies, id)
}

// Until a customer buys, the group has earned nothing, and all the companies' profit is in stock.
pub proof fn nothing_is_earned_without_a_sale(report: Report) {
  require is_worked_out(report)
  require report.sheet.chain.sum(stop => stop.in_stock) == report.sheet.made
  claim report.books.group_profit() == 0
  claim report.books.profit_in_stock() == report.books.company_profits()

  units_run_out(report, report.sheet.chain.size - 1)
  no_units_are_worth_nothing(report, report.sheet.chain.size - 1)
}

// On the books, the markups in an invoice are all in its line for the goods. Its other lines are
// just the costs that it passes through.
pub proof fn only_the_goods_carry_markups(report: Report, at: Size) {
  require is_worked_out(report) and at < report.sheet.chain.size
  require report.sheet.principal is none or at + 1 < report.sheet.chain.size

  spec (sold, lines) = (report.books.stages[at].sold, report.legs[at].sale.lines)
  claim sold.outlay.markable + markups_in(sold) == lines[0].reported

  spec (sheet, units) = (report.sheet, report.legs[at].trade.movement.sold)
  lines_at_cost_add_up(
    sheet,
    passed_up_to(sheet, at),
    units,
    report.prices[at].currency,
    lines[1..],
  )
}

// What a supplier in the group earns on an invoice comes only from costs that aren't passed
// through.
pub proof fn suppliers_earn_nothing_on_passed_costs(report: Report, at: Size, i: Size) {
  require is_worked_out(report)
    and at < report.sheet.chain.size
    and i < report.legs[at].supplies.size

  spec (supply, lines) = (report.legs[at].trade.supplies[i], report.legs[at].supplies[i].lines)
  claim lines.sum(line => if line.is_at_cost { line.reported } else { 0 })
    == supply.outlay.passed_through

  spec (units, seller) =
    (report.legs[at].trade.movement.received, report.legs[at].supplies[i].seller)
  spec supplied = bought_at(report.sheet, at).filter(cost => cost.supplier == :group(seller))
  prove is_supply(report.sheet, at, units, report.legs[at].supplies[i])
  prove is_true_supply(
    report.sheet,
    bought_at(report.sheet, at),
    units,
    report.legs[at].supplies[i],
    supply,
  )
  supplied_lines_add_up(report.sheet, report.sheet.companies[seller], supplied, units, lines)
}
