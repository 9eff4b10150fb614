// What an adviser relies on, worded without the rules for working a sheet out. Each lemma holds for
// any report that work_out returns, since that claims `is_worked_out`.
import ./books { Account, Supply, profit_of }
import ./due_books {
  arrived_at, is_outlay, is_true_supply, is_true_trade, markable_in, markup_on, passed_in,
  reported_on, sold_by,
}
import ./due_invoices {
  are_supplies, as_due, bought_at, due_at_cost, due_from, is_bought_by, is_sale, is_supply,
  passed_up_to, spent_on,
}
import ./due_prices { are_prices_of, company_at, markable_costs, price_in }
import ./due_royalties { billed_by, billed_to }
import ./due_year_end {
  due_base, due_expenses, is_assessment, passed_on_in, tested_profit, total_costs,
}
import ./invoices { Invoice, Line, LumpSum }
import ./legs { Leg }
import ./money { Charge, Currency }
import ./policy { Policy }
import ./report { Report, is_worked_out }
import ./rounding { nearest }
import ./sheet { Company, CompanyId, Cost, Sheet }
import ./worth { markups_in, outlay_in }
import ./year_end { Assessment }

part proofs/safeguards

// Each company on the chain that has a percent earns it on one unit, before amounts are rounded,
// unless customers pay too little to leave a price for the goods that it buys.
pub proof fn each_price_earns_its_percent(report: Report, at: Size) {
  require is_worked_out(report) and at < report.sheet.chain.size
  require report.sheet.chain[at].company != report.sheet.principal

  spec (sheet, own, price) = (report.sheet, markable_costs(report.sheet, at), report.prices[at])
  spec bought = if at == 0 { Charge { ..price, price: 0 } } else { report.prices[at - 1] }
  spec is_built_up = every earlier in 0..at { sheet.chain[earlier].company != sheet.principal }

  require is_built_up or bought.price > 0

  spec (policy, from, to) = (
    company_at(sheet, at).policy,
    sheet.rates.exact_rate(bought.currency),
    sheet.rates.exact_rate(price.currency),
  )
  claim earns(policy, i128(bought.price), from, to, own, i128(price.price))

  if is_built_up {
    price_is_built_up(sheet, report.prices, at, bought)
    built_up_price_earns(policy, i128(bought.price), from, to, own)
  } else {
    price_is_worked_back(sheet, report.prices, at)
    worked_back_price_earns(policy, i128(price.price), from, to, own)
  }
}

// A company pays `bought` for the goods, in a currency whose rate is `from`, and `own` for its
// other costs. Its profit is its percent, but for one step of a UnitPrice in each of the two
// currencies. Every figure is multiplied by `from`, so that nothing here is rounded.
spec fn earns(policy: Policy, bought: Int, from: Int, to: Int, own: Int, price: Int) -> Bool {
  (cost, sales) = (bought * to + own * from, price * from)
  base = if policy.method == :markup { cost } else { sales }
  miss = (sales - cost) * 100_00 - base * policy.percent.units
  most = (from + to) * (100_00 + policy.percent.units)
  -most <= miss <= most
}

// The group has paid each cost once, for the units that its buyer made or received.
pub proof fn no_cost_is_lost_or_paid_twice(report: Report, at: Size) {
  require is_worked_out(report) and at < report.sheet.chain.size

  spec (sheet, stage) = (report.sheet, report.books.stages[at])
  spec (costs, units) = (bought_at(sheet, at), stage.movement.received)
  spec arrived = arrived_at(report.books, at)
  claim stage.stock.outlay.markable + stage.sold.outlay.markable
    == arrived.outlay.markable + markable_in(sheet, costs, units)
  claim stage.stock.outlay.passed_through + stage.sold.outlay.passed_through
    == passed_in(sheet, passed_up_to(sheet, at), units)

  each_cost_is_paid_once(sheet, at, report.legs[at])
  passed_costs_gather(sheet, at, units)
}

// An empty warehouse has no cost and no profit in it.
pub proof fn empty_warehouse_holds_nothing(report: Report, at: Size, id: CompanyId) {
  require is_worked_out(report) and at < report.sheet.chain.size
  require report.sheet.chain[at].in_stock == 0

  spec stock = report.books.stages[at].stock
  claim stock.outlay.markable == 0 and stock.outlay.passed_through == 0 and stock.markup_of(id) == 0

  no_cost_is_lost_or_paid_twice(report, at)
}

// A warehouse that has sold none of its units holds every markup that was charged on them.
pub proof fn full_warehouse_holds_every_markup(report: Report, at: Size, id: CompanyId) {
  require is_worked_out(report) and at < report.sheet.chain.size

  spec trade = report.legs[at].trade

  require 0 < trade.movement.received == report.sheet.chain[at].in_stock

  claim report.books.stages[at].stock.markup_of(id)
    == arrived_at(report.books, at).markup_of(id) + markup_on(trade.supplies, id)
}

// Until a customer buys, the group has earned nothing to pay its expenses with, and all the
// companies' profit before those is in stock.
pub proof fn nothing_is_earned_without_a_sale(report: Report) {
  require is_worked_out(report)
  require report.sheet.chain.sum(stop => stop.in_stock) == report.sheet.made
  claim report.books.group_profit() == -report.books.expenses
  claim report.books.profit_in_stock() == report.books.company_profits() + report.books.expenses

  units_run_out(report, report.sheet.chain.size - 1)
  no_units_are_worth_nothing(report, report.sheet.chain.size - 1)
}

// On the books, the markups in an invoice are all in its line for the goods. Its other lines are
// just the costs that it passes through.
pub proof fn only_the_goods_carry_markups(report: Report, at: Size) {
  require is_worked_out(report) and at < report.sheet.chain.size
  require report.sheet.principal is none or at + 1 < report.sheet.chain.size

  spec (sold, lines) = (report.books.stages[at].sold, report.legs[at].sale.lines)
  claim sold.outlay.markable + markups_in(sold) == lines[0].reported

  spec (sheet, units) = (report.sheet, report.legs[at].trade.movement.sold)
  lines_at_cost_add_up(
    sheet,
    passed_up_to(sheet, at),
    units,
    report.prices[at].currency,
    lines[1..],
  )
}

// What a supplier in the group earns on an invoice comes only from costs that aren't passed
// through.
pub proof fn suppliers_earn_nothing_on_passed_costs(report: Report, at: Size, i: Size) {
  require is_worked_out(report)
    and at < report.sheet.chain.size
    and i < report.legs[at].supplies.size

  spec (supply, lines) = (report.legs[at].trade.supplies[i], report.legs[at].supplies[i].lines)
  claim lines.sum(line => if line.is_at_cost { line.reported } else { 0 })
    == supply.outlay.passed_through

  spec (units, seller) =
    (report.legs[at].trade.movement.received, report.legs[at].supplies[i].seller)
  spec supplied = bought_at(report.sheet, at).filter(cost => cost.supplier == :group(seller))
  prove is_supply(report.sheet, at, units, report.legs[at].supplies[i])
  prove is_true_supply(
    report.sheet,
    bought_at(report.sheet, at),
    units,
    report.legs[at].supplies[i],
    supply,
  )
  supplied_lines_add_up(report.sheet, report.sheet.companies[seller], supplied, units, lines)
}

// A royalty is never negative, and never more than its percent of what's charged for the goods
// themselves, to half a coin. So what a company bills on at cost comes back to it whole.
pub proof fn no_royalty_is_on_a_passed_cost(report: Report, at: Size) {
  require is_worked_out(report) and at < report.sheet.chain.size

  spec (stop, sold) = (report.sheet.chain[at], report.books.stages[at].sold)
  spec paid = report.books.account(stop.company).royalty_paid
  spec goods = max(sold.outlay.markable + markups_in(sold), 0)
  claim 0 <= paid <= goods
  claim paid * 100_00 <= goods * stop.royalty.units + 50_00
}

// Only the company that keeps what's left receives royalties, and only the others on the chain pay
// them. If there's no such company, nobody does either.
pub proof fn royalties_go_only_to_the_principal(report: Report, id: CompanyId) {
  require is_worked_out(report)

  spec (sheet, account) = (report.sheet, report.books.account(id))
  claim sheet.principal == id or account.royalties_received == 0
  claim if sheet.principal is none or sheet.principal == id or sheet.position(id) is none {
    account.royalty_paid == 0
  }

  only_parties_are_billed(report.royalties, id)
}

// Once the adjustments are booked, a company that was outside its range earns its median, to half a
// coin, after its royalty.
pub proof fn booking_reaches_the_median(report: Report, id: CompanyId) {
  require is_worked_out(report) and report.sheet.companies.has(id)
  require report.sheet.are_adjustments_booked and report.sheet.principal is not none
  require report.assessments.get(id)?.finding is some(:tested(:below | :above))

  spec (account, passed_on) =
    (report.books.account(id), report.legs.sum(leg => passed_on_in(leg, id)))
  claim report.sheet.companies[id].range is some(range)
    and -50_00
      <= profit_of(account) * 100_00
        - range.median.units * due_base(range.measure, account, passed_on)
      <= 50_00
}

// No adjustment moves a profit before it's booked, or while nobody keeps what's left. Then it still
// moves only that company's, and those that are outside their ranges.
pub proof fn no_other_profit_is_adjusted(report: Report, id: CompanyId) {
  require is_worked_out(report) and report.sheet.companies.has(id)

  spec (sheet, account) = (report.sheet, report.books.account(id))
  spec is_outside = report.assessments.get(id)?.finding is some(:tested(:below | :above))

  require not sheet.are_adjustments_booked
    or sheet.principal is none
    or (id != sheet.principal and not is_outside)

  claim profit_of(account) == tested_profit(account)
}

// A company that's too low is never made to pay, and one that's too high is never paid more.
pub proof fn no_adjustment_goes_the_wrong_way(report: Report, id: CompanyId) {
  require is_worked_out(report) and report.sheet.companies.has(id)
  claim report.assessments.get(id) is some(found)
    and (found.finding != :tested(:below) or found.adjustment >= 0)
    and (found.finding != :tested(:above) or found.adjustment <= 0)
}

// Whatever is adjusted or paid in royalties, the group earns what customers paid, less the outside
// costs of their goods and every expense.
pub proof fn no_adjustment_is_in_the_groups_profit(report: Report) {
  require is_worked_out(report)

  spec (sheet, last) = (report.sheet, report.legs.size - 1)
  claim report.books.group_profit()
    == reported_on(report.legs[last].sale)
      - outlay_in(report.books.stages[last].sold)
      - sheet.companies.values().sum(company => due_expenses(sheet, company))
}

// All that a leg adds to a company's base for a margin is costs that can be marked up, and markups.
// That holds at a market price too. The base for a markup is that, less the profit.
pub proof fn no_base_has_a_passed_cost(report: Report, at: Size, id: CompanyId) {
  require is_worked_out(report) and at < report.sheet.chain.size

  spec (leg, sold) = (report.legs[at], report.books.stages[at].sold)
  spec in_goods = if leg.trade.company == id { sold.outlay.markable + markups_in(sold) } else { 0 }
  spec in_supplies =
    leg.trade.supplies.sum(it => if it.supplier == id { it.outlay.markable } else { 0 })
  claim sold_by(leg.trade, id) - passed_on_in(leg, id)
    == in_goods + in_supplies + markup_on(leg.trade.supplies, id)
}

// If a company bills on more at cost, so that its sales and its costs both grow by that much, its
// base, its percent and its adjustment stay as they were.
pub proof fn passing_more_through_moves_no_adjustment(
  sheet: Sheet,
  id: CompanyId,
  company: Company,
  account: Account,
  passed_on: Int,
  found: Assessment,
  dearer: Account,
  more: Int,
  refound: Assessment,
) {
  require is_assessment(sheet, id, company, account, passed_on, found)
  require is_assessment(sheet, id, company, dearer, passed_on + more, refound)
  require dearer.sales == account.sales + more
    and total_costs(dearer) == total_costs(account) + more
    and dearer.royalties_received == account.royalties_received

  claim refound.base == found.base
    and refound.percent == found.percent
    and refound.adjustment == found.adjustment
}
