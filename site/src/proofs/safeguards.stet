part of safeguards

proof fn lines_at_cost_add_up(
  sheet: Sheet,
  costs: [Cost],
  units: Int,
  currency: Currency,
  lines: [Line],
) {
  spec due = costs.map(cost => due_at_cost(sheet, cost, units, currency))

  require is_permutation(lines.map(as_due), due) and costs.all(cost => cost.is_passed_through)

  claim lines.sum(line => line.reported) == passed_in(sheet, costs, units)

  permutation_sum(lines.map(as_due), due, line => line.reported)
}

proof fn supplied_lines_add_up(
  sheet: Sheet,
  supplier: Company,
  costs: [Cost],
  units: Int,
  lines: [Line],
) {
  require lines.size == costs.size
  require every i, cost in costs { as_due(lines[i]) == due_from(sheet, supplier, cost, units) }
  claim lines.sum(line => if line.is_at_cost { line.reported } else { 0 })
    == passed_in(sheet, costs, units)

  if costs.size > 0 {
    supplied_lines_add_up(sheet, supplier, costs[..costs.size - 1], units, lines[..lines.size - 1])
  }
}

proof fn no_units_cost_nothing(sheet: Sheet, costs: [Cost]) {
  claim markable_in(sheet, costs, 0) == 0 and passed_in(sheet, costs, 0) == 0
}

proof fn no_units_are_billed_nothing(sheet: Sheet, at: Int, price: Charge, invoice: Invoice) {
  require 0 <= at < sheet.chain.size and is_sale(sheet, at, price, 0, invoice)
  claim reported_on(invoice) == 0

  prove invoice.lines[0].reported == 0

  if invoice.lines.size > 1 {
    lines_at_cost_add_up(sheet, passed_up_to(sheet, at), 0, price.currency, invoice.lines[1..])
    no_units_cost_nothing(sheet, passed_up_to(sheet, at))
  }
}

proof fn only_parties_are_billed(invoices: [LumpSum], id: CompanyId) {
  claim invoices.any(it => it.seller == id) or billed_by(invoices, id) == 0
  claim invoices.any(it => it.buyer == id) or billed_to(invoices, id) == 0

  if invoices.size > 0 { only_parties_are_billed(invoices[..invoices.size - 1], id) }
}

proof fn passed_costs_gather(sheet: Sheet, at: Int, units: Int) {
  require 0 <= at < sheet.chain.size

  spec earlier = if at == 0 { 0 } else { passed_in(sheet, passed_up_to(sheet, at - 1), units) }
  claim passed_in(sheet, passed_up_to(sheet, at), units)
    == earlier + passed_in(sheet, bought_at(sheet, at), units)

  spec (through, before, buyer) =
    (sheet.chain[..at + 1], sheet.chain[..at], sheet.chain[at].company)
  parts_add_up(
    sheet,
    sheet.costs.values(),
    units,
    cost => is_bought_by(through, cost),
    cost => is_bought_by(before, cost),
    cost => cost.buyer == buyer,
  )
}

proof fn units_run_out(report: Report, at: Int) {
  require is_worked_out(report) and 0 <= at < report.sheet.chain.size
  claim report.legs[at].trade.movement.sold
    == report.sheet.made - report.sheet.chain[..at + 1].sum(stop => stop.in_stock)

  if at > 0 { units_run_out(report, at - 1) }
}

proof fn no_units_are_worth_nothing(report: Report, at: Int) {
  require is_worked_out(report) and 0 <= at < report.sheet.chain.size
  require report.legs[at].trade.movement.sold == 0

  spec sold = report.books.stages[at].sold
  claim sold.outlay.markable == 0 and sold.outlay.passed_through == 0 and markups_in(sold) == 0

  no_cost_is_lost_or_paid_twice(report, at)
  no_units_cost_nothing(report.sheet, bought_at(report.sheet, at))
  no_units_cost_nothing(report.sheet, passed_up_to(report.sheet, at))
  no_units_are_billed_nothing(report.sheet, at, report.prices[at], report.legs[at].sale)
  if at > 0 and report.legs[at].trade.movement.received == 0 {
    no_units_are_worth_nothing(report, at - 1)
  }
}

// No cost is left out of a trade or paid twice, whoever supplies it.
proof fn each_cost_is_paid_once(sheet: Sheet, at: Int, leg: Leg) {
  require 0 <= at < sheet.chain.size and is_true_trade(sheet, at, leg)
  require are_supplies(sheet, at, leg.trade.movement.received, leg.supplies)

  spec (trade, costs) = (leg.trade, bought_at(sheet, at))
  spec units = trade.movement.received
  claim trade.outlay.markable + trade.supplies.sum(it => it.outlay.markable)
    == markable_in(sheet, costs, units)
  claim trade.outlay.passed_through + trade.supplies.sum(it => it.outlay.passed_through)
    == passed_in(sheet, costs, units)

  prove every id: CompanyId {
    trade.supplies.count(it => it.supplier == id) == leg.supplies.count(it => it.seller == id)
  }

  supplies_add_up(sheet, costs, units, trade.supplies)
  filter_all(costs, cost => true)
  parts_add_up(
    sheet,
    costs,
    units,
    cost => true,
    cost => cost.supplier is :outside(_),
    cost => is_among(trade.supplies, cost),
  )
}

spec fn is_among(supplies: [Supply], cost: Cost) -> Bool {
  cost.supplier is :group(id) and supplies.count(it => it.supplier == id) > 0
}

proof fn supplies_add_up(sheet: Sheet, costs: [Cost], units: Int, supplies: [Supply]) {
  require every supply in supplies {
    is_outlay(
      sheet,
      costs.filter(cost => cost.supplier == :group(supply.supplier)),
      units,
      supply.outlay,
    )
  }

  require every cost in costs {
    if cost.supplier is :group(id) { supplies.count(it => it.supplier == id) <= 1 }
  }

  spec supplied = costs.filter(cost => is_among(supplies, cost))
  claim supplies.sum(it => it.outlay.markable) == markable_in(sheet, supplied, units)
  claim supplies.sum(it => it.outlay.passed_through) == passed_in(sheet, supplied, units)

  if supplies.last() is some(last) {
    spec others = supplies[..supplies.size - 1]
    supplies_add_up(sheet, costs, units, others)
    parts_add_up(
      sheet,
      costs,
      units,
      cost => is_among(supplies, cost),
      cost => is_among(others, cost),
      cost => cost.supplier == :group(last.supplier),
    )
  }
}

proof fn parts_add_up(
  sheet: Sheet,
  costs: [Cost],
  units: Int,
  whole: fn(Cost) -> Bool,
  first: fn(Cost) -> Bool,
  second: fn(Cost) -> Bool,
) {
  require every cost in costs {
    whole(cost) == (first(cost) or second(cost)) and not (first(cost) and second(cost))
  }

  claim markable_in(sheet, costs.filter(whole), units)
    == markable_in(sheet, costs.filter(first), units)
      + markable_in(sheet, costs.filter(second), units)
  claim passed_in(sheet, costs.filter(whole), units)
    == passed_in(sheet, costs.filter(first), units) + passed_in(sheet, costs.filter(second), units)
}

proof fn price_is_built_up(sheet: Sheet, prices: [Charge], at: Int, bought: Charge) {
  require are_prices_of(sheet, prices) and 0 <= at < prices.size
  require every earlier in 0..=at { sheet.chain[earlier].company != sheet.principal }
  require if at == 0 { bought.price == 0 } else { bought == prices[at - 1] }

  spec cost = price_in(sheet.rates, bought, prices[at].currency) + markable_costs(sheet, at)
  claim i128(prices[at].price) == company_at(sheet, at).policy.exact_price(cost)
}

proof fn price_is_worked_back(sheet: Sheet, prices: [Charge], at: Int) {
  require are_prices_of(sheet, prices) and 0 < at < prices.size and prices[at - 1].price > 0
  require any earlier in 0..at { sheet.chain[earlier].company == sheet.principal }

  spec (bought, sold) = (prices[at - 1], prices[at])
  spec left = company_at(sheet, at).policy.exact_cost(i128(sold.price)) - markable_costs(sheet, at)
  claim i128(bought.price) == sheet.rates.exact_price(left, sold.currency, bought.currency)
}

proof fn built_up_price_earns(policy: Policy, bought: Int, from: Int, to: Int, own: Int) {
  require from > 0 and to > 0

  spec cost = nearest(bought * to, from) + own
  claim earns(policy, bought, from, to, own, policy.exact_price(cost))

  close_price_earns(policy, bought, from, to, own, cost, policy.exact_price(cost))
}

proof fn worked_back_price_earns(policy: Policy, price: Int, from: Int, to: Int, own: Int) {
  require from > 0 and to > 0

  spec cost = policy.exact_cost(price)
  spec bought = nearest((cost - own) * from, to)
  claim earns(policy, bought, from, to, own, price)

  close_price_earns(policy, bought, from, to, own, cost, price)
}

spec fn parts_of(policy: Policy) -> (Int, Int) {
  percent = policy.percent.units
  if policy.method == :markup { (100_00, 100_00 + percent) } else { (100_00 - percent, 100_00) }
}

// One rounding lies between what was bought and `cost`, and one between that and the price.
proof fn close_price_earns(
  policy: Policy,
  bought: Int,
  from: Int,
  to: Int,
  own: Int,
  cost: Int,
  price: Int,
) {
  spec (cost_parts, price_parts) = (parts_of(policy).0, parts_of(policy).1)
  spec (rates, parts) = (from + to, 100_00 + policy.percent.units)
  spec translating = (cost - own) * from - bought * to
  spec pricing = price * cost_parts - cost * price_parts

  require from > 0 and to > 0
  require -rates <= 2 * translating <= rates and -parts <= 2 * pricing <= parts

  claim earns(policy, bought, from, to, own, price)

  // The miss is the sum of these two products, halved.
  product_is_within(2 * translating, rates, price_parts, parts)

  // This one is from rounding the price, as the first is from translating the cost.
  product_is_within(2 * pricing, parts, from, rates)
}

proof fn product_is_within(error: Int, most: Int, factor: Int, largest_factor: Int) {
  require -most <= error <= most and 0 <= factor <= largest_factor
  claim -most * largest_factor <= error * factor <= most * largest_factor
}
