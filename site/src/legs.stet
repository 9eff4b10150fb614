// What each company on the chain is billed, what it bills, and the trade that those come to.
import ./books { Supply, Trade }
import ./due_books { is_outlay, is_true_supply, is_true_trade }
import ./due_invoices { are_supplies, is_sale }
import ./flow { Movement, Units }
import ./invoices { Invoice, goods_invoice, passed_on_at, supply_invoices }
import ./money { Charge }
import ./rounding { TooLarge }
import ./sheet { Cost, Sheet }
import ./worth { Outlay }

// One company's part of the chain. There's one of `supplies` for each of the trade's.
pub data Leg { trade: Trade, supplies: List<Invoice>, sale: Invoice }

pub fn legs_of(sheet: Sheet, prices: [Charge], moved: [Movement]) -> List<Leg> fails TooLarge {
  require moved.size == sheet.chain.size and prices.size == sheet.chain.size
  claim if succeeds { result.size == moved.size }
  claim if succeeds {
    every i, leg in result { is_true_leg(sheet, i, prices[i], moved[i], leg) }
  }

  var legs = List<Leg>()
  for position, movement in moved {
    legs.push(leg_of(sheet, position, prices[position], movement))
  }

  legs
}

fn leg_of(sheet: Sheet, position: Size, price: Charge, movement: Movement) -> Leg fails TooLarge {
  require position < sheet.chain.size
  claim if succeeds { is_true_leg(sheet, position, price, movement, result) }

  company = sheet.chain[position].company
  costs = sheet.costs_of(company)
  invoices = supply_invoices(sheet, position, movement.received)
  supplies = invoices.map(invoice => supply_of(sheet, costs, invoice, movement.received))
  sale = goods_invoice(sheet, position, price, movement.sold)
  trade = Trade {
    company,
    movement,
    outlay: outlay_for(
      sheet,
      costs.filter(cost => cost.supplier is :outside(_)),
      movement.received,
    ),
    supplies,
    invoiced: sale.reported(),
    passed_on: outlay_for(sheet, passed_on_at(sheet, position), movement.sold).passed_through,
  }

  Leg { trade, supplies: invoices, sale }
}

pub spec fn is_true_leg(
  sheet: Sheet,
  at: Int,
  price: Charge,
  movement: Movement,
  leg: Leg,
) -> Bool {
  require 0 <= at < sheet.chain.size

  leg.trade.movement == movement
    and leg.sale.lines.all(line => line.units == movement.sold)
    and is_sale(sheet, at, price, movement.sold, leg.sale)
    and are_supplies(sheet, at, movement.received, leg.supplies)
    and is_true_trade(sheet, at, leg)
}

fn supply_of(sheet: Sheet, costs: [Cost], invoice: Invoice, units: Units) -> Supply fails TooLarge {
  claim if succeeds { is_true_supply(sheet, costs, units, invoice, result) }

  supplied = costs.filter(cost => cost.supplier == :group(invoice.seller))
  outlay = outlay_for(sheet, supplied, units)
  Supply { supplier: invoice.seller, outlay, invoiced: invoice.reported() }
}

// What leaves the group when these costs are paid for so many units.
fn outlay_for(sheet: Sheet, costs: [Cost], units: Units) -> Outlay fails TooLarge {
  claim if succeeds { is_outlay(sheet, costs, units, result) }

  var outlay = Outlay {}
  for at, cost in costs {
    invariant is_outlay(sheet, costs[..at], units, outlay)

    amount = sheet.rates.amount(cost.quote, units, sheet.reporting)
    if cost.is_passed_through { outlay.passed_through += amount } else { outlay.markable += amount }
  }

  outlay
}
