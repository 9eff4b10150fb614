// What's in one unit's price on each invoice along the chain, in the reporting currency. It comes
// from the prices and not from the books, so it's there even while the batch has sold nothing.
import ./money { Charge }
import ./pricing { charge_for, customer_price }
import ./rounding { TooLarge, largest, scale_within }
import ./sheet { CompanyId, Sheet }
import ./unit_price { UnitPrice, unit_steps }

// A markup is negative if its company sells at a loss.
pub data UnitWorth {
  markable: UnitPrice = 0,
  passed_through: UnitPrice = 0,
  markups: Map<CompanyId, UnitPrice> = Map(),
}

pub fn UnitWorth.all_markups(self) -> UnitPrice { @markups.values().sum() }

pub fn UnitWorth.total(self) -> UnitPrice { @markable + @passed_through + @all_markups() }

// One for each company on the chain, given their prices.
pub fn unit_worths(sheet: Sheet, prices: [Charge]) -> List<UnitWorth> fails TooLarge {
  var worths = List<UnitWorth>(), worth = UnitWorth {}
  for at, stop in sheet.chain {
    worth.add_costs(sheet, stop.company)
    price = if at == sheet.chain.size - 1 and sheet.principal is not none {
      reported(sheet, customer_price(sheet, prices[at]))
    } else {
      reported(sheet, prices[at]) + worth.passed_through
    }

    markup = price - worth.total()
    worth.markups.get_or_insert(stop.company, 0) += markup
    worths.push(worth)
  }

  worths
}

fn UnitWorth.add_costs(edit self, sheet: Sheet, buyer: CompanyId) fails TooLarge {
  costs = sheet.costs_of(buyer)
  for cost in costs {
    outside = sheet.rates.unit_price(cost.quote, sheet.reporting)
    if cost.is_passed_through { @passed_through += outside } else { @markable += outside }
  }

  // The suppliers come in the order of their invoices.
  for id, _ in sheet.companies {
    for cost in costs.filter(it => it.supplier == :group(id)) {
      outside = sheet.rates.unit_price(cost.quote, sheet.reporting)
      @markups.get_or_insert(id, 0) += charge_for(sheet, cost, sheet.reporting) - outside
    }
  }
}

// Once it's translated, a price may be a hundredth of the largest amount. In a currency that has no
// cents, that's more than a company could charge.
fn reported(sheet: Sheet, charge: Charge) -> UnitPrice fails TooLarge {
  (to, from) = (sheet.rates.of(sheet.reporting), sheet.rates.of(charge.currency))
  most = largest / 100 / sheet.reporting.coins * unit_steps
  UnitPrice(scale_within(i128(charge.price), to.units, from.units, most))
}
