// What each price has to be, in terms of the sheet alone. This is only for claims, and calls none
// of the code that it judges. Each figure is in a UnitPrice's steps.
import ./money { Charge, Currency, Rates }
import ./sheet { Company, Cost, Sheet }

pub spec fn are_prices_of(sheet: Sheet, prices: [Charge]) -> Bool {
  prices.size == sheet.chain.size and every at, charge in prices {
    charge.currency == company_at(sheet, at).currency
      and i128(charge.price) == due_price(sheet, prices, at)
  }
}

// What a company's price has to be, given those of its neighbors.
spec fn due_price(sheet: Sheet, prices: [Charge], at: Int) -> Int {
  require prices.size == sheet.chain.size and 0 <= at < prices.size

  (seller, rates) = (company_at(sheet, at), sheet.rates)
  if every earlier in 0..=at { sheet.chain[earlier].company != sheet.principal } {
    bought = if at == 0 { 0 } else { price_in(rates, prices[at - 1], seller.currency) }
    return seller.policy.exact_price(bought + markable_costs(sheet, at))
  }

  // All that's passed through comes off the market price before anyone takes a share of it.
  if at == prices.size - 1 {
    paid = rates.exact_unit_price(sheet.market_price, seller.currency)
    return max(paid - passed_costs(sheet, seller.currency), 0)
  }

  buyer = company_at(sheet, at + 1)
  left = buyer.policy.exact_cost(i128(prices[at + 1].price)) - markable_costs(sheet, at + 1)
  max(rates.exact_price(left, buyer.currency, seller.currency), 0)
}

pub spec fn price_in(rates: Rates, charge: Charge, currency: Currency) -> Int {
  rates.exact_price(i128(charge.price), charge.currency, currency)
}

pub spec fn company_at(sheet: Sheet, at: Int) -> Company {
  require 0 <= at < sheet.chain.size

  sheet.companies[sheet.chain[at].company]
}

// What a company on the chain pays for those of its own costs that aren't passed through.
pub spec fn markable_costs(sheet: Sheet, at: Int) -> Int {
  require 0 <= at < sheet.chain.size

  own = sheet.costs.values()
    .filter(cost => not cost.is_passed_through)
    .filter(cost => cost.buyer == sheet.chain[at].company)
  own.sum(cost => unit_charge(sheet, cost, company_at(sheet, at).currency))
}

// Every cost that's passed through, whatever its kind, its buyer and its supplier.
pub spec fn passed_costs(sheet: Sheet, currency: Currency) -> Int {
  passed = sheet.costs.values().filter(cost => cost.is_passed_through)
  passed.sum(cost => sheet.rates.exact_unit_price(cost.quote, currency))
}

// What a cost's buyer pays for it, on one unit.
pub spec fn unit_charge(sheet: Sheet, cost: Cost, currency: Currency) -> Int {
  if not cost.is_passed_through
      and cost.supplier is :group(id)
      and sheet.companies.get(id) is some(supplier) {
    return sheet.rates.exact_price(
      supplier_price(sheet, supplier, cost),
      supplier.currency,
      currency,
    )
  }

  sheet.rates.exact_unit_price(cost.quote, currency)
}

// What a supplier in the group charges, in its own currency, for a cost that it may mark up.
pub spec fn supplier_price(sheet: Sheet, supplier: Company, cost: Cost) -> Int {
  supplier.policy.exact_price(sheet.rates.exact_unit_price(cost.quote, supplier.currency))
}
