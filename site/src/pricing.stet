// What each company on the chain charges for one unit of the goods.
//
// These prices leave out the costs that are passed through. Those have invoice lines of their own,
// all the way to the customer, so that no later company marks them up either.
import ./due_prices {
  are_prices_of, company_at, markable_costs, passed_costs, price_in, unit_charge,
}
import ./money { Charge, Currency, Rates }
import ./policy { Policy }
import ./rounding { TooLarge }
import ./sheet { Company, Cost, Offer, Refusal, Sheet }
import ./unit_price { UnitPrice }

// All that pricing knows of a company. `own_costs` is for one unit, in the company's currency.
data Link { currency: Currency, policy: Policy, own_costs: UnitPrice } where own_costs >= 0

spec fn Link.stands_for(self, company: Company, own_costs: Int) -> Bool {
  @currency == company.currency and @policy == company.policy and i128(@own_costs) == own_costs
}

// What a cost's buyer pays for it, on one unit.
pub fn charge_for(sheet: Sheet, cost: Cost, currency: Currency) -> UnitPrice fails TooLarge {
  claim if succeeds {
    result >= 0 and i128(result) == unit_charge(sheet, cost, currency)
  }

  claim if succeeds and (cost.is_passed_through or cost.supplier is :outside(_)) {
    i128(result) == sheet.rates.exact_unit_price(cost.quote, currency)
  }

  if cost.supplier is :group(id) and not cost.is_passed_through {
    supplier = sheet.company(id)
    price = supplier.policy.price_for(sheet.rates.unit_price(cost.quote, supplier.currency))
    return sheet.rates.convert_price(Charge { price, currency: supplier.currency }, currency)
  }

  sheet.rates.unit_price(cost.quote, currency)
}

// What these costs come to for one unit, as their buyers pay for them.
fn unit_total(sheet: Sheet, costs: [Cost], currency: Currency) -> UnitPrice fails TooLarge {
  claim if succeeds { result >= 0 }
  claim if succeeds {
    i128(result) == costs.sum(cost => unit_charge(sheet, cost, currency))
  }

  var total: UnitPrice = 0
  for at, cost in costs {
    invariant i128(total) == costs[..at].sum(it => unit_charge(sheet, it, currency))

    total += charge_for(sheet, cost, currency)
  }

  total
}

// The chain as it would be if nothing were passed through.
fn links_of(sheet: Sheet) -> List<Link> fails TooLarge {
  claim if succeeds { result.size == sheet.chain.size }
  claim if succeeds {
    every at, link in result {
      link.stands_for(company_at(sheet, at), markable_costs(sheet, at))
    }
  }

  links_with_all_costs(sheet.without_passed_through())
}

fn links_with_all_costs(sheet: Sheet) -> List<Link> fails TooLarge {
  claim if succeeds { result.size == sheet.chain.size }
  claim if succeeds {
    every at, link in result {
      spec company = company_at(sheet, at)
      spec own = sheet.costs.values().filter(cost => cost.buyer == sheet.chain[at].company)
      link.stands_for(company, own.sum(cost => unit_charge(sheet, cost, company.currency)))
    }
  }

  sheet.chain.map(stop => {
    company = sheet.company(stop.company)
    own_costs = unit_total(sheet, sheet.costs_of(stop.company), company.currency)
    Link { currency: company.currency, policy: company.policy, own_costs }
  })
}

// What a unit has cost a company, if it bought the goods for `bought`.
fn Link.cost(self, bought: Charge, rates: Rates) -> UnitPrice fails TooLarge {
  rates.convert_price(bought, @currency) + @own_costs
}

// The maker buys no goods from the group.
const nothing = Charge { price: 0, currency: :eur }

// Each company's price, worked forward from the maker's costs.
fn build_up(links: [Link], rates: Rates) -> List<Charge> fails TooLarge {
  claim if succeeds {
    result.size == links.size and result.all(charge => charge.price >= 0)
  }

  claim if succeeds {
    every at, link in links {
      spec bought = if at == 0 { 0 } else { price_in(rates, result[at - 1], link.currency) }
      result[at].currency == link.currency
        and i128(result[at].price) == link.policy.exact_price(bought + i128(link.own_costs))
    }
  }

  var prices = List<Charge>()
  for link in links {
    cost = link.cost(prices.last() else nothing, rates)
    prices.push(Charge { price: link.policy.price_for(cost), currency: link.currency })
  }

  prices
}

// Each company's price, worked back from the last one's. The first of `links` is the principal,
// whose policy isn't used.
fn work_back(links: [Link], last_price: UnitPrice, rates: Rates) -> List<Charge> fails TooLarge {
  claim if succeeds {
    result.size == links.size and result.all(charge => charge.price >= 0)
  }

  claim if succeeds {
    every at, link in links { result[at].currency == link.currency }
  }

  claim if succeeds and links.size > 0 { result[links.size - 1].price == max(last_price, 0) }
  claim if succeeds {
    every at in 1..links.size {
      i128(result[at - 1].price)
        == affordable_price(rates, links[at], result[at], links[at - 1].currency)
    }
  }

  var prices = List<Charge>(), price = last_price
  for i, link in reverse links {
    invariant if i == links.size {
      price == last_price
    } else {
      prices[prices.size - 1].price == max(last_price, 0)
    }

    invariant if 0 < i < links.size {
      max(i128(price), 0) == affordable_price(rates, links[i], prices[0], links[i - 1].currency)
    }

    // Each price so far is what the next company can afford to pay.
    invariant every at in i + 1..links.size {
      i128(prices[at - i - 1].price)
        == affordable_price(rates, links[at], prices[at - i], links[at - 1].currency)
    }

    // However little customers pay, no company pays another to take the goods.
    prices.insert(0, Charge { price: max(price, 0), currency: link.currency })
    if i > 0 {
      affordable = Charge {
        price: link.policy.cost_for(price) - link.own_costs,
        currency: link.currency,
      }

      price = rates.convert_price(affordable, links[i - 1].currency)
    }
  }

  prices
}

spec fn affordable_price(rates: Rates, buyer: Link, resale: Charge, currency: Currency) -> Int {
  left = buyer.policy.exact_cost(i128(resale.price)) - i128(buyer.own_costs)
  max(rates.exact_price(left, buyer.currency, currency), 0)
}

// What a unit costs each company at these prices, apart from what's passed through.
pub fn unit_costs(sheet: Sheet, charged: [Charge]) -> List<UnitPrice> fails TooLarge {
  var costs = List<UnitPrice>()
  for i, link in links_of(sheet) {
    costs.push(link.cost(if i == 0 { nothing } else { charged[i - 1] }, sheet.rates))
  }

  costs
}

fn all_passed_through(sheet: Sheet, currency: Currency) -> UnitPrice fails TooLarge {
  claim if succeeds { i128(result) == passed_costs(sheet, currency) }

  unit_total(sheet, sheet.costs.values().filter(cost => cost.is_passed_through), currency)
}

// What customers pay for a unit, with all that's passed through.
pub fn customer_price(sheet: Sheet, last_price: Charge) -> Charge fails TooLarge {
  claim if sheet.principal is not none and succeeds {
    result.currency == sheet.market_price.currency
      and i128(result.price) == sheet.rates.exact_unit_price(sheet.market_price, result.currency)
  }

  claim if sheet.principal is none and succeeds {
    i128(result.price) == i128(last_price.price) + passed_costs(sheet, last_price.currency)
  }

  if sheet.principal is not none {
    currency = sheet.market_price.currency
    return Charge { price: sheet.rates.unit_price(sheet.market_price, currency), currency }
  }

  Charge { ..last_price, price: last_price.price + all_passed_through(sheet, last_price.currency) }
}

// What's left of the market price once it has paid for all that's passed through.
fn market_price_of_goods(sheet: Sheet, currency: Currency) -> UnitPrice fails TooLarge {
  sheet.rates.unit_price(sheet.market_price, currency) - all_passed_through(sheet, currency)
}

// One price for each company on the chain, in that company's currency.
pub fn prices(sheet: Sheet) -> List<Charge> fails TooLarge {
  claim if succeeds { result.size == sheet.chain.size }
  claim if succeeds {
    every charge in result { charge.price >= 0 }
  }

  claim if succeeds { are_prices_of(sheet, result) }

  links = links_of(sheet)
  principal = sheet.principal else return build_up(links, sheet.rates)
  at = sheet.position(principal) else panic("the principal is on the chain")
  last_price = market_price_of_goods(sheet, links[links.size - 1].currency)
  build_up(links[..at], sheet.rates) + work_back(links[at..], last_price, sheet.rates)
}

// If prices are built up from cost, then adding a cost that's passed through moves none of them. So
// neither its buyer nor any later company has marked it up.
pub proof fn passing_through_moves_no_price(sheet: Sheet, cost: Cost) {
  require cost.is_passed_through and sheet.principal is none
  claim if with_cost(sheet, cost, sheet.market_price) returns dearer {
    if prices(sheet) returns before and prices(dearer) returns after { before == after }
  }
}

// If they're worked back from the market, and customers pay just that much more for it, then it
// moves none of them either. So no reseller has taken its margin on it.
pub proof fn paying_back_moves_no_price(sheet: Sheet, cost: Cost, raised: Offer) {
  require cost.is_passed_through and sheet.principal is not none
  require pays_back(sheet, cost, raised)
  claim if with_cost(sheet, cost, raised) returns dearer {
    if prices(sheet) returns before and prices(dearer) returns after { before == after }
  }
}

// The prices are compared in the currency of the company that sells to customers.
spec fn pays_back(sheet: Sheet, cost: Cost, raised: Offer) -> Bool {
  (rates, currency) = (sheet.rates, company_at(sheet, sheet.chain.size - 1).currency)
  rates.exact_unit_price(raised, currency)
    == rates.exact_unit_price(sheet.market_price, currency)
      + rates.exact_unit_price(cost.quote, currency)
}

spec fn with_cost(sheet: Sheet, cost: Cost, market_price: Offer) -> Sheet fails Refusal {
  var dearer = sheet
  dearer.add_cost(cost)
  dearer.market_price = market_price
  dearer
}
