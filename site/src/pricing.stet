// What each company on the chain charges for one unit of the goods.
//
// These prices leave out the costs that are passed through. Those have invoice lines of their own,
// all the way to the customer, so that no later company marks them up either.
import ./money { Currency, Price, Quote, Rates }
import ./policy { Policy }
import ./rounding { TooLarge }
import ./sheet { Cost, Refusal, Sheet }

// All that pricing knows of a company. `own_costs` is for one unit, in the company's currency.
data Link { currency: Currency, policy: Policy, own_costs: Price } where own_costs >= 0

// What a cost's buyer pays for it.
pub fn charge_for(sheet: Sheet, cost: Cost) -> Quote fails TooLarge {
  claim if cost.is_passed_through or cost.supplier is :outside(_) {
    succeeds and result == cost.quote
  }

  claim if succeeds { result.price >= 0 }

  if cost.is_passed_through { return cost.quote }
  :group(id) = cost.supplier else return cost.quote
  supplier = sheet.company(id)
  at_cost = sheet.rates.unit_price(cost.quote, supplier.currency)
  Quote { price: supplier.policy.price_for(at_cost), currency: supplier.currency }
}

// What these costs come to for one unit, as their buyers pay for them.
fn unit_total(sheet: Sheet, costs: [Cost], currency: Currency) -> Price fails TooLarge {
  claim if succeeds { result >= 0 }

  costs.map(cost => sheet.rates.unit_price(charge_for(sheet, cost), currency)).sum()
}

// The chain as it would be if nothing were passed through.
fn links_of(sheet: Sheet) -> List<Link> fails TooLarge {
  links_with_all_costs(sheet.without_passed_through())
}

fn links_with_all_costs(sheet: Sheet) -> List<Link> fails TooLarge {
  sheet.chain.map(stop => {
    company = sheet.company(stop.company)
    own_costs = unit_total(sheet, sheet.costs_of(stop.company), company.currency)
    Link { currency: company.currency, policy: company.policy, own_costs }
  })
}

// What a unit has cost a company, if it bought the goods for `bought`.
fn Link.cost(self, bought: Quote, rates: Rates) -> Price fails TooLarge {
  rates.unit_price(bought, @currency) + @own_costs
}

// The maker buys no goods from the group.
const nothing = Quote { price: 0, currency: :eur }

// Each company's price, worked forward from the maker's costs.
fn build_up(links: [Link], rates: Rates) -> List<Quote> fails TooLarge {
  claim if succeeds {
    result.size == links.size and result.all(quote => quote.price >= 0)
  }

  var prices = List<Quote>()
  for link in links {
    cost = link.cost(prices.last() else nothing, rates)
    prices.push(Quote { price: link.policy.price_for(cost), currency: link.currency })
  }

  prices
}

// Each company's price, worked back from the last one's. The first of `links` is the principal,
// whose policy isn't used.
fn work_back(links: [Link], last_price: Price, rates: Rates) -> List<Quote> fails TooLarge {
  claim if succeeds {
    result.size == links.size and result.all(quote => quote.price >= 0)
  }

  var prices = List<Quote>(), price = last_price
  for i, link in reverse links {
    // However little customers pay, no company pays another to take the goods.
    prices.insert(0, Quote { price: max(price, 0), currency: link.currency })
    if i > 0 {
      affordable = Quote {
        price: link.policy.cost_for(price) - link.own_costs,
        currency: link.currency,
      }

      price = rates.unit_price(affordable, links[i - 1].currency)
    }
  }

  prices
}

// What a unit costs each company at these prices, apart from what's passed through.
pub fn unit_costs(sheet: Sheet, charged: [Quote]) -> List<Price> fails TooLarge {
  var costs = List<Price>()
  for i, link in links_of(sheet) {
    costs.push(link.cost(if i == 0 { nothing } else { charged[i - 1] }, sheet.rates))
  }

  costs
}

fn all_passed_through(sheet: Sheet, currency: Currency) -> Price fails TooLarge {
  unit_total(sheet, sheet.costs.values().filter(cost => cost.is_passed_through), currency)
}

// What customers pay for a unit, with all that's passed through.
pub fn customer_price(sheet: Sheet, last_price: Quote) -> Quote fails TooLarge {
  if sheet.principal is not none { return sheet.market_price }
  Quote { ..last_price, price: last_price.price + all_passed_through(sheet, last_price.currency) }
}

// What's left of the market price once it has paid for all that's passed through.
fn market_price_of_goods(sheet: Sheet, currency: Currency) -> Price fails TooLarge {
  sheet.rates.unit_price(sheet.market_price, currency) - all_passed_through(sheet, currency)
}

// One price for each company on the chain, in that company's currency.
pub fn prices(sheet: Sheet) -> List<Quote> fails TooLarge {
  claim if succeeds { result.size == sheet.chain.size }
  claim if succeeds {
    every quote in result { quote.price >= 0 }
  }

  links = links_of(sheet)
  principal = sheet.principal else return build_up(links, sheet.rates)
  at = sheet.position(principal) else panic("the principal is on the chain")
  last_price = market_price_of_goods(sheet, links[links.size - 1].currency)
  build_up(links[..at], sheet.rates) + work_back(links[at..], last_price, sheet.rates)
}

// If prices are built up from cost, then adding a cost that's passed through moves none of them. So
// neither its buyer nor any later company has marked it up.
pub proof fn passing_through_moves_no_price(sheet: Sheet, cost: Cost) {
  require cost.is_passed_through and sheet.principal is none
  claim if with_cost(sheet, cost) returns dearer {
    if prices(sheet) returns before and prices(dearer) returns after { before == after }
  }
}

spec fn with_cost(sheet: Sheet, cost: Cost) -> Sheet fails Refusal {
  var dearer = sheet
  dearer.add_cost(cost)
  dearer
}
