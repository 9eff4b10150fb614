// Sheets to start from. The companies and their figures are made up.
import ./arms_length { Range }
import ./money { Currency, Price, Quote, Rate, Rates }
import ./policy { Percent, Policy }
import ./sheet { Company, CompanyId, Cost, Expense, Kind, Refusal, Sheet, Supplier }

pub table Example | label: Str {
  bikes           | "Example: e-bikes at a market price"
  coffee          | "Example: coffee priced up from cost"
  heat_pumps      | "Example: heat pumps at the year’s end"
  blank           | "A blank sheet"
}

pub fn Example.sheet(self) -> Sheet {
  match self {
    :bikes => bikes()
    :coffee => coffee()
    :heat_pumps => heat_pumps()
    :blank => Sheet("New product", at_markup("Factory", "", :eur, 5), 1000)
  } catch _ {
    panic("the examples keep the rules")
  }
}

fn bikes() -> Sheet fails Refusal {
  var sheet = Sheet("Tern city e-bike", at_markup("Taichung Works", "Taiwan", :twd, 8), 5000)
  works = CompanyId(0)
  sourcing = sheet.add_to_chain(at_markup("Straits Sourcing", "Singapore", :sgd, 5))
  brands = sheet.add_to_chain(at_markup("Tern Brands", "Switzerland", :chf, 10))
  shops = sheet.add_to_chain(at_margin("Tern America", "United States", :usd, 15))
  lab = sheet.add_supplier(at_markup("Kraków Lab", "Poland", :pln, 12))

  sheet.reporting = :eur
  sheet.rates =
    per_euro([(:twd, 35), (:sgd, 1.45), (:chf, 0.95), (:usd, 1.1), (:pln, 4.3), (:jpy, 165)])
  sheet.market_price = quote(1490, :usd)
  sheet.set_principal(brands)

  costs = [
    material("Frame and wheels", works, :outside("Dajia Alloy"), quote(6300, :twd)),
    material("Motor and battery", works, :outside("Sakai Drive"), quote(42_900, :jpy)),
    service("Assembly", works, :outside("Payroll"), quote(2100, :twd)),
    service("Firmware and testing", works, :group(lab), quote(215, :pln)),
    passed(
      service(
        "Safety certificate",
        works,
        :outside("Rhine Test House"),
        quote(60_000, :eur, per: 5000),
      )
    ),
    service("Quality inspection", sourcing, :outside("Payroll"), quote(29, :sgd)),
    passed(
      service("Sea freight", sourcing, :outside("Blue Funnel Line"), quote(8250, :usd, per: 150))
    ),
    service("Warranty cover", brands, :outside("Alpen Assurance"), quote(28.5, :chf)),
    passed(service("Import clearance", shops, :outside("Harbor Brokers"), quote(33, :usd))),
    service("Delivery to dealers", shops, :outside("Overland Freight"), quote(44, :usd)),
  ]
  for cost in costs { sheet.add_cost(cost) }
  for (id, units) in [(works, 300), (sourcing, 200), (brands, 500), (shops, 900)] {
    sheet.set_stock(id, units)
  }

  sheet
}

fn coffee() -> Sheet fails Refusal {
  var sheet = Sheet("Coffee, 1 kg bag", at_markup("Cerrado Mill", "Brazil", :brl, 12), 40_000)
  mill = CompanyId(0)
  roastery = sheet.add_to_chain(at_markup("Maas Roastery", "Netherlands", :eur, 25))
  shops = sheet.add_to_chain(at_margin("Kissa Retail", "Japan", :jpy, 30))

  sheet.reporting = :eur
  sheet.rates = per_euro([(:brl, 6), (:usd, 1.1), (:jpy, 165)])

  costs = [
    material("Coffee cherries", mill, :outside("Growers’ cooperative"), quote(27, :brl)),
    service("Washing and drying", mill, :outside("Payroll"), quote(6, :brl)),
    passed(
      service(
        "Freight to Rotterdam",
        mill,
        :outside("Atlantic Line"),
        quote(6600, :usd, per: 15_000),
      )
    ),
    service("Roasting", roastery, :outside("Payroll"), quote(1.4, :eur)),
    material("Bag and valve", roastery, :outside("Delta Packaging"), quote(440, :eur, per: 1000)),
    passed(service("Air freight", shops, :outside("Polar Cargo"), quote(297, :jpy))),
  ]
  for cost in costs { sheet.add_cost(cost) }
  for (id, units) in [(mill, 4000), (roastery, 9000), (shops, 6000)] { sheet.set_stock(id, units) }
  sheet
}

// One company is within its range, one is below and one is above.
fn heat_pumps() -> Sheet fails Refusal {
  var sheet = Sheet("Föhn heat pump", at_markup("Brno Works", "Czechia", :czk, 12), 2000)
  works = CompanyId(0)
  brands = sheet.add_to_chain(at_markup("Föhn Brands", "Switzerland", :chf, 10))
  shops = sheet.add_to_chain(at_margin("Thames Heating", "United Kingdom", :gbp, 20))
  lab = sheet.add_supplier(at_markup("Porto Lab", "Portugal", :eur, 25))

  sheet.reporting = :eur
  sheet.rates = per_euro([(:czk, 25), (:chf, 0.95), (:gbp, 0.85)])
  sheet.market_price = quote(2091, :gbp)
  sheet.set_principal(brands)

  costs = [
    material("Compressor and casing", works, :outside("Morava Metal"), quote(20_000, :czk)),
    service("Assembly", works, :outside("Payroll"), quote(5000, :czk)),
    service("Control software", works, :group(lab), quote(40, :eur)),
    passed(service("Road freight", works, :outside("Channel Haulage"), quote(60, :eur))),
  ]
  for cost in costs { sheet.add_cost(cost) }
  for (id, units) in [(works, 100), (brands, 200), (shops, 300)] { sheet.set_stock(id, units) }

  sheet.add_expense(works, expense("Plant management", 3_000_000, :czk))
  sheet.add_expense(brands, expense("Advertising", 380_000, :chf))
  sheet.add_expense(shops, expense("Sales staff", 425_000, :gbp))
  sheet.add_expense(shops, expense("Showroom rent", 119_000, :gbp))
  sheet.add_expense(lab, expense("Office rent", 5000, :eur))

  sheet.set_range(works, Range { measure: :total_costs, lower: 4, median: 6, upper: 8 })
  sheet.set_range(shops, Range { measure: :operating_margin, lower: 2, median: 3, upper: 4.5 })
  sheet.set_range(lab, Range { measure: :total_costs, lower: 5, median: 8, upper: 10 })
  sheet.are_adjustments_booked = true
  sheet
}

fn at_markup(name: Str, country: Str, currency: Currency, percent: Percent) -> Company {
  Company { name, country, currency, policy: Policy { method: :markup, percent } }
}

fn at_margin(name: Str, country: Str, currency: Currency, percent: Percent) -> Company {
  Company { name, country, currency, policy: Policy { method: :margin, percent } }
}

fn per_euro(rates: [(Currency, Rate)]) -> Rates { Rates { entered: Map.of(rates, rate => rate) } }

fn quote(price: Price, currency: Currency, per: Int = 1) -> Quote { Quote { price, currency, per } }

fn material(name: Str, buyer: CompanyId, supplier: Supplier, paid: Quote) -> Cost {
  Cost { name, kind: :material, buyer, supplier, quote: paid }
}

fn service(name: Str, buyer: CompanyId, supplier: Supplier, paid: Quote) -> Cost {
  Cost { name, kind: :service, buyer, supplier, quote: paid }
}

fn passed(cost: Cost) -> Cost { Cost { ..cost, is_passed_through: true } }

fn expense(name: Str, sum: Int, currency: Currency) -> Expense {
  Expense { name, currency, coins: sum * currency.coins }
}
