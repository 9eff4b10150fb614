// Sheets for the other tests, with figures that are easy to follow by hand.
import ./arms_length { Bound, Measure, Range }
import ./flow { Units }
import ./money { Charge, Currency, Price, Quote }
import ./policy { Method, Percent, Policy }
import ./sheet { Company, CompanyId, Cost, Expense, Sheet, Supplier }
import ./unit_price { UnitPrice }

// The ids go by the order in which companies are added. The second is Hub on the kettles, the caps
// and the pumps, and Brand on the lamps and the chairs.
pub const maker = CompanyId(0)
pub const hub = CompanyId(1)
pub const brand = CompanyId(1)
pub const shop = CompanyId(2)
pub const lab = CompanyId(3)

pub fn company(name: Str, currency: Currency, method: Method, percent: Percent) -> Company {
  Company { name, currency, policy: Policy { method, percent } }
}

pub fn cost(name: Str, buyer: CompanyId, price: Price, currency: Currency) -> Cost {
  quote = Quote { price, currency }
  Cost { name, kind: :material, buyer, supplier: :outside("Acme"), quote }
}

pub fn exactly(price: Price) -> UnitPrice { UnitPrice(i128(price.units) * 10_000_000_000_000_000) }

pub fn charge(price: Price, currency: Currency) -> Charge {
  Charge { price: exactly(price), currency }
}

// One euro is 8 yuan, 1.25 dollars or 0.8 pounds. In euros, a kettle's price builds up like this:
//
//     Maker   steel 38 + Lab's design 10 and 20% = 50, and 10% = 55   passes through a license of 4
//     Hub     55 + packing 5 = 60, and 20% = 72                       passes through freight of 6
//     Shop    72 + delivery 3 = 75, which is 75% of 100               customers pay 110
pub fn kettles() -> Sheet {
  var sheet = Sheet("Kettle", company("Maker", :cny, :markup, 10), 1000)
  sheet.reporting = :eur
  sheet.rates.base = :eur
  sheet.rates.entered[:cny] = 8
  sheet.rates.entered[:usd] = 1.25
  sheet.rates.entered[:gbp] = 0.8
  _ = sheet.add_to_chain(company("Hub", :eur, :markup, 20))
  _ = sheet.add_to_chain(company("Shop", :usd, :margin, 25))
  _ = sheet.add_supplier(company("Lab", :gbp, :markup, 20))

  freight = Quote { price: 3750, currency: :usd, per: 500 }
  sheet.add_cost(cost("Steel", maker, 304, :cny))
  sheet.add_cost(Cost { ..cost("Design", maker, 8, :gbp), kind: :service, supplier: :group(lab) })
  sheet.add_cost(Cost { ..cost("License", maker, 5, :usd), is_passed_through: true })
  sheet.add_cost(cost("Packing", hub, 5, :eur))
  sheet.add_cost(Cost { ..cost("Freight", hub, 0, :usd), quote: freight, is_passed_through: true })
  sheet.add_cost(cost("Delivery", shop, 3.75, :usd))
  sheet
}

// The same, with 100, 200 and 300 units in the warehouses, so that customers have bought 400.
pub fn kettles_in_stock() -> Sheet {
  var sheet = kettles()
  sheet.set_stock(maker, 100)
  sheet.set_stock(hub, 200)
  sheet.set_stock(shop, 300)
  sheet
}

// Ten million bottle caps, whose resin is priced by the thousand.
pub fn caps(resin: Price) -> Sheet {
  var sheet = Sheet("Cap", company("Maker", :eur, :markup, 5), 10_000_000)
  _ = sheet.add_to_chain(company("Hub", :eur, :margin, 10))
  quote = Quote { price: resin, currency: :eur, per: 1000 }
  sheet.add_cost(Cost { ..cost("Resin", maker, 0, :eur), quote })
  sheet
}

// Plant makes 1,000 pumps and keeps what's left of 100. The warehouses hold 100, 300 and 200.
pub fn pumps() -> Sheet {
  var sheet = Sheet("Pump", company("Plant", :eur, :markup, 10), 1000)
  _ = sheet.add_to_chain(company("Hub", :eur, :markup, 5))
  _ = sheet.add_to_chain(company("Shop", :eur, :margin, 20))
  sheet.add_cost(cost("Parts", maker, 50, :eur))
  sheet.market_price = Quote { price: 100, currency: :eur }
  sheet.set_principal(maker)
  for (id, units) in [(maker, 100), (hub, 300), (shop, 200)] { sheet.set_stock(id, units) }
  sheet
}

// Plant sells 1,000 valves to Shop, and passes through the testing that it buys from Lab.
pub fn valves() -> Sheet {
  var sheet = Sheet("Valve", company("Plant", :eur, :markup, 10), 1000)
  _ = sheet.add_to_chain(company("Shop", :eur, :margin, 20))
  supplier = Supplier.group(sheet.add_supplier(company("Lab", :eur, :markup, 5)))
  sheet.add_cost(cost("Parts", maker, 50, :eur))
  sheet.add_cost(Cost { ..cost("Testing", maker, 10, :eur), supplier, is_passed_through: true })
  sheet
}

// Plant makes 1,000 from parts at 50, and Brand keeps what's left of 100. A euro is 1.25 dollars.
// The three earn 5,000, 22,500 and 16,000, and 3,500 of that is in the last two warehouses.
fn plant_brand_and_shop(product: Str, brand_currency: Currency) -> Sheet {
  var sheet = Sheet(product, company("Plant", :eur, :markup, 10), 1000)
  sheet.rates.entered[:usd] = 1.25
  _ = sheet.add_to_chain(company("Brand", brand_currency, :markup, 5))
  _ = sheet.add_to_chain(company("Shop", :usd, :margin, 20))
  sheet.add_cost(cost("Parts", maker, 50, :eur))
  sheet.market_price = Quote { price: 100, currency: :eur }
  sheet.set_principal(brand)
  for id in [brand, shop] { sheet.set_stock(id, 100) }
  sheet
}

// Plant also passes through freight of 10, which customers pay back, so the profits are the same.
pub fn lamps() -> Sheet {
  var sheet = plant_brand_and_shop("Lamp", :eur)
  sheet.add_cost(Cost { ..cost("Freight", maker, 10, :eur), is_passed_through: true })
  sheet.market_price.price = 110
  sheet
}

// After these the three earn 2,000, 22,500 and 600.
pub fn lamps_with_expenses() -> Sheet {
  var sheet = lamps()
  sheet.add_expense(maker, Expense { name: "Rent", currency: :eur, coins: 3000_00 })
  sheet.add_expense(shop, Expense { name: "Sales staff", currency: :usd, coins: 19_250_00 })
  sheet
}

pub fn range(measure: Measure, lower: Bound, median: Bound, upper: Bound) -> Range {
  Range { measure, lower, median, upper }
}

// Plant and Shop are both below their ranges, and are due 1,180 and 1,800.
pub fn lamps_with_ranges() -> Sheet {
  var sheet = lamps_with_expenses()
  sheet.set_range(maker, range(:total_costs, 4, 6, 8))
  sheet.set_range(shop, range(:operating_margin, 2, 3, 4))
  sheet
}

// Lab supplies Brand, and is above its range by 537.50.
pub fn lamps_with_lab() -> Sheet {
  var sheet = lamps_with_ranges()
  supplier = Supplier.group(sheet.add_supplier(company("Lab", :eur, :markup, 25)))
  sheet.add_expense(lab, Expense { name: "Rent", currency: :eur, coins: 250_00 })
  sheet.set_range(lab, range(:total_costs, 3, 5, 7))
  sheet.add_cost(Cost { ..cost("Testing", brand, 4, :eur), supplier })
  sheet.add_cost(Cost { ..cost("Fee", brand, 1, :eur), supplier, is_passed_through: true })
  sheet.market_price.price = 111
  sheet
}

// Nothing is passed through, and Brand invoices in francs, of which a euro is 0.95.
pub fn chairs() -> Sheet {
  var sheet = plant_brand_and_shop("Chair", :chf)
  sheet.rates.entered[:chf] = 0.95
  sheet
}

// Plant pays 2% of 55,000, and Shop 5% of 80,000, so the three earn 3,900, 27,600 and 12,000.
pub fn chairs_with_royalties() -> Sheet {
  var sheet = chairs()
  sheet.set_royalty(maker, 2)
  sheet.set_royalty(shop, 5)
  sheet
}

// Lab supplies Plant and earns 1,000, and the three earn 4,290, 22,760 and 12,000.
pub fn chairs_with_lab() -> Sheet {
  var sheet = chairs_with_royalties()
  supplier = Supplier.group(sheet.add_supplier(company("Lab", :eur, :markup, 25)))
  sheet.add_cost(Cost { ..cost("Testing", maker, 4, :eur), supplier })
  sheet
}

pub fn booked(take sheet: Sheet) -> Sheet {
  sheet.are_adjustments_booked = true
  sheet
}

pub const long_names: List<Text> = [
  "Taichung Precision Works Co., Ltd.",
  "Straits Sourcing (Singapore) Pte. Ltd.",
  "Tern Brands International GmbH",
  "Tern Europe Distribution B.V.",
  "Tern Logistics Hong Kong Limited",
  "Tern America Distribution, Inc.",
  "Internationale Vertriebsgesellschaft mbH",
  "Tern Distribuidora do Brasil Ltda.",
  "Tern Middle East Trading FZ-LLC",
  "Tern Retail (Australia) Pty. Limited",
]

// The third company keeps what's left, and the others have a markup of 10%.
pub fn long_chain(
  names: [Text],
  currency: Currency,
  made: Units,
  parts: Price,
  price: Price,
  each_holds: Int,
) -> Sheet {
  var sheet = Sheet("Bike", company(names[0], currency, :markup, 10), made)
  for name in names[1..] { _ = sheet.add_to_chain(company(name, currency, :markup, 10)) }
  sheet.add_cost(cost("Parts", maker, parts, currency))
  sheet.market_price = Quote { price, currency }
  sheet.set_principal(CompanyId(2))
  for stop in copy sheet.chain { sheet.set_stock(stop.company, each_holds) }
  sheet
}
