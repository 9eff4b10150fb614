// A cost as it's being typed, and the checks that turn it into a real one.
import unicode
import ./edits
import ./figures
import ./money { Currency, Price, Quote }
import ./sheet { CompanyId, Cost, Kind, Supplier }

// `group_supplier` is none if the cost comes from outside the group.
pub data Draft {
  name: Text = "",
  kind: Kind = :material,
  buyer: CompanyId,
  group_supplier: CompanyId? = none,
  outside_supplier: Text = "",
  price: Text = "",
  currency: Currency,
  per: Text = "1",
  is_passed_through: Bool = false,
}

pub table Mistake | message: Str {
  no_name         | "Say what the material or service is."
  bad_price       | "Enter a price that isn’t negative, with up to 4 decimals after a point, such as 12.5."
  bad_per         | edits.bad_units
}

pub fn Draft.of(cost: Cost) -> Draft {
  Draft {
    name: cost.name,
    kind: cost.kind,
    buyer: cost.buyer,
    group_supplier: if cost.supplier is :group(id) { id } else { none },
    outside_supplier: if cost.supplier is :outside(name) { name } else { "" },
    price: figures.price(cost.quote.price, cost.quote.currency),
    currency: cost.quote.currency,
    per: cost.quote.per.with_commas(),
    is_passed_through: cost.is_passed_through,
  }
}

// A company can't supply itself, so a supplier that becomes the buyer is dropped.
pub fn Draft.set_buyer(edit self, buyer: CompanyId) {
  @buyer = buyer
  if @group_supplier == buyer { @group_supplier = none }
}

pub fn Draft.cost(self) -> Cost fails Mistake {
  name = unicode.trim(@name)
  if name.is_empty() { fail :no_name }
  price = figures.read(@price, 4) else fail :bad_price
  per = figures.read(@per, 0) else fail :bad_per
  if per == 0 { fail :bad_per }

  Cost {
    name,
    kind: @kind,
    buyer: @buyer,
    supplier: @supplier(),
    quote: Quote { price: Price.units(price), currency: @currency, per },
    is_passed_through: @is_passed_through,
  }
}

fn Draft.supplier(self) -> Supplier {
  if @group_supplier is some(id) { :group(id) } else { :outside(unicode.trim(@outside_supplier)) }
}
