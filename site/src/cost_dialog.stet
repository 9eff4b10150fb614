// The form that adds a cost, or changes or removes one.
import unicode
import ./currency_select { CurrencySelect }
import ./desk
import ./edits
import ./figures
import ./forms { Frame, Mistake }
import ./money { Currency, Price, Quote }
import ./sheet { CompanyId, Cost, Kind, Supplier }

pub type Target = new | existing(Int)

// `group_supplier` is none if the cost comes from outside the group.
data Draft {
  name: Text = "",
  kind: Kind = :material,
  buyer: CompanyId,
  group_supplier: CompanyId? = none,
  outside_supplier: Text = "",
  price: Text = "",
  currency: Currency,
  per: Text = "1",
  is_passed_through: Bool = false,
}

fn first_draft(target: Target) -> Draft {
  if target is :existing(id) and desk.sheet.costs.get(id) is some(cost) { return Draft.of(cost) }
  maker = desk.sheet.chain[0].company
  Draft { buyer: maker, currency: desk.sheet.company(maker).currency }
}

fn Draft.of(cost: Cost) -> Draft {
  Draft {
    name: cost.name,
    kind: cost.kind,
    buyer: cost.buyer,
    group_supplier: if cost.supplier is :group(id) { id } else { none },
    outside_supplier: if cost.supplier is :outside(name) { name } else { "" },
    price: figures.price(cost.quote.price, cost.quote.currency),
    currency: cost.quote.currency,
    per: cost.quote.per.with_commas(),
    is_passed_through: cost.is_passed_through,
  }
}

// A company can't supply itself, so a supplier that becomes the buyer is dropped.
fn Draft.set_buyer(edit self, buyer: CompanyId) {
  @buyer = buyer
  if @group_supplier == buyer { @group_supplier = none }
}

fn Draft.cost(self) -> Cost fails Mistake {
  name = unicode.trim(@name)
  if name.is_empty() { fail Mistake("Say what the material or service is.") }
  price = figures.read(@price, 4) else fail Mistake(
    "Enter a price that isn’t negative, with up to 4 decimals after a point, such as 12.5."
  )
  per = figures.read(@per, 0) else fail Mistake(edits.bad_units)
  if per == 0 { fail Mistake(edits.bad_units) }

  Cost {
    name,
    kind: @kind,
    buyer: @buyer,
    supplier: @supplier(),
    quote: Quote { price: Price.units(price), currency: @currency, per },
    is_passed_through: @is_passed_through,
  }
}

fn Draft.supplier(self) -> Supplier {
  if @group_supplier is some(id) { :group(id) } else { :outside(unicode.trim(@outside_supplier)) }
}

pub view CostDialog(target: Target) {
  var draft = first_draft(target)

  fn save(cost: Cost) {
    is_saved = match target {
      :new => edits.add_cost(cost)
      :existing(id) => edits.set_cost(id, cost)
    }

    if is_saved { forms.close() }
  }

  fn remove() {
    if target is :existing(id) { edits.remove_cost(id) }
    forms.close()
  }

  <Frame
    class="roomy"
    title={if target == :new { "Add a cost" } else { "Edit cost" }}
    check={() => @draft.cost()}
    on.save={save(value)}
    removal={if target is :existing(_) { "Remove cost" } else { none }}
    on.remove={remove()}
  >
    <div class="fields">
      <label class="longer">
        "Name" <input autofocus autocomplete="off" value={edit @draft.name}/>
      </label>
      <label>
        "Kind"
        <select value={edit @draft.kind}>
          for kind in Kind.all { <option value={kind.name}>{kind.label}</option> }
        </select>
      </label>
    </div>
    <PartyFields draft={edit @draft}/>
    <PriceFields draft={edit @draft}/>
    <label>
      <input type="checkbox" role="switch" checked={edit @draft.is_passed_through}/>
      "Pass through at cost, with no markup"
    </label>
  </Frame>
}

view PartyFields(edit draft: Draft) {
  <div class="fields">
    <label>
      "Buyer"
      <select value={Int(@draft.buyer)} on.change={@draft.set_buyer(CompanyId(value))}>
        for stop in desk.sheet.chain key stop.company {
          <option value="{Int(stop.company)}">{desk.name_of(stop.company)}</option>
        }
      </select>
    </label>
    <label>
      "Supplier"
      <select
        value={@draft.group_supplier.map(id => Int(id))}
        on.change={@draft.group_supplier = value.map(id => CompanyId(id))}
      >
        <option value="">"Outside the group"</option>
        for id, company in desk.sheet.companies if id != @draft.buyer key id {
          <option value="{Int(id)}">{company.name}</option>
        }
      </select>
    </label>
  </div>
  if @draft.group_supplier is some(id) {
    <p class="muted">
      "Enter what it costs {desk.name_of(id)}, whose own policy then sets the invoice."
    </p>
  } else {
    <label>
      "Supplier’s name" <input autocomplete="off" value={edit @draft.outside_supplier}/>
    </label>
  }
}

view PriceFields(edit draft: Draft) {
  <div class="fields">
    <label>"Price" <input inputmode="decimal" autocomplete="off" value={edit @draft.price}/></label>
    <label>
      "Currency"
      <CurrencySelect is_narrow currency={@draft.currency} on.pick={@draft.currency = value}/>
    </label>
    <label>
      "For how many units" <input inputmode="numeric" autocomplete="off" value={edit @draft.per}/>
    </label>
  </div>
}
