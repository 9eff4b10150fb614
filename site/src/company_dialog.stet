// The form that adds a company, or changes or removes one.
import unicode
import ./currency_select { CurrencySelect }
import ./desk
import ./edits
import ./forms { Frame, Mistake }
import ./policy { Policy }
import ./sheet { Company, CompanyId }

pub type Target = new_on_chain | new_supplier | existing(CompanyId)

// Each field is kept as it's typed, so a Company serves as its own draft.
fn first_draft(target: Target) -> Company {
  if target is :existing(id) { return desk.sheet.company(id) }
  Company {
    name: "",
    currency: desk.sheet.reporting,
    policy: Policy { method: :markup, percent: 5 },
  }
}

fn checked_company(draft: Company, target: Target) -> Company fails Mistake {
  name = unicode.trim(draft.name)
  if name.is_empty() { fail Mistake("Give the company a name.") }
  is_taken = desk.sheet.companies.any(
    (id, other) => target != :existing(id)
      and unicode.name_key(other.name) == unicode.name_key(name)
  )
  if is_taken { fail Mistake("Another company has that name.") }
  Company { ..draft, name, country: unicode.trim(draft.country) }
}

table title_for(target: Target) -> Str {
  :new_on_chain => "Add a company to the chain"
  :new_supplier => "Add a supplier in the group"
  :existing(_)  => "Edit company"
}

pub view CompanyDialog(target: Target) {
  var draft = first_draft(target)

  fn save(company: Company) {
    is_saved = match target {
      :new_on_chain => edits.add_to_chain(company)
      :new_supplier => edits.add_supplier(company)
      :existing(id) => edits.set_company(id, company)
    }

    if is_saved { forms.close() }
  }

  // Unlike the other forms, this one stays open if the removal is refused, as it is for the only
  // company on the chain.
  fn remove() {
    if target is :existing(id) and edits.remove_company(id) { forms.close() }
  }

  <Frame
    title={title_for(target)}
    check={() => checked_company(@draft, target)}
    on.save={save(value)}
    removal={if target is :existing(_) { "Remove company" } else { none }}
    on.remove={remove()}
  >
    if target == :new_on_chain {
      <p class="muted">"It joins at the end, next to the customers. Drag its card to move it."</p>
    } else if target == :new_supplier {
      <p class="muted">"It never holds the product. Pick it as a supplier on the cost sheet."</p>
    }
    <label>"Name" <input autofocus autocomplete="off" value={edit @draft.name}/></label>
    <label>"Country" <input autocomplete="off" value={edit @draft.country}/></label>
    <label>
      "Invoices in" <CurrencySelect currency={@draft.currency} on.pick={@draft.currency = value}/>
    </label>
  </Frame>
}
