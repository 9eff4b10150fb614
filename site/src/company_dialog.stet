// The form that adds a company, or changes or removes one.
import unicode
import widgets/dialog
import ./currency_select { CurrencySelect }
import ./desk
import ./edits
import ./policy { Policy }
import ./sheet { Company, CompanyId }

pub type Target = new_on_chain | new_supplier | existing(CompanyId)

var target: Target? = none

pub fn open(opened: Target) { @target = opened }

// Another tab may have removed the company, or given its id to a new one.
task close_on_outside_change {
  restart on desk.outside_changes

  @target = none
}

pub view CompanyDialog() {
  if @target is some(opened) { <Form target={opened} on.close={@target = none}/> }
}

fn first_draft(opened: Target) -> Company {
  if opened is :existing(id) { return desk.sheet.company(id) }
  Company {
    name: "",
    currency: desk.sheet.reporting,
    policy: Policy { method: :markup, percent: 5 },
  }
}

table title_for(opened: Target) -> Str {
  :new_on_chain => "Add a company to the chain"
  :new_supplier => "Add a supplier in the group"
  :existing(_)  => "Edit company"
}

fn name_problem(name: Str, opened: Target) -> Text? {
  if name.is_empty() { return "Give the company a name." }
  is_taken = desk.sheet.companies.any(
    (id, other) => opened != :existing(id)
      and unicode.name_key(other.name) == unicode.name_key(name)
  )
  if is_taken { "Another company has that name." } else { none }
}

view Form(target: Target, on.close) {
  var draft = first_draft(target)
  var problem: Text? = none

  fn save() {
    company = Company {
      ..@draft,
      name: unicode.trim(@draft.name),
      country: unicode.trim(@draft.country),
    }

    @problem = name_problem(company.name, target)
    if @problem is not none { return }

    is_saved = match target {
      :new_on_chain => edits.add_to_chain(company)
      :new_supplier => edits.add_supplier(company)
      :existing(id) => edits.set_company(id, company)
    }

    if is_saved { on.close() }
  }

  fn remove(id: CompanyId) {
    if edits.remove_company(id) { on.close() }
  }

  // Unlike a Dialog, this stays open at a click outside. It's still a form, and not an alert.
  <dialog.AlertDialog role="dialog" aria-label={title_for(target)} on.close={on.close()}>
    <form on.submit={save()}>
      <h2>{title_for(target)}</h2>
      if target == :new_on_chain {
        <p class="muted">"It joins at the end, next to the customers. Drag its card to move it."</p>
      } else if target == :new_supplier {
        <p class="muted">"It never holds the product. Pick it as a supplier on the cost sheet."</p>
      }
      <label>"Name" <input autofocus autocomplete="off" value={edit @draft.name}/></label>
      <label>"Country" <input autocomplete="off" value={edit @draft.country}/></label>
      <label>
        "Invoices in" <CurrencySelect currency={@draft.currency} on.pick={@draft.currency = value}/>
      </label>
      if @problem is some(why) { <p class="alert danger" role="alert">{why}</p> }
      <footer>
        if target is :existing(id) {
          <button type="button" class="ghost apart" on.click={remove(id)}>"Remove company"</button>
        }
        <button type="button" on.click={on.close()}>"Cancel"</button>
        <button class="primary">"Save"</button>
      </footer>
    </form>
  </dialog.AlertDialog>
}
