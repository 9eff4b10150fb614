// The form that adds a cost, or changes or removes one.
import widgets/dialog
import ./cost_draft { Draft, Mistake }
import ./currency_select { CurrencySelect }
import ./desk
import ./edits
import ./sheet { CompanyId, Kind }

pub type Target = new | existing(Int)

var target: Target? = none

pub fn open(opened: Target) { @target = opened }

// Another tab may have removed the cost, or given its id to a new one.
task close_on_outside_change {
  restart on desk.outside_changes

  @target = none
}

pub view CostDialog() {
  if @target is some(opened) { <Form target={opened} on.close={@target = none}/> }
}

fn first_draft(opened: Target) -> Draft {
  if opened is :existing(id) and desk.sheet.costs.get(id) is some(cost) { return Draft.of(cost) }
  maker = desk.sheet.chain[0].company
  Draft { buyer: maker, currency: desk.sheet.company(maker).currency }
}

view Form(target: Target, on.close) {
  var draft = first_draft(target)
  var mistake: Mistake? = none
  live title = if target == :new { "Add a cost" } else { "Edit cost" }

  fn save() {
    @mistake = none
    cost = @draft.cost() catch found {
      @mistake = found
      return
    }

    is_saved = match target {
      :new => edits.add_cost(cost)
      :existing(id) => edits.set_cost(id, cost)
    }

    if is_saved { on.close() }
  }

  fn remove(id: Int) {
    edits.remove_cost(id)
    on.close()
  }

  // Unlike a Dialog, this stays open at a click outside. It's still a form, and not an alert.
  <dialog.AlertDialog role="dialog" class="roomy" aria-label={@title} on.close={on.close()}>
    <form on.submit={save()}>
      <h2>{@title}</h2>
      <div class="fields">
        <label class="longer">
          "Name" <input autofocus autocomplete="off" value={edit @draft.name}/>
        </label>
        <label>
          "Kind"
          <select value={edit @draft.kind}>
            for kind in Kind.all { <option value={kind.name}>{kind.label}</option> }
          </select>
        </label>
      </div>
      <PartyFields draft={edit @draft}/>
      <PriceFields draft={edit @draft}/>
      <label>
        <input type="checkbox" role="switch" checked={edit @draft.is_passed_through}/>
        "Pass through at cost, with no markup"
      </label>
      if @mistake is some(found) { <p class="alert danger" role="alert">{found.message}</p> }
      <footer>
        if target is :existing(id) {
          <button type="button" class="ghost apart" on.click={remove(id)}>"Remove cost"</button>
        }
        <button type="button" on.click={on.close()}>"Cancel"</button>
        <button class="primary">"Save"</button>
      </footer>
    </form>
  </dialog.AlertDialog>
}

view PartyFields(edit draft: Draft) {
  <div class="fields">
    <label>
      "Buyer"
      <select value={Int(@draft.buyer)} on.change={@draft.set_buyer(CompanyId(value))}>
        for stop in desk.sheet.chain key stop.company {
          <option value="{Int(stop.company)}">{desk.name_of(stop.company)}</option>
        }
      </select>
    </label>
    <label>
      "Supplier"
      <select
        value={@draft.group_supplier.map(id => Int(id))}
        on.change={@draft.group_supplier = value.map(id => CompanyId(id))}
      >
        <option value="">"Outside the group"</option>
        for id, company in desk.sheet.companies if id != @draft.buyer key id {
          <option value="{Int(id)}">{company.name}</option>
        }
      </select>
    </label>
  </div>
  if @draft.group_supplier is some(id) {
    <p class="muted">
      "Enter what it costs {desk.name_of(id)}, whose own policy then sets the invoice."
    </p>
  } else {
    <label>
      "Supplier’s name" <input autocomplete="off" value={edit @draft.outside_supplier}/>
    </label>
  }
}

view PriceFields(edit draft: Draft) {
  <div class="fields">
    <label>"Price" <input inputmode="decimal" autocomplete="off" value={edit @draft.price}/></label>
    <label>
      "Currency"
      <CurrencySelect is_narrow currency={@draft.currency} on.pick={@draft.currency = value}/>
    </label>
    <label>
      "For how many units" <input inputmode="numeric" autocomplete="off" value={edit @draft.per}/>
    </label>
  </div>
}
