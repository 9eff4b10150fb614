// The form that sets a company's arm's length range, or removes it.
import widgets/dialog
import ./arms_length { Bound, Measure, Range }
import ./desk
import ./edits
import ./figures
import ./policy { Hundredths }
import ./sheet { Company, CompanyId }

var target: CompanyId? = none

pub fn open(id: CompanyId) { @target = id }

// Another tab may have removed the company, or given its id to a new one.
task close_on_outside_change {
  restart on desk.outside_changes

  @target = none
}

pub view RangeDialog() {
  if @target is some(id) { <Form id={id} on.close={@target = none}/> }
}

data Draft { measure: Measure, lower: Text = "", median: Text = "", upper: Text = "" }

table Mistake  | message: Str {
  bad_percent  | "Enter three percents from −100 to 100, with up to 2 decimals after a point, such as 4.25."
  out_of_order | "The median can’t be below the lower end, or above the upper end."
}

fn first_draft(company: Company) -> Draft {
  range = company.range else return Draft {
    measure: if company.policy.method == :markup { :total_costs } else { :operating_margin },
  }

  Draft {
    measure: range.measure,
    lower: figures.decimal(range.lower.units, 2),
    median: figures.decimal(range.median.units, 2),
    upper: figures.decimal(range.upper.units, 2),
  }
}

fn read_bound(typed: Str) -> Bound fails Mistake {
  hundredths = figures.read_signed(typed, 2) else fail :bad_percent
  Bound.of(Hundredths.units(hundredths)) else fail :bad_percent
}

fn Draft.range(self) -> Range fails Mistake {
  (lower, median, upper) = (read_bound(@lower), read_bound(@median), read_bound(@upper))
  if not (lower <= median <= upper) { fail :out_of_order }
  Range { measure: @measure, lower, median, upper }
}

table meaning_of(measure: Measure) -> Str {
  :operating_margin => "Profit after expenses and royalties, over sales."
  :total_costs      => "Profit after expenses and royalties, over cost of sales plus expenses and any royalty paid."
}

view Form(id: CompanyId, on.close) {
  var draft = first_draft(desk.sheet.company(id))
  var mistake: Mistake? = none
  live title = "Arm’s length range for {desk.name_of(id)}"

  fn save() {
    @mistake = none
    range = @draft.range() catch found {
      @mistake = found
      return
    }

    if edits.set_range(id, range) { on.close() }
  }

  fn remove() {
    edits.remove_range(id)
    on.close()
  }

  // Unlike a Dialog, this stays open at a click outside. It's still a form, and not an alert.
  <dialog.AlertDialog role="dialog" class="roomy" aria-label={@title} on.close={on.close()}>
    <form on.submit={save()}>
      <h2>{@title}</h2>
      <Fields draft={edit @draft}/>
      if @mistake is some(found) { <p class="alert danger" role="alert">{found.message}</p> }
      <footer>
        if desk.sheet.companies.get(id)?.range is not none {
          <button type="button" class="ghost apart" on.click={remove()}>"Remove range"</button>
        }
        <button type="button" on.click={on.close()}>"Cancel"</button>
        <button class="primary">"Save"</button>
      </footer>
    </form>
  </dialog.AlertDialog>
}

// The percents ask for no keypad, since a phone's may have no minus sign.
view Fields(edit draft: Draft) {
  <label>
    "Measure"
    <select value={edit @draft.measure}>
      for measure in Measure.all { <option value={measure.name}>{measure.label}</option> }
    </select>
  </label>
  <p class="muted">"{meaning_of(@draft.measure)} What’s passed through is left out."</p>
  <div class="fields">
    <label>"Lower end, %" <input autofocus autocomplete="off" value={edit @draft.lower}/></label>
    <label>"Median, %" <input autocomplete="off" value={edit @draft.median}/></label>
    <label>"Upper end, %" <input autocomplete="off" value={edit @draft.upper}/></label>
  </div>
}
