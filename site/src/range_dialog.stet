// The form that sets a company's arm's length range, or removes it.
import ./arms_length { Bound, Measure, Range }
import ./desk
import ./edits
import ./figures
import ./forms { Frame, Mistake }
import ./policy { Hundredths }
import ./sheet { Company, CompanyId }

data Draft { measure: Measure, lower: Text = "", median: Text = "", upper: Text = "" }

fn first_draft(company: Company) -> Draft {
  range = company.range else return Draft {
    measure: if company.policy.method == :markup { :total_costs } else { :operating_margin },
  }

  Draft {
    measure: range.measure,
    lower: figures.decimal(range.lower.units, 2),
    median: figures.decimal(range.median.units, 2),
    upper: figures.decimal(range.upper.units, 2),
  }
}

fn read_bound(typed: Str) -> Bound fails Mistake {
  mistake = Mistake(
    "Enter three percents from −100 to 100, with up to 2 decimals after a point, such as 4.25."
  )
  hundredths = figures.read_signed(typed, 2) else fail mistake
  Bound.of(Hundredths.units(hundredths)) else fail mistake
}

fn Draft.range(self) -> Range fails Mistake {
  (lower, median, upper) = (read_bound(@lower), read_bound(@median), read_bound(@upper))
  if not (lower <= median <= upper) {
    fail Mistake("The median can’t be below the lower end, or above the upper end.")
  }

  Range { measure: @measure, lower, median, upper }
}

table meaning_of(measure: Measure) -> Str {
  :operating_margin => "Profit after expenses and royalties, over sales."
  :total_costs      => "Profit after expenses and royalties, over cost of sales plus expenses and any royalty paid."
}

pub view RangeDialog(id: CompanyId) {
  var draft = first_draft(desk.sheet.company(id))
  live has_range = desk.sheet.companies.get(id)?.range is not none

  fn save(range: Range) {
    if edits.set_range(id, range) { forms.close() }
  }

  fn remove() {
    edits.remove_range(id)
    forms.close()
  }

  <Frame
    class="roomy"
    title="Arm’s length range for {desk.name_of(id)}"
    check={() => @draft.range()}
    on.save={save(value)}
    removal={if @has_range { "Remove range" } else { none }}
    on.remove={remove()}
  >
    <Fields draft={edit @draft}/>
  </Frame>
}

// The percents ask for no keypad, since a phone's may have no minus sign.
view Fields(edit draft: Draft) {
  <label>
    "Measure"
    <select value={edit @draft.measure}>
      for measure in Measure.all { <option value={measure.name}>{measure.label}</option> }
    </select>
  </label>
  <p class="muted">"{meaning_of(@draft.measure)} What’s passed through is left out."</p>
  <div class="fields">
    <label>"Lower end, %" <input autofocus autocomplete="off" value={edit @draft.lower}/></label>
    <label>"Median, %" <input autocomplete="off" value={edit @draft.median}/></label>
    <label>"Upper end, %" <input autocomplete="off" value={edit @draft.upper}/></label>
  </div>
}
