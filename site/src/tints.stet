// Each company has a color, and so has each kind of outside cost. An element gets one through its
// `data-tint`, which style.css turns into the variable `--tint`.
import ./bands { Source }
import ./desk
import ./sheet { CompanyId }

const company_tints: List<Literal> = [
  "blue", "violet", "amber", "rose", "cyan", "olive", "rust", "plum",
]

pub fn tint_of(id: CompanyId) -> Literal { company_tints[Int(id).floor_mod(company_tints.size)] }

pub fn source_tint(source: Source) -> Literal {
  match source {
    :outside => "outside"
    :passed_through => "passed"
    :markup(id) => tint_of(id)
    :group_profit => "group"
  }
}

pub fn source_label(source: Source) -> Text {
  match source {
    :outside => "Outside costs"
    :passed_through => "Passed through at cost"
    :markup(id) => "Kept by {desk.name_of(id)}"
    :group_profit => "Group profit"
  }
}

pub view Swatch(tint: Literal) { <span class="swatch" data-tint={tint}></span> }

pub view CompanyName(id: CompanyId) {
  <span class="company-name"><Swatch tint={tint_of(id)}/>{desk.name_of(id)}</span>
}
