// Each company has a color, and so has each kind of outside cost. An element gets one through its
// `data-tint`, which style.css turns into the variable `--tint`.
import ./bands { Source, Stack }
import ./desk
import ./sheet { CompanyId }

const company_tints: List<Literal> = [
  "blue", "violet", "amber", "rose", "cyan", "olive", "rust", "plum",
]

pub fn tint_of(id: CompanyId) -> Literal { company_tints[Int(id).floor_mod(company_tints.size)] }

pub fn source_tint(source: Source) -> Literal {
  match source {
    :outside => "outside"
    :passed_through => "passed"
    :markup(id) => tint_of(id)
    :group_profit => "group"
  }
}

pub fn source_label(source: Source) -> Text {
  match source {
    :outside => "Outside costs"
    :passed_through => "Passed through at cost"
    :markup(id) => "Kept by {desk.name_of(id)}"
    :group_profit => "Group profit"
  }
}

// Every part of a stack, a line each. It's the tooltip that the keyboard gets for the whole stack.
pub fn parts_in_words(stack: Stack, write: fn(i128) -> Text) -> Text {
  var lines = stack.bands.map(band => "{source_label(band.source)}: {write(band.amount)}")
  if stack.loss() > 0 { lines.push("Loss: {write(stack.loss())}") }
  if lines.is_empty() { "Nothing" } else { lines.join("\n") }
}

pub view Swatch(tint: Literal) { <span class="swatch" data-tint={tint}></span> }

pub view CompanyName(id: CompanyId) {
  <span class="company-name"><Swatch tint={tint_of(id)}/>{desk.name_of(id)}</span>
}
