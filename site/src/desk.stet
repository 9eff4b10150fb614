// The sheet that's open, which is kept in the browser, and the one way to change it.
import json
import storage
import extra/undo { History }
import widgets/dialog
import widgets/toasts
import ./examples { Example }
import ./figures
import ./report { Report, work_out }
import ./rounding { TooLarge }
import ./sheet { CompanyId, Refusal, Sheet }

pub const too_large = "That would make a figure too large to work out."

var history = History<Sheet>.new(max_steps: 200)

// Whether the latest change came from a slider that hasn't been let go.
var is_dragging = false

// How often another tab has changed the sheet.
pub var outside_changes = 0

live saved = storage.slot(
  "sheet",
  Example.bikes.sheet(),
  from_text: read_sheet,
  on.outside_change: follow_other_tab(),
)

pub live sheet: Sheet = @saved.value
pub live report: Report = work_out(@sheet) catch _ { panic("only a sheet that works out is kept") }

// What the profits have in them that the cards' percents and the chart don't.
pub live left_out: Text? = figures.listed(
  [
    ("operating expenses", @sheet.has_expenses()),
    ("royalties", not @report.royalties.is_empty()),
    ("adjustments", not @report.adjustments.is_empty()),
  ].filter_map(((name, is_there)) => if is_there { Text(name) } else { none })
)

pub live is_unreadable = @saved.is_unreadable
pub live can_undo = @history.can_undo()
pub live can_redo = @history.can_redo()

pub fn name_of(id: CompanyId) -> Text { @sheet.companies.get(id)?.name else "" }

// It's none unless the text is a sheet that keeps the rules and can be worked out.
pub fn read_sheet(text: Str) -> Sheet? {
  found = try json.try_decode<Sheet>(text)
  _ = work_out(found) catch _ { return none }
  found
}

// Makes the whole change, or else says why it can't and makes none of it. All the changes of one
// drag are a single step to undo.
pub fn change(
  make_change: fn(edit Sheet) fails Refusal | TooLarge,
  is_drag: Bool = false,
) -> ignorable Bool {
  if not is_unchanged_since(@outside_changes) { return false }
  var changed = copy @sheet
  {
    make_change(edit changed)
    _ = work_out(changed)
  } catch problem {
    match problem {
      Refusal(refusal) => refuse(explain(refusal))
      TooLarge(_) => refuse(too_large)
    }

    return false
  }

  if changed == @sheet { return true }
  if not (is_drag and @is_dragging) { @history.record(copy @sheet) }
  @is_dragging = is_drag
  @saved.set(changed)
  true
}

pub fn end_drag() { @is_dragging = false }

pub fn undo() {
  if not is_unchanged_since(@outside_changes) { return }
  var earlier = copy @sheet
  if @history.undo(edit earlier) { @saved.set(earlier) }
  end_drag()
}

pub fn redo() {
  if not is_unchanged_since(@outside_changes) { return }
  var later = copy @sheet
  if @history.redo(edit later) { @saved.set(later) }
  end_drag()
}

// Asks before a change that loses something. A yes counts only for the sheet that it was about.
pub fn confirm(title: Str, detail: Str, accept: Str) -> Bool {
  seen = @outside_changes
  is_accepted = await dialog.confirm(title, detail: detail, accept: accept, is_destructive: true)
  is_accepted and is_unchanged_since(seen)
}

// Catches up with the other tabs, and says so if one has changed the sheet since `outside_changes`
// was `seen`. What was asked for here was then meant for other figures, or even another product.
fn is_unchanged_since(take seen: Int) -> Bool {
  @saved.read_again()
  if @outside_changes == seen { return true }
  refuse("Another tab has changed the sheet, so that wasn’t done. Here it is as it now stands.")
  false
}

// After another tab has changed the sheet, an undo here would erase its work.
fn follow_other_tab() {
  @outside_changes += 1
  @history.clear()
  end_drag()
}

pub fn refuse(why: Str) { toasts.show(why, kind: :error, duration: 8s) }

fn explain(refusal: Refusal) -> Text {
  match refusal {
    :too_much_stock(most) => "This warehouse can hold {most.with_noun("unit", "units")} at most, or the group would have more than it made."
    :too_few_made(least) => "The warehouses already hold {least.with_noun("unit", "units")}, so at least that many were made."
    :last_on_chain => "The chain needs at least one company."
    :supplies_itself => "A company can’t invoice itself."
    :no_such_company => "That company is no longer on the sheet."
    :no_such_expense => "That expense is no longer on the sheet."
  }
}
