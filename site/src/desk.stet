// The sheet that's open, which is kept in the browser, and the one way to change it.
import json
import storage
import widgets/toasts
import ./examples { Example }
import ./report { Report, work_out }
import ./rounding { TooLarge }
import ./sheet { CompanyId, Refusal, Sheet }

live saved = storage.slot("sheet", Example.bikes.sheet(), from_text: read_sheet)

pub live sheet: Sheet = @saved.value
pub live report: Report = work_out(@sheet) catch _ { panic("only a sheet that works out is kept") }

pub fn name_of(id: CompanyId) -> Text { @sheet.companies.get(id)?.name else "" }

// It's none unless the text is a sheet that keeps the rules and can be worked out.
pub fn read_sheet(text: Str) -> Sheet? {
  found = try json.try_decode<Sheet>(text)
  _ = work_out(found) catch _ { return none }
  found
}

// Makes the whole change, or else says why it can't and makes none of it.
pub fn change(make_change: fn(edit Sheet) fails Refusal | TooLarge) -> ignorable Bool {
  var changed = copy @sheet
  {
    make_change(edit changed)
    _ = work_out(changed)
  } catch problem {
    match problem {
      Refusal(refusal) => refuse(explain(refusal))
      TooLarge(_) => refuse("That would make a figure too large to work out.")
    }

    return false
  }

  @saved.set(changed)
  true
}

pub fn refuse(why: Str) { toasts.show(why, kind: :error, duration: 8s) }

fn explain(refusal: Refusal) -> Text {
  match refusal {
    :too_much_stock(most) => "This warehouse can hold {most.with_noun("unit", "units")} at most, or the group would have more than it made."
    :too_few_made(least) => "The warehouses already hold {least.with_noun("unit", "units")}, so at least that many were made."
    :last_on_chain => "The chain needs at least one company."
    :supplies_itself => "A company can’t invoice itself."
    :no_such_company => "That company is no longer on the sheet."
  }
}
