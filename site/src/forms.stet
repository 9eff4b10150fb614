// What all the forms share: which one is open, and the frame around its fields.
import widgets/dialog
import ./desk
import ./sheet { CompanyId, ExpenseId }

pub type Form =
  | new_on_chain
  | new_supplier
  | company(CompanyId)
  | new_cost
  | cost(Int)
  | new_expense
  | expense(ExpenseId)
  | range(CompanyId)

pub var shown: Form? = none

pub fn open(form: Form) { @shown = form }

pub fn close() { @shown = none }

// Another tab may have removed what the form is about, or given its id to something new.
task close_on_outside_change {
  restart on desk.outside_changes

  close()
}

// Why what's been typed in a form can't be saved.
pub data Mistake { message: Text }

pub fn Mistake.new(message: Str) -> Mistake { Mistake { message } }

// `check` turns what's been typed into a value for `on.save`, or else finds a mistake to show.
// `removal` is the label of the button for `on.remove`, if there's anything to remove.
pub view Frame<T: Owned + Copy>(
  title: Str,
  check: fn() -> T fails Mistake,
  on.save: T,
  removal: Str?,
  on.remove,
  children: view(),
  ...dialog.AlertDialog,
) {
  var mistake: Mistake? = none

  fn submit() {
    @mistake = none
    entered = check() catch found {
      @mistake = found
      return
    }

    on.save(entered)
  }

  // Unlike a Dialog, this stays open at a click outside. It's still a form, and not an alert.
  <dialog.AlertDialog role="dialog" aria-label={title} on.close={close()} ...>
    <form on.submit={submit()}>
      <h2>{title}</h2>
      children()
      if @mistake is some(found) { <p class="alert danger" role="alert">{found.message}</p> }
      <footer>
        if removal is some(label) {
          <button type="button" class="ghost apart" on.click={on.remove()}>{label}</button>
        }
        <button type="button" on.click={close()}>"Cancel"</button>
        <button class="primary">"Save"</button>
      </footer>
    </form>
  </dialog.AlertDialog>
}
