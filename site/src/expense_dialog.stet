// The form that adds an operating expense, or changes or removes one.
import unicode
import widgets/dialog
import ./currency_select { CurrencySelect }
import ./desk
import ./edits
import ./figures
import ./money { Currency }
import ./sheet { CompanyId, Expense, ExpenseId, FixedSum }

pub type Target = new | existing(ExpenseId)

var target: Target? = none

pub fn open(opened: Target) { @target = opened }

// Another tab may have removed the expense, or put another in its place.
task close_on_outside_change {
  restart on desk.outside_changes

  @target = none
}

pub view ExpenseDialog() {
  if @target is some(opened) { <Form target={opened} on.close={@target = none}/> }
}

data Draft { name: Text = "", payer: CompanyId, sum: Text = "", currency: Currency }

table Mistake | message: Str {
  no_name     | "Say what the expense is."
  bad_sum     | "Enter a sum that isn’t negative, with up to 2 decimals after a point, such as 1,200.50."
  split_coin  | "That currency has no cents, so enter a whole number."
  too_large   | desk.too_large
}

fn first_draft(opened: Target) -> Draft {
  if opened is :existing(id) and desk.sheet.expense(id) is some(expense) {
    sum = figures.amount(expense.coins, expense.currency)
    return Draft { name: expense.name, payer: id.payer, sum, currency: expense.currency }
  }

  maker = desk.sheet.chain[0].company
  Draft { payer: maker, currency: desk.sheet.company(maker).currency }
}

fn Draft.expense(self) -> Expense fails Mistake {
  name = unicode.trim(@name)
  if name.is_empty() { fail :no_name }
  hundredths = figures.read(@sum, 2) else fail :bad_sum
  coin = 100 / @currency.coins
  if hundredths % coin != 0 { fail :split_coin }
  Expense { name, currency: @currency, coins: FixedSum.of(hundredths / coin) else fail :too_large }
}

view Form(target: Target, on.close) {
  var draft = first_draft(target)
  var mistake: Mistake? = none
  live title = if target == :new { "Add an operating expense" } else { "Edit expense" }

  fn save() {
    @mistake = none
    expense = @draft.expense() catch found {
      @mistake = found
      return
    }

    is_saved = match target {
      :new => edits.add_expense(@draft.payer, expense)
      :existing(id) => edits.set_expense(id, @draft.payer, expense)
    }

    if is_saved { on.close() }
  }

  fn remove(id: ExpenseId) {
    edits.remove_expense(id)
    on.close()
  }

  // Unlike a Dialog, this stays open at a click outside. It's still a form, and not an alert.
  <dialog.AlertDialog role="dialog" class="roomy" aria-label={@title} on.close={on.close()}>
    <form on.submit={save()}>
      <h2>{@title}</h2>
      <Fields draft={edit @draft}/>
      if @mistake is some(found) { <p class="alert danger" role="alert">{found.message}</p> }
      <footer>
        if target is :existing(id) {
          <button type="button" class="ghost apart" on.click={remove(id)}>"Remove expense"</button>
        }
        <button type="button" on.click={on.close()}>"Cancel"</button>
        <button class="primary">"Save"</button>
      </footer>
    </form>
  </dialog.AlertDialog>
}

view Fields(edit draft: Draft) {
  // The currency follows the payer's, until a sum is typed or another currency is picked.
  fn pick(payer: CompanyId) {
    if @draft.sum.is_blank() and @draft.currency == desk.sheet.company(@draft.payer).currency {
      @draft.currency = desk.sheet.company(payer).currency
    }

    @draft.payer = payer
  }

  <label>"Name" <input autofocus autocomplete="off" value={edit @draft.name}/></label>
  <label>
    "Paid by"
    <select value={Int(@draft.payer)} on.change={pick(CompanyId(value))}>
      for id in desk.sheet.companies_in_order() key id {
        <option value="{Int(id)}">{desk.name_of(id)}</option>
      }
    </select>
  </label>
  <div class="fields">
    <label class="longer">
      "Fixed sum" <input inputmode="decimal" autocomplete="off" value={edit @draft.sum}/>
    </label>
    <label>
      "Currency"
      <CurrencySelect is_narrow currency={@draft.currency} on.pick={@draft.currency = value}/>
    </label>
  </div>
}
