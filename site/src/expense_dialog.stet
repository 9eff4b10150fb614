// The form that adds an operating expense, or changes or removes one.
import unicode
import ./currency_select { CurrencySelect }
import ./desk
import ./edits
import ./figures
import ./forms { Frame, Mistake }
import ./money { Currency }
import ./sheet { CompanyId, Expense, ExpenseId, FixedSum }

pub type Target = new | existing(ExpenseId)

data Draft { name: Text = "", payer: CompanyId, sum: Text = "", currency: Currency }

fn first_draft(target: Target) -> Draft {
  if target is :existing(id) and desk.sheet.expense(id) is some(expense) {
    sum = figures.amount(expense.coins, expense.currency)
    return Draft { name: expense.name, payer: id.payer, sum, currency: expense.currency }
  }

  maker = desk.sheet.chain[0].company
  Draft { payer: maker, currency: desk.sheet.company(maker).currency }
}

fn Draft.expense(self) -> Expense fails Mistake {
  name = unicode.trim(@name)
  if name.is_empty() { fail Mistake("Say what the expense is.") }
  hundredths = figures.read(@sum, 2) else fail Mistake(
    "Enter a sum that isn’t negative, with up to 2 decimals after a point, such as 1,200.50."
  )
  coin = 100 / @currency.coins
  if hundredths % coin != 0 {
    fail Mistake("That currency has no cents, so enter a whole number.")
  }

  coins = FixedSum.of(hundredths / coin) else fail Mistake(desk.too_large)
  Expense { name, currency: @currency, coins }
}

pub view ExpenseDialog(target: Target) {
  var draft = first_draft(target)

  fn save(expense: Expense) {
    is_saved = match target {
      :new => edits.add_expense(@draft.payer, expense)
      :existing(id) => edits.set_expense(id, @draft.payer, expense)
    }

    if is_saved { forms.close() }
  }

  fn remove() {
    if target is :existing(id) { edits.remove_expense(id) }
    forms.close()
  }

  <Frame
    class="roomy"
    title={if target == :new { "Add an operating expense" } else { "Edit expense" }}
    check={() => @draft.expense()}
    on.save={save(value)}
    removal={if target is :existing(_) { "Remove expense" } else { none }}
    on.remove={remove()}
  >
    <Fields draft={edit @draft}/>
  </Frame>
}

view Fields(edit draft: Draft) {
  // The currency follows the payer's, until a sum is typed or another currency is picked.
  fn pick(payer: CompanyId) {
    if @draft.sum.is_blank() and @draft.currency == desk.sheet.company(@draft.payer).currency {
      @draft.currency = desk.sheet.company(payer).currency
    }

    @draft.payer = payer
  }

  <label>"Name" <input autofocus autocomplete="off" value={edit @draft.name}/></label>
  <label>
    "Paid by"
    <select value={Int(@draft.payer)} on.change={pick(CompanyId(value))}>
      for id in desk.sheet.companies_in_order() key id {
        <option value="{Int(id)}">{desk.name_of(id)}</option>
      }
    </select>
  </label>
  <div class="fields">
    <label class="longer">
      "Fixed sum" <input inputmode="decimal" autocomplete="off" value={edit @draft.sum}/>
    </label>
    <label>
      "Currency"
      <CurrencySelect is_narrow currency={@draft.currency} on.pick={@draft.currency = value}/>
    </label>
  </div>
}
