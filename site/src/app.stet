// A product's cost sheet, which follows its goods through the companies of one group.
import browser
import widgets/dialog
import widgets/floating
import widgets/toasts
import widgets/tooltips
import ./chain { Chain }
import ./company_dialog { CompanyDialog }
import ./cost_dialog { CostDialog }
import ./desk
import ./details { Details }
import ./documents
import ./exchange_rates { PlaceholderNotice }
import ./expense_dialog { ExpenseDialog }
import ./forms { Form }
import ./leaving_clicks
import ./range_dialog { RangeDialog }
import ./summary { Summary }
import ./toolbar { Toolbar }
import ./typing { EntryField }

view Page() {
  <div on.mount={leaving_clicks.follow(element)} on.keydown={toolbar.press(event)}>
    <div class="workspace" on.drop={for file in event.files { documents.open(file) }}>
      <Toolbar/>
      <main>
        <div class="masthead">
          <h1>
            <EntryField aria-label="Product" field={:product} text={desk.sheet.product}/>
          </h1>
          <Summary/>
        </div>
        if desk.is_unreadable {
          <p class="alert warning" role="alert">
            "The sheet that this browser had kept couldn’t be read, so here’s an example in its place."
          </p>
        }
        <PlaceholderNotice on.mend={details.show_rates()}/>
        <Chain/>
        <Details/>
      </main>
    </div>
    <div on.drop={if not event.files.is_empty() { documents.refuse_drop() }}>
      if forms.shown is some(form) { <OpenForm form={form}/> }
      <dialog.ConfirmDialog/>
    </div>
    // Below a bar of the chart, a tooltip would cover its company's controls.
    <tooltips.Tooltips
      placement={floating.Placement { side: :top, align: :center }}
      popup_class="in-lines"
    />
    <toasts.ToastList/>
  </div>
}

view OpenForm(form: Form) {
  match form {
    :new_on_chain => <CompanyDialog target={:new_on_chain}/>
    :new_supplier => <CompanyDialog target={:new_supplier}/>
    :company(id) => <CompanyDialog target={:existing(id)}/>
    :new_cost => <CostDialog target={:new}/>
    :cost(id) => <CostDialog target={:existing(id)}/>
    :new_expense => <ExpenseDialog target={:new}/>
    :expense(id) => <ExpenseDialog target={:existing(id)}/>
    :range(id) => <RangeDialog id={id}/>
  }
}
