// A product's cost sheet, which follows its goods through the companies of one group.
import widgets/shortcuts
import widgets/toasts
import widgets/tooltips
import ./chain { Chain }
import ./company_dialog { CompanyDialog }
import ./cost_dialog { CostDialog }
import ./desk
import ./details { Details }
import ./exchange_rates { PlaceholderNotice }
import ./summary { Summary }
import ./toolbar { Toolbar }

view Page() {
  var keys = shortcuts.Listener()

  <div
    on.keydown={if @keys.press(event, toolbar.commands) is some(command) { toolbar.run(command) }}
  >
    <Toolbar/>
    <main>
      <div class="masthead">
        <h1>{desk.sheet.product}</h1>
        <Summary/>
      </div>
      <PlaceholderNotice on.mend={details.show_rates()}/>
      <Chain/>
      <Details/>
    </main>
    <CompanyDialog/>
    <CostDialog/>
    <tooltips.Tooltips/>
    <toasts.ToastList/>
  </div>
}
