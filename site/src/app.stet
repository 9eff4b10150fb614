// A product's cost sheet, which follows its goods through the companies of one group.
import widgets/toasts
import widgets/tooltips
import ./chain { Chain }
import ./desk
import ./summary { Summary }

view Page() {
  <div class="page">
    <header class="top-bar">
      <span class="wordmark">"Markups Through the Group"</span>
    </header>
    <main>
      <div class="masthead">
        <h1>{desk.sheet.product}</h1>
        <Summary/>
      </div>
      <Chain/>
    </main>
    <tooltips.Tooltips/>
    <toasts.ToastList/>
  </div>
}
