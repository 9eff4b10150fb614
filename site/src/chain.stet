// The chart, and below it a card for each company. The cards line up with their bars, except on a
// phone and in a long chain's printout.
import icons { Icon }
import extra/sortable { Sortable }
import ./cards { CompanyCard, CustomersCard }
import ./chart { Chart, ChartHeading }
import ./desk
import ./edits
import ./forms
import ./typing

pub view Chain() {
  live columns = desk.sheet.chain.size

  <section class="panel" aria-label="The chain">
    <ChartHeading/>
    <div class="scroller">
      <div class="track" style.--columns={@columns}>
        <Chart/>
        <div class="cards">
          <Sortable
            class="stops"
            label="Companies on the chain"
            items={desk.sheet.chain}
            id={stop => stop.company}
            name={stop => desk.name_of(stop.company)}
            flow={:across}
            by_handle_only
            on.move={
              // A drag isn't a click, so it hasn't left the field.
              typing.enter()
              edits.move_company(value.id, value.to.index)
            }
          >
            view row(stop) { <CompanyCard id={stop.company}/> }
          </Sortable>
          <CustomersCard/>
        </div>
      </div>
    </div>
    <Suppliers/>
  </section>
}

view Suppliers() {
  <footer>
    <div class="suppliers" role="group" aria-label="Suppliers in the group">
      for id, _ in desk.sheet.companies if desk.sheet.position(id) is none key id {
        <CompanyCard id={id}/>
      }
    </div>
    <div class="buttons">
      <button class="ghost small" on.click={forms.open(:new_on_chain)}>
        <Icon name={icons.plus}/>"Add a company"
      </button>
      <button class="ghost small" on.click={forms.open(:new_supplier)}>
        <Icon name={icons.plus}/>"Add a supplier"
      </button>
    </div>
  </footer>
}
