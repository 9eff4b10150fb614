// One unit's price on each invoice along the chain, taken apart into outside costs and markups.
import ./bands { Band, Ribbon, Stack, ribbons, unit_as_one_group, unit_by_company }
import ./desk
import ./figures
import ./forms
import ./tints { CompanyName, Swatch, parts_in_words, source_label, source_tint }
import ./unit_price { UnitPrice }

// A bar takes the middle of its column, which is 100 wide. chart.css has the same figures.
const bar_start = 27
const bar_end = 73

// A band that's a smaller percentage of the chart's height has no room for its figure.
const least_labeled = 6.5

live worths = desk.report.unit_worths
live delivered = @worths[@worths.size - 1]
live stacks = @worths.map(unit_by_company) + [unit_as_one_group(@delivered)]

// It's apart from the chart, so that it fits the window when a long chain has to scroll.
pub view ChartHeading() {
  <header>
    <h2 id="chart-title">
      "What’s in the price of one unit "
      <small>
        {desk.sheet.reporting.code}
        if desk.left_out is some(words) { " · before {words}" }
      </small>
    </h2>
    <Legend has_loss={@stacks.any(stack => stack.loss() > 0)}/>
  </header>
}

pub view Chart() {
  live top = max(@stacks.map(stack => stack.height).max() else 0, 1)

  <figure class="chart" aria-labelledby="chart-title">
    <div class="plot">
      <svg viewBox="0 0 {@stacks.size * 100} 100" preserveAspectRatio="none" aria-hidden="true">
        for i in 1..@stacks.size {
          for ribbon in ribbons(@stacks[i - 1], @stacks[i]) key ribbon.source {
            <Flow ribbon={ribbon} into={i} top={@top}/>
          }
        }
      </svg>
      for i, stack in @stacks key i {
        <Bar stack={stack} top={@top} title={title_of(i)}/>
      }
    </div>
    if desk.sheet.costs.is_empty() and @delivered.total() == 0 {
      <div class="nothing">
        <p>"List what goes into the product, and its price builds up here."</p>
        <button on.click={forms.open(:new_cost)}>"Add the first cost"</button>
      </div>
    }
  </figure>
}

fn title_of(position: Int) -> Text {
  stop = desk.sheet.chain.get(position) else return "As one group"
  "{desk.name_of(stop.company)} invoices"
}

view Legend(has_loss: Bool) {
  <ul class="legend">
    <li><Swatch tint="outside"/>{source_label(:outside)}</li>
    <li><Swatch tint="passed"/>{source_label(:passed_through)}</li>
    for id, _ in desk.sheet.companies key id { <li><CompanyName id={id}/></li> }
    if has_loss { <li><Swatch tint="loss"/>"Loss"</li> }
  </ul>
}

fn percent(amount: i128, top: i128) -> F64 { F64(amount) / F64(top) * 100.0 }

fn per_unit(amount: i128) -> Text { figures.rough_price(UnitPrice(amount), desk.sheet.reporting) }

view Bar(stack: Stack, top: i128, title: Str) {
  live total = per_unit(stack.total)

  <div
    class="column"
    role="group"
    aria-label={title}
    tabindex="0"
    data-tip={parts_in_words(stack, per_unit)}
  >
    <p class="total" style.bottom="{percent(stack.height, top)}%">
      <small>"{title} "</small>
      <b style.--characters={@total.size}>{@total}</b>
    </p>
    for band in stack.bands key band.source {
      <Slice
        band={band}
        top={top}
        tint={source_tint(band.source)}
        label={source_label(band.source)}
      />
    }
    if stack.loss() > 0 {
      loss = Band { source: :group_profit, from: stack.total, amount: stack.loss() }
      <Slice band={loss} top={top} tint="loss" label="Loss"/>
    }
  </div>
}

view Slice(band: Band, top: i128, tint: Literal, label: Str) {
  live height = percent(band.amount, top)
  live figure = per_unit(band.amount)
  live words = "{label}: {@figure}"

  <div
    class="band"
    role="img"
    aria-label={@words}
    data-tip={@words}
    data-tint={tint}
    style.bottom="{percent(band.from, top)}%"
    style.height="{@height}%"
  >
    if @height >= least_labeled or tint == "loss" {
      <span style.--characters={@figure.size}>{@figure}</span>
    }
  </div>
}

view Flow(ribbon: Ribbon, into: Int, top: i128) {
  (left, middle, right) = (into * 100 - 100 + bar_end, into * 100, into * 100 + bar_start)
  low = 100.0 - percent(ribbon.from, top)
  high = low - percent(ribbon.amount, top)
  low_there = 100.0 - percent(ribbon.to, top)
  high_there = low_there - percent(ribbon.amount_there, top)

  <path
    data-tint={source_tint(ribbon.source)}
    d="M{left} {high} C{middle} {high} {middle} {high_there} {right} {high_there} V{low_there} C{middle} {low_there} {middle} {low} {left} {low} Z"
  />
}
