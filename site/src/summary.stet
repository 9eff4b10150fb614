// The three figures that the whole sheet comes to.
import ./desk
import ./figures

pub view Summary() {
  live books = desk.report.books

  <dl class="summary">
    <Figure label="Company profits" amount={@books.company_profits()}/>
    <Figure class="less" label="Internal profit in unsold stock" amount={@books.profit_in_stock()}/>
    <Figure class="equals" label="Group profit" amount={@books.group_profit()}/>
  </dl>
}

view Figure(label: Str, amount: Int, ...div) {
  live currency = desk.sheet.reporting

  <div ...>
    <dt>{label}</dt>
    <dd class.loss={amount < 0}>
      <small>"{@currency.code} "</small>{figures.amount(amount, @currency)}
    </dd>
  </div>
}
