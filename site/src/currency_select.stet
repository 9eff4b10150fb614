import ./money { Currency }

// A narrow select has only the codes.
pub view CurrencySelect(currency: Currency, is_narrow: Bool = false, on.pick: Currency, ...select) {
  <select value={currency} on.change={on.pick(value)} ...>
    for choice in Currency.all {
      <option value={choice.name}>
        if is_narrow { {choice.code} } else { "{choice.code} · {choice.title}" }
      </option>
    }
  </select>
}
