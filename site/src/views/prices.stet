// The fields for the gold price and the recovery, and the cost of milling that follows from them.
import ../dashboard
import ../rules/prices { Prices, least_price, least_recovery, most_price, most_recovery }
import ../units

pub view PriceFields() {
  live milling = dashboard.prices.milling_cents(dashboard.cutoff)

  <div class="prices" role="group" aria-label="Prices">
    <WholeField
      id="price"
      label="Gold price"
      hint="dollars a gram"
      unit="dollars"
      least={least_price}
      most={most_price}
      first={dashboard.prices.price}
      in_use={units.dollars(dashboard.prices.price)}
      on.enter={dashboard.set_prices(Prices { ..dashboard.prices, price: value })}
    />
    <WholeField
      id="recovery"
      label="Recovery"
      hint="percent of the gold"
      unit="percent"
      least={least_recovery}
      most={most_recovery}
      first={dashboard.prices.recovery}
      in_use="{dashboard.prices.recovery}%"
      on.enter={dashboard.set_prices(Prices { ..dashboard.prices, recovery: value })}
    />
    <p class="milling">
      "At this cut-off, milling costs " <b>"${units.hundredths(@milling)}"</b> " a tonne."
    </p>
  </div>
}

// A field that keeps whatever is typed, and passes on only the whole numbers in its range. For
// anything else, it says which value the figures are still using.
view WholeField(
  id: HtmlName,
  label: Str,
  hint: Str,
  unit: Str,
  least: Int,
  most: Int,
  first: Int,
  in_use: Str,
  on.enter: Int,
) {
  var typed = "{first}"
  live number = whole_between(@typed, least, most)

  <div class="field">
    <label for={id}>{label}</label>
    <input
      id={id}
      inputmode="numeric"
      autocomplete="off"
      aria-describedby="{id}-hint"
      aria-invalid={@number is none}
      value={edit @typed}
      on.input={if @number is some(good) { on.enter(good) }}
    />

    // The message takes the hint's place, so the page doesn't jump as a number is typed.
    <small id="{id}-hint" class.refused={@number is none} aria-live="polite">
      if @number is none {
        "Enter whole {unit}, {least} to {most}. Using {in_use}."
      } else {
        {hint}
      }
    </small>
  </div>
}

fn whole_between(text: Str, least: Int, most: Int) -> Int? {
  number = try text.trim().to_int()
  if least <= number <= most { number } else { none }
}
