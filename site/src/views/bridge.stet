// The bridge is the waterfall chart of the mill's grade, gold or earnings. It has a row for each
// thing that moved that.
import ../dashboard
import ../drawing/scale { Scale, unit_for }
import ../rules/bridge { Stage }
import ../rules/ledger { Ledger }
import ../rules/stakes { Stakes }
import ../units

table Quantity | label: Str | subject: Str | subtitle: Str {
  grade        | "Grade"    | "grade"      | "Each row changes the mill's feed, and its grade is then weighed again."
  gold         | "Gold"     | "gold"       | "Each row changes the mill's feed, and the gold in it, before recovery."
  dollars      | "Dollars"  | "earnings"   | "Each row changes the mill's feed, and what it earns after milling."
}

table note(quantity: Quantity) -> Str {
  :grade   => "Losing ore raises the grade if that ore is poorer than the rest, though its gold is still gone."
  :gold    => "Waste brings a little gold, though not enough to pay for its milling, so more gold can earn less."
  :dollars => "Milled ore earns its stake and milled waste loses it, so a feed can earn less than nothing."
}

// The feed's quantity after a stage. An empty feed has no grade.
fn Quantity.after(self, stage: Stage, ledger: Ledger, stakes: Stakes) -> Int? {
  match self {
    :grade => stage.feed(ledger).grade()
    :gold => stage.feed(ledger).gold
    :dollars => stage.earnings(stakes)
  }
}

fn Quantity.write(self, amount: Int?) -> Text {
  known = amount else return units.grade(none)
  match self {
    :grade => units.grade(known)
    :gold => units.gold(known)
    :dollars => units.dollars(known)
  }
}

fn Quantity.scale_for(self, amounts: [Int]) -> Scale {
  Scale(amounts, match self {
    :grade => 5

    // Kilograms are written to the nearest 10 g, so a finer scale's labels wouldn't be exact.
    :gold if amounts.any(gold => gold >= 100_000) => max(unit_for(amounts), 1000)
    else => unit_for(amounts)
  })
}

pub view Bridge() {
  var quantity = Quantity.grade
  live amounts =
    Stage.all.filter_map(stage => @quantity.after(stage, dashboard.accounts, dashboard.stakes))
  live scale = @quantity.scale_for(@amounts)
  live has_rock = Stage.all.any(stage => stage.feed(dashboard.accounts).tonnes > 0)

  <section class="panel bridge of-{@quantity.name}" aria-label="{@quantity.label} bridge">
    <header>
      <hgroup>
        <h2>"What moved the mill's {@quantity.subject}"</h2>
        <p>{@quantity.subtitle}</p>
      </hgroup>
      <div class="segmented" role="group" aria-label="Measure the feed in">
        for choice in Quantity.all {
          <button class="small" aria-pressed={@quantity == choice} on.click={@quantity = choice}>
            {choice.label}
          </button>
        }
      </div>
    </header>

    // All the ore never earns less than nothing, so a scale that starts below zero goes past it.
    if @scale.low < 0 {
      <p class="zero" aria-hidden="true">
        <span><b style.left="{@scale.percent(0)}%">{@quantity.write(0)}</b></span>
      </p>
    }
    <ol>
      for stage in Stage.all {
        <Step
          stage={stage}
          quantity={@quantity}
          ledger={dashboard.accounts}
          stakes={dashboard.stakes}
          scale={@scale}
        />
      }
    </ol>
    <p class="scale" aria-hidden="true">
      if @has_rock {
        <span>{@quantity.write(@scale.low)}</span>
        <span>{@quantity.write(@scale.high)}</span>
      }
    </p>
    <p class="note">"{note(@quantity)} Luck is digging off the line where the line was wrong."</p>
  </section>
}

view Step(stage: Stage, quantity: Quantity, ledger: Ledger, stakes: Stakes, scale: Scale) {
  live before = quantity.after(stage.previous(), ledger, stakes)
  live after = quantity.after(stage, ledger, stakes)

  <li
    class="stage-{stage.name}"
    class.total={stage.effect == :total}
    class.in-the-red={@after is some(amount) and amount < 0}
  >
    <span class="label">{stage.label}</span>
    <span class="tonnes">{tonnage(stage, ledger)}</span>
    <span class="track" aria-hidden="true">
      if scale.low < 0 {
        <span class="below-zero keeps-colour" style.width="{scale.percent(0)}%"></span>
      }
      if @before is some(from) and @after is some(to) {
        <i
          class="keeps-colour"
          class.falls={to < from}
          style.left="{scale.percent(min(from, to))}%"
          style.right="{100.0 - scale.percent(max(from, to))}%"
        ></i>
      }
    </span>
    <span class="amount {quantity.name}">
      if stage.effect == :total {
        {quantity.write(@after)}
      } else {
        {quantity.change(@before, @after)}
      }
    </span>
  </li>
}

fn tonnage(stage: Stage, ledger: Ledger) -> Text {
  tonnes = stage.rock(ledger).tonnes
  if tonnes == 0 or stage.effect == :total { return units.tonnes(tonnes) }
  "{if stage.effect == :adds { "+" } else { "−" }}{units.tonnes(tonnes)}"
}

// A change of grade is the gap between two rounded grades, so that column adds up just as it's
// printed. So do the dollars, which are exact. Each amount of gold is rounded by itself.
fn Quantity.change(self, before: Int?, after: Int?) -> Text {
  (some(from), some(to)) = (before, after) else return @write(none)
  sign = if to > from { "+" } else if to < from { "−" } else { "" }
  "{sign}{@write((to - from).abs())}"
}

expect Quantity.grade.change(200, 186) == "−0.14 g/t"
  and Quantity.grade.change(95, 101) == "+0.06 g/t"

expect Quantity.grade.change(80, 80) == "0.00 g/t" and Quantity.grade.change(none, 80) == "–"
expect Quantity.dollars.change(5, -1229) == "−$1,234" and Quantity.dollars.change(-7, -7) == "$0"
expect Quantity.gold.scale_for([500_100, 500_400]) == Scale { low: 500_000, high: 501_000 }
