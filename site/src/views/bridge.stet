// A waterfall chart of the mill's grade, with a row for each thing that moved it.
import ../dashboard
import ../rules/bridge { Stage }
import ../rules/ledger { Ledger }
import ../rules/rock { Grade }
import ../units

pub view Bridge() {
  live grades = Stage.all.filter_map(stage => stage.feed(dashboard.accounts).grade())
  live scale = Scale {
    low: (@grades.min() else 0).round_down(5),
    high: (@grades.max() else 0).round_down(5) + 5,
  }

  <section class="panel bridge" aria-label="Grade bridge">
    <header>
      <hgroup>
        <h2>"What moved the mill's grade"</h2>
        <p>"Each row changes the mill's feed, and its grade is then weighed again."</p>
      </hgroup>
    </header>
    <ol>
      for stage in Stage.all {
        <Step stage={stage} ledger={dashboard.accounts} scale={@scale}/>
      }
    </ol>
    <p class="scale" aria-hidden="true">
      if not @grades.is_empty() {
        <span>{units.grade(@scale.low)}</span>
        <span>{units.grade(@scale.high)}</span>
      }
    </p>
    <p class="note">
      "Losing ore raises the grade if that ore is poorer than the rest, though its gold is still gone. "
      "Luck is digging off the line where the line was wrong."
    </p>
  </section>
}

data Scale { low: Grade, high: Grade }

fn Scale.percent(self, grade: Grade) -> F64 {
  (100.0 * F64(grade - @low) / F64(@high - @low)).round_to(2)
}

view Step(stage: Stage, ledger: Ledger, scale: Scale) {
  live before = stage.previous().feed(ledger).grade()
  live after = stage.feed(ledger).grade()

  <li class="stage-{stage.name}" class.total={stage.effect == :total}>
    <span class="label">{stage.label}</span>
    <span class="tonnes">{tonnage(stage, ledger)}</span>
    <span class="track" aria-hidden="true">
      if @before is some(from) and @after is some(to) {
        <i
          class.falls={to < from}
          style.left="{scale.percent(min(from, to))}%"
          style.right="{100.0 - scale.percent(max(from, to))}%"
        ></i>
      }
    </span>
    <span class="grade">
      if stage.effect == :total { {units.grade(@after)} } else { {change(@before, @after)} }
    </span>
  </li>
}

fn tonnage(stage: Stage, ledger: Ledger) -> Text {
  tonnes = stage.rock(ledger).tonnes
  if tonnes == 0 or stage.effect == :total { return units.tonnes(tonnes) }
  "{if stage.effect == :adds { "+" } else { "−" }}{units.tonnes(tonnes)}"
}

// This is the gap between two rounded grades, so the column adds up just as it's printed.
fn change(before: Grade?, after: Grade?) -> Text {
  (some(from), some(to)) = (before, after) else return units.grade(none)
  sign = if to > from { "+" } else if to < from { "−" } else { "" }
  "{sign}{units.grade((to - from).abs())}"
}

expect change(200, 186) == "−0.14 g/t" and change(95, 101) == "+0.06 g/t"
expect change(80, 80) == "0.00 g/t" and change(none, 80) == "–"
