// The headline, and the figures beside it.
import ../dashboard
import ../rules/parcel { Fate }
import ../rules/rock { Grade, Rock }
import ../units

pub view Summary() {
  live accounts = dashboard.accounts

  <section class="summary" aria-label="Summary">
    <Headline received={@accounts.milled().grade()} planned={@accounts.planned_feed().grade()}/>
    <Mistake
      title="Ore sent to the dump"
      note="{units.kilograms(@accounts.lost_ore().gold)} of gold"
      total={@accounts.lost_ore()}
      by_plan={:lost_by_plan}
      by_digging={:lost_by_digging}
    />
    <Mistake
      title="Waste sent to the mill"
      note="{units.percent(@accounts.milled_waste().tonnes, @accounts.milled().tonnes)} of its feed"
      total={@accounts.milled_waste()}
      by_plan={:waste_by_plan}
      by_digging={:waste_by_digging}
    />
  </section>
}

view Headline(received: Grade?, planned: Grade?) {
  <hgroup class="headline">
    match (received, planned) {
      (some(actual), some(promised)) => {
        <h2>
          "The plan promised " <b>{units.grade(promised)}</b> ". The mill got "
          <b>{units.grade(actual)}</b> "."
        </h2>
        <p>{comparison(actual, promised)}</p>
      }
      (some(actual), none) => {
        <h2>"The mill got " <b>{units.grade(actual)}</b> "."</h2>
        <p>"None of this rock was planned for it."</p>
      }
      (none, _) => {
        <h2>"None of this rock has reached the mill."</h2>
        <p>"There's no grade to compare with the plan's."</p>
      }
    }
  </hgroup>
}

fn comparison(received: Grade, planned: Grade) -> Text {
  if received == planned {
    return "Digging off the line left the mill's grade as it was planned."
  }

  gap = (planned - received).abs()
  direction = if received < planned { "poorer" } else { "richer" }
  "Digging off the line made the mill's rock {units.grade(gap)} {direction}, in grams of gold a tonne."
}

view Mistake(title: Str, note: Str, total: Rock, by_plan: Fate, by_digging: Fate) {
  live causes = [(by_plan, "built into the plan"), (by_digging, "dug off the line")]

  <div class="panel mistake">
    <h3>{title}</h3>
    <p class="total"><b>{units.tonnes(total.tonnes)}</b> " " <span>{note}</span></p>
    <div class="split-bar" aria-hidden="true">
      for (fate, _) in @causes key fate {
        <i class="fate-{fate.name}" style.flex-grow={dashboard.accounts.of(fate).tonnes}></i>
      }
    </div>
    <ul>
      for (fate, cause) in @causes key fate {
        <li><b>{units.tonnes(dashboard.accounts.of(fate).tonnes)}</b> " {cause}"</li>
      }
    </ul>
  </div>
}

expect comparison(200, 190).contains("0.10 g/t richer") and comparison(7, 7).contains("as it was")
