// The headline, and the figures beside it.
import ../dashboard
import ../rules/finding { least_accurate }
import ../rules/ledger { Ledger }
import ../rules/parcel { Fate }
import ../rules/prices { Stake }
import ../rules/rock { Grade, Rock }
import ../rules/stakes { Stakes }
import ../units
import ./prices as price_fields { PriceFields }

pub view Summary() {
  live accounts = dashboard.accounts

  <section class="summary" aria-label="Summary">
    <Headline received={@accounts.milled().grade()} planned={@accounts.planned_feed().grade()}/>
    <Mistake
      title="Ore sent to the dump"
      note="{units.gold(@accounts.lost_ore().gold)} of gold"
      total={@accounts.lost_ore()}
      cost={dashboard.stakes.lost_ore()}
      by_plan={:lost_by_plan}
      by_digging={:lost_by_digging}
    />
    <Mistake
      title="Waste sent to the mill"
      note={share_of_feed(@accounts)}
      total={@accounts.milled_waste()}
      cost={dashboard.stakes.milled_waste()}
      by_plan={:waste_by_plan}
      by_digging={:waste_by_digging}
    />
    <div class="panel money">
      <div><Bill stakes={dashboard.stakes}/><PriceFields/></div>
    </div>
  </section>
}

fn share_of_feed(accounts: Ledger) -> Text {
  feed = accounts.milled().tonnes
  if feed == 0 {
    ""
  } else {
    "{units.percent(accounts.milled_waste().tonnes, feed)} of its feed"
  }
}

view Headline(received: Grade?, planned: Grade?) {
  <hgroup class="headline">
    <h2>
      if planned is some(promised) { "The plan promised " <b>{units.grade(promised)}</b> ". " }
      match (received, planned) {
        (some(actual), _) => { "The mill got " <b>{units.grade(actual)}</b> "." }
        (none, some(_)) => "The mill got nothing."
        (none, none) => "None of this rock has reached the mill."
      }
    </h2>
    <p>"{explanation(received, planned)} " <Finding/></p>
  </hgroup>
}

fn explanation(received: Grade?, planned: Grade?) -> Text {
  match (received, planned) {
    (some(actual), some(promised)) => comparison(actual, promised)
    (some(_), none) => "None of this rock was planned for it."
    (none, some(_)) => "All the rock that was planned for it went to the dump."
    (none, none) => "There's no grade to compare with the plan's."
  }
}

fn comparison(received: Grade, planned: Grade) -> Text {
  if received == planned { return "The mill got the grade that was planned." }
  gap = units.grams((planned - received).abs())
  effect = if received < planned { "took {gap} of gold from" } else { "added {gap} of gold to" }
  "Digging off the line {effect} its average tonne."
}

view Finding() {
  live worst = least_accurate(dashboard.chosen_parcels)

  if dashboard.filter.crew() is none and @worst is some(worst) {
    "The excavator "
    <button class="link" on.click={dashboard.set_filter(dashboard.filter.only_crew(worst.crew))}>
      {worst.crew.name()}
    </button>
    " strayed most, with {units.percent(worst.off_line, worst.dug)} of its rock off the line."
  }
}

view Mistake(title: Str, note: Str, total: Rock, cost: Stake, by_plan: Fate, by_digging: Fate) {
  live causes = [(by_plan, "by the plan"), (by_digging, "by digging")]

  <div class="panel mistake">
    <header>
      <h3>{title}</h3>
      <p class="cost">"Cost " <b>{units.dollars(cost)}</b></p>
    </header>
    <p class="total"><b>{units.tonnes(total.tonnes)}</b> " " <span>{note}</span></p>
    <div class="split-bar" aria-hidden="true">
      for (fate, _) in @causes key fate {
        <i
          class="keeps-colour fate-{fate.name}"
          style.flex-grow={dashboard.accounts.of(fate).tonnes}
        ></i>
      }
    </div>
    <ul>
      for (fate, cause) in @causes key fate {
        <li><b>{units.tonnes(dashboard.accounts.of(fate).tonnes)}</b> " {cause}"</li>
      }
    </ul>
  </div>
}

view Bill(stakes: Stakes) {
  <p class="bill">
    "Mistakes cost " <b>{units.dollars(stakes.cost())}</b>
    if stakes.cost() > 0 {
      ": {units.dollars(stakes.by_plan())} by the plan and {units.dollars(stakes.by_digging())} by digging"
    }
    "."
  </p>
}

expect comparison(200, 190).contains("added 0.10 g") and comparison(7, 7).contains("was planned")
