// What each crew's digging cost. Each crew is a button that filters the rest of the page.
import ../dashboard
import ../drawing/scale { Scale }
import ../rules/charges { Charge, charges }
import ../units

pub view Crews() {
  live level = dashboard.filter.level
  live all = charges(dashboard.parcels, @level, dashboard.cutoff, dashboard.prices)

  // Every bar starts at zero.
  live scale = Scale(@all.map(charge => charge.net()) + [0], 1)

  <section class="panel crews" aria-label="Cost by crew">
    <header>
      <hgroup>
        <h2>"What digging cost, by crew"</h2>
        <p>"No crew is charged for the plan's mistakes. Press a crew to filter."</p>
      </hgroup>
    </header>
    <div>
      <div class="heads" aria-hidden="true">
        <span class="name">"Crew"</span>
        <span class="cost">"Mistakes cost"</span>
        <span class="saved">"Luck saved"</span>
        <span class="net">"Net cost"</span>
      </div>
      <ol class="filter-rows">
        for charge in @all key charge.crew {
          <li><CrewRow charge={charge} scale={@scale}/></li>
        }
      </ol>
    </div>
  </section>
}

view CrewRow(charge: Charge, scale: Scale) {
  live filter = dashboard.filter
  live is_marked = @filter.leaves_out_crews() and @filter.admits_crew(charge.crew)
  live name = charge.crew.name()
  live cost = units.dollars(charge.cost)
  live saved = units.dollars(charge.saved)
  live net = units.dollars(charge.net())

  <button
    class="plain filter-row crew"
    class.marked={@is_marked}
    aria-label="{@name}: mistakes cost {@cost}, luck saved {@saved}, net cost {@net}"
    aria-description={if @is_marked { "Matches the filter" } else { none }}
    aria-pressed={@filter.crew() == charge.crew}
    on.click={dashboard.set_filter(@filter.toggled_crew(charge.crew))}
  >
    <span class="name">{@name}</span>
    <span class="cost">{@cost}</span>
    <span class="saved">{@saved}</span>
    <span class="track" style.--zero="{scale.percent(0)}%">
      <i
        class="fades keeps-colour"
        class.gain={charge.net() < 0}
        style.left="{scale.percent(min(charge.net(), 0))}%"
        style.right="{100.0 - scale.percent(max(charge.net(), 0))}%"
      ></i>
    </span>
    <span class="net">{@net}</span>
  </button>
}
