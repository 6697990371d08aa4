// The charts of level, shift and excavator. Each bar is a button that filters the rest of the page.
import ../dashboard
import ../rules/filter { Bar, Chart, bars }
import ../rules/parcel { Fate }
import ../units

pub view Charts() {
  live all_bars = bars(dashboard.parcels, dashboard.filter, dashboard.cutoff)

  // All the bars share a scale, so any two can be compared.
  live longest = @all_bars.map(longer_side).max() else 0

  <section class="panel charts" aria-label="Charts">
    <header>
      <hgroup><h2>"Where, when and who"</h2></hgroup>
      <p class="hint">"Press a bar to filter"</p>
    </header>
    for chart in Chart.all {
      <div class="filter-rows chart-{chart.name}" role="group" aria-label={chart.label}>
        <div class="heads">
          <h3>{chart.label}</h3>
          if chart == :level {
            <span class="left">"Ore lost"</span>
            <span class="right">"Waste milled"</span>
            <span
              class="rate"
              data-tip="The share of dug tonnes that didn't go where the plan sent them"
            >
              "Off line"
            </span>
          }
        </div>
        for bar in @all_bars if bar.chart == chart key bar.group.label() {
          <BarRow bar={bar} longest={@longest}/>
        }
      </div>
    }
  </section>
}

fn longer_side(bar: Bar) -> Int {
  max(bar.ledger.lost_ore().tonnes, bar.ledger.milled_waste().tonnes)
}

view BarRow(bar: Bar, longest: Int) {
  live is_chosen = dashboard.filter.has(bar.group)
  live lost = bar.ledger.lost_ore().tonnes
  live unwanted = bar.ledger.milled_waste().tonnes
  live off_line = units.percent(bar.ledger.off_line().tonnes, bar.ledger.dug().tonnes)

  <button
    class="plain filter-row bar"
    class.marked={@is_chosen}
    aria-label={bar.group.label()}
    aria-description="{units.tonnes(@lost)} of ore lost, {units.tonnes(@unwanted)} of waste milled, {@off_line} off line"
    aria-pressed={@is_chosen}
    on.click={dashboard.set_filter(dashboard.filter.toggled(bar.chart, bar.group))}
  >
    <span class="name">{bar.group.label()}</span>
    <span class="lost">{units.tonnes(@lost)}</span>

    // Digging is next to the axis on both sides, where its lengths are easiest to compare.
    <span class="side left fades keeps-colour">
      <Segment bar={bar} fate={:lost_by_digging} longest={longest}/>
      <Segment bar={bar} fate={:lost_by_plan} longest={longest}/>
    </span>
    <span class="side right fades keeps-colour">
      <Segment bar={bar} fate={:waste_by_digging} longest={longest}/>
      <Segment bar={bar} fate={:waste_by_plan} longest={longest}/>
    </span>
    <span class="unwanted">{units.tonnes(@unwanted)}</span>
    <span class="rate">{@off_line}</span>
  </button>
}

view Segment(bar: Bar, fate: Fate, longest: Int) {
  live tonnes = bar.ledger.of(fate).tonnes
  live percent = 100.0 * F64(@tonnes) / F64(max(longest, 1))

  <i
    class="fate-{fate.name}"
    style.width="{@percent.round_to(2)}%"
    data-tip="{fate.label}: {units.tonnes(@tonnes)}"
  ></i>
}
