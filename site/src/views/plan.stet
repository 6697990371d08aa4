// The plan: each level's blocks, coloured by what became of them, under the two sets of lines.
import extra/zoomable { Zoomable }
import ../dashboard
import ../rules/parcel { Fate }
import ./bench { BenchPlan, Hatch }
import ./charts { Choices }

pub view Plan() {
  live only_level = dashboard.filter.level

  <section class="panel plan" aria-label="Plan">
    <header>
      <hgroup>
        <h2>"Plan of lost ore and unwanted waste"</h2>
        <p>"Seen from above, in 5 m blocks."</p>
      </hgroup>
      <Choices/>
    </header>

    // The key starts the zoom afresh when the levels on show change.
    <Zoomable label="Plan of the pit" key={@only_level?.elevation else 0}>
      <div class="benches" class.single={@only_level is not none}>
        for bench in dashboard.mine.benches
            if (@only_level else bench.level) == bench.level
            key bench.level {
          <BenchPlan bench={bench}/>
        }
      </div>
    </Zoomable>
    <Legend/>
    <Hatch/>
  </section>
}

const legend_fates: List<Fate> = [
  :lost_by_plan,
  :lost_by_digging,
  :waste_by_plan,
  :waste_by_digging,
  :ore_milled,
  :waste_dumped,
  :not_dug,
]

view Legend() {
  <ul class="legend" aria-label="Legend">
    for fate in legend_fates {
      <li><i class="swatch fate-{fate.name}"></i>{fate.label}</li>
    }
    <li><i class="line-key planned"></i>"Planned line"</li>
    <li><i class="line-key"></i>"Dug line"</li>
  </ul>
}
