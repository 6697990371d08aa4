// The plan: each level's blocks, coloured by what became of them, under the two sets of lines.
import extra/zoomable { Zoomable }
import ../dashboard
import ../rules/parcel { Fate }
import ./bench { BenchPlan, Hatch }

pub view Plan() {
  <section class="panel plan" aria-label="Plan">
    <header>
      <hgroup>
        <h2>"Plan of lost ore and unwanted waste"</h2>
        <p>"Seen from above, in 5 m blocks."</p>
      </hgroup>
    </header>
    <Zoomable label="Plan of the pit">
      <div class="benches">
        for bench in dashboard.mine.benches key bench.level { <BenchPlan bench={bench}/> }
      </div>
    </Zoomable>
    <Legend/>
    <Hatch/>
  </section>
}

const legend_fates: List<Fate> = [
  :lost_by_plan,
  :lost_by_digging,
  :waste_by_plan,
  :waste_by_digging,
  :ore_milled,
  :waste_dumped,
  :not_dug,
]

view Legend() {
  <ul class="legend" aria-label="Legend">
    for fate in legend_fates {
      <li><i class="swatch fate-{fate.name}"></i>{fate.label}</li>
    }
    <li><i class="line-key planned"></i>"Planned line"</li>
    <li><i class="line-key"></i>"Dug line"</li>
  </ul>
}
