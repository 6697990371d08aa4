// How much of each level's ore reached the mill, and what became of the rest.
import ../dashboard
import ../rules/parcel { Fate }
import ../rules/rock { Tonnes }
import ../rules/sign_off { LevelOre, ore_by_level }
import ../units
import ./swatch { Swatch }

const key_fates: List<Fate> = [:ore_milled, :lost_by_plan, :lost_by_digging, :not_dug]

pub view SignOff() {
  live level = dashboard.filter.level
  live rows = ore_by_level(dashboard.parcels, @level, dashboard.cutoff)

  <section class="panel sign-off" class.single={@level is not none} aria-label="Ore by level">
    <header>
      <hgroup>
        <h2>"How much ore reached the mill"</h2>
        <p>"Whole levels: the shift and excavator filters don't change these figures."</p>
      </hgroup>
    </header>
    <ol>
      for ore in @rows key ore.level { <LevelRow ore={ore}/> }
    </ol>
    <ul class="key" aria-hidden="true">
      for fate in key_fates {
        <li><Swatch class="fate-{fate.name}"/>{fate.label}</li>
      }
    </ul>
  </section>
}

view LevelRow(ore: LevelOre) {
  <li>
    <p class="whole">
      <b>{ore.level.label}</b> " " <span>"{units.tonnes(ore.held)} of ore"</span> " "
      <b class="share">
        {units.percent(ore.milled, ore.held)} <span class="sr-only">" reached the mill"</span>
      </b>
    </p>
    <div class="ore-bar" aria-hidden="true">
      <Segment fate={:ore_milled} tonnes={ore.milled}/>
      <Segment fate={:lost_by_plan} tonnes={ore.lost_by_plan}/>
      <Segment fate={:lost_by_digging} tonnes={ore.lost_by_digging}/>
      <Segment fate={:not_dug} tonnes={ore.not_dug}/>
    </div>
    <p class="parts">
      <Part tonnes={ore.milled} words="at the mill"/> " " <Part tonnes={ore.lost()} words="lost"/>
      if ore.not_dug > 0 { " " <Part tonnes={ore.not_dug} words="not dug yet"/> }
    </p>
  </li>
}

view Segment(fate: Fate, tonnes: Tonnes) {
  <i class="keeps-colour fate-{fate.name}" style.flex-grow={tonnes}></i>
}

view Part(tonnes: Tonnes, words: Str) {
  <span><b>{units.tonnes(tonnes)}</b> " {words}"</span>
}
