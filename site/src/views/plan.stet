// The plan: each level's blocks, coloured by what became of them, under the two sets of lines.
import ../dashboard { Colouring }
import ../drawing/paths { shade_floors }
import ../rules/parcel { Fate, Level, mistakes }
import ../units
import ./bench { BenchPlan, Hatch }
import ./focus
import ./inspector { Inspector }
import ./sight { ZoomFrame }
import ./swatch { Swatch }

pub view Plan() {
  <section class="panel plan" id="plan" aria-label="Plan">
    <header>
      <hgroup>
        <h2>"Plan of lost ore and unwanted waste"</h2>
        <p>"Seen from above. Pick a 5 m block to see how it was split."</p>
      </hgroup>
      <div class="segmented" role="group" aria-label="Colour by">
        for colouring in Colouring.all {
          <button
            class="small"
            aria-pressed={dashboard.colouring == colouring}
            on.click={dashboard.colour_by(colouring)}
          >
            {colouring.label}
          </button>
        }
      </div>
    </header>

    // The key draws the plan afresh when the levels on show change, so its zoom doesn't glide back.
    <Pit only_level={dashboard.filter.level} key={dashboard.filter.level?.elevation else 0}/>
    <Legend/>
    <Hatch/>
  </section>
}

view Pit(only_level: Level?) {
  var focused: Level? = none
  live benches = dashboard.mine.benches.filter(it => (only_level else it.level) == it.level)

  fn leave_level() {
    @focused = none
    sight.note_picked_block()
  }

  <div
    class="pit"
    class.zoomed={sight.is_zoomed}
    style.--thinning={1.0 / sight.zoom.scale.sqrt()}
    on.keydown={focus.tab_to_level(event)}
  >
    <div class="framed">
      <ZoomFrame>
        <div class="benches" class.single={only_level is not none}>
          for bench in @benches key bench.level {
            <BenchPlan bench={bench} on.focus={@focused = bench.level} on.blur={leave_level()}/>
          }
        </div>
      </ZoomFrame>

      // A zoomed level's own outline and caption may be out of the frame.
      if sight.is_zoomed and @focused is some(level) {
        <div class="level-ring" aria-hidden="true">
          <span class="focus-tag">{level.label}</span>
        </div>
      }
    </div>
    if dashboard.inspected is some(place) and dashboard.mine.block_at(place) is some(block) {
      // The close-up keeps to the side of the frame that the outlined block isn't on.
      <div class="over" class.right={sight.is_block_on_left}>
        <Inspector block={block} bench={dashboard.mine.bench(place.level)}/>
      </div>
    }
  </div>
}

const legend_fates: List<Fate> = mistakes + [Fate.ore_milled, Fate.waste_dumped]

view Legend() {
  <ul class="key legend" aria-label="Legend">
    if dashboard.colouring == :fate {
      for fate in legend_fates {
        <li><Swatch class="fate-{fate.name}"/>{fate.label}</li>
      }
    } else {
      for shade in 0..shade_floors.size {
        <li><Swatch class="shade-{shade}"/>{shade_label(shade)}</li>
      }
    }
    <li><i class="keeps-colour line-key planned"></i>"Planned line"</li>
    <li><i class="keeps-colour line-key"></i>"Dug line"</li>
    <li><Swatch class="fate-not_dug"/>{Fate.not_dug.label}</li>
    if dashboard.filter.leaves_out_crews() {
      <li><Swatch class="left-out"/>"Left out by the filter"</li>
    }
  </ul>
}

fn shade_label(shade: Int) -> Text {
  floor = units.hundredths(shade_floors[shade])
  next = shade_floors.get(shade + 1) else return "{floor} g/t or more"
  "{floor} to {units.grade(next - 1)}"
}
