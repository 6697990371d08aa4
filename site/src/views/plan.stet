// The plan: each level's blocks, coloured by what became of them, under the two sets of lines.
import extra/zoomable { Zoom, Zoomable }
import ../dashboard { Colouring }
import ../drawing/paths { shade_floors }
import ../rules/block { Place, columns, rows }
import ../rules/geometry { Point }
import ../rules/parcel { Fate, Level, mistakes }
import ../units
import ./bench { BenchPlan, Hatch }
import ./inspector { Inspector }

pub view Plan() {
  <section class="panel plan" id="plan" aria-label="Plan">
    <header>
      <hgroup>
        <h2>"Plan of lost ore and unwanted waste"</h2>
        <p>"Seen from above. Pick a 5 m block to see how it was split."</p>
      </hgroup>
      <div class="segmented" role="group" aria-label="Colour by">
        for colouring in Colouring.all {
          <button
            class="small"
            aria-pressed={dashboard.colouring == colouring}
            on.click={dashboard.colour_by(colouring)}
          >
            {colouring.label}
          </button>
        }
      </div>
    </header>

    // The key starts the zoom afresh when the levels on show change.
    <Pit only_level={dashboard.filter.level} key={dashboard.filter.level?.elevation else 0}/>
    <Legend/>
    <Hatch/>
  </section>
}

view Pit(only_level: Level?) {
  var zoom = Zoom()
  live benches = dashboard.mine.benches.filter(it => (only_level else it.level) == it.level)

  // The table and the arrow keys can pick a block that the zoom has left out of the frame.
  task keep_block_in_frame {
    restart on dashboard.inspected

    spot = spot_of(dashboard.inspected else return, only_level is not none)
    distance = max((spot.x - @zoom.x).abs(), (spot.y - @zoom.y).abs())
    reach = 0.5 / @zoom.scale
    if distance <= reach { return }
    @zoom = Zoom(@zoom.scale, spot.x.clamp(reach, 1.0 - reach), spot.y.clamp(reach, 1.0 - reach))
  }

  <div class="pit" style.--thinning={1.0 / @zoom.scale.sqrt()}>
    <Zoomable label="Plan of the pit" zoom={edit @zoom}>
      <div class="benches" class.single={only_level is not none}>
        for bench in @benches key bench.level { <BenchPlan bench={bench}/> }
      </div>
    </Zoomable>
    if dashboard.inspected is some(place) and dashboard.mine.block_at(place) is some(block) {
      // The close-up keeps to the side of the frame that its block isn't on.
      is_on_left = spot_of(place, only_level is not none).x < @zoom.x
      <div class="over" class.right={is_on_left}>
        <Inspector block={block} bench={dashboard.mine.bench(place.level)}/>
      </div>
    }
  </div>
}

// Roughly where a block is in the whole picture, from 0 to 1 each way. The picture has one level,
// or four in two rows.
fn spot_of(place: Place, is_alone: Bool) -> Point {
  within = Point {
    x: (F64(place.column) + 0.5) / F64(columns),
    y: (F64(place.row) + 0.5) / F64(rows),
  }

  quarter = Point { x: F64(Int(place.level) % 2), y: F64(Int(place.level) / 2) }
  if is_alone { within } else { (quarter + within) / 2.0 }
}

const legend_fates: List<Fate> = mistakes + [Fate.ore_milled, Fate.waste_dumped]

view Legend() {
  <ul class="legend" aria-label="Legend">
    if dashboard.colouring == :fate {
      for fate in legend_fates {
        <li><i class="swatch fate-{fate.name}"></i>{fate.label}</li>
      }
    } else {
      for shade in 0..shade_floors.size {
        <li><i class="swatch shade-{shade}"></i>{shade_label(shade)}</li>
      }
    }
    <li><i class="line-key planned"></i>"Planned line"</li>
    <li><i class="line-key"></i>"Dug line"</li>
    <li><i class="swatch fate-not_dug"></i>{Fate.not_dug.label}</li>
  </ul>
}

fn shade_label(shade: Int) -> Text {
  floor = units.hundredths(shade_floors[shade])
  next = shade_floors.get(shade + 1) else return "{floor} g/t or more"
  "{floor} to {units.grade(next - 1)}"
}
