// The plan: each level's blocks, coloured by what became of them, under the two sets of lines.
import page
import extra/zoomable { Zoom, Zoomable }
import ../dashboard { Colouring }
import ../drawing/paths { shade_floors }
import ../rules/geometry { Point }
import ../rules/parcel { Fate, Level, mistakes }
import ../units
import ./bench { BenchPlan, Hatch }
import ./focus
import ./inspector { Inspector }
import ./swatch { Swatch }

// The pixels that are kept clear above and below a block, so that all of its outline shows.
const outline_room = 6.0

pub view Plan() {
  <section class="panel plan" id="plan" aria-label="Plan">
    <header>
      <hgroup>
        <h2>"Plan of lost ore and unwanted waste"</h2>
        <p>"Seen from above. Pick a 5 m block to see how it was split."</p>
      </hgroup>
      <div class="segmented" role="group" aria-label="Colour by">
        for colouring in Colouring.all {
          <button
            class="small"
            aria-pressed={dashboard.colouring == colouring}
            on.click={dashboard.colour_by(colouring)}
          >
            {colouring.label}
          </button>
        }
      </div>
    </header>

    // The key starts the zoom afresh when the levels on show change.
    <Pit only_level={dashboard.filter.level} key={dashboard.filter.level?.elevation else 0}/>
    <Legend/>
    <Hatch/>
  </section>
}

view Pit(only_level: Level?) {
  var zoom = Zoom()
  var picked_x = 0.5
  var focused: Level? = none
  var earlier_picks = dashboard.picks

  // Where the block that Enter would pick is, while a zoomed plan is showing it after a Tab.
  var entry_x: F64? = none
  live is_zoomed = @zoom.scale > 1.0
  live benches = dashboard.mine.benches.filter(it => (only_level else it.level) == it.level)

  // The table and the arrow keys can pick a block that the zoom has left out of the frame, or
  // that's out of the window.
  task keep_block_in_sight {
    restart on dashboard.picks

    await next_draw()
    spot = spot_of(".picked") else return
    @picked_x = spot.middle.x
    @zoom = zoom_to_show(spot, @zoom)

    // Choosing a level starts this task too, and mustn't scroll away from the bar that was pressed.
    if dashboard.picks > @earlier_picks { scroll_to_spot(spot, @zoom) }
  }

  action show_entry() {
    restart if running

    // The level that had the focus has yet to hear that it lost it.
    await next_draw()
    spot = spot_of(".bench :focus .entry") else return
    if @is_zoomed {
      @entry_x = spot.middle.x
      @zoom = zoom_to_show(spot, Zoom(@zoom.scale, spot.middle.x, spot.middle.y))
    }

    scroll_to_spot(spot, @zoom)
  }

  <div
    class="pit"
    class.zoomed={@is_zoomed}
    style.--thinning={1.0 / @zoom.scale.sqrt()}
    on.keydown={if focus.tab_to_level(event) { show_entry() }}
  >
    <div class="framed">
      <Zoomable label="Plan of the pit" zoom={edit @zoom}>
        <div class="benches" class.single={only_level is not none}>
          for bench in @benches key bench.level {
            <BenchPlan
              bench={bench}
              on.focus={@focused = bench.level}
              on.blur={(@focused, @entry_x) = (none, none)}
            />
          }
        </div>
      </Zoomable>

      // A zoomed level's own outline and caption may be out of the frame.
      if @is_zoomed and @focused is some(level) {
        <div class="level-ring" aria-hidden="true">
          <span class="focus-tag">{level.label}</span>
        </div>
      }
    </div>
    if dashboard.inspected is some(place) and dashboard.mine.block_at(place) is some(block) {
      // The close-up keeps to the side of the frame that its block, or the focus, isn't on.
      <div class="over" class.right={(@entry_x else @picked_x) < @zoom.x}>
        <Inspector block={block} bench={dashboard.mine.bench(place.level)}/>
      </div>
    }
  </div>
}

// Where a block is in the whole picture, which runs from 0 to 1 each way.
data Spot { middle: Point, half_width: F64, half_height: F64 }

// This is measured, since the style sheet decides how much room the captions and buttons take.
fn spot_of(selector: Str) -> Spot? {
  block = try page.rect(selector)
  picture = try page.rect(".benches")
  half_width = block.width / 2.0 / picture.width
  half_height = block.height / 2.0 / picture.height
  middle = Point {
    x: (block.x - picture.x) / picture.width + half_width,
    y: (block.y - picture.y) / picture.height + half_height,
  }

  Spot { middle, half_width, half_height }
}

// Pans, if it must, until the block is wholly in the frame's left half or its right half. The
// close-up may fill the other.
fn zoom_to_show(spot: Spot, zoom: Zoom) -> Zoom {
  reach = 0.5 / zoom.scale
  across = (spot.middle.x - zoom.x).abs()
  down = (spot.middle.y - zoom.y).abs()
  inward = if spot.middle.x < 0.5 { reach / 2.0 } else { -reach / 2.0 }
  x = if spot.half_width <= across <= reach - spot.half_width {
    zoom.x
  } else {
    spot.middle.x + inward
  }

  y = if down <= reach - spot.half_height { zoom.y } else { spot.middle.y }
  Zoom(zoom.scale, x.clamp(reach, 1.0 - reach), y.clamp(reach, 1.0 - reach))
}

// A pan takes a moment, so this works out where the block will be once the plan has this zoom.
fn scroll_to_spot(spot: Spot, zoom: Zoom) {
  frame = page.rect(".zoomable-frame") else panic("the plan has a frame")
  picture_height = frame.height * zoom.scale
  middle = frame.y + frame.height / 2.0 + (spot.middle.y - zoom.y) * picture_height
  reach = spot.half_height * picture_height + outline_room
  focus.scroll_to_span(middle - reach, middle + reach)
}

const legend_fates: List<Fate> = mistakes + [Fate.ore_milled, Fate.waste_dumped]

view Legend() {
  <ul class="key legend" aria-label="Legend">
    if dashboard.colouring == :fate {
      for fate in legend_fates {
        <li><Swatch class="fate-{fate.name}"/>{fate.label}</li>
      }
    } else {
      for shade in 0..shade_floors.size {
        <li><Swatch class="shade-{shade}"/>{shade_label(shade)}</li>
      }
    }
    <li><i class="keeps-colour line-key planned"></i>"Planned line"</li>
    <li><i class="keeps-colour line-key"></i>"Dug line"</li>
    <li><Swatch class="fate-not_dug"/>{Fate.not_dug.label}</li>
    if dashboard.filter.leaves_out_crews() {
      <li><Swatch class="left-out"/>"Left out by the filter"</li>
    }
  </ul>
}

fn shade_label(shade: Int) -> Text {
  floor = units.hundredths(shade_floors[shade])
  next = shade_floors.get(shade + 1) else return "{floor} g/t or more"
  "{floor} to {units.grade(next - 1)}"
}
