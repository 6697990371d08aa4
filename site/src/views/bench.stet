// One level of the plan. Its units are metres.
import ../dashboard
import ../drawing/paths { fate_paths, path_of, shade_floors, shade_of, squares_of }
import ../made_up/mine { Bench }
import ../rules/block { Block, Place, columns, rows, side }
import ../rules/geometry { Point }
import ../rules/parcel { Fate }
import ../units
import ./focus

const margin = 3.0
const width = F64(columns) * side + 2.0 * margin
const height = F64(rows) * side + 2.0 * margin

pub view BenchPlan(bench: Bench, on.focus, on.blur) {
  var pointed: Place? = none
  live middle = Place { level: bench.level, column: columns / 2, row: rows / 2 }
  live squares = squares_of(bench.blocks)
  live undug = bench.undug(dashboard.day)
  live dug = bench.blocks.filter(is_dug_and_chosen)

  fn place_under(event: PointerEvent) -> Place? {
    metres = width / event.width
    point = Point { x: event.x * metres - margin, y: event.y * metres - margin }
    dashboard.mine.block_at(try Place.at(bench.level, point))?.place
  }

  fn pick(place: Place?) {
    if place is some(other) and place != dashboard.inspected {
      focus.open_inspector(other)
    } else {
      dashboard.stop_inspecting()
    }
  }

  <figure class="bench bench-{bench.level.name}">
    <figcaption>
      {bench.level.label}
      if @pointed is some(place) and dashboard.mine.block_at(place) is some(block) {
        <small>"{place.name()}, {units.grade(block.grade)}"</small>
      }
    </figcaption>
    <svg
      viewBox="{-margin} {-margin} {width} {height}"
      role="button"
      tabindex="0"
      aria-label="Pick a block on the {bench.level.label}"
      on.focus={on.focus()}
      on.blur={on.blur()}
      on.pointermove={@pointed = place_under(event)}
      on.pointerleave={@pointed = none}
      on.click={pick(place_under(event))}
      on.keydown.enter.prevent={focus.open_inspector(@middle)}
      on.keydown.space.prevent={focus.open_inspector(@middle)}
    >
      <path class="floor" d={@squares}/>
      match dashboard.colouring {
        :fate => <ByFate blocks={@dug}/>
        :grade => <ByGrade blocks={@dug}/>
      }
      <path class="surveyed" d={path_of(bench.lines.surveyed)}/>

      // Ground that hasn't been dug has no survey, so it's drawn over the dug line to hide it.
      <path class="rock fate-not_dug" d={squares_of(@undug)}/>
      <path class="grid" d={@squares}/>
      <path class="planned" d={path_of(bench.lines.planned)}/>
      <path class="entry" d={path_of([@middle.square()])}/>
      if @pointed is some(place) { <path class="pointed" d={path_of([place.square()])}/> }
      if dashboard.inspected is some(place) and place.level == bench.level {
        <path class="picked" d={path_of([place.square()])}/>
      }
    </svg>
  </figure>
}

fn is_dug_and_chosen(block: Block) -> Bool {
  block.dig_by(dashboard.day) is not none and dashboard.filter.admits_block(block, dashboard.day)
}

view ByFate(blocks: [Block]) {
  live paths = fate_paths(blocks, dashboard.day, dashboard.cutoff)

  for fate in Fate.all if fate != :not_dug {
    <path class="rock fate-{fate.name}" d={@paths[Int(fate)]}/>
  }
}

view ByGrade(blocks: [Block]) {
  for shade in 0..shade_floors.size {
    <path
      class="rock shade-{shade}"
      d={squares_of(blocks.filter(it => shade_of(it.grade) == shade))}
    />
  }
}

// The fill for rock that's still in the ground. It's drawn once, for the whole page.
pub view Hatch() {
  <svg class="sr-only" aria-hidden="true">
    <pattern
      id="hatch"
      width="1.25"
      height="1.25"
      patternUnits="userSpaceOnUse"
      patternTransform="rotate(45)"
    >
      <rect class="hatch-ground" width="1.25" height="1.25"/>
      <rect class="hatching" width="0.3" height="1.25"/>
    </pattern>
  </svg>
}
