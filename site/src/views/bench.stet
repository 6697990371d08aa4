// One level of the plan. Its units are metres.
import ../dashboard
import ../drawing/paths { fate_paths, path_of, squares_of }
import ../made_up/mine { Bench }
import ../rules/block { columns, rows, side }
import ../rules/parcel { Fate }

const margin = 3.0
const width = F64(columns) * side + 2.0 * margin
const height = F64(rows) * side + 2.0 * margin

pub view BenchPlan(bench: Bench) {
  live squares = squares_of(bench.blocks)
  live chosen = bench.blocks.filter(block => dashboard.filter.admits_block(block, dashboard.day))
  live paths = fate_paths(@chosen, dashboard.day, dashboard.cutoff)

  <figure class="bench bench-{bench.level.name}">
    <figcaption>{bench.level.label}</figcaption>
    <svg
      viewBox="{-margin} {-margin} {width} {height}"
      role="img"
      aria-label="Plan of the {bench.level.label}"
    >
      <path class="floor" d={@squares}/>
      for fate in Fate.all if fate != :not_dug {
        <path class="rock fate-{fate.name}" d={@paths[Int(fate)]}/>
      }
      <path class="surveyed" d={path_of(bench.lines.surveyed)}/>

      // Ground that hasn't been dug has no survey, so it's drawn over the dug line to hide it.
      <path class="rock fate-not_dug" d={@paths[Int(Fate.not_dug)]}/>
      <path class="grid" d={@squares}/>
      <path class="planned" d={path_of(bench.lines.planned)}/>
    </svg>
  </figure>
}

// The fill for rock that's still in the ground. It's drawn once, for the whole page.
pub view Hatch() {
  <svg class="sr-only" aria-hidden="true">
    <pattern
      id="hatch"
      width="1.25"
      height="1.25"
      patternUnits="userSpaceOnUse"
      patternTransform="rotate(45)"
    >
      <rect class="hatch-ground" width="1.25" height="1.25"/>
      <rect class="hatching" width="0.3" height="1.25"/>
    </pattern>
  </svg>
}
