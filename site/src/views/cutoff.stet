// The cut-off, which is dragged across a chart of what each choice of it would count as misplaced.
import ../dashboard
import ../drawing/curves { Curves, reach, width, x_of }
import ../drawing/paths { path_of }
import ../made_up/geology { planned_cutoff }
import ../rules/cutoff { least_cutoff, most_cutoff }
import ../rules/ledger { Ledger }
import ../rules/parcel { mistakes }
import ../units
import ./slider { Slider }

// The room around the plot, for its labels. cutoff.css lines the slider up with these.
const left = 48.0
const right = 12.0
const top = 46.0
const bottom = 38.0

pub view CutoffChart() {
  live curves = Curves(dashboard.chosen_parcels)

  <section class="panel cutoff" aria-label="Cut-off chart">
    <header>
      <hgroup>
        <h2>"What's worth milling?"</h2>
        <p>"Drag the least grade that counts as ore."</p>
      </hgroup>
      <button
        class="small ghost"
        disabled={dashboard.cutoff == planned_cutoff}
        on.click={dashboard.set_cutoff(planned_cutoff)}
      >
        "Use the plan's {units.hundredths(planned_cutoff)}"
      </button>
    </header>
    <div class="plot">
      <svg
        viewBox="{-left} {-reach - top} {left + width + right} {top + 2.0 * reach + bottom}"
        role="img"
        aria-label="Ore lost and waste milled at each cut-off"
      >
        <Axes curves={@curves}/>
        for fate in mistakes {
          <path class="band fate-{fate.name}" d={path_of([@curves.band(fate)])}/>
        }
        <line class="axis" x2={width}/>

        // The handle can be anywhere across the plot, so the captions are above and below it.
        <text class="caption" x={width / 2.0} y={14.0 - reach - top}>"↑ Ore sent to the dump"</text>
        <text class="caption" x={width / 2.0} y={reach + bottom - 5.0}>
          "↓ Waste sent to the mill"
        </text>
        <Handle/>
      </svg>

      // The browser's own slider lies unseen over the plot, and brings its keys and its touch.
      <Slider
        class="slider"
        aria-label="Cut-off"
        aria-valuetext={units.grade(dashboard.cutoff)}
        min={least_cutoff}
        max={most_cutoff}
        position={dashboard.cutoff}
        on.slide={dashboard.set_cutoff(value)}
      />
    </div>
    <p class="blame" role="status">{blame(dashboard.accounts)}</p>
  </section>
}

view Axes(curves: Curves) {
  for step in -2..=2 {
    tonnes = curves.limit * step / 2
    <line class="rule" x2={width} y1={curves.y_of(tonnes)} y2={curves.y_of(tonnes)}/>
    <text class="tonnage" x="-5" y={curves.y_of(tonnes) + 3.5}>{tonnes.abs().with_commas()}</text>
  }
  <text class="tonnage" x="-5" y={-reach - 11.0}>"tonnes"</text>
  for cutoff in least_cutoff..=most_cutoff by 20 {
    <text class="tick" x={x_of(cutoff)} y={reach + 15.0}>{units.hundredths(cutoff)}</text>
  }
}

view Handle() {
  live x = x_of(dashboard.cutoff)

  // The grip stops short of the ends, so that its words stay whole.
  live grip_x = @x.clamp(42.0, width - 32.0)

  <line class="marker" x1={@x} x2={@x} y1={-reach - 8.0} y2={reach}/>
  <circle class="knob" cx={@x} r="5"/>
  <g class="grip" transform="translate({@grip_x} {-reach - 16.0})">
    <rect x="-43" y="-10" width="86" height="20" rx="6"/>
    <text y="4">"‹ {units.grade(dashboard.cutoff)} ›"</text>
  </g>
}

fn blame(accounts: Ledger) -> Text {
  by_plan = accounts.lost_by_plan.plus(accounts.waste_by_plan).tonnes
  by_digging = accounts.lost_by_digging.plus(accounts.waste_by_digging).tonnes
  total = by_plan + by_digging
  if total == 0 {
    return "At this cut-off, none of this rock went to the wrong place."
  }

  "{units.tonnes(total)} went to the wrong place, {units.percent(by_digging, total)} of it by digging."
}
