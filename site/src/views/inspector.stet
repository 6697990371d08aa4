// The inspector is the close-up of one block, with the pieces that the lines cut it into.
import icons { Icon }
import ../dashboard
import ../drawing/paths { path_of, squares_of }
import ../made_up/mine { Bench }
import ../rules/block { Block, side }
import ../rules/parcel { mistakes, strokes_of_luck }
import ../units
import ./focus
import ./sight
import ./swatch { Swatch }

// How much of the ground around the block is shown, in metres.
const surround = 1.2

pub view Inspector(block: Block, bench: Bench) {
  live dig = block.dig_by(dashboard.day)

  // A button that's pressed by a key counts no clicks.
  fn close(event: PointerEvent) {
    if event.click_count == 0 { focus.leave_inspector() } else { dashboard.stop_inspecting() }
  }

  <aside
    class="inspector"
    id="inspector"
    tabindex="-1"
    aria-label="Block {block.place.name()}"
    aria-live="polite"
    on.keydown.escape={focus.leave_inspector()}
    on.keydown.left.prevent={inspect_neighbour(-1, 0)}
    on.keydown.right.prevent={inspect_neighbour(1, 0)}
    on.keydown.up.prevent={inspect_neighbour(0, -1)}
    on.keydown.down.prevent={inspect_neighbour(0, 1)}
  >
    <header>
      <h3>"Block {block.place.name()}"</h3>
      <small class="wide-only">"Arrow keys move"</small>
      <button class="icon small ghost" aria-label="Close" on.click={close(event)}>
        <Icon name={icons.x}/>
      </button>
    </header>
    <div class="overview">
      <BlockPicture block={block} bench={bench}/>
      <div class="facts">
        <b>{units.grade(block.grade)}</b>
        <span>
          if block.grade >= dashboard.cutoff {
            "Ore at this cut-off"
          } else {
            "Waste at this cut-off"
          }
        </span>
        if @dig is some(dig) {
          <span>"Dug on day {dig.day}"</span>
          <span>"{dig.crew.excavator.label}, {dig.crew.shift.label.lower_ascii()}"</span>
        } else {
          <span>"Not dug yet"</span>
        }
      </div>
    </div>
    <ul>
      if @dig is not none {
        for i, parcel in block.parcels(dashboard.day) key i {
          fate = parcel.fate(dashboard.cutoff)
          stake = units.dollars(dashboard.prices.stake(parcel, dashboard.cutoff))
          <li>
            <span class="what"><Swatch class="fate-{fate.name}"/>{fate.label}</span>
            <span>{units.tonnes(parcel.tonnes)}</span>
            <span>{units.grams(parcel.rock().gold)}</span>
            if mistakes.has(fate) {
              <small class="stake">"Cost " <b>{stake}</b></small>
            } else if strokes_of_luck.has(fate) {
              <small class="stake">"Saved " <b>{stake}</b></small>
            }
          </li>
        }
      }
      <li class="whole">
        <span class="what">"Whole block, and its gold"</span>
        <span>{units.tonnes(block.tonnes)}</span>
        <span>{units.grams(block.rock().gold)}</span>
      </li>
    </ul>
  </aside>
}

// Moves the close-up to a neighbouring block, unless the pit ends there.
fn inspect_neighbour(east: Int, south: Int) {
  next = dashboard.inspected?.moved(east, south) else return
  if dashboard.mine.block_at(next) is not none { dashboard.inspect(next) }
  sight.show_picked_block()
}

view BlockPicture(block: Block, bench: Bench) {
  live corner = block.place.corner()
  live span = side + 2.0 * surround

  <svg
    class="close-up"
    viewBox="{@corner.x - surround} {@corner.y - surround} {@span} {@span}"
    aria-hidden="true"
  >
    if block.dig_by(dashboard.day) is none {
      <path class="undug" d={path_of([block.place.square()])}/>
    } else {
      for i, piece in block.pieces key i {
        fate = block.parcel(piece, dashboard.day).fate(dashboard.cutoff)
        <path class="piece fate-{fate.name}" d={path_of(piece.patch.shards)}/>
      }
      <path class="line dug-line" d={path_of(bench.lines.surveyed)}/>

      // As on the plan, ground that hasn't been dug hides the dug line.
      <path class="undug" d={squares_of(bench.undug(dashboard.day))}/>
    }
    <path class="line planned-line" d={path_of(bench.lines.planned)}/>
  </svg>
}
