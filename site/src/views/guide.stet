// A short guide to the page's words and colours.
import icons { Icon }
import widgets/dialog
import ../rules/parcel { Destination, fate_when }

pub view GuideButton() {
  var is_open = false

  <button class="small ghost opener" aria-label="How to read this" on.click={@is_open = true}>
    <Icon name={icons.book_open}/> <span class="wide-only">"How to read this"</span>
  </button>
  if @is_open {
    <dialog.Dialog class="guide" aria-label="How to read this" on.close={@is_open = false}>
      <Guide/>
      <footer>
        <button class="primary" on.click={@is_open = false}>"Back to the mine"</button>
      </footer>
    </dialog.Dialog>
  }
}

view Guide() {
  <h2 tabindex="-1" autofocus>"How to read this"</h2>
  <p>
    "A rock's " <b>"grade"</b> " is its grams of gold in a tonne, or g/t. Rock that reaches the "
    <b>"cut-off"</b>
    " grade is "
    <b>"ore"</b>
    ", and worth milling. The rest is "
    <b>"waste"</b> "."
  </p>
  <p>
    "The two look alike, so planners draw a line around the ore. Crews dig along it as well as they "
    "can, and what's inside the line that they dig goes to the mill. The rest goes to the dump."
  </p>
  <Fates/>
  <p>
    "A mistake is " <b>"the plan's"</b> " if the rock went just where the plan sent it, and "
    <b>"the digging's"</b>
    " if it didn't. It's "
    <b>"luck"</b>
    " when the two mistakes cancel out. "
    <b>"Off line"</b> " is the share of dug tonnes that didn't go where the plan sent them."
  </p>
  <p>
    "Moving the cut-off moves no rock. It changes only what counts as ore, and so who's to blame. "
    "Rock that hasn't been dug is never lost, and is left out of every comparison with the plan. "
    "A level's ore does include it, so the share that reached the mill grows as the level is dug."
  </p>
  <p>
    "A tonne at the cut-off just pays for its milling. So a piece's " <b>"stake"</b>
    " is what milling it would gain or lose: its tonnes × the gap between its grade and the cut-off "
    "× the gold price × the "
    <b>"recovery"</b>
    ", which is the share of the gold that the mill gets out. "
    "At $100 a gram and 90%, 100 t that are 0.50 g/t from the cut-off have a stake of $4,500."
  </p>
  <p>
    "Milled ore earns its stake, milled waste loses it, and the dump earns nothing. So a misplaced "
    "piece " <b>"costs"</b> " its stake, and a lucky one " <b>"saves"</b> " it. "
    "Each stake is rounded to a whole dollar before it's added to any other."
  </p>
}

// Each column is a part of the diagram, with where the plan sends it and where it went.
const regions: List<(Destination, Destination)> = [
  (:mill, :dump), (:mill, :mill), (:dump, :mill), (:dump, :dump),
]

view Fates() {
  <figure class="fates">
    <span class="ring planned"><span>"Inside the planned line"</span></span>
    <span class="ring dug"><span>"Inside the dug line"</span></span>
    for row, is_ore in [true, false] key row {
      for column, (planned, sent) in regions key column {
        fate = fate_when(is_ore, planned, sent)
        <span class="cell keeps-colour fate-{fate.name}" style.grid-area="{row + 2} / {column + 1}">
          {fate.label}
        </span>
      }
    }
  </figure>
}
