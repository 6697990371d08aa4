// Where the keyboard's focus goes in and around the plan. sight.stet does the scrolling.
import browser
import ../dashboard
import ../rules/block { Place }
import ../rules/misplaced { Misplaced }
import ../rules/parcel { Level }
import ./sight

// The table's row that last opened the close-up, or none if a level's picture did.
var opening_row: Misplaced? = none

// The close-up takes the focus, so that its arrow keys work at once.
pub fn open_inspector(place: Place, row: Misplaced? = none) {
  dashboard.inspect(place)
  @opening_row = row
  Window.focus("inspector")
  sight.show_picked_block()
}

// Closes the close-up, and gives the focus back to what opened it.
pub action leave_inspector() {
  restart if running

  place = dashboard.inspected else return
  opener = opening_name() else picture_of(place.level)
  opener.focus(prevent_scroll: true)
  dashboard.stop_inspecting()

  // In a narrow window, the rest of the page moves up into the close-up's room.
  await next_draw()
  sight.scroll_to_focus(opener)
}

// If this key is a Tab that leads to a level, gives that level the focus. Left to itself, the
// browser would scroll to where a zoomed level would be if no frame cut it off.
pub fn tab_to_level(event: KeyEvent) {
  if event.key != "Tab" or event.ctrl or event.alt or event.meta { return }
  level = next_stop(if event.shift { -1 } else { 1 }) else return
  if not level.matches(".bench svg") { return }

  event.prevent_default()
  level.focus(prevent_scroll: true)
  sight.show_entry(level)
}

fn next_stop(step: Int) -> Element? {
  stops = document.query_selector_all(".pit :is([tabindex='0'], button:enabled)")
  stops.get(try stops.find_where(it => it.matches(":focus")) + step)
}

// The name in the table that opened the close-up, if it's still on show. A block can have several
// rows, and the one that was pressed comes before the others.
fn opening_name() -> Element? {
  row = try @opening_row
  name = ".pieces [data-block='{row.block}']"
  document.query_selector("{name}[data-fate={row.fate.name}]") else document.query_selector(name)
}

fn picture_of(level: Level) -> Element {
  document.query_selector(".bench-{level.name} svg") else panic("a picked block's level is on show")
}
