// Where the keyboard's focus goes in and around the plan, and how it's kept in sight.
import browser
import page
import ../dashboard
import ../rules/parcel { Level }

// Closes the close-up, and gives the focus back to what opened it.
pub action leave_close_up() {
  restart if running

  place = dashboard.inspected else return
  opener = opening_name() else picture_of(place.level)
  opener.focus(prevent_scroll: true)
  dashboard.stop_inspecting()

  // In a narrow window, the rest of the page moves up into the close-up's room.
  await next_draw()
  scroll_to_show(opener)
}

// If this key is a Tab that leads to a level, gives that level the focus and returns true. Left to
// itself, the browser would scroll to where a zoomed level would be if no frame cut it off.
pub fn tab_to_level(event: KeyEvent) -> Bool {
  if event.key != "Tab" or event.ctrl or event.alt or event.meta { return false }
  level = next_stop(if event.shift { -1 } else { 1 }) else return false
  if not level.matches(".bench svg") { return false }

  event.prevent_default()
  level.focus(prevent_scroll: true)
  level.closest(".zoomable-frame")?.scroll_into_view(block: :nearest)

  // A low window may not have room for all of the frame.
  scroll_to_show(level)
  true
}

fn next_stop(step: Int) -> Element? {
  stops = document.query_selector_all(".pit :is([tabindex='0'], button:enabled)")
  stops.get(try stops.find_where(it => it.matches(":focus")) + step)
}

// Scrolls the page, if it must, until what's between these two heights is in the window and below
// the masthead. If it can't all fit, its top does.
pub fn scroll_to_span(top: F64, bottom: F64) {
  masthead = page.rect(".masthead") else panic("the page has a masthead")
  room_above = top - max(0.0, masthead.y + masthead.height)
  overshoot = max(0.0, bottom - F64(Window.size().1))
  window.scroll_by(top: min(overshoot, room_above))
}

// A zoomed level is larger than the plan's frame, so the frame stands for it.
fn scroll_to_show(focused: Element) {
  (focused.closest(".zoomed .zoomable-frame") else focused).scroll_into_view(block: :nearest)
}

// The name in the table that opened the close-up, if it's still on show. A block can have several
// rows, and the one that was pressed comes before the others.
fn opening_name() -> Element? {
  row = try dashboard.opening_row
  name = ".pieces [data-block='{row.block}']"
  document.query_selector("{name}[data-fate={row.fate.name}]") else document.query_selector(name)
}

fn picture_of(level: Level) -> Element {
  document.query_selector(".bench-{level.name} svg") else panic("a picked block's level is on show")
}
