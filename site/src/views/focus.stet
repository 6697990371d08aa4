// Where the keyboard's focus goes when the close-up closes, and how it's kept in sight.
import browser
import ../dashboard
import ../rules/parcel { Level }

// Closes the close-up, and gives the focus back to what opened it.
pub action leave_close_up() {
  restart if running

  place = dashboard.inspected else return
  opener = opening_name() else picture_of(place.level)
  opener.focus(prevent_scroll: true)
  dashboard.stop_inspecting()

  // In a narrow window, the rest of the page moves up into the close-up's room.
  await next_draw()

  // A zoomed level is larger than the plan's frame, so the frame stands for it.
  (opener.closest(".zoomed .zoomable-frame") else opener).scroll_into_view(block: :nearest)
}

// The name in the table that opened the close-up, if it's still on show. A block can have several
// rows, and the one that was pressed comes before the others.
fn opening_name() -> Element? {
  row = try dashboard.opening_row
  name = ".pieces [data-block='{row.block}']"
  document.query_selector("{name}[data-fate={row.fate.name}]") else document.query_selector(name)
}

fn picture_of(level: Level) -> Element {
  document.query_selector(".bench-{level.name} svg") else panic("a picked block's level is on show")
}
