// A slider for one of the person's choices.
import ../dashboard

pub view Slider(position: Int, on.slide: Int, ...input) {
  // A slider moves as soon as a finger lands, so it's put back if the finger goes on to scroll.
  // So is the table's page.
  var before_touch = (position, dashboard.table_query.page)

  <input
    type="range"
    ...
    value={position}
    on.input={on.slide(value)}
    on.pointerdown={@before_touch = (position, dashboard.table_query.page)}
    on.pointercancel={
      on.slide(@before_touch.0)
      dashboard.turn_to_page(@before_touch.1)
    }
  />
}
