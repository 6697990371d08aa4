// The day that the whole page is about, and a button to watch the digging happen.
import icons { Icon }
import ../dashboard
import ../made_up/mine { last_day }

pub view Timeline() {
  // A slider moves as soon as a finger lands, so it's put back if the finger goes on to scroll.
  // So is the table's page.
  var before_touch = (dashboard.day, dashboard.table_query.page)
  live caption = if dashboard.day == 0 { "Before digging" } else { "End of day {dashboard.day}" }

  <div class="timeline">
    <button class="small" on.click={dashboard.toggle_replay()}>
      if dashboard.is_replaying {
        <Icon name={icons.pause}/> "Pause"
      } else {
        <Icon name={icons.play}/> if dashboard.day == last_day { "Replay" } else { "Play" }
      }
    </button>
    <input
      type="range"
      aria-label="Survey day"
      aria-valuetext={@caption}
      min="0"
      max={last_day}
      value={dashboard.day}
      on.input={dashboard.set_day(value)}
      on.pointerdown={@before_touch = (dashboard.day, dashboard.table_query.page)}
      on.pointercancel={
        dashboard.set_day(@before_touch.0)
        dashboard.turn_to_page(@before_touch.1)
      }
    />
    <span class="day">{@caption}</span>
  </div>
}
