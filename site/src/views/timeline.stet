// The day that the whole page is about, and a button to watch the digging happen.
import icons { Icon }
import ../dashboard
import ../made_up/mine { last_day }
import ./slider { Slider }

pub view Timeline() {
  live caption = if dashboard.day == 0 { "Before digging" } else { "End of day {dashboard.day}" }

  <div class="timeline">
    <button class="small" on.click={dashboard.toggle_replay()}>
      if dashboard.is_replaying {
        <Icon name={icons.pause}/> "Pause"
      } else {
        <Icon name={icons.play}/> if dashboard.day == last_day { "Replay" } else { "Play" }
      }
    </button>
    <Slider
      class="slider"
      aria-label="Survey day"
      aria-valuetext={@caption}
      min="0"
      max={last_day}
      position={dashboard.day}
      on.slide={dashboard.set_day(value)}
    />
    <span class="day">{@caption}</span>
  </div>
}
