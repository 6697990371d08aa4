// Keeps the outlined block, and the keyboard's focus, in sight. The plan's zoom is kept here, and
// so is all the code that pans the plan or scrolls the page.
import browser
import page
import extra/zoomable { Zoom, Zoomable }
import ../dashboard
import ../rules/geometry { Point }

// The pixels that are kept clear above and below a block, so that all of its outline shows.
const outline_room = 6.0

pub var zoom = Zoom()

// How far across the picture the block is that the close-up mustn't cover. That's the picked one,
// except while a zoomed plan is showing a level's entry.
var block_x = 0.5

pub live is_zoomed = @zoom.scale > 1.0
pub live is_block_on_left = @block_x < @zoom.x

pub view ZoomFrame(children: view()) {
  <Zoomable label="Plan of the pit" zoom={edit @zoom}>children()</Zoomable>
}

// This doesn't scroll, so the level's bar that was pressed stays where it is.
task start_afresh {
  restart on dashboard.filter.level

  @zoom = Zoom()
  await next_draw()
  note_picked_block()
}

pub fn note_picked_block() {
  if spot_of(".picked") is some(spot) { @block_x = spot.middle.x }
}

// A name in the table or an arrow key can pick a block that the zoom has left out of the frame, or
// that's out of the window.
pub action show_picked_block() {
  restart if running

  await next_draw()
  spot = spot_of(".picked") else return
  pan_to_block(spot, from: @zoom)
  scroll_to_block(spot)
}

// Shows a level that Tab has reached, and then its entry, which is the block that Enter would pick.
pub action show_entry(level: Element) {
  restart if running

  level.closest(".zoomable-frame")?.scroll_into_view(block: :nearest)

  // A low window may not have room for all of the frame.
  scroll_to_focus(level)

  // The level that had the focus has yet to hear that it lost it.
  await next_draw()
  spot = spot_of(".bench :focus .entry") else return
  if @is_zoomed {
    pan_to_block(spot, from: Zoom(@zoom.scale, spot.middle.x, spot.middle.y))
  }

  scroll_to_block(spot)
}

pub fn scroll_to_plan() { Window.scroll_to("plan") }

// A zoomed level is larger than the plan's frame, so the frame stands for it.
pub fn scroll_to_focus(focused: Element) {
  (focused.closest(".zoomed .zoomable-frame") else focused).scroll_into_view(block: :nearest)
}

// Scrolls the page, if it must, until the block is in the window and below the masthead. If it
// can't all fit, its top does.
fn scroll_to_block(spot: Spot) {
  frame = page.rect(".zoomable-frame") else panic("the plan has a frame")
  masthead = page.rect(".masthead") else panic("the page has a masthead")

  // A pan takes a moment, so this works out where the block will be once that's over.
  picture_height = frame.height * @zoom.scale
  middle = frame.y + frame.height / 2.0 + (spot.middle.y - @zoom.y) * picture_height
  reach = spot.half_height * picture_height + outline_room

  room_above = middle - reach - max(0.0, masthead.y + masthead.height)
  overshoot = max(0.0, middle + reach - F64(Window.size().1))
  window.scroll_by(top: min(overshoot, room_above))
}

// Pans, if it must, until the block is wholly in the frame's left half or its right half. The
// close-up may fill the other.
fn pan_to_block(spot: Spot, from: Zoom) {
  reach = 0.5 / from.scale
  across = (spot.middle.x - from.x).abs()
  down = (spot.middle.y - from.y).abs()
  inward = if spot.middle.x < 0.5 { reach / 2.0 } else { -reach / 2.0 }
  x = if spot.half_width <= across <= reach - spot.half_width {
    from.x
  } else {
    spot.middle.x + inward
  }

  y = if down <= reach - spot.half_height { from.y } else { spot.middle.y }
  @zoom = Zoom(from.scale, x.clamp(reach, 1.0 - reach), y.clamp(reach, 1.0 - reach))
  @block_x = spot.middle.x
}

// Where a block is in the whole picture, which runs from 0 to 1 each way.
data Spot { middle: Point, half_width: F64, half_height: F64 }

// This is measured, since the style sheet decides how much room the captions and buttons take.
fn spot_of(selector: Str) -> Spot? {
  block = try page.rect(selector)
  picture = try page.rect(".benches")
  half_width = block.width / 2.0 / picture.width
  half_height = block.height / 2.0 / picture.height
  middle = Point {
    x: (block.x - picture.x) / picture.width + half_width,
    y: (block.y - picture.y) / picture.height + half_height,
  }

  Spot { middle, half_width, half_height }
}
