// Measures where things are on the page, and checks that they can be seen.
import test_tabs { BoundingBox, BrowserTab, css }

// How far the page has scrolled, in pixels.
pub fn scrolled(tab: BrowserTab) -> F64 { -tab.bounding_box(css("html")).y }

// The plan's zoom and position, as the box of its whole picture, measured from its frame's corner.
pub fn plan_view(tab: BrowserTab) -> BoundingBox {
  frame = tab.bounding_box(css(".zoomable-frame"))
  picture = tab.bounding_box(css(".benches"))
  BoundingBox {
    x: (picture.x - frame.x).round_to(2),
    y: (picture.y - frame.y).round_to(2),
    width: picture.width.round_to(2),
    height: picture.height.round_to(2),
  }
}

// Checks that all of something is in a window of this height, and none is under the masthead.
pub fn expect_in_window(tab: BrowserTab, target: Str, height: Int) {
  box = tab.bounding_box(target)
  masthead = tab.bounding_box(css(".masthead"))

  // The page scrolls by whole pixels.
  expect max(0.0, masthead.y + masthead.height) - 1.0 <= box.y
  expect box.y + box.height <= F64(height) + 1.0
}

pub fn expect_no_overlap(boxes: [BoundingBox]) {
  for i, box in boxes { expect not boxes[..i].any(other => other.overlaps(box)) }
}

// Checks that these are all inside a panel on a 360 pixel phone, and clear of each other.
pub fn expect_legible(tab: BrowserTab, selector: Str) {
  // Edges that meet may be drawn a fraction of a pixel apart.
  boxes = tab.bounding_boxes(css(selector))
    .map(box => BoundingBox { ..box, width: box.width - 0.5, height: box.height - 0.5 })
  expect boxes.size > 1
  expect boxes.all(box => 12.0 <= box.x and box.x + box.width <= 348.0)
  expect_no_overlap(boxes)
}

pub fn expect_picked_in_sight(tab: BrowserTab) {
  expect tab.count(css(".inspector")) == 1
  expect_in_frame(tab, tab.bounding_box(css(".picked")))
}

pub fn expect_picked_in_window(tab: BrowserTab, height: Int) {
  expect_picked_in_sight(tab)
  expect_in_window(tab, css(".picked"), height)
}

// Checks that all of a block is in the plan's frame, and none is under the close-up.
pub fn expect_in_frame(tab: BrowserTab, box: BoundingBox) {
  frame = tab.bounding_box(css(".zoomable-frame"))

  // Edges that meet may be drawn a fraction of a pixel apart.
  block = BoundingBox {
    x: box.x + 0.5,
    y: box.y + 0.5,
    width: box.width - 1.0,
    height: box.height - 1.0,
  }

  expect frame.x <= block.x and block.x + block.width <= frame.x + frame.width
  expect frame.y <= block.y and block.y + block.height <= frame.y + frame.height
  expect tab.count(css(".inspector")) == 0
    or not block.overlaps(tab.bounding_box(css(".inspector")))
}

// Where the page puts what it has scrolled up to. On a wide page, that's below the masthead.
pub fn top_of_view(width: Int) -> F64 {
  if width < 1088 { 0.0 } else { 64.0 }
}
