// Helpers for the page tests: reading figures and drawings back, and a plain model of the accounts
// that shares none of the ledger's code.
import test_tabs { BoundingBox, BrowserTab, css, open_blank_tab }
import ./made_up/mine { Mine, page_seed }
import ./rules/geometry { Point, Polygon }
import ./rules/parcel { Destination }

// One piece of a block, as a row in a spreadsheet would have it.
pub data Entry {
  block: Text,
  level: Int,
  day: Int,
  shift: Text,
  excavator: Text,
  tonnes: Int,
  grade: Int,
  area: F64,
  is_planned: Bool,
  is_milled: Bool,
}

// Rock that has never been dug is given this day.
pub const never_dug = 99

pub fn entries() -> List<Entry> {
  Mine(page_seed).blocks().flat_map(block => block.pieces.map(piece => Entry {
    block: block.place.name(),
    level: block.place.level.elevation,
    day: block.dig?.day else never_dug,
    shift: block.dig?.crew.shift.name else "",
    excavator: block.dig?.crew.excavator.name else "",
    tonnes: piece.tonnes,
    grade: block.grade,
    area: area_of(piece.patch.shards),
    is_planned: piece.patch.planned == Destination.mill,
    is_milled: piece.patch.surveyed == Destination.mill,
  }))
}

pub fn dug_entries(day: Int = 15) -> List<Entry> { entries().filter(entry => entry.day <= day) }

// The name of an entry's fate, as the page's classes spell it.
pub fn Entry.verdict(self, cutoff: Int) -> Str {
  verdict(@grade >= cutoff, @is_planned, @is_milled)
}

pub fn verdict(is_ore: Bool, is_planned: Bool, is_milled: Bool) -> Str {
  is_on_line = is_planned == is_milled
  if is_ore {
    if is_milled {
      return if is_on_line { "ore_milled" } else { "ore_rescued" }
    }

    return if is_on_line { "lost_by_plan" } else { "lost_by_digging" }
  }

  if is_milled {
    return if is_on_line { "waste_by_plan" } else { "waste_by_digging" }
  }

  if is_on_line { "waste_dumped" } else { "waste_avoided" }
}

pub const mistakes: List<Text> = [
  "lost_by_plan", "lost_by_digging", "waste_by_plan", "waste_by_digging",
]

pub fn area_of(polygons: [Polygon]) -> F64 {
  var total = 0.0
  for polygon in polygons { total += polygon.area() }
  total
}

pub fn total_area(all: [Entry]) -> F64 {
  var total = 0.0
  for entry in all { total += entry.area }
  total
}

pub fn number(text: Str) -> F64 { text.to_float() else panic("'{text}' isn't a number") }

// The polygons that an SVG path draws.
pub fn drawn(tab: BrowserTab, selector: Str) -> List<Polygon> {
  path = tab.attribute(css(selector), "d") else panic("{selector} has no path")
  var polygons = List<Polygon>()
  for outline in path.replace("Z", "").split('M') {
    if outline.is_empty() { continue }
    corners = outline.split('L').list().map(pair => {
      (x, y) = pair.cut(',')
      Point { x: number(x), y: number(y else "") }
    })

    polygons.push(Polygon { corners })
  }

  polygons
}

// A path's corners are rounded to a centimetre, so its area is a little out.
pub fn covers(tab: BrowserTab, selector: Str, expected: [Entry]) -> Bool {
  area_of(drawn(tab, selector)).is_near(total_area(expected), 0.5)
}

pub fn weight(all: [Entry]) -> Int { all.sum(entry => entry.tonnes) }
pub fn tonnes_text(all: [Entry]) -> Text { "{weight(all).with_commas()} t" }
pub fn grams(all: [Entry]) -> F64 { F64(all.sum(entry => entry.tonnes * entry.grade)) / 100.0 }
pub fn mean_grade(all: [Entry]) -> F64 { (grams(all) / F64(weight(all))).round_to(2) }
pub fn grade_text(all: [Entry]) -> Text { "{mean_grade(all).to_fixed(2)} g/t" }

pub fn gold_text(all: [Entry]) -> Text {
  amount = grams(all)
  if amount < 1000.0 { "{amount.to_fixed(2)} g" } else { "{(amount / 1000.0).to_fixed(2)} kg" }
}

pub fn percent_text(part: [Entry], whole: [Entry]) -> Text {
  "{(100.0 * F64(weight(part)) / F64(weight(whole))).to_fixed(1)}%"
}

pub fn with_fate(all: [Entry], cutoff: Int, fate: Str) -> List<Entry> {
  all.filter(entry => entry.verdict(cutoff) == fate)
}

// What the dollars depend on.
pub data Terms { cutoff: Int = 80, price: Int = 100, recovery: Int = 90 }

// What an entry earns if it's milled, which is less than nothing for waste. This is the gold that's
// recovered less the milling, in ten-thousandths of a dollar until it's rounded.
pub fn Entry.earning(self, terms: Terms) -> Int {
  sales = @tonnes * @grade * terms.recovery * terms.price
  milling = @tonnes * terms.cutoff * terms.recovery * terms.price
  exact = (sales - milling).abs()
  whole = exact / 10_000 + (if exact % 10_000 >= 5000 { 1 } else { 0 })
  if sales < milling { -whole } else { whole }
}

pub fn earnings(feed: [Entry], terms: Terms) -> Int { feed.sum(entry => entry.earning(terms)) }

// How much more these entries would have earned, had each gone to the better place for it.
pub fn shortfall(dug: [Entry], terms: Terms) -> Int {
  dug.sum(it => max(it.earning(terms), 0)) - earnings(dug.filter(it => it.is_milled), terms)
}

pub fn dollars_text(amount: Int) -> Text { "${amount.with_commas()}".replace("$-", "−$") }

pub fn bill(tab: BrowserTab) -> Text { tab.texts(css(".bill")).join(" ") }

// Checks every tonnage, grade and amount of gold at the top of the page against these entries.
pub fn expect_summary(tab: BrowserTab, dug: [Entry], cutoff: Int) {
  (planned, milled) = (dug.filter(it => it.is_planned), dug.filter(it => it.is_milled))
  expect tab.texts(css(".headline b")) == [grade_text(planned), grade_text(milled)]

  lost = dug.filter(it => it.grade >= cutoff and not it.is_milled)
  unwanted = milled.filter(it => it.grade < cutoff)
  expect tab.texts(css(".mistake .total b")) == [tonnes_text(lost), tonnes_text(unwanted)]
  expect tab.texts(css(".mistake .total span"))
    == ["{gold_text(lost)} of gold", "{percent_text(unwanted, milled)} of its feed"]
  expect tab.texts(css(".mistake li b"))
    == mistakes.map(fate => tonnes_text(with_fate(dug, cutoff, fate)))
}

// Replaces a field's text at one stroke. Typing 301 would pass through 30 on the way.
pub fn paste_over(tab: BrowserTab, field: Str, text: Str) {
  tab.type(field, "")
  if not text.is_empty() { tab.paste(field, text) }
}

pub fn open_on_phone(address: Str) -> BrowserTab {
  tab = open_blank_tab()
  tab.add_touch_screen()
  tab.resize(390, 800)
  tab.visit(address)
  tab
}

// How far the page has scrolled, in pixels.
pub fn scrolled(tab: BrowserTab) -> F64 { -tab.bounding_box(css("html")).y }

// The plan's zoom and position, as the box of its whole picture, measured from its frame's corner.
pub fn plan_view(tab: BrowserTab) -> BoundingBox {
  frame = tab.bounding_box(css(".zoomable-frame"))
  picture = tab.bounding_box(css(".benches"))
  BoundingBox {
    x: (picture.x - frame.x).round_to(2),
    y: (picture.y - frame.y).round_to(2),
    width: picture.width.round_to(2),
    height: picture.height.round_to(2),
  }
}

// Checks that all of something is in a window of this height, and none is under the masthead.
pub fn expect_in_window(tab: BrowserTab, target: Str, height: Int) {
  box = tab.bounding_box(target)
  masthead = tab.bounding_box(css(".masthead"))

  // The page scrolls by whole pixels.
  expect max(0.0, masthead.y + masthead.height) - 1.0 <= box.y
  expect box.y + box.height <= F64(height) + 1.0
}

// Checks that these are all inside a panel on a 360 pixel phone, and clear of each other.
pub fn expect_legible(tab: BrowserTab, selector: Str) {
  // Edges that meet may be drawn a fraction of a pixel apart.
  boxes = tab.bounding_boxes(css(selector))
    .map(box => BoundingBox { ..box, width: box.width - 0.5, height: box.height - 0.5 })
  expect boxes.size > 1
  for i, box in boxes {
    expect 12.0 <= box.x and box.x + box.width <= 348.0
    expect not boxes[..i].any(other => other.overlaps(box))
  }
}

pub fn expect_picked_in_sight(tab: BrowserTab) {
  expect tab.count(css(".inspector")) == 1
  expect_in_frame(tab, tab.bounding_box(css(".picked")))
}

pub fn expect_picked_in_window(tab: BrowserTab, height: Int) {
  expect_picked_in_sight(tab)
  expect_in_window(tab, css(".picked"), height)
}

// Checks that all of a block is in the plan's frame, and none is under the close-up.
pub fn expect_in_frame(tab: BrowserTab, box: BoundingBox) {
  frame = tab.bounding_box(css(".zoomable-frame"))

  // Edges that meet may be drawn a fraction of a pixel apart.
  block = BoundingBox {
    x: box.x + 0.5,
    y: box.y + 0.5,
    width: box.width - 1.0,
    height: box.height - 1.0,
  }

  expect frame.x <= block.x and block.x + block.width <= frame.x + frame.width
  expect frame.y <= block.y and block.y + block.height <= frame.y + frame.height
  expect tab.count(css(".inspector")) == 0
    or not block.overlaps(tab.bounding_box(css(".inspector")))
}

// All that the page says once the keyboard has unfolded what's folded, and opened the guide.
pub fn text_by_keyboard(tab: BrowserTab) -> Text {
  for label in tab.texts(css("summary")) { tab.press_in(label, "enter") }
  page = tab.screen()
  tab.press_in("How to read this", "enter")
  "{page} {tab.screen()}"
}
