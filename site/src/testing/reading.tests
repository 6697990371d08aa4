// Reads figures and drawings back from the page.
import test_tabs { BrowserTab, css }
import ../rules/geometry { Point, Polygon }
import ./model {
  Entry, area_of, gold_text, grade_text, mistakes, percent_text, tonnes_text, total_area, with_fate,
}

pub fn number(text: Str) -> F64 { text.to_float() else panic("'{text}' isn't a number") }

// The polygons that an SVG path draws.
pub fn drawn(tab: BrowserTab, selector: Str) -> List<Polygon> {
  path = tab.attribute(css(selector), "d") else panic("{selector} has no path")
  var polygons = List<Polygon>()
  for outline in path.replace("Z", "").split('M') {
    if outline.is_empty() { continue }
    corners = outline.split('L').list().map(pair => {
      (x, y) = pair.cut(',')
      Point { x: number(x), y: number(y else "") }
    })

    polygons.push(Polygon { corners })
  }

  polygons
}

// A path's corners are rounded to a centimetre, so its area is a little out.
pub fn covers(tab: BrowserTab, selector: Str, expected: [Entry]) -> Bool {
  area_of(drawn(tab, selector)).is_near(total_area(expected), 0.5)
}

pub fn bill(tab: BrowserTab) -> Text { tab.texts(css(".bill")).join(" ") }

// Checks every tonnage, grade and amount of gold at the top of the page against these entries.
pub fn expect_summary(tab: BrowserTab, dug: [Entry], cutoff: Int) {
  (planned, milled) = (dug.filter(it => it.is_planned), dug.filter(it => it.is_milled))
  expect tab.texts(css(".headline b")) == [grade_text(planned), grade_text(milled)]

  lost = dug.filter(it => it.grade >= cutoff and not it.is_milled)
  unwanted = milled.filter(it => it.grade < cutoff)
  expect tab.texts(css(".mistake .total b")) == [tonnes_text(lost), tonnes_text(unwanted)]
  expect tab.texts(css(".mistake .total span"))
    == ["{gold_text(lost)} of gold", "{percent_text(unwanted, milled)} of its feed"]
  expect tab.texts(css(".mistake li b"))
    == mistakes.map(fate => tonnes_text(with_fate(dug, cutoff, fate)))
}

// All that the page says once the keyboard has unfolded what's folded, and opened the guide.
pub fn text_by_keyboard(tab: BrowserTab) -> Text {
  for label in tab.texts(css("summary")) { tab.press_in(label, "enter") }
  page = tab.screen()
  tab.press_in("How to read this", "enter")
  "{page} {tab.screen()}"
}
