import test_tabs { BrowserTab, css, open_tab, wait }
import ../made_up/mine { Mine, page_seed }
import ../rules/block { Place }
import ../rules/geometry { Point, Polygon }
import ../rules/parcel { Fate }
import ../testing/driving { open_wide }
import ../testing/layout { expect_picked_in_sight }
import ../testing/model { Terms, dollars_text, entries, grams, never_dug, tonnes_text }
import ../testing/reading { covers, drawn, number }

with test_tabs

// A level's picture is measured in metres.
fn point_at_block(tab: BrowserTab, level: Str, column: Int, row: Int) {
  tab.point_at(css(".bench-{level} svg"), 2.5 + 5.0 * F64(column), 2.5 + 5.0 * F64(row))
}

fn pick(tab: BrowserTab, level: Str, column: Int, row: Int) {
  point_at_block(tab, level, column, row)
  tab.pointer_down()
  tab.pointer_up()

  // Another click straight away would be a double click, which zooms.
  wait(1s)
}

test "a block that's picked shows its pieces, which add up to the whole" {
  tab = open_wide("/")
  pick(tab, "second", 9, 5)
  pieces = entries().filter(it => it.block == "410-J6")
  expect tab.texts(css(".inspector h3")) == ["Block 410-J6"] and pieces.size == 3

  var expected = List<Text>()
  for piece in pieces {
    fate = Fate.from_name(piece.verdict(80)) else panic("every verdict is a fate")
    expected.extend([Text(fate.label), tonnes_text([piece]), grams_text(grams([piece]))])
    expect covers(tab, ".close-up .fate-{fate.name}", [piece])
  }

  expected.extend([
    Text("Whole block, and its gold"),
    tonnes_text(pieces),
    grams_text(grams(pieces)),
  ])
  expect tab.texts(css(".inspector li > span")) == expected
  expect tab.texts(css(".facts span"))
    == ["Ore at this cut-off", "Dug on day 6", "Mole, night shift"]
}

// The tonnes and the dollars of each piece that has any to show.
fn stakes(tab: BrowserTab) -> List<Text> {
  tab.texts(css(".inspector li:has(.stake) > :is(.what + span, .stake)"))
}

test "the close-up gives each misplaced piece's cost, and none before the block is dug" {
  tab = open_wide("/")
  pick(tab, "second", 9, 5)
  expect stakes(tab) == ["63 t", "Cost $4,706", "551 t", "Cost $41,160"]
  tab.type("Survey day", "0")
  expect tab.texts(css(".inspector h3")) == ["Block 410-J6"]
  expect not tab.has_text(css(".inspector"), "$")
}

test "the close-up gives a lucky piece's saving, and follows the cut-off and the prices" {
  tab = open_wide("/")
  pick(tab, "second", 15, 5)
  tab.type("Gold price", "250")
  tab.type("Recovery", "60")
  for cutoff in [40, 140] {
    tab.type("Cut-off", "{cutoff}")
    var expected = List<Text>()
    for piece in entries().filter(it => it.block == "410-P6") {
      stake = dollars_text(piece.earning(Terms { cutoff, price: 250, recovery: 60 }).abs())
      if (piece.grade >= cutoff) != piece.is_milled {
        expected.extend([tonnes_text([piece]), "Cost {stake}"])
      } else if piece.is_off_line() {
        expected.extend([tonnes_text([piece]), "Saved {stake}"])
      }
    }

    expect stakes(tab) == expected and expected.any(it => it.starts_with("Saved"))
  }
}

test "a block stays picked, with all of its pieces, when the filter leaves out its crew" {
  tab = open_wide("/")
  tab.click("400-E9")
  tab.click("Mole")
  expect tab.has_text(css(".facts"), "Badger")
  expect_picked_in_sight(tab)
  expect tab.texts(css(".inspector li:has(.stake) .what"))
    == ["Ore lost by the plan", "Ore milled by luck"]
  expect stakes(tab) == ["605 t", "Cost $11,979", "14 t", "Saved $277"]
}

test "a close-up with three sums of money leaves the zoom buttons clear" {
  tab = open_tab("/?level=410")
  tab.resize(each(660, 1100, 1300), 900)
  tab.press_in("Pick a block on the 410 level", "enter")
  for key in ["left", "left", "left", "down", "down"] { tab.press(key) }
  wait(1s)
  expect tab.count(css(".over.right .stake")) == 3
  expect not tab.bounding_box(css(".inspector")).overlaps(tab.bounding_box("Zoom in"))
}

fn grams_text(amount: F64) -> Text {
  (whole, cents) = amount.to_fixed(2).cut('.')
  "{(whole.to_int() else 0).with_commas()}.{cents else ""} g"
}

test "the close-up draws its own level's lines, and colours its pieces by the cut-off" {
  tab = open_wide("/")
  pick(tab, "second", 9, 5)
  expect drawn(tab, ".planned-line") == drawn(tab, ".bench-second .planned")
  expect drawn(tab, ".dug-line") == drawn(tab, ".bench-second .surveyed")

  tab.press("escape")
  pick(tab, "first", 5, 9)
  tab.type("Cut-off", "60")
  for piece in entries().filter(it => it.block == "420-F10") {
    expect piece.verdict(60) != piece.verdict(80)
    expect covers(tab, ".close-up .fate-{piece.verdict(60)}", [piece])
  }
}

test "the close-up follows the day, and shows no survey of a block that isn't dug" {
  tab = open_wide("/")
  pick(tab, "second", 9, 5)
  expect tab.count(css(".dug-line")) == 1
  tab.type("Survey day", "5")
  expect tab.has_text(css(".facts"), "Not dug yet")
  expect tab.count(css(".inspector li")) == 1 and tab.count(css(".dug-line")) == 0
}

test "the close-up closes by its button, Escape, its own block, bare ground or another level" {
  set_time_limit(120s)
  tab = open_wide("/")
  for way in 0..5 {
    pick(tab, "second", 9, 5)
    expect tab.count(css(".inspector")) == 1
    match way {
      0 => tab.click("Close")
      1 => tab.press("escape")
      2 => pick(tab, "second", 9, 5)
      3 => pick(tab, "fourth", 0, 2)
      else => tab.click("400 level")
    }

    expect tab.count(css(".inspector")) == 0
  }
}

test "the close-up doesn't cover its block" {
  tab = open_wide("/")
  for (level, column) in [("first", 23), ("second", 2)] {
    tab.press("escape")
    pick(tab, level, column, 7)
    expect not tab.bounding_box(css(".inspector")).overlaps(tab.bounding_box(css(".picked")))
  }
}

test "on a small laptop, the close-up doesn't cover the block that the keyboard starts from" {
  tab = open_tab("/?level=410")
  tab.resize(1100, 800)
  tab.press_in("Pick a block on the 410 level", "enter")
  wait(1s)
  expect_picked_in_sight(tab)
}

test "pointing names a block, and works when the plan is zoomed, where a drag picks nothing" {
  tab = open_wide("/")
  tab.click("410 level")
  tab.click("Zoom in")
  wait(1s)
  point_at_block(tab, "second", 12, 7)
  expect tab.has_text(css(".bench figcaption"), "410-M8")
  tab.pointer_down()
  point_at_block(tab, "second", 14, 8)
  tab.pointer_up()
  expect tab.count(css(".inspector")) == 0
  wait(1s)
  pick(tab, "second", 11, 6)
  expect tab.texts(css(".inspector h3")) == ["Block 410-L7"]
}

test "the keyboard can pick a block and walk to any other, but not out of the pit" {
  tab = open_tab("/")
  tab.press_in("Pick a block on the 400 level", "enter")
  expect tab.texts(css(".inspector h3")) == ["Block 400-N9"]
  for key in ["left", "left", "right", "up"] { tab.press(key) }
  expect tab.texts(css(".inspector h3")) == ["Block 400-M8"]
  for _ in 0..9 { tab.press("down") }
  expect tab.texts(css(".inspector h3")) == ["Block 400-M15"]
}

test "the close-up gives the block's grade, and judges it by the cut-off" {
  tab = open_wide("/")
  pick(tab, "first", 5, 9)
  expect entries().first_where(it => it.block == "420-F10")?.grade == 68
  expect tab.texts(css(".facts b")) == ["0.68 g/t"]
  expect tab.texts(css(".bench-first figcaption small")) == ["420-F10, 0.68 g/t"]
  expect drawn(tab, ".picked")[0].middle() == Point { x: 27.5, y: 47.5 }
  for (cutoff, verdict) in [("69", "Waste"), ("68", "Ore")] {
    tab.type("Cut-off", cutoff)
    expect tab.is_visible("{verdict} at this cut-off")
    expect tab.texts(css(".inspector li:not(.whole) .what")).all(it => it.starts_with(verdict))
  }
}

// Points along the dug line, as far as it's in the close-up's frame.
fn survey_in_frame(tab: BrowserTab) -> List<Point> {
  box = (tab.attribute(css(".close-up"), "viewBox") else "").words().list().map(number)
  frame = Polygon.square(Point { x: box[0], y: box[1] }, box[2])
  drawn(tab, ".dug-line")
    .flat_map(line => line.edges())
    .flat_map(edge => List.filled_by(10, i => edge.at(F64(i) / 10.0)))
    .filter(point => frame.contains(point))
}

// Those of them that have no hatching drawn over them.
fn survey_on_show(tab: BrowserTab) -> List<Point> {
  hatching = ".dug-line ~ .undug"
  covers = if tab.count(css(hatching)) == 0 { [] } else { drawn(tab, hatching) }
  survey_in_frame(tab).filter(point => not covers.any(cover => cover.contains(point)))
}

test "the close-up shows no survey of the next block, if that has never been dug" {
  expect entries().first_where(it => it.block == "390-O10")?.day == never_dug
  tab = open_wide("/")
  pick(tab, "fourth", 14, 10)
  names = survey_on_show(tab).map(point => Place.at(:fourth, point)?.name())
  expect names.has("390-O11") and not names.has("390-O10")
}

fn is_dug(mine: Mine, place: Place?, day: Int) -> Bool {
  place is some(at) and (mine.block_at(at)?.dig?.day else never_dug) <= day
}

test "all along the digging face, the close-up shows the dug line just where the ground was dug" {
  set_time_limit(120s)
  day = each(2, 7, 11, 15)
  mine = Mine(page_seed)
  face = mine.blocks().filter(
    block => block.pieces.size > 1
      and is_dug(mine, block.place, day)
      and not is_dug(mine, block.place.moved(1, 0), day)
  )
  expect not face.is_empty()

  tab = open_wide("/")
  tab.type("Survey day", "{day}")
  for block in face {
    Place { level, column, row } = block.place
    pick(tab, level.name, column, row)
    expect survey_on_show(tab)
      == survey_in_frame(tab).filter(point => is_dug(mine, Place.at(level, point), day))
    tab.press("escape")
  }
}
