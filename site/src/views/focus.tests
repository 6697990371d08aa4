import test_tabs { BoundingBox, BrowserTab, css, open_tab, wait }
import ../testing/driving { open_on_phone, open_wide }
import ../testing/layout {
  expect_in_frame, expect_in_window, expect_picked_in_window, plan_view, scrolled,
}

with test_tabs

// Enter and Space are pressed on Close, which is one Tab into the close-up.
fn close_by(tab: BrowserTab, key: Str) {
  if key != "escape" { tab.press("tab") }
  tab.press(key)
  expect tab.count(css(".inspector")) == 0
}

test "closing the close-up after a walk goes back to the name in the table" {
  tab = open_tab("/")
  tab.press_in("400-E9", "enter")
  tab.press("right")
  close_by(tab, each("escape", "enter"))
  expect tab.is_focused("400-E9")
  expect_in_window(tab, "400-E9", 800)
  tab.press("tab")
  expect tab.is_focused("410-Q7")
}

test "closing the close-up goes back to the level's picture that opened it" {
  tab = open_tab("/")
  tab.press_in("Pick a block on the 400 level", "enter")
  tab.press("escape")
  expect tab.is_focused("Pick a block on the 400 level")
}

test "closing the close-up goes to the block's level, once the table has turned from its name" {
  tab = open_tab("/")
  tab.click("400-E9")
  tab.click("Page 2")
  tab.press_in("Close", "enter")
  expect tab.is_focused("Pick a block on the 400 level")
}

const level_400 = "Pick a block on the 400 level"

// Where the page puts what it has scrolled up to. On a wide page, that's below the masthead.
fn top_of_view(width: Int) -> F64 {
  if width < 1088 { 0.0 } else { 64.0 }
}

test "any key that closes the close-up goes back to its opener, and moves no more than it must" {
  set_time_limit(120s)
  (width, height) = each((390, 800), (1440, 900))
  zooms = each(0, 3)
  tab = open_tab("/")
  tab.resize(width, height)
  for _ in 0..zooms { tab.click("Zoom in") }

  // The openers take turns, so each close has to forget the one before.
  for key in ["escape", "enter", "space"] {
    for opener in ["400-E9", level_400] {
      tab.press_in(opener, "enter")
      for _ in 0..2 { tab.press("right") }
      expect tab.is_focused(css(".inspector"))
      expect_in_window(tab, css(".inspector"), height)
      (view_before, scroll_before) = (plan_view(tab), scrolled(tab))

      close_by(tab, key)
      wait(1s)
      expect tab.is_focused(opener) and plan_view(tab) == view_before

      // A zoomed level is larger than the frame, so the frame stands for it.
      shown = if opener == level_400 and zooms > 0 { css(".zoomable-frame") } else { Text(opener) }
      expect_in_window(tab, shown, height)
      box = tab.bounding_box(shown)
      outline_room = if opener == level_400 { 0.0 } else { 6.0 }
      expect scrolled(tab) == scroll_before
        or (box.y + box.height + outline_room).is_near(F64(height), 1.0)
        or (box.y - outline_room).is_near(top_of_view(width), 1.0)
    }
  }
}

test "a block that has two rows gets back the one that opened it, or else the one that's left" {
  tab = open_tab("/?level=410&shift=night&excavator=mole&cutoff=110")
  expect tab.count(css(".pieces .link", text: "410-P6")) == 2
  for fate in ["lost_by_plan", "lost_by_digging"] {
    name = css("tr:has(.fate-{fate}) .link", text: "410-P6")
    tab.press_in(name, "enter")
    tab.press("escape")
    expect tab.is_focused(name)
  }

  // At this cut-off the block is waste, so its rows are other pieces.
  tab.press("enter")
  tab.type("Cut-off", "120")
  tab.press_in("Close", "enter")
  expect tab.texts(css(".pieces :focus")) == ["410-P6"]
}

test "whatever takes the name from the table, the focus goes to the block's level, in sight" {
  set_time_limit(120s)
  change = each(0..5)
  tab = open_tab("/")
  tab.press_in("400-E9", "enter")
  match change {
    0 => tab.click("Page 39")
    1 => tab.click(css(".pieces th button", showing: "Tonnes"))
    2 => tab.click("Mole")
    3 => tab.type("Cut-off", "140")
    else => tab.type("Survey day", "0")
  }

  expect tab.count(css(".pieces .link", text: "400-E9")) == 0
  tab.press_in("Close", "escape")
  expect tab.is_focused(level_400)
  expect_in_window(tab, level_400, 800)
}

test "a zoomed plan says which level has the focus, even one that has been panned out of sight" {
  set_time_limit(120s)
  tab = open_tab("/")
  for _ in 0..3 { tab.click("Zoom in") }
  tab.press_in(level_400, "enter")
  expect not tab.is_visible(css(".focus-tag"))
  for _ in 0..30 { tab.press_in("Plan of the pit", "up") }
  view_before = plan_view(tab)
  tab.press_in("Close", "enter")
  expect not tab.bounding_box(level_400).overlaps(tab.bounding_box(css(".zoomable-frame")))
  expect tab.is_focused(level_400) and plan_view(tab) == view_before
  expect tab.texts(css(".focus-tag")) == ["400 level"]
  expect_in_window(tab, css(".focus-tag"), 800)
}

test "a name that's above the window comes back below the masthead, even where that has two rows" {
  set_time_limit(120s)
  tab = open_tab("/?level=400&shift=evening&excavator=badger")
  tab.resize(each(1100, 1440), 400)
  tab.type("Rows per page", "100")
  tab.press_in("400-E9", "enter")
  tab.scroll_by(css(".inspector"), 0.0, 5000.0)
  wait(1s)
  expect tab.bounding_box("400-E9").y < 0.0
  tab.press("escape")
  expect tab.is_focused("400-E9")
  expect_in_window(tab, "400-E9", 400)
}

test "closing the close-up by mouse or finger doesn't scroll the page" {
  is_finger = each(false, true)
  tab = if is_finger { open_on_phone("/") } else { open_tab("/") }
  for opener in ["400-E9", level_400] {
    tab.press_in(opener, "enter")
    before = scrolled(tab)
    if is_finger { tab.tap("Close") } else { tab.click("Close") }
    wait(1s)
    expect tab.count(css(".inspector")) == 0 and scrolled(tab) == before
  }
}

test "a bar or an Escape that closes the close-up from outside it leaves the focus there, in sight" {
  set_time_limit(120s)
  tab = open_tab("/")
  tab.resize(each(390, 1440), 800)
  tab.press_in("400-E9", "enter")
  tab.press_in("420 level", each("enter", "escape"))
  wait(1s)
  expect tab.count(css(".inspector")) == 0 and tab.is_focused("420 level")
  expect_in_window(tab, "420 level", 800)
}

// A block's box on the screen, worked out from its level's picture, which is 136 by 86 metres.
fn box_of_n9(tab: BrowserTab, level: Str) -> BoundingBox {
  picture = tab.bounding_box("Pick a block on the {level} level")
  metre = picture.width / 136.0
  BoundingBox {
    x: picture.x + 68.0 * metre,
    y: picture.y + 43.0 * metre,
    width: 5.0 * metre,
    height: 5.0 * metre,
  }
}

test "Tab pans a zoomed plan to each level in turn, and doesn't scroll the page" {
  tab = open_wide("/")
  for _ in 0..3 { tab.click("Zoom in") }
  tab.focus("Plan of the pit")
  zoomed_width = plan_view(tab).width
  for level in ["420", "410", "400", "390"] {
    tab.press("tab")
    expect tab.is_focused("Pick a block on the {level} level")
    expect_in_frame(tab, box_of_n9(tab, level))
    expect plan_view(tab).width.is_near(zoomed_width, 0.1) and scrolled(tab) == 0.0
  }
}

test "Tab either way shows the block that Enter would pick, at any width and zoom, close-up or not" {
  set_time_limit(120s)
  (width, height) = each((390, 800), (1300, 700))
  (only, zooms) = each(("all", 0), ("all", 1), ("all", 3), ("400", 3))
  levels: List<Text> = if only == "all" { ["420", "410", "400", "390"] } else { [only] }
  tab = open_tab("/?level={only}")
  tab.resize(width, height)
  for _ in 0..zooms { tab.click("Zoom in") }
  if zooms > 0 { tab.click("400-E9") }
  zoomed_width = plan_view(tab).width

  for (start, key, order) in [
    ("Plan of the pit", "tab", levels),
    ("Zoom in", "shift+tab", levels.reversed()),
  ] {
    tab.focus(start)

    // The frame starts out of sight, so the first press has to scroll, and no other may.
    tab.scroll_by(css(".legend"), 0.0, 5000.0)
    expect tab.bounding_box(css(".zoomable-frame")).y < 0.0
    for level in order {
      tab.press(key)
      expect tab.is_focused("Pick a block on the {level} level")
      expect_in_frame(tab, box_of_n9(tab, level))
      expect plan_view(tab).width.is_near(zoomed_width, 0.1)
      expect tab.bounding_box(css(".zoomable-frame")).y.is_near(top_of_view(width), 1.0)
    }
  }

  tab.press("enter")
  expect tab.texts(css(".inspector h3")) == ["Block {levels[0]}-N9"]
}

test "in a window that's lower than the plan, Tab still shows each level's block" {
  tab = open_tab("/")
  tab.resize(844, 390)
  for _ in 0..each(0, 2) { tab.click("Zoom in") }
  tab.focus("Plan of the pit")
  for level in ["420", "410", "400", "390"] {
    tab.press("tab")
    block = box_of_n9(tab, level)
    expect 0.0 <= block.y and block.y + block.height <= 390.0
  }
}

test "a click on a level doesn't pan, even just after a Tab" {
  tab = open_wide("/")
  tab.click("Zoom in")
  tab.press_in("Show all", "tab")

  // The frame shows this corner of the level, which is outside the pit and has no block to pick.
  tab.point_at(level_400, 128.0, 2.0)
  (view_before, scroll_before) = (plan_view(tab), scrolled(tab))
  tab.pointer_down()
  tab.pointer_up()
  wait(1s)
  expect tab.is_focused(level_400) and plan_view(tab) == view_before
  expect scrolled(tab) == scroll_before
  expect not tab.is_visible(css(".focus-tag"))
}

test "on a phone that's held sideways, a block's name brings its block into the window" {
  (width, height) = each((932, 430), (844, 390))
  tab = open_on_phone("/")
  tab.resize(width, height)
  tab.tap("400-E9")
  wait(1s)
  expect_picked_in_window(tab, height)
}

test "the arrow keys don't walk out of a low window" {
  tab = open_tab("/?level=420")
  tab.resize(1024, 600)
  tab.click("420-F10")
  for _ in 0..6 {
    tab.press("down")
    expect_picked_in_window(tab, 600)
  }

  expect tab.texts(css(".inspector h3")) == ["Block 420-F16"]
}

// A width of 1100 with every filter on gives the masthead two rows, and it stays in the window.
const low_windows: List<(Int, Int)> = [
  (360, 340), (740, 340), (1080, 340), (1100, 340), (1440, 450),
]

test "in any low window, each name and each arrow key leaves the outlined block in sight" {
  set_time_limit(120s)
  (width, height) = low_windows[each(0..5)]
  (query, zooms) = each(("", 0), ("level=400&shift=evening&excavator=badger", 0), ("level=400", 3))
  tab = open_tab("/?{query}")
  tab.resize(width, height)
  for _ in 0..zooms { tab.click("Zoom in") }
  for row in 1..=3 {
    tab.press_in(css(".pieces tbody tr:nth-child({row}) .link"), "enter")
    expect_picked_in_window(tab, height)
  }

  // This goes to the pit's southern edge, and then to its northern one.
  tab.press_in(level_400, "enter")
  for key in List.filled(7, "down") + List.filled(14, "up") {
    tab.press(key)
    expect_picked_in_window(tab, height)
  }

  // At the edge there's no next block, but the key still finds this one.
  tab.scroll_by(css(".picked"), 0.0, 5000.0)
  tab.press("up")
  expect_picked_in_window(tab, height)
}

test "in any low window, Tab to a level shows the block that it outlines" {
  set_time_limit(120s)
  (width, height) = low_windows[each(0..5)]
  tab = open_tab("/?level=400")
  tab.resize(width, height)
  for _ in 0..each(0, 3) { tab.click("Zoom in") }
  for (start, key) in [("Plan of the pit", "tab"), ("Zoom out", "shift+tab")] {
    tab.focus(start)
    while not tab.is_focused(level_400) { tab.press(key) }
    expect_in_window(tab, css(".entry"), height)
  }
}

test "the close-up's heading stays in a low window, beside a block at the foot of the plan" {
  (width, height) = each((932, 430), (1440, 450))
  tab = open_tab("/")
  tab.resize(width, height)
  tab.press_in(level_400, "enter")
  for _ in 0..6 { tab.press("down") }
  expect_picked_in_window(tab, height)
  expect_in_window(tab, css(".inspector header"), height)
}

test "choosing the picked block's level doesn't scroll back to it" {
  tab = open_on_phone("/")
  tab.resize(844, 390)
  tab.tap("400-E9")
  tab.tap("400 level")
  wait(1s)
  expect tab.count(css(".inspector")) == 1
  expect_in_window(tab, "400 level", 390)
}
