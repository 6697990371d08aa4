import test_tabs { BoundingBox, BrowserTab, css, open_tab, wait }
import ../testing/driving { open_on_phone, open_wide }
import ../testing/layout {
  expect_in_frame, expect_in_window, expect_picked_in_sight, expect_picked_in_window, plan_view,
  scrolled, top_of_view,
}
import ../testing/model { dug_entries, wrongly_sent }

with test_tabs

const level_400 = "Pick a block on the 400 level"

test "a block's name finds it on the plan" {
  tab = open_wide("/")
  name = wrongly_sent(dug_entries(), 80)[0].block
  tab.click(name)
  expect tab.texts(css(".inspector h3")) == ["Block {name}"] and tab.is_focused(css(".inspector"))
  expect 0.0 < tab.bounding_box(css(".picked")).y < 900.0
}

test "a block's name finds it even when the plan is zoomed in somewhere else" {
  tab = open_wide("/")
  for _ in 0..2 { tab.click("Zoom in") }
  tab.click("420-F10")
  wait(1s)
  picked = tab.bounding_box(css(".picked"))
  expect picked.overlaps(tab.bounding_box(css(".pit"))) and picked.width > 50.0
  expect not picked.overlaps(tab.bounding_box(css(".inspector")))
}

test "a block's name finds it on a phone's zoomed plan" {
  tab = open_tab("/")
  tab.resize(390, 800)
  for _ in 0..3 { tab.click("Zoom in") }
  tab.click("400-E9")
  wait(1s)
  expect_picked_in_sight(tab)
}

test "a block's name finds it again after the plan has been moved away" {
  tab = open_wide("/")
  for _ in 0..2 { tab.click("Zoom in") }
  tab.click("420-F10")
  for _ in 0..12 { tab.press_in("Plan of the pit", "right") }
  wait(1s)
  expect not tab.bounding_box(css(".picked")).overlaps(tab.bounding_box(css(".pit")))
  tab.click("420-F10")
  wait(1s)
  expect_picked_in_sight(tab)
}

test "on a phone that's held sideways, a block's name brings its block into the window" {
  (width, height) = each((932, 430), (844, 390))
  tab = open_on_phone("/")
  tab.resize(width, height)
  tab.tap("400-E9")
  wait(1s)
  expect_picked_in_window(tab, height)
}

test "the picked block stays in sight on a walk, at any width and zoom, with one level or four" {
  set_time_limit(120s)
  width = each(390, 660, 1100, 1440)
  (level, zooms) = each(("all", 0), ("all", 3), ("400", 0), ("400", 3))
  tab = open_tab("/?level={level}")
  tab.resize(width, 900)
  for _ in 0..zooms { tab.click("Zoom in") }
  tab.press_in(level_400, "enter")

  // This crosses the level's middle, and goes on to its southern and eastern edges.
  for (key, steps) in [("left", 2), ("down", 6), ("up", 3), ("right", 12)] {
    for _ in 0..steps {
      tab.press(key)
      wait(400ms)
      expect_picked_in_sight(tab)
    }
  }
}

test "the arrow keys don't walk out of a low window" {
  tab = open_tab("/?level=420")
  tab.resize(1024, 600)
  tab.click("420-F10")
  for _ in 0..6 {
    tab.press("down")
    expect_picked_in_window(tab, 600)
  }

  expect tab.texts(css(".inspector h3")) == ["Block 420-F16"]
}

// A width of 1100 with every filter on gives the masthead two rows, and it stays in the window.
const low_windows: List<(Int, Int)> = [
  (360, 340), (740, 340), (1080, 340), (1100, 340), (1440, 450),
]

test "in any low window, each name and each arrow key leaves the outlined block in sight" {
  set_time_limit(120s)
  (width, height) = low_windows[each(0..5)]
  (query, zooms) = each(("", 0), ("level=400&shift=evening&excavator=badger", 0), ("level=400", 3))
  tab = open_tab("/?{query}")
  tab.resize(width, height)
  for _ in 0..zooms { tab.click("Zoom in") }
  for row in 1..=3 {
    tab.press_in(css(".pieces tbody tr:nth-child({row}) .link"), "enter")
    expect_picked_in_window(tab, height)
  }

  // This goes to the pit's southern edge, and then to its northern one.
  tab.press_in(level_400, "enter")
  for key in List.filled(7, "down") + List.filled(14, "up") {
    tab.press(key)
    expect_picked_in_window(tab, height)
  }

  // At the edge there's no next block, but the key still finds this one.
  tab.scroll_by(css(".picked"), 0.0, 5000.0)
  tab.press("up")
  expect_picked_in_window(tab, height)
}

test "the close-up's heading stays in a low window, beside a block at the foot of the plan" {
  (width, height) = each((932, 430), (1440, 450))
  tab = open_tab("/")
  tab.resize(width, height)
  tab.press_in(level_400, "enter")
  for _ in 0..6 { tab.press("down") }
  expect_picked_in_window(tab, height)
  expect_in_window(tab, css(".inspector header"), height)
}

test "choosing the picked block's level doesn't scroll back to it" {
  tab = open_on_phone("/")
  tab.resize(844, 390)
  tab.tap("400-E9")
  tab.tap("400 level")
  wait(1s)
  expect tab.count(css(".inspector")) == 1
  expect_in_window(tab, "400 level", 390)
}

// A block's box on the screen, worked out from its level's picture, which is 136 by 86 metres.
fn box_of_n9(tab: BrowserTab, level: Str) -> BoundingBox {
  picture = tab.bounding_box("Pick a block on the {level} level")
  metre = picture.width / 136.0
  BoundingBox {
    x: picture.x + 68.0 * metre,
    y: picture.y + 43.0 * metre,
    width: 5.0 * metre,
    height: 5.0 * metre,
  }
}

test "Tab pans a zoomed plan to each level in turn, and doesn't scroll the page" {
  tab = open_wide("/")
  for _ in 0..3 { tab.click("Zoom in") }
  tab.focus("Plan of the pit")
  zoomed_width = plan_view(tab).width
  for level in ["420", "410", "400", "390"] {
    tab.press("tab")
    expect tab.is_focused("Pick a block on the {level} level")
    expect_in_frame(tab, box_of_n9(tab, level))
    expect plan_view(tab).width.is_near(zoomed_width, 0.1) and scrolled(tab) == 0.0
  }
}

test "Tab either way shows the block that Enter would pick, at any width and zoom, close-up or not" {
  set_time_limit(120s)
  (width, height) = each((390, 800), (1300, 700))
  (only, zooms) = each(("all", 0), ("all", 1), ("all", 3), ("400", 3))
  levels: List<Text> = if only == "all" { ["420", "410", "400", "390"] } else { [only] }
  tab = open_tab("/?level={only}")
  tab.resize(width, height)
  for _ in 0..zooms { tab.click("Zoom in") }
  if zooms > 0 { tab.click("400-E9") }
  zoomed_width = plan_view(tab).width

  for (start, key, order) in [
    ("Plan of the pit", "tab", levels),
    ("Zoom in", "shift+tab", levels.reversed()),
  ] {
    tab.focus(start)

    // The frame starts out of sight, so the first press has to scroll, and no other may.
    tab.scroll_by(css(".legend"), 0.0, 5000.0)
    expect tab.bounding_box(css(".zoomable-frame")).y < 0.0
    for level in order {
      tab.press(key)
      expect tab.is_focused("Pick a block on the {level} level")
      expect_in_frame(tab, box_of_n9(tab, level))
      expect plan_view(tab).width.is_near(zoomed_width, 0.1)
      expect tab.bounding_box(css(".zoomable-frame")).y.is_near(top_of_view(width), 1.0)
    }
  }

  tab.press("enter")
  expect tab.texts(css(".inspector h3")) == ["Block {levels[0]}-N9"]
}

test "in a window that's lower than the plan, Tab still shows each level's block" {
  tab = open_tab("/")
  tab.resize(844, 390)
  for _ in 0..each(0, 2) { tab.click("Zoom in") }
  tab.focus("Plan of the pit")
  for level in ["420", "410", "400", "390"] {
    tab.press("tab")
    block = box_of_n9(tab, level)
    expect 0.0 <= block.y and block.y + block.height <= 390.0
  }
}

test "a click on a level doesn't pan, even just after a Tab" {
  tab = open_wide("/")
  tab.click("Zoom in")
  tab.press_in("Show all", "tab")

  // The frame shows this corner of the level, which is outside the pit and has no block to pick.
  tab.point_at(level_400, 128.0, 2.0)
  (view_before, scroll_before) = (plan_view(tab), scrolled(tab))
  tab.pointer_down()
  tab.pointer_up()
  wait(1s)
  expect tab.is_focused(level_400) and plan_view(tab) == view_before
  expect scrolled(tab) == scroll_before
  expect not tab.is_visible(css(".focus-tag"))
}

test "in any low window, Tab to a level shows the block that it outlines" {
  set_time_limit(120s)
  (width, height) = low_windows[each(0..5)]
  tab = open_tab("/?level=400")
  tab.resize(width, height)
  for _ in 0..each(0, 3) { tab.click("Zoom in") }
  for (start, key) in [("Plan of the pit", "tab"), ("Zoom out", "shift+tab")] {
    tab.focus(start)
    while not tab.is_focused(level_400) { tab.press(key) }
    expect_in_window(tab, css(".entry"), height)
  }
}

test "the close-up keeps clear of a level's entry, and of its own block once Tab has moved on" {
  tab = open_wide("/")
  tab.click("Zoom in")
  tab.click("400-E9")
  tab.focus("Plan of the pit")

  // The 390 level is on the right of the picture, and the picked block is on its left.
  for _ in 0..4 { tab.press("tab") }
  expect tab.is_focused("Pick a block on the 390 level") and tab.count(css(".over.right")) == 0
  tab.press("tab")
  expect tab.count(css(".over.right")) == 1
}

test "the close-up changes sides if choosing its level puts its block under it" {
  tab = open_wide("/")
  tab.click("410-J6")
  expect tab.count(css(".over.right")) == 0
  tab.click("410 level")
  expect tab.count(css(".over.right")) == 1
  expect_picked_in_sight(tab)
}
