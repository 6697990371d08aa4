import test_tabs { BrowserTab, css, open_tab, wait }
import ../testing/driving { open_on_phone }
import ../testing/layout { expect_in_window, plan_view, scrolled, top_of_view }

with test_tabs

const level_400 = "Pick a block on the 400 level"

// Enter and Space are pressed on Close, which is one Tab into the close-up.
fn close_by(tab: BrowserTab, key: Str) {
  if key != "escape" { tab.press("tab") }
  tab.press(key)
  expect tab.count(css(".inspector")) == 0
}

test "closing the close-up after a walk goes back to the name in the table" {
  tab = open_tab("/")
  tab.press_in("400-E9", "enter")
  tab.press("right")
  close_by(tab, each("escape", "enter"))
  expect tab.is_focused("400-E9")
  expect_in_window(tab, "400-E9", 800)
  tab.press("tab")
  expect tab.is_focused("410-Q7")
}

test "closing the close-up goes back to the level's picture that opened it" {
  tab = open_tab("/")
  tab.press_in(level_400, "enter")
  tab.press("escape")
  expect tab.is_focused(level_400)
}

test "closing the close-up goes to the block's level, once the table has turned from its name" {
  tab = open_tab("/")
  tab.click("400-E9")
  tab.click("Page 2")
  tab.press_in("Close", "enter")
  expect tab.is_focused(level_400)
}

test "any key that closes the close-up goes back to its opener, and moves no more than it must" {
  set_time_limit(120s)
  (width, height) = each((390, 800), (1440, 900))
  zooms = each(0, 3)
  tab = open_tab("/")
  tab.resize(width, height)
  for _ in 0..zooms { tab.click("Zoom in") }

  // The openers take turns, so each close has to forget the one before.
  for key in ["escape", "enter", "space"] {
    for opener in ["400-E9", level_400] {
      tab.press_in(opener, "enter")
      for _ in 0..2 { tab.press("right") }
      expect tab.is_focused(css(".inspector"))
      expect_in_window(tab, css(".inspector"), height)
      (view_before, scroll_before) = (plan_view(tab), scrolled(tab))

      close_by(tab, key)
      wait(1s)
      expect tab.is_focused(opener) and plan_view(tab) == view_before

      // A zoomed level is larger than the frame, so the frame stands for it.
      shown = if opener == level_400 and zooms > 0 { css(".zoomable-frame") } else { Text(opener) }
      expect_in_window(tab, shown, height)
      box = tab.bounding_box(shown)
      outline_room = if opener == level_400 { 0.0 } else { 6.0 }
      expect scrolled(tab) == scroll_before
        or (box.y + box.height + outline_room).is_near(F64(height), 1.0)
        or (box.y - outline_room).is_near(top_of_view(width), 1.0)
    }
  }
}

test "a block that has two rows gets back the one that opened it, or else the one that's left" {
  tab = open_tab("/?level=410&shift=night&excavator=mole&cutoff=110")
  expect tab.count(css(".pieces .link", text: "410-P6")) == 2
  for fate in ["lost_by_plan", "lost_by_digging"] {
    name = css("tr:has(.fate-{fate}) .link", text: "410-P6")
    tab.press_in(name, "enter")
    tab.press("escape")
    expect tab.is_focused(name)
  }

  // At this cut-off the block is waste, so its rows are other pieces.
  tab.press("enter")
  tab.type("Cut-off", "120")
  tab.press_in("Close", "enter")
  expect tab.texts(css(".pieces :focus")) == ["410-P6"]
}

test "whatever takes the name from the table, the focus goes to the block's level, in sight" {
  set_time_limit(120s)
  change = each(0..5)
  tab = open_tab("/")
  tab.press_in("400-E9", "enter")
  match change {
    0 => tab.click("Page 39")
    1 => tab.click(css(".pieces th button", showing: "Tonnes"))
    2 => tab.click("Mole")
    3 => tab.type("Cut-off", "140")
    else => tab.type("Survey day", "0")
  }

  expect tab.count(css(".pieces .link", text: "400-E9")) == 0
  tab.press_in("Close", "escape")
  expect tab.is_focused(level_400)
  expect_in_window(tab, level_400, 800)
}

test "a zoomed plan says which level has the focus, even one that has been panned out of sight" {
  set_time_limit(120s)
  tab = open_tab("/")
  for _ in 0..3 { tab.click("Zoom in") }
  tab.press_in(level_400, "enter")
  expect not tab.is_visible(css(".focus-tag"))
  for _ in 0..30 { tab.press_in("Plan of the pit", "up") }
  view_before = plan_view(tab)
  tab.press_in("Close", "enter")
  expect not tab.bounding_box(level_400).overlaps(tab.bounding_box(css(".zoomable-frame")))
  expect tab.is_focused(level_400) and plan_view(tab) == view_before
  expect tab.texts(css(".focus-tag")) == ["400 level"]
  expect_in_window(tab, css(".focus-tag"), 800)
}

test "a name that's above the window comes back below the masthead, even where that has two rows" {
  set_time_limit(120s)
  tab = open_tab("/?level=400&shift=evening&excavator=badger")
  tab.resize(each(1100, 1440), 400)
  tab.type("Rows per page", "100")
  tab.press_in("400-E9", "enter")
  tab.scroll_by(css(".inspector"), 0.0, 5000.0)
  wait(1s)
  expect tab.bounding_box("400-E9").y < 0.0
  tab.press("escape")
  expect tab.is_focused("400-E9")
  expect_in_window(tab, "400-E9", 400)
}

test "closing the close-up by mouse or finger doesn't scroll the page" {
  is_finger = each(false, true)
  tab = if is_finger { open_on_phone("/") } else { open_tab("/") }
  for opener in ["400-E9", level_400] {
    tab.press_in(opener, "enter")
    before = scrolled(tab)
    if is_finger { tab.tap("Close") } else { tab.click("Close") }
    wait(1s)
    expect tab.count(css(".inspector")) == 0 and scrolled(tab) == before
  }
}

test "a bar or an Escape that closes the close-up from outside it leaves the focus there, in sight" {
  set_time_limit(120s)
  tab = open_tab("/")
  tab.resize(each(390, 1440), 800)
  tab.press_in("400-E9", "enter")
  tab.press_in("420 level", each("enter", "escape"))
  wait(1s)
  expect tab.count(css(".inspector")) == 0 and tab.is_focused("420 level")
  expect_in_window(tab, "420 level", 800)
}
