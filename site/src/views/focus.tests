import test_tabs { BrowserTab, css, open_tab }

with test_tabs

// Enter and Space are pressed on Close, which is one Tab into the close-up.
fn close_by(tab: BrowserTab, key: Str) {
  if key != "escape" { tab.press("tab") }
  tab.press(key)
  expect tab.count(css(".inspector")) == 0
}

test "closing the close-up after a walk goes back to the name in the table" {
  tab = open_tab("/")
  tab.press_in("400-E9", "enter")
  tab.press("right")
  close_by(tab, each("escape", "enter"))
  expect tab.is_focused("400-E9")
  name = tab.bounding_box("400-E9")
  expect 0.0 <= name.y and name.y + name.height <= 800.5
  tab.press("tab")
  expect tab.is_focused("410-Q7")
}

test "closing the close-up goes back to the level's picture that opened it" {
  tab = open_tab("/")
  tab.press_in("Pick a block on the 400 level", "enter")
  tab.press("escape")
  expect tab.is_focused("Pick a block on the 400 level")
}

test "closing the close-up goes to the block's level, once the table has turned from its name" {
  tab = open_tab("/")
  tab.click("400-E9")
  tab.click("Page 2")
  tab.press_in("Close", "enter")
  expect tab.is_focused("Pick a block on the 400 level")
}
