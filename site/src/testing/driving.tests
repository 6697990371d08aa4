// Opens the page in a window of some size, and works its controls.
import test_tabs { BrowserTab, open_blank_tab, open_tab }

// Replaces a field's text at one stroke. Typing 301 would pass through 30 on the way.
pub fn paste_over(tab: BrowserTab, field: Str, text: Str) {
  tab.type(field, "")
  if not text.is_empty() { tab.paste(field, text) }
}

pub fn open_on_phone(address: Str) -> BrowserTab {
  tab = open_blank_tab()
  tab.add_touch_screen()
  tab.resize(390, 800)
  tab.visit(address)
  tab
}

pub fn open_wide(address: Str) -> BrowserTab {
  tab = open_tab(address)
  tab.resize(1440, 900)
  tab
}
