import random
import test_tabs { BrowserTab, css, open_tab, wait }
import ../testing/driving { paste_over }
import ../testing/layout { expect_no_overlap }
import ../testing/model { Terms, dollars_text, dug_entries, shortfall }
import ../testing/reading { bill }

with test_tabs

fn milling(tab: BrowserTab) -> List<Text> { tab.texts(css(".milling b")) }
fn fields(tab: BrowserTab) -> List<Text> { [tab.value("Gold price"), tab.value("Recovery")] }
fn messages(tab: BrowserTab) -> List<Text> { tab.texts(css(".field .refused")) }

test "the cost of milling follows the cut-off and both fields" {
  tab = open_tab("/")
  expect fields(tab) == ["100", "90"] and messages(tab) == []
  expect tab.is_visible("At this cut-off, milling costs $72.00 a tonne.")
  tab.type("Gold price", "137")
  tab.type("Recovery", "83")
  tab.type("Cut-off", "95")
  expect milling(tab) == ["$108.02"]
}

test "a field takes both ends of its range, and for anything else gives the range and changes nothing" {
  set_time_limit(120s)
  (field, least, most, cheapest, dearest, message) = each(
    ("Gold price", 20, 300, "$14.40", "$216.00", "Enter whole dollars, 20 to 300. Using $300."),
    ("Recovery", 50, 100, "$40.00", "$80.00", "Enter whole percent, 50 to 100. Using 100%."),
  )
  tab = open_tab("/")
  tab.type(field, "{least}")
  expect milling(tab) == [cheapest] and messages(tab) == []
  tab.type(field, "{most}")
  expect milling(tab) == [dearest] and messages(tab) == []

  slips: List<Text> = ["{least - 1}", "{most + 1}", "62.5", "", "abc", "-60", "6e1", "9".repeat(30)]
  for slip in slips {
    paste_over(tab, field, slip)
    tab.press("tab")
    expect tab.value(field) == slip and tab.attribute(field, "aria-invalid") == "true"
    expect milling(tab) == [dearest] and messages(tab) == [message]
  }

  tab.type(field, " {least} ")
  expect milling(tab) == [cheapest] and messages(tab) == []
}

test "a price that's too high names the one that it passed on the way, until it's put right" {
  tab = open_tab("/")
  tab.type("Gold price", "3100")
  expect messages(tab) == ["Enter whole dollars, 20 to 300. Using $31."]
  expect milling(tab) == ["$22.32"] and tab.texts(css(".bill b")) == ["$473,507"]
  tab.type("Gold price", "120")
  expect messages(tab) == [] and tab.texts(css(".bill b")) == ["$1,832,888"]
}

test "a recovery with a fraction names the whole one that's in use" {
  tab = open_tab("/")
  tab.type("Recovery", "92.5")
  expect messages(tab) == ["Enter whole percent, 50 to 100. Using 92%."]
  expect tab.texts(css(".bill b")) == ["$1,561,370"]
}

test "a slip names the price that came from the address" {
  tab = open_tab("/?price=120")
  tab.type("Gold price", "abc")
  expect messages(tab) == ["Enter whole dollars, 20 to 300. Using $120."]
}

// The value that a person would take to be in use: the one that a message names, or else the
// field's.
fn said_to_be_in_use(tab: BrowserTab, id: Str) -> Int {
  named = tab.texts(css("#{id}-hint"))[0].cut_text("Using ").1
  said = (named else tab.value(css("#{id}"))).replace("$", "").replace("%", "")
  (said.strip_suffix(".") else said).to_int() else panic("the page says that '{said}' is in use")
}

test "whatever is typed, the dollars are for the price and recovery that the page shows" {
  set_time_limit(120s)
  var rng = random.new(each(1, 2))
  endings: List<Text> = ["", "00", ".5", "g"]
  dug = dug_entries(day: 2)
  tab = open_tab("/?day=2&price=120&recovery=75")
  for _ in 0..30 {
    (field, bound) = if rng.below(2) == 0 { ("Gold price", 400) } else { ("Recovery", 130) }
    tab.type(field, "{rng.below(bound)}{endings[rng.below(endings.size)]}")
    terms = Terms {
      price: said_to_be_in_use(tab, "price"),
      recovery: said_to_be_in_use(tab, "recovery"),
    }

    expect tab.texts(css(".bill b")) == [dollars_text(shortfall(dug, terms))]
  }
}

test "at any width, the longest messages are whole, cover nothing and move nothing" {
  set_time_limit(120s)
  (hinted, refused) = (open_tab("/?price=300&recovery=100"), open_tab("/?price=300&recovery=100"))
  for field in ["Gold price", "Recovery"] { paste_over(refused, field, "abc") }
  expect messages(refused).size == 2
  for width in [360, 390, 480, 580, 610, 640, 700, 800, 1000, 1279, 1280, 1440, 1920] {
    for tab in [hinted, refused] { tab.resize(width, 900) }
    panel = refused.bounding_box(css(".money"))
    expect panel == hinted.bounding_box(css(".money"))
    expect not refused.overflows_horizontally(css("html, .money, .refused"))
    boxes = refused.bounding_boxes(css(".bill, .field > *, .milling"))
    expect boxes.all(box => panel.y <= box.y and box.y + box.height <= panel.y + panel.height)
    expect_no_overlap(boxes)
  }
}

test "one field works while the other holds a slip, and the address keeps both good values" {
  tab = open_tab("/")
  tab.type("Gold price", "120")
  paste_over(tab, "Gold price", "301")
  tab.type("Recovery", "75")
  expect fields(tab) == ["301", "75"] and milling(tab) == ["$72.00"]
  wait(1s)
  expect tab.address().ends_with("&price=120&recovery=75")
  tab.reload()
  expect fields(tab) == ["120", "75"] and messages(tab) == []
}

test "a price or a recovery that's missing or bad in the address gets its usual value" {
  (query, price, recovery) = each(
    ("price=19&recovery=abc", "100", "90"),
    ("price=301&recovery=50", "100", "50"),
    ("price=20&recovery=101", "20", "90"),
    ("price=120.5&recovery=", "100", "90"),
    ("recovery=100", "100", "100"),
  )
  expect fields(open_tab("/?{query}")) == [price, recovery]
}

test "a new price or recovery puts the table back on page 1, and a slip doesn't" {
  field = each("Gold price", "Recovery")
  tab = open_tab("/")
  tab.click("Page 4")
  usual = tab.value(field)
  tab.type(field, "5")
  tab.type(field, usual)
  expect tab.is_visible("31–40 of 389")
  tab.type(field, "60")
  expect tab.is_visible("1–10 of 389")
}

test "the prices change no tonnage, grade, gold or blame anywhere on the page" {
  tab = open_tab("/")
  tab.click("410-J6")
  tab.click(each("Grade", "Gold"))
  rock = css(
    ".headline, .mistake :is(.total, li), .facts, .inspector li > span, .cutoff, .charts, .bridge, .flow-chart, .pieces td:not(:last-child)"
  )
  (before, cost) = (tab.texts(rock), bill(tab))
  tab.type("Gold price", "21")
  tab.type("Recovery", "51")
  expect tab.texts(rock) == before and bill(tab) != cost
}
