import test_tabs { BrowserTab, css, open_tab, wait }
import ./testing/driving { open_wide }
import ./testing/layout { plan_view }

with test_tabs

fn cost(tab: BrowserTab) -> Text { tab.texts(css(".bill b")).join(" ") }

test "a refused price stays in its field through other choices, and a reload has the one in use" {
  tab = open_tab("/")
  tab.type("Gold price", "3100")
  tab.click("Mole")
  tab.type("Cut-off", "95")
  expect tab.value("Gold price") == "3100" and cost(tab) == "$209,550"
  expect tab.texts(css(".refused")) == ["Enter whole dollars, 20 to 300. Using $31."]

  wait(1s)
  tab.reload()
  expect tab.value("Gold price") == "31" and cost(tab) == "$209,550"
  expect tab.count(css(".refused")) == 0
}

test "an address with nonsense in it stays as it was typed" {
  tab = open_tab("/?cutoff=0.95&day=16&price=120")
  expect tab.value("Cut-off") == "80" and tab.value("Survey day") == "15"
  expect cost(tab) == "$1,832,888"
  wait(1s)
  expect tab.address() == "/?cutoff=0.95&day=16&price=120"
}

test "a replay goes on through a new filter, cut-off and price" {
  tab = open_tab("/?day=3")
  tab.click("Play")
  wait(600ms)
  tab.click("Mole")
  tab.type("Cut-off", "95")
  tab.type("Gold price", "120")
  expect tab.is_visible("Pause")
  wait(10s)
  expect tab.is_visible("End of day 15") and cost(tab) == "$811,148"
}

test "the address keeps the day that a replay reached, but not the colouring or the measure" {
  tab = open_tab("/?level=390&day=13")
  for button in ["How rich it is", "Dollars", "Play"] { tab.click(button) }
  wait(2s)
  expect tab.address().contains("&day=15&") and cost(tab) == "$259,022"

  tab.reload()
  expect tab.is_visible("End of day 15") and cost(tab) == "$259,022"
  expect tab.texts(css(".segmented [aria-pressed=true]")) == ["Where it went", "Grade"]
}

test "a new level starts the plan's zoom afresh, and no other choice moves the plan" {
  tab = open_wide("/")
  for _ in 0..2 { tab.click("Zoom in") }
  zoomed = plan_view(tab)
  tab.click("Night shift")
  for (control, value) in [("Cut-off", "95"), ("Survey day", "9"), ("Gold price", "120")] {
    tab.type(control, value)
  }

  wait(1s)
  expect plan_view(tab) == zoomed and zoomed.x < 0.0

  tab.click("410 level")
  expect tab.texts(css(".bench figcaption")) == ["410 level"]
  expect tab.bounding_box(css(".benches")) == tab.bounding_box(css(".zoomable-frame"))
}
