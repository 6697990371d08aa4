import random
import test_tabs { BrowserTab, css, open_tab, role, wait }
import ../rules/parcel { Fate }
import ../testing/reading { text_by_keyboard }

with test_tabs

fn tips_on_show(tab: BrowserTab) -> List<Text> { tab.texts(role(:tooltip)) }

fn rest_on(tab: BrowserTab, target: Str, x: F64, y: F64) {
  tab.point_at(target, x, y)
  wait(350ms)
}

test "a tooltip that was opened during a replay has no old figure at the end, and opens again" {
  (target, x, y, lead, tip) = each(
    (".flow-chart svg", 125.0, 200.0, 1100ms, "Waste dumped: 587,164 t"),
    (".bar[aria-label=Wombat] .right", 3.0, 12.0, 4100ms, "Waste milled by digging: 13,685 t"),
  )
  tab = open_tab("/")
  tab.resize(1440, 1500)
  tab.click("Replay")
  wait(lead)
  rest_on(tab, css(target), x, y)
  expect tips_on_show(tab).size == 1
  wait(8s)
  expect tab.is_visible("End of day 15") and tips_on_show(tab).all(it => it == tip)
  rest_on(tab, css("h1"), 5.0, 5.0)
  rest_on(tab, css(target), x, y)
  expect tips_on_show(tab) == [tip]
}

// A key or a press would hide the tooltip, so this changes the choices as a voice control does.
fn change_unseen(tab: BrowserTab, edit rng: random.Rng) {
  match rng.below(4) {
    0 => tab.type("Cut-off", "{40 + rng.below(101)}")
    1 => tab.type("Survey day", "{8 + rng.below(8)}")
    2 => tab.fire_event("Night shift", "click")
    else => {
      tab.fire_event(css(".timeline button"), "click")
      wait(600ms)
    }
  }
}

test "whatever changes under a resting mouse, a tooltip says just what its element does now" {
  set_time_limit(120s)
  (target, x, y) = each(
    (".flow-chart svg", 20.0, 20.0),
    (".flow-chart svg", 125.0, 200.0),
    (".bar[aria-label='420 level'] .right", 1.0, 12.0),
    (".bar[aria-label=Wombat] .right", 1.0, 12.0),
  )
  var rng = random.new(1)
  tab = open_tab("/?day=8")
  tab.resize(1440, 1500)
  var opened = 0
  for _ in 0..12 {
    tab.point_at(css("h1"), 5.0, 5.0)
    rest_on(tab, css(target), x, y)
    opened += tips_on_show(tab).size
    change_unseen(tab, edit rng)

    // The element may have moved from under the mouse, so it's found by what it says.
    expect tips_on_show(tab).all(it => tab.count(css("[data-tip='{it}']")) > 0)
  }

  expect opened >= 8
}

test "a tooltip with no figure stays through a replay, and a press still puts a tooltip away" {
  tab = open_tab("/?day=8")
  tab.resize(1440, 1500)
  tab.click("Play")
  rest_on(tab, css(".heads .rate"), 30.0, 5.0)
  wait(1s)
  expect tips_on_show(tab).size == 1

  // A new day comes while the button is down, and mustn't lose the click.
  rest_on(tab, css(".bar[aria-label=Wombat] .right"), 3.0, 12.0)
  tab.pointer_down()
  wait(600ms)
  tab.pointer_up()
  wait(5s)
  expect tab.attribute("Wombat", "aria-pressed") == "true" and tips_on_show(tab) == []
}

// A bar's segments are left out, since pressing the bar puts their figures in the summary.
test "whatever a tooltip says can also be read without a mouse" {
  tab = open_tab(each("/", "/?excavator=mole&level=410&day=5", "/?day=0"))
  ribbons = Fate.all.filter(it => it != :not_dug).map(it => css(".ribbon.fate-{it.name}"))
  tipped = ribbons + [css(".heads .rate")]
  expect tab.count(css("[data-tip]:not(.bar *)")) == tipped.size
  tips = tipped.filter_map(it => tab.attribute(it, "data-tip"))
  expect tips.size == tipped.size

  text = text_by_keyboard(tab).lower_ascii()
  expect tips.filter(it => not text.contains(it.lower_ascii())) == []
}
