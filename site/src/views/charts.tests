import test_tabs { BrowserTab, css, open_tab }
import ../testing/driving { open_wide }
import ../testing/model {
  Entry, dug_entries, mistakes, off_line, percent_text, tonnes_text, weight, with_fate,
}
import ../testing/reading { covers, expect_summary }

with test_tabs

// The entries behind each of the ten bars, while only one shift is chosen, or none.
fn groups(shift: Str?, day: Int = 15) -> List<List<Entry>> {
  dug = dug_entries(day: day)
  chosen = dug.filter(it => (shift else it.shift) == it.shift)
  [420, 410, 400, 390].map(level => chosen.filter(it => it.level == level))
    + ["day", "evening", "night"].map(name => dug.filter(it => it.shift == name))
    + ["badger", "mole", "wombat"].map(name => chosen.filter(it => it.excavator == name))
}

fn expect_figures(tab: BrowserTab, all: [List<Entry>], cutoff: Int) {
  lost = all.map(group => tonnes_text(group.filter(it => it.grade >= cutoff and not it.is_milled)))
  unwanted = all.map(group => tonnes_text(group.filter(it => it.grade < cutoff and it.is_milled)))
  rates = all.map(group => percent_text(off_line(group), group))
  expect tab.texts(css(".bar .lost")) == lost
  expect tab.texts(css(".bar .unwanted")) == unwanted
  expect tab.texts(css(".bar .rate")) == rates
}

test "each bar has its own group's figures, and follows the cut-off and the other charts" {
  tab = open_tab("/")
  expect_figures(tab, groups(none), 80)
  tab.type("Cut-off", "55")
  tab.click("Night shift")
  expect_figures(tab, groups("night"), 55)
}

test "on an earlier day, no bar counts rock that was dug later" {
  tab = open_tab("/?day=14")
  expect_figures(tab, groups(none, day: 14), 80)
  tab.type("Survey day", "0")
  expect tab.texts(css(".bar .lost, .bar .unwanted")) == List.filled(20, Text("0 t"))
  expect tab.texts(css(".bar .rate")) == List.filled(10, Text("–"))
}

test "a bar's description and its segments' tips give its own figures" {
  tab = open_tab("/")
  mole = groups(none)[8]
  lost = tonnes_text(mole.filter(it => it.grade >= 80 and not it.is_milled))
  unwanted = tonnes_text(mole.filter(it => it.grade < 80 and it.is_milled))
  rate = percent_text(off_line(mole), mole)
  expect tab.attribute("Mole", "aria-description")
    == "{lost} of ore lost, {unwanted} of waste milled, {rate} off line"
  expect tab.attribute(css(".bar[aria-label=Mole] .left .fate-lost_by_plan"), "data-tip")
    == "Ore lost by the plan: {tonnes_text(with_fate(mole, 80, "lost_by_plan"))}"
  expect tab.texts(css(".heads .left, .heads .right")) == ["Ore lost", "Waste milled"]
}

test "every segment of every bar is drawn to one scale" {
  tab = open_wide("/")
  all = groups(none)
  wombat_waste = with_fate(all[9], 80, "waste_by_digging")
  scale =
    tab.bounding_boxes(css(".bar .fate-waste_by_digging"))[9].width / F64(weight(wombat_waste))
  expect scale > 0.0
  for fate in mistakes {
    for i, box in tab.bounding_boxes(css(".bar .fate-{fate}")) {
      expect box.width.is_near(scale * F64(weight(with_fate(all[i], 80, fate))), 0.5)
    }
  }
}

test "the charts filter the plan and the summary together" {
  tab = open_tab("/")
  for bar in ["410 level", "Night shift", "Mole"] { tab.click(bar) }
  chosen =
    dug_entries().filter(it => it.level == 410 and it.shift == "night" and it.excavator == "mole")
  expect_summary(tab, chosen, 80)
  expect tab.texts(css(".bench figcaption")) == ["410 level"]
  for fate in mistakes {
    expect covers(tab, ".rock.fate-{fate}", with_fate(chosen, 80, fate))
  }

  expect tab.texts(css(".bar[aria-pressed=true] .name")) == ["410 level", "Night shift", "Mole"]
}
