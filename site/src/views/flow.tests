import test_tabs { BrowserTab, css, open_tab }
import ../testing/model {
  Entry, dug_entries, entries, gold_text, grade_text, never_dug, tonnes_text, weight, with_fate,
}
import ../testing/reading { number, text_by_keyboard }

with test_tabs

fn expect_end(tab: BrowserTab, name: Str, expected: [Entry]) {
  expect tab.texts(css(".end-{name} text"))[1..] == [tonnes_text(expected), grade_text(expected)]
  height = number(tab.attribute(css(".end-{name} rect"), "height") else "")
  expect height.is_near(230.0 * F64(weight(expected)) / F64(weight(dug_entries())), 0.01)
}

test "ore and waste add up to what was dug, and so do the mill and the dump" {
  tab = open_tab("/")
  tab.type("Cut-off", "60")
  dug = dug_entries()
  expect tab.texts(css(".end .name")) == ["Ore", "Waste", "Mill", "Dump"]
  expect_end(tab, "ore", dug.filter(it => it.grade >= 60))
  expect_end(tab, "waste", dug.filter(it => it.grade < 60))
  expect_end(tab, "mill", dug.filter(it => it.is_milled))
  expect_end(tab, "dump", dug.filter(it => not it.is_milled))
  expect tab.is_visible("{tonnes_text(dug)} dug, with {gold_text(dug)} of gold in it.")
}

test "the flow follows the filters and the day, and is drawn even if nothing was milled" {
  tab = open_tab("/?excavator=mole&level=410&day=5")
  dug = dug_entries(day: 5).filter(it => it.excavator == "mole" and it.level == 410)
  expect tab.texts(css(".end-mill text")) == ["Mill", "0 t", "–"]
  expect tab.texts(css(".end-dump text")) == ["Dump", tonnes_text(dug), grade_text(dug)]
  expect not tab.is_visible("None of this rock has been dug yet.")
  tab.type("Survey day", "4")
  expect tab.is_visible("None of this rock has been dug yet.") and tab.count(css(".end")) == 0
}

test "each ribbon is as thick as its tonnage, and joins the right two ends" {
  tab = open_tab("/")
  dug = dug_entries()
  share = 230.0 / F64(weight(dug))
  below_ore = share * F64(weight(dug.filter(it => it.grade >= 80)))
  below_mill = share * F64(weight(dug.filter(it => it.is_milled)))
  for fate in layers {
    expected = with_fate(dug, 80, fate.name)
    ribbon = css(".ribbon.fate-{fate.name}")
    expect tab.attribute(ribbon, "data-tip") == "{fate.label}: {tonnes_text(expected)}"
    drawn_thickness = number(tab.attribute(ribbon, "stroke-width") else "")
    expect drawn_thickness.is_near(share * F64(weight(expected)), 0.01)

    ys = (tab.attribute(ribbon, "d") else "").split(' ')
      .list()
      .map(it => number(it.cut(',').1 else ""))
    expect (ys[0] < below_ore) == (expected[0].grade >= 80)
    expect (ys[3] < below_mill) == expected[0].is_milled
  }
}

test "rock in the ground is given apart, for the levels that are chosen" {
  tab = open_tab("/")
  undug = tonnes_text(entries().filter(it => it.day == never_dug))
  expect tab.is_visible("{undug} is still in the ground, and none of that counts as lost.")
  tab.click("420 level")
  expect tab.is_visible("Nothing here is still in the ground.")
}

test "the tonnes of ore milled can be read without a mouse" {
  tab = open_tab("/")
  expected = tonnes_text(with_fate(dug_entries(), 80, "ore_milled"))
  expect text_by_keyboard(tab).contains("Ore milled: {expected}")
}

test "dug gold is in grams if there's under a kilogram of it" {
  tab = open_tab("/?shift=day&excavator=mole&day=2")
  expect tab.is_visible("5,299 t dug, with 853.12 g of gold in it.")
}
