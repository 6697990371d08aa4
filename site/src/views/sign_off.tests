import test_tabs { BrowserTab, css, open_tab, wait }
import ../testing/layout { expect_legible }
import ../testing/model { Entry, entries, percent_text, tonnes_text, weight, with_fate }

with test_tabs

// Each row as a screen reader would read it.
fn rows(tab: BrowserTab) -> List<Text> {
  tab.texts(css(".sign-off ol p")).chunks(2).map(lines => lines.join(" "))
}

fn dug_out(level: Int, held: Str, milled: Str, share: Str, lost: Str) -> Text {
  "{level} level {held} t of ore {share}% reached the mill {milled} t at the mill {lost} t lost"
}

fn ore_on(all: [Entry], level: Int, cutoff: Int) -> List<Entry> {
  all.filter(it => it.level == level and it.grade >= cutoff)
}

fn modelled_rows(all: [Entry], day: Int, cutoff: Int) -> List<Text> {
  [420, 410, 400, 390].map(level => {
    ore = ore_on(all, level, cutoff)
    milled = ore.filter(it => it.day <= day and it.is_milled)
    lost = ore.filter(it => it.day <= day and not it.is_milled)
    undug = ore.filter(it => it.day > day)
    whole = "{level} level {tonnes_text(ore)} of ore {percent_text(milled, ore)} reached the mill"
    rest = if undug.is_empty() { "" } else { " {tonnes_text(undug)} not dug yet" }
    "{whole} {tonnes_text(milled)} at the mill {tonnes_text(lost)} lost{rest}"
  })
}

test "a chosen level has the only row" {
  (address, row) = each(
    ("/?level=420", dug_out(420, "58,181", "51,820", "89.1", "6,361")),
    ("/?level=420&day=6", dug_out(420, "58,181", "51,820", "89.1", "6,361")),
    ("/?level=410", dug_out(410, "56,626", "50,253", "88.7", "6,373")),
    ("/?level=400", dug_out(400, "52,957", "49,422", "93.3", "3,535")),
    ("/?level=400&cutoff=95", dug_out(400, "48,178", "45,911", "95.3", "2,267")),
  )
  expect rows(open_tab(address)) == [row]
}

test "a row follows the cut-off" {
  tab = open_tab("/?level=410&cutoff=40")
  expect rows(tab) == [dug_out(410, "78,752", "56,954", "72.3", "21,798")]
  tab.type("Cut-off", "140")
  expect rows(tab) == [dug_out(410, "38,820", "37,792", "97.4", "1,028")]
}

test "blocks that are exactly at the cut-off are ore" {
  tab = open_tab("/?level=410&cutoff=88")
  expect rows(tab) == [dug_out(410, "54,585", "49,168", "90.1", "5,417")]
  tab.type("Cut-off", "89")
  expect rows(tab) == [dug_out(410, "53,895", "49,021", "91.0", "4,874")]
}

test "the shift, the excavator and the prices don't change a row, and the panel says so" {
  tab = open_tab("/?level=410&shift=night&excavator=mole&price=300&recovery=50")
  expect rows(tab) == [dug_out(410, "56,626", "50,253", "88.7", "6,373")]
  expect tab.texts(css(".mistake .total b"))[0] == "640 t"
  expect tab.has_text(css(".sign-off"), "the shift and excavator filters don't change")
}

test "ore that's still in the ground is the level's, and isn't lost" {
  tab = open_tab("/?level=390")
  expect rows(tab) == [dug_out(390, "50,242", "31,425", "62.5", "3,412") + " 15,405 t not dug yet"]
  expect tab.texts(css(".mistake .total b"))[0] == "3,412 t"
  tab.type("Survey day", "0")
  expect rows(tab) == [dug_out(390, "50,242", "0", "0.0", "0") + " 50,242 t not dug yet"]
}

test "every level's row matches a plain model on every day, whichever crew is chosen" {
  set_time_limit(120s)
  cutoff = each(40, 88, 140)
  tab = open_tab("/?cutoff={cutoff}&shift=evening&excavator=wombat")
  all = entries()
  for day in 0..=15 {
    tab.type("Survey day", "{day}")
    expect rows(tab) == modelled_rows(all, day, cutoff)
  }
}

test "pressing a level's bar leaves its row, and pressing a row does nothing" {
  tab = open_tab("/")
  all = rows(tab)
  expect all == modelled_rows(entries(), 15, 80)
  expect tab.count(css(".sign-off :is(button, a, [tabindex], [role])")) == 0
  tab.click(css(".sign-off ol li", showing: "400 level"))
  wait(1s)
  expect rows(tab) == all and tab.address() == "/"

  tab.click(css(".bar", showing: "400 level"))
  expect rows(tab) == [all[2]]
  tab.click("Clear filters")
  expect rows(tab) == all
}

test "a bar is its level's ore, split by tonnes, in the plan's colours" {
  tab = open_tab("/?day=6")
  tab.resize(each(360, 1440), 900)
  all = entries()
  for row, level in [420, 410, 400, 390] {
    ore = ore_on(all, level, 80)
    dug = ore.filter(it => it.day <= 6)
    bar = ".sign-off li:nth-child({row + 1}) .ore-bar"
    whole = tab.bounding_box(css(bar))
    var left = whole.x
    for (fate, part) in [
      ("ore_milled", dug.filter(it => it.is_milled)),
      ("lost_by_plan", with_fate(dug, 80, "lost_by_plan")),
      ("lost_by_digging", with_fate(dug, 80, "lost_by_digging")),
      ("not_dug", ore.filter(it => it.day > 6)),
    ] {
      box = tab.bounding_boxes(css("{bar} .fate-{fate}"))[0]
      expect box.x.is_near(left, 0.5)
      expect box.width.is_near(whole.width * F64(weight(part)) / F64(weight(ore)), 0.5)
      left += box.width
    }
  }
}

test "on a phone, no figure is cut off or overlaps another" {
  tab = open_tab(each("/?level=400&cutoff=95", "/?cutoff=40", "/?cutoff=40&day=6"))
  tab.resize(360, 800)
  expect_legible(tab, ".sign-off :is(h2, .whole > *, .ore-bar, .parts > *, .key li)")
  expect not tab.overflows_horizontally(css(".sign-off"))
}

test "the panel is beside the crews or below them, and leaves each crew on one line" {
  tab = open_tab("/")
  for (width, is_beside) in [(800, false), (1100, false), (1250, true), (1440, true)] {
    tab.resize(width, 800)
    (crews, panel) = (tab.bounding_box(css(".crews")), tab.bounding_box(css(".sign-off")))
    expect (panel.y == crews.y) == is_beside and not panel.overlaps(crews)
    expect tab.bounding_boxes(css(".crew")).all(box => box.height < 30.0)
  }
}
