import test_tabs { css, open_tab }
import ../reading { Entry, dug_entries, grade_text, mean_grade, weight }

with test_tabs

// The entries in the mill's feed after each of the nine rows.
fn feeds(dug: [Entry], cutoff: Int) -> List<List<Entry>> {
  ore = dug.filter(it => it.grade >= cutoff)
  planned = dug.filter(it => it.is_planned)
  milled = dug.filter(it => it.is_milled)
  kept = planned.filter(it => it.grade < cutoff or it.is_milled)
  diluted = kept + milled.filter(it => it.grade < cutoff and not it.is_planned)
  rescued = diluted + ore.filter(it => it.is_milled and not it.is_planned)
  [ore, ore.filter(it => it.is_planned), planned, planned, kept, diluted, rescued, milled, milled]
}

fn signed(text: Str) -> Text {
  if text == "0.00 g/t" { return text }
  if text.starts_with("-") { text.replace("-", "−") } else { "+{text}" }
}

test "each row gives the change in the feed's tonnes and in its weighted grade" {
  tab = open_tab("/")
  tab.click("Mole")
  tab.type("Cut-off", "90")
  all = feeds(dug_entries().filter(it => it.excavator == "mole"), 90)
  (tonnes, grades) = (tab.texts(css(".bridge .tonnes")), tab.texts(css(".bridge .grade")))
  expect tab.texts(css(".bridge .label")) == [
    "All the ore, and nothing else",
    "Ore outside the planned line",
    "Waste inside the planned line",
    "What the plan promised",
    "Ore lost by digging",
    "Waste milled by digging",
    "Ore milled by luck",
    "Waste dumped by luck",
    "What the mill got",
  ]

  for row in [0, 3, 8] {
    expect tonnes[row] == "{weight(all[row]).with_commas()} t"
      and grades[row] == grade_text(all[row])
  }

  for row in [1, 2, 4, 5, 6, 7] {
    expect tonnes[row] == signed("{(weight(all[row]) - weight(all[row - 1])).with_commas()} t")
    expect grades[row]
      == signed("{(mean_grade(all[row]) - mean_grade(all[row - 1])).to_fixed(2)} g/t")
  }
}

test "each arrow runs between the grades before and after its row, on the labelled scale" {
  tab = open_tab("/")
  tab.resize(1440, 900)
  expect tab.texts(css(".bridge .scale span")) == ["1.80 g/t", "2.15 g/t"]
  track = tab.bounding_boxes(css(".bridge .track"))[0]
  arrows = tab.bounding_boxes(css(".bridge .track i"))
  xs = feeds(dug_entries(), 80).map(feed => track.x + track.width * (mean_grade(feed) - 1.8) / 0.35)
  for row in 1..9 {
    expect arrows[row].x.is_near(min(xs[row - 1], xs[row]), 2.5)
    expect (arrows[row].x + arrows[row].width).is_near(max(xs[row - 1], xs[row]), 2.5)
  }

  expect tab.count(css(".stage-waste_taken .falls")) == 1
  expect tab.count(css(".stage-waste_avoided .falls")) == 0
}
