import test_tabs { BrowserTab, css, open_tab }
import ../testing/driving { open_wide }
import ../testing/model {
  Entry, Terms, dollars_text, dug_entries, earnings, gold_text, grade_text, mean_grade, weight,
}

with test_tabs

// The entries in the mill's feed after each of the nine rows.
fn feeds(dug: [Entry], cutoff: Int) -> List<List<Entry>> {
  ore = dug.filter(it => it.grade >= cutoff)
  planned = dug.filter(it => it.is_planned)
  milled = dug.filter(it => it.is_milled)
  kept = planned.filter(it => it.grade < cutoff or it.is_milled)
  diluted = kept + milled.filter(it => it.grade < cutoff and not it.is_planned)
  rescued = diluted + ore.filter(it => it.is_milled and not it.is_planned)
  [ore, ore.filter(it => it.is_planned), planned, planned, kept, diluted, rescued, milled, milled]
}

fn signed(text: Str) -> Text {
  if text == "0.00 g/t" { return text }
  if text.starts_with("-") { text.replace("-", "−") } else { "+{text}" }
}

test "each row gives the change in the feed's tonnes and in its weighted grade" {
  tab = open_tab("/")
  tab.click("Mole")
  tab.type("Cut-off", "90")
  all = feeds(dug_entries().filter(it => it.excavator == "mole"), 90)
  (tonnes, grades) = (tab.texts(css(".bridge .tonnes")), tab.texts(css(".bridge .grade")))
  expect tab.texts(css(".bridge .label")) == [
    "All the ore, and nothing else",
    "Ore outside the planned line",
    "Waste inside the planned line",
    "What the plan promised",
    "Ore lost by digging",
    "Waste milled by digging",
    "Ore milled by luck",
    "Waste dumped by luck",
    "What the mill got",
  ]

  for row in [0, 3, 8] {
    expect tonnes[row] == "{weight(all[row]).with_commas()} t"
      and grades[row] == grade_text(all[row])
  }

  for row in [1, 2, 4, 5, 6, 7] {
    expect tonnes[row] == signed("{(weight(all[row]) - weight(all[row - 1])).with_commas()} t")
    expect grades[row]
      == signed("{(mean_grade(all[row]) - mean_grade(all[row - 1])).to_fixed(2)} g/t")
  }
}

test "each arrow runs between the grades before and after its row, on the labelled scale" {
  tab = open_wide("/")
  expect tab.texts(css(".bridge .scale span")) == ["1.80 g/t", "2.15 g/t"]
  track = tab.bounding_boxes(css(".bridge .track"))[0]
  arrows = tab.bounding_boxes(css(".bridge .track i"))
  xs = feeds(dug_entries(), 80).map(feed => track.x + track.width * (mean_grade(feed) - 1.8) / 0.35)
  for row in 1..9 {
    expect arrows[row].x.is_near(min(xs[row - 1], xs[row]), 2.5)
    expect (arrows[row].x + arrows[row].width).is_near(max(xs[row - 1], xs[row]), 2.5)
  }

  expect tab.count(css(".stage-waste_taken .falls")) == 1
  expect tab.count(css(".stage-waste_avoided .falls")) == 0
}

fn amounts(tab: BrowserTab) -> List<Text> { tab.texts(css(".bridge .amount")) }

test "the switch opens on Grade, and Gold and Dollars keep the rows and their tonnes" {
  tab = open_tab("/")
  expect tab.texts(css(".bridge [aria-pressed=true]")) == ["Grade"]
  (rows, grades) = (tab.texts(css(".bridge .label, .bridge .tonnes")), amounts(tab))

  tab.press_in("Dollars", "enter")
  expect tab.texts(css(".bridge h2")) == ["What moved the mill's earnings"]
  expect tab.has_text(css(".bridge .note"), "less than nothing") and tab.is_focused("Dollars")
  expect tab.texts(css(".bridge .label, .bridge .tonnes")) == rows
  expect amounts(tab) == [
    "$22,286,321", "−$564,774", "−$263,500", "$21,458,047", "−$357,671", "−$633,950", "+$230,107",
    "+$62,362", "$20,758,895",
  ]

  tab.press_in("Gold", "space")
  expect tab.texts(css(".bridge h2, .bridge [aria-pressed=true]"))
    == ["What moved the mill's gold", "Gold"]
  expect tab.texts(css(".bridge .label, .bridge .tonnes")) == rows
  expect amounts(tab) == [
    "409.71 kg", "−24.16 kg", "+11.27 kg", "396.82 kg", "−8.98 kg", "+9.01 kg", "+9.71 kg",
    "−2.50 kg", "404.05 kg",
  ]

  tab.click("Grade")
  expect tab.texts(css(".bridge h2")) == ["What moved the mill's grade"] and amounts(tab) == grades
}

test "the dollars follow every control, and the gold follows all but the prices" {
  tab = open_tab("/")
  for control in ["Dollars", "Mole"] { tab.click(control) }
  for (control, value) in [
    ("Cut-off", "90"), ("Survey day", "11"), ("Gold price", "61"), ("Recovery", "73"),
  ] {
    tab.type(control, value)
  }

  all = feeds(dug_entries(day: 11).filter(it => it.excavator == "mole"), 90)
  earned = all.map(feed => earnings(feed, Terms { cutoff: 90, price: 61, recovery: 73 }))
  dollars = amounts(tab)
  for row in [1, 2, 4, 5, 6, 7] {
    expect dollars[row].replace("+", "") == dollars_text(earned[row] - earned[row - 1])
  }

  tab.click("Gold")
  gold = amounts(tab)
  for row in [0, 3, 8] {
    expect dollars[row] == dollars_text(earned[row]) and gold[row] == gold_text(all[row])
  }
}

test "a feed that earns less than nothing is drawn below a line at zero" {
  tab = open_tab("/?shift=day&excavator=mole&day=2")
  tab.resize(each(360, 1440), 900)
  tab.click("Dollars")
  expect amounts(tab) == ["$0", "$0", "$0", "$0", "$0", "−$719", "$0", "$0", "−$719"]
  expect tab.texts(css(".bridge .zero, .bridge .scale span")) == ["$0", "−$800", "$100"]

  track = tab.bounding_box(css(".stage-received .track"))
  (loss, zero) = (track.x + track.width * 81.0 / 900.0, track.x + track.width * 800.0 / 900.0)
  shade = tab.bounding_box(css(".stage-received .below-zero"))
  label = tab.bounding_box(css(".zero b"))
  expect (shade.x + shade.width).is_near(zero, 1.5)
    and (label.x + label.width / 2.0).is_near(zero, 1.5)
  expect tab.bounding_box(css(".stage-planned i")).x.is_near(zero, 2.5)
  expect tab.bounding_box(css(".stage-received.in-the-red i")).x.is_near(loss, 2.5)
  fall = tab.bounding_box(css(".stage-waste_taken .falls"))
  expect fall.x.is_near(loss, 2.5) and (fall.x + fall.width).is_near(zero, 2.5)

  tab.click("Gold")
  expect [amounts(tab)[3], amounts(tab)[8]] == ["0.00 g", "5.61 g"]
  expect tab.count(css(".zero, .below-zero, .in-the-red")) == 0
}

test "with nothing dug, every feed has no gold and earns nothing" {
  tab = open_tab("/?day=0")
  for (choice, nothing) in [("Grade", "–"), ("Gold", "0.00 g"), ("Dollars", "$0")] {
    tab.click(choice)
    expect amounts(tab) == List.filled(9, Text(nothing)) and tab.count(css(".scale span")) == 0
  }
}
