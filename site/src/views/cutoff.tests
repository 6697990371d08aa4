import test_tabs { BoundingBox, BrowserTab, css, open_tab }
import ../testing/driving { open_wide }
import ../testing/model { dug_entries, off_line, percent_text, tonnes_text, weight, with_fate }
import ../testing/reading { covers, drawn, expect_summary, number }

with test_tabs

test "a new cut-off sorts the same tonnes afresh, in the summary and on the plan" {
  set_time_limit(120s)
  cutoff = each(40, 115, 140)
  tab = open_tab("/")
  tab.type("Cut-off", "{cutoff}")
  dug = dug_entries()
  expect_summary(tab, dug, cutoff)
  for fate in mistakes {
    expected = with_fate(dug.filter(it => it.level == 400), cutoff, fate.name)
    expect covers(tab, ".bench-third .rock.fate-{fate.name}", expected)
  }

  wrong = dug.filter(it => (it.grade >= cutoff) != it.is_milled)
  share = percent_text(off_line(wrong), wrong)
  expect tab.texts(css(".blame"))
    == ["{tonnes_text(wrong)} went to the wrong place, {share} of it by digging."]
}

// Reads a band's height at a cut-off in tonnes, by the chart's own top label.
fn band_tonnes(tab: BrowserTab, fate: Str, cutoff: Int) -> F64 {
  corners = drawn(tab, ".band.fate-{fate}")[0].corners
  ends = corners.filter(corner => corner.x == F64(cutoff - 40) * 4.0)
  top_label = number(tab.texts(css(".tonnage"))[4].replace(",", ""))
  (ends[1].y - ends[0].y) * top_label / 84.0
}

test "each band is as tall as its tonnage, with lost ore above the axis and waste below" {
  tab = open_tab("/")
  tab.click("Mole")
  chosen = dug_entries().filter(it => it.excavator == "mole")
  for fate in mistakes {
    direction = if fate.name.starts_with("lost") { 1.0 } else { -1.0 }
    for cutoff in [40, 73, 140] {
      expected = direction * F64(weight(with_fate(chosen, cutoff, fate.name)))
      expect band_tonnes(tab, fate.name, cutoff).is_near(expected, 5.0)
    }
  }
}

test "on an earlier day, no band counts rock that was dug later" {
  tab = open_tab("/?day=6&level=410")
  chosen = dug_entries(day: 6).filter(it => it.level == 410)
  for fate in mistakes {
    expected = F64(weight(with_fate(chosen, 80, fate.name)))
    expect band_tonnes(tab, fate.name, 80).abs().is_near(expected, 5.0)
  }
}

test "the plan's bands are stacked on the digging's, which start at the axis" {
  tab = open_tab("/")
  for kind in ["lost", "waste"] {
    // A band goes out along its far edge, and comes back along its near one.
    digging = drawn(tab, ".band.fate-{kind}_by_digging")[0].corners
    plan = drawn(tab, ".band.fate-{kind}_by_plan")[0].corners
    expect digging[101..].all(corner => corner.y == 0.0)
    expect plan[101..].reversed() == digging[..101]
  }
}

test "the marker follows the pointer, and stops at the end of the scale" {
  tab = open_wide("/")
  plot = tab.bounding_box(css(".plot"))
  tick_x = tab.bounding_boxes(css(".tick")).map(box => box.x + box.width / 2.0 - plot.x)
  tab.point_at(css(".plot"), tick_x[2], 15.0)
  tab.pointer_down()
  tab.point_at(css(".plot"), tick_x[4], 60.0)
  expect tab.texts(css(".grip")) == ["‹ 1.20 g/t ›"]
    and tab.attribute(css(".marker"), "x1") == "320"
  tab.point_at(css(".plot"), 1.0, 60.0)
  tab.pointer_up()
  expect tab.texts(css(".grip")) == ["‹ 0.40 g/t ›"]
}

test "the arrow keys move the cut-off, and a button goes back to the plan's" {
  tab = open_tab("/")
  expect tab.is_disabled("Use the plan's 0.80")
  tab.press_in("Cut-off", "right")
  expect tab.texts(css(".grip")) == ["‹ 0.81 g/t ›"]
  tab.click("Use the plan's 0.80")
  expect tab.value("Cut-off") == "80"
}

fn expect_captions_clear(tab: BrowserTab) {
  captions = tab.bounding_boxes(css(".caption"))
  expect captions.size == 2
  for part in tab.bounding_boxes(css(".marker, .knob, .grip")) {
    // A line's box leaves out its thickness.
    drawn_part = BoundingBox { ..part, x: part.x - 2.0, width: part.width + 4.0 }
    expect not captions.any(caption => caption.overlaps(drawn_part))
  }
}

test "at 1.10 g/t, the marker crosses neither caption" {
  expect_captions_clear(open_tab("/?level=410&shift=night&excavator=mole&cutoff=110"))
}

test "at every cut-off, on a phone and a laptop, the captions are whole and nothing crosses them" {
  set_time_limit(120s)
  tab = open_tab("/?level=410&shift=night&excavator=mole&cutoff=40")
  tab.resize(each(360, 1440), 900)
  tab.focus("Cut-off")
  expect_captions_clear(tab)
  for _ in 41..=140 {
    tab.press("right")
    expect_captions_clear(tab)
  }

  expect tab.value("Cut-off") == "140"
  plot = tab.bounding_box(css(".plot"))
  labels = tab.bounding_boxes(css(".tick, .tonnage"))
  for caption in tab.bounding_boxes(css(".caption")) {
    expect plot.x <= caption.x and caption.x + caption.width <= plot.x + plot.width
    expect plot.y <= caption.y and caption.y + caption.height <= plot.y + plot.height
    expect not labels.any(label => label.overlaps(caption))
  }
}
