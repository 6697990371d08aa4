import test_tabs { css, open_tab }
import ../testing/layout { expect_no_overlap }
import ../testing/model { dug_entries }
import ../testing/reading { expect_summary }

with test_tabs

test "a choice is let go by its bar, by its chip or by clearing them all" {
  tab = open_tab("/")
  for bar in ["420 level", "Day shift", "Wombat", "Wombat"] { tab.click(bar) }
  expect tab.texts(css(".active-filters button")) == ["420 level", "Day shift", "Clear filters"]
  tab.click("Stop filtering by 420 level")
  expect_summary(tab, dug_entries().filter(it => it.shift == "day"), 80)
  tab.click("Clear filters")
  expect_summary(tab, dug_entries(), 80)
  expect tab.count(css(".active-filters button")) == 0 and tab.count(css(".bench")) == 4
}

test "a click at the end of Clear filters clears them, and doesn't open the guide" {
  (width, query) = each(
    (776, "level=410&shift=evening&excavator=wombat"),
    (460, "level=410"),
    (576, "level=410&shift=night"),
  )
  tab = open_tab("/?{query}")
  tab.resize(width, 800)
  expect_no_overlap(tab.bounding_boxes(css(".masthead button")))

  clear = tab.bounding_box("Clear filters")
  tab.point_at("Clear filters", clear.width - 3.0, clear.height / 2.0)
  tab.pointer_down()
  tab.pointer_up()
  expect tab.count(css(".active-filters button")) == 0 and tab.count(css("dialog")) == 0
}

test "at any width from 360 up, with any number of filters, nothing in the masthead overlaps" {
  set_time_limit(120s)
  query = each(
    "day=0",
    "level=410",
    "shift=evening",
    "level=410&shift=night",
    "shift=day&excavator=mole",
    "level=410&shift=evening&excavator=wombat",
  )
  tab = open_tab("/?{query}")

  // A step is narrower than any button.
  for width in 360..=1320 by 20 {
    tab.resize(width, 200)
    boxes = tab.bounding_boxes(css(".masthead :is(h1, p, button, input, .day)"))
    expect boxes.all(box => 0.0 <= box.x and box.x + box.width <= F64(width))
    expect_no_overlap(boxes)
  }
}
