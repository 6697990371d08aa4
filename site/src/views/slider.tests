import test_tabs { css, open_tab, wait }
import ../testing/driving { open_on_phone }
import ../testing/model { dug_entries }
import ../testing/reading { expect_summary }

with test_tabs

test "each slider starts where the address says, even at the end of its range" {
  tab = open_tab("/?cutoff=140&day=0")
  expect tab.value("Cut-off") == "140" and tab.value("Survey day") == "0"
}

test "a finger that scrolls the page changes nothing, whichever control it lands on" {
  set_time_limit(120s)
  tab = open_on_phone("/?cutoff=95&day=12")
  before = tab.screen()
  inputs: List<Text> = ["Survey day", "Cut-off", "Gold price", "Recovery"]
  expect tab.count(css("input")) == inputs.size
  for control in inputs + ["Plan of the pit", "Mole", "420-F10"] {
    tab.focus(control)
    box = tab.bounding_box(control)
    tab.finger_down(control, box.width / 4.0, box.height / 2.0)
    tab.finger_move(control, box.width / 4.0, box.height / 2.0 - 60.0)
    tab.finger_up()
    wait(1s)
    expect tab.bounding_box(control).y < box.y
    expect tab.screen() == before
  }
}

test "a finger still sets a slider by a tap or by a drag along it" {
  (slider, least, most) = each(("Survey day", "0", "15"), ("Cut-off", "40", "140"))
  tab = open_on_phone("/?day=3")
  tab.focus(slider)
  box = tab.bounding_box(slider)
  tab.finger_down(slider, 2.0, box.height / 2.0)
  tab.finger_up()
  expect tab.value(slider) == least
  tab.finger_down(slider, box.width / 2.0, box.height / 2.0)
  tab.finger_move(slider, box.width - 2.0, box.height / 2.0)
  tab.finger_up()
  expect tab.value(slider) == most
}

test "a finger that scrolls the page from the chart leaves the cut-off alone" {
  tab = open_on_phone("/")
  tab.focus("Cut-off")
  tab.finger_down(css(".plot"), 280.0, 120.0)
  tab.finger_move(css(".plot"), 280.0, 10.0)
  tab.finger_up()
  expect tab.value("Cut-off") == "80"
  expect_summary(tab, dug_entries(), 80)
}
