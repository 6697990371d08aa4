import test_tabs { css, open_tab, wait }
import ../testing/model { dug_entries, entries, tonnes_text }
import ../testing/reading { covers, expect_summary }

with test_tabs

test "on an earlier day, only the rock that had been dug by then is counted" {
  tab = open_tab("/")
  tab.type("Survey day", "6")
  expect tab.texts(css(".day")) == ["End of day 6"]
  expect_summary(tab, dug_entries(day: 6), 80)
  undug = entries().filter(it => it.day > 6)
  expect tab.has_text(css(".in-ground"), "{tonnes_text(undug)} is still")
  expect covers(tab, ".bench-second .rock.fate-not_dug", undug.filter(it => it.level == 410))
}

test "before any digging nothing is lost, even at the lowest cut-off" {
  tab = open_tab("/")
  tab.type("Survey day", "0")
  tab.type("Cut-off", "40")
  expect tab.is_visible("Before digging")
    and tab.is_visible("None of this rock has reached the mill.")
  expect tab.texts(css(".mistake b")) == ["$0", "0 t", "0 t", "0 t", "$0", "0 t", "0 t", "0 t"]
  expect tab.texts(css(".bridge .grade")) == List.filled(9, Text("–"))
  expect tab.is_visible("At this cut-off, none of this rock went to the wrong place.")
  expect tab.has_text(css(".in-ground"), "{tonnes_text(entries())} is still")
}

test "a replay starts from the beginning, pauses, goes on, and stops at the last survey" {
  tab = open_tab("/")
  tab.click("Replay")
  expect tab.value("Survey day") == "0"
  wait(1600ms)
  tab.click("Pause")
  wait(5s)
  expect tab.value("Survey day") == "3"
  tab.click("Play")
  wait(600ms)
  expect tab.value("Survey day") == "4"
  wait(20s)
  expect tab.value("Survey day") == "15" and tab.is_visible("Replay")
}

test "choosing a day stops a replay" {
  tab = open_tab("/")
  tab.click("Replay")
  tab.type("Survey day", "9")
  wait(2s)
  expect tab.value("Survey day") == "9" and tab.is_visible("Play")
}
