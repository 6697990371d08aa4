import test_tabs { css, open_tab, role }

with test_tabs

test "the guide shows each fate in its place between the lines, and closes" {
  tab = open_tab("/")
  tab.click("How to read this")
  expect tab.texts(css(".fates .cell")) == [
    "Ore lost by digging", "Ore milled", "Ore milled by luck", "Ore lost by the plan",
    "Waste dumped by luck", "Waste milled by the plan", "Waste milled by digging", "Waste dumped",
  ]
  tab.click("Back to the mine")
  expect tab.count(role(:dialog)) == 0
}
