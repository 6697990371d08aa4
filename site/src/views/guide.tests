import test_tabs { css, open_tab, role }
import ../rules/prices { usual_prices }
import ../rules/samples { hauled }
import ../units { dollars }

with test_tabs

test "the guide shows each fate in its place between the lines, and closes" {
  tab = open_tab("/")
  tab.click("How to read this")
  expect tab.texts(css(".fates .cell")) == [
    "Ore lost by digging", "Ore milled", "Ore milled by luck", "Ore lost by the plan",
    "Waste dumped by luck", "Waste milled by the plan", "Waste milled by digging", "Waste dumped",
  ]
  tab.click("Back to the mine")
  expect tab.count(role(:dialog)) == 0
}

test "the guide explains the stake, and its example keeps to the rule" {
  tab = open_tab("/")
  tab.click("How to read this")
  expect tab.has_text(role(:dialog), "stake is what milling it would gain or lose")
  stake = dollars(usual_prices.stake(hauled(100, 130, :mill, :dump), 80))
  expect tab.has_text(
    role(:dialog),
    "100 t that are 0.50 g/t from the cut-off have a stake of {stake}.",
  )
}

test "the guide says where rock that hasn't been dug is counted" {
  tab = open_tab("/")
  tab.click("How to read this")
  expect tab.has_text(role(:dialog), "Rock that hasn't been dug is never lost")
  expect tab.has_text(role(:dialog), "A level's ore does include it")
}
