import test_tabs { css, open_tab }
import ../reading { dug_entries, expect_summary }

with test_tabs

test "the summary matches a plain model of the accounts" {
  tab = open_tab("/")
  expect_summary(tab, dug_entries(), 80)
  expect tab.texts(css(".headline h2")) == ["The plan promised 2.00 g/t. The mill got 1.86 g/t."]
  expect tab.has_text(css(".headline p"), "0.14 g/t poorer")
  expect tab.texts(css(".mistake li")) == [
    "13,421 t built into the plan",
    "6,260 t dug off the line",
    "13,756 t built into the plan",
    "20,065 t dug off the line",
  ]
}
