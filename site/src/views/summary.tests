import test_tabs { css, open_tab }
import ../reading { dug_entries, expect_summary, percent_text }

with test_tabs

test "the summary matches a plain model of the accounts" {
  tab = open_tab("/")
  expect_summary(tab, dug_entries(), 80)
  expect tab.texts(css(".headline h2")) == ["The plan promised 2.00 g/t. The mill got 1.86 g/t."]
  expect tab.has_text(css(".headline p"), "took 0.14 g of gold")
  expect tab.texts(css(".mistake li"))
    == ["13,421 t by the plan", "6,260 t by digging", "13,756 t by the plan", "20,065 t by digging"]
}

test "the headline names the crew that strayed most, and its link shows just their rock" {
  tab = open_tab("/")
  crew = dug_entries().filter(it => it.excavator == "wombat" and it.shift == "night")
  share = percent_text(crew.filter(it => it.is_planned != it.is_milled), crew)
  expect tab.has_text(css(".headline p"), "strayed most, with {share} of its rock")
  tab.click("Wombat on night shift")
  expect_summary(tab, crew, 80)
  expect not tab.has_text(css(".headline p"), "strayed most")
}

test "the crew that's named is the worst of those that are chosen" {
  tab = open_tab("/?excavator=mole")
  expect tab.texts(css(".headline button")) == ["Mole on night shift"]
}

test "each card's bar is divided as its tonnes are" {
  tab = open_tab("/")
  tab.resize(1440, 900)
  widths = tab.bounding_boxes(css(".split-bar i")).map(box => box.width)
  expect (widths[0] / widths[1]).is_near(13_421.0 / 6260.0, 0.01)
  expect (widths[2] / widths[3]).is_near(13_756.0 / 20_065.0, 0.01)
}
