import test_tabs { css, open_tab, wait }
import ./testing/layout { expect_legible }
import ./testing/model { dug_entries }
import ./testing/reading { bill, expect_summary }

with test_tabs

test "the example in README.md runs as shown" {
  tab = open_tab("/")
  expect tab.texts(css(".headline h2")) == ["The plan promised 2.00 g/t. The mill got 1.86 g/t."]
  expect tab.texts(css(".stage-waste_taken > :not(.track)"))
    == ["Waste milled by digging", "+20,065 t", "−0.15 g/t"]
  expect tab.has_text(css(".headline p"), "Wombat on night shift strayed most, with 11.0%")

  tab.click("Wombat on night shift")
  expect tab.texts(css(".headline b")) == ["1.83 g/t", "1.40 g/t"]
  expect bill(tab) == "Mistakes cost $296,565: $33,400 by the plan and $263,165 by digging."

  expect tab.texts(css(".pieces .link"))[0] == "410-T7"
  tab.click("410-T7")
  expect tab.texts(css(".inspector li:has(.fate-waste_by_digging) > *"))
    == ["Waste milled by digging", "551 t", "341.62 g", "Cost $8,926"]

  tab.type("Cut-off", "100")
  expect bill(tab) == "Mistakes cost $493,021: $79,805 by the plan and $413,216 by digging."
}

test "a link to the page shows the same figures" {
  tab = open_tab("/")
  wait(1s)
  expect tab.address() == "/"
  for bar in ["410 level", "Night shift", "Mole"] { tab.click(bar) }
  tab.type("Cut-off", "95")
  tab.type("Survey day", "7")
  wait(1s)
  expect tab.address()
    == "/?level=410&shift=night&excavator=mole&cutoff=95&day=7&price=100&recovery=90"

  tab.reload()
  crew = dug_entries(day: 7).filter(it => it.shift == "night" and it.excavator == "mole")
  expect_summary(tab, crew.filter(it => it.level == 410), 95)
}

test "nonsense in the address is ignored, and the rest is kept" {
  tab = open_tab("/?level=12&shift=night&excavator=%00&cutoff=9999&day=-1")
  expect_summary(tab, dug_entries().filter(it => it.shift == "night"), 80)
}

test "the page fits a phone, a tablet and a laptop, with every filter on" {
  tab = open_tab("/?level=410&shift=evening&excavator=wombat")
  for width in [360, 800, 1100, 1300] {
    tab.resize(width, 800)
    expect not tab.overflows_horizontally(css("html"))
    expect not tab.overflows_horizontally(css(".charts"))
      and not tab.overflows_horizontally(css(".plan"))
  }
}

test "the largest sums fit a phone, and no figure is cut off or overlaps another" {
  set_time_limit(120s)
  tab = open_tab("/?price=300&recovery=100")
  tab.resize(360, 800)
  tab.click("Dollars")
  expect tab.texts(css(".bill b, .stage-perfect .amount")) == ["$5,091,387", "$74,287,668"]
  tab.type("Gold price", "3000")
  tab.click("410-J6")

  // The ends of the slider give the largest earnings and the largest costs.
  for cutoff in ["80", "40", "140"] {
    tab.type("Cut-off", cutoff)
    expect not tab.overflows_horizontally(css("html"))
    for figures in [
      ".mistake :is(h3, .cost, .total > *, li), .bill, .field > *, .milling",
      ".bridge :is(.label, .tonnes, .amount, .scale span)",
      ".crews :is(.crew .name, .cost, .saved, .net)",
      ".inspector li > *",
      ".pieces td:nth-child(-n + 3)",
    ] {
      expect_legible(tab, figures)
    }

    for row in 1..=9 {
      expect not tab.overflows_horizontally(css(".bridge li:nth-child({row}) .amount"))
    }
  }
}

test "no run of random steps makes the page panic" {
  set_time_limit(120s)
  open_tab("/").run_random_steps(40)
}
