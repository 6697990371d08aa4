import test_tabs { css, open_tab, wait }
import ./reading { dug_entries, expect_summary }

with test_tabs

test "a link to the page shows the same figures" {
  tab = open_tab("/")
  wait(1s)
  expect tab.address() == "/"
  for bar in ["410 level", "Night shift", "Mole"] { tab.click(bar) }
  tab.type("Cut-off", "95")
  tab.type("Survey day", "7")
  wait(1s)
  expect tab.address() == "/?level=410&shift=night&excavator=mole&cutoff=95&day=7"

  tab.reload()
  crew = dug_entries(day: 7).filter(it => it.shift == "night" and it.excavator == "mole")
  expect_summary(tab, crew.filter(it => it.level == 410), 95)
}

test "nonsense in the address is ignored, and the rest is kept" {
  tab = open_tab("/?level=12&shift=night&excavator=%00&cutoff=9999&day=-1")
  expect_summary(tab, dug_entries().filter(it => it.shift == "night"), 80)
}

test "the page fits a phone, a tablet and a laptop, with every filter on" {
  tab = open_tab("/?level=410&shift=evening&excavator=wombat")
  for width in [360, 800, 1100, 1300] {
    tab.resize(width, 800)
    expect not tab.overflows_horizontally(css("html"))
    expect not tab.overflows_horizontally(css(".charts"))
      and not tab.overflows_horizontally(css(".plan"))
  }
}

test "no run of random steps makes the page panic" {
  set_time_limit(120s)
  open_tab("/").run_random_steps(40)
}
