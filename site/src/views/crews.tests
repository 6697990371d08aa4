import test_tabs { BrowserTab, css, open_tab, wait }
import ../testing/layout { expect_in_window }
import ../testing/model { Terms, dollars_text, dug_entries, earnings, off_line, shortfall }
import ../testing/reading { bill }

with test_tabs

fn crew(name: Str) -> Text { css(".crew", showing: name) }
fn marked(tab: BrowserTab) -> List<Text> { tab.texts(css(".crew.marked .name")) }
fn filters(tab: BrowserTab) -> List<Text> { tab.texts(css(".bar[aria-pressed=true] .name")) }

// Each crew's name, cost, saving and net cost.
fn rows(tab: BrowserTab) -> List<Text> {
  tab.texts(css(".crew > :not(.track)")).chunks(4).map(cells => cells.join(" "))
}

fn nets(tab: BrowserTab) -> List<Int> {
  tab.texts(css(".crew .net")).map(text => {
    text.replace("$", "").replace(",", "").replace("−", "-").to_int()
      else panic("'{text}' isn't money")
  })
}

test "all nine crews are listed, the dearest first, though another strayed most" {
  tab = open_tab("/")
  all = rows(tab)
  expect all.size == 9 and nets(tab).sum() == 699_152 and marked(tab) == []
  expect [all[0], all[1], all[8]] == [
    "Mole on night shift $243,726 $33,091 $210,635",
    "Wombat on night shift $263,165 $59,896 $203,269",
    "Badger on night shift $21,685 $27,652 −$5,967",
  ]
  expect tab.name_of(crew("Mole on night shift"))
    == "Mole on night shift: mistakes cost $243,726, luck saved $33,091, net cost $210,635"
  expect tab.has_text(css(".headline p"), "Wombat on night shift strayed most")
}

test "pressing a crew chooses it, and pressing it again lets it go, with the focus in sight" {
  tab = open_tab("/")
  tab.resize(each(360, 1100), 800)
  (before, mole) = (rows(tab), crew("Mole on night shift"))
  tab.press_in(mole, "enter")
  expect rows(tab) == before and marked(tab) == ["Mole on night shift"]
  expect filters(tab) == ["Night shift", "Mole"] and tab.is_visible("1–10 of 32")
  expect bill(tab) == "Mistakes cost $264,841: $21,115 by the plan and $243,726 by digging."
  expect tab.is_focused(mole) and tab.attribute(mole, "aria-pressed") == "true"
  expect_in_window(tab, mole, 800)

  tab.press("space")
  expect rows(tab) == before and marked(tab) == [] and filters(tab) == [] and tab.is_focused(mole)
  expect_in_window(tab, mole, 800)
}

test "one filter marks three crews, and pressing one of them chooses it and keeps the level" {
  tab = open_tab("/?level=410")
  before = rows(tab)
  tab.click("Night shift")
  expect marked(tab).sorted()
    == ["Badger on night shift", "Mole on night shift", "Wombat on night shift"]
  expect rows(tab) == before and tab.count(css(".crew[aria-pressed=true]")) == 0
  expect tab.count(css(".crew[aria-description='Matches the filter']")) == 3

  tab.click(crew("Wombat on night shift"))
  expect filters(tab) == ["410 level", "Night shift", "Wombat"]
  tab.click(crew("Badger on day shift"))
  tab.click("Day shift")
  expect marked(tab).sorted()
    == ["Badger on day shift", "Badger on evening shift", "Badger on night shift"]
  for _ in 0..2 { tab.click(crew("Badger on day shift")) }
  expect filters(tab) == ["410 level"] and rows(tab) == before
}

test "the headline's crew is marked in the list, which can let it go and keep the level" {
  tab = open_tab("/?level=400")
  expect tab.has_text(css(".headline p"), "Wombat on night shift strayed most, with 9.7%")
  expect rows(tab)[0].starts_with("Wombat on evening shift") and nets(tab)[0] == 25_115
  tab.click("Wombat on night shift")
  expect tab.texts(css(".bill b")) == ["$44,738"] and marked(tab) == ["Wombat on night shift"]
  tab.click(crew("Wombat on night shift"))
  expect tab.texts(css(".bill b")) == ["$304,139"] and filters(tab) == ["400 level"]
}

test "the list follows the level, the day, the cut-off and the prices, and ties keep a fixed order" {
  tab = open_tab("/?level=390&day=14&cutoff=95&price=137&recovery=83")
  expect tab.texts(css(".crew .name, .crew .net")).chunks(2).map(cells => cells.join(" ")) == [
    "Mole on night shift $61,421",
    "Wombat on night shift $19,988",
    "Mole on evening shift $8,252",
    "Badger on night shift $2,808",
    "Wombat on evening shift $2,363",
    "Badger on day shift $0",
    "Badger on evening shift $0",
    "Mole on day shift $0",
    "Wombat on day shift −$2,180",
  ]

  tab.type("Survey day", "0")
  expect rows(tab) == ["Badger", "Mole", "Wombat"].flat_map(
    name => ["day", "evening", "night"].map(shift => "{name} on {shift} shift $0 $0 $0")
  )
}

test "each crew's figures match a plain model, as the controls change" {
  tab = open_tab("/")
  for (control, value) in [("Cut-off", "55"), ("Gold price", "47"), ("Recovery", "99")] {
    tab.type(control, value)
  }

  terms = Terms { cutoff: 55, price: 47, recovery: 99 }
  for excavator in ["Badger", "Mole", "Wombat"] {
    for shift in ["day", "evening", "night"] {
      own = dug_entries()
        .filter(it => it.excavator == excavator.lower_ascii() and it.shift == shift)
      cost = shortfall(off_line(own), terms)
      net = earnings(own.filter(it => it.is_planned), terms)
        - earnings(own.filter(it => it.is_milled), terms)
      figures = [cost, cost - net, net].map(dollars_text).join(" ")
      expect rows(tab).has("{excavator} on {shift} shift {figures}")
    }
  }
}

test "every bar runs from zero to its net cost, on one scale" {
  tab = open_tab("/")
  tab.resize(each(360, 1440), 900)
  track = tab.bounding_boxes(css(".crew .track"))[0]
  dollar = track.width / F64(210_635 + 5967)
  bars = tab.bounding_boxes(css(".crew .track i"))
  for i, net in nets(tab) {
    expect bars[i].x.is_near(track.x + dollar * F64(5967 + min(net, 0)), 0.5)
    expect bars[i].width.is_near(dollar * F64(net.abs()), 0.5)
  }
}

test "a crew keeps the focus while a replay puts the list in a new order" {
  set_time_limit(120s)
  name = each("Badger on night shift", "Wombat on night shift")
  tab = open_tab("/")
  tab.click("Replay")
  tab.focus(crew(name))
  for _ in 0..16 {
    wait(500ms)
    expect tab.is_focused(crew(name))
  }
}
