import test_tabs { BrowserTab, css, open_tab }
import ../testing/driving { open_wide, paste_over }
import ../testing/model {
  Entry, Terms, dollars_text, dug_entries, grade_text, off_line, percent_text, shortfall,
  tonnes_text, weight,
}
import ../testing/reading { bill, expect_summary }

with test_tabs

test "the summary matches a plain model of the accounts" {
  tab = open_tab("/")
  expect_summary(tab, dug_entries(), 80)
  expect tab.texts(css(".headline h2")) == ["The plan promised 2.00 g/t. The mill got 1.86 g/t."]
  expect tab.has_text(css(".headline p"), "took 0.14 g of gold")
  expect tab.texts(css(".mistake h3")) == ["Ore sent to the dump", "Waste sent to the mill"]
  expect tab.texts(css(".mistake li"))
    == ["13,421 t by the plan", "6,260 t by digging", "13,756 t by the plan", "20,065 t by digging"]
}

fn headline(tab: BrowserTab) -> List<Text> { tab.texts(css(".headline h2, .headline p")) }

// The two cards' totals, each followed by the plan's part and the digging's.
fn cards(tab: BrowserTab) -> List<Text> { tab.texts(css(".mistake .total, .mistake li b")) }

test "if rock reached the mill when none was planned for it, the headline makes up no promise" {
  dug = dug_entries(day: 2).filter(it => it.excavator == "mole" and it.shift == "day")
  milled = dug.filter(it => it.is_milled)
  expect not dug.any(it => it.is_planned)
  expect weight(milled) == 17 and grade_text(milled) == "0.33 g/t"

  tab = open_tab("/?excavator=mole&shift=day&day=2")
  expect headline(tab) == ["The mill got 0.33 g/t.", "None of this rock was planned for it."]
  expect cards(tab)
    == ["0 t 0.00 g of gold", "0 t", "0 t", "17 t 100.0% of its feed", "0 t", "17 t"]
}

test "if planned rock never reached the mill, the headline gives the promise and names the crew" {
  dug = dug_entries(day: 5).filter(it => it.excavator == "mole" and it.level == 410)
  planned = dug.filter(it => it.is_planned)
  expect not dug.any(it => it.is_milled)
  expect weight(planned) == 95 and grade_text(planned) == "0.72 g/t"

  tab = open_tab("/?excavator=mole&level=410&day=5")
  nothing_came: List<Text> = [
    "The plan promised 0.72 g/t. The mill got nothing.",
    "All the rock that was planned for it went to the dump. "
      + "The excavator Mole on night shift strayed most, with 1.6% of its rock off the line.",
  ]
  expect headline(tab) == nothing_came
  expect cards(tab) == ["0 t 0.00 g of gold", "0 t", "0 t", "0 t", "0 t", "0 t"]
  expect tab.texts(css(".stage-planned .tonnes, .stage-planned .grade")) == ["95 t", "0.72 g/t"]

  // At the lowest cut-off most of that rock is ore, and the digging lost it.
  tab.type("Cut-off", "40")
  expect headline(tab) == nothing_came
  lost_by_plan = tonnes_text(dug.filter(it => it.grade >= 40 and not it.is_planned))
  expect weight(planned.filter(it => it.grade >= 40)) == 92
  expect tab.texts(css(".mistake li b")) == [lost_by_plan, "92 t", "0 t", "0 t"]
}

test "the headline says so if the mill got richer rock than was planned, or the same grade" {
  crew = dug_entries().filter(it => it.excavator == "badger" and it.shift == "night")
  tab = open_tab("/?excavator=badger&shift=night&day=1")
  expect_summary(tab, crew.filter(it => it.day <= 1), 80)
  expect headline(tab) == [
    "The plan promised 0.97 g/t. The mill got 1.08 g/t.",
    "Digging off the line added 0.11 g of gold to its average tonne.",
  ]

  tab.type("Survey day", "3")
  expect_summary(tab, crew.filter(it => it.day <= 3), 80)
  expect headline(tab) == [
    "The plan promised 1.45 g/t. The mill got 1.45 g/t.",
    "The mill got the grade that was planned.",
  ]
}

test "the headline names the crew that strayed most, and its link shows just their rock" {
  tab = open_tab("/")
  crew = dug_entries().filter(it => it.excavator == "wombat" and it.shift == "night")
  share = percent_text(off_line(crew), crew)
  expect tab.has_text(css(".headline p"), "strayed most, with {share} of its rock")
  tab.click("Wombat on night shift")
  expect_summary(tab, crew, 80)
  expect not tab.has_text(css(".headline p"), "strayed most")
}

test "the crew that's named is the worst of those that are chosen" {
  tab = open_tab("/?excavator=mole")
  expect tab.texts(css(".headline button")) == ["Mole on night shift"]
}

test "a crew is judged by the chosen level and day alone, and its link keeps both" {
  tab = open_tab("/?level=410&day=7")
  dug = dug_entries(day: 7).filter(it => it.level == 410)
  crew = dug.filter(it => it.excavator == "wombat" and it.shift == "evening")
  for other in dug {
    rock = dug.filter(it => it.excavator == other.excavator and it.shift == other.shift)
    expect weight(off_line(rock)) * weight(crew) <= weight(off_line(crew)) * weight(rock)
  }

  share = percent_text(off_line(crew), crew)
  expect tab.has_text(css(".headline p"), "strayed most, with {share} of its rock")
  tab.click("Wombat on evening shift")
  expect_summary(tab, crew, 80)
}

test "each card's bar is divided as its tonnes are" {
  tab = open_wide("/")
  widths = tab.bounding_boxes(css(".split-bar i")).map(box => box.width)
  expect (widths[0] / widths[1]).is_near(13_421.0 / 6260.0, 0.01)
  expect (widths[2] / widths[3]).is_near(13_756.0 / 20_065.0, 0.01)
}

// What there is to say of some rock. Where one crew is chosen, there's no other to compare it with.
data Story { is_promised: Bool, is_fed: Bool, has_strayed: Bool, is_one_crew: Bool }

// For each story that any filter has on any day, an address that has it and that address's rock.
fn stories() -> Map<Story, (Text, List<Entry>)> {
  var found = Map<Story, (Text, List<Entry>)>()
  all = dug_entries()
  for level in ["all", "420", "410", "400", "390"] {
    on_level = all.filter(it => level == "all" or level == "{it.level}")
    for shift in ["all", "day", "evening", "night"] {
      for excavator in ["all", "badger", "mole", "wombat"] {
        chosen = on_level
          .filter(it => shift == "all" or shift == it.shift)
          .filter(it => excavator == "all" or excavator == it.excavator)
        for day in 0..=15 {
          story = Story {
            is_promised: chosen.any(it => it.day <= day and it.is_planned),
            is_fed: chosen.any(it => it.day <= day and it.is_milled),
            has_strayed: chosen.any(it => it.day <= day and it.is_off_line()),
            is_one_crew: shift != "all" and excavator != "all",
          }

          if found.has(story) { continue }
          address = "/?level={level}&shift={shift}&excavator={excavator}&day={day}"
          found[story] = (address, chosen.filter(it => it.day <= day))
        }
      }
    }
  }

  found
}

test "whatever is chosen, the headline gives each grade that there is, and names any crew that strayed" {
  set_time_limit(120s)
  tab = open_tab("/")
  for story, (address, dug) in stories() {
    tab.visit(address)
    feeds = [dug.filter(it => it.is_planned), dug.filter(it => it.is_milled)]
    grades = feeds.filter(feed => not feed.is_empty()).map(feed => grade_text(feed))
    expect tab.texts(css(".headline b")) == grades
    expect tab.has_text(css(".headline p"), "strayed most")
      == (story.has_strayed and not story.is_one_crew)
  }
}

test "lost gold is in grams under a kilogram, and in kilograms from there up" {
  (address, card) = each(
    ("/?level=400&excavator=wombat&cutoff=105", "3 t 3.18 g of gold"),
    ("/?level=400&excavator=mole&cutoff=95", "862 t 1.00 kg of gold"),
    ("/", "19,681 t 23.44 kg of gold"),
    ("/?shift=day&excavator=mole&day=2", "0 t 0.00 g of gold"),
  )
  expect cards(open_tab(address))[0] == card
}

fn costs(tab: BrowserTab) -> List<Text> { tab.texts(css(".mistake .cost")) }

test "each card gives its cost, and the summary splits theirs between the plan and the digging" {
  tab = open_tab(each("/", "/?price=19&recovery=abc"))
  expect tab.texts(css(".milling b")) == ["$72.00"]
  expect costs(tab) == ["Cost $692,338", "Cost $835,088"]
  expect bill(tab) == "Mistakes cost $1,527,426: $535,805 by the plan and $991,621 by digging."
}

test "the cost of mistakes follows all that's in the address" {
  (address, sentence) = each(
    (
      "/?level=390&day=14&cutoff=95&price=137&recovery=83",
      "Mistakes cost $167,673: $34,221 by the plan and $133,452 by digging.",
    ),
    ("/?shift=day&excavator=mole&day=2", "Mistakes cost $719: $0 by the plan and $719 by digging."),
    ("/?day=0", "Mistakes cost $0."),
  )
  expect bill(open_tab(address)) == sentence
}

test "the costs follow every control, and match a plain model of what was left unearned" {
  tab = open_tab("/")
  for bar in ["410 level", "Wombat"] { tab.click(bar) }
  for (control, value) in [
    ("Cut-off", "115"), ("Survey day", "8"), ("Gold price", "233"), ("Recovery", "57"),
  ] {
    tab.type(control, value)
  }

  dug = dug_entries(day: 8).filter(it => it.level == 410 and it.excavator == "wombat")
  terms = Terms { cutoff: 115, price: 233, recovery: 57 }
  [dumped, milled, all, on_line, strayed] = [
    dug.filter(it => not it.is_milled),
    dug.filter(it => it.is_milled),
    dug,
    dug.filter(it => not it.is_off_line()),
    off_line(dug),
  ].map(part => dollars_text(shortfall(part, terms))) else panic("there are five parts")
  expect costs(tab) == ["Cost {dumped}", "Cost {milled}"]
  expect bill(tab) == "Mistakes cost {all}: {on_line} by the plan and {strayed} by digging."
  expect_summary(tab, dug, 115)
}

test "a new price changes the dollars alone, and a slip after it changes nothing" {
  tab = open_tab("/")
  tab.type("Gold price", "120")
  expect tab.texts(css(".milling b, .bill b")) == ["$1,832,888", "$86.40"]
  expect cards(tab)[0] == "19,681 t 23.44 kg of gold"
  expect_summary(tab, dug_entries(), 80)
  for slip in ["301", "12.5", ""] {
    paste_over(tab, "Gold price", slip)
    expect tab.is_visible("Enter whole dollars, 20 to 300. Using $120.")
    expect tab.texts(css(".bill b")) == ["$1,832,888"]
  }
}
