import csv
import test_tabs { BrowserTab, css, open_tab, wait }
import ../rules/crew { Shift }
import ../rules/parcel { Fate, mistakes }
import ../testing/driving { open_on_phone }
import ../testing/model { Entry, Terms, dug_entries, wrongly_sent }
import ../testing/reading { number }

with test_tabs

fn cells(entry: Entry, cutoff: Int) -> List<Text> {
  fate = Fate.from_name(entry.verdict(cutoff)) else panic("every verdict is a fate")
  grade = F64(entry.grade) / 100.0
  gold = grade * F64(entry.tonnes)
  [
    entry.block,
    fate.label,
    "{entry.tonnes}",
    grade.to_fixed(2),
    gold.to_fixed(2),
    "{entry.day}",
    "Night shift",
    "Mole",
    "{entry.earning(Terms { cutoff, price: 145, recovery: 77 }).abs()}",
  ]
}

test "the table and its download list the chosen rock's misplaced pieces, heaviest first" {
  tab = open_tab("/")
  for bar in ["Night shift", "Mole"] { tab.click(bar) }
  tab.type("Cut-off", "70")
  tab.type("Survey day", "12")
  tab.type("Gold price", "145")
  tab.type("Recovery", "77")
  chosen = dug_entries(day: 12).filter(it => it.shift == "night" and it.excavator == "mole")
  expected = wrongly_sent(chosen, 70).map(entry => cells(entry, 70))
  expect expected.size > 10
  expect tab.texts(css(".pieces tbody td")).map(it => it.replace(",", ""))
    == expected[..10].flat_map(row => row)

  tab.click("Download CSV")
  lines = tab.downloads()[0].text().lines()
  expect lines[0].ends_with(
    "Block,What happened,Tonnes,Grade (g/t),Gold (g),Day,Shift,Excavator,Cost ($)"
  )
  expect lines[1..].map(line => Text(line)) == expected.map(row => row.join(","))
}

test "the whole download adds up to the summary's four figures, and has no rock in the ground" {
  day = each(6, 15)
  tab = open_tab("/?day={day}&cutoff=115")
  tab.click("Download CSV")
  rows = csv.rows(tab.downloads()[0].text(), ',')[1..]
  tonnages = mistakes.map(fate => {
    tonnes = rows.filter(row => row[1] == fate.label).sum(row => whole_number(row[2]))
    "{tonnes.with_commas()} t"
  })

  expect tab.texts(css(".mistake li b")) == tonnages
  expect rows.map(row => row[0]) == wrongly_sent(dug_entries(day: day), 115).map(it => it.block)
  expect rows.map(row => whole_number(row[5])).max() == day
}

test "sorted by cost, the table starts with the dearest mistakes" {
  tab = open_tab("/")
  expect tab.texts(css(".pieces th[aria-sort=descending]")) == ["Tonnes"]
  for _ in 0..2 { tab.click(css(".pieces th button", showing: "Cost ($)")) }
  shown = tab.texts(css(".pieces tbody td"))
  expect [shown[0], shown[2], shown[8]] == ["390-H8", "325", "43,875"]
  expect [shown[9], shown[11], shown[17]] == ["410-J6", "551", "41,160"]
}

test "the download's costs are whole dollars, halves up, and add up to the summary's" {
  tab = open_tab("/")
  tab.click("Download CSV")
  rows = csv.rows(tab.downloads()[0].text(), ',')[1..]
  expect rows.size == 389 and rows.sum(row => whole_number(row[8])) == 1_527_426
  lost = rows
    .filter(row => row[1] == "Ore lost by the plan")
    .map(row => [row[0], row[2], row[8]].join(" "))
  expect lost.has("420-F3 327 33845") and lost.has("420-E13 213 0")
}

test "the download follows all that's in the address" {
  tab = open_tab("/?level=420&excavator=badger&cutoff=100&price=150&recovery=80")
  tab.click("Download CSV")
  file = tab.downloads()[0]
  rows = csv.rows(file.text(), ',')[1..]
  expect file.name == "misplaced-rock.csv"
  expect rows[0].join(",")
    == "420-N5,Waste milled by the plan,570,0.98,558.60,3,Evening shift,Badger,1368"
  expect rows.size == 44 and rows.sum(row => whole_number(row[8])) == 186_566
}

test "the table follows the level that's chosen" {
  tab = open_tab("/?level=390")
  expected = wrongly_sent(dug_entries().filter(it => it.level == 390), 80)
  expect tab.texts(css(".pieces tbody .link")) == expected[..10].map(it => it.block)
}

fn whole_number(cell: Str) -> Int { cell.to_int() else panic("'{cell}' isn't a whole number") }

test "a filter that leaves fewer pages doesn't strand the table on an empty one" {
  tab = open_tab("/")
  for _ in 0..3 { tab.click("Next page") }
  for bar in ["390 level", "Day shift", "Mole"] { tab.click(bar) }
  expect tab.count(css(".pieces tbody .fate")) > 0
}

test "with nothing dug, the table says so and there's nothing to download" {
  tab = open_tab("/")
  tab.type("Survey day", "0")
  expect tab.has_text(css(".pieces"), "None of this rock went to the wrong place.")
  expect tab.is_disabled("Download CSV")
}

// What a column is sorted by: a number, a place in a fixed order, or a block's name.
fn sort_key(column: Int, cell: Str) -> (F64, Text, Int) {
  match column {
    0 => (number(cell[..3]), Text(cell[4..5]), whole_number(cell[5..]))
    1 => (F64(Fate.all.find_where(it => it.label == cell) else -1), "", 0)
    6 => (F64(Shift.all.find_where(it => it.label == cell) else -1), "", 0)
    7 => (0.0, Text(cell), 0)
    else => (number(cell), "", 0)
  }
}

test "each heading sorts both ways, and the pages and the download have every row in that order" {
  set_time_limit(120s)
  column = each(0..9)
  tab = open_tab("/?level=390")
  tab.click("Download CSV")
  unsorted = csv.rows(tab.downloads()[0].text(), ',')

  var orders: List<List<(F64, Text, Int)>> = []
  for press in 1..=2 {
    tab.click(css(".pieces th button", showing: unsorted[0][column]))
    tab.click("Download CSV")
    rows = csv.rows(tab.downloads()[press].text(), ',')[1..]
    expect rows.sorted() == unsorted[1..].sorted()
    orders.push(rows.map(row => sort_key(column, row[column])))

    var shown = tab.texts(css(".pieces tbody td"))
    for _ in 0..(rows.size - 1) / 10 {
      tab.click("Next page")
      shown += tab.texts(css(".pieces tbody td"))
    }

    expect tab.is_disabled("Next page")
    expect shown.map(it => it.replace(",", "")) == rows.flat_map(row => row)
  }

  rising = orders[0].sorted()
  expect orders.has(rising) and orders.has(rising.reversed())
}

fn open_at_page_four() -> BrowserTab {
  tab = open_tab("/")
  tab.click("Page 4")
  expect tab.is_visible("31–40 of 389")
  tab
}

// The first row's block, tonnes and gold.
fn first_row(tab: BrowserTab) -> List<Text> {
  row = tab.texts(css(".pieces tbody td"))
  [row[0], row[2], row[4]]
}

test "a filter that's pressed on page 4 shows its heaviest piece" {
  tab = open_at_page_four()
  tab.click("Mole")
  expect tab.is_visible("1–10 of 126") and first_row(tab) == ["420-F10", "628", "427.04"]
}

test "a filter that's pressed on page 4 keeps the table's sorting" {
  tab = open_tab("/")
  for _ in 0..2 { tab.click(css(".pieces th button", showing: "Gold (g)")) }
  tab.click("Page 4")
  tab.click("Mole")
  expect tab.is_visible("1–10 of 126") and first_row(tab) == ["410-J6", "551", "898.13"]
}

test "a new cut-off or day goes back from page 4 to page 1" {
  (slider, value, rows) =
    each(("Cut-off", "100", "1–10 of 418"), ("Survey day", "10", "1–10 of 280"))
  tab = open_at_page_four()
  tab.type(slider, value)
  expect tab.is_visible(rows)
}

test "picking a block on page 4 stays there" {
  tab = open_at_page_four()
  tab.click("420-F9")
  expect tab.is_visible("31–40 of 389")
}

// Which rows the table shows, without their total.
fn rows_on_show(tab: BrowserTab) -> Text {
  line = tab.screen().lines().first_where(it => it.contains("–") and it.contains(" of "))
  (line else panic("the table doesn't say which rows it shows")).cut(' ').0
}

test "every control that changes the rock goes back to the first rows, and no other does" {
  set_time_limit(120s)
  tab = open_tab("/")
  tab.type("Rows per page", "25")
  tab.click(css(".pieces th button", showing: "Gold (g)"))
  sorted_by = tab.texts(css(".pieces th[aria-sort=ascending]"))
  expect sorted_by.size == 1

  // A step with no key is a click. A change counts even if it undoes the one before.
  for (control, key, is_change) in [
    ("420 level", "", true),
    ("420 level", "", true),
    ("Night shift", "", true),
    ("Stop filtering by Night shift", "", true),
    ("Wombat on night shift", "", true),
    ("Clear filters", "", true),
    (
      "Mole on night shift: mistakes cost $243,726, luck saved $33,091, net cost $210,635",
      "",
      true,
    ),
    ("Night shift", "", true),
    ("Mole", "", true),
    ("Mole", "", true),
    ("Cut-off", "right", true),
    ("Use the plan's 0.80", "", true),
    ("Survey day", "left", true),
    ("Survey day", "right", true),
    ("How rich it is", "", false),
    ("Dollars", "", false),
    ("Zoom in", "", false),
    ("Pick a block on the 400 level", "enter", false),
    ("Close", "enter", false),
    ("Download CSV", "", false),
  ] {
    tab.click("Page 2")
    expect rows_on_show(tab).starts_with("26–")
    if key.is_empty() { tab.click(control) } else { tab.press_in(control, key) }
    wait(1s)
    expect rows_on_show(tab) == if is_change { "1–25" } else { "26–50" }
    expect tab.texts(css(".pieces th[aria-sort=ascending]")) == sorted_by
  }
}

test "each day of a replay goes back to the first rows, and a pause doesn't" {
  tab = open_tab("/?day=10")
  tab.click("Page 4")
  tab.click("Play")
  expect rows_on_show(tab) == "31–40"
  wait(600ms)
  expect rows_on_show(tab) == "1–10"
  tab.click("Page 4")
  tab.click("Pause")
  wait(1s)
  expect rows_on_show(tab) == "31–40"
}

test "a finger that scrolls from a slider keeps the table's rows, and one that sets it doesn't" {
  slider = each("Cut-off", "Survey day")
  tab = open_on_phone("/")
  tab.click("Page 2")
  tab.focus(slider)
  box = tab.bounding_box(slider)
  (x, y) = (box.width * 0.75, box.height / 2.0)
  tab.finger_down(slider, x, y)
  tab.finger_move(slider, x, y - 60.0)
  tab.finger_up()
  wait(1s)
  expect rows_on_show(tab) == "11–20"

  tab.focus(slider)
  tab.finger_down(slider, x, y)
  tab.finger_up()
  expect rows_on_show(tab) == "1–10"
}
