// A plain model of the accounts, for the page tests to compare the page with. It starts from the
// same split blocks, and shares none of the code that adds them up or writes their figures.
import ../made_up/mine { Mine, page_seed }
import ../rules/geometry { Polygon }
import ../rules/parcel { Destination }

// One piece of a block, as a row in a spreadsheet would have it.
pub data Entry {
  block: Text,
  level: Int,
  day: Int,
  shift: Text,
  excavator: Text,
  tonnes: Int,
  grade: Int,
  area: F64,
  is_planned: Bool,
  is_milled: Bool,
}

// Rock that has never been dug is given this day.
pub const never_dug = 99

pub fn entries() -> List<Entry> {
  Mine(page_seed).blocks().flat_map(block => block.pieces.map(piece => Entry {
    block: block.place.name(),
    level: block.place.level.elevation,
    day: block.dig?.day else never_dug,
    shift: block.dig?.crew.shift.name else "",
    excavator: block.dig?.crew.excavator.name else "",
    tonnes: piece.tonnes,
    grade: block.grade,
    area: area_of(piece.patch.shards),
    is_planned: piece.patch.planned == Destination.mill,
    is_milled: piece.patch.surveyed == Destination.mill,
  }))
}

pub fn dug_entries(day: Int = 15) -> List<Entry> { entries().filter(entry => entry.day <= day) }

pub fn Entry.is_off_line(self) -> Bool { @is_planned != @is_milled }

// The name of an entry's fate, as the page's classes spell it.
pub fn Entry.verdict(self, cutoff: Int) -> Str {
  verdict(@grade >= cutoff, @is_planned, @is_milled)
}

pub fn verdict(is_ore: Bool, is_planned: Bool, is_milled: Bool) -> Str {
  is_on_line = is_planned == is_milled
  if is_ore {
    if is_milled {
      return if is_on_line { "ore_milled" } else { "ore_rescued" }
    }

    return if is_on_line { "lost_by_plan" } else { "lost_by_digging" }
  }

  if is_milled {
    return if is_on_line { "waste_by_plan" } else { "waste_by_digging" }
  }

  if is_on_line { "waste_dumped" } else { "waste_avoided" }
}

pub const mistakes: List<Text> = [
  "lost_by_plan", "lost_by_digging", "waste_by_plan", "waste_by_digging",
]

pub fn with_fate(all: [Entry], cutoff: Int, fate: Str) -> List<Entry> {
  all.filter(entry => entry.verdict(cutoff) == fate)
}

// Ore that went to the dump and waste that went to the mill, heaviest first.
pub fn wrongly_sent(dug: [Entry], cutoff: Int) -> List<Entry> {
  dug.filter(it => (it.grade >= cutoff) != it.is_milled).sorted_by(it => -it.tonnes)
}

// The entries that didn't go where the plan sent them.
pub fn off_line(dug: [Entry]) -> List<Entry> { dug.filter(entry => entry.is_off_line()) }

pub fn area_of(polygons: [Polygon]) -> F64 {
  var total = 0.0
  for polygon in polygons { total += polygon.area() }
  total
}

pub fn total_area(all: [Entry]) -> F64 {
  var total = 0.0
  for entry in all { total += entry.area }
  total
}

pub fn weight(all: [Entry]) -> Int { all.sum(entry => entry.tonnes) }
pub fn grams(all: [Entry]) -> F64 { F64(all.sum(entry => entry.tonnes * entry.grade)) / 100.0 }
pub fn mean_grade(all: [Entry]) -> F64 { (grams(all) / F64(weight(all))).round_to(2) }

// What the dollars depend on.
pub data Terms { cutoff: Int = 80, price: Int = 100, recovery: Int = 90 }

// What an entry earns if it's milled, which is less than nothing for waste. This is the gold that's
// recovered less the milling, in ten-thousandths of a dollar until it's rounded.
pub fn Entry.earning(self, terms: Terms) -> Int {
  sales = @tonnes * @grade * terms.recovery * terms.price
  milling = @tonnes * terms.cutoff * terms.recovery * terms.price
  exact = (sales - milling).abs()
  whole = exact / 10_000 + (if exact % 10_000 >= 5000 { 1 } else { 0 })
  if sales < milling { -whole } else { whole }
}

pub fn earnings(feed: [Entry], terms: Terms) -> Int { feed.sum(entry => entry.earning(terms)) }

// How much more these entries would have earned, had each gone to the better place for it.
pub fn shortfall(dug: [Entry], terms: Terms) -> Int {
  dug.sum(it => max(it.earning(terms), 0)) - earnings(dug.filter(it => it.is_milled), terms)
}

// The rest says how the page should write each figure.

pub fn tonnes_text(all: [Entry]) -> Text { "{weight(all).with_commas()} t" }
pub fn grade_text(all: [Entry]) -> Text { "{mean_grade(all).to_fixed(2)} g/t" }

pub fn gold_text(all: [Entry]) -> Text {
  amount = grams(all)
  if amount < 1000.0 { "{amount.to_fixed(2)} g" } else { "{(amount / 1000.0).to_fixed(2)} kg" }
}

pub fn percent_text(part: [Entry], whole: [Entry]) -> Text {
  "{(100.0 * F64(weight(part)) / F64(weight(whole))).to_fixed(1)}%"
}

pub fn dollars_text(amount: Int) -> Text { "${amount.with_commas()}".replace("$-", "−$") }
