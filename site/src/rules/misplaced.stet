// The list of pieces that went to the wrong place, for the table and for a spreadsheet.
import csv
import fields
import ./block { Block, all_parcels, parcels_of }
import ./crew { Crew, Excavator, Shift }
import ./filter { Filter }
import ./parcel { Dig, Fate, Parcel, mistakes }
import ./prices { Prices, Stake }
import ./rock { Grade, Measure, Tonnes }

part proofs/misplaced

pub type Grams = Decimal(2)

pub data Misplaced {
  block: Text,
  fate: Fate,
  tonnes: Tonnes,
  grade: Grams,
  gold: Grams,
  day: Int,
  shift: Shift,
  excavator: Excavator,
  cost: Stake,
}

pub Misplaced is fields.Fields

// A block has at most one piece of each fate.
pub fn Misplaced.id(self) -> Text { "{@block} {@fate.name}" }

pub spec fn Misplaced.amount(self, measure: Measure) -> Int {
  match measure {
    :tonnes => @tonnes
    :gold => @gold.units
  }
}

// The tonnes or the gold in all the rows of one fate.
pub spec fn listed(rows: [Misplaced], fate: Fate, measure: Measure) -> Int {
  rows.sum(row => if row.fate == fate { row.amount(measure) } else { 0 })
}

// Whether the rows have just the tonnes and the gold of each mistake among the chosen parcels.
pub spec fn lists_mistakes(
  rows: [Misplaced],
  parcels: [Parcel],
  filter: Filter,
  cutoff: Grade,
) -> Bool {
  every fate in mistakes {
    every measure: Measure {
      listed(rows, fate, measure) == filter.total(parcels, cutoff, fate, measure)
    }
  }
}

// The stakes of the chosen parcels that went to the wrong place.
pub spec fn charged(parcels: [Parcel], filter: Filter, cutoff: Grade, prices: Prices) -> Int {
  parcels.sum(p => if filter.matches(p.level, p.dig()) and mistakes.has(p.fate(cutoff)) {
    prices.stake(p, cutoff)
  } else {
    0
  })
}

// Whether a row is a piece of this block, and has the block's name, grade and dig.
pub spec fn Misplaced.is_from(self, block: Block) -> Bool {
  @block == block.place.name()
    and @grade.units == block.grade
    and block.dig == some(Dig { day: @day, crew: Crew { excavator: @excavator, shift: @shift } })
    and @gold.units == @tonnes * block.grade
    and block.pieces.any(piece => piece.tonnes == @tonnes)
}

pub fn misplaced_pieces(
  blocks: [Block],
  filter: Filter,
  day: Int,
  cutoff: Grade,
  prices: Prices,
) -> List<Misplaced> {
  // Every row is a mistake in a chosen block that had been dug by that day.
  claim every row in result {
    mistakes.has(row.fate) and row.day <= day and any block in blocks {
      row.is_from(block) and filter.matches(block.place.level, block.dig)
    }
  }

  claim lists_mistakes(result, all_parcels(blocks, day), filter, cutoff)

  // Each row costs its own stake, and no mistake goes unpaid.
  claim every row in result {
    prices.is_stake(row.cost, row.tonnes, row.grade.units, cutoff)
  }

  claim result.sum(row => row.cost) == charged(all_parcels(blocks, day), filter, cutoff, prices)

  var found = List<Misplaced>()
  for at, block in blocks {
    invariant lists_mistakes(found, all_parcels(blocks[..at], day), filter, cutoff)

    found.append(misplaced_in(block, filter, day, cutoff, prices))
  }

  found
}

fn misplaced_in(
  block: Block,
  filter: Filter,
  day: Int,
  cutoff: Grade,
  prices: Prices,
) -> List<Misplaced> {
  claim every row in result {
    mistakes.has(row.fate)
      and row.day <= day
      and row.is_from(block)
      and filter.matches(block.place.level, block.dig)
  }

  spec own = block.pieces.map(piece => block.parcel(piece, day))
  claim lists_mistakes(result, own, filter, cutoff)
  claim every row in result {
    prices.is_stake(row.cost, row.tonnes, row.grade.units, cutoff)
  }

  claim result.sum(row => row.cost) == charged(own, filter, cutoff, prices)

  // The table tells a block's rows apart by their fates.
  claim every later in 0..result.size {
    every earlier in 0..later { result[earlier].fate != result[later].fate }
  }

  dig = block.dig_by(day) else return []
  if not filter.admits_block(block, day) { return [] }
  var found = List<Misplaced>()
  parcels = block.parcels(day)
  for at, parcel in parcels {
    invariant every row in found {
      any i in 0..at { row.fate == parcels[i].fate(cutoff) }
    }

    invariant every later in 0..found.size {
      every earlier in 0..later { found[earlier].fate != found[later].fate }
    }

    fate = parcel.fate(cutoff)
    if not mistakes.has(fate) { continue }
    found.push(Misplaced {
      block: block.place.name(),
      fate,
      tonnes: parcel.tonnes,
      grade: Grams.units(parcel.grade),
      gold: Grams.units(parcel.rock().gold),
      day: dig.day,
      shift: dig.crew.shift,
      excavator: dig.crew.excavator,
      cost: prices.stake(parcel, cutoff),
    })
  }

  found
}

// The table adds up to the summary: under each mistake, and to all the ore lost and waste milled.
pub proof fn table_adds_up(
  blocks: [Block],
  filter: Filter,
  day: Int,
  cutoff: Grade,
  prices: Prices,
  measure: Measure,
) {
  spec rows = misplaced_pieces(blocks, filter, day, cutoff, prices)
  spec ledger = filter.accounts(parcels_of(blocks, day), cutoff)
  claim every fate in mistakes {
    listed(rows, fate, measure) == ledger.of(fate).amount(measure)
  }

  claim if ledger.lost_ore() returns lost and ledger.milled_waste() returns unwanted {
    rows.sum(row => row.amount(measure)) == lost.amount(measure) + unwanted.amount(measure)
  }

  rows_split_by_fate(rows, measure)
}

pub const headings: List<Text> = [
  "Block", "What happened", "Tonnes", "Grade (g/t)", "Gold (g)", "Day", "Shift", "Excavator",
  "Cost ($)",
]

pub fn Misplaced.cells(self) -> List<Text> {
  claim result.size == headings.size

  // Each number reads back exactly, so a spreadsheet's sums are the table's.
  claim result[2].to_int() == some(@tonnes) and result[5].to_int() == some(@day)
  claim Grams.read(result[3]) == some(@grade) and Grams.read(result[4]) == some(@gold)
  claim result[8].to_int() == some(@cost)

  [
    @block,
    @fate.label,
    "{@tonnes}",
    "{@grade}",
    "{@gold}",
    "{@day}",
    @shift.label,
    @excavator.label,
    "{@cost}",
  ]
}

pub fn spreadsheet(pieces: [Misplaced]) -> Text {
  // The file has the headings and then one line for each piece, which reads back as its cells.
  spec table = [headings] + pieces.map(piece => piece.cells())
  claim csv.is_written_table(result, table, ',', true)

  var out = csv.Writer.for_people(',')
  out.write_row(headings)
  proof csv.written_table_grows(out.pending_text(), "", table, 0, out)
  for at, piece in pieces {
    // The text so far is the headings and the pieces before this one.
    invariant csv.is_written_table(out.pending_text(), table[..at + 1], ',', true)

    spec before = out.pending_text()
    out.write_row(piece.cells())
    proof csv.written_table_grows(out.pending_text(), before, table, at + 1, out)
  }

  out.take_text()
}
