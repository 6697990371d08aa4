// The list of pieces that went to the wrong place, for the table and for a spreadsheet.
import csv
import fields
import ./block { Block }
import ./filter { Filter }
import ./parcel { Excavator, Fate, Level, Shift, mistakes }
import ./rock { Grade, Tonnes }

pub type Grams = Decimal(2)

pub data Misplaced {
  block: Text,
  fate: Fate,
  tonnes: Tonnes,
  grade: Grams,
  gold: Grams,
  day: Int,
  shift: Shift,
  excavator: Excavator,
}

pub Misplaced is fields.Fields

// A block has at most one piece of each fate.
pub fn Misplaced.id(self) -> Text { "{@block} {@fate.name}" }

pub fn misplaced_pieces(
  blocks: [Block],
  filter: Filter,
  day: Int,
  cutoff: Grade,
) -> List<Misplaced> {
  var found = List<Misplaced>()
  for block in blocks {
    dig = block.dig_by(day) else continue
    if not filter.admits_block(block, day) { continue }
    for parcel in block.parcels(day) {
      fate = parcel.fate(cutoff)
      if not mistakes.has(fate) { continue }
      found.push(Misplaced {
        block: block.place.name(),
        fate,
        tonnes: parcel.tonnes,
        grade: Grams.units(parcel.grade),
        gold: Grams.units(parcel.rock().gold),
        day: dig.day,
        shift: dig.shift,
        excavator: dig.excavator,
      })
    }
  }

  found
}

pub const headings: List<Text> = [
  "Block", "What happened", "Tonnes", "Grade (g/t)", "Gold (g)", "Day", "Shift", "Excavator",
]

pub fn spreadsheet(pieces: [Misplaced]) -> Text {
  var out = csv.Writer.for_people(',')
  out.write_row(headings)
  for piece in pieces {
    cells: List<Text> = [
      piece.block,
      piece.fate.label,
      "{piece.tonnes}",
      "{piece.grade}",
      "{piece.gold}",
      "{piece.day}",
      piece.shift.label,
      piece.excavator.label,
    ]

    out.write_row(cells)
  }

  out.take_text()
}
