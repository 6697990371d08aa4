// Makes up a mine. The same seed always gives the same one.
import random { Rng }
import ../rules/block { Block, Outlines, Place, columns, rows }
import ../rules/parcel { Level }
import ./crews
import ./geology

// The day of the last survey. Nothing is known of any digging after it.
pub const last_day = 15

// Day 0 is before any digging.
pub type Day = Int where 0 <= it <= last_day

// The seed of the mine that the page shows.
pub const page_seed = 7

// A bench is all that's on one level.
pub data Bench { level: Level, lines: Outlines, blocks: List<Block> }

// The dug lines run on through these blocks, though no survey had seen them by this day.
pub fn Bench.undug(self, day: Int) -> List<Block> {
  @blocks.filter(block => block.dig_by(day) is none)
}

pub data Mine { benches: List<Bench> }

pub fn Mine.new(seed: Int) -> Mine {
  Mine { benches: Level.all.map(level => make_bench(seed, level)) }
}

pub fn Mine.blocks(self) -> List<Block> { @benches.flat_map(bench => bench.blocks) }

pub fn Mine.bench(self, level: Level) -> read Bench { @benches[Int(level)] }

// There's no block where the place is outside the pit.
pub fn Mine.block_at(self, place: Place) -> read Block? {
  @bench(place.level).blocks.first_where(block => block.place == place)
}

fn make_bench(seed: Int, level: Level) -> Bench {
  var rng = random.stream(seed, Int(level))
  planned = geology.planned_outlines(level)
  surveyed = planned.map(outline => crews.dug_outline(edit rng, level, outline))
  lines = Outlines { planned, surveyed }

  var blocks = List<Block>()
  for row in 0..rows {
    for column in 0..columns {
      place = Place { level, column, row }
      if geology.is_in_pit(level, place.square().middle()) {
        blocks.push(make_block(edit rng, place, lines))
      }
    }
  }

  Bench { level, lines, blocks }
}

fn make_block(edit rng: Rng, place: Place, lines: Outlines) -> Block {
  // Gold is patchy, which is why no straight line can sort it perfectly.
  patchiness = (0.25 * rng.normal()).exp()
  grade = geology.expected_grade(place.level, place.square().middle()) * patchiness

  // A block is 250 cubic metres, and the mineralised rock is the denser.
  tonnes = 640.0 + 0.25 * grade + 30.0 * rng.float()
  dig = crews.scheduled_dig(place)
  surveyed_dig = if dig.day <= last_day { some(dig) } else { none }
  Block(place, whole(tonnes), whole(grade), surveyed_dig, lines)
}

fn whole(number: F64) -> Int {
  number.round().to_int() else panic("made-up numbers are finite")
}
