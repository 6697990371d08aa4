import ../rules/block { parcels_of, side }
import ../rules/ledger { tally }
import ../rules/strips { Ruling, expect_split_by }
import ../testing/model { area_of }

test "the last level is part dug, and the others are finished" {
  undug = Mine(page_seed).benches.map(bench => bench.blocks.count(block => block.dig is none))
  expect undug[0] == 0 and undug[1] == 0 and undug[2] == 0 and undug[3] > 50
}

test "no block is dug before the one that's on top of it" {
  blocks = Mine(page_seed).blocks()
  days = Map.of(blocks, block => (block.place, block.dig?.day else 99))
  for block in blocks {
    if block.place.level == :first { continue }
    above = Place { ..block.place, level: Level.all[Int(block.place.level) - 1] }
    expect (days.get(above) else panic("the pit overhangs")) < (block.dig?.day else 99)
  }
}

test "no two blocks share a place or a name, so no ground is counted twice" {
  mine = Mine(page_seed)
  names = Set.of(mine.blocks().map(block => block.place.name()))
  expect names.size == mine.blocks().size
  expect names.size == mine.benches.sum(bench => bench.blocks.size)
}

test "the mill receives poorer rock than was planned" {
  ledger = tally(parcels_of(Mine(page_seed).blocks(), last_day), 80)
  expect (ledger.milled().grade() else 0) + 10 < (ledger.planned_feed().grade() else 0)
}

test "every line is inside the pit" {
  for bench in Mine(page_seed).benches {
    places = Set.of(bench.blocks.map(block => block.place))
    for outline in bench.lines.planned + bench.lines.surveyed {
      expect outline.corners.all(
        corner => Place.at(bench.level, corner) is some(at) and places.has(at)
      )
    }
  }
}

// An outline's area comes from its corners alone, with no blocks involved.
test "the pieces inside the lines add up to the area that the lines enclose" {
  for bench in Mine(page_seed).benches {
    var planned = 0.0, surveyed = 0.0
    for block in bench.blocks {
      for piece in block.pieces {
        area = side * side * F64(piece.tonnes) / F64(block.tonnes)
        if piece.patch.planned == :mill { planned += area }
        if piece.patch.surveyed == :mill { surveyed += area }
      }
    }

    // A tonne is about 0.04 square metres, and each piece is rounded to one.
    expect planned.is_near(area_of(bench.lines.planned), 0.5)
    expect surveyed.is_near(area_of(bench.lines.surveyed), 0.5)
  }
}

test "every block's pieces weigh what lies on their own sides of its level's lines" {
  for bench in Mine(page_seed).benches {
    rulings = List.filled_by(rows, row => Ruling(bench.lines, row))
    for block in bench.blocks {
      expect block.place.level == bench.level
      expect_split_by(block, rulings[block.place.row])
    }
  }
}

// A blend is no poorer than its poorest part, so no grade on the page rounds to 0.00 g/t.
test "every block has some gold" {
  expect Mine(page_seed).blocks().all(block => block.grade > 0)
}
