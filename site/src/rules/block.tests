import ./crew { Crew }
import ./geometry { polygon }
import ./strips { Ruling, expect_split_by }

const corner_place = Place { level: :second, column: 0, row: 0 }
const third_day = Dig { day: 3, crew: Crew { excavator: :mole, shift: :night } }

fn rectangle(west: F64, north: F64, east: F64, south: F64) -> Polygon {
  polygon([(west, north), (east, north), (east, south), (west, south)])
}

// The plan takes the block's western 2 m, and the crew took its northern 1.5 m.
fn crossed_block(dig: Dig?) -> Block {
  planned = rectangle(-9.0, -9.0, 2.0, 9.0)
  surveyed = rectangle(-9.0, -9.0, 9.0, 1.5)
  Block(corner_place, 1000, 150, dig, Outlines { planned: [planned], surveyed: [surveyed] })
}

fn tonnes_in(block: Block, planned: Destination, surveyed: Destination) -> List<Tonnes> {
  block.pieces
    .filter(piece => piece.patch.planned == planned and piece.patch.surveyed == surveyed)
    .map(piece => piece.tonnes)
}

test "two lines split a block into four pieces, each weighed by its area" {
  block = crossed_block(third_day)
  expect tonnes_in(block, :mill, :mill) == [120] and tonnes_in(block, :mill, :dump) == [280]
  expect tonnes_in(block, :dump, :mill) == [180] and tonnes_in(block, :dump, :dump) == [420]
}

test "a block that no line crosses stays whole" {
  block = Block(corner_place, 675, 20, third_day, Outlines { planned: [], surveyed: [] })
  expect block.pieces.size == 1 and tonnes_in(block, :dump, :dump) == [675]
}

test "an outline that's smaller than a block takes just its own area" {
  lines = Outlines { planned: [rectangle(1.0, 1.0, 2.0, 3.0)], surveyed: [] }
  expect tonnes_in(Block(corner_place, 1000, 20, third_day, lines), :mill, :dump) == [80]
}

test "rock inside two outlines that overlap goes to the mill once" {
  both: List<Polygon> = [rectangle(0.0, 0.0, 3.0, 5.0), rectangle(2.0, 0.0, 4.0, 5.0)]
  block = Block(corner_place, 1000, 20, third_day, Outlines { planned: both, surveyed: both })
  expect tonnes_in(block, :mill, :mill) == [800] and tonnes_in(block, :dump, :dump) == [200]
}

// Whole metres near the block make many lines that meet its corners, its sides and each other.
type Metres = Int where -2 <= it <= 7
type Corners = [(Metres, Metres); 4]

// The outline is moved to the block at column 3 and row 2.
fn outline_near_block(corners: Corners) -> Polygon {
  polygon(corners.map(((x, y)) => (F64(15 + x), F64(10 + y))))
}

test "any lines split a block as measuring it in strips does" (a: Corners, b: Corners, c: Corners) {
  lines = Outlines {
    planned: [outline_near_block(a)],
    surveyed: [outline_near_block(b), outline_near_block(c)],
  }

  place = Place { level: :first, column: 3, row: 2 }
  expect_split_by(Block(place, 700, 100, third_day, lines), Ruling(lines, 2))
}

test "a sliver under half a tonne is dropped, and moves no weight to the wrong piece" {
  // From the west there's 0.2 t that was only planned for the mill, and then 600 t that went there.
  lines = Outlines {
    planned: [rectangle(-9.0, -9.0, 3.001, 9.0)],
    surveyed: [rectangle(0.001, -9.0, 3.001, 9.0)],
  }

  block = Block(corner_place, 1000, 20, third_day, lines)
  expect block.pieces.size == 2
  expect tonnes_in(block, :mill, :mill) == [600] and tonnes_in(block, :dump, :dump) == [400]
}

test "a block is in the ground until the day that it's dug" {
  expect crossed_block(third_day).parcels(2).all(parcel => not parcel.is_dug())
  expect crossed_block(third_day).parcels(3).all(parcel => parcel.is_dug())
  expect crossed_block(none).parcels(9999).all(parcel => not parcel.is_dug())
}

test "a parcel has its piece's tonnes and destinations, and its block's level, grade and crew" {
  parcel = crossed_block(third_day).parcels(3).first_where(it => it.tonnes == 280)
  expect parcel == Parcel {
    level: :second,
    tonnes: 280,
    grade: 150,
    planned: :mill,
    whereabouts: :hauled(third_day, :dump),
  }
}

test "a point is in the block whose square it's in, or in none if it's off the grid" {
  expect Place.at(:second, Point { x: 54.9, y: 30.0 })?.name() == "410-K7"
  expect Place.at(:first, Point { x: 129.9, y: 79.9 })?.name() == "420-Z16"
  expect Place.at(:first, Point { x: -0.1, y: 3.0 }) is none
  expect Place.at(:first, Point { x: 3.0, y: 80.0 }) is none
  expect Place.at(:first, Point { x: F64.nan(), y: 3.0 }) is none
}
