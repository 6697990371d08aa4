// The block model, and how a block is split where the planned and the dug lines cross it.
import ./geometry { Point, Polygon }
import ./parcel { Destination, Dig, Level, Parcel }
import ./rock { Grade, Rock, Tonnes, share_out }

// A block is this many metres along each side.
pub const side = 5.0
pub const columns = 26
pub const rows = 16

pub type Column = Int where 0 <= it < columns
pub type Row = Int where 0 <= it < rows
pub data Place { level: Level, column: Column, row: Row }

pub fn Place.at(level: Level, point: Point) -> Place? {
  column = try Column.of(try (point.x / side).floor().to_int())
  row = try Row.of(try (point.y / side).floor().to_int())
  Place { level, column, row }
}

pub fn Place.moved(self, east: Int, south: Int) -> Place? {
  Place { level: @level, column: try Column.of(@column + east), row: try Row.of(@row + south) }
}

pub fn Place.corner(self) -> Point { Point { x: F64(@column), y: F64(@row) } * side }
pub fn Place.square(self) -> Polygon { Polygon.square(@corner(), side) }

pub fn column_letter(column: Column) -> Char { Char(u8('A' + column)) }

// A name such as "410-K7".
pub fn Place.name(self) -> Text { "{@level.elevation}-{column_letter(@column)}{@row + 1}" }

// One level's lines. Rock inside a planned line was meant for the mill, and rock inside a surveyed
// line went there once it was dug. All the rest is for the dump.
pub data Outlines { planned: List<Polygon>, surveyed: List<Polygon> }

// All of a block that's on the same side of both lines.
pub data Patch { planned: Destination, surveyed: Destination, shards: List<Polygon> }

pub data Piece { patch: Patch, tonnes: Tonnes }

// `dig` is none for a block that was still in the ground at the last survey.
pub type Block {
  pub readonly place: Place,
  pub readonly tonnes: Tonnes,
  pub readonly grade: Grade,
  pub readonly dig: Dig?,
  pub readonly pieces: List<Piece>,
}
  claim @pieces.sum(piece => piece.tonnes) == @tonnes

pub fn Block.new(place: Place, tonnes: Tonnes, grade: Grade, dig: Dig?, lines: Outlines) -> Block {
  claim result.place == place and result.dig == dig
  claim result.tonnes == tonnes and result.grade == grade

  patches = patches_of(place, lines)
  shares = share_out(tonnes, patches.map(square_millimetres))
  var pieces = List<Piece>()
  for i, share in shares {
    // A sliver that weighs less than a tonne may have been rounded to nothing.
    if share > 0 { pieces.push(Piece { patch: patches[i], tonnes: share }) }
  }

  Block { place, tonnes, grade, dig, pieces }
}

fn patches_of(place: Place, lines: Outlines) -> List<Patch> {
  var cuts = (lines.planned + lines.surveyed).flat_map(outline => outline.edges())
  cuts.retain(edge => edge.is_near_square(place.corner(), side))

  var grouped = Map<(Destination, Destination), List<Polygon>>()
  for shard in place.square().shatter(cuts) {
    sides = (destination(lines.planned, shard), destination(lines.surveyed, shard))
    grouped.get_or_insert(sides, []).push(shard)
  }

  grouped.map((sides, shards) => Patch { planned: sides.0, surveyed: sides.1, shards })
}

fn destination(outlines: [Polygon], shard: Polygon) -> Destination {
  middle = shard.middle()
  if outlines.any(outline => outline.contains(middle)) { :mill } else { :dump }
}

fn square_millimetres(patch: Patch) -> Size {
  patch.shards.sum(shard => (shard.area() * 1e6).round().to_int() else panic("an area is finite"))
}

pub fn Block.rock(self) -> Rock { Rock.at_grade(@tonnes, @grade) }

// The block's dig, if that had happened by the end of this day.
pub fn Block.dig_by(self, day: Int) -> Dig? {
  dig = try @dig
  if dig.day <= day { dig } else { none }
}

// Where one of the block's pieces was at the end of this day.
pub fn Block.parcel(self, piece: Piece, day: Int) -> Parcel {
  claim result.is_dug() == (@dig is some(dig) and dig.day <= day)
  claim if result.is_dug() { result.sent_to() == some(piece.patch.surveyed) }

  Parcel {
    level: @place.level,
    tonnes: piece.tonnes,
    grade: @grade,
    planned: piece.patch.planned,
    whereabouts: if @dig_by(day) is some(dig) {
      :hauled(dig, piece.patch.surveyed)
    } else {
      :in_ground
    },
  }
}

pub fn Block.parcels(self, day: Int) -> List<Parcel> {
  // Splitting a block neither makes nor loses any rock or any gold.
  claim result.sum(parcel => parcel.tonnes) == @tonnes
  claim result.sum(parcel => parcel.tonnes * parcel.grade) == @tonnes * @grade
  claim every parcel in result { parcel.is_dug() == (@dig is some(dig) and dig.day <= day) }

  parcels = @pieces.map(piece => @parcel(piece, day))
  proof sum_scaled(parcels, @grade, parcel => parcel.tonnes, parcel => parcel.tonnes * parcel.grade)
  parcels
}

pub fn parcels_of(blocks: [Block], day: Int) -> List<Parcel> {
  claim result.sum(parcel => parcel.tonnes) == blocks.sum(block => block.tonnes)
  claim result.sum(parcel => parcel.tonnes * parcel.grade)
    == blocks.sum(block => block.tonnes * block.grade)

  // What's in the ground is just the blocks that hadn't been dug by that day.
  claim result.sum(parcel => if parcel.is_dug() { 0 } else { parcel.tonnes })
    == blocks.sum(block => if block.dig is some(dig) and dig.day <= day { 0 } else { block.tonnes })

  var parcels = List<Parcel>()
  for block in blocks { parcels.append(block.parcels(day)) }
  parcels
}
