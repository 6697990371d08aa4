// The block model, and how a block is split where the planned and the dug lines cross it.
import ./geometry { Point, Polygon }
import ./parcel { Destination, Dig, Level, Parcel }
import ./rock { Grade, Rock, Tonnes, share_out }

// A block is this many metres along each side.
pub const side = 5.0
pub const columns = 26
pub const rows = 16

pub type Column = Int where 0 <= it < columns
pub type Row = Int where 0 <= it < rows
pub data Place { level: Level, column: Column, row: Row }

pub fn Place.at(level: Level, point: Point) -> Place? {
  column = try Column.of(try (point.x / side).floor().to_int())
  row = try Row.of(try (point.y / side).floor().to_int())
  Place { level, column, row }
}

pub fn Place.moved(self, east: Int, south: Int) -> Place? {
  Place { level: @level, column: try Column.of(@column + east), row: try Row.of(@row + south) }
}

pub fn Place.corner(self) -> Point { Point { x: F64(@column), y: F64(@row) } * side }
pub fn Place.square(self) -> Polygon { Polygon.square(@corner(), side) }

pub fn column_letter(column: Column) -> Char { Char(u8('A' + column)) }

// A name such as "410-K7".
pub fn Place.name(self) -> Text { "{@level.elevation}-{column_letter(@column)}{@row + 1}" }

// One level's lines. Rock inside a planned line was meant for the mill, and rock inside a surveyed
// line went there once it was dug. All the rest is for the dump.
pub data Outlines { planned: List<Polygon>, surveyed: List<Polygon> }

// All of a block that's on the same side of both lines.
pub data Patch { planned: Destination, surveyed: Destination, shards: List<Polygon> }

// Whether no two patches are on the same sides of both lines.
spec fn are_distinct(patches: [Patch]) -> Bool {
  every later in 0..patches.size {
    every earlier in 0..later {
      patches[earlier].planned != patches[later].planned
        or patches[earlier].surveyed != patches[later].surveyed
    }
  }
}

pub data Piece { patch: Patch, tonnes: Tonnes }

// `dig` is none for a block that was still in the ground at the last survey.
pub type Block {
  pub readonly place: Place,
  pub readonly tonnes: Tonnes,
  pub readonly grade: Grade,
  pub readonly dig: Dig?,
  pub readonly pieces: List<Piece>,
}
  claim @pieces.sum(piece => piece.tonnes) == @tonnes
  claim are_distinct(@pieces.map(piece => piece.patch))

pub fn Block.new(place: Place, tonnes: Tonnes, grade: Grade, dig: Dig?, lines: Outlines) -> Block {
  claim result.place == place and result.dig == dig
  claim result.tonnes == tonnes and result.grade == grade

  // Each patch that the lines make gets the weight of its own area.
  claim is_weighed(result.pieces, patches_of(shards_of(place, lines), lines), tonnes)
  claim every piece in result.pieces { is_labelled(piece.patch, lines) }

  Block {
    place,
    tonnes,
    grade,
    dig,
    pieces: weigh(patches_of(shards_of(place, lines), lines), tonnes),
  }
}

// Whether the pieces are these patches, each within a tonne of what its own area weighs. Only a
// patch that weighs less than a tonne may be missing.
spec fn is_weighed(pieces: [Piece], patches: [Patch], tonnes: Int) -> Bool {
  whole = patches.map(square_millimetres).sum()
  are_fair = every piece in pieces {
    piece.tonnes > 0
      and is_fair_share(piece.tonnes, tonnes, square_millimetres(piece.patch), whole)
      and any patch in patches { identical(piece.patch, patch) }
  }

  are_complete = every patch in patches {
    is_fair_share(0, tonnes, square_millimetres(patch), whole)
      or any piece in pieces { identical(piece.patch, patch) }
  }

  are_fair and are_complete
}

fn weigh(patches: [Patch], tonnes: Tonnes) -> List<Piece> {
  proved require are_distinct(patches)
  claim result.sum(piece => piece.tonnes) == tonnes
  claim is_weighed(result, patches, tonnes)
  claim are_distinct(result.map(piece => piece.patch))

  shares = share_out(tonnes, patches.map(square_millimetres))
  var pieces = List<Piece>()
  for i, share in shares {
    invariant every piece in pieces {
      any j in 0..i { identical(piece.patch, patches[j]) }
    }

    invariant are_distinct(pieces.map(piece => piece.patch))

    // A sliver that weighs less than a tonne may have been rounded to nothing.
    if share > 0 { pieces.push(Piece { patch: patches[i], tonnes: share }) }
  }

  pieces
}

// Whether a share of `tonnes` is less than a tonne away from what its part of the area weighs.
spec fn is_fair_share(share: Int, tonnes: Int, area: Int, whole: Int) -> Bool {
  -whole < share * whole - tonnes * area < whole
}

// Whether a patch is for the mill just where its shards' middles are inside the matching line.
spec fn is_labelled(patch: Patch, lines: Outlines) -> Bool {
  every shard in patch.shards {
    (patch.planned == :mill) == lines.planned.any(line => line.contains(shard.middle()))
      and (patch.surveyed == :mill) == lines.surveyed.any(line => line.contains(shard.middle()))
  }
}

// The shapes that the lines cut a block into.
fn shards_of(place: Place, lines: Outlines) -> List<Polygon> {
  var cuts = (lines.planned + lines.surveyed).flat_map(outline => outline.edges())
  cuts.retain(edge => edge.is_near_square(place.corner(), side))
  place.square().shatter(cuts)
}

fn patches_of(shards: [Polygon], lines: Outlines) -> List<Patch> {
  claim every patch in result { is_labelled(patch, lines) }
  claim are_distinct(result)

  // No shard is lost, repeated or made up.
  claim every patch in result {
    identical(patch.shards, shards_on((patch.planned, patch.surveyed), shards, lines))
  }

  claim every shard in shards {
    any patch in result { (patch.planned, patch.surveyed) == sides_of(shard, lines) }
  }

  var grouped = Map<(Destination, Destination), List<Polygon>>()
  for i, shard in shards {
    invariant every sides, own in grouped { identical(own, shards_on(sides, shards[..i], lines)) }
    invariant every other in shards[..i] { grouped.has(sides_of(other, lines)) }

    grouped.get_or_insert(sides_of(shard, lines), []).push(shard)
  }

  grouped.map((sides, own) => Patch { planned: sides.0, surveyed: sides.1, shards: own })
}

spec fn shards_on(
  sides: (Destination, Destination),
  shards: [Polygon],
  lines: Outlines,
) -> [Polygon] {
  shards.filter(shard => sides_of(shard, lines) == sides)
}

fn sides_of(shard: Polygon, lines: Outlines) -> (Destination, Destination) {
  (destination(lines.planned, shard), destination(lines.surveyed, shard))
}

fn destination(outlines: [Polygon], shard: Polygon) -> Destination {
  middle = shard.middle()
  if outlines.any(outline => outline.contains(middle)) { :mill } else { :dump }
}

fn square_millimetres(patch: Patch) -> Size {
  patch.shards.sum(shard => (shard.area() * 1e6).round().to_int() else panic("an area is finite"))
}

pub fn Block.rock(self) -> Rock { Rock.at_grade(@tonnes, @grade) }

// The block's dig, if that had happened by the end of this day.
pub fn Block.dig_by(self, day: Int) -> Dig? {
  dig = try @dig
  if dig.day <= day { dig } else { none }
}

pub spec fn Block.is_dug_by(self, day: Int) -> Bool { @dig is some(dig) and dig.day <= day }

// Where one of the block's pieces was at the end of this day.
pub fn Block.parcel(self, piece: Piece, day: Int) -> Parcel {
  claim result.is_dug() == @is_dug_by(day)
  claim if result.is_dug() {
    result.sent_to() == some(piece.patch.surveyed) and result.dig() == @dig
  }

  claim result.tonnes == piece.tonnes and result.planned == piece.patch.planned
  claim result.level == @place.level and result.grade == @grade

  Parcel {
    level: @place.level,
    tonnes: piece.tonnes,
    grade: @grade,
    planned: piece.patch.planned,
    whereabouts: if @dig_by(day) is some(dig) {
      :hauled(dig, piece.patch.surveyed)
    } else {
      :in_ground
    },
  }
}

pub fn Block.parcels(self, day: Int) -> List<Parcel> {
  claim result == @pieces.map(piece => @parcel(piece, day))

  // Splitting a block neither makes nor loses any rock or any gold.
  claim result.sum(parcel => parcel.tonnes) == @tonnes
  claim result.sum(parcel => parcel.tonnes * parcel.grade) == @tonnes * @grade
  claim every parcel in result { parcel.is_dug() == @is_dug_by(day) }
  claim result.sum(parcel => if parcel.is_dug() { 0 } else { parcel.tonnes })
    == if @is_dug_by(day) { 0 } else { @tonnes }

  parcels = @pieces.map(piece => @parcel(piece, day))
  proof sum_scaled(parcels, @grade, parcel => parcel.tonnes, parcel => parcel.tonnes * parcel.grade)
  parcels
}

// One parcel for each piece of each block, and no other.
pub spec fn all_parcels(blocks: [Block], day: Int) -> [Parcel] {
  blocks.flat_map(block => block.pieces.map(piece => block.parcel(piece, day)))
}

pub fn parcels_of(blocks: [Block], day: Int) -> List<Parcel> {
  claim result == all_parcels(blocks, day)
  claim result.sum(parcel => parcel.tonnes) == blocks.sum(block => block.tonnes)
  claim result.sum(parcel => parcel.tonnes * parcel.grade)
    == blocks.sum(block => block.tonnes * block.grade)

  // What's in the ground is just the blocks that hadn't been dug by that day.
  claim result.sum(parcel => if parcel.is_dug() { 0 } else { parcel.tonnes })
    == blocks.sum(block => if block.is_dug_by(day) { 0 } else { block.tonnes })

  var parcels = List<Parcel>()
  for block in blocks { parcels.append(block.parcels(day)) }
  parcels
}
