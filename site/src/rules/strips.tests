// A plain model of how the lines divide a block. It rules the block into thin strips from west to
// east and measures along each, so it cuts no polygon and calls nothing in geometry.stet.
import ./block { Block, Outlines }
import ./geometry { Polygon }
import ./parcel { Destination }

const strips = 500
const strip_height = 5.0 / F64(strips)

// Where each outline crosses the middle of one strip.
data Strip { planned: List<List<F64>>, surveyed: List<List<F64>> }

fn crossings(outline: Polygon, y: F64) -> List<F64> {
  var xs = List<F64>()
  for i, a in outline.corners {
    b = outline.corners[(i + 1) % outline.corners.size]
    if min(a.y, b.y) < y <= max(a.y, b.y) { xs.push(a.x + (y - a.y) / (b.y - a.y) * (b.x - a.x)) }
  }

  xs
}

// The strips of one row, which all of its blocks share.
pub type Ruling { strips: List<Strip> }

pub fn Ruling.new(lines: Outlines, row: Int) -> Ruling {
  Ruling {
    strips: List.filled_by(strips, i => {
      y = 5.0 * F64(row) + (F64(i) + 0.5) * strip_height
      Strip {
        planned: lines.planned.map(outline => crossings(outline, y)),
        surveyed: lines.surveyed.map(outline => crossings(outline, y)),
      }
    }),
  }
}

fn side_at(outlines: [List<F64>], x: F64) -> Destination {
  if outlines.any(xs => xs.count(other => other < x) % 2 == 1) { :mill } else { :dump }
}

// The square metres of a column's block that are on each pair of sides: planned, then surveyed.
fn Ruling.areas(self, column: Int) -> Map<(Destination, Destination), F64> {
  (west, east) = (5.0 * F64(column), 5.0 * F64(column + 1))
  var areas = Map<(Destination, Destination), F64>()
  for strip in @strips {
    var from = west
    while from < east {
      var to = east
      for xs in strip.planned + strip.surveyed {
        for x in xs {
          if from < x < to { to = x }
        }
      }

      middle = (from + to) / 2.0
      sides = (side_at(strip.planned, middle), side_at(strip.surveyed, middle))
      areas.get_or_insert(sides, 0.0) += (to - from) * strip_height
      from = to
    }
  }

  areas
}

// Checks both the weight and the drawn shape of the piece on each pair of sides.
pub fn expect_split_by(block: Block, ruling: Ruling) {
  areas = ruling.areas(block.place.column)
  tonnes_per_square_metre = F64(block.tonnes) / 25.0
  for planned in Destination.all {
    for surveyed in Destination.all {
      area = areas.get((planned, surveyed)) else 0.0
      pieces =
        block.pieces.filter(it => it.patch.planned == planned and it.patch.surveyed == surveyed)

      // Rounding moves a piece by under a tonne, and the strips are good to 0.002 square metres.
      tonnes = F64(pieces.sum(piece => piece.tonnes))
      expect tonnes.is_near(area * tonnes_per_square_metre, 1.0 + 0.002 * tonnes_per_square_metre)
      for piece in pieces {
        shape = Outlines { planned: piece.patch.shards, surveyed: [] }
        drawn = Ruling(shape, block.place.row).areas(block.place.column)
        expect (drawn.get((:mill, :dump)) else 0.0).is_near(area, 0.002)
      }
    }
  }
}
