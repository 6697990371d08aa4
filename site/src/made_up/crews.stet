// The made-up crews: who dug where and when, and how far each strayed from the planned line.
import random { Rng }
import ../rules/block { Place }
import ../rules/crew { Crew, Excavator, Shift }
import ../rules/geometry { Point, Polygon }
import ../rules/parcel { Dig, Level }

// The surveyors pick up a point this often along a line, in metres.
const survey_spacing = 2.5

// Three excavators cross each level from west to east, side by side, at two columns a shift. They
// change lanes on each level.
pub fn scheduled_dig(place: Place) -> Dig {
  (lane, lag) = if place.row < 6 { (0, 2) } else if place.row < 10 { (1, 4) } else { (2, 1) }
  depth = Int(place.level)
  shifts_before = 12 * depth + (place.column + lag) / 2
  Dig {
    day: 1 + shifts_before / 3,
    crew: Crew {
      excavator: Excavator.all[(lane + depth) % 3],
      shift: Shift.all[shifts_before % 3],
    },
  }
}

// Badger is careful, Mole's positioning is out, and Wombat's bucket is too wide for the work.
fn habit(excavator: Excavator, outward: Point) -> Point {
  match excavator {
    :badger => outward * 0.1
    :mole => Point { x: 1.2, y: 1.5 }
    :wombat => outward * 1.9
  }
}

// The pegs are harder to see as the light goes.
table unsteadiness(shift: Shift) -> F64 {
  :day     => 0.7
  :evening => 1.1
  :night   => 2.0
}

fn stray(edit rng: Rng, level: Level, point: Point, outward: Point) -> Point {
  dig = scheduled_dig(Place.at(level, point) else panic("every planned line is on the grid"))
  (habit(dig.crew.excavator, outward) + outward * (0.7 * rng.normal()))
    * unsteadiness(dig.crew.shift)
}

// The line that the crews dig when they're given this clockwise one.
pub fn dug_outline(edit rng: Rng, level: Level, planned: Polygon) -> Polygon {
  var pegs = List<Point>(), strays = List<Point>()
  for edge in planned.edges() {
    along = (edge.to - edge.from) / edge.length()
    outward = Point { x: along.y, y: -along.x }
    count = (edge.length() / survey_spacing).ceil().to_int_clamped(1, 99)
    for i in 0..count {
      peg = edge.at(F64(i) / F64(count))
      pegs.push(peg)
      strays.push(stray(edit rng, level, peg, outward))
    }
  }

  Polygon { corners: List.filled_by(pegs.size, i => pegs[i] + smoothed(strays, i)) }
}

// A bucket can't turn a sharp corner, so each point is pulled toward its neighbours.
fn smoothed(ring: [Point], index: Int) -> Point {
  before = ring[(index + ring.size - 1) % ring.size]
  after = ring[(index + 1) % ring.size]
  ring[index] * 0.5 + (before + after) * 0.25
}
