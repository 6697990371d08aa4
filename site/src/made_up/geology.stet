// The made-up ground: the shape of the pit, and the lenses of gold that run down through it.
import math { tau }
import ../rules/block { columns, rows, side }
import ../rules/geometry { Point, Polygon }
import ../rules/parcel { Level }

// The planners drew their lines where they expected a grade of 0.80 g/t.
pub const planned_cutoff = 80

const background_grade = 10.0
const pit_middle = Point { x: F64(columns) * side / 2.0, y: F64(rows) * side / 2.0 }

// Each level is an oval with square shoulders, and is a little smaller than the one above.
pub fn is_in_pit(level: Level, point: Point) -> Bool {
  step_in = 2.6 * F64(Int(level))
  across = (point.x - pit_middle.x).abs() / (pit_middle.x + 1.0 - step_in)
  down = (point.y - pit_middle.y).abs() / (pit_middle.y + 1.0 - step_in)
  across.pow(3.2) + down.pow(3.2) <= 1.0
}

// A lumpy ellipse of ore, with a grade of `peak` at its middle and the planned cut-off at its rim.
data Lens { middle: Point, length: F64, width: F64, tilt: F64, peak: F64, lumps: F64 }

fn lenses(level: Level) -> List<Lens> {
  depth = F64(Int(level))
  main = Lens {
    middle: Point { x: 48.0 + 2.0 * depth, y: 38.0 + depth },
    length: 33.0 - 1.5 * depth,
    width: 13.0 + 0.7 * depth,
    tilt: -0.55 + 0.06 * depth,
    peak: 260.0 + 25.0 * depth,
    lumps: 0.9 * depth,
  }

  eastern = Lens {
    middle: Point { x: 98.0 - 0.5 * depth, y: 49.0 - 1.5 * depth },
    length: 21.0 - depth,
    width: 9.5 - 0.4 * depth,
    tilt: -0.85 - 0.08 * depth,
    peak: 260.0,
    lumps: 2.0 + 1.1 * depth,
  }

  // This small one has pinched out by the third level.
  pod = Lens {
    middle: Point { x: 25.0 + depth, y: 19.0 + depth },
    length: 10.0 - 2.0 * depth,
    width: 5.5 - 0.5 * depth,
    tilt: -0.5,
    peak: 200.0,
    lumps: 4.0,
  }

  if depth < 2.0 { [main, eastern, pod] } else { [main, eastern] }
}

// How far out the rim is in one direction, where a perfect ellipse's would be 1.
fn Lens.reach(self, angle: F64) -> F64 {
  1.0 + 0.11 * (3.0 * angle + @lumps).sin() + 0.07 * (5.0 * angle - 2.0 * @lumps).sin()
}

fn turned(point: Point, angle: F64) -> Point {
  (sine, cosine) = (angle.sin(), angle.cos())
  Point { x: point.x * cosine - point.y * sine, y: point.x * sine + point.y * cosine }
}

fn Lens.grade_at(self, point: Point) -> F64 {
  local = turned(point - @middle, -@tilt)
  round = Point { x: local.x / @length, y: local.y / @width }
  distance = round.length() / @reach(round.y.atan2(round.x))
  @peak * (F64(planned_cutoff) / @peak).pow(distance.pow(3.0))
}

// A planner follows the rim with a few straight lines, since those can be pegged out and dug.
fn Lens.outline(self) -> Polygon {
  count = (5.0 + @length / 3.0).to_int_clamped(3, 99)
  corners = List.filled_by(count, i => {
    angle = tau * F64(i) / F64(count)
    local = Point { x: @length * angle.cos(), y: @width * angle.sin() } * @reach(angle)
    @middle + turned(local, @tilt)
  })

  Polygon { corners }
}

// The grade that the planners expected here. A real block's varies around it.
pub fn expected_grade(level: Level, point: Point) -> F64 {
  var grade = background_grade
  for lens in lenses(level) { grade = max(grade, lens.grade_at(point)) }
  grade
}

// Each outline runs clockwise on the plan.
pub fn planned_outlines(level: Level) -> List<Polygon> { lenses(level).map(lens => lens.outline()) }
