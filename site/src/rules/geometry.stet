// Shapes on the plan. Lengths are in metres, with x to the east and y to the south.

// A corner that's nearer to a line than this is on it.
const hair = 0.000_001

pub data Point { x: F64, y: F64 }
pub Point is vector

pub fn Point.length(self) -> F64 { @x.hypot(@y) }
fn Point.cross(self, other: Point) -> F64 { @x * other.y - @y * other.x }
fn Point.dot(self, other: Point) -> F64 { @x * other.x + @y * other.y }

pub data Edge { from: Point, to: Point }

pub fn Edge.length(self) -> F64 { (@to - @from).length() }
pub fn Edge.at(self, fraction: F64) -> Point { @from + (@to - @from) * fraction }

// How far a point is from the edge's line. It's negative on one side.
fn Edge.offset_of(self, point: Point) -> F64 { (@to - @from).cross(point - @from) / @length() }

// How far along the edge a point is, where its ends are 0 and 1.
fn Edge.fraction_of(self, point: Point) -> F64 {
  along = @to - @from
  along.dot(point - @from) / along.dot(along)
}

// A quick test, which may be true of an edge that misses the square, but is never false of one that
// crosses it.
pub fn Edge.is_near_square(self, corner: Point, side: F64) -> Bool {
  max(@from.x, @to.x) >= corner.x
    and min(@from.x, @to.x) <= corner.x + side
    and max(@from.y, @to.y) >= corner.y
    and min(@from.y, @to.y) <= corner.y + side
}

pub data Polygon { corners: List<Point> }

pub fn Polygon.square(corner: Point, side: F64) -> Polygon {
  steps = [(0.0, 0.0), (side, 0.0), (side, side), (0.0, side)]
  Polygon { corners: steps.map(((x, y)) => corner + Point { x, y }) }
}

fn Polygon.edge(self, index: Int) -> Edge {
  Edge { from: @corners[index], to: @corners[(index + 1) % @corners.size] }
}

pub fn Polygon.edges(self) -> List<Edge> { List.filled_by(@corners.size, i => @edge(i)) }

pub fn Polygon.area(self) -> F64 {
  var doubled = 0.0
  for edge in @edges() { doubled += edge.from.cross(edge.to) }
  doubled.abs() / 2.0
}

// The average of the corners, which is inside the polygon if that's convex.
pub fn Polygon.middle(self) -> Point {
  var total = Point { x: 0.0, y: 0.0 }
  for corner in @corners { total = total + corner }
  total / F64(@corners.size)
}

// A point is inside if a ray to the east of it crosses an odd number of edges.
pub fn Polygon.contains(self, point: Point) -> Bool {
  var is_inside = false
  for index in 0..@corners.size {
    Edge { from, to } = @edge(index)
    if (from.y > point.y) == (to.y > point.y) { continue }
    crossing_x = from.x + (to.x - from.x) * (point.y - from.y) / (to.y - from.y)
    if crossing_x > point.x { is_inside = not is_inside }
  }

  is_inside
}

// Cuts a convex polygon into convex shards, so that no edge runs through any of them. Each shard is
// then wholly inside or wholly outside any outline that those edges belong to.
pub fn Polygon.shatter(self, cuts: [Edge]) -> List<Polygon> {
  var shards: List<Polygon> = [self]
  for cut in cuts { shards = shards.flat_map(shard => shard.halve(cut)) }
  shards
}

// Cuts right across the polygon, even where the edge ends inside it, which keeps both parts convex.
fn Polygon.halve(self, cut: Edge) -> List<Polygon> {
  if cut.length() < hair { return [self] }
  (left, right) = (@left_of(cut), @left_of(Edge { from: cut.to, to: cut.from }))
  if left.corners.size < 3 or right.corners.size < 3 { return [self] }

  seam = left.corners.filter(corner => cut.offset_of(corner).abs() <= hair)
  falls_short = seam.all(end => cut.fraction_of(end) >= 1.0)
  starts_beyond = seam.all(end => cut.fraction_of(end) <= 0.0)
  if falls_short or starts_beyond { [self] } else { [left, right] }
}

fn Polygon.left_of(self, cut: Edge) -> Polygon {
  var corners = List<Point>()
  for edge in @edges() {
    (start, end) = (cut.offset_of(edge.from), cut.offset_of(edge.to))
    if start <= hair { corners.push(edge.from) }
    if min(start, end) < -hair and max(start, end) > hair {
      corners.push(edge.at(start / (start - end)))
    }
  }

  Polygon { corners }
}
