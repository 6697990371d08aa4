pub fn polygon(corners: [(F64, F64)]) -> Polygon {
  Polygon { corners: corners.map(((x, y)) => Point { x, y }) }
}

fn edge(x1: F64, y1: F64, x2: F64, y2: F64) -> Edge {
  Edge { from: Point { x: x1, y: y1 }, to: Point { x: x2, y: y2 } }
}

fn square() -> Polygon { Polygon.square(Point { x: 0.0, y: 0.0 }, 4.0) }

fn areas_after(cuts: [Edge]) -> List<Text> {
  square().shatter(cuts).map(shard => shard.area().to_fixed(2)).sorted()
}

test "a polygon with a notch has the right area, and doesn't contain the notch" {
  notched = polygon([(0.0, 0.0), (4.0, 0.0), (4.0, 4.0), (2.0, 1.0), (0.0, 4.0)])
  expect notched.area() == 10.0
  expect notched.contains(Point { x: 0.5, y: 2.0 }) and notched.contains(Point { x: 1.0, y: 1.0 })
  expect not notched.contains(Point { x: 2.0, y: 2.0 })
}

test "an edge cuts the square that it crosses, or that it ends in" {
  expect areas_after([edge(1.0, -1.0, 1.0, 5.0)]) == ["12.00", "4.00"]
  expect areas_after([edge(1.0, -1.0, 1.0, 2.0)]) == ["12.00", "4.00"]
  expect areas_after([edge(0.0, 0.0, 4.0, 4.0)]) == ["8.00", "8.00"]
}

test "an edge that stops short, runs along a side, touches a corner or has no length cuts nothing" {
  expect areas_after([edge(1.0, -3.0, 1.0, -1.0), edge(1.0, 5.0, 1.0, 7.0)]) == ["16.00"]
  expect areas_after([edge(0.0, -1.0, 0.0, 5.0), edge(-1.0, 1.0, 1.0, -1.0)]) == ["16.00"]
  expect areas_after([edge(2.0, 2.0, 2.0, 2.0)]) == ["16.00"]
}

// Whole metres near the square make many edges that meet its corners and its sides exactly.
type Metres = Int where -2 <= it <= 6

test "shards fill the square, and none straddles the outline" (corners: [(Metres, Metres); 5]) {
  outline = polygon(corners.map(((x, y)) => (F64(x), F64(y))))
  var total = 0.0
  for shard in square().shatter(outline.edges()) {
    total += shard.area()
    for corner in shard.corners {
      just_inside = Edge { from: corner, to: shard.middle() }.at(0.01)
      expect outline.contains(just_inside) == outline.contains(shard.middle())
    }
  }

  expect total.is_near(16.0, 0.000_001)
}
