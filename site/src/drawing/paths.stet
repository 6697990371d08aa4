// Turns the mine's shapes into SVG paths, in metres. All the shapes of one colour share a path, so
// a level takes a dozen elements and not hundreds.
import ../rules/block { Block }
import ../rules/geometry { Polygon }
import ../rules/parcel { Fate }
import ../rules/rock { Grade }

pub fn path_of(polygons: [Polygon]) -> Text {
  var path = ""
  for polygon in polygons {
    for i, corner in polygon.corners {
      path.add("{if i == 0 { "M" } else { "L" }}{corner.x.round_to(2)},{corner.y.round_to(2)}")
    }

    path.add("Z")
  }

  path
}

pub fn squares_of(blocks: [Block]) -> Text { path_of(blocks.map(block => block.place.square())) }

// One path for each fate, in the order of `Fate.all`.
pub fn fate_paths(blocks: [Block], day: Int, cutoff: Grade) -> List<Text> {
  var paths = Fate.all.map(_ => Text(""))
  for block in blocks {
    for piece in block.pieces {
      fate = block.parcel(piece, day).fate(cutoff)
      paths[Int(fate)].add(path_of(piece.patch.shards))
    }
  }

  paths
}

// The least grade in each shade of the plan, when it's coloured by grade.
pub const shade_floors: List<Grade> = [0, 40, 80, 120, 200, 300]

pub fn shade_of(grade: Grade) -> Int { shade_floors.count(floor => floor <= grade) - 1 }

expect [0, 39, 40, 299, 300, 9000].map(shade_of) == [0, 0, 1, 4, 5, 5]
