// The chart of misplaced tonnes against the cut-off. Lost ore rises above its axis, and unwanted
// waste hangs below it.
import ../rules/cutoff { least_cutoff, most_cutoff }
import ../rules/geometry { Point, Polygon }
import ../rules/ledger { Ledger, tally }
import ../rules/parcel { Fate, Parcel }

pub const width = 400.0

// How far the chart reaches on each side of its axis.
pub const reach = 84.0

pub fn x_of(cutoff: Int) -> F64 {
  width * F64(cutoff - least_cutoff) / F64(most_cutoff - least_cutoff)
}

// There's a ledger for each cut-off, from the least up, and `limit` is the tonnage at the chart's
// edge.
pub type Curves { ledgers: List<Ledger>, pub readonly limit: Int }

pub fn Curves.new(parcels: [Parcel]) -> Curves {
  ledgers = List.filled_by(most_cutoff - least_cutoff + 1, i => tally(parcels, least_cutoff + i))
  tallest = ledgers.map(it => max(it.lost_ore().tonnes, it.milled_waste().tonnes)).max() else 0
  Curves { ledgers, limit: round_limit(tallest) }
}

// A round number that's a little more than this one, or equal to it.
fn round_limit(tonnes: Int) -> Int {
  var unit = 100
  while tonnes > 20 * unit { unit *= 10 }
  max(tonnes, 1).round_up(unit)
}

// The tonnages at the inner and the outer edge of a fate's band. The digging's is against the axis,
// and the plan's is stacked on that.
fn band_edges(ledger: Ledger, fate: Fate) -> (Int, Int) {
  match fate {
    :lost_by_digging => (0, ledger.lost_by_digging.tonnes)
    :lost_by_plan => (ledger.lost_by_digging.tonnes, ledger.lost_ore().tonnes)
    :waste_by_digging => (0, -ledger.waste_by_digging.tonnes)
    :waste_by_plan => (-ledger.waste_by_digging.tonnes, -ledger.milled_waste().tonnes)
    else => (0, 0)
  }
}

pub fn Curves.y_of(self, tonnes: Int) -> F64 { -reach * F64(tonnes) / F64(@limit) }

pub fn Curves.band(self, fate: Fate) -> Polygon {
  var inner = List<Point>(), outer = List<Point>()
  for i, ledger in @ledgers {
    x = x_of(least_cutoff + i)
    (near, far) = band_edges(ledger, fate)
    inner.push(Point { x, y: @y_of(near) })
    outer.push(Point { x, y: @y_of(far) })
  }

  Polygon { corners: outer + inner.reversed() }
}

expect [0, 200, 201, 11_001, 80_001].map(round_limit) == [100, 200, 300, 12_000, 90_000]
