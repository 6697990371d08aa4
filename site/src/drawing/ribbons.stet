// Lays out the flow of dug rock, from ore and waste on the left to the mill and the dump on the
// right.
import ../rules/ledger { Ledger }
import ../rules/parcel { Fate }
import ../rules/rock { Rock }

pub const width = 250.0

// The ribbons' thicknesses add up to this, and each side's two ends have a gap between them.
pub const thickness = 230.0
pub const gap = 44.0

pub table End | label: Str | is_source: Bool {
  ore         | "Ore"      | true
  waste       | "Waste"    | true
  mill        | "Mill"     | false
  dump        | "Dump"     | false
}

// The ribbons that meet at an end, from the top down. Only those that went astray have to cross.
pub fn End.fates(self) -> List<Fate> {
  match self {
    :ore => [:ore_milled, :ore_rescued, :lost_by_digging, :lost_by_plan]
    :waste => [:waste_by_plan, :waste_by_digging, :waste_avoided, :waste_dumped]
    :mill => [:ore_milled, :ore_rescued, :waste_by_plan, :waste_by_digging]
    :dump => [:lost_by_digging, :lost_by_plan, :waste_avoided, :waste_dumped]
  }
}

// Every dug fate has one source and one destination, and rock in the ground has neither.
claim every fate: Fate {
  every is_source: Bool {
    End.all.count(end => end.is_source == is_source and end.fates().has(fate))
      == if fate == :not_dug { 0 } else { 1 }
  }
}

pub fn End.rock(self, ledger: Ledger) -> Rock {
  // The ends show the ledger's own totals, though they add them up from the ribbons.
  claim match self {
    :ore => result == ledger.dug_ore()
    :waste => result.plus(ledger.dug_ore()) == ledger.dug()
    :mill => result == ledger.milled()
    :dump => result == ledger.dumped()
  }

  var total = Rock {}
  for fate in @fates() { total = total.plus(ledger.of(fate)) }
  total
}

pub fn height_of(rock: Rock, ledger: Ledger) -> F64 {
  thickness * F64(rock.tonnes) / F64(max(ledger.dug().tonnes, 1))
}

pub fn End.top(self, ledger: Ledger) -> F64 {
  match self {
    :ore | :mill => 0.0
    :waste => height_of(End.ore.rock(ledger), ledger) + gap
    :dump => height_of(End.mill.rock(ledger), ledger) + gap
  }
}

// How far down the middle of a fate's ribbon is, on the side that has these two ends.
fn middle_at(ends: [End], fate: Fate, ledger: Ledger) -> F64 {
  for end in ends {
    var y = end.top(ledger)
    for other in end.fates() {
      height = height_of(ledger.of(other), ledger)
      if other == fate { return y + height / 2.0 }
      y += height
    }
  }

  panic("only dug rock has a ribbon")
}

// The line along the middle of a ribbon, to be stroked at the ribbon's thickness.
pub fn ribbon_path(fate: Fate, ledger: Ledger) -> Text {
  from = middle_at([:ore, :waste], fate, ledger).round_to(2)
  to = middle_at([:mill, :dump], fate, ledger).round_to(2)
  "M0,{from} C{width / 2.0},{from} {width / 2.0},{to} {width},{to}"
}
