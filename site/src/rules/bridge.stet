// The bridge from a perfect feed for the mill, by way of the planned one, to the one that it got.
// The page draws it as the waterfall.
import ./ledger { Ledger }
import ./parcel { Destination, fate_when }
import ./rock { Measure, Rock }
import ./stakes { Stakes }

pub type Effect = total | removes | adds

pub table Stage     | label: Str                      | effect: Effect {
  perfect           | "All the ore, and nothing else" | :total
  ore_outside_plan  | "Ore outside the planned line"  | :removes
  waste_inside_plan | "Waste inside the planned line" | :adds
  planned           | "What the plan promised"        | :total
  ore_missed        | "Ore lost by digging"           | :removes
  waste_taken       | "Waste milled by digging"       | :adds
  ore_rescued       | "Ore milled by luck"            | :adds
  waste_avoided     | "Waste dumped by luck"          | :removes
  received          | "What the mill got"             | :total
}

// The rock that a stage adds to the feed or removes from it. For a total, it's the whole feed.
pub fn Stage.rock(self, ledger: Ledger) -> Rock {
  match self {
    :perfect => ledger.dug_ore()
    :ore_outside_plan => ledger.lost_by_plan.plus(ledger.ore_rescued)
    :waste_inside_plan => ledger.waste_by_plan.plus(ledger.waste_avoided)
    :planned => ledger.planned_feed()
    :ore_missed => ledger.lost_by_digging
    :waste_taken => ledger.waste_by_digging
    :ore_rescued => ledger.ore_rescued
    :waste_avoided => ledger.waste_avoided
    :received => ledger.milled()
  }
}

// The mill's feed once this stage, and all those before it, have been allowed for.
pub fn Stage.feed(self, ledger: Ledger) -> Rock {
  dug_as_planned = ledger.ore_milled.plus(ledger.waste_by_plan)
  before_luck = dug_as_planned.plus(ledger.waste_avoided).plus(ledger.waste_by_digging)
  match self {
    :perfect => ledger.dug_ore()
    :ore_outside_plan => ledger.ore_milled.plus(ledger.lost_by_digging)
    :waste_inside_plan | :planned => ledger.planned_feed()
    :ore_missed => dug_as_planned.plus(ledger.waste_avoided)
    :waste_taken => before_luck
    :ore_rescued => before_luck.plus(ledger.ore_rescued)
    :waste_avoided | :received => ledger.milled()
  }
}

// What that feed earns. Ore in it earns its stake, and waste in it loses its stake.
pub fn Stage.earnings(self, stakes: Stakes) -> Int {
  dug_as_planned = stakes.of(:ore_milled) - stakes.of(:waste_by_plan)
  before_luck = dug_as_planned - stakes.of(:waste_avoided) - stakes.of(:waste_by_digging)
  match self {
    :perfect => stakes.of(:ore_milled) + stakes.of(:ore_rescued) + stakes.lost_ore()
    :ore_outside_plan => stakes.of(:ore_milled) + stakes.of(:lost_by_digging)
    :waste_inside_plan | :planned =>
      dug_as_planned + stakes.of(:lost_by_digging) - stakes.of(:waste_avoided)
    :ore_missed => dug_as_planned - stakes.of(:waste_avoided)
    :waste_taken => before_luck
    :ore_rescued => before_luck + stakes.of(:ore_rescued)
    :waste_avoided | :received =>
      stakes.of(:ore_milled) + stakes.of(:ore_rescued) - stakes.milled_waste()
  }
}

pub fn Stage.previous(self) -> Stage { Stage.all[max(Int(self) - 1, 0)] }

// The bridge closes: each stage accounts for all of its change in tonnes and in gold, so there's
// no remainder to explain away.
pub proof fn nothing_is_unexplained(stage: Stage, ledger: Ledger) {
  spec before = stage.previous().feed(ledger)
  spec after = stage.feed(ledger)
  claim match stage.effect {
    :total => after == before and after == stage.rock(ledger)
    :adds => after == before.plus(stage.rock(ledger))
    :removes => before == after.plus(stage.rock(ledger))
  }
}

// Whether dug rock belongs in a stage's row, by what the row's label says.
pub spec fn Stage.counts(self, is_ore: Bool, planned: Destination, sent: Destination) -> Bool {
  match self {
    :perfect => is_ore
    :ore_outside_plan => is_ore and planned == :dump
    :waste_inside_plan => not is_ore and planned == :mill
    :planned => planned == :mill
    :ore_missed => is_ore and planned == :mill and sent == :dump
    :waste_taken => not is_ore and planned == :dump and sent == :mill
    :ore_rescued => is_ore and planned == :dump and sent == :mill
    :waste_avoided => not is_ore and planned == :mill and sent == :dump
    :received => sent == :mill
  }
}

// A bridge that closes could still be empty, or have its rows under the wrong labels. So each row
// has all the rock of its own kinds, and no other.
pub proof fn each_row_has_its_own_rock(stage: Stage, ledger: Ledger, measure: Measure) {
  claim if stage.rock(ledger) returns row {
    row.amount(measure) == [true, false].sum(is_ore => {
      Destination.all.sum(planned => Destination.all.sum(sent => {
        rock = ledger.of(fate_when(is_ore, planned, sent))
        if stage.counts(is_ore, planned, sent) { rock.amount(measure) } else { 0 }
      }))
    })
  }
}
