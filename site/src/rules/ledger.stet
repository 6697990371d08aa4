// The accounts: how much rock met each fate, at one cut-off.
import ./parcel { Destination, Fate, Parcel }
import ./rock { Grade, Measure, Rock }

part proofs/ledger

pub data Ledger {
  ore_milled: Rock = Rock {},
  waste_dumped: Rock = Rock {},
  lost_by_plan: Rock = Rock {},
  lost_by_digging: Rock = Rock {},
  waste_by_plan: Rock = Rock {},
  waste_by_digging: Rock = Rock {},
  ore_rescued: Rock = Rock {},
  waste_avoided: Rock = Rock {},
  not_dug: Rock = Rock {},
}

pub fn Ledger.of(self, fate: Fate) -> edit Rock {
  match fate {
    :ore_milled => @ore_milled
    :waste_dumped => @waste_dumped
    :lost_by_plan => @lost_by_plan
    :lost_by_digging => @lost_by_digging
    :waste_by_plan => @waste_by_plan
    :waste_by_digging => @waste_by_digging
    :ore_rescued => @ore_rescued
    :waste_avoided => @waste_avoided
    :not_dug => @not_dug
  }
}

// Whether `rock` has just the tonnes and the gold of the parcels that pass a test.
pub spec fn holds(rock: Rock, parcels: [Parcel], counts: fn(Parcel) -> Bool) -> Bool {
  every measure: Measure {
    rock.amount(measure) == parcels.sum(p => if counts(p) { p.amount(measure) } else { 0 })
  }
}

pub fn tally(parcels: [Parcel], cutoff: Grade) -> Ledger {
  claim every fate: Fate { holds(result.of(fate), parcels, p => p.fate(cutoff) == fate) }

  var ledger = Ledger {}
  for parcel in parcels {
    edit rock = ledger.of(parcel.fate(cutoff))
    rock = rock.plus(parcel.rock())
  }

  ledger
}

pub fn Ledger.lost_ore(self) -> Rock { @lost_by_plan.plus(@lost_by_digging) }
pub fn Ledger.milled_waste(self) -> Rock { @waste_by_plan.plus(@waste_by_digging) }
pub fn Ledger.milled(self) -> Rock { @ore_milled.plus(@ore_rescued).plus(@milled_waste()) }
pub fn Ledger.dumped(self) -> Rock { @waste_dumped.plus(@waste_avoided).plus(@lost_ore()) }
pub fn Ledger.dug(self) -> Rock { @milled().plus(@dumped()) }
pub fn Ledger.dug_ore(self) -> Rock { @ore_milled.plus(@ore_rescued).plus(@lost_ore()) }

// What the mill would have received from the same ground, had every line been followed exactly.
pub fn Ledger.planned_feed(self) -> Rock {
  @ore_milled.plus(@lost_by_digging).plus(@waste_by_plan).plus(@waste_avoided)
}

// All the rock that didn't go where the plan sent it, for better or worse.
pub fn Ledger.off_line(self) -> Rock {
  @lost_by_digging.plus(@waste_by_digging).plus(@ore_rescued).plus(@waste_avoided)
}

// These claims go by the parcels' own facts, and not by their fates. Every dug tonne is at the mill
// or on the dump, and no cut-off moves one.
pub proof fn every_tonne_is_somewhere(parcels: [Parcel], cutoff: Grade) {
  spec ledger = tally(parcels, cutoff)
  claim holds(ledger.milled(), parcels, p => p.sent_to() == some(:mill))
  claim holds(ledger.dumped(), parcels, p => p.sent_to() == some(:dump))
  claim holds(ledger.dug(), parcels, p => p.is_dug())
  claim holds(ledger.not_dug, parcels, p => not p.is_dug())

  // Without these, the search for a proof is long and may miss it.
  destinations_by_fate(parcels, cutoff, :tonnes)
  destinations_by_fate(parcels, cutoff, :gold)
}

// Only rock that was hauled somewhere counts as lost, as unwanted or as planned for the mill.
pub proof fn only_dug_rock_is_judged(parcels: [Parcel], cutoff: Grade) {
  spec ledger = tally(parcels, cutoff)
  claim holds(ledger.lost_ore(), parcels, p => p.grade >= cutoff and p.sent_to() == some(:dump))
  claim holds(ledger.milled_waste(), parcels, p => p.grade < cutoff and p.sent_to() == some(:mill))
  claim holds(ledger.dug_ore(), parcels, p => p.grade >= cutoff and p.is_dug()) by {
    // Without this, the search for a proof is long.
    prove every measure: Measure {
      ledger.dug_ore().amount(measure) == under(parcels, cutoff, measure, [
        :ore_milled, :ore_rescued, :lost_by_plan, :lost_by_digging,
      ])
    }
  }

  claim holds(ledger.planned_feed(), parcels, p => p.planned == :mill and p.is_dug())
  claim holds(ledger.off_line(), parcels, p => p.is_dug() and p.sent_to() != some(p.planned))

  // Without these, the search for a proof is long and may miss it.
  judgements_by_fate(parcels, cutoff, :tonnes)
  judgements_by_fate(parcels, cutoff, :gold)
}
