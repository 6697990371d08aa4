// Finds the crew that the surveyors should talk to first.
import ./filter { Filter }
import ./ledger { Ledger, tally }
import ./parcel { Excavator, Parcel, Shift }

// A crew is one excavator on one shift.
pub data Crew { excavator: Excavator, shift: Shift, off_line: Int, dug: Int }

// The crew that sent the largest share of its tonnes somewhere other than the plan said. Going by
// the share keeps a crew from being blamed for digging more. It's none if nobody strayed.
pub fn least_accurate(parcels: [Parcel]) -> Crew? {
  var worst: Crew? = none
  for excavator in Excavator.all {
    for shift in Shift.all {
      // Any cut-off would do, since none changes where rock went.
      ledger = tally(Filter { excavator, shift }.apply(parcels), 0)
      crew = Crew { excavator, shift, off_line: ledger.off_line().tonnes, dug: ledger.dug().tonnes }
      (off_line, dug) = if worst is some(other) { (other.off_line, other.dug) } else { (0, 1) }
      if crew.off_line * dug > off_line * crew.dug { worst = crew }
    }
  }

  worst
}
