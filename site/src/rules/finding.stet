// Finds the crew that the surveyors should talk to first.
import ./filter { Filter }
import ./ledger { every_tonne_is_somewhere, only_dug_rock_is_judged, tally }
import ./parcel { Excavator, Parcel, Shift }

// A crew is one excavator on one shift.
pub data Crew { excavator: Excavator, shift: Shift, off_line: Int, dug: Int }
  where 0 <= off_line <= dug

spec fn is_by(parcel: Parcel, excavator: Excavator, shift: Shift) -> Bool {
  parcel.dig() is some(dig) and dig.excavator == excavator and dig.shift == shift
}

spec fn dug_by(parcels: [Parcel], excavator: Excavator, shift: Shift) -> Int {
  parcels.sum(p => if is_by(p, excavator, shift) { p.amount(:tonnes) } else { 0 })
}

spec fn off_line_by(parcels: [Parcel], excavator: Excavator, shift: Shift) -> Int {
  parcels.sum(p => if is_by(p, excavator, shift) and p.sent_to() != some(p.planned) {
    p.amount(:tonnes)
  } else {
    0
  })
}

// The crew that sent the largest share of its tonnes somewhere other than the plan said. Going by
// the share keeps a crew from being blamed for digging more. It's none if nobody strayed.
pub fn least_accurate(parcels: [Parcel]) -> Crew? {
  // No crew is named unless it strayed, or for any rock but its own.
  claim if result is some(crew) {
    crew.off_line > 0
      and crew.off_line == off_line_by(parcels, crew.excavator, crew.shift)
      and crew.dug == dug_by(parcels, crew.excavator, crew.shift)
  }

  claim every excavator: Excavator {
    every shift: Shift {
      is_no_worse(off_line_by(parcels, excavator, shift), dug_by(parcels, excavator, shift), result)
    }
  }

  worst_of(
    Excavator.all.flat_map(excavator => Shift.all.map(shift => Crew(parcels, excavator, shift)))
  )
}

fn worst_of(crews: [Crew]) -> Crew? {
  claim if result is some(crew) { crews.has(crew) and crew.off_line > 0 }
  claim every crew in crews { is_no_worse(crew.off_line, crew.dug, result) }

  var worst: Crew? = none
  for at, crew in crews {
    invariant every other in crews[..at] { is_no_worse(other.off_line, other.dug, worst) }

    (off_line, dug) = if worst is some(other) { (other.off_line, other.dug) } else { (0, 1) }
    if crew.off_line * dug > off_line * crew.dug { worst = crew }
  }

  worst
}

spec fn is_no_worse(off_line: Int, dug: Int, worst: Crew?) -> Bool {
  if worst is some(crew) { off_line * crew.dug <= crew.off_line * dug } else { off_line == 0 }
}

fn Crew.new(parcels: [Parcel], excavator: Excavator, shift: Shift) -> Crew {
  claim result.excavator == excavator and result.shift == shift
  claim result.off_line == off_line_by(parcels, excavator, shift)
  claim result.dug == dug_by(parcels, excavator, shift)

  // Any cut-off would do, since none changes where rock went.
  chosen = Filter { excavator, shift }.apply(parcels)
  ledger = tally(chosen, 0)
  proof every_tonne_is_somewhere(chosen, 0)
  proof only_dug_rock_is_judged(chosen, 0)
  (off_line, dug) = (ledger.off_line(), ledger.dug())
  prove off_line.amount(:tonnes)
    == chosen.sum(p => if p.is_dug() and p.sent_to() != some(p.planned) {
      p.amount(:tonnes)
    } else {
      0
    })

  prove dug.amount(:tonnes) == chosen.sum(p => if p.is_dug() { p.amount(:tonnes) } else { 0 })
  Crew { excavator, shift, off_line: off_line.tonnes, dug: dug.tonnes }
}
