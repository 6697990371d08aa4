// Finds the crew that the surveyors should talk to first.
import ./crew { Crew, all_crews }
import ./filter { Filter }
import ./ledger { every_tonne_is_somewhere, only_dug_rock_is_judged, tally }
import ./parcel { Parcel }

// The tonnes that a crew dug, and how many of them went off the line.
pub data Accuracy { crew: Crew, off_line: Int, dug: Int } where 0 <= off_line <= dug

spec fn is_by(parcel: Parcel, crew: Crew) -> Bool { parcel.dig() is some(dig) and dig.crew == crew }

spec fn dug_by(parcels: [Parcel], crew: Crew) -> Int {
  parcels.sum(p => if is_by(p, crew) { p.amount(:tonnes) } else { 0 })
}

spec fn off_line_by(parcels: [Parcel], crew: Crew) -> Int {
  parcels.sum(p => if is_by(p, crew) and p.sent_to() != some(p.planned) {
    p.amount(:tonnes)
  } else {
    0
  })
}

// The crew that sent the largest share of its tonnes somewhere other than the plan said. Going by
// the share keeps a crew from being blamed for digging more. It's none if nobody strayed.
pub fn least_accurate(parcels: [Parcel]) -> Accuracy? {
  // No crew is named unless it strayed, or for any rock but its own.
  claim if result is some(worst) {
    worst.off_line > 0
      and worst.off_line == off_line_by(parcels, worst.crew)
      and worst.dug == dug_by(parcels, worst.crew)
  }

  claim every crew: Crew {
    is_no_worse(off_line_by(parcels, crew), dug_by(parcels, crew), result)
  }

  worst_of(all_crews.map(crew => Accuracy(parcels, crew)))
}

fn worst_of(all: [Accuracy]) -> Accuracy? {
  claim if result is some(found) { all.has(found) and found.off_line > 0 }
  claim every other in all { is_no_worse(other.off_line, other.dug, result) }

  var worst: Accuracy? = none
  for at, next in all {
    invariant every other in all[..at] { is_no_worse(other.off_line, other.dug, worst) }

    (off_line, dug) = if worst is some(other) { (other.off_line, other.dug) } else { (0, 1) }
    if next.off_line * dug > off_line * next.dug { worst = next }
  }

  worst
}

spec fn is_no_worse(off_line: Int, dug: Int, worst: Accuracy?) -> Bool {
  if worst is some(it) { off_line * it.dug <= it.off_line * dug } else { off_line == 0 }
}

fn Accuracy.new(parcels: [Parcel], crew: Crew) -> Accuracy {
  claim result.crew == crew
  claim result.off_line == off_line_by(parcels, crew)
  claim result.dug == dug_by(parcels, crew)

  // Any cut-off would do, since none changes where rock went.
  chosen = Filter {}.only_crew(crew).apply(parcels)
  ledger = tally(chosen, 0)
  proof every_tonne_is_somewhere(chosen, 0)
  proof only_dug_rock_is_judged(chosen, 0)
  (off_line, dug) = (ledger.off_line(), ledger.dug())
  prove off_line.amount(:tonnes)
    == chosen.sum(p => if p.is_dug() and p.sent_to() != some(p.planned) {
      p.amount(:tonnes)
    } else {
      0
    })

  prove dug.amount(:tonnes) == chosen.sum(p => if p.is_dug() { p.amount(:tonnes) } else { 0 })
  Accuracy { crew, off_line: off_line.tonnes, dug: dug.tonnes }
}
