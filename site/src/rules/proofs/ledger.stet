part of ledger

// The tonnes or the gold that's entered under some fates.
spec fn under(parcels: [Parcel], cutoff: Grade, measure: Measure, fates: [Fate]) -> Int {
  fates.sum(fate => parcels.sum(p => if p.fate(cutoff) == fate { p.amount(measure) } else { 0 }))
}

proof fn destinations_by_fate(parcels: [Parcel], cutoff: Grade, measure: Measure) {
  claim parcels.sum(p => if p.sent_to() == some(:mill) { p.amount(measure) } else { 0 })
    == under(parcels, cutoff, measure, [
      :ore_milled, :ore_rescued, :waste_by_plan, :waste_by_digging,
    ])
  claim parcels.sum(p => if p.sent_to() == some(:dump) { p.amount(measure) } else { 0 })
    == under(parcels, cutoff, measure, [
      :waste_dumped, :waste_avoided, :lost_by_plan, :lost_by_digging,
    ])

  if parcels.size > 0 {
    destinations_by_fate(parcels[..parcels.size - 1], cutoff, measure)
  }
}

proof fn judgements_by_fate(parcels: [Parcel], cutoff: Grade, measure: Measure) {
  claim parcels.sum(p => if p.grade >= cutoff and p.sent_to() == some(:dump) {
    p.amount(measure)
  } else {
    0
  }) == under(parcels, cutoff, measure, [:lost_by_plan, :lost_by_digging])

  claim parcels.sum(p => if p.grade < cutoff and p.sent_to() == some(:mill) {
    p.amount(measure)
  } else {
    0
  }) == under(parcels, cutoff, measure, [:waste_by_plan, :waste_by_digging])

  claim parcels.sum(p => if p.grade >= cutoff and p.is_dug() { p.amount(measure) } else { 0 })
    == under(parcels, cutoff, measure, [:ore_milled, :ore_rescued, :lost_by_plan, :lost_by_digging])
  claim parcels.sum(p => if p.planned == :mill and p.is_dug() { p.amount(measure) } else { 0 })
    == under(parcels, cutoff, measure, [
      :ore_milled, :lost_by_digging, :waste_by_plan, :waste_avoided,
    ])
  claim parcels.sum(p => if p.is_dug() and p.sent_to() != some(p.planned) {
    p.amount(measure)
  } else {
    0
  })
    == under(parcels, cutoff, measure, [
      :lost_by_digging, :waste_by_digging, :ore_rescued, :waste_avoided,
    ])

  if parcels.size > 0 {
    judgements_by_fate(parcels[..parcels.size - 1], cutoff, measure)
  }
}
