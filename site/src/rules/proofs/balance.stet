part of balance

spec fn Cost.fates(self) -> [Fate] {
  match self {
    :all => [:lost_by_plan, :lost_by_digging, :waste_by_plan, :waste_by_digging]
    :by_plan => [:lost_by_plan, :waste_by_plan]
    :by_digging => [:lost_by_digging, :waste_by_digging]
    :lost_ore => [:lost_by_plan, :lost_by_digging]
    :milled_waste => [:waste_by_plan, :waste_by_digging]
  }
}

proof fn cost_by_fate(cost: Cost, parcels: [Parcel], cutoff: Grade, prices: Prices) {
  claim parcels.sum(p => if cost.counts(p, cutoff) { prices.stake(p, cutoff) } else { 0 })
    == Fate.all.sum(fate => if cost.fates().has(fate) {
      staked(parcels, cutoff, prices, fate)
    } else {
      0
    })

  if parcels.size > 0 {
    cost_by_fate(cost, parcels[..parcels.size - 1], cutoff, prices)
  }
}

proof fn worth_by_fate(stage: Stage, parcels: [Parcel], cutoff: Grade, prices: Prices) {
  claim worth(stage, parcels, cutoff, prices) == [true, false].sum(is_ore => {
    Destination.all.sum(planned => Destination.all.sum(sent => {
      stake = staked(parcels, cutoff, prices, fate_when(is_ore, planned, sent))
      if not stage.counts(is_ore, planned, sent) { 0 } else if is_ore { stake } else { -stake }
    }))
  })

  if parcels.size > 0 {
    worth_by_fate(stage, parcels[..parcels.size - 1], cutoff, prices)
  }
}

proof fn charged_by_fate(parcels: [Parcel], filter: Filter, cutoff: Grade, prices: Prices) {
  spec kept = parcels.filter(p => filter.matches(p.level, p.dig()))
  claim charged(parcels, filter, cutoff, prices)
    == mistakes.sum(fate => staked(kept, cutoff, prices, fate))

  if parcels.size > 0 {
    charged_by_fate(parcels[..parcels.size - 1], filter, cutoff, prices)
  }
}

// Each piece that a filter keeps, and that went off the line, was dug by just one matching crew.
proof fn strayed_by_crew(
  parcels: [Parcel],
  filter: Filter,
  cutoff: Grade,
  prices: Prices,
  is_lucky: Bool,
) {
  claim strayed(parcels, filter, cutoff, prices, is_lucky) == all_crews.sum(crew => {
    own = Filter { level: filter.level, shift: crew.shift, excavator: crew.excavator }
    if is_kept(filter, crew) { strayed(parcels, own, cutoff, prices, is_lucky) } else { 0 }
  })

  if parcels.size > 0 {
    strayed_by_crew(parcels[..parcels.size - 1], filter, cutoff, prices, is_lucky)
  }
}

spec fn is_kept(filter: Filter, crew: Crew) -> Bool {
  Crew { excavator, shift } = crew
  (filter.shift else shift) == shift and (filter.excavator else excavator) == excavator
}

// A sum over a list of charges goes by how often each crew is in it.
proof fn sum_by_crew(all: [Charge], f: fn(Charge) -> Int, g: fn(Crew) -> Int) {
  require every charge in all { f(charge) == g(charge.crew) }
  claim all.sum(f) == all_crews.sum(crew => all.count(it => it.crew == crew) * g(crew))

  if all.last() is some(last) {
    sum_by_crew(all[..all.size - 1], f, g)
    prove g(last.crew) == all_crews.sum(crew => if crew == last.crew { g(crew) } else { 0 })
  }
}
