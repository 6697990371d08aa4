// The dollars add up. This file only states claims, which tie together the money in the summary,
// the waterfall, the table and the list of crews.
import ./block { Block, all_parcels, parcels_of }
import ./bridge { Stage }
import ./charges { Charge, charges, strayed, strayed_by_fate }
import ./crew { Crew, all_crews }
import ./filter { Filter }
import ./misplaced { charged, misplaced_pieces }
import ./parcel { Destination, Fate, Parcel, fate_when, mistakes }
import ./prices { Prices }
import ./rock { Grade }
import ./stakes { Stakes, staked }

part proofs/balance

// The sums of money in the summary and on its cards.
pub type Cost = all | by_plan | by_digging | lost_ore | milled_waste

pub fn Cost.among(self, stakes: Stakes) -> Int {
  match self {
    :all => stakes.cost()
    :by_plan => stakes.by_plan()
    :by_digging => stakes.by_digging()
    :lost_ore => stakes.lost_ore()
    :milled_waste => stakes.milled_waste()
  }
}

// Whether a piece is paid for in this sum. It goes by the piece's own facts, and not by its fate.
spec fn Cost.counts(self, p: Parcel, cutoff: Grade) -> Bool {
  sent = p.sent_to() else return false
  is_misplaced = (p.grade >= cutoff) != (sent == :mill)
  is_misplaced and match self {
    :all => true
    :by_plan => sent == p.planned
    :by_digging => sent != p.planned
    :lost_ore => sent == :dump
    :milled_waste => sent == :mill
  }
}

// A misplaced piece costs its stake, and no other piece costs anything.
pub proof fn each_cost_has_its_own_pieces(
  cost: Cost,
  parcels: [Parcel],
  cutoff: Grade,
  prices: Prices,
) {
  claim if cost.among(Stakes(parcels, cutoff, prices)) returns dollars {
    dollars == parcels.sum(p => if cost.counts(p, cutoff) { prices.stake(p, cutoff) } else { 0 })
  }

  cost_by_fate(cost, parcels, cutoff, prices)
}

// What the rock in a stage's row earns at the mill. Ore earns its stake, and waste loses it.
spec fn worth(stage: Stage, parcels: [Parcel], cutoff: Grade, prices: Prices) -> Int {
  parcels.sum(p => {
    is_ore = p.grade >= cutoff
    if p.sent_to() is some(sent) and stage.counts(is_ore, p.planned, sent) {
      if is_ore { prices.stake(p, cutoff) } else { -prices.stake(p, cutoff) }
    } else {
      0
    }
  })
}

// Each feed earns what its own rock does, and each step changes that by just its own rock's worth.
pub proof fn each_row_has_its_own_dollars(
  stage: Stage,
  parcels: [Parcel],
  cutoff: Grade,
  prices: Prices,
) {
  spec stakes = Stakes(parcels, cutoff, prices)
  spec own = worth(stage, parcels, cutoff, prices)
  claim if stage.previous().earnings(stakes) returns before
      and stage.earnings(stakes) returns after {
    match stage.effect {
      :total => after == own and after == before
      :adds => after == before + own
      :removes => after == before - own
    }
  }

  worth_by_fate(stage, parcels, cutoff, prices)
}

// The cost of mistakes is the same in the summary, the cards and the table, and is what all the ore
// would earn less what the mill's feed earns.
pub proof fn cost_is_the_same_everywhere(
  blocks: [Block],
  filter: Filter,
  day: Int,
  cutoff: Grade,
  prices: Prices,
) {
  spec stakes = Stakes(filter.apply(parcels_of(blocks, day)), cutoff, prices)
  spec rows = misplaced_pieces(blocks, filter, day, cutoff, prices)
  claim stakes.cost() == stakes.by_plan() + stakes.by_digging()
  claim stakes.cost() == stakes.lost_ore() + stakes.milled_waste()
  claim stakes.cost() == rows.sum(row => row.cost)
  claim stakes.cost() == Stage.perfect.earnings(stakes) - Stage.received.earnings(stakes)

  charged_by_fate(all_parcels(blocks, day), filter, cutoff, prices)
}

// The matching crews' net costs are what the plan's promise earns less what the mill's feed earns.
pub proof fn crews_add_up(parcels: [Parcel], filter: Filter, cutoff: Grade, prices: Prices) {
  spec stakes = Stakes(filter.apply(parcels), cutoff, prices)
  spec all = charges(parcels, filter.level, cutoff, prices)
  claim all.sum(it => if filter.admits_crew(it.crew) { it.cost - it.saved } else { 0 })
    == Stage.planned.earnings(stakes) - Stage.received.earnings(stakes)

  sum_by_crew(
    all,
    it => if filter.admits_crew(it.crew) { it.cost - it.saved } else { 0 },
    crew => {
      own = Filter { level: filter.level, shift: crew.shift, excavator: crew.excavator }
      net = strayed(parcels, own, cutoff, prices, false)
        - strayed(parcels, own, cutoff, prices, true)
      if is_kept(filter, crew) { net } else { 0 }
    },
  )
  strayed_by_crew(parcels, filter, cutoff, prices, false)
  strayed_by_crew(parcels, filter, cutoff, prices, true)
  strayed_by_fate(parcels, filter, cutoff, prices)

  // Without this, the search for a proof is long.
  prove all.sum(it => if filter.admits_crew(it.crew) { it.cost - it.saved } else { 0 })
    == strayed(parcels, filter, cutoff, prices, false)
      - strayed(parcels, filter, cutoff, prices, true)
}

// However rich the rock in the ground is, every sum of money is the same without it.
pub proof fn undug_rock_is_worth_nothing(
  parcels: [Parcel],
  cutoff: Grade,
  prices: Prices,
  fate: Fate,
) {
  claim Stakes(parcels, cutoff, prices).of(fate)
    == Stakes(parcels.filter(p => p.is_dug()), cutoff, prices).of(fate)
}
