part of charges

pub proof fn strayed_by_fate(parcels: [Parcel], filter: Filter, cutoff: Grade, prices: Prices) {
  spec kept = parcels.filter(p => filter.matches(p.level, p.dig()))
  claim strayed(parcels, filter, cutoff, prices, false)
    == staked(kept, cutoff, prices, :lost_by_digging)
      + staked(kept, cutoff, prices, :waste_by_digging)
  claim strayed(parcels, filter, cutoff, prices, true)
    == staked(kept, cutoff, prices, :ore_rescued) + staked(kept, cutoff, prices, :waste_avoided)

  if parcels.size > 0 {
    strayed_by_fate(parcels[..parcels.size - 1], filter, cutoff, prices)
  }
}
