// The accounts in dollars: the stakes that met each fate, at one cut-off and one set of prices.
// They're kept apart from the ledger, so no price can change a tonnage, a grade or who's to blame.
import ./parcel { Fate, Parcel }
import ./prices { Prices, Stake }
import ./rock { Grade }

pub type Stakes { by_fate: [Stake; 9] }

pub fn Stakes.of(self, fate: Fate) -> Stake { @by_fate[Int(fate)] }

// The sum of the stakes of the parcels that met one fate.
pub spec fn staked(parcels: [Parcel], cutoff: Grade, prices: Prices, fate: Fate) -> Int {
  parcels.sum(p => if p.fate(cutoff) == fate { prices.stake(p, cutoff) } else { 0 })
}

pub fn Stakes.new(parcels: [Parcel], cutoff: Grade, prices: Prices) -> Stakes {
  claim every fate: Fate { result.of(fate) == staked(parcels, cutoff, prices, fate) }

  var stakes = Stakes { by_fate: [0; 9] }
  for parcel in parcels {
    stakes.by_fate[Int(parcel.fate(cutoff))] += prices.stake(parcel, cutoff)
  }

  stakes
}

// A misplaced piece costs its stake, and a lucky one saves it.
pub fn Stakes.lost_ore(self) -> Stake { @of(:lost_by_plan) + @of(:lost_by_digging) }
pub fn Stakes.milled_waste(self) -> Stake { @of(:waste_by_plan) + @of(:waste_by_digging) }
pub fn Stakes.by_plan(self) -> Stake { @of(:lost_by_plan) + @of(:waste_by_plan) }
pub fn Stakes.by_digging(self) -> Stake { @of(:lost_by_digging) + @of(:waste_by_digging) }
pub fn Stakes.cost(self) -> Stake { @by_plan() + @by_digging() }
pub fn Stakes.saved(self) -> Stake { @of(:ore_rescued) + @of(:waste_avoided) }
