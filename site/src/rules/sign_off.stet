// What became of each level's ore, for signing the level off.
import ./ledger { tally }
import ./parcel { Level, Parcel }
import ./rock { Grade, Tonnes }

// `held` is all of the level's ore, whether or not it has been dug.
pub data LevelOre {
  level: Level,
  held: Tonnes,
  milled: Tonnes,
  lost_by_plan: Tonnes,
  lost_by_digging: Tonnes,
  not_dug: Tonnes,
}

pub fn LevelOre.lost(self) -> Tonnes { @lost_by_plan + @lost_by_digging }

// Of the filters, this is given only the level, so the other two can't change it.
pub fn ore_by_level(parcels: [Parcel], chosen: Level?, cutoff: Grade) -> List<LevelOre> {
  Level.all
    .filter(level => (chosen else level) == level)
    .map(level => LevelOre(parcels, level, cutoff))
}

fn LevelOre.new(parcels: [Parcel], level: Level, cutoff: Grade) -> LevelOre {
  // A ledger doesn't tell ore from waste while it's in the ground, so this one is given only ore.
  ore = parcels.filter(parcel => parcel.level == level and parcel.grade >= cutoff)
  ledger = tally(ore, cutoff)
  LevelOre {
    level,
    held: ore.sum(parcel => parcel.tonnes),
    milled: ledger.ore_milled.tonnes + ledger.ore_rescued.tonnes,
    lost_by_plan: ledger.lost_by_plan.tonnes,
    lost_by_digging: ledger.lost_by_digging.tonnes,
    not_dug: ledger.not_dug.tonnes,
  }
}
