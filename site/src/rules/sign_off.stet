// What became of each level's ore, for signing the level off.
import ./block { Block, all_parcels, parcels_of }
import ./ledger { tally }
import ./parcel { Fate, Level, Parcel }
import ./rock { Grade, Tonnes }

part proofs/sign_off

// `held` is all of the level's ore, whether or not it has been dug.
pub type LevelOre {
  pub readonly level: Level,
  pub readonly held: Tonnes,
  pub readonly milled: Tonnes,
  pub readonly lost_by_plan: Tonnes,
  pub readonly lost_by_digging: Tonnes,
  pub readonly not_dug: Tonnes,
}
  claim @milled + @lost_by_plan + @lost_by_digging + @not_dug == @held

pub fn LevelOre.lost(self) -> Tonnes { @lost_by_plan + @lost_by_digging }

// The tonnes of a level's ore that pass a test.
spec fn ore_where(
  parcels: [Parcel],
  level: Level,
  cutoff: Grade,
  counts: fn(Parcel) -> Bool,
) -> Int {
  parcels.sum(p => if p.level == level and p.grade >= cutoff and counts(p) { p.tonnes } else { 0 })
}

// Whether each figure has just its own ore. This goes by the parcels' own facts, and not their
// fates.
spec fn LevelOre.is_true_to(self, parcels: [Parcel], cutoff: Grade) -> Bool {
  @held == ore_where(parcels, @level, cutoff, _ => true)
    and @milled == ore_where(parcels, @level, cutoff, p => p.sent_to() == some(:mill))
    and @lost_by_plan
      == ore_where(parcels, @level, cutoff, p => p.sent_to() == some(:dump) and p.planned == :dump)
    and @lost_by_digging
      == ore_where(parcels, @level, cutoff, p => p.sent_to() == some(:dump) and p.planned == :mill)
    and @not_dug == ore_where(parcels, @level, cutoff, p => not p.is_dug())
}

// Of the filters, this is given only the level, so the other two can't change it.
pub fn ore_by_level(parcels: [Parcel], chosen: Level?, cutoff: Grade) -> List<LevelOre> {
  claim result.map(row => row.level.elevation)
    == if chosen is some(level) { [level.elevation] } else { [420, 410, 400, 390] }
  claim every row in result { row.is_true_to(parcels, cutoff) }

  Level.all
    .filter(level => (chosen else level) == level)
    .map(level => LevelOre(parcels, level, cutoff))
}

fn LevelOre.new(parcels: [Parcel], level: Level, cutoff: Grade) -> LevelOre {
  claim result.level == level and result.is_true_to(parcels, cutoff)

  // A ledger doesn't tell ore from waste while it's in the ground, so this one is given only ore.
  ore = parcels.filter(parcel => parcel.level == level and parcel.grade >= cutoff)
  ledger = tally(ore, cutoff)
  proof ore_by_fate(parcels, level, cutoff)
  proof ore_is_somewhere(parcels, level, cutoff)
  prove ore.sum(parcel => parcel.tonnes) == ore_where(parcels, level, cutoff, _ => true)
  LevelOre {
    level,
    held: ore.sum(parcel => parcel.tonnes),
    milled: ledger.ore_milled.tonnes + ledger.ore_rescued.tonnes,
    lost_by_plan: ledger.lost_by_plan.tonnes,
    lost_by_digging: ledger.lost_by_digging.tonnes,
    not_dug: ledger.not_dug.tonnes,
  }
}

// The tonnes of a level's whole blocks of ore that pass a test.
spec fn ore_blocks_where(
  blocks: [Block],
  level: Level,
  cutoff: Grade,
  counts: fn(Block) -> Bool,
) -> Int {
  blocks.sum(b => if b.place.level == level and b.grade >= cutoff and counts(b) {
    b.tonnes
  } else {
    0
  })
}

// A level's ore is the same on every day, wherever the lines run. None of it is called lost, or
// milled, before its block has been dug.
pub proof fn rows_come_from_the_blocks(blocks: [Block], day: Int, chosen: Level?, cutoff: Grade) {
  claim every row in ore_by_level(parcels_of(blocks, day), chosen, cutoff) {
    row.held == ore_blocks_where(blocks, row.level, cutoff, _ => true)
      and row.not_dug == ore_blocks_where(blocks, row.level, cutoff, b => not b.is_dug_by(day))
      and row.milled + row.lost() + row.not_dug == row.held
  }

  ore_of_all_blocks(blocks, day, :first, cutoff)
  ore_of_all_blocks(blocks, day, :second, cutoff)
  ore_of_all_blocks(blocks, day, :third, cutoff)
  ore_of_all_blocks(blocks, day, :fourth, cutoff)
}
