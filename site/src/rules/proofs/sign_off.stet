part of sign_off

spec fn tonnes_under(parcels: [Parcel], cutoff: Grade, fate: Fate) -> Int {
  parcels.sum(p => if p.fate(cutoff) == fate { p.amount(:tonnes) } else { 0 })
}

proof fn ore_by_fate(parcels: [Parcel], level: Level, cutoff: Grade) {
  spec ore = parcels.filter(p => p.level == level and p.grade >= cutoff)
  claim ore_where(parcels, level, cutoff, p => p.sent_to() == some(:mill))
    == tonnes_under(ore, cutoff, :ore_milled) + tonnes_under(ore, cutoff, :ore_rescued)
  claim ore_where(parcels, level, cutoff, p => p.sent_to() == some(:dump) and p.planned == :dump)
    == tonnes_under(ore, cutoff, :lost_by_plan)
  claim ore_where(parcels, level, cutoff, p => p.sent_to() == some(:dump) and p.planned == :mill)
    == tonnes_under(ore, cutoff, :lost_by_digging)
  claim ore_where(parcels, level, cutoff, p => not p.is_dug())
    == tonnes_under(ore, cutoff, :not_dug)

  if parcels.size > 0 { ore_by_fate(parcels[..parcels.size - 1], level, cutoff) }
}

proof fn ore_is_somewhere(parcels: [Parcel], level: Level, cutoff: Grade) {
  claim ore_where(parcels, level, cutoff, _ => true)
    == ore_where(parcels, level, cutoff, p => p.sent_to() == some(:mill))
      + ore_where(parcels, level, cutoff, p => p.sent_to() == some(:dump) and p.planned == :dump)
      + ore_where(parcels, level, cutoff, p => p.sent_to() == some(:dump) and p.planned == :mill)
      + ore_where(parcels, level, cutoff, p => not p.is_dug())

  if parcels.size > 0 { ore_is_somewhere(parcels[..parcels.size - 1], level, cutoff) }
}

proof fn ore_of_one_block(block: Block, day: Int, level: Level, cutoff: Grade) {
  spec parcels = block.pieces.map(piece => block.parcel(piece, day))
  spec ore = if block.place.level == level and block.grade >= cutoff { block.tonnes } else { 0 }
  claim ore_where(parcels, level, cutoff, _ => true) == ore
  claim ore_where(parcels, level, cutoff, p => not p.is_dug())
    == if block.is_dug_by(day) { 0 } else { ore }
}

proof fn ore_of_all_blocks(blocks: [Block], day: Int, level: Level, cutoff: Grade) {
  spec parcels = all_parcels(blocks, day)
  claim ore_where(parcels, level, cutoff, _ => true)
    == ore_blocks_where(blocks, level, cutoff, _ => true)
  claim ore_where(parcels, level, cutoff, p => not p.is_dug())
    == ore_blocks_where(blocks, level, cutoff, b => not b.is_dug_by(day))

  if blocks.last() is some(last) {
    ore_of_all_blocks(blocks[..blocks.size - 1], day, level, cutoff)
    ore_of_one_block(last, day, level, cutoff)
  }
}
