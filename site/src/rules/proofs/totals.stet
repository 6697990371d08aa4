part of totals

spec fn Figure.counts(self, p: Parcel) -> Bool {
  surveyed = p.sent_to() else return false
  @filter.matches(p.level, p.dig()) and @total.counts(p.grade >= @cutoff, p.planned, surveyed)
}

spec fn Figure.among(self, parcels: [Parcel]) -> Int {
  parcels.sum(p => if @counts(p) { p.amount(@measure) } else { 0 })
}

proof fn one_block(figure: Figure, block: Block) {
  spec parcels = block.pieces.map(piece => block.parcel(piece, figure.day))
  claim figure.among(parcels) == figure.part_from(block)
}

proof fn all_blocks(figure: Figure, blocks: [Block]) {
  claim figure.among(all_parcels(blocks, figure.day))
    == blocks.sum(block => figure.part_from(block))

  if blocks.last() is some(last) {
    all_blocks(figure, blocks[..blocks.size - 1])
    one_block(figure, last)
  }
}

// Whether a total counts the rock of this fate.
spec fn Total.has(self, fate: Fate) -> Bool {
  match fate {
    :ore_milled => @counts(true, :mill, :mill)
    :lost_by_digging => @counts(true, :mill, :dump)
    :ore_rescued => @counts(true, :dump, :mill)
    :lost_by_plan => @counts(true, :dump, :dump)
    :waste_by_plan => @counts(false, :mill, :mill)
    :waste_avoided => @counts(false, :mill, :dump)
    :waste_by_digging => @counts(false, :dump, :mill)
    :waste_dumped => @counts(false, :dump, :dump)
    :not_dug => false
  }
}

proof fn split_by_fate(figure: Figure, parcels: [Parcel]) {
  claim figure.among(parcels) == Fate.all.sum(fate => if figure.total.has(fate) {
    figure.filter.total(parcels, figure.cutoff, fate, figure.measure)
  } else {
    0
  })

  if parcels.size > 0 { split_by_fate(figure, parcels[..parcels.size - 1]) }
}

proof fn by_fate(figure: Figure, ledger: Ledger, parcels: [Parcel]) {
  require figure.filter.is_entered_in(ledger, parcels, figure.cutoff)
  claim if figure.total.rock(ledger) returns rock {
    rock.amount(figure.measure) == figure.among(parcels)
  } by {
    cases figure.total
  }

  split_by_fate(figure, parcels)
}
