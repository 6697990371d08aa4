// Ties the page's totals back to the blocks. The claim here goes by the blocks' own digs and their
// pieces' own sides of the lines, and so covers the parcels, the filter and the ledger together.
import ./block { Block, Piece, all_parcels, parcels_of }
import ./filter { Filter }
import ./ledger { Ledger }
import ./parcel { Destination, Fate, Parcel }
import ./rock { Grade, Measure, Rock }

part proofs/totals

pub type Total =
  | milled
  | dumped
  | dug
  | promised
  | off_line
  | lost_ore
  | lost_by_plan
  | lost_by_digging
  | milled_waste
  | waste_by_plan
  | waste_by_digging

pub fn Total.rock(self, ledger: Ledger) -> Rock {
  match self {
    :milled => ledger.milled()
    :dumped => ledger.dumped()
    :dug => ledger.dug()
    :promised => ledger.planned_feed()
    :off_line => ledger.off_line()
    :lost_ore => ledger.lost_ore()
    :lost_by_plan => ledger.lost_by_plan
    :lost_by_digging => ledger.lost_by_digging
    :milled_waste => ledger.milled_waste()
    :waste_by_plan => ledger.waste_by_plan
    :waste_by_digging => ledger.waste_by_digging
  }
}

// Whether a dug piece belongs in a total.
pub spec fn Total.counts(self, is_ore: Bool, planned: Destination, surveyed: Destination) -> Bool {
  is_lost = is_ore and surveyed == :dump
  is_unwanted = not is_ore and surveyed == :mill
  match self {
    :milled => surveyed == :mill
    :dumped => surveyed == :dump
    :dug => true
    :promised => planned == :mill
    :off_line => planned != surveyed
    :lost_ore => is_lost
    :lost_by_plan => is_lost and planned == surveyed
    :lost_by_digging => is_lost and planned != surveyed
    :milled_waste => is_unwanted
    :waste_by_plan => is_unwanted and planned == surveyed
    :waste_by_digging => is_unwanted and planned != surveyed
  }
}

// One figure that the page can be asked for, such as the gold that Mole had lost by day 5.
pub data Figure { total: Total, measure: Measure, filter: Filter, day: Int, cutoff: Grade }

// What one block adds to a figure. That's nothing if it hadn't been dug, or isn't chosen.
pub spec fn Figure.part_from(self, block: Block) -> Int {
  if not block.is_dug_by(@day) or not @filter.matches(block.place.level, block.dig) { return 0 }
  block.pieces.sum(piece => {
    is_counted = @total.counts(block.grade >= @cutoff, piece.patch.planned, piece.patch.surveyed)
    if is_counted { amount_of(piece, block.grade, @measure) } else { 0 }
  })
}

pub spec fn amount_of(piece: Piece, grade: Grade, measure: Measure) -> Int {
  opaque

  match measure {
    :tonnes => piece.tonnes
    :gold => piece.tonnes * grade
  }
}

pub proof fn figures_come_from_the_blocks(figure: Figure, blocks: [Block]) {
  spec ledger = figure.filter.accounts(parcels_of(blocks, figure.day), figure.cutoff)
  claim if figure.total.rock(ledger) returns rock {
    rock.amount(figure.measure) == blocks.sum(block => figure.part_from(block))
  }

  all_blocks(figure, blocks)
  by_fate(figure, ledger, all_parcels(blocks, figure.day))
}
