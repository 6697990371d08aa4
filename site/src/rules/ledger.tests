import ./samples { one_of_each }

test "each parcel is entered under its own fate" {
  ledger = tally(one_of_each(), 80)
  expect Fate.all.map(fate => ledger.of(fate).tonnes)
    == [1000, 2000, 50, 100, 200, 300, 10, 20, 700]
}

test "the totals match those worked out by hand" {
  ledger = tally(one_of_each(), 80)
  expect ledger.milled() == Rock { tonnes: 1510, gold: 216_800 }
  expect ledger.dumped() == Rock { tonnes: 2170, gold: 56_400 }
  expect ledger.planned_feed() == Rock { tonnes: 1320, gold: 241_400 }
  expect ledger.lost_ore() == Rock { tonnes: 150, gold: 35_000 }
  expect ledger.milled_waste() == Rock { tonnes: 500, gold: 16_000 }
  expect ledger.off_line() == Rock { tonnes: 430, gold: 38_200 }
}

test "rock that's exactly on the cut-off is ore" {
  expect tally(one_of_each(), 100).lost_by_plan.tonnes == 50
  expect tally(one_of_each(), 101).lost_by_plan.tonnes == 0
}

test "with no cut-off, all that was dumped is lost, but nothing that's still in the ground" {
  ledger = tally(one_of_each(), 0)
  expect ledger.lost_ore() == ledger.dumped() and ledger.not_dug.tonnes == 700
}

test "no parcels make an empty ledger" { expect tally([], 80) == Ledger {} }
