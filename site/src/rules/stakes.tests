import ./prices { usual_prices }
import ./samples { hauled, one_of_each }

test "the costs and the savings match those worked out by hand" {
  // Each tonne has $0.90 at stake for each 0.01 g/t that it's away from 0.75 g/t.
  stakes = Stakes(one_of_each(), 75, usual_prices)
  expect Fate.all.map(fate => stakes.of(fate))
    == [112_500, 117_000, 1125, 20_250, 4500, 14_850, 45, 90, 0]
  expect (stakes.lost_ore(), stakes.milled_waste()) == (21_375, 19_350)
  expect (stakes.by_plan(), stakes.by_digging()) == (5625, 35_100)
  expect (stakes.cost(), stakes.saved()) == (40_725, 135)
}

test "each piece is rounded before it's added" {
  half_dollar = hauled(5, 81, :dump, :dump)
  expect Stakes([half_dollar, half_dollar], 80, Prices { price: 20, recovery: 50 }).cost() == 2
}
