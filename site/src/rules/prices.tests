import ./samples { hauled, one_of_each }

test "milling costs what a tonne at the cut-off earns, to the nearest cent, halves up" {
  expect usual_prices.milling_cents(80) == 7200
  expect Prices { price: 137, recovery: 83 }.milling_cents(95) == 10_802
  expect Prices { price: 21, recovery: 50 }.milling_cents(41) == 431
}

test "a stake goes by the gap to the cut-off, on either side, to the nearest dollar, halves up" {
  // These come to $33,844.50, $0.90, $0.10 and $0.50.
  expect usual_prices.stake(hauled(327, 195, :dump, :dump), 80) == 33_845
  expect usual_prices.stake(hauled(1, 79, :mill, :mill), 80) == 1
  cheapest = Prices { price: 20, recovery: 50 }
  expect cheapest.stake(hauled(1, 81, :mill, :mill), 80) == 0
  expect cheapest.stake(hauled(1, 75, :mill, :mill), 80) == 1
}

test "nothing is at stake in rock that's on the cut-off, or in the ground" {
  expect one_of_each().map(parcel => usual_prices.stake(parcel, 80))
    == [108_000, 126_000, 900, 19_800, 5400, 16_200, 0, 180, 0]
}
