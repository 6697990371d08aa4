import ./samples { one_of_each }

test "ore is at the mill, lost or not dug, and waste is in none of them" {
  undug_waste = Parcel {
    level: :first,
    tonnes: 4000,
    grade: 79,
    planned: :mill,
    whereabouts: :in_ground,
  }

  expect ore_by_level(one_of_each() + [undug_waste], :first, 80) == [
    LevelOre {
      level: :first,
      held: 1860,
      milled: 1010,
      lost_by_plan: 50,
      lost_by_digging: 100,
      not_dug: 700,
    },
  ]
}

test "rock that's exactly at the cut-off is ore, whether or not it has been dug" {
  rows = [80, 81, 900, 901].map(cutoff => ore_by_level(one_of_each(), :first, cutoff)[0])
  expect rows.map(row => (row.held, row.milled, row.lost(), row.not_dug))
    == [(1860, 1010, 150, 700), (1850, 1000, 150, 700), (700, 0, 0, 700), (0, 0, 0, 0)]
}

test "the top level comes first, one with no ore keeps its row, and a choice leaves one" {
  parcels = [Parcel { ..one_of_each()[0], level: :fourth }] + one_of_each()
  expect ore_by_level(parcels, none, 80).map(row => (row.level.elevation, row.held))
    == [(420, 1860), (410, 0), (400, 0), (390, 1000)]
  expect ore_by_level(parcels, :fourth, 80).map(row => (row.level.elevation, row.held))
    == [(390, 1000)]
  expect ore_by_level([], none, 80).map(row => row.held) == [0, 0, 0, 0]
}
