import ./crew { Excavator }
import ./parcel { Destination, Dig }

fn planned_for_mill(tonnes: Int, excavator: Excavator, to: Destination) -> Parcel {
  dig = Dig { day: 1, crew: Crew { excavator, shift: :evening } }
  Parcel { level: :first, tonnes, grade: 100, planned: :mill, whereabouts: :hauled(dig, to) }
}

test "the crew with the largest share off the line is named, and not the one with the most tonnes" {
  parcels = [
    planned_for_mill(100, :badger, :dump),
    planned_for_mill(900, :badger, :mill),
    planned_for_mill(20, :mole, :dump),
    planned_for_mill(80, :mole, :mill),
  ]

  expect least_accurate(parcels)
    == Accuracy { crew: Crew { excavator: :mole, shift: :evening }, off_line: 20, dug: 100 }
}

test "nobody is named if every line was followed" {
  expect least_accurate([planned_for_mill(900, :badger, :mill)]) is none
  expect least_accurate([]) is none
}
