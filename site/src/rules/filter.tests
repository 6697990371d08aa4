fn lost(tonnes: Int, level: Level, shift: Shift, excavator: Excavator) -> Parcel {
  dig = Dig { day: 1, crew: Crew { excavator, shift } }
  Parcel { level, tonnes, grade: 200, planned: :mill, whereabouts: :hauled(dig, :dump) }
}

fn pit() -> List<Parcel> {
  [
    lost(1, :first, :day, :badger),
    lost(20, :first, :night, :mole),
    lost(300, :second, :night, :badger),
    Parcel { level: :second, tonnes: 4000, grade: 200, planned: :mill, whereabouts: :in_ground },
  ]
}

fn chosen(filter: Filter) -> List<Int> { filter.apply(pit()).map(parcel => parcel.tonnes) }

test "dug rock has to match every choice, and rock in the ground just its level" {
  expect chosen(Filter {}) == [1, 20, 300, 4000]
  expect chosen(Filter { level: :first }) == [1, 20]
  expect chosen(Filter { shift: :night }) == [20, 300, 4000]
  expect chosen(Filter { level: :first, shift: :night, excavator: :badger }) == []
}

test "a chart follows the other charts' choices, and not its own" {
  lost_tonnes = bars(pit(), Filter { shift: :night }, 80).map(bar => bar.ledger.lost_ore().tonnes)
  expect lost_tonnes == [20, 300, 0, 0, 1, 0, 320, 300, 20, 0]
}

test "choosing a group twice lets it go, and choosing another replaces it" {
  night = Filter { level: :first }.toggled(:shift, :shift(:night))
  expect night == Filter { level: :first, shift: :night }
  expect night.toggled(:shift, :shift(:night)) == Filter { level: :first }
  expect night.toggled(:shift, :shift(:day)) == Filter { level: :first, shift: :day }
}

test "choosing a crew keeps the level, and choosing it again lets just the crew go" {
  crew = Crew { excavator: :mole, shift: :night }
  night = Filter { level: :first, shift: :night }
  expect night.crew() is none and night.leaves_out_crews() and night.admits_crew(crew)
  expect night.toggled_crew(crew) == Filter { level: :first, shift: :night, excavator: :mole }
  expect night.toggled_crew(crew).crew() == crew
  expect night.toggled_crew(crew).toggled_crew(crew) == Filter { level: :first }
  expect not Filter { level: :first }.leaves_out_crews()
}
