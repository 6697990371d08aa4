import ./crew { Excavator, Shift }
import ./parcel { Destination, Dig }
import ./prices { usual_prices }
import ./samples { first_dig, one_of_each }

fn names(all: [Charge]) -> List<Text> {
  all.map(it => "{it.crew.excavator.name} {it.crew.shift.name}")
}

test "a crew is charged for its digging less its luck, and not for the plan's mistakes" {
  all = charges(one_of_each(), none, 75, usual_prices)
  expect all[0] == Charge { crew: first_dig.crew, cost: 35_100, saved: 135 }
  expect all.map(it => it.net()) == [34_965, 0, 0, 0, 0, 0, 0, 0, 0]
  expect charges(one_of_each(), :second, 75, usual_prices).all(it => it.cost == 0 and it.saved == 0)
}

fn ore_sent(to: Destination, excavator: Excavator, shift: Shift) -> Parcel {
  Parcel {
    level: :first,
    tonnes: 10,
    grade: 100,
    planned: if to == :mill { :dump } else { :mill },
    whereabouts: :hauled(Dig { day: 1, crew: Crew { excavator, shift } }, to),
  }
}

test "the highest net cost comes first, and ties go by excavator and then by shift" {
  parcels = [
    ore_sent(:dump, :wombat, :day), ore_sent(:dump, :mole, :night), ore_sent(:mill, :badger, :day),
  ]
  expect names(charges(parcels, none, 80, usual_prices)) == [
    "mole night", "wombat day", "badger evening", "badger night", "mole day", "mole evening",
    "wombat evening", "wombat night", "badger day",
  ]
}
