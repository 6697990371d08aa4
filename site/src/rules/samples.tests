// A handful of parcels whose accounts can be worked out by hand.
import ./crew { Crew }
import ./parcel { Destination, Dig, Parcel }
import ./rock { Grade, Tonnes }

pub const first_dig = Dig { day: 1, crew: Crew { excavator: :badger, shift: :day } }

pub fn hauled(tonnes: Tonnes, grade: Grade, planned: Destination, to: Destination) -> Parcel {
  Parcel { level: :first, tonnes, grade, planned, whereabouts: :hauled(first_dig, to) }
}

// At a cut-off of 0.80 g/t, there's one parcel for each fate, and no two weigh the same.
pub fn one_of_each() -> List<Parcel> {
  [
    hauled(1000, 200, :mill, :mill),
    hauled(2000, 10, :dump, :dump),
    hauled(50, 100, :dump, :dump),
    hauled(100, 300, :mill, :dump),
    hauled(200, 50, :mill, :mill),
    hauled(300, 20, :dump, :mill),
    hauled(10, 80, :dump, :mill),
    hauled(20, 70, :mill, :dump),
    Parcel { level: :first, tonnes: 700, grade: 900, planned: :dump, whereabouts: :in_ground },
  ]
}
