// Who digs the rock.

pub table Shift | label: Str {
  day           | "Day shift"
  evening       | "Evening shift"
  night         | "Night shift"
}

pub table Excavator | label: Str {
  badger            | "Badger"
  mole              | "Mole"
  wombat            | "Wombat"
}

// A crew is one excavator on one shift.
pub data Crew { excavator: Excavator, shift: Shift }

pub const all_crews: List<Crew> =
  Excavator.all.flat_map(excavator => Shift.all.map(shift => Crew { excavator, shift }))

// A name such as "Mole on night shift".
pub fn Crew.name(self) -> Text { "{@excavator.label} on {@shift.label.lower_ascii()}" }
