// A parcel is a block, or a piece of one, as the accounts see it. This file says what became of it.
import ./crew { Crew }
import ./rock { Grade, Measure, Rock, Tonnes }

pub table Level | label: Str  | elevation: Int {
  first         | "420 level" | 420
  second        | "410 level" | 410
  third         | "400 level" | 400
  fourth        | "390 level" | 390
}

// When a block was dug, and by whom.
pub data Dig { day: Int, crew: Crew }

pub type Destination = mill | dump

// Rock that has been dug has one destination, and rock that hasn't has none.
pub type Whereabouts = in_ground | hauled(dig: Dig, to: Destination)

pub data Parcel {
  level: Level,
  tonnes: Tonnes,
  grade: Grade,
  planned: Destination,
  whereabouts: Whereabouts,
}

pub fn Parcel.rock(self) -> Rock {
  claim every measure: Measure { result.amount(measure) == @amount(measure) }

  Rock.at_grade(@tonnes, @grade)
}

pub spec fn Parcel.amount(self, measure: Measure) -> Int {
  opaque

  match measure {
    :tonnes => @tonnes
    :gold => @tonnes * @grade
  }
}

pub fn Parcel.is_dug(self) -> Bool { @whereabouts != :in_ground }

pub fn Parcel.dig(self) -> Dig? {
  if @whereabouts is :hauled(dig, _) { dig } else { none }
}

pub fn Parcel.sent_to(self) -> Destination? {
  match @whereabouts {
    :in_ground => none
    :hauled(_, to) => to
  }
}

// The last two dug fates are lucky: the plan was wrong, and digging off the line put it right.
pub table Fate     | label: Str {
  ore_milled       | "Ore milled"
  waste_dumped     | "Waste dumped"
  lost_by_plan     | "Ore lost by the plan"
  lost_by_digging  | "Ore lost by digging"
  waste_by_plan    | "Waste milled by the plan"
  waste_by_digging | "Waste milled by digging"
  ore_rescued      | "Ore milled by luck"
  waste_avoided    | "Waste dumped by luck"
  not_dug          | "Not dug yet"
}

// The fates of rock that ended up in the wrong place.
pub const mistakes: List<Fate> = [
  :lost_by_plan, :lost_by_digging, :waste_by_plan, :waste_by_digging,
]

// The fates of rock that was put right by digging off the line.
pub const strokes_of_luck: List<Fate> = [:ore_rescued, :waste_avoided]

pub table fate_when(is_ore: Bool, planned: Destination, sent: Destination?) -> Fate {
  _     | _     | none        => :not_dug
  true  | :mill | some(:mill) => :ore_milled
  true  | :mill | some(:dump) => :lost_by_digging
  true  | :dump | some(:dump) => :lost_by_plan
  true  | :dump | some(:mill) => :ore_rescued
  false | :dump | some(:dump) => :waste_dumped
  false | :dump | some(:mill) => :waste_by_digging
  false | :mill | some(:mill) => :waste_by_plan
  false | :mill | some(:dump) => :waste_avoided
}

// The cut-off is the least grade that's worth milling, so rock that's exactly on it is ore.
pub fn Parcel.fate(self, cutoff: Grade) -> Fate {
  // Rock in the ground is never counted as lost, or as anything else.
  claim (result == :not_dug) == (@whereabouts == :in_ground)

  // No crew is blamed for rock that went where the plan sent it, nor the plan for rock that didn't.
  claim if result is :lost_by_digging | :waste_by_digging { @sent_to() != some(@planned) }
  claim if result is :lost_by_plan | :waste_by_plan { @sent_to() == some(@planned) }

  fate_when(@grade >= cutoff, @planned, @sent_to())
}
