// Choosing rock by its level, its shift and its excavator.
import ./block { Block }
import ./ledger { Ledger, tally }
import ./parcel { Dig, Excavator, Level, Parcel, Shift }
import ./rock { Grade }

pub table Chart | label: Str {
  level         | "Level"
  shift         | "Shift"
  excavator     | "Excavator"
}

// What one bar of a chart stands for.
pub type Group = level(Level) | shift(Shift) | excavator(Excavator)

pub fn Chart.groups(self) -> List<Group> {
  match self {
    :level => [:level(:first), :level(:second), :level(:third), :level(:fourth)]
    :shift => [:shift(:day), :shift(:evening), :shift(:night)]
    :excavator => [:excavator(:badger), :excavator(:mole), :excavator(:wombat)]
  }
}

pub fn Group.label(self) -> Str {
  match self {
    :level(level) => level.label
    :shift(shift) => shift.label
    :excavator(excavator) => excavator.label
  }
}

pub data Filter { level: Level? = none, shift: Shift? = none, excavator: Excavator? = none }

pub fn Filter.only(self, group: Group) -> Filter {
  match group {
    :level(level) => Filter { ..self, level }
    :shift(shift) => Filter { ..self, shift }
    :excavator(excavator) => Filter { ..self, excavator }
  }
}

pub fn Filter.without(self, chart: Chart) -> Filter {
  match chart {
    :level => Filter { ..self, level: none }
    :shift => Filter { ..self, shift: none }
    :excavator => Filter { ..self, excavator: none }
  }
}

pub fn Filter.has(self, group: Group) -> Bool { @only(group) == self }

// Chooses a group, or lets it go if it's already chosen.
pub fn Filter.toggled(self, chart: Chart, group: Group) -> Filter {
  if @has(group) { @without(chart) } else { @only(group) }
}

// Rock in the ground has no crew yet, so only its level can leave it out.
fn Filter.admits(self, level: Level, dig: Dig?) -> Bool {
  if @level is some(chosen) and chosen != level { return false }
  crew = dig else return true
  (@shift else crew.shift) == crew.shift and (@excavator else crew.excavator) == crew.excavator
}

pub fn Filter.admits_block(self, block: Block, day: Int) -> Bool {
  @admits(block.place.level, block.dig_by(day))
}

fn Filter.admits_parcel(self, parcel: Parcel) -> Bool { @admits(parcel.level, parcel.dig()) }

pub fn Filter.apply(self, parcels: [Parcel]) -> List<Parcel> {
  parcels.filter(parcel => @admits_parcel(parcel))
}

// A chart neither drops dug rock nor counts it twice.
pub proof fn each_parcel_is_in_one_bar(filter: Filter, chart: Chart, parcel: Parcel) {
  require parcel.is_dug()

  spec bars = chart.groups().count(group => filter.only(group).admits_parcel(parcel))
  claim bars == if filter.without(chart).admits_parcel(parcel) { 1 } else { 0 }
}

pub data Bar { chart: Chart, group: Group, ledger: Ledger }

// Each bar has the accounts that the page would show if its group were chosen. So a chart follows
// what's chosen in the other two, and keeps all of its own bars.
pub fn bars(parcels: [Parcel], filter: Filter, cutoff: Grade) -> List<Bar> {
  Chart.all.flat_map(chart => chart.groups()
    .map(group => Bar { chart, group, ledger: tally(filter.only(group).apply(parcels), cutoff) }))
}
