// Choosing rock by its level, its shift and its excavator.
import ./block { Block }
import ./crew { Crew, Excavator, Shift }
import ./ledger { Ledger, holds, tally }
import ./parcel { Dig, Fate, Level, Parcel }
import ./rock { Grade, Measure }

part proofs/filter

pub table Chart | label: Str {
  level         | "Level"
  shift         | "Shift"
  excavator     | "Excavator"
}

// What one bar of a chart stands for.
pub type Group = level(Level) | shift(Shift) | excavator(Excavator)

pub fn Chart.groups(self) -> List<Group> {
  match self {
    :level => [:level(:first), :level(:second), :level(:third), :level(:fourth)]
    :shift => [:shift(:day), :shift(:evening), :shift(:night)]
    :excavator => [:excavator(:badger), :excavator(:mole), :excavator(:wombat)]
  }
}

pub fn Group.label(self) -> Str {
  match self {
    :level(level) => level.label
    :shift(shift) => shift.label
    :excavator(excavator) => excavator.label
  }
}

pub data Filter { level: Level? = none, shift: Shift? = none, excavator: Excavator? = none }

pub fn Filter.only(self, group: Group) -> Filter {
  claim result.level == if group is :level(level) { some(level) } else { @level }
  claim result.shift == if group is :shift(shift) { some(shift) } else { @shift }
  claim result.excavator
    == if group is :excavator(excavator) { some(excavator) } else { @excavator }

  match group {
    :level(level) => Filter { ..self, level }
    :shift(shift) => Filter { ..self, shift }
    :excavator(excavator) => Filter { ..self, excavator }
  }
}

pub fn Filter.without(self, chart: Chart) -> Filter {
  claim result.level == if chart == :level { none } else { @level }
  claim result.shift == if chart == :shift { none } else { @shift }
  claim result.excavator == if chart == :excavator { none } else { @excavator }

  match chart {
    :level => Filter { ..self, level: none }
    :shift => Filter { ..self, shift: none }
    :excavator => Filter { ..self, excavator: none }
  }
}

pub fn Filter.has(self, group: Group) -> Bool { @only(group) == self }

// Chooses a group, or lets it go if it's already chosen.
pub fn Filter.toggled(self, chart: Chart, group: Group) -> Filter {
  if @has(group) { @without(chart) } else { @only(group) }
}

// The one crew that's chosen, if both its shift and its excavator are.
pub fn Filter.crew(self) -> Crew? { Crew { excavator: try @excavator, shift: try @shift } }

// Whether a shift or an excavator is chosen.
pub fn Filter.leaves_out_crews(self) -> Bool { @shift is not none or @excavator is not none }

pub fn Filter.only_crew(self, crew: Crew) -> Filter {
  Filter { level: @level, shift: crew.shift, excavator: crew.excavator }
}

// Chooses a crew, or lets its shift and its excavator go if it's already chosen.
pub fn Filter.toggled_crew(self, crew: Crew) -> Filter {
  if @crew() == crew { Filter { level: @level } } else { @only_crew(crew) }
}

// Rock has to match every choice. Rock in the ground has no crew yet, so only its level can leave
// it out.
pub spec fn Filter.matches(self, level: Level, dig: Dig?) -> Bool {
  is_on_level = @level is none or @level == some(level)
  is_on_shift = dig is none or @shift is none or @shift == dig?.crew.shift
  is_by_excavator = dig is none or @excavator is none or @excavator == dig?.crew.excavator
  is_on_level and is_on_shift and is_by_excavator
}

fn Filter.admits(self, level: Level, dig: Dig?) -> Bool {
  claim result == @matches(level, dig)

  if @level is some(chosen) and chosen != level { return false }
  @admits_crew(dig?.crew else return true)
}

pub fn Filter.admits_crew(self, crew: Crew) -> Bool {
  (@shift else crew.shift) == crew.shift and (@excavator else crew.excavator) == crew.excavator
}

pub fn Filter.admits_block(self, block: Block, day: Int) -> Bool {
  // The plan and the table choose whole blocks, and so get the same rock as the totals do.
  claim result == @matches(block.place.level, if block.is_dug_by(day) { block.dig } else { none })

  @admits(block.place.level, block.dig_by(day))
}

fn Filter.admits_parcel(self, parcel: Parcel) -> Bool { @admits(parcel.level, parcel.dig()) }

pub fn Filter.apply(self, parcels: [Parcel]) -> List<Parcel> {
  claim result == parcels.filter(parcel => @matches(parcel.level, parcel.dig()))

  parcels.filter(parcel => @admits_parcel(parcel))
}

// Whether a ledger has, under each fate, just the tonnes and the gold of the chosen parcels.
pub spec fn Filter.is_entered_in(self, ledger: Ledger, parcels: [Parcel], cutoff: Grade) -> Bool {
  every fate: Fate {
    holds(ledger.of(fate), parcels, p => @matches(p.level, p.dig()) and p.fate(cutoff) == fate)
  }
}

pub fn Filter.accounts(self, parcels: [Parcel], cutoff: Grade) -> Ledger {
  claim @is_entered_in(result, parcels, cutoff)

  tally(@apply(parcels), cutoff)
}

pub data Bar { chart: Chart, group: Group, ledger: Ledger }

// Each bar has the accounts that the page would show if its group were chosen. So a chart follows
// what's chosen in the other two, and keeps all of its own bars.
pub fn bars(parcels: [Parcel], filter: Filter, cutoff: Grade) -> List<Bar> {
  claim every chart: Chart {
    result.filter(bar => bar.chart == chart).map(bar => bar.group) == chart.groups()
  }

  claim every bar in result {
    filter.only(bar.group).is_entered_in(bar.ledger, parcels, cutoff)
  }

  var all = List<Bar>()
  for i, chart in Chart.all {
    invariant every other: Chart {
      all.filter(bar => bar.chart == other).map(bar => bar.group)
        == if Int(other) < i { other.groups() } else { [] }
    }

    all.append(chart.groups()
      .map(group => Bar { chart, group, ledger: filter.only(group).accounts(parcels, cutoff) }))
  }

  all
}

// A chart neither drops dug rock nor counts it twice. Its bars add up to the totals that the other
// charts' choices leave, for each dug fate.
pub proof fn bars_add_up(
  parcels: [Parcel],
  filter: Filter,
  cutoff: Grade,
  chart: Chart,
  fate: Fate,
  measure: Measure,
) {
  require fate != :not_dug

  spec own = bars(parcels, filter, cutoff).filter(bar => bar.chart == chart)
  spec totals = filter.without(chart).accounts(parcels, cutoff)
  claim own.sum(bar => bar.ledger.of(fate).amount(measure)) == totals.of(fate).amount(measure)

  groups_add_up(filter, chart, parcels, cutoff, fate, measure)
  prove own.map(bar => bar.group) == chart.groups()
  prove every bar in own {
    bar.ledger.of(fate).amount(measure)
      == filter.only(bar.group).total(parcels, cutoff, fate, measure)
  }

  prove totals.of(fate).amount(measure)
    == filter.without(chart).total(parcels, cutoff, fate, measure)
}

// The tonnes or the gold of the chosen parcels that met one fate.
pub spec fn Filter.total(
  self,
  parcels: [Parcel],
  cutoff: Grade,
  fate: Fate,
  measure: Measure,
) -> Int {
  parcels.sum(p => if @matches(p.level, p.dig()) and p.fate(cutoff) == fate {
    p.amount(measure)
  } else {
    0
  })
}
