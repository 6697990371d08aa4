part of filter

proof fn groups_add_up(
  filter: Filter,
  chart: Chart,
  parcels: [Parcel],
  cutoff: Grade,
  fate: Fate,
  measure: Measure,
) {
  require fate != :not_dug
  claim chart.groups().sum(group => filter.only(group).total(parcels, cutoff, fate, measure))
    == filter.without(chart).total(parcels, cutoff, fate, measure)
}
