// What each crew's digging cost. A crew is one excavator on one shift.
import ./filter { Filter }
import ./parcel { Excavator, Level, Parcel, Shift }
import ./prices { Prices, Stake }
import ./rock { Grade }
import ./stakes { Stakes, staked }

// `cost` is that of the crew's digging mistakes, and `saved` is what its luck saved.
pub data Charge { excavator: Excavator, shift: Shift, cost: Stake, saved: Stake }

pub fn Charge.net(self) -> Int { @cost - @saved }

// The stakes of the rock that a filter keeps and that went off the line, for the worse or for the
// better. Rock that went where the plan sent it is in neither.
pub spec fn strayed(
  parcels: [Parcel],
  filter: Filter,
  cutoff: Grade,
  prices: Prices,
  is_lucky: Bool,
) -> Int {
  parcels.sum(p => {
    is_off_line = p.is_dug() and p.sent_to() != some(p.planned)
    is_right = (p.grade >= cutoff) == (p.sent_to() == some(:mill))
    is_counted = filter.matches(p.level, p.dig()) and is_off_line and is_right == is_lucky
    if is_counted { prices.stake(p, cutoff) } else { 0 }
  })
}

// Whether a charge has all that its own crew sent off the line on these levels, and nothing else.
pub spec fn Charge.is_fair(
  self,
  parcels: [Parcel],
  level: Level?,
  cutoff: Grade,
  prices: Prices,
) -> Bool {
  own = Filter { level, shift: @shift, excavator: @excavator }
  @cost == strayed(parcels, own, cutoff, prices, false)
    and @saved == strayed(parcels, own, cutoff, prices, true)
}

spec fn Charge.comes_before(self, other: Charge) -> Bool {
  if @net() != other.net() { return @net() > other.net() }
  if @excavator != other.excavator { return Int(@excavator) < Int(other.excavator) }
  Int(@shift) <= Int(other.shift)
}

// Of the filters, this is given only the level, so the other two can't change it.
pub fn charges(parcels: [Parcel], level: Level?, cutoff: Grade, prices: Prices) -> List<Charge> {
  claim every excavator: Excavator {
    every shift: Shift {
      result.count(it => it.excavator == excavator and it.shift == shift) == 1
    }
  }

  claim every charge in result { charge.is_fair(parcels, level, cutoff, prices) }
  claim every i in 1..result.size { result[i - 1].comes_before(result[i]) }

  Excavator.all
    .flat_map(
      excavator => Shift.all.map(shift => Charge(parcels, level, excavator, shift, cutoff, prices))
    )
    .sorted_by(charge => (-charge.net(), Int(charge.excavator), Int(charge.shift)))
}

fn Charge.new(
  parcels: [Parcel],
  level: Level?,
  excavator: Excavator,
  shift: Shift,
  cutoff: Grade,
  prices: Prices,
) -> Charge {
  claim result.excavator == excavator and result.shift == shift
  claim result.is_fair(parcels, level, cutoff, prices)

  own = Filter { level, shift, excavator }
  stakes = Stakes(own.apply(parcels), cutoff, prices)
  proof strayed_by_fate(parcels, own, cutoff, prices)
  Charge { excavator, shift, cost: stakes.by_digging(), saved: stakes.saved() }
}

pub proof fn strayed_by_fate(parcels: [Parcel], filter: Filter, cutoff: Grade, prices: Prices) {
  spec kept = parcels.filter(p => filter.matches(p.level, p.dig()))
  claim strayed(parcels, filter, cutoff, prices, false)
    == staked(kept, cutoff, prices, :lost_by_digging)
      + staked(kept, cutoff, prices, :waste_by_digging)
  claim strayed(parcels, filter, cutoff, prices, true)
    == staked(kept, cutoff, prices, :ore_rescued) + staked(kept, cutoff, prices, :waste_avoided)

  if parcels.size > 0 {
    strayed_by_fate(parcels[..parcels.size - 1], filter, cutoff, prices)
  }
}

// Whether the filter keeps this crew's rock. One with no shift and no excavator keeps every crew's.
pub fn Charge.matches(self, filter: Filter) -> Bool {
  (filter.shift else @shift) == @shift and (filter.excavator else @excavator) == @excavator
}

pub fn Charge.is_chosen(self, filter: Filter) -> Bool {
  filter.shift == @shift and filter.excavator == @excavator
}

// Chooses this crew, or lets its shift and its excavator go if it's already chosen.
pub fn Charge.toggle(self, filter: Filter) -> Filter {
  if @is_chosen(filter) {
    Filter { level: filter.level }
  } else {
    Filter { level: filter.level, shift: @shift, excavator: @excavator }
  }
}
