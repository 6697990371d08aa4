// What each crew's digging cost.
import ./crew { Crew, all_crews }
import ./filter { Filter }
import ./parcel { Level, Parcel }
import ./prices { Prices, Stake }
import ./rock { Grade }
import ./stakes { Stakes, staked }

part proofs/charges

// `cost` is that of the crew's digging mistakes, and `saved` is what its luck saved.
pub data Charge { crew: Crew, cost: Stake, saved: Stake }

pub fn Charge.net(self) -> Int { @cost - @saved }

// The stakes of the rock that a filter keeps and that went off the line, for the worse or for the
// better. Rock that went where the plan sent it is in neither.
pub spec fn strayed(
  parcels: [Parcel],
  filter: Filter,
  cutoff: Grade,
  prices: Prices,
  is_lucky: Bool,
) -> Int {
  parcels.sum(p => {
    is_off_line = p.is_dug() and p.sent_to() != some(p.planned)
    is_right = (p.grade >= cutoff) == (p.sent_to() == some(:mill))
    is_counted = filter.matches(p.level, p.dig()) and is_off_line and is_right == is_lucky
    if is_counted { prices.stake(p, cutoff) } else { 0 }
  })
}

// Whether a charge has all that its own crew sent off the line on these levels, and nothing else.
pub spec fn Charge.is_fair(
  self,
  parcels: [Parcel],
  level: Level?,
  cutoff: Grade,
  prices: Prices,
) -> Bool {
  own = Filter { level, shift: @crew.shift, excavator: @crew.excavator }
  @cost == strayed(parcels, own, cutoff, prices, false)
    and @saved == strayed(parcels, own, cutoff, prices, true)
}

spec fn Charge.comes_before(self, other: Charge) -> Bool {
  if @net() != other.net() { return @net() > other.net() }
  if @crew.excavator != other.crew.excavator {
    return Int(@crew.excavator) < Int(other.crew.excavator)
  }

  Int(@crew.shift) <= Int(other.crew.shift)
}

// Of the filters, this is given only the level, so the other two can't change it.
pub fn charges(parcels: [Parcel], level: Level?, cutoff: Grade, prices: Prices) -> List<Charge> {
  claim every crew: Crew { result.count(it => it.crew == crew) == 1 }
  claim every charge in result { charge.is_fair(parcels, level, cutoff, prices) }
  claim every i in 1..result.size { result[i - 1].comes_before(result[i]) }

  all_crews
    .map(crew => Charge(parcels, level, crew, cutoff, prices))
    .sorted_by(charge => (-charge.net(), Int(charge.crew.excavator), Int(charge.crew.shift)))
}

fn Charge.new(
  parcels: [Parcel],
  level: Level?,
  crew: Crew,
  cutoff: Grade,
  prices: Prices,
) -> Charge {
  claim result.crew == crew
  claim result.is_fair(parcels, level, cutoff, prices)

  own = Filter { level }.only_crew(crew)
  stakes = Stakes(own.apply(parcels), cutoff, prices)
  proof strayed_by_fate(parcels, own, cutoff, prices)
  Charge { crew, cost: stakes.by_digging(), saved: stakes.saved() }
}
