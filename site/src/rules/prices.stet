// What gold is worth, and so what's at stake in a piece of rock. Money is in whole numbers too.
import ./parcel { Parcel }
import ./rock { Grade }

// The gold price is in dollars a gram.
pub const least_price = 20
pub const most_price = 300
pub type Price = Int where least_price <= it <= most_price

// The recovery is the percentage of its feed's gold that the mill gets out.
pub const least_recovery = 50
pub const most_recovery = 100
pub type Recovery = Int where least_recovery <= it <= most_recovery

pub data Prices { price: Price, recovery: Recovery }

pub const usual_prices = Prices { price: 100, recovery: 90 }

// A stake is in dollars, and so is a sum of them.
pub type Stake = Int where it >= 0

// Whether `rounded` is `exact` over `unit`, to the nearest whole number, with halves going up.
spec fn is_nearest(rounded: Int, exact: Int, unit: Int) -> Bool {
  -unit < 2 * (rounded * unit - exact) <= unit
}

// What it costs to mill a tonne. One that's at the cut-off just pays for that.
pub fn Prices.milling_cents(self, cutoff: Grade) -> Int {
  claim is_nearest(result, cutoff * @price * @recovery, 100)

  (cutoff * @price * @recovery + 50) / 100
}

// A stake is tonnes × the gap between the grade and the cut-off × price × recovery. A grade and a
// recovery are both in hundredths, which makes 10,000 to the dollar.
pub spec fn Prices.is_stake(self, dollars: Int, tonnes: Int, grade: Int, cutoff: Int) -> Bool {
  gap = max(grade, cutoff) - min(grade, cutoff)
  is_nearest(dollars, tonnes * gap * @price * @recovery, 10_000)
}

// What a piece earns at the mill if it's ore, or loses there if it's waste.
pub fn Prices.stake(self, parcel: Parcel, cutoff: Grade) -> Stake {
  claim if parcel.is_dug() { @is_stake(result, parcel.tonnes, parcel.grade, cutoff) }
  claim if not parcel.is_dug() { result == 0 }

  if not parcel.is_dug() { return 0 }
  (parcel.tonnes * (parcel.grade - cutoff).abs() * @price * @recovery + 5000) / 10_000
}
