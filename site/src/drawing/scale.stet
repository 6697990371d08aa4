// The scale of a chart's bars, for the waterfall and the crews. It runs between round numbers, and
// needn't start at zero.

pub data Scale { low: Int, high: Int } where low < high

// Both ends are multiples of `unit`.
pub fn Scale.new(amounts: [Int], unit: Int) -> Scale {
  require unit > 0
  claim every amount in amounts { result.low <= amount < result.high }

  Scale {
    low: (amounts.min() else 0).floor_div(unit) * unit,
    high: (amounts.max() else 0).floor_div(unit) * unit + unit,
  }
}

// The least power of ten that spans the amounts in twenty steps.
pub fn unit_for(amounts: [Int]) -> Int {
  spread = (amounts.max() else 0) - (amounts.min() else 0)
  var unit = 1
  while spread > 20 * unit { unit *= 10 }
  unit
}

pub fn Scale.percent(self, amount: Int) -> F64 {
  (100.0 * F64(amount - @low) / F64(@high - @low)).round_to(2)
}

expect Scale([0, -719], 100) == Scale { low: -800, high: 100 }
expect unit_for([0, -719]) == 100 and unit_for([5000, 5020]) == 1 and unit_for([]) == 1
