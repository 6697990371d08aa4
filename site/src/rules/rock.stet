// Amounts of rock, and how rich they are. Everything is a whole number, so no sum ever drifts.

pub type Tonnes = Int where it >= 0

// Gold is counted in hundredths of a gram.
pub type Gold = Int where it >= 0

// A grade is the gold in one tonne, so 80 is 0.80 g/t.
pub type Grade = Int where it >= 0

// An amount of rock holds no grade of its own, so there are no grades to average by mistake.
pub data Rock { tonnes: Tonnes = 0, gold: Gold = 0 }

// The two things that the accounts add up. A claim about every measure is about both.
pub type Measure = tonnes | gold

pub spec fn Rock.amount(self, measure: Measure) -> Int {
  match measure {
    :tonnes => @tonnes
    :gold => @gold
  }
}

pub fn Rock.at_grade(tonnes: Tonnes, grade: Grade) -> Rock { Rock { tonnes, gold: tonnes * grade } }

pub fn Rock.plus(self, other: Rock) -> Rock {
  Rock { tonnes: @tonnes + other.tonnes, gold: @gold + other.gold }
}

// All the gold over all the tonnes, to the nearest hundredth of a gram. Every average on the page
// comes from here.
pub fn Rock.grade(self) -> Grade? {
  claim (result is none) == (@tonnes == 0)
  claim if result is some(grade) { -@tonnes < 2 * (grade * @tonnes - @gold) <= @tonnes }

  if @tonnes == 0 { return none }
  (2 * @gold + @tonnes) / (2 * @tonnes)
}

// Blending can't make rock richer than its richest part, or poorer than its poorest.
pub proof fn blend_lies_between(poor: Rock, rich: Rock, low: Grade, high: Grade) {
  require poor.gold == poor.tonnes * low and rich.gold == rich.tonnes * high and low <= high
  claim if poor.plus(rich).grade() is some(grade) { low <= grade <= high }
}

// Shares out whole tonnes in proportion to the areas. What one share gains or loses by rounding is
// carried into the next, so none goes missing.
pub fn share_out(tonnes: Tonnes, areas: [Size]) -> List<Tonnes> {
  require areas.sum() > 0
  claim result.size == areas.size and result.sum() == tonnes

  // No share is as much as a tonne away from its exact value.
  claim every i in 0..areas.size {
    -areas.sum() < result[i] * areas.sum() - tonnes * areas[i] < areas.sum()
  }

  whole: Int = areas.sum()

  // Starting from half a tonne rounds to the nearest. Rounding down would favour the last share.
  half = whole / 2
  var shares = List<Tonnes>(), carry = half
  for at, area in areas {
    invariant 0 <= carry < whole
    invariant shares.sum() * whole + carry == tonnes * areas[..at].sum() + half

    due = tonnes * area + carry
    shares.push(due / whole)
    carry = due % whole
  }

  shares
}
