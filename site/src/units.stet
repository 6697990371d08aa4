// How figures are written on the page.
import ./rules/rock { Gold, Grade, Tonnes }

pub fn tonnes(amount: Tonnes) -> Text { "{amount.with_commas()} t" }

// Writes 1234 as "12.34".
pub fn hundredths(number: Int) -> Text {
  "{(number / 100).with_commas()}.{(number % 100).zero_pad(2)}"
}

// No rock has no grade, which isn't the same as a grade of zero.
pub fn grade(value: Grade?) -> Text {
  if value is some(known) { "{hundredths(known)} g/t" } else { "–" }
}

pub fn grams(gold: Gold) -> Text { "{hundredths(gold)} g" }

pub fn gold(amount: Gold) -> Text {
  // Under 1,000 g it's written exactly, in grams, and from there up it's in kilograms.
  claim if amount < 100_000 { result == "{amount / 100}.{(amount % 100).zero_pad(2)} g" }
  claim result.ends_with(" kg") == (amount >= 100_000)

  // Gold that's there is never written as zero.
  claim (result == "0.00 g" or result == "0.00 kg") == (amount == 0)

  if amount < 100_000 { grams(amount) } else { "{hundredths((amount + 500) / 1000)} kg" }
}

pub fn dollars(amount: Int) -> Text {
  "{if amount < 0 { "−" } else { "" }}${amount.abs().with_commas()}"
}

pub fn percent(part: Int, whole: Int) -> Text {
  if whole == 0 { "–" } else { "{(100.0 * F64(part) / F64(whole)).to_fixed(1)}%" }
}

expect tonnes(12_345) == "12,345 t"
expect grade(5) == "0.05 g/t" and grade(0) == "0.00 g/t" and grade(none) == "–"
expect gold(1) == "0.01 g" and gold(99_999) == "999.99 g" and gold(100_000) == "1.00 kg"
expect gold(1_234_499) == "12.34 kg" and gold(1_234_500) == "12.35 kg"
expect dollars(1234) == "$1,234" and dollars(-1234) == "−$1,234" and dollars(0) == "$0"
expect percent(1, 3) == "33.3%" and percent(0, 0) == "–"
