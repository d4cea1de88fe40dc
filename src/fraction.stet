// Exact fractions, and how they're printed.

pub type Denominator = Int where it > 0

// A fraction isn't kept in lowest terms, so `==` compares its parts and not its value.
pub data Fraction { numerator: i128, denominator: Denominator } where numerator > i128.min_value()

pub fn Fraction.is_negative(self) -> Bool { @numerator < 0 }

pub fn Fraction.negated(self) -> Fraction { Fraction { ..self, numerator: -@numerator } }

pub fn Fraction.minus(self, whole: Int) -> Fraction {
  proved require -(1 << 125) <= @numerator <= (1 << 125)

  Fraction { ..self, numerator: @numerator - i128(whole) * @denominator }
}

// Writes a mixed number in lowest terms, such as "-12 1/3", which is exact and still shows its size
// at a glance. The sign belongs to the whole number and the fraction together.
pub fn Fraction.mixed(self) -> Text {
  sign = if @is_negative() { "-" } else { "" }
  whole = @numerator.abs() / @denominator
  remainder = Int(@numerator.abs() % @denominator)
  if remainder == 0 { return "{sign}{whole}" }

  divisor = remainder.gcd(@denominator)
  proper = "{remainder / divisor}/{@denominator / divisor}"
  if whole == 0 { "{sign}{proper}" } else { "{sign}{whole} {proper}" }
}
