// Exact fractions, and how they're printed.

pub type Denominator = Int where it > 0

// A fraction isn't kept in lowest terms, so `==` compares its parts and not its value.
pub data Fraction { numerator: i128, denominator: Denominator } where numerator > i128.min_value()

pub fn Fraction.is_negative(self) -> Bool { @numerator < 0 }

pub fn Fraction.negated(self) -> Fraction { Fraction { ..self, numerator: -@numerator } }

pub fn Fraction.minus(self, whole: Int) -> Fraction {
  proved require -(1 << 125) <= @numerator <= (1 << 125)

  Fraction { ..self, numerator: @numerator - i128(whole) * @denominator }
}

// Writes a mixed number in lowest terms, such as "-12 1/3", which is exact and still shows its size
// at a glance. The sign belongs to the whole number and the fraction together.
pub fn Fraction.mixed(self) -> Text {
  claim spells(result, @numerator, @denominator)

  sign = if @is_negative() { "-" } else { "" }
  whole = @numerator.abs() / @denominator
  remainder = Int(@numerator.abs() % @denominator)
  if remainder == 0 {
    proof mixed_spells(Mixed { is_negative: @is_negative(), whole, above: 0, below: 1 }, self)
    return "{sign}{whole}"
  }

  divisor = remainder.gcd(@denominator)
  spec above = remainder / divisor
  spec below = @denominator / divisor
  prove above * divisor == remainder and below * divisor == @denominator
  prove above * @denominator == remainder * below
  proof mixed_spells(Mixed { is_negative: @is_negative(), whole, above, below }, self)
  proper = "{remainder / divisor}/{@denominator / divisor}"
  if whole == 0 { "{sign}{proper}" } else { "{sign}{whole} {proper}" }
}

// A mixed number as its reader understands it: a sign, a whole number, and `above` over `below`.
pub spec data Mixed { is_negative: Bool, whole: Int, above: Int, below: Int }
  where whole >= 0 and 0 <= above < below

pub spec fn Mixed.written(self) -> [u8] {
  sign = if @is_negative { "-" } else { "" }
  if @above == 0 { return "{sign}{@whole}" }
  if @whole == 0 { "{sign}{@above}/{@below}" } else { "{sign}{@whole} {@above}/{@below}" }
}

pub spec fn Mixed.equals(self, numerator: Int, denominator: Int) -> Bool {
  @is_negative == (numerator < 0)
    and (@whole * @below + @above) * denominator == max(numerator, -numerator) * @below
}

// The text is a mixed number whose value is exactly numerator / denominator.
pub spec fn spells(text: [u8], numerator: Int, denominator: Int) -> Bool {
  opaque

  any number: Mixed {
    text == number.written() and number.equals(numerator, denominator)
  }
}

proof fn mixed_spells(number: Mixed, fraction: Fraction) {
  require number.equals(fraction.numerator, fraction.denominator)
  claim spells(number.written(), fraction.numerator, fraction.denominator)
}
