fn mixed(numerator: i128, denominator: Denominator) -> Text {
  Fraction { numerator, denominator }.mixed()
}

test "a fraction prints as a mixed number in lowest terms" {
  expect mixed(0, 7) == "0"
  expect mixed(-12, 4) == "-3"
  expect mixed(4, 6) == "2/3"
  expect mixed(-4, 6) == "-2/3"
  expect mixed(74, 6) == "12 1/3"
  expect mixed(-74, 6) == "-12 1/3"
  expect mixed(-i128.max_value(), 2) == "-85070591730234615865843651857942052863 1/2"
}

fn number(digits: Str) -> i128 { i128.parse(digits) }

test "what's printed has the fraction's exact value" (numerator: Int, denominator: Denominator) {
  text = mixed(numerator, denominator)
  var whole: i128 = 0, above: i128 = 0, below: i128 = 1
  for word in text.trim_prefix("-").words() {
    match word.cut('/') {
      (top, some(bottom)) => {
        above = number(top)
        below = number(bottom)
      }
      (digits, none) => whole = number(digits)
    }
  }

  sign = if text.starts_with("-") { -1 } else { 1 }
  expect above < below and Int(above).gcd(Int(below)) == 1
  expect sign * (whole * below + above) * denominator == numerator * below
}
