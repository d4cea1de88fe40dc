import ./fraction { Denominator }

// Returns the length in millimeters, rounded to its floor and to its ceiling.
fn bounds(numerator: i128, denominator: Denominator) -> (Text, Text) {
  length = Fraction { numerator, denominator }
  (Unit.mm.write(length, :floor), Unit.mm.write(length, :ceiling))
}

test "a length in micrometers is exact" {
  length = Fraction { numerator: -74, denominator: 6 }
  expect Unit.um.write(length, each(Rounding.all)) == "-12 1/3"
  expect Unit.um.write_whole(-150) == "-150"
}

test "millimeters have three places, and a digit before the point" {
  expect Unit.mm.write_whole(0) == "0.000"
  expect Unit.mm.write_whole(-7) == "-0.007"
  expect Unit.mm.write_whole(-150) == "-0.150"
  expect Unit.mm.write_whole(1050) == "1.050"
  expect Unit.mm.write_whole(12_000_000) == "12000.000"
  expect bounds(-i128.max_value(), 1).0 == "-170141183460469231731687303715884105.727"
}

test "any part of a micrometer is rounded the way that's asked" {
  expect bounds(11, 5) == ("0.002", "0.003")
  expect bounds(-11, 5) == ("-0.003", "-0.002")
  expect bounds(1999, 2) == ("0.999", "1.000")
  expect bounds(-1999, 2) == ("-1.000", "-0.999")
  expect bounds(-12, 4) == ("-0.003", "-0.003")
}

test "a length that's rounded to zero has no sign" {
  expect bounds(-1, Int.max_value()) == ("-0.001", "0.000")
  expect bounds(1, Int.max_value()) == ("0.000", "0.001")
}
