// The units that a length can be shown in, and how it's written in each.
import ./fraction { Fraction, spells }

pub type Unit = um | mm

// Toward the next lower number or the next higher one, whatever the sign.
pub type Rounding = floor | ceiling

// Writes a length that's given in micrometers. It's only rounded if it's written in millimeters.
pub fn Unit.write(self, length: Fraction, rounding: Rounding) -> Text {
  claim shows(result, length.numerator, length.denominator, self, rounding)

  match self {
    :um => length.mixed()
    :mm => millimeters(rounded(length, rounding))
  }
}

pub fn Unit.write_whole(self, micrometers: Int) -> Text {
  claim shows_whole(result, micrometers, self)

  match self {
    :um => "{micrometers}"
    :mm => millimeters(micrometers)
  }
}

fn rounded(length: Fraction, rounding: Rounding) -> i128 {
  match rounding {
    :floor => length.numerator.floor_div(length.denominator)
    :ceiling => -(-length.numerator).floor_div(length.denominator)
  }
}

fn millimeters(micrometers: i128) -> Text {
  claim result == Millimeters { thousandths: micrometers }.written()

  sign = if micrometers < 0 { "-" } else { "" }
  whole = (micrometers / 1000).abs()
  thousandths = Int(micrometers % 1000).abs()
  "{sign}{whole}.{thousandths.zero_pad(3)}"
}

// A length with three decimal places, as its reader understands it. A thousandth is a micrometer.
pub spec data Millimeters { thousandths: Int }

pub spec fn Millimeters.written(self) -> [u8] {
  opaque

  sign = if @thousandths < 0 { "-" } else { "" }
  size = max(@thousandths, -@thousandths)
  "{sign}{size / 1000}." + zero_padded(size % 1000, 3)
}

// The text is numerator / denominator micrometers. In millimeters, it may be off by less than a
// micrometer, but only in the direction of the rounding.
pub spec fn shows(
  text: [u8],
  numerator: Int,
  denominator: Int,
  unit: Unit,
  rounding: Rounding,
) -> Bool {
  opaque

  if unit == :um { return spells(text, numerator, denominator) }
  any shown: Millimeters {
    text == shown.written() and match rounding {
      :floor => 0 <= numerator - shown.thousandths * denominator < denominator
      :ceiling => 0 <= shown.thousandths * denominator - numerator < denominator
    }
  }
}

pub spec fn shows_whole(text: [u8], micrometers: Int, unit: Unit) -> Bool {
  if unit == :um {
    text == "{micrometers}"
  } else {
    text == Millimeters { thousandths: micrometers }.written()
  }
}
