// The units that a length can be shown in, and how it's written in each.
import ./fraction { Fraction }

pub type Unit = um | mm

// Toward the next lower number or the next higher one, whatever the sign.
pub type Rounding = floor | ceiling

// Writes a length that's given in micrometers. It's only rounded if it's written in millimeters.
pub fn Unit.write(self, length: Fraction, rounding: Rounding) -> Text {
  match self {
    :um => length.mixed()
    :mm => millimeters(rounded(length, rounding))
  }
}

pub fn Unit.write_whole(self, micrometers: Int) -> Text {
  match self {
    :um => "{micrometers}"
    :mm => millimeters(micrometers)
  }
}

fn rounded(length: Fraction, rounding: Rounding) -> i128 {
  match rounding {
    :floor => length.numerator.floor_div(length.denominator)
    :ceiling => -(-length.numerator).floor_div(length.denominator)
  }
}

fn millimeters(micrometers: i128) -> Text {
  sign = if micrometers < 0 { "-" } else { "" }
  whole = (micrometers / 1000).abs()
  thousandths = Int(micrometers % 1000).abs()
  "{sign}{whole}.{thousandths.zero_pad(3)}"
}
