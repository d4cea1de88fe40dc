// Judges a stop or a slit by the light that arrives at it.
import ./beamline { Extent, Micrometers, Stop }
import ./envelope { Light }
import ./fraction { Fraction }

// How much of a stop is left over at each edge, beyond the beam, the margin and its misalignment.
// It's negative where the stop falls short.
pub type Cover = unbounded_beam | no_beam | spare(low: Fraction, high: Fraction)

pub fn cover(stop: Stop, position: Micrometers, arriving: Light) -> Cover {
  match arriving {
    :unbounded => :unbounded_beam
    :dark => :no_beam
    :between(span) => {
      inset = stop.extent.misalignment + stop.margin
      low = span.lowest.height_at(position).minus(stop.extent.low + inset)
      high = span.highest.height_at(position).minus(stop.extent.high - inset).negated()
      :spare(low, high)
    }
  }
}

pub fn Cover.passes(self) -> Bool {
  match self {
    :unbounded_beam => false
    :no_beam => true
    :spare(low, high) => not low.is_negative() and not high.is_negative()
  }
}

// Which of a slit's edges stop some ray, even when they're as far out as its misalignment allows.
pub type Cut = nothing | low_side | high_side | both_sides

pub fn cut(opening: Extent, position: Micrometers, arriving: Light) -> Cut {
  match arriving {
    :unbounded => :both_sides
    :dark => :nothing
    :between(span) => {
      low = span.lowest.height_at(position).minus(opening.low - opening.misalignment)
      high = span.highest.height_at(position).minus(opening.high + opening.misalignment).negated()
      sides(low.is_negative(), high.is_negative())
    }
  }
}

table sides(cuts_low: Bool, cuts_high: Bool) -> Cut {
  false | false => :nothing
  true  | false => :low_side
  false | true  => :high_side
  true  | true  => :both_sides
}
