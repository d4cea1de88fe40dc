// A slow model of the lit span, which has no polygon and shares no arithmetic with the program.
import big { Integer }
import ./beamline { Beamline, Extent, Fan }

// `below` is positive. Both parts can have any size, so the model can follow the largest layouts.
pub data Ratio { above: Integer, below: Integer }

pub fn ratio(above: i128, below: i128) -> Ratio {
  require below > 0

  Ratio { above: Integer.from_i128(above), below: Integer.from_i128(below) }
}

pub fn whole(number: Int) -> Ratio { ratio(number, 1) }

pub fn Ratio.plus(self, other: Ratio) -> Ratio {
  Ratio {
    above: @above.mul(other.below).add(other.above.mul(@below)),
    below: @below.mul(other.below),
  }
}

pub fn Ratio.minus(self, other: Ratio) -> Ratio {
  @plus(Ratio { ..other, above: other.above.neg() })
}

pub fn Ratio.times(self, other: Ratio) -> Ratio {
  Ratio { above: @above.mul(other.above), below: @below.mul(other.below) }
}

pub fn Ratio.is_at_most(self, other: Ratio) -> Bool {
  @above.mul(other.below).compare(other.above.mul(@below)) <= 0
}

pub fn Ratio.equals(self, other: Ratio) -> Bool {
  @above.mul(other.below) == other.above.mul(@below)
}

pub type Lit = everything | from_to(Ratio, Ratio) | nothing

pub data Gate { at: Int, low: Int, high: Int }

pub fn gate(at: Int, extent: Extent) -> Gate {
  Gate { at, low: extent.low - extent.misalignment, high: extent.high + extent.misalignment }
}

fn interpolate(first: Int, first_height: Int, second: Int, second_height: Int, at: Int) -> Ratio {
  ratio(i128(first_height) * (second - at) + i128(second_height) * (at - first), second - first)
}

fn follow(height: Int, slope: Int, distance: Int) -> Ratio {
  whole(height).plus(whole(slope).times(ratio(distance, 1_000_000)))
}

// Each pair of gates bounds the beam by its two diagonals, and each gate by the fan's two slopes
// from its edges. The tightest bounds hold.
fn bounds(fan: Fan?, gates: [Gate], at: Int) -> (Ratio, Ratio)? {
  var found = List<(Ratio, Ratio)>()
  for a in gates {
    if fan is some(slopes) {
      found.push((follow(a.low, slopes.low, at - a.at), follow(a.high, slopes.high, at - a.at)))
    }

    for b in gates.filter(each => each.at > a.at) {
      low = interpolate(a.at, a.high, b.at, b.low, at)
      high = interpolate(a.at, a.low, b.at, b.high, at)
      found.push((low, high))
    }
  }

  var tightest: (Ratio, Ratio)? = none
  for (low, high) in found {
    (old_low, old_high) = tightest else (low, high)
    tightest = (
      if low.is_at_most(old_low) { old_low } else { low },
      if high.is_at_most(old_high) { high } else { old_high },
    )
  }

  tightest
}

// Returns what's lit at a position behind the first `count` components.
pub fn lit_behind(beamline: Beamline, count: Int, at: Int) -> Lit {
  fan = beamline.source.fan
  var gates: List<Gate> = [gate(beamline.source.position, beamline.source.extent)]
  for component in beamline.components[..count] {
    :slit(slit) = component.kind else continue
    next = gate(component.position, slit.opening)
    if bounds(fan, gates, next.at) is some((low, high)) {
      if not low.is_at_most(whole(next.high)) or not whole(next.low).is_at_most(high) {
        return :nothing
      }
    }

    gates.push(next)
  }

  if bounds(fan, gates, at) is some((low, high)) { :from_to(low, high) } else { :everything }
}
