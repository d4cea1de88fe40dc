// A slow model of the lit span, which has no polygon and shares no arithmetic with the program, and
// the beamlines that tests generate for it.
import ./beamline { Beamline, Component, Extent, Kind, Source }

pub data Ratio { above: i128, below: i128 }

pub fn whole(number: Int) -> Ratio { Ratio { above: number, below: 1 } }

pub fn Ratio.is_at_most(self, other: Ratio) -> Bool { @above * other.below <= other.above * @below }

pub type Lit = everything | from_to(Ratio, Ratio) | nothing

data Gate { at: Int, low: Int, high: Int }

fn gate(at: Int, extent: Extent) -> Gate {
  Gate { at, low: extent.low - extent.misalignment, high: extent.high + extent.misalignment }
}

fn interpolate(first: Int, first_height: Int, second: Int, second_height: Int, at: Int) -> Ratio {
  Ratio {
    above: first_height * (second - at) + second_height * (at - first),
    below: second - first,
  }
}

// Each pair of gates bounds the beam by its two diagonals, and the tightest bounds hold.
fn bounds(gates: [Gate], at: Int) -> (Ratio, Ratio)? {
  var tightest: (Ratio, Ratio)? = none
  for a in gates {
    for b in gates.filter(each => each.at > a.at) {
      low = interpolate(a.at, a.high, b.at, b.low, at)
      high = interpolate(a.at, a.low, b.at, b.high, at)
      (old_low, old_high) = tightest else (low, high)
      tightest = (
        if low.is_at_most(old_low) { old_low } else { low },
        if high.is_at_most(old_high) { high } else { old_high },
      )
    }
  }

  tightest
}

// Returns what's lit at a position behind the first `count` components.
pub fn lit_behind(beamline: Beamline, count: Int, at: Int) -> Lit {
  var gates: List<Gate> = [gate(beamline.source.position, beamline.source.extent)]
  for component in beamline.components[..count] {
    :slit(extent) = component.kind else continue
    next = gate(component.position, extent)
    if bounds(gates, next.at) is some((low, high)) {
      if not low.is_at_most(whole(next.high)) or not whole(next.low).is_at_most(high) {
        return :nothing
      }
    }

    gates.push(next)
  }

  if bounds(gates, at) is some((low, high)) { :from_to(low, high) } else { :everything }
}

// Small numbers make ties, grazing rays and closed slits common.
pub type Small = Int where 0 <= it <= 3
pub type Reach = Int where -2 <= it <= 12
pub data Part { gap: Small, down: Reach, up: Reach, misalignment: Small }

pub fn Part.extent(self) -> Extent {
  Extent { low: min(-@down, @up), high: max(-@down, @up), misalignment: @misalignment }
}

// Builds a source, a row of slits, and one last component.
pub fn row(source: Part, slits: [Part], last_gap: Small, last: Kind) -> Beamline {
  var beamline = Beamline(Source { name: "source", position: -2, extent: source.extent() })
  var position = -1
  for index, slit in slits {
    position += slit.gap
    beamline.add(Component { name: "slit{index}", position, kind: :slit(slit.extent()) })
  }

  beamline.add(Component { name: "last", position: position + last_gap, kind: last })
  beamline
}

// Builds a beamline from parts of any size. Each gets a name of its own, which may be an odd one.
pub fn lined_up(source: Source, components: [Component]) -> Beamline {
  stems = ["mask", "Mask", "slit", "ä-", "光", "a,", ""]
  var beamline = Beamline(Source { ..source, name: "source" })
  for index, component in components.sorted_by(each => each.position) {
    if component.position <= source.position { continue }
    beamline.add(Component { ..component, name: "{stems[index % stems.size]}{index / stems.size}" })
  }

  beamline
}
