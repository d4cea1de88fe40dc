// A slow model of the lit span, which has no polygon and shares no arithmetic with the program, and
// the beamlines that tests generate for it.
import big { Integer }
import ./beamline { Beamline, Body, Component, Extent, Fan, Kind, Slit, Source, Barrier }

// `below` is positive. Both parts can have any size, so the model can follow the largest layouts.
pub data Ratio { above: Integer, below: Integer }

pub fn ratio(above: i128, below: i128) -> Ratio {
  require below > 0

  Ratio { above: Integer.from_i128(above), below: Integer.from_i128(below) }
}

pub fn whole(number: Int) -> Ratio { ratio(number, 1) }

pub fn Ratio.plus(self, other: Ratio) -> Ratio {
  Ratio {
    above: @above.mul(other.below).add(other.above.mul(@below)),
    below: @below.mul(other.below),
  }
}

pub fn Ratio.minus(self, other: Ratio) -> Ratio {
  @plus(Ratio { ..other, above: other.above.neg() })
}

pub fn Ratio.times(self, other: Ratio) -> Ratio {
  Ratio { above: @above.mul(other.above), below: @below.mul(other.below) }
}

pub fn Ratio.is_at_most(self, other: Ratio) -> Bool {
  @above.mul(other.below).compare(other.above.mul(@below)) <= 0
}

pub fn Ratio.equals(self, other: Ratio) -> Bool {
  @above.mul(other.below) == other.above.mul(@below)
}

pub type Lit = everything | from_to(Ratio, Ratio) | nothing

pub data Gate { at: Int, low: Int, high: Int }

pub fn gate(at: Int, extent: Extent) -> Gate {
  Gate { at, low: extent.low - extent.misalignment, high: extent.high + extent.misalignment }
}

fn interpolate(first: Int, first_height: Int, second: Int, second_height: Int, at: Int) -> Ratio {
  ratio(i128(first_height) * (second - at) + i128(second_height) * (at - first), second - first)
}

fn follow(height: Int, slope: Int, distance: Int) -> Ratio {
  whole(height).plus(whole(slope).times(ratio(distance, 1_000_000)))
}

// Each pair of gates bounds the beam by its two diagonals, and each gate by the fan's two slopes
// from its edges. The tightest bounds hold.
fn bounds(fan: Fan?, gates: [Gate], at: Int) -> (Ratio, Ratio)? {
  var found = List<(Ratio, Ratio)>()
  for a in gates {
    if fan is some(slopes) {
      found.push((follow(a.low, slopes.low, at - a.at), follow(a.high, slopes.high, at - a.at)))
    }

    for b in gates.filter(each => each.at > a.at) {
      low = interpolate(a.at, a.high, b.at, b.low, at)
      high = interpolate(a.at, a.low, b.at, b.high, at)
      found.push((low, high))
    }
  }

  var tightest: (Ratio, Ratio)? = none
  for (low, high) in found {
    (old_low, old_high) = tightest else (low, high)
    tightest = (
      if low.is_at_most(old_low) { old_low } else { low },
      if high.is_at_most(old_high) { high } else { old_high },
    )
  }

  tightest
}

// Returns what's lit at a position behind the first `count` components.
pub fn lit_behind(beamline: Beamline, count: Int, at: Int) -> Lit {
  fan = beamline.source.fan
  var gates: List<Gate> = [gate(beamline.source.position, beamline.source.extent)]
  for component in beamline.components[..count] {
    :slit(slit) = component.kind else continue
    next = gate(component.position, slit.opening)
    if bounds(fan, gates, next.at) is some((low, high)) {
      if not low.is_at_most(whole(next.high)) or not whole(next.low).is_at_most(high) {
        return :nothing
      }
    }

    gates.push(next)
  }

  if bounds(fan, gates, at) is some((low, high)) { :from_to(low, high) } else { :everything }
}

// Small numbers make ties, grazing rays and closed slits common.
pub type Small = Int where 0 <= it <= 3
pub type Reach = Int where -2 <= it <= 12
pub data Part { gap: Small, down: Reach, up: Reach, misalignment: Small }

pub fn Part.extent(self) -> Extent {
  Extent { low: min(-@down, @up), high: max(-@down, @up), misalignment: @misalignment }
}

// The parts are only micrometers apart, so slopes in halves often tie with those between two edges.
pub data Spread { down: Reach, up: Reach }

pub fn Spread.fan(self) -> Fan {
  Fan { low: min(-@down, @up) * 500_000, high: max(-@down, @up) * 500_000 }
}

// Builds a source, a row of slits, and one last component.
pub fn row(source: Part, slits: [Part], last_gap: Small, last: Kind, fan: Fan? = none) -> Beamline {
  var beamline = Beamline(Source { name: "source", position: -2, extent: source.extent(), fan })
  var position = -1
  for index, slit in slits {
    position += slit.gap
    beamline.add(Component {
      name: "slit{index}",
      position,
      kind: :slit(Slit { opening: slit.extent() }),
    })
  }

  beamline.add(Component { name: "last", position: position + last_gap, kind: last })
  beamline
}

// Slits are the commonest, since they shape the beam.
pub data Step { part: Part, choice: Small, margin: Small }

// Builds a source, and then slits, stops and screens in any order.
pub fn mixed_row(source: Part, steps: [Step], fan: Fan? = none) -> Beamline {
  var components = List<Component>(), position = -1
  for step in steps {
    position += step.part.gap
    kind: Kind = match step.choice {
      0 | 1 => :slit(Slit { opening: step.part.extent() })
      2 => :screen
      else => :stop(Barrier { extent: step.part.extent(), margin: step.margin })
    }

    components.push(Component { name: "", position, kind })
  }

  lined_up(Source { name: "", position: -2, extent: source.extent(), fan }, components)
}

// Builds a beamline from parts of any size. Each gets a name of its own, which may be an odd one.
pub fn lined_up(source: Source, components: [Component]) -> Beamline {
  stems = ["mask", "Mask", "slit", "ä-", "光", "a,", ""]
  var beamline = Beamline(Source { ..source, name: "source" })
  for index, component in components.sorted_by(each => each.position) {
    if component.position <= source.position { continue }
    beamline.add(Component { ..component, name: "{stems[index % stems.size]}{index / stems.size}" })
  }

  beamline
}

// How far a body reaches past its opening's edges.
pub type Overhang = Int where 0 <= it <= 20
pub data Metal { down: Overhang, up: Overhang, margin: Small }

// Gives each slit the body that has its index, if there is one.
pub fn with_bodies(bare: Beamline, metals: [Metal?]) -> Beamline {
  var beamline = Beamline(bare.source)
  for index, component in bare.components {
    var next = component
    if component.kind is :slit(Slit { opening, .. }) and metals[index] is some(metal) {
      body = Body {
        low: opening.low - metal.down,
        high: opening.high + metal.up,
        margin: metal.margin,
      }

      next.kind = :slit(Slit { opening, body })
    }

    beamline.add(next)
  }

  beamline
}
