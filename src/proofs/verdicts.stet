// Why a verdict on the two extreme rays holds for every ray.
part of verdicts

spec fn none_land_below(beamline: Beamline, index: Int, low: Int) -> Bool {
  require 0 <= index < beamline.components.size

  position = beamline.components[index].position
  every line: Line {
    if gets_past(line, beamline, index) { line.above(position, low) >= 0 }
  }
}

spec fn none_land_above(beamline: Beamline, index: Int, high: Int) -> Bool {
  require 0 <= index < beamline.components.size

  position = beamline.components[index].position
  every line: Line {
    if gets_past(line, beamline, index) { line.above(position, high) <= 0 }
  }
}

proof fn extremes_decide(beamline: Beamline, index: Size, light: Light, low: Int, high: Int) {
  require index < beamline.components.size

  spec position = beamline.components[index].position

  require light.is_exact(beamline, index, position)

  claim none_land_below(beamline, index, low) == match light {
    :unbounded => false
    :dark => true
    :between(span) => span.lowest.line().above(position, low) >= 0
  }

  claim none_land_above(beamline, index, high) == match light {
    :unbounded => false
    :dark => true
    :between(span) => span.highest.line().above(position, high) <= 0
  }

  if light is :unbounded {
    prove ray_toward(beamline, index, low - 1).above(position, low) < 0
    prove ray_toward(beamline, index, high + 1).above(position, high) > 0
  }

  if light is :between(span) {
    prove every line: Line {
      if gets_past(line, beamline, index) {
        (span.lowest.line().above(position, low) < 0 or line.above(position, low) >= 0)
          and (span.highest.line().above(position, high) > 0 or line.above(position, high) <= 0)
      }
    } by {
      stays_above(line, span.lowest.line(), position, low)
      stays_above(span.highest.line(), line, position, high)
    }
  }
}

proof fn worst_shifts_decide(beamline: Beamline, index: Size, barrier: Barrier) {
  require index < beamline.components.size

  spec most = barrier.extent.misalignment
  spec low = barrier.extent.low + most + barrier.margin
  spec high = barrier.extent.high - most - barrier.margin
  claim covers_beam(barrier, beamline, index)
    == (not is_dark(beamline, index)
      and none_land_below(beamline, index, low)
      and none_land_above(beamline, index, high))
}

proof fn innermost_edges_decide(beamline: Beamline, index: Size, opening: Extent) {
  require index < beamline.components.size

  spec low = opening.low + opening.misalignment
  spec high = opening.high - opening.misalignment
  claim is_never_hit(opening, beamline, index)
    == (none_land_below(beamline, index, low) and none_land_above(beamline, index, high))
}
