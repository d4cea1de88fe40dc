// Why a verdict on the two extreme rays holds for every ray.
part of verdicts

spec fn lands_within(line: Line, position: Int, low: Int, high: Int) -> Bool {
  line.above(position, low) >= 0 and line.above(position, high) <= 0
}

spec fn all_land_within(beamline: Beamline, index: Int, low: Int, high: Int) -> Bool {
  require 0 <= index < beamline.components.size

  position = beamline.components[index].position
  every line: Line {
    if gets_past(line, beamline, index) { lands_within(line, position, low, high) }
  }
}

proof fn extremes_decide(beamline: Beamline, index: Size, light: Light, low: Int, high: Int) {
  require index < beamline.components.size

  spec position = beamline.components[index].position

  require light.is_exact(beamline, index, position)

  claim all_land_within(beamline, index, low, high) == match light {
    :unbounded => false
    :dark => true
    :between(span) => span.lowest.line().above(position, low) >= 0
      and span.highest.line().above(position, high) <= 0
  }

  if light is :unbounded {
    stray = ray_toward(beamline, index, high + 1)
    prove not lands_within(stray, position, low, high)
  }

  if light is :between(span)
      and span.lowest.line().above(position, low) >= 0
      and span.highest.line().above(position, high) <= 0 {
    prove every line: Line {
      if gets_past(line, beamline, index) { lands_within(line, position, low, high) }
    } by {
      stays_above(line, span.lowest.line(), position, low)
      stays_above(span.highest.line(), line, position, high)
    }
  }
}

proof fn worst_shifts_decide(beamline: Beamline, index: Size, stop: Stop) {
  require index < beamline.components.size

  spec most = stop.extent.misalignment
  spec low = stop.extent.low + most + stop.margin
  spec high = stop.extent.high - most - stop.margin
  claim is_safe_stop(stop, beamline, index) == all_land_within(beamline, index, low, high)
}
