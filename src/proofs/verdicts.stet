// What makes a verdict right, and why one on the two extreme rays holds for every ray.
part of verdicts

pub spec fn is_first_spill_or_none(slit: Size?, beamline: Beamline) -> Bool {
  index = slit else return none_spill(beamline, beamline.components.size)
  is_first_spill(beamline, index)
}

pub spec fn Verdict.is_right(self, beamline: Beamline, index: Int) -> Bool {
  component = beamline.components.get(index) else return false
  barrier = stop_or_body(component.kind) else return self is :unchecked
  @is_failure() != deserves_pass(barrier, beamline, index) and match self {
    :unchecked => false
    :behind_spill(slit) => slit < index and is_first_spill(beamline, slit)
    :measured(found) => none_spill(beamline, index) and found.is_exact(barrier, beamline, index)
  }
}

// The cover is measured from just the rays that reach this component.
pub spec fn Cover.is_exact(self, barrier: Barrier, beamline: Beamline, index: Int) -> Bool {
  if is_unbounded(beamline, index) { return self is :unbounded_beam }
  if is_dark(beamline, index) { return self is :no_beam }
  self is :spare(low, high)
    and is_spare(low, barrier, :low, beamline, index)
    and is_spare(high, barrier, :high, beamline, index)
}

pub spec fn is_spare(
  spare: Fraction,
  barrier: Barrier,
  side: Side,
  beamline: Beamline,
  index: Int,
) -> Bool {
  component = beamline.components.get(index) else return false
  inset = barrier.extent.misalignment + barrier.margin
  any line: Line {
    is_extreme(line, side, beamline, index, component.position)
      and spare.denominator == line.run
      and spare.numerator == match side {
        :low => line.above(component.position, barrier.extent.low + inset)
        :high => -line.above(component.position, barrier.extent.high - inset)
      }
  }
}

proof fn cover_is_exact(beamline: Beamline, index: Size, barrier: Barrier, light: Light) {
  require index < beamline.components.size

  spec position = beamline.components[index].position

  require light.is_exact(beamline, index, position)

  claim cover(barrier, position, light).is_exact(barrier, beamline, index)

  unbounded_beam_has_unbounded_light(light, beamline, index, position)
  if light is :between(span) {
    prove is_extreme(span.lowest.line(), :low, beamline, index, position)
    prove is_extreme(span.highest.line(), :high, beamline, index, position)
  }
}

proof fn may_spill_just_if_a_ray_gets_around(beamline: Beamline, index: Size, arriving: Light) {
  require index < beamline.components.size
  require arriving.is_exact(beamline, index, beamline.components[index].position)
  claim may_spill(beamline.components[index], arriving) == spills(beamline, index)

  if stop_or_body(beamline.components[index].kind) is some(body) {
    may_be_hit_just_if_a_shift_stops_a_ray(beamline, index, body.extent, arriving)
  }
}

spec fn none_land_below(beamline: Beamline, index: Int, low: Int) -> Bool {
  require 0 <= index < beamline.components.size

  position = beamline.components[index].position
  every line: Line {
    if gets_past(line, beamline, index) { line.above(position, low) >= 0 }
  }
}

spec fn none_land_above(beamline: Beamline, index: Int, high: Int) -> Bool {
  require 0 <= index < beamline.components.size

  position = beamline.components[index].position
  every line: Line {
    if gets_past(line, beamline, index) { line.above(position, high) <= 0 }
  }
}

proof fn extremes_decide(beamline: Beamline, index: Size, light: Light, low: Int, high: Int) {
  require index < beamline.components.size

  spec position = beamline.components[index].position

  require light.is_exact(beamline, index, position)

  claim none_land_below(beamline, index, low) == match light {
    :unbounded => false
    :dark => true
    :between(span) => span.lowest.line().above(position, low) >= 0
  }

  claim none_land_above(beamline, index, high) == match light {
    :unbounded => false
    :dark => true
    :between(span) => span.highest.line().above(position, high) <= 0
  }

  if light is :unbounded {
    prove ray_toward(beamline, index, low - 1).above(position, low) < 0
    prove ray_toward(beamline, index, high + 1).above(position, high) > 0
  }

  if light is :between(span) {
    prove every line: Line {
      if gets_past(line, beamline, index) {
        (span.lowest.line().above(position, low) < 0 or line.above(position, low) >= 0)
          and (span.highest.line().above(position, high) > 0 or line.above(position, high) <= 0)
      }
    } by {
      stays_above(line, span.lowest.line(), position, low)
      stays_above(span.highest.line(), line, position, high)
    }
  }
}

proof fn worst_shifts_decide(beamline: Beamline, index: Size, barrier: Barrier) {
  require index < beamline.components.size

  spec most = barrier.extent.misalignment
  spec low = barrier.extent.low + most + barrier.margin
  spec high = barrier.extent.high - most - barrier.margin
  claim covers_beam(barrier, beamline, index)
    == (not is_dark(beamline, index)
      and none_land_below(beamline, index, low)
      and none_land_above(beamline, index, high))
}

proof fn innermost_edges_decide(beamline: Beamline, index: Size, opening: Extent) {
  require index < beamline.components.size

  spec low = opening.low + opening.misalignment
  spec high = opening.high - opening.misalignment
  claim is_never_hit(opening, beamline, index)
    == (none_land_below(beamline, index, low) and none_land_above(beamline, index, high))
}
