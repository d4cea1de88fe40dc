// What it means for a ray to pass the openings. The claims are stated in these terms, which are
// written from the spec and call none of the code that they judge.
import ./beamline { Beamline, Component, Extent, Kind, Slit, Source, Barrier }
import ./rays { Edge, Limit, Line, Ray, Side }

pub spec fn passes_opening(line: Line, position: Int, opening: Extent) -> Bool {
  line.above(position, opening.low - opening.misalignment) >= 0
    and line.above(position, opening.high + opening.misalignment) <= 0
}

pub spec fn passes_component(line: Line, component: Component) -> Bool {
  match component.kind {
    :slit(slit) => passes_opening(line, component.position, slit.opening)
    :stop(_) | :screen => true
  }
}

pub spec fn is_within_fan(line: Line, source: Source) -> Bool {
  fan = source.fan else return true
  fan.low * line.run <= line.rise_per_meter() <= fan.high * line.run
}

// The line leaves the source, and passes the first `count` components.
pub spec fn gets_past(line: Line, beamline: Beamline, count: Int) -> Bool {
  passes_opening(line, beamline.source.position, beamline.source.extent)
    and is_within_fan(line, beamline.source)
    and every index, component in beamline.components {
      if index < count { passes_component(line, component) }
    }
}

pub spec fn is_dark(beamline: Beamline, count: Int) -> Bool {
  every line: Line { not gets_past(line, beamline, count) }
}

// The source has no fan, and there's no slit among the first `count` components.
pub spec fn is_unbounded(beamline: Beamline, count: Int) -> Bool {
  beamline.source.fan is none and every index, component in beamline.components {
    if index < count { component.kind is not :slit(_) }
  }
}

// The ray passes the first `count` components, and grazes the limits that it names.
pub spec fn is_real_ray(ray: Ray, beamline: Beamline, count: Int) -> Bool {
  gets_past(ray.line(), beamline, count)
    and is_real_limit(ray.from, beamline, count)
    and is_real_edge(ray.to, beamline, count)
}

// At this position, the line is strictly farther toward the side than the other one is.
pub spec fn is_beyond(line: Line, other: Line, side: Side, position: Int) -> Bool {
  match side {
    :low => line.above_line(other, position) < 0
    :high => line.above_line(other, position) > 0
  }
}

// The line passes the first `count` components, and no other that does lands beyond it.
pub spec fn is_extreme(
  line: Line,
  side: Side,
  beamline: Beamline,
  count: Int,
  position: Int,
) -> Bool {
  gets_past(line, beamline, count) and every other: Line {
    if gets_past(other, beamline, count) { not is_beyond(other, line, side, position) }
  }
}

// The ray's two limits are enough to limit it. Even with every other one taken away, no line that
// clears these two lands beyond it.
pub spec fn is_limited(ray: Ray, side: Side, position: Int) -> Bool {
  every line: Line {
    if line.clears(ray.from) and line.clears(:edge(ray.to)) {
      not is_beyond(line, ray.line(), side, position)
    }
  }
}

pub spec fn is_real_limit(limit: Limit, beamline: Beamline, count: Int) -> Bool {
  match limit {
    :edge(edge) => is_real_edge(edge, beamline, count)
    :slope_low(slope) => beamline.source.fan is some(fan) and slope == fan.low
    :slope_high(slope) => beamline.source.fan is some(fan) and slope == fan.high
  }
}

// The edge really belongs to its owner, which is the source or one of the first `count` components.
pub spec fn is_real_edge(edge: Edge, beamline: Beamline, count: Int) -> Bool {
  match edge.owner {
    :source => is_edge_of(edge, beamline.source.position, beamline.source.extent)
    :component(index) => index < count
      and index < beamline.components.size
      and beamline.components[index].kind is :slit(slit)
      and is_edge_of(edge, beamline.components[index].position, slit.opening)
  }
}

pub spec fn is_edge_of(edge: Edge, position: Int, opening: Extent) -> Bool {
  height = match edge.side {
    :low => opening.low - opening.misalignment
    :high => opening.high + opening.misalignment
  }

  edge.position == position and edge.height == height
}

// Some ray that reaches this component is stopped by the opening's edge on this side, even when
// that edge is as far out as it can be.
pub spec fn stops_a_ray(opening: Extent, side: Side, beamline: Beamline, index: Int) -> Bool {
  require 0 <= index < beamline.components.size

  position = beamline.components[index].position
  any line: Line {
    gets_past(line, beamline, index) and match side {
      :low => line.above(position, opening.low - opening.misalignment) < 0
      :high => line.above(position, opening.high + opening.misalignment) > 0
    }
  }
}

// Every ray that reaches this component passes the opening, wherever that really sits.
pub spec fn is_never_hit(opening: Extent, beamline: Beamline, index: Int) -> Bool {
  require 0 <= index < beamline.components.size

  position = beamline.components[index].position
  every line: Line {
    every shift in -opening.misalignment..=opening.misalignment {
      if gets_past(line, beamline, index) { passes_shifted(line, position, opening, shift) }
    }
  }
}

pub spec fn passes_shifted(line: Line, position: Int, opening: Extent, shift: Int) -> Bool {
  line.above(position, opening.low + shift) >= 0 and line.above(position, opening.high + shift) <= 0
}

// The line hits the shifted barrier, with at least the margin between it and each edge.
pub spec fn is_caught(line: Line, position: Int, barrier: Barrier, shift: Int) -> Bool {
  line.above(position, barrier.extent.low + shift + barrier.margin) >= 0
    and line.above(position, barrier.extent.high + shift - barrier.margin) <= 0
}

// Some ray reaches this component, and the barrier catches every one, however it's misaligned.
pub spec fn covers_beam(barrier: Barrier, beamline: Beamline, index: Int) -> Bool {
  require 0 <= index < beamline.components.size

  not is_dark(beamline, index) and every line: Line {
    every shift in -barrier.extent.misalignment..=barrier.extent.misalignment {
      if gets_past(line, beamline, index) {
        is_caught(line, beamline.components[index].position, barrier, shift)
      }
    }
  }
}

// The metal that has to catch the beam. A body has its slit's misalignment.
pub spec fn stop_or_body(kind: Kind) -> Barrier? {
  if kind is :stop(barrier) { return barrier }
  :slit(Slit { opening, body: some(body) }) = kind else return none
  Barrier {
    extent: Extent { low: body.low, high: body.high, misalignment: opening.misalignment },
    margin: body.margin,
  }
}

// The component is a slit with a body, and at some shift a ray that reaches it misses the metal.
// That's a ray that would hit a slit whose opening was as wide as the body.
pub spec fn spills(beamline: Beamline, index: Int) -> Bool {
  component = beamline.components.get(index) else return false
  component.kind is :slit(_)
    and stop_or_body(component.kind) is some(body)
    and not is_never_hit(body.extent, beamline, index)
}

pub spec fn none_spill(beamline: Beamline, count: Int) -> Bool {
  every index in 0..count { not spills(beamline, index) }
}

pub spec fn is_first_spill(beamline: Beamline, index: Int) -> Bool {
  spills(beamline, index) and none_spill(beamline, index)
}

// The barrier covers the beam, and no ray gets around a body before it.
pub spec fn deserves_pass(barrier: Barrier, beamline: Beamline, index: Int) -> Bool {
  require 0 <= index < beamline.components.size

  none_spill(beamline, index) and covers_beam(barrier, beamline, index)
}

// Every body and stop among the first `count` components deserves to pass.
pub spec fn all_are_safe(beamline: Beamline, count: Int) -> Bool {
  every index, component in beamline.components {
    if index < count and stop_or_body(component.kind) is some(barrier) {
      deserves_pass(barrier, beamline, index)
    }
  }
}
