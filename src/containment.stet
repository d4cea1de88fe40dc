// No ray gets around anything that's printed as passing, or is left out of a lit span that has no
// warning. Unlike the report, this follows the rays that go around a body as well as those that go
// through its opening.
import ./beamline { Beamline, Component, Slit }
import ./passing { gets_past, is_within_fan, passes_component, passes_opening, none_spill }
import ./rays { Line }
import ./true_report { has_warning, is_span_row, is_verdict_row }
import ./units { Unit }

pub proof fn no_ray_gets_around_a_pass(
  beamline: Beamline,
  index: Size,
  row: [Text],
  line: Line,
  unit: Unit,
) {
  require is_verdict_row(row, beamline, index, unit), row[1] == "PASS"
  claim every at, component in beamline.components {
    if at <= index and may_arrive(line, beamline, at) {
      not may_miss_body(line, component) and (at < index or not may_miss_stop(line, component))
    }
  }

  every_arrival_is_traced(beamline, index, line)
}

// A row's lit span holds the rays that get past the earlier openings. With no warning, no other ray
// can arrive.
pub proof fn no_spilled_ray_arrives_without_a_warning(
  beamline: Beamline,
  index: Size,
  row: [Text],
  line: Line,
  unit: Unit,
) {
  require is_span_row(row, beamline, index, unit), not has_warning(row)
  claim if may_arrive(line, beamline, index) { gets_past(line, beamline, index) }

  every_arrival_is_traced(beamline, index, line)
}

// The line leaves the source, and goes through or around each of the first `count` components.
pub spec fn may_arrive(line: Line, beamline: Beamline, count: Int) -> Bool {
  passes_opening(line, beamline.source.position, beamline.source.extent)
    and is_within_fan(line, beamline.source)
    and every index, component in beamline.components {
      if index < count {
        passes_component(line, component) or may_miss_body(line, component)
      }
    }
}

pub spec fn may_miss_body(line: Line, component: Component) -> Bool {
  component.kind is :slit(Slit { opening, body: some(body) })
    and may_miss(line, component.position, body.low, body.high, opening.misalignment)
}

pub spec fn may_miss_stop(line: Line, component: Component) -> Bool {
  component.kind is :stop(stop)
    and may_miss(
      line, component.position, stop.extent.low, stop.extent.high, stop.extent.misalignment,
    )
}

// Some shift of the metal between these edges lets the line go under it or over it.
pub spec fn may_miss(line: Line, position: Int, low: Int, high: Int, misalignment: Int) -> Bool {
  any shift in -misalignment..=misalignment {
    line.above(position, low + shift) < 0 or line.above(position, high + shift) > 0
  }
}

// As far as the first spill, a ray can only arrive through the openings.
proof fn every_arrival_is_traced(beamline: Beamline, count: Int, line: Line) {
  require 0 <= count <= beamline.components.size, none_spill(beamline, count)
  decreases count
  claim every at in 0..=count {
    if may_arrive(line, beamline, at) { gets_past(line, beamline, at) }
  }

  if count > 0 { every_arrival_is_traced(beamline, count - 1, line) }
}
