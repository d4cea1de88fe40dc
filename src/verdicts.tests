import ./beamline { Slit, Source }
import ./envelope { trace_beam }
import ./model { lit_behind, whole }
import ./sketches { Outline, Tiny, slits_then }

// At position 4 this lights -1 2/3 to 1 2/3, and at position 6 it lights -3 to 3.
fn sample_light() -> Light {
  extent = Extent { low: -1, high: 1 }
  var beamline = Beamline(Source { name: "source", position: 0, extent })
  beamline.add(Component { name: "slit", position: 3, kind: :slit(Slit { opening: extent }) })
  trace_beam(beamline)[0].leaving
}

fn stop_passes(position: Int, low: Int, high: Int, misalignment: Int = 0, margin: Int = 0) -> Bool {
  stop = Barrier { extent: Extent { low, high, misalignment }, margin }
  cover(stop, position, sample_light()).passes()
}

test "a stop passes with nothing to spare, and fails by a third of a micrometer" {
  expect stop_passes(6, -3, 3) and stop_passes(4, -2, 2)
  expect not stop_passes(4, -1, 2) and not stop_passes(4, -2, 1)
}

test "a stop's margin and misalignment both count against it" {
  expect stop_passes(6, -8, 8, misalignment: 2, margin: 3)
  expect not stop_passes(6, -7, 8, misalignment: 2, margin: 3)
  expect not stop_passes(6, -8, 7, misalignment: 2, margin: 3)
  expect not stop_passes(6, -8, 8, misalignment: 100)
}

test "no stop covers an unbounded beam or a dark one" (stop: Barrier) {
  expect not cover(stop, 1, :unbounded).passes() and not cover(stop, 1, :dark).passes()
}

test "a slit that the beam only grazes restricts nothing" {
  expect cut(Extent { low: -3, high: 3 }, 6, sample_light()) == :nothing
  expect cut(Extent { low: -2, high: 2, misalignment: 1 }, 6, sample_light()) == :nothing
  expect cut(Extent { low: -2, high: 3 }, 6, sample_light()) == :low_side
  expect cut(Extent { low: -3, high: 2 }, 6, sample_light()) == :high_side
  expect cut(Extent { low: -1, high: 1 }, 4, sample_light()) == :both_sides
  expect cut(Extent { low: -9, high: 9 }, 4, :unbounded) == :both_sides
  expect cut(Extent { low: 0, high: 0 }, 4, :dark) == :nothing
}

test "a slit may be hit by two thirds of a micrometer, or if its misalignment leaves no sure gap" {
  expect not may_be_hit(Extent { low: -3, high: 3, misalignment: 1 }, 4, sample_light())
  expect may_be_hit(Extent { low: -2, high: 3, misalignment: 1 }, 4, sample_light())
  expect may_be_hit(Extent { low: -3, high: 2, misalignment: 1 }, 4, sample_light())
  expect may_be_hit(Extent { low: -3, high: 3, misalignment: 100 }, 4, sample_light())
}

test "a stop's verdict matches the model" (parts: [Outline; 5], gap: Tiny, margin: Tiny) {
  stop = Barrier { extent: parts[4].extent(), margin }
  beamline = slits_then(parts[0], parts[1..4], gap, :stop(stop))
  position = beamline.components[3].position
  expected = match lit_behind(beamline, 3, position) {
    :everything | :nothing => false
    :from_to(low, high) => [-stop.extent.misalignment, stop.extent.misalignment].all(shift => {
      whole(stop.extent.low + shift + margin).is_at_most(low)
        and high.is_at_most(whole(stop.extent.high + shift - margin))
    })
  }

  expect cover(stop, position, trace_beam(beamline)[3].arriving).passes() == expected
}
