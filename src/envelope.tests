import random
import ./beamline { Component, Extent, Fan }
import ./model { Lit, Ratio, lit_behind, ratio, whole }
import ./sketches { Outline, Spread, Tiny, slits_then }

fn height(ray: Ray, at: Int) -> Ratio {
  fraction = ray.height_at(at)
  ratio(fraction.numerator, fraction.denominator)
}

fn agrees(light: Light, lit: Lit, at: Int) -> Bool {
  match light {
    :unbounded => lit is :everything
    :dark => lit is :nothing
    :between(span) => {
      :from_to(low, high) = lit else return false
      height(span.lowest, at).equals(low) and height(span.highest, at).equals(high)
    }
  }
}

fn matches_model(beamline: Beamline) -> Bool {
  stations = trace_beam(beamline)
  for index, component in beamline.components {
    at = component.position
    if not agrees(stations[index].arriving, lit_behind(beamline, index, at), at) { return false }
    if not agrees(stations[index].leaving, lit_behind(beamline, index + 1, at), at) { return false }
  }

  true
}

test "every span matches the model" (source: Outline, slits: [Outline; 6], gap: Tiny) {
  expect matches_model(slits_then(source, slits, gap, :screen))
}

// Generated slits seldom leave more than a few corners, but those of a flared horn all do.
test "spans match the model when a slit cuts off many corners at once" (seed: u64) {
  var rng = random.new(seed)
  var beamline =
    Beamline(Source { name: "s", position: -11, extent: Extent { low: -900, high: 900 } })
  for position in -10..14 {
    reach = 600 + position * position
    extent = if position < 10 {
      Extent { low: -reach, high: reach }
    } else {
      Extent { low: -rng.below(reach), high: rng.below(reach) }
    }

    beamline.add(Component { name: "slit", position, kind: :slit(Slit { opening: extent }) })
  }

  expect matches_model(beamline)
}

fn passes_through(ray: Ray, at: Int, opening: Extent) -> Bool {
  whole(opening.low - opening.misalignment).is_at_most(height(ray, at))
    and height(ray, at).is_at_most(whole(opening.high + opening.misalignment))
}

test "each extreme ray passes every earlier opening" (source: Outline, slits: [Outline; 6]) {
  beamline = slits_then(source, slits, 1, :screen)
  for index, station in trace_beam(beamline) {
    :between(span) = station.arriving else continue
    for ray in [span.lowest, span.highest] {
      expect passes_through(ray, beamline.source.position, beamline.source.extent)
      for at, slit in slits[..index] {
        expect passes_through(ray, beamline.components[at].position, slit.extent())
      }
    }
  }
}

test "closing a slit's jaws never widens the beam" (parts: [Outline; 5], which: Tiny, step: Tiny) {
  var narrowed = parts
  edit slit = narrowed[which + 1]
  if slit.down + slit.up < 2 * step or min(slit.down, slit.up) - step < -2 { return }
  slit.down -= step
  slit.up -= step

  wide = slits_then(parts[0], parts[1..], 3, :screen)
  at = wide.components[4].position
  :between(after) =
    trace_beam(slits_then(parts[0], narrowed[1..], 3, :screen))[4].arriving else return
  :between(before) = trace_beam(wide)[4].arriving else panic("narrowing lit a dark screen")
  expect height(before.lowest, at).is_at_most(height(after.lowest, at))
  expect height(after.highest, at).is_at_most(height(before.highest, at))
}

test "narrowing the fan never widens the beam" (
  parts: [Outline; 5],
  spread: Spread,
  steps: [Tiny; 2],
) {
  wide = spread.fan()
  low = min(wide.low + steps[0] * 250_000, wide.high)
  narrow = Fan { low, high: max(wide.high - steps[1] * 250_000, low) }
  beamline = slits_then(parts[0], parts[1..], 3, :screen, wide)
  wide_stations = trace_beam(beamline)
  for index, station in trace_beam(slits_then(parts[0], parts[1..], 3, :screen, narrow)) {
    at = beamline.components[index].position
    :between(after) = station.arriving else continue
    :between(before) = wide_stations[index].arriving else panic("narrowing lit a dark part")
    expect height(before.lowest, at).is_at_most(height(after.lowest, at))
    expect height(after.highest, at).is_at_most(height(before.highest, at))
  }
}
