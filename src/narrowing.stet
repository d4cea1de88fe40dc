// Narrowing an opening or the fan never widens the beam. This holds of any exact stations, and so
// of those that `trace_beam` returns.
import ./beamline { Beamline, Component, Extent, Fan }
import ./envelope { Light, Station, unbounded_beam_has_unbounded_light }
import ./passing { gets_past }
import ./rays { Line }

pub proof fn narrowing_never_widens(
  wide: Beamline,
  narrow: Beamline,
  index: Size,
  before: Station,
  after: Station,
) {
  require is_narrowed(narrow, wide), index < wide.components.size
  require before.is_exact(wide, index), after.is_exact(narrow, index)
  claim is_no_wider(after.arriving, before.arriving, wide.components[index].position)
  claim is_no_wider(after.leaving, before.leaving, wide.components[index].position)

  no_new_ray_passes(wide, narrow, index)
  no_new_ray_passes(wide, narrow, index + 1)
  unbounded_beam_has_unbounded_light(before.arriving, wide, index, wide.components[index].position)
  unbounded_beam_has_unbounded_light(
    before.leaving,
    wide,
    index + 1,
    wide.components[index].position,
  )
}

// Nothing has moved along the beam, and no opening reaches farther than it did, even if misaligned.
// The fan has no slope that it didn't have.
pub spec fn is_narrowed(narrow: Beamline, wide: Beamline) -> Bool {
  narrow.source.position == wide.source.position
    and fits_in(narrow.source.extent, wide.source.extent)
    and fan_fits_in(narrow.source.fan, wide.source.fan)
    and narrow.components.size == wide.components.size
    and every index, component in wide.components {
      is_as_tight(narrow.components[index], component)
    }
}

spec fn is_as_tight(narrow: Component, wide: Component) -> Bool {
  if narrow.position != wide.position { return false }
  :slit(outer) = wide.kind else return true
  narrow.kind is :slit(inner) and fits_in(inner.opening, outer.opening)
}

spec fn fits_in(inner: Extent, outer: Extent) -> Bool {
  inner.low - inner.misalignment >= outer.low - outer.misalignment
    and inner.high + inner.misalignment <= outer.high + outer.misalignment
}

spec fn fan_fits_in(narrow: Fan?, wide: Fan?) -> Bool {
  outer = wide else return true
  narrow is some(inner) and inner.low >= outer.low and inner.high <= outer.high
}

pub spec fn is_no_wider(after: Light, before: Light, position: Int) -> Bool {
  match (after, before) {
    (:dark, _) | (_, :unbounded) => true
    (:between(inner), :between(outer)) =>
      outer.holds(inner.lowest.line(), position) and outer.holds(inner.highest.line(), position)
    else => false
  }
}

proof fn no_new_ray_passes(wide: Beamline, narrow: Beamline, count: Int) {
  require is_narrowed(narrow, wide)
  claim every line: Line {
    if gets_past(line, narrow, count) { gets_past(line, wide, count) }
  }
}
