// What ties the beam's polygon to the beamline that it came from.
part of envelope

// The beam is just the rays that pass the first `count` components.
spec fn Beam.is_exact(self, beamline: Beamline, count: Int) -> Bool {
  match self {
    :unbounded => is_unbounded(beamline, count)
    :dark => is_dark(beamline, count)
    :bounded(polygon) => (every line: Line {
      polygon.contains(line) == gets_past(line, beamline, count)
    })
      and every limit: Limit {
        if polygon.has_limit(limit) { is_real_limit(limit, beamline, count) }
      }
  }
}

proof fn diagonal_is_limited(ray: Ray, position: Int) {
  require ray.from.side() != ray.to.side, ray.to.position <= position
  claim is_limited(ray, ray.to.side, position)

  prove every line: Line {
    if line.clears(ray.from) and line.clears(:edge(ray.to)) {
      not is_beyond(line, ray.line(), ray.to.side, position)
    }
  } by {
    diagonal_bounds(ray, line, position)
  }
}

proof fn light_is_exact(beam: Beam, light: Light, beamline: Beamline, count: Int, index: Int) {
  require 0 <= index < beamline.components.size, count <= index + 1
  require beam.is_exact(beamline, count), light == beam.light()
  claim light.is_exact(beamline, count, beamline.components[index].position)

  if light is :between(span) {
    diagonal_is_limited(span.lowest, beamline.components[index].position)
    diagonal_is_limited(span.highest, beamline.components[index].position)
  }
}
