// What ties the beam's polygon to the beamline that it came from.
part of envelope

// The beam is just the rays that pass the first `count` components.
spec fn Beam.is_exact(self, beamline: Beamline, count: Int) -> Bool {
  match self {
    :unbounded => has_no_slit(beamline, count)
    :dark => every line: Line { not gets_past(line, beamline, count) }
    :bounded(polygon) => (every line: Line {
      polygon.contains(line) == gets_past(line, beamline, count)
    })
      and every side: Edge {
        if polygon.has_side(side) { is_real_edge(side, beamline, count) }
      }
  }
}

proof fn real_diagonal_bounds(ray: Ray, line: Line, beamline: Beamline, count: Int, index: Int) {
  require 0 <= index < beamline.components.size, count <= index + 1, ray.from.side != ray.to.side
  require is_real_ray(ray, beamline, count), gets_past(line, beamline, count)
  claim if ray.to.side == :low {
    line.above_line(ray.line(), beamline.components[index].position) >= 0
  }

  claim if ray.to.side == :high {
    line.above_line(ray.line(), beamline.components[index].position) <= 0
  }

  diagonal_bounds(ray, line, beamline.components[index].position)
}

proof fn light_is_exact(beam: Beam, light: Light, beamline: Beamline, count: Int, index: Int) {
  require 0 <= index < beamline.components.size, count <= index + 1
  require beam.is_exact(beamline, count), light == beam.light()
  claim light.is_exact(beamline, count, beamline.components[index].position)

  if light is :between(span) {
    prove every line: Line {
      if gets_past(line, beamline, count) { span.holds(line, beamline.components[index].position) }
    } by {
      real_diagonal_bounds(span.lowest, line, beamline, count, index)
      real_diagonal_bounds(span.highest, line, beamline, count, index)
    }
  }
}
