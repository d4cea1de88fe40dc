// Follows the beam down a beamline, and finds what's lit at each component.
import ./beamline { Beamline, Slit, Source }
import ./passing {
  gets_past, is_unbounded, is_beyond, is_dark, is_limited, is_real_limit, is_real_ray,
}
import ./polygon { Polygon }
import ./proofs/lines { diagonal_bounds }
import ./rays { Edge, Limit, Line, Ray, outermost_edge }

part proofs/envelope

pub data Span { lowest: Ray, highest: Ray }

// A source with no fan shines in every direction, so everything is lit as far as the first slit.
pub type Light = unbounded | between(Span) | dark

// The light just before a component, and just behind it.
pub data Station { arriving: Light, leaving: Light }

type Beam = unbounded | bounded(Polygon) | dark

pub spec fn Span.holds(self, line: Line, position: Int) -> Bool {
  line.above_line(@lowest.line(), position) >= 0 and line.above_line(@highest.line(), position) <= 0
}

// At this position, the light is just where the rays that pass the first `count` components land.
pub spec fn Light.is_exact(self, beamline: Beamline, count: Int, position: Int) -> Bool {
  match self {
    :unbounded => is_unbounded(beamline, count)
    :dark => is_dark(beamline, count)
    :between(span) => is_real_ray(span.lowest, beamline, count)
      and is_real_ray(span.highest, beamline, count)
      and is_limited(span.lowest, :low, position)
      and is_limited(span.highest, :high, position)
      and every line: Line {
        if gets_past(line, beamline, count) { span.holds(line, position) }
      }
  }
}

pub spec fn Station.is_exact(self, beamline: Beamline, index: Int) -> Bool {
  require 0 <= index < beamline.components.size

  position = beamline.components[index].position
  @arriving.is_exact(beamline, index, position) and @leaving.is_exact(beamline, index + 1, position)
}

pub spec fn are_exact(stations: [Station], beamline: Beamline) -> Bool {
  stations.size == beamline.components.size
    and every index, station in stations { station.is_exact(beamline, index) }
}

// Returns a station for each component.
pub fn trace_beam(beamline: Beamline) -> List<Station> {
  claim are_exact(result, beamline)

  var beam = source_beam(beamline), stations = List<Station>()
  for index in 0..beamline.components.size {
    invariant stations.size == index and beam.is_exact(beamline, index)
    invariant every done, station in stations { station.is_exact(beamline, done) }

    arriving = beam.light()
    proof light_is_exact(beam, arriving, beamline, index, index)
    beam = beam.behind(beamline, index)
    leaving = beam.light()
    proof light_is_exact(beam, leaving, beamline, index + 1, index)
    stations.push(Station { arriving, leaving })
  }

  stations
}

fn source_beam(beamline: Beamline) -> Beam {
  claim result.is_exact(beamline, 0)

  fan = beamline.source.fan else return :unbounded
  (low, high) = source_edges(beamline.source)
  :bounded(Polygon(:slope_high(fan.high), :slope_low(fan.low), low, high))
}

fn source_edges(source: Source) -> (Edge, Edge) {
  (
    outermost_edge(:source, source.position, source.extent, :low),
    outermost_edge(:source, source.position, source.extent, :high),
  )
}

// Returns what's left behind a component. Only slits cut the beam. A stop casts no shadow, since it
// may be withdrawn, as README.md says.
fn Beam.behind(take self, beamline: Beamline, index: Size) -> Beam {
  proved require index < beamline.components.size and @is_exact(beamline, index)
  claim result.is_exact(beamline, index + 1)

  :slit(Slit { opening, .. }) = beamline.components[index].kind else return self
  position = beamline.components[index].position
  low = outermost_edge(:component(index), position, opening, :low)
  high = outermost_edge(:component(index), position, opening, :high)
  match take self {
    :unbounded => {
      (source_low, source_high) = source_edges(beamline.source)
      :bounded(Polygon(:edge(source_low), :edge(source_high), low, high))
    }
    :bounded(polygon) => {
      above_low = polygon.clipped(low) else return :dark
      :bounded(above_low.clipped(high) else return :dark)
    }
    :dark => :dark
  }
}

fn Beam.light(self) -> Light {
  match self {
    :unbounded => :unbounded
    :bounded(polygon) => :between(Span { lowest: polygon.lowest(), highest: polygon.highest() })
    :dark => :dark
  }
}

// Where the light is unbounded, some ray really does land at any height.
pub spec fn ray_toward(beamline: Beamline, index: Int, height: Int) -> Line {
  require 0 <= index < beamline.components.size, is_unbounded(beamline, index)
  claim gets_past(result, beamline, index)
  claim result.above(beamline.components[index].position, height) == 0

  source = beamline.source
  run = beamline.components[index].position - source.position
  rise = height - source.extent.low
  Line { offset: source.extent.low * run - rise * source.position, rise, run }
}

// `Light.is_exact` only says the converse. This rules out a dark or a finite span for such a beam.
pub proof fn unbounded_beam_has_unbounded_light(
  light: Light,
  beamline: Beamline,
  count: Int,
  position: Int,
) {
  require light.is_exact(beamline, count, position)
  claim if is_unbounded(beamline, count) { light is :unbounded }

  level = Line { offset: beamline.source.extent.low, rise: 0, run: 1 }
  prove if is_unbounded(beamline, count) { gets_past(level, beamline, count) }
}
