// Follows the beam down a beamline, and finds what's lit at each component.
import ./beamline { Beamline, Extent, Micrometers, Source }
import ./polygon { Polygon }
import ./rays { Ray, outermost_edge }

pub data Span { lowest: Ray, highest: Ray }

// The source shines in every direction, so everything is lit as far as the first slit.
pub type Light = unbounded | between(Span) | dark

// The light just before a component, and just behind it.
pub data Station { arriving: Light, leaving: Light }

type Beam = unbounded | bounded(Polygon) | dark

// Returns a station for each component. Only slits cut the beam: see NOTES.md about stops.
pub fn trace_beam(beamline: Beamline) -> List<Station> {
  var beam = Beam.unbounded, stations = List<Station>()
  for index, component in beamline.components {
    arriving = beam.light()
    if component.kind is :slit(opening) {
      beam = beam.through_slit(beamline.source, index, component.position, opening)
    }

    stations.push(Station { arriving, leaving: beam.light() })
  }

  stations
}

fn Beam.through_slit(
  take self,
  source: Source,
  index: Size,
  position: Micrometers,
  opening: Extent,
) -> Beam {
  low = outermost_edge(:component(index), position, opening, :low)
  high = outermost_edge(:component(index), position, opening, :high)
  match take self {
    :unbounded => {
      source_low = outermost_edge(:source, source.position, source.extent, :low)
      source_high = outermost_edge(:source, source.position, source.extent, :high)
      :bounded(Polygon(source_low, source_high, low, high))
    }
    :bounded(polygon) => {
      above_low = polygon.clipped(low) else return :dark
      :bounded(above_low.clipped(high) else return :dark)
    }
    :dark => :dark
  }
}

fn Beam.light(self) -> Light {
  match self {
    :unbounded => :unbounded
    :bounded(polygon) => :between(Span { lowest: polygon.lowest(), highest: polygon.highest() })
    :dark => :dark
  }
}
