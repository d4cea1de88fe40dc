// Makes beamlines from the plain values that tests generate.
import ./beamline { Barrier, Beamline, Body, Component, Extent, Fan, Kind, Slit, Source }

// Small numbers make ties, grazing rays and closed slits common.
pub type Tiny = Int where 0 <= it <= 3
pub type Reach = Int where -2 <= it <= 12

// A part's edges, and how far it is behind the component before it.
pub data Outline { gap: Tiny, down: Reach, up: Reach, misalignment: Tiny }

pub fn Outline.extent(self) -> Extent {
  Extent { low: min(-@down, @up), high: max(-@down, @up), misalignment: @misalignment }
}

fn Outline.slit(self) -> Kind { :slit(Slit { opening: @extent() }) }

// The parts are only micrometers apart, so slopes in halves often tie with those between two edges.
pub data Spread { down: Reach, up: Reach }

pub fn Spread.fan(self) -> Fan {
  Fan { low: min(-@down, @up) * 500_000, high: max(-@down, @up) * 500_000 }
}

// A component of any kind.
pub data Sketch { outline: Outline, choice: Tiny, margin: Tiny }

// Slits are the commonest, since they shape the beam.
fn Sketch.kind(self) -> Kind {
  match @choice {
    0 | 1 => @outline.slit()
    2 => :screen
    else => :stop(Barrier { extent: @outline.extent(), margin: @margin })
  }
}

// Builds a source, some slits, and one last component.
pub fn slits_then(
  source: Outline,
  slits: [Outline],
  last_gap: Tiny,
  last: Kind,
  fan: Fan? = none,
) -> Beamline {
  spaced_out(source, fan, slits.map(each => (each.gap, each.slit())) + [(last_gap, last)])
}

// Builds a source, and then slits, stops and screens in any order.
pub fn mixed_beamline(source: Outline, sketches: [Sketch], fan: Fan? = none) -> Beamline {
  spaced_out(source, fan, sketches.map(each => (each.outline.gap, each.kind())))
}

fn spaced_out(source: Outline, fan: Fan?, gaps_and_kinds: [(Tiny, Kind)]) -> Beamline {
  var components = List<Component>(), position = -1
  for (gap, kind) in gaps_and_kinds {
    position += gap
    components.push(Component { name: "", position, kind })
  }

  lined_up(Source { name: "", position: -2, extent: source.extent(), fan }, components)
}

// Builds a beamline from parts of any size. Each gets a name of its own, which may be an odd one.
pub fn lined_up(source: Source, components: [Component]) -> Beamline {
  stems = ["mask", "Mask", "slit", "ä-", "光", "a,", ""]
  var beamline = Beamline(Source { ..source, name: "source" })
  for index, component in components.sorted_by(each => each.position) {
    if component.position <= source.position { continue }
    beamline.add(Component { ..component, name: "{stems[index % stems.size]}{index / stems.size}" })
  }

  beamline
}

// How far a body reaches past its opening's edges.
pub type Overhang = Int where 0 <= it <= 20
pub data Metal { down: Overhang, up: Overhang, margin: Tiny }

// Gives each slit the body that has its index, if there is one.
pub fn with_bodies(bare: Beamline, metals: [Metal?]) -> Beamline {
  var beamline = Beamline(bare.source)
  for index, component in bare.components {
    var next = component
    if component.kind is :slit(Slit { opening, .. }) and metals[index] is some(metal) {
      body = Body {
        low: opening.low - metal.down,
        high: opening.high + metal.up,
        margin: metal.margin,
      }

      next.kind = :slit(Slit { opening, body })
    }

    beamline.add(next)
  }

  beamline
}
