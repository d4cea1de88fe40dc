// One plane of a beamline. A position is measured along the beam, and a height across it.

// Within 18 digits, a height fits in an Int with its allowances, and a product fits in an i128.
pub const max_micrometers = 999_999_999_999_999_999

pub type Micrometers = Int where -max_micrometers <= it <= max_micrometers
pub type Allowance = Int where 0 <= it <= max_micrometers
pub type Slope = Micrometers  // per meter along the beam

// A part's two edges as drawn. It may really be shifted either way, by up to its misalignment.
pub data Extent { low: Micrometers, high: Micrometers, misalignment: Allowance = 0 }
  where low <= high

// Metal that has to catch the beam, which is either a beam stop or a slit's body.
pub data Barrier { extent: Extent, margin: Allowance }

// The outer edges of a slit's metal, and how far they have to reach past the beam that arrives.
pub data Body { low: Micrometers, high: Micrometers, margin: Allowance }

// A slit with no body is an endless wall.
pub data Slit { opening: Extent, body: Body? = none }
  where if body is some(metal) { metal.low <= opening.low and opening.high <= metal.high }

pub type Kind = slit(Slit) | stop(Barrier) | screen

// Every point of the source shines at just these slopes, both included, however it's misaligned.
pub data Fan { low: Slope, high: Slope } where low <= high

pub data Source { name: Text, position: Micrometers, extent: Extent, fan: Fan? = none }
pub data Component { name: Text, position: Micrometers, kind: Kind }

pub type Beamline { pub readonly source: Source, pub readonly components: List<Component> }
  claim every component in @components { @source.position < component.position }
  claim every later in 0..@components.size {
    every earlier in 0..later { @components[earlier].position <= @components[later].position }
  }

pub type Misplaced = not_after_source | before_previous

pub fn Beamline.new(take source: Source) -> Beamline { Beamline { source, components: [] } }

// Components may share a position, and the beam then meets them in the order that they were added.
pub fn Beamline.add(edit self, take component: Component) {
  if component.position <= @source.position { fail Misplaced.not_after_source }
  if @components.last() is some(previous) and component.position < previous.position {
    fail Misplaced.before_previous
  }

  @components.push(component)
}
