// Judges each stop, slit and slit's body by the light that arrives at it, and by any earlier spill.
import ./beamline { Barrier, Beamline, Component, Extent, Kind, Micrometers }
import ./envelope {
  Light, Span, Station, are_exact, ray_toward, unbounded_beam_has_unbounded_light,
}
import ./fraction { Fraction }
import ./passing {
  all_are_safe, covers_beam, deserves_pass, gets_past, is_dark, is_extreme, is_first_spill,
  is_never_hit, is_unbounded, none_spill, spills, stop_or_body, stops_a_ray,
}
import ./proofs/lines { stays_above }
import ./rays { Line, Side }

part proofs/verdicts

pub type Verdict =
  | unchecked  // It's a screen, or a slit with no body.
  | behind_spill(slit: Size)
  | measured(Cover)

pub fn Verdict.is_failure(self) -> Bool {
  match self {
    :unchecked => false
    :behind_spill(_) => true
    :measured(found) => not found.passes()
  }
}

// Returns the index of the first slit that spills.
pub fn find_first_spill(beamline: Beamline, stations: [Station]) -> Size? {
  proved require are_exact(stations, beamline)
  claim is_first_spill_or_none(result, beamline)

  for index, component in beamline.components {
    proof may_spill_just_if_a_ray_gets_around(beamline, index, stations[index].arriving)
    if may_spill(component, stations[index].arriving) { return index }
  }

  none
}

// Returns the beamline's first spill if the component at this index is listed after it.
pub fn spill_before(index: Int, first_spill: Size?) -> Size? {
  if first_spill is some(slit) and slit < index { slit } else { none }
}

pub fn judge(beamline: Beamline, index: Size, station: Station, first_spill: Size?) -> Verdict {
  proved require index < beamline.components.size and station.is_exact(beamline, index)
  proved require is_first_spill_or_none(first_spill, beamline)
  claim result.is_right(beamline, index)

  component = beamline.components[index]
  barrier = barrier_of(component.kind) else return :unchecked

  // Spilled rays aren't traced, so nothing that's worked out behind a spill can be trusted.
  if spill_before(index, first_spill) is some(slit) { return :behind_spill(slit) }

  proof cover_is_exact(beamline, index, barrier, station.arriving)
  proof passes_just_if_beam_is_covered(beamline, index, barrier, station.arriving)
  :measured(cover(barrier, component.position, station.arriving))
}

pub fn all_pass(beamline: Beamline, stations: [Station], first_spill: Size?) -> Bool {
  proved require are_exact(stations, beamline) and is_first_spill_or_none(first_spill, beamline)
  claim result == all_are_safe(beamline, beamline.components.size)

  for index, station in stations {
    if judge(beamline, index, station, first_spill).is_failure() { return false }
  }

  true
}

// A ray gets around a body just if it would hit a slit with the body's outer edges. The margin
// plays no part, and a stop never spills.
fn may_spill(component: Component, arriving: Light) -> Bool {
  component.kind is :slit(_)
    and barrier_of(component.kind) is some(body)
    and may_be_hit(body.extent, component.position, arriving)
}

// Returns a stop, or a slit's body. A slit's misalignment shifts its body too.
fn barrier_of(kind: Kind) -> Barrier? {
  claim result == stop_or_body(kind)

  match kind {
    :stop(barrier) => barrier
    :slit(slit) => {
      body = try slit.body
      extent = Extent { ..slit.opening, low: body.low, high: body.high }
      Barrier { extent, margin: body.margin }
    }
    :screen => none
  }
}

// Returns how far a span's low end is above the floor, and how far its high end is below the
// ceiling. An end that lies outside has a negative clearance.
fn clearances(span: Span, position: Micrometers, floor: Int, ceiling: Int) -> (Fraction, Fraction) {
  (
    span.lowest.height_at(position).minus(floor),
    span.highest.height_at(position).minus(ceiling).negated(),
  )
}

// How much of a barrier is left over at each edge, beyond the beam, the margin and its
// misalignment. It's negative where the barrier falls short.
pub type Cover = unbounded_beam | no_beam | spare(low: Fraction, high: Fraction)

fn cover(barrier: Barrier, position: Micrometers, arriving: Light) -> Cover {
  match arriving {
    :unbounded => :unbounded_beam
    :dark => :no_beam
    :between(span) => {
      Barrier { extent, margin } = barrier
      inset = extent.misalignment + margin
      (low, high) = clearances(span, position, extent.low + inset, extent.high - inset)
      :spare(low, high)
    }
  }
}

// A barrier that no ray reaches hasn't been checked, and a mistyped slit may be the cause.
fn Cover.passes(self) -> Bool {
  match self {
    :unbounded_beam | :no_beam => false
    :spare(low, high) => not low.is_negative() and not high.is_negative()
  }
}

pub proof fn passes_just_if_beam_is_covered(
  beamline: Beamline,
  index: Size,
  barrier: Barrier,
  arriving: Light,
) {
  require index < beamline.components.size
  require arriving.is_exact(beamline, index, beamline.components[index].position)
  claim cover(barrier, beamline.components[index].position, arriving).passes()
    == covers_beam(barrier, beamline, index)

  inset = barrier.extent.misalignment + barrier.margin
  extremes_decide(
    beamline,
    index,
    arriving,
    barrier.extent.low + inset,
    barrier.extent.high - inset,
  )
  worst_shifts_decide(beamline, index, barrier)
}

// Which of a slit's edges stop some ray, even when they're as far out as its misalignment allows.
pub type Cut = nothing | low_side | high_side | both_sides

pub fn cut(opening: Extent, position: Micrometers, arriving: Light) -> Cut {
  match arriving {
    :unbounded => :both_sides
    :dark => :nothing
    :between(span) => {
      outset = opening.misalignment
      (low, high) = clearances(span, position, opening.low - outset, opening.high + outset)
      sides(low.is_negative(), high.is_negative())
    }
  }
}

table sides(cuts_low: Bool, cuts_high: Bool) -> Cut {
  false | false => :nothing
  true  | false => :low_side
  false | true  => :high_side
  true  | true  => :both_sides
}

pub proof fn a_side_is_cut_just_if_it_stops_a_ray(
  beamline: Beamline,
  index: Size,
  opening: Extent,
  arriving: Light,
) {
  require index < beamline.components.size

  spec position = beamline.components[index].position

  require arriving.is_exact(beamline, index, position)

  claim (cut(opening, position, arriving) is :low_side | :both_sides)
    == stops_a_ray(opening, :low, beamline, index)
  claim (cut(opening, position, arriving) is :high_side | :both_sides)
    == stops_a_ray(opening, :high, beamline, index)

  low = opening.low - opening.misalignment
  extremes_decide(beamline, index, arriving, low, opening.high + opening.misalignment)
}

// Whether some ray hits a slit when its misalignment shifts an edge as far in as it can.
pub fn may_be_hit(opening: Extent, position: Micrometers, arriving: Light) -> Bool {
  match arriving {
    :unbounded => true
    :dark => false
    :between(span) => {
      inset = opening.misalignment
      (low, high) = clearances(span, position, opening.low + inset, opening.high - inset)
      low.is_negative() or high.is_negative()
    }
  }
}

pub proof fn may_be_hit_just_if_a_shift_stops_a_ray(
  beamline: Beamline,
  index: Size,
  opening: Extent,
  arriving: Light,
) {
  require index < beamline.components.size

  spec position = beamline.components[index].position

  require arriving.is_exact(beamline, index, position)

  claim may_be_hit(opening, position, arriving) == not is_never_hit(opening, beamline, index)

  low = opening.low + opening.misalignment
  extremes_decide(beamline, index, arriving, low, opening.high - opening.misalignment)
  innermost_edges_decide(beamline, index, opening)
}
