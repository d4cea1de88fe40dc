// Why the cells that are made from exact stations are true.
part of report

proof fn span_is_true(
  light: Light,
  beamline: Beamline,
  count: Int,
  position: Micrometers,
  unit: Unit,
) {
  require light.is_exact(beamline, count, position)
  claim span_cells(light, position, unit) is [from, to]
    and is_span(from, to, beamline, count, position, unit)

  unbounded_beam_has_unbounded_light(light, beamline, count, position)
  if light is :between(span) {
    prove is_extreme(span.lowest.line(), :low, beamline, count, position)
    prove is_extreme(span.highest.line(), :high, beamline, count, position)
  }
}

proof fn reason_is_true(
  beamline: Beamline,
  index: Size,
  barrier: Barrier,
  light: Light,
  reason: Str,
  unit: Unit,
) {
  require index < beamline.components.size

  spec position = beamline.components[index].position

  require light.is_exact(beamline, index, position)
  require reason == cover_reason(cover(barrier, position, light), unit)

  claim is_reason(reason, barrier, beamline, index, unit)

  unbounded_beam_has_unbounded_light(light, beamline, index, position)
  if light is :between(span) and cover(barrier, position, light) is :spare(low, high) {
    prove is_extreme(span.lowest.line(), :low, beamline, index, position)
    prove is_extreme(span.highest.line(), :high, beamline, index, position)
    prove tells_spare(spare_text(low, unit), barrier, :low, beamline, index, unit)
    prove tells_spare(spare_text(high, unit), barrier, :high, beamline, index, unit)
  }
}

// This is the first of the first `count` components to spill, or none if none of them does.
spec fn is_first_spill_or_none(first_spill: Size?, beamline: Beamline, count: Int) -> Bool {
  index = first_spill else return none_spill(beamline, count)
  index < count and is_first_spill(beamline, index)
}

// The table of bodies has no rows at all unless some slit has a body.
spec fn are_shown_bodies(rows: [Row], beamline: Beamline, count: Int, unit: Unit) -> Bool {
  if any_slit_has_body(beamline) {
    are_body_rows(rows, beamline, count, unit)
  } else {
    rows.size == 0
  }
}
