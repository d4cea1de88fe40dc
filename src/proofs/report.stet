// Why the cells that are made from exact stations are true.
part of report

proof fn span_is_true(
  light: Light,
  beamline: Beamline,
  count: Int,
  position: Micrometers,
  unit: Unit,
) {
  require light.is_exact(beamline, count, position)
  claim span_cells(light, position, unit) is [from, to]
    and is_span(from, to, beamline, count, position, unit)

  unbounded_beam_has_unbounded_light(light, beamline, count, position)
  if light is :between(span) {
    prove is_extreme(span.lowest.line(), :low, beamline, count, position)
    prove is_extreme(span.highest.line(), :high, beamline, count, position)
  }
}
