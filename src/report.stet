// Puts the spans, the extreme rays and the verdicts into tables.
import unicode { Align }
import ./beamline { Beamline, Extent, Kind, Micrometers }
import ./envelope { Light, Station, are_exact, trace_beam, unbounded_beam_has_unbounded_light }
import ./fraction { Fraction }
import ./passing { all_are_safe, is_extreme, is_limited, is_real_edge, is_real_limit, is_real_ray }
import ./rays { Edge, Limit, Ray, Side, outermost_edge }
import ./true_report {
  Row, any_slit_has_body, are_body_rows, are_ray_rows, are_slit_rows, are_stop_rows,
  is_bodies_section, is_body_row, is_ray_row, is_rays_section, is_section, is_slit, is_slit_row,
  is_slits_section, is_span, is_span_row, is_spans_section, is_stops_section, is_true_report,
  is_verdict_row, tells_amount,
}
import ./units { Unit }
import ./verdicts {
  Cover, Cut, Verdict, a_side_is_cut_just_if_it_stops_a_ray, all_pass, cut, find_first_spill,
  is_first_spill_or_none, judge, may_be_hit, may_be_hit_just_if_a_shift_stops_a_ray, spill_before,
}

part proofs/report

pub data Report { text: Text, all_pass: Bool }

// The extreme rays are exact and in micrometers, whatever the unit.
pub fn report(beamline: Beamline, unit: Unit = :um) -> Report {
  claim terminates
  claim is_true_report(result.text, beamline, unit)
  claim result.all_pass == all_are_safe(beamline, beamline.components.size)

  stations = trace_beam(beamline)
  first_spill = find_first_spill(beamline, stations)

  // These rows take fewer page faults if they're made before any other table's rows are freed.
  bodies = body_rows(beamline, stations, first_spill, unit)
  stops = stop_rows(beamline, stations, first_spill, unit)
  var sections: List<Text> = [
    spans_section(beamline, stations, first_spill, unit),
    rays_section(beamline, stations),
    slits_section(beamline, stations),
  ]

  if not bodies.is_empty() {
    sections.push(verdicts_section("Slit bodies ({unit.name})", bodies))
  }

  sections.push(verdicts_section("Beam stops ({unit.name})", stops))
  prove if any_slit_has_body(beamline) { is_bodies_section(sections[3], beamline, unit) }
  prove is_stops_section(sections[sections.size - 1], beamline, unit)
  Report { text: sections.join("\n"), all_pass: all_pass(beamline, stations, first_spill) }
}

fn section(title: Str, take heading: Row, alignments: [Align], take rows: List<Row>) -> Text {
  claim is_section(result, title, old heading, old rows)

  if rows.is_empty() { return "{title}: none\n" }
  rows.insert(0, heading)
  "{title}\n{unicode.format_table(rows, alignments)}"
}

fn spans_section(beamline: Beamline, stations: [Station], first_spill: Size?, unit: Unit) -> Text {
  proved require are_exact(stations, beamline) and is_first_spill_or_none(first_spill, beamline)
  claim is_spans_section(result, beamline, unit)

  source = beamline.source
  low = outermost_edge(:source, source.position, source.extent, :low).height
  high = outermost_edge(:source, source.position, source.extent, :high).height
  position = unit.write_whole(source.position)
  var rows: List<Row> = [
    [source.name, "source", position, "", "", unit.write_whole(low), unit.write_whole(high)],
  ]
  for index, station in stations {
    rows.push(span_row(beamline, index, station, first_spill, unit))
  }

  var heading: Row = ["name", "kind", "position", "lit from", "lit to", "leaves from", "leaves to"]
  if spill_before(stations.size - 1, first_spill) is not none { heading.push("warning") }
  section(
    "Lit spans ({unit.name})",
    heading,
    [:left, :left, :right, :right, :right, :right, :right],
    rows,
  )
}

fn span_row(
  beamline: Beamline,
  index: Size,
  station: Station,
  first_spill: Size?,
  unit: Unit,
) -> Row {
  proved require index < beamline.components.size and station.is_exact(beamline, index)
  proved require is_first_spill_or_none(first_spill, beamline)
  claim is_span_row(result, beamline, index, unit)

  component = beamline.components[index]
  var row: Row = [component.name, kind_name(component.kind), unit.write_whole(component.position)]
  row += span_cells(station.arriving, component.position, unit)
  proof span_is_true(station.arriving, beamline, index, component.position, unit)
  if component.kind is :slit(_) {
    row += span_cells(station.leaving, component.position, unit)

    // What leaves a slit has passed one more component than what arrives.
    proof span_is_true(station.leaving, beamline, index + 1, component.position, unit)
  }

  if spill_before(index, first_spill) is some(slit) {
    if component.kind is not :slit(_) { row += ["", ""] }
    row.push(spill_warning(beamline.components[slit].name))
  }

  row
}

fn spill_warning(slit_name: Str) -> Text { "the beam may spill around {slit_name}" }

fn kind_name(kind: Kind) -> Text {
  match kind {
    :slit(_) => "slit"
    :stop(_) => "stop"
    :screen => "screen"
  }
}

// A span is rounded outward, so that no ray lands outside what's printed.
fn span_cells(light: Light, position: Micrometers, unit: Unit) -> Row {
  match light {
    :unbounded => ["unbounded", "unbounded"]
    :dark => ["dark", "dark"]
    :between(span) => [
      unit.write(span.lowest.height_at(position), :floor),
      unit.write(span.highest.height_at(position), :ceiling),
    ]
  }
}

fn rays_section(beamline: Beamline, stations: [Station]) -> Text {
  proved require are_exact(stations, beamline)
  claim is_rays_section(result, beamline)

  var rows = List<Row>()
  for index, station in stations {
    invariant are_ray_rows(rows, beamline, index)

    proof unbounded_beam_has_unbounded_light(
      station.arriving,
      beamline,
      index,
      beamline.components[index].position,
    )
    :between(span) = station.arriving else continue
    rows.push(ray_row(beamline, index, :low, span.lowest))
    rows.push(ray_row(beamline, index, :high, span.highest))
  }

  section(
    "Extreme rays (um, slopes in um/m)",
    ["name", "ray", "lands at", "offset", "slope", "limited by"],
    [:left, :left, :right, :right, :right],
    rows,
  )
}

fn ray_row(beamline: Beamline, index: Size, side: Side, ray: Ray) -> Row {
  proved require index < beamline.components.size and is_real_ray(ray, beamline, index)
  proved require is_limited(ray, side, beamline.components[index].position)
  claim is_ray_row(result, side, beamline, index)

  component = beamline.components[index]
  [
    component.name,
    if side == :low { "lowest" } else { "highest" },
    ray.height_at(component.position).mixed(),
    ray.height_at(beamline.source.position).mixed(),
    ray.slope().mixed(),
    "{limit_name(beamline, ray.from)}, {edge_name(beamline, ray.to)}",
  ]
}

fn limit_name(beamline: Beamline, limit: Limit) -> Text {
  proved require is_real_limit(limit, beamline, beamline.components.size)

  match limit {
    :edge(edge) => edge_name(beamline, edge)
    :slope_low(_) => "{beamline.source.name} slope_low"
    :slope_high(_) => "{beamline.source.name} slope_high"
  }
}

fn edge_name(beamline: Beamline, edge: Edge) -> Text {
  proved require is_real_edge(edge, beamline, beamline.components.size)

  owner = match edge.owner {
    :source => beamline.source.name
    :component(index) => beamline.components[index].name
  }

  "{owner} {edge.side.name}"
}

fn slits_section(beamline: Beamline, stations: [Station]) -> Text {
  proved require are_exact(stations, beamline)
  claim is_slits_section(result, beamline)

  var rows = List<Row>()
  for index, component in beamline.components {
    invariant are_slit_rows(rows, beamline, index)

    :slit(slit) = component.kind else continue
    rows.push(slit_row(beamline, index, slit.opening, stations[index]))
  }

  section("Slits", ["name", "effect"], [], rows)
}

fn slit_row(beamline: Beamline, index: Size, opening: Extent, station: Station) -> Row {
  proved require index < beamline.components.size and station.is_exact(beamline, index)
  proved require beamline.components[index].kind is :slit(slit) and slit.opening == opening
  claim is_slit_row(result, beamline, index)

  proof a_side_is_cut_just_if_it_stops_a_ray(beamline, index, opening, station.arriving)
  proof may_be_hit_just_if_a_shift_stops_a_ray(beamline, index, opening, station.arriving)
  component = beamline.components[index]
  sides = cut(opening, component.position, station.arriving)
  can_be_hit = may_be_hit(opening, component.position, station.arriving)
  [component.name, slit_effect(sides, station.leaving is :dark, can_be_hit)]
}

table slit_effect(sides: Cut, is_dark_behind: Bool, can_be_hit: Bool) -> Str {
  :nothing    | false | false => "restricts nothing"
  :nothing    | false | true  => "restricts nothing, but may be hit"
  :nothing    | true  | _     => "restricts nothing: no ray reaches it"
  _           | true  | _     => "closes the beam"
  :low_side   | false | _     => "cuts the low side"
  :high_side  | false | _     => "cuts the high side"
  :both_sides | false | _     => "cuts both sides"
}

// Returns no rows at all unless some slit has a body.
fn body_rows(beamline: Beamline, stations: [Station], first_spill: Size?, unit: Unit) -> List<Row> {
  proved require are_exact(stations, beamline) and is_first_spill_or_none(first_spill, beamline)
  claim if any_slit_has_body(beamline) {
    are_body_rows(result, beamline, beamline.components.size, unit)
  } else {
    result.is_empty()
  }

  shows_bodies = beamline.components.any(each => each.kind is :slit(slit) and slit.body is not none)
  if not shows_bodies { return [] }

  var rows = List<Row>()
  for index, component in beamline.components {
    invariant are_body_rows(rows, beamline, index, unit)

    if component.kind is not :slit(_) { continue }
    verdict = judge(beamline, index, stations[index], first_spill)
    rows.push(verdict_row(beamline, index, verdict, unit))
  }

  rows
}

fn stop_rows(beamline: Beamline, stations: [Station], first_spill: Size?, unit: Unit) -> List<Row> {
  proved require are_exact(stations, beamline) and is_first_spill_or_none(first_spill, beamline)
  claim are_stop_rows(result, beamline, beamline.components.size, unit)

  var rows = List<Row>()
  for index, component in beamline.components {
    if component.kind is not :stop(_) { continue }
    verdict = judge(beamline, index, stations[index], first_spill)
    rows.push(verdict_row(beamline, index, verdict, unit))
  }

  rows
}

fn verdicts_section(title: Str, take rows: List<Row>) -> Text {
  section(title, ["name", "verdict", "reason"], [], rows)
}

fn verdict_row(beamline: Beamline, index: Size, verdict: Verdict, unit: Unit) -> Row {
  proved require index < beamline.components.size and verdict.is_right(beamline, index)
  claim if is_slit(beamline, index) { is_body_row(result, beamline, index, unit) }
  claim if beamline.components[index].kind is :stop(_) {
    is_verdict_row(result, beamline, index, unit)
  }

  component = beamline.components[index]
  reason = match verdict {
    :unchecked => return unchecked_row(component.name)
    :behind_spill(slit) => spill_warning(beamline.components[slit].name)
    :measured(found) => cover_reason(found, unit)
  }

  [component.name, if verdict.is_failure() { "FAIL" } else { "PASS" }, reason]
}

fn unchecked_row(name: Str) -> Row {
  [name, "UNCHECKED", "it has no body, so it's taken for an endless wall"]
}

fn cover_reason(found: Cover, unit: Unit) -> Text {
  match found {
    :unbounded_beam => "no slit bounds the beam before it"
    :no_beam => "no ray reaches it"
    :spare(low, high) => "low edge {spare_text(low, unit)}, high edge {spare_text(high, unit)}"
  }
}

// Rounding never makes an edge look safer than it is.
fn spare_text(spare: Fraction, unit: Unit) -> Text {
  claim tells_amount(result, spare.numerator, spare.denominator, unit)

  if spare.is_negative() {
    "is {unit.write(spare.negated(), :ceiling)} short"
  } else {
    "has {unit.write(spare, :floor)} to spare"
  }
}
