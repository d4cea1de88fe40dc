// What a report has to say to be true of a beamline, down to the text of each cell. It's stated in
// terms of rays, and calls none of the code that makes the report.
import unicode { Align }
import ./beamline { Beamline, Extent, Source, Barrier }
import ./fraction { spells }
import ./passing {
  is_unbounded, is_dark, is_extreme, is_limited, is_never_hit, is_real_ray, deserves_pass,
  is_first_spill, none_spill, stop_or_body, stops_a_ray,
}
import ./rays { Edge, Limit, Line, Ray, Side }
import ./units { Rounding, Unit, shows, shows_whole }

pub type Row = List<Text>

pub spec fn is_true_report(text: Str, beamline: Beamline, unit: Unit) -> Bool {
  any sections: List<Text> {
    sections.size == (if any_slit_has_body(beamline) { 5 } else { 4 })
      and text == sections.join("\n")
      and is_spans_section(sections[0], beamline, unit)
      and is_rays_section(sections[1], beamline)
      and is_slits_section(sections[2], beamline)
      and (not any_slit_has_body(beamline) or is_bodies_section(sections[3], beamline, unit))
      and is_stops_section(sections[sections.size - 1], beamline, unit)
  }
}

// The text is a title and a table of just these rows. The library lines up the columns, and the
// proofs don't look into that.
pub spec fn is_section(text: Str, title: Str, heading: [Text], rows: [Row]) -> Bool {
  opaque

  if rows.size == 0 { return text == "{title}: none\n" }
  any table: List<Row> {
    table == [heading] + rows and any alignments: List<Align> {
      unicode.format_table(table, alignments) returns _
        and text == "{title}\n{unicode.format_table(table, alignments)}"
    }
  }
}

pub spec fn is_spans_section(text: Str, beamline: Beamline, unit: Unit) -> Bool {
  columns: [Text] = ["name", "kind", "position", "lit from", "lit to", "leaves from", "leaves to"]

  // Nothing is listed after the last component, so its own spill needs no column.
  has_warnings = not none_spill(beamline, beamline.components.size - 1)
  heading: [Text] = if has_warnings { columns + ["warning"] } else { columns }
  title = if unit == :mm { "Lit spans (mm)" } else { "Lit spans (um)" }
  any rows: List<Row> {
    is_section(text, title, heading, rows)
      and are_span_rows(rows, beamline, beamline.components.size, unit)
  }
}

// The source and each of the first `count` components have one row, in order.
pub spec fn are_span_rows(rows: [Row], beamline: Beamline, count: Int, unit: Unit) -> Bool {
  rows.size == 1 + count and every at, row in rows {
    if at == 0 {
      is_source_row(row, beamline.source, unit)
    } else {
      is_span_row(row, beamline, at - 1, unit)
    }
  }
}

pub spec fn is_source_row(row: [Text], source: Source, unit: Unit) -> Bool {
  Extent { low, high, misalignment } = source.extent
  [name, "source", position, "", "", from, to] = row else return false
  name == source.name
    and shows_whole(position, source.position, unit)
    and shows_whole(from, low - misalignment, unit)
    and shows_whole(to, high + misalignment, unit)
}

pub spec fn is_span_row(row: [Text], beamline: Beamline, index: Int, unit: Unit) -> Bool {
  component = beamline.components.get(index) else return false
  [name, kind, position, from, to, ..] = row else return false
  name == component.name
    and shows_whole(position, component.position, unit)
    and is_span(from, to, beamline, index, component.position, unit)
    and match component.kind {
      :slit(_) => kind == "slit"
        and row.size >= 7
        and is_span(row[5], row[6], beamline, index + 1, component.position, unit)
      :stop(_) => kind == "stop" and has_no_leaving_span(row)
      :screen => kind == "screen" and has_no_leaving_span(row)
    }
    and if none_spill(beamline, index) {
      not has_warning(row)
    } else {
      row.size == 8 and blames_first_spill(row[7], beamline)
    }
}

pub spec fn has_warning(row: [Text]) -> Bool { row.size > 7 }

// Those two cells are left out, or are empty if a warning follows them.
pub spec fn has_no_leaving_span(row: [Text]) -> Bool {
  if has_warning(row) { row[5] == "" and row[6] == "" } else { row.size == 5 }
}

// The two cells say what's lit at this position, behind the first `count` components.
pub spec fn is_span(
  from: Str,
  to: Str,
  beamline: Beamline,
  count: Int,
  position: Int,
  unit: Unit,
) -> Bool {
  if is_unbounded(beamline, count) { return from == "unbounded" and to == "unbounded" }
  if is_dark(beamline, count) { return from == "dark" and to == "dark" }
  is_span_end(from, :low, beamline, count, position, unit)
    and is_span_end(to, :high, beamline, count, position, unit)
}

pub spec fn is_span_end(
  cell: Str,
  side: Side,
  beamline: Beamline,
  count: Int,
  position: Int,
  unit: Unit,
) -> Bool {
  outward: Rounding = if side == :low { :floor } else { :ceiling }
  any line: Line {
    is_extreme(line, side, beamline, count, position)
      and shows(cell, line.above(position, 0), line.run, unit, outward)
  }
}

pub spec fn is_height(cell: Str, line: Line, position: Int) -> Bool {
  spells(cell, line.above(position, 0), line.run)
}

pub spec fn is_rays_section(text: Str, beamline: Beamline) -> Bool {
  heading: [Text] = ["name", "ray", "lands at", "offset", "slope", "limited by"]
  any rows: List<Row> {
    is_section(text, "Extreme rays (um, slopes in um/m)", heading, rows)
      and are_ray_rows(rows, beamline, beamline.components.size)
  }
}

// Of the first `count` components, each one that a bounded beam reaches has two rows, in order.
pub spec fn are_ray_rows(rows: [Row], beamline: Beamline, count: Int) -> Bool {
  lit = range_list(0, count).filter(index => has_extreme_rays(beamline, index))
  rows.size == 2 * lit.size and every at, row in rows {
    is_ray_row(row, if at % 2 == 0 { :low } else { :high }, beamline, lit[at / 2])
  }
}

pub spec fn has_extreme_rays(beamline: Beamline, count: Int) -> Bool {
  not is_unbounded(beamline, count) and not is_dark(beamline, count)
}

// The cells all describe one ray, which passes every earlier opening and lands farthest out.
pub spec fn is_ray_row(row: [Text], side: Side, beamline: Beamline, index: Int) -> Bool {
  component = beamline.components.get(index) else return false
  [name, label, lands_at, offset, slope, limited_by] = row else return false
  true_label = if side == :low { "lowest" } else { "highest" }
  name == component.name and label == true_label and any ray: Ray {
    is_real_ray(ray, beamline, index)
      and is_extreme(ray.line(), side, beamline, index, component.position)
      and is_limited(ray, side, component.position)
      and is_height(lands_at, ray.line(), component.position)
      and is_height(offset, ray.line(), beamline.source.position)
      and spells(slope, ray.line().rise_per_meter(), ray.line().run)
      and limited_by
        == true_limit_name(ray.from, beamline) + ", " + true_edge_name(ray.to, beamline)
  }
}

pub spec fn true_limit_name(limit: Limit, beamline: Beamline) -> [u8] {
  require if limit is :edge(edge) and edge.owner is :component(index) {
    index < beamline.components.size
  }

  match limit {
    :edge(edge) => true_edge_name(edge, beamline)
    :slope_low(_) => "{beamline.source.name} slope_low"
    :slope_high(_) => "{beamline.source.name} slope_high"
  }
}

pub spec fn true_edge_name(edge: Edge, beamline: Beamline) -> [u8] {
  require if edge.owner is :component(index) { index < beamline.components.size }

  owner = match edge.owner {
    :source => beamline.source.name
    :component(index) => beamline.components[index].name
  }

  if edge.side == :low { "{owner} low" } else { "{owner} high" }
}

pub spec fn is_slits_section(text: Str, beamline: Beamline) -> Bool {
  any rows: List<Row> {
    is_section(text, "Slits", ["name", "effect"], rows)
      and are_slit_rows(rows, beamline, beamline.components.size)
  }
}

// Each slit among the first `count` components has one row, in order.
pub spec fn are_slit_rows(rows: [Row], beamline: Beamline, count: Int) -> Bool {
  slits = range_list(0, count).filter(index => is_slit(beamline, index))
  rows.size == slits.size and every at, row in rows { is_slit_row(row, beamline, slits[at]) }
}

pub spec fn is_slit(beamline: Beamline, index: Int) -> Bool {
  beamline.components.get(index)?.kind is some(:slit(_))
}

pub spec fn is_slit_row(row: [Text], beamline: Beamline, index: Int) -> Bool {
  component = beamline.components.get(index) else return false
  :slit(slit) = component.kind else return false
  row.size == 2
    and row[0] == component.name
    and row[1] == true_effect(slit.opening, beamline, index)
}

pub spec fn true_effect(opening: Extent, beamline: Beamline, index: Int) -> Str {
  require 0 <= index < beamline.components.size

  if is_dark(beamline, index) { return "restricts nothing: no ray reaches it" }
  if is_dark(beamline, index + 1) { return "closes the beam" }
  match (
    stops_a_ray(opening, :low, beamline, index),
    stops_a_ray(opening, :high, beamline, index),
  ) {
    (false, false) if is_never_hit(opening, beamline, index) => "restricts nothing"
    (false, false) => "restricts nothing, but may be hit"
    (true, false) => "cuts the low side"
    (false, true) => "cuts the high side"
    (true, true) => "cuts both sides"
  }
}

pub spec fn is_slit_with_body(beamline: Beamline, index: Int) -> Bool {
  beamline.components.get(index)?.kind is some(:slit(slit)) and slit.body is not none
}

pub spec fn any_slit_has_body(beamline: Beamline) -> Bool {
  any index in 0..beamline.components.size { is_slit_with_body(beamline, index) }
}

pub spec fn is_bodies_section(text: Str, beamline: Beamline, unit: Unit) -> Bool {
  title = if unit == :mm { "Slit bodies (mm)" } else { "Slit bodies (um)" }
  any rows: List<Row> {
    is_section(text, title, ["name", "verdict", "reason"], rows)
      and are_body_rows(rows, beamline, beamline.components.size, unit)
  }
}

// Each slit among the first `count` components has one row, in order, even if it has no body.
pub spec fn are_body_rows(rows: [Row], beamline: Beamline, count: Int, unit: Unit) -> Bool {
  slits = range_list(0, count).filter(index => is_slit(beamline, index))
  rows.size == slits.size and every at, row in rows { is_body_row(row, beamline, slits[at], unit) }
}

pub spec fn is_body_row(row: [Text], beamline: Beamline, index: Int, unit: Unit) -> Bool {
  if is_slit_with_body(beamline, index) { return is_verdict_row(row, beamline, index, unit) }
  component = beamline.components.get(index) else return false
  [name, "UNCHECKED", reason] = row else return false
  name == component.name and reason == "it has no body, so it's taken for an endless wall"
}

pub spec fn is_stops_section(text: Str, beamline: Beamline, unit: Unit) -> Bool {
  title = if unit == :mm { "Beam stops (mm)" } else { "Beam stops (um)" }
  any rows: List<Row> {
    is_section(text, title, ["name", "verdict", "reason"], rows)
      and are_stop_rows(rows, beamline, beamline.components.size, unit)
  }
}

// Each stop among the first `count` components has one row, in order.
pub spec fn are_stop_rows(rows: [Row], beamline: Beamline, count: Int, unit: Unit) -> Bool {
  stops =
    range_list(0, count).filter(index => beamline.components.get(index)?.kind is some(:stop(_)))
  rows.size == stops.size
    and every at, row in rows { is_verdict_row(row, beamline, stops[at], unit) }
}

pub spec fn is_verdict_row(row: [Text], beamline: Beamline, index: Int, unit: Unit) -> Bool {
  component = beamline.components.get(index) else return false
  barrier = stop_or_body(component.kind) else return false
  verdict = if deserves_pass(barrier, beamline, index) { "PASS" } else { "FAIL" }
  row.size == 3
    and row[0] == component.name
    and row[1] == verdict
    and if none_spill(beamline, index) {
      is_reason(row[2], barrier, beamline, index, unit)
    } else {
      blames_first_spill(row[2], beamline)
    }
}

pub spec fn blames_first_spill(cell: Str, beamline: Beamline) -> Bool {
  any index, slit in beamline.components {
    is_first_spill(beamline, index) and cell == "the beam may spill around {slit.name}"
  }
}

pub spec fn is_reason(
  cell: Str,
  barrier: Barrier,
  beamline: Beamline,
  index: Int,
  unit: Unit,
) -> Bool {
  require 0 <= index < beamline.components.size

  if is_unbounded(beamline, index) { return cell == "no slit bounds the beam before it" }
  if is_dark(beamline, index) { return cell == "no ray reaches it" }
  any low: Text {
    any high: Text {
      cell == "low edge {low}, high edge {high}"
        and tells_spare(low, barrier, :low, beamline, index, unit)
        and tells_spare(high, barrier, :high, beamline, index, unit)
    }
  }
}

// What's spare is how far the outermost ray lands inside the margin, at the barrier's worst shift.
pub spec fn tells_spare(
  phrase: Str,
  barrier: Barrier,
  side: Side,
  beamline: Beamline,
  index: Int,
  unit: Unit,
) -> Bool {
  require 0 <= index < beamline.components.size

  position = beamline.components[index].position
  Extent { low, high, misalignment } = barrier.extent
  any line: Line {
    is_extreme(line, side, beamline, index, position) and match side {
      :low => tells_amount(
        phrase,
        line.above(position, low + misalignment + barrier.margin),
        line.run,
        unit,
      )
      :high => tells_amount(
        phrase,
        -line.above(position, high - misalignment - barrier.margin),
        line.run,
        unit,
      )
    }
  }
}

pub spec fn tells_amount(phrase: Str, numerator: Int, denominator: Int, unit: Unit) -> Bool {
  opaque

  any amount: Text {
    if numerator >= 0 {
      phrase == "has {amount} to spare" and shows(amount, numerator, denominator, unit, :floor)
    } else {
      phrase == "is {amount} short" and shows(amount, -numerator, denominator, unit, :ceiling)
    }
  }
}
