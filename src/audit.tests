// Reads a printed report as an engineer would, and checks every cell against the model. It sees
// only the layout and the text, and calls none of the code that made the report.
import ./beamline { Beamline, Extent, Slit, Source, Barrier }
import ./model { Gate, Lit, Ratio, gate, lit_behind, ratio, whole }
import ./units { Unit }

type Row = List<Text>

// Returns true if every body and stop is printed as passing.
pub fn audit(beamline: Beamline, text: Str, unit: Unit = :um) -> Bool {
  expect not text.contains(" \n")
  sections = text.split_text("\n\n")
  label = if unit == :mm { "(mm)" } else { "(um)" }
  expect sections.size == if has_bodies(beamline) { 5 } else { 4 }
  is_warned = spill_before(beamline, max(beamline.components.size - 1, 0)) is not none
  heading = span_heading + if is_warned { ", warning" } else { "" }
  audit_spans(beamline, rows_of(sections[0], "Lit spans {label}", heading), unit)
  audit_rays(beamline, rows_of(sections[1], "Extreme rays (um, slopes in um/m)", ray_heading))
  audit_slits(beamline, rows_of(sections[2], "Slits", "name, effect"))
  bodies = if has_bodies(beamline) {
    rows_of(sections[3], "Slit bodies {label}", verdict_heading)
  } else {
    []
  }

  stops = rows_of(sections[sections.size - 1], "Beam stops {label}", verdict_heading)
  audit_verdicts(beamline, bodies, stops, unit)
}

fn has_bodies(beamline: Beamline) -> Bool {
  beamline.components.any(each => each.kind is :slit(slit) and slit.body is not none)
}

const span_heading = "name, kind, position, lit from, lit to, leaves from, leaves to"
const ray_heading = "name, ray, lands at, offset, slope, limited by"
const verdict_heading = "name, verdict, reason"

// Two or more spaces divide the cells, so an empty cell isn't seen.
fn cells_of(line: Str) -> Row {
  var cells = Row()
  for cell in line.split_text("  ") {
    if not cell.is_blank() { cells.push(cell.trim()) }
  }

  cells
}

fn rows_of(section: Str, title: Str, heading: Str) -> List<Row> {
  if section.trim_end() == "{title}: none" { return [] }
  lines = section.lines()
  expect lines[0] == title and cells_of(lines[1]).join(", ") == heading
  lines[2..].map(line => cells_of(line))
}

// Reads a mixed number, such as "-12 1/3".
fn value_of(cell: Str) -> Ratio {
  var size = whole(0)
  for word in cell.trim_prefix("-").words() {
    (above, below) = word.cut('/')
    size = size.plus(ratio(i128.parse(above), i128.parse(below else "1")))
  }

  if cell.starts_with("-") { whole(0).minus(size) } else { size }
}

// Reads millimeters, such as "-0.150", and returns them in micrometers.
fn micrometers_of(cell: Str) -> i128 {
  (before, some(places)) = cell.trim_prefix("-").cut('.') else panic("millimeters have a point")
  expect places.size == 3 and (before + places).bytes.all(byte => byte.is_digit())
  expect before == "{i128.parse(before)}" and cell != "-0.000"
  i128.parse(cell.replace(".", ""))
}

fn shows_whole(cell: Str, exact: Int, unit: Unit) -> Bool {
  if unit == :um { cell == "{exact}" } else { micrometers_of(cell) == exact }
}

// The cell is exact, or else is in millimeters and too low by less than a micrometer.
fn shows_at_most(cell: Str, exact: Ratio, unit: Unit) -> Bool {
  if unit == :um { return value_of(cell).equals(exact) }
  is_just_below(ratio(micrometers_of(cell), 1), exact)
}

// The cell is exact, or else is in millimeters and too high by less than a micrometer.
fn shows_at_least(cell: Str, exact: Ratio, unit: Unit) -> Bool {
  if unit == :um { return value_of(cell).equals(exact) }
  is_just_below(exact, ratio(micrometers_of(cell), 1))
}

fn is_just_below(low: Ratio, high: Ratio) -> Bool {
  low.is_at_most(high) and not low.plus(whole(1)).is_at_most(high)
}

fn lit_at(beamline: Beamline, index: Int) -> Lit {
  lit_behind(beamline, index, beamline.components[index].position)
}

// Returns the name of the first slit that spills, among the first `count` components.
fn spill_before(beamline: Beamline, count: Int) -> Text? {
  for index, component in beamline.components[..count] {
    :slit(Slit { opening, body: some(body) }) = component.kind else continue
    inset = opening.misalignment
    if reaches_past(lit_at(beamline, index), body.low + inset, body.high - inset) {
      return component.name
    }
  }

  none
}

fn audit_spans(beamline: Beamline, rows: [Row], unit: Unit) {
  expect rows.size == 1 + beamline.components.size
  Gate { at, low, high } = gate(beamline.source.position, beamline.source.extent)
  expect rows[0].size == 5 and rows[0][0] == beamline.source.name and rows[0][1] == "source"
  for index, exact in [at, low, high] { expect shows_whole(rows[0][2 + index], exact, unit) }
  for index, component in beamline.components {
    row = rows[index + 1]
    (kind, width) = match component.kind {
      :slit(_) => ("slit", 7)
      :stop(_) => ("stop", 5)
      :screen => ("screen", 5)
    }

    if spill_before(beamline, index) is some(name) {
      expect row.size == width + 1 and row[width] == "the beam may spill around {name}"
    } else {
      expect row.size == width
    }

    expect row[0] == component.name and row[1] == kind
    expect shows_whole(row[2], component.position, unit)
    audit_span(row[3], row[4], lit_at(beamline, index), unit)
    if kind == "slit" {
      audit_span(row[5], row[6], lit_behind(beamline, index + 1, component.position), unit)
    }
  }
}

fn audit_span(from: Str, to: Str, lit: Lit, unit: Unit) {
  expect match lit {
    :everything => from == "unbounded" and to == "unbounded"
    :nothing => from == "dark" and to == "dark"
    :from_to(low, high) => shows_at_most(from, low, unit) and shows_at_least(to, high, unit)
  }
}

// Returns the source and the slits before a component, by name.
fn gates_before(beamline: Beamline, index: Int) -> Map<Text, Gate> {
  var gates = Map<Text, Gate>()
  gates[beamline.source.name] = gate(beamline.source.position, beamline.source.extent)
  for component in beamline.components[..index] {
    if component.kind is :slit(slit) {
      gates[component.name] = gate(component.position, slit.opening)
    }
  }

  gates
}

// A ray as its printed offset and slope describe it.
data PrintedRay { start: Int, offset: Ratio, slope: Ratio }

fn PrintedRay.height(self, at: Int) -> Ratio {
  @offset.plus(@slope.times(ratio(at - @start, 1_000_000)))
}

fn audit_rays(beamline: Beamline, take rows: List<Row>) {
  start = beamline.source.position
  for index, component in beamline.components {
    :from_to(low, high) = lit_at(beamline, index) else continue
    gates = gates_before(beamline, index)
    for is_lowest in [true, false] {
      row = rows.remove(0)
      expect row.size == 6 and row[0] == component.name
      expect row[1] == if is_lowest { "lowest" } else { "highest" }
      expect value_of(row[2]).equals(if is_lowest { low } else { high })

      ray = PrintedRay { start, offset: value_of(row[3]), slope: value_of(row[4]) }
      expect ray.height(component.position).equals(value_of(row[2]))
      for _, opening in gates {
        height = ray.height(opening.at)
        expect whole(opening.low).is_at_most(height) and height.is_at_most(whole(opening.high))
      }

      if beamline.source.fan is some(fan) {
        expect whole(fan.low).is_at_most(ray.slope) and ray.slope.is_at_most(whole(fan.high))
      }

      audit_limits(row[5], ray, is_lowest, beamline.source, gates)
    }
  }

  expect rows.is_empty()
}

// To land any lower, a ray would have to pass under the second limit, or else over the first if
// that's an edge, or fall faster than it if it's a slope.
fn audit_limits(
  cell: Str,
  ray: PrintedRay,
  is_lowest: Bool,
  source: Source,
  gates: Map<Text, Gate>,
) {
  [first, limit, second, side] = cell.words().list() else panic("two limits are named")
  expect side == if is_lowest { "low" } else { "high" }
  to = gates.get(second) else panic("the second edge isn't an earlier opening's")
  expect ray.height(to.at).equals(whole(if is_lowest { to.low } else { to.high }))
  if limit == if is_lowest { "slope_low," } else { "slope_high," } {
    fan = source.fan else panic("a slope is named, but there's no fan")
    expect first == source.name
    expect ray.slope.equals(whole(if is_lowest { fan.low } else { fan.high }))
    return
  }

  expect limit == if is_lowest { "high," } else { "low," }
  from = gates.get(first) else panic("the first edge isn't an earlier opening's")
  expect from.at < to.at
  expect ray.height(from.at).equals(whole(if is_lowest { from.high } else { from.low }))
}

fn audit_slits(beamline: Beamline, take rows: List<Row>) {
  for index, component in beamline.components {
    :slit(slit) = component.kind else continue
    row = rows.remove(0)
    expect row
      == [component.name, effect_of(slit.opening, component.position, lit_at(beamline, index))]
  }

  expect rows.is_empty()
}

fn effect_of(slit: Extent, position: Int, lit: Lit) -> Text {
  opening = gate(position, slit)
  if lit is :nothing { return "restricts nothing: no ray reaches it" }
  :from_to(low, high) = lit else return "cuts both sides"
  if not low.is_at_most(whole(opening.high)) or not whole(opening.low).is_at_most(high) {
    return "closes the beam"
  }

  is_clear = [-slit.misalignment, slit.misalignment].all(shift => {
    whole(slit.low + shift).is_at_most(low) and high.is_at_most(whole(slit.high + shift))
  })

  match (whole(opening.low).is_at_most(low), high.is_at_most(whole(opening.high))) {
    (true, true) => if is_clear { "restricts nothing" } else { "restricts nothing, but may be hit" }
    (false, true) => "cuts the low side"
    (true, false) => "cuts the high side"
    (false, false) => "cuts both sides"
  }
}

fn audit_verdicts(
  beamline: Beamline,
  take bodies: List<Row>,
  take stops: List<Row>,
  unit: Unit,
) -> Bool {
  var all_pass = true
  for index, component in beamline.components {
    (row, low, high, misalignment, margin) = match component.kind {
      :stop(Barrier { extent, margin }) =>
        (stops.remove(0), extent.low, extent.high, extent.misalignment, margin)
      :slit(Slit { opening, body: some(body) }) =>
        (bodies.remove(0), body.low, body.high, opening.misalignment, body.margin)
      :slit(_) if has_bodies(beamline) => {
        expect bodies.remove(0)
          == [component.name, "UNCHECKED", "it has no body, so it's taken for an endless wall"]
        continue
      }
      else => continue
    }

    expect row.size == 3 and row[0] == component.name
    if row[1] != "PASS" { all_pass = false }
    if spill_before(beamline, index) is some(name) {
      expect row[1] == "FAIL" and row[2] == "the beam may spill around {name}"
      continue
    }

    inset = misalignment + margin
    audit_verdict(row, low + inset, high - inset, lit_at(beamline, index), unit)
  }

  expect bodies.is_empty() and stops.is_empty()
  all_pass
}

fn reaches_past(lit: Lit, floor: Int, ceiling: Int) -> Bool {
  match lit {
    :everything => true
    :nothing => false
    :from_to(low, high) => not whole(floor).is_at_most(low) or not high.is_at_most(whole(ceiling))
  }
}

// The beam has to stay between these two heights.
fn audit_verdict(row: Row, floor: Int, ceiling: Int, lit: Lit, unit: Unit) {
  match lit {
    :everything => expect row[1] == "FAIL" and row[2] == "no slit bounds the beam before it"
    :nothing => expect row[1] == "FAIL" and row[2] == "no ray reaches it"
    :from_to(low, high) => {
      below = low.minus(whole(floor))
      above = whole(ceiling).minus(high)
      (first, some(second)) = row[2].cut_text(", ") else panic("a reason names both edges")
      expect tells_spare(first, "low", below, unit) and tells_spare(second, "high", above, unit)
      is_covered = whole(0).is_at_most(below) and whole(0).is_at_most(above)
      expect row[1] == if is_covered { "PASS" } else { "FAIL" }
    }
  }
}

fn tells_spare(phrase: Str, side: Str, spare: Ratio, unit: Unit) -> Bool {
  if whole(0).is_at_most(spare) {
    amount_in(phrase, "{side} edge has ", " to spare") is some(amount)
      and shows_at_most(amount, spare, unit)
  } else {
    amount_in(phrase, "{side} edge is ", " short") is some(amount)
      and shows_at_least(amount, whole(0).minus(spare), unit)
  }
}

fn amount_in(phrase: Str, prefix: Str, suffix: Str) -> Text? {
  rest = try phrase.strip_prefix(prefix)
  rest.strip_suffix(suffix)
}
