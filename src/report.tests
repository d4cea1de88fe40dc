import ./audit { audit }
import ./beamline { Component, Source }
import ./layout
import ./sketches { Metal, Outline, Sketch, Spread, lined_up, mixed_beamline, with_bodies }

fn report_on(lines: [Str], unit: Unit = :um) -> Report {
  report(layout.parse("source s at=10 low=-1 high=1\n" + lines.join("\n") + "\n"), unit)
}

// These numbers were worked out by hand.
test "reports spans, rays, slits and stops" {
  found = report_on([
    "slit a at=13 low=0 high=0 misalignment=1",
    "slit b at=14 low=-2 high=2",
    "slit c at=16 low=-9 high=1",
    "stop d at=17 low=-5 high=2 margin=1",
  ])
  expect not found.all_pass
  expect found.text == """
    Lit spans (um)
    name  kind    position   lit from     lit to  leaves from  leaves to
    s     source        10                                 -1          1
    a     slit          13  unbounded  unbounded           -1          1
    b     slit          14     -1 2/3      1 2/3       -1 2/3      1 2/3
    c     slit          16         -3          3           -3          1
    d     stop          17     -3 2/3      1 1/3

    Extreme rays (um, slopes in um/m)
    name  ray      lands at  offset        slope  limited by
    b     lowest     -1 2/3       1  -666666 2/3  s high, a low
    b     highest     1 2/3      -1   666666 2/3  s low, a high
    c     lowest         -3       1  -666666 2/3  s high, a low
    c     highest         3      -1   666666 2/3  s low, a high
    d     lowest     -3 2/3       1  -666666 2/3  s high, a low
    d     highest     1 1/3      -1   333333 1/3  s low, c high

    Slits
    name  effect
    a     cuts both sides
    b     restricts nothing
    c     cuts the high side

    Beam stops (um)
    name  verdict  reason
    d     FAIL     low edge has 1/3 to spare, high edge is 1/3 short

    """
}

test "a slit that cuts the low side limits the lowest ray" {
  found = report_on(["slit a at=13 low=-1 high=1", "slit b at=16 low=-1 high=9", "screen c at=17"])
  expect found.text.contains("b     cuts the low side\n")
  expect found.text.contains("c     lowest     -1 1/3       1  -333333 1/3  s high, b low\n")
}

test "names the slit that closes the beam" {
  found = report_on([
    "slit a at=11 low=-1 high=1",
    "slit b at=12 low=4 high=5",
    "slit c at=13 low=0 high=0",
    "stop d at=14 low=0 high=0 margin=9",
  ])
  expect not found.all_pass
  expect found.text.contains("b     closes the beam\nc     restricts nothing: no ray reaches it\n")
  expect found.text.contains("d     stop          14       dark       dark\n")
  expect found.text.ends_with("d     FAIL     no ray reaches it\n")
}

test "a stop casts no shadow, and one that fails isn't made good by the next" {
  found = report_on([
    "stop a at=11 low=-99 high=99 margin=0",
    "slit b at=11 low=-1 high=1",
    "stop c at=12 low=-3 high=3 margin=0",
    "screen d at=13",
  ])
  expect not found.all_pass
  expect found.text.contains("a     FAIL     no slit bounds the beam before it\n")
  expect found.text.contains("c     PASS     low edge has 0 to spare, high edge has 0 to spare\n")
  expect found.text.contains("d     screen        13         -5          5\n")
}

test "a fraction of a micrometer spills on either side, and the first spill is the one named" {
  found = report_on([
    "slit a at=13 low=-1 high=1",
    "slit b at=14 low=0 high=0 {each("outer_low=-1 outer_high=2", "outer_low=-2 outer_high=1")} margin=0",
    "stop c at=14 low=-99 high=99 margin=0",
    "slit d at=15 low=0 high=0 outer_low=0 outer_high=0 margin=0",
    "slit e at=16 low=0 high=0",
    "stop f at=17 low=-99 high=99 margin=0",
  ])
  expect found.text.contains("edge is 2/3 short")
  expect found.text.contains("d     FAIL       the beam may spill around b\n")
  for name in ["c", "f"] {
    expect found.text.contains("{name}     FAIL     the beam may spill around b\n")
  }
}

test "at a spill's own position, just the parts that are listed after it have the warning" {
  found = report_on([
    "screen a at=11",
    "slit b at=11 low=-1 high=1 outer_low=-9 outer_high=9 margin=0",
    each("screen c at=11", "slit c at=11 low=0 high=0", "stop c at=11 low=0 high=0 margin=0"),
  ])
  spans = found.text.cut_text("\n\n").0.lines()
  expect spans[1].ends_with("leaves to  warning")
  expect spans.count(row => row.contains("spill")) == 1
  expect spans[5].starts_with("c ") and spans[5].ends_with("  the beam may spill around b")
}

test "a slit with no body is unchecked in an unbounded beam or in the dark, and doesn't spill" {
  lines = [
    "slit a at=11 low=-1 high=1",
    "slit b at=12 low=4 high=5 outer_low=-9 outer_high=9 margin=0",
    "slit c at=13 low=0 high=0",
  ]

  found = report_on(lines, each(Unit.all))
  expect found.all_pass and not found.text.contains("spill")
  for name in ["a", "c"] {
    row = "{name}     UNCHECKED  it has no body, so it's taken for an endless wall\n"
    expect found.text.contains(row)
  }
}

test "a source alone has nothing to judge" {
  found = report_on([])
  expect found.all_pass and found.text.ends_with("Slits: none\n\nBeam stops (um): none\n")
}

test "the largest numbers give exact answers" {
  most = 999_999_999_999_999_999
  wide = "low=-{most} high={most} misalignment={most}"
  lines = [
    "source s at=-{most} {wide}",
    "slit a at=-{most - 1} {wide}",
    "stop b at={most} {wide} margin={most}",
  ]

  // The beam reaches 8 * most * most - 2 * most, and the stop is only sure to reach -most.
  shortfall = 8 * i128(most) * most - most
  found = report(layout.parse(lines.join("\n") + "\n"))
  expect found.text.contains("high edge is {shortfall} short")
}

test "the steepest fan gives exact answers" {
  most = 999_999_999_999_999_999
  wide = "low=-{most} high={most} misalignment={most}"
  beamline = layout.parse(
    "source s at=-{most} {wide} slope_low=-{most} slope_high={most}\n"
      + "stop a at={most} {wide} margin={most}\n"
  )

  // The beam reaches 2 * most + 2 * most * most / 1_000_000, and the stop only -most.
  expect report(beamline).text.contains("edge is 2000000000002999995999999999997 1/500000 short")
  check_report(beamline)
}

// The beam reaches 1 1/5 either way. Rounded to the nearest, the span would leave out some rays,
// and each stop would have 0.001 to spare at one edge and be 0.000 short at the other.
test "millimeters are rounded to the safe side, and not to the nearest" {
  lines = [
    "slit a at=20 low=-1 high=1",
    "stop b at=21 low=-2 high=1 margin=0",
    "stop c at=21 low=-1 high=2 margin=0",
  ]

  text = report_on(lines, :mm).text
  expect text.contains("b     stop       0.021     -0.002      0.002\n")
  expect text.contains("b     FAIL     low edge has 0.000 to spare, high edge is 0.001 short\n")
  expect text.contains("c     FAIL     low edge is 0.001 short, high edge has 0.000 to spare\n")
}

fn check_report(beamline: Beamline) {
  found = report(beamline)
  expect audit(beamline, found.text) == found.all_pass

  in_mm = report(beamline, :mm)
  expect audit(beamline, in_mm.text, :mm) == found.all_pass and in_mm.all_pass == found.all_pass

  // These are the tables of extreme rays and of slits.
  expect in_mm.text.split_text("\n\n")[1..3] == found.text.split_text("\n\n")[1..3]
}

test "every printed cell matches the model" (source: Outline, parts: [Sketch; 7]) {
  check_report(mixed_beamline(source, parts))
}

test "every printed cell matches the model with a fan" (
  source: Outline,
  spread: Spread,
  parts: [Sketch; 7],
) {
  check_report(mixed_beamline(source, parts, spread.fan()))
}

// Cuts the column of warnings off the table of spans.
fn without_warnings(text: Str) -> Text {
  (spans, some(rest)) = text.cut_text("\n\n") else panic("a report has several tables")
  rows = spans.lines().map(line => {
    "{line.trim_suffix("  warning").cut_text("  the beam may spill").0.trim_end()}\n"
  })

  "{rows.join("")}\n{rest}"
}

test "bodies match the model, and change no span, ray or label" (
  source: Outline,
  spread: Spread?,
  parts: [Sketch; 7],
  metals: [Metal?; 7],
) {
  bare = mixed_beamline(source, parts, spread?.fan())
  beamline = with_bodies(bare, metals)
  check_report(beamline)
  expect without_warnings(report(beamline).text)
    .starts_with(report(bare).text.cut_text("Beam stops").0)
}

test "every printed cell is exact for parts of any size" (
  source: Source,
  components: List<Component>,
) {
  set_time_limit(120s)
  check_report(lined_up(source, components))
}

test "parts with any names can be reported on" (source: Source, components: List<Component>) {
  var beamline = Beamline(source)
  for component in components.sorted_by(each => each.position) {
    if component.position > source.position { beamline.add(component) }
  }

  expect report(beamline).text.starts_with("Lit spans")
}
