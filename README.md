# Beamline Aperture Envelope
This command tells a synchrotron engineer where any straight X-ray could land behind a row of slits, and whether the beam stops catch it. You describe one plane of the beamline in a text file, called a layout. The command reports the exact lit span at each part, the extreme rays and the openings that limit them, and the slits that restrict nothing. It doesn't model reflection, scattering or diffraction.

The last two sections of this page say what is proved of its answers, and what is only tested.

## Checking a beamline
A layout lists the source and then the other parts, in beam order and in micrometers. This is examples/vertical.txt:

```
# The vertical plane, in micrometers.
source undulator at=0          low=-50   high=50   misalignment=100
slit   mask      at=12_000_000 low=-900  high=900  misalignment=100
slit   pipe      at=18_000_000 low=-4000 high=4000 misalignment=500
slit   jaws      at=27_000_000 low=-3000 high=1000 misalignment=50
screen sample    at=35_000_000
stop   dump      at=40_000_000 low=-6000 high=4000 misalignment=250 margin=2000
```

To build the command and run it on that file, type these lines in the project's top folder:

    stet build
    tmp/main examples/vertical.txt

It prints this report:

```
Lit spans (um)
name       kind    position   lit from     lit to  leaves from  leaves to
undulator  source         0                               -150        150
mask       slit    12000000  unbounded  unbounded        -1000       1000
pipe       slit    18000000      -1575       1575        -1575       1575
jaws       slit    27000000  -2437 1/2   2437 1/2    -2437 1/2       1050
sample     screen  35000000  -3204 1/6   1405 5/9
dump       stop    40000000  -3683 1/3   1627 7/9

Extreme rays (um, slopes in um/m)
name    ray       lands at  offset    slope  limited by
pipe    lowest       -1575     150  -95 5/6  undulator high, mask low
pipe    highest       1575    -150   95 5/6  undulator low, mask high
jaws    lowest   -2437 1/2     150  -95 5/6  undulator high, mask low
jaws    highest   2437 1/2    -150   95 5/6  undulator low, mask high
sample  lowest   -3204 1/6     150  -95 5/6  undulator high, mask low
sample  highest   1405 5/9    -150   44 4/9  undulator low, jaws high
dump    lowest   -3683 1/3     150  -95 5/6  undulator high, mask low
dump    highest   1627 7/9    -150   44 4/9  undulator low, jaws high

Slits
name  effect
mask  cuts both sides
pipe  restricts nothing
jaws  cuts the high side

Beam stops (um)
name  verdict  reason
dump  PASS     low edge has 66 2/3 to spare, high edge has 122 2/9 to spare
```

- **Lit spans** gives the heights that the beam lights as it arrives at each part, and as it leaves the source or a slit. The numbers are exact, so `-2437 1/2` is -2437.5.
- **Extreme rays** gives the ray that lands at each end of a span. Its offset is its height at the source, and a slope of 1 um/m is about 1 microradian.
- **Slits** says what each slit does to the beam.
- **Beam stops** says whether each stop covers the beam plus its margin. Here the dump does.

Run the command once for the horizontal plane and once for the vertical. With no file, or with `-`, it reads standard input.

| Exit code | Meaning |
|-|-|
| 0 | Every stop and every slit's body passes, or there are none. |
| 1 | A stop or a body fails. |
| 2 | The input or the arguments are bad. |
| 3 | The output couldn't be written. |
| 102 | The command ran out of memory. |

## Writing a layout
- Each line has a kind and a name of its own. The source comes first, and the rest follow downstream of it, in beam order. A screen only asks what's lit at its position.
- `at` is the position along the beam, and `low` and `high` are the edges across it. Every number is in whole micrometers, or um/m for a slope, with up to 18 digits.
- `misalignment` is how far the part may be shifted either way, and is 0 if it's left out. The worst case is assumed, so it widens a source or a slit, and shrinks a stop or a body.
- `margin` is how far a stop has to reach past the beam on each side. Every stop needs one.
- A `#` at the start of a line, or after a space or a tab, starts a comment.

## Checking that each mask contains the beam
To check that no ray goes around the outside of a slit, give the source a fan and the slit a body.

- A source may have a fan, given by both `slope_low` and `slope_high`. Every point of it then shines at just the slopes from one to the other, both included, and misalignment doesn't widen them. Without a fan it shines in every direction.
- A slit may have a body, given by all three of `outer_low`, `outer_high` and `margin`. These are the outer edges of its metal, at or outside `low` and `high`, and how far they have to reach past the beam that arrives. The slit's misalignment shifts its body too.

This is examples/front_end.txt, and the end of its report:

```
source undulator at=0          low=-50   high=50   misalignment=100 slope_low=-300 slope_high=300
slit   mask      at=12_000_000 low=-900  high=900  misalignment=100 outer_low=-6000 outer_high=6000 margin=2000
slit   pipe      at=18_000_000 low=-4000 high=4000 misalignment=500
slit   jaws      at=27_000_000 low=-3000 high=1000 misalignment=50  outer_low=-5000 outer_high=4500 margin=2000
stop   dump      at=40_000_000 low=-6000 high=4000 misalignment=250 margin=2000
```

```
Slit bodies (um)
name  verdict    reason
mask  PASS       low edge has 150 to spare, high edge has 150 to spare
pipe  UNCHECKED  it has no body, so it's taken for an endless wall
jaws  PASS       low edge has 512 1/2 to spare, high edge has 12 1/2 to spare

Beam stops (um)
name  verdict  reason
dump  PASS     low edge has 66 2/3 to spare, high edge has 122 2/9 to spare
```

A body is judged as a stop with its edges, misalignment and margin would be, against the beam that arrives at its slit. The table of bodies is left out if no slit has one.

With a fan, the beam is bounded from the source on, so the first slit and any part before it have spans and extreme rays too. A slope limit is named first in "limited by", as in `undulator slope_high, undulator high`.

### When the beam spills
The beam may *spill* around a body if it arrives unbounded, or reaches below `outer_low + misalignment` or above `outer_high - misalignment`. A ray that lands just on that edge is caught. A body that only lacks margin, or that no ray reaches, fails but doesn't spill, and nor does a stop. Spilled rays aren't traced, so every body and stop that's listed after the first slit that spills fails, with the reason `the beam may spill around NAME`.

**Spans, extreme rays and slits' labels describe only the rays that go through the openings.** A body never changes them, so behind a spill there may be rays outside a span, or where it says dark. If any part is listed after the first slit that spills, even at the same position, the table of spans gets a last column that warns of it. Here the mask has `outer_high=3000`, and the jaws have `low=3000 high=4000`:

```
Lit spans (um)
name       kind    position   lit from    lit to  leaves from  leaves to  warning
undulator  source         0                              -150        150
mask       slit    12000000      -3750      3750        -1000       1000
pipe       slit    18000000      -1575      1575        -1575       1575  the beam may spill around mask
jaws       slit    27000000  -2437 1/2  2437 1/2         dark       dark  the beam may spill around mask
dump       stop    40000000       dark      dark                          the beam may spill around mask
```

That slit's own row has no warning, and the span that leaves it is only what goes through its opening.

## Spans and clearances in millimeters
Add `--mm` to see the spans and clearances in millimeters:

    tmp/main --mm examples/front_end.txt

```
Lit spans (mm)
name       kind     position  lit from  lit to  leaves from  leaves to
undulator  source      0.000                         -0.150      0.150
mask       slit    12000.000    -3.750   3.750       -1.000      1.000
pipe       slit    18000.000    -1.575   1.575       -1.575      1.575
jaws       slit    27000.000    -2.438   2.438       -2.438      1.050
dump       stop    40000.000    -3.684   1.628

Extreme rays (um, slopes in um/m)
name  ray       lands at  offset    slope  limited by
mask  lowest       -3750    -150     -300  undulator slope_low, undulator low
mask  highest       3750     150      300  undulator slope_high, undulator high
pipe  lowest       -1575     150  -95 5/6  undulator high, mask low
pipe  highest       1575    -150   95 5/6  undulator low, mask high
jaws  lowest   -2437 1/2     150  -95 5/6  undulator high, mask low
jaws  highest   2437 1/2    -150   95 5/6  undulator low, mask high
dump  lowest   -3683 1/3     150  -95 5/6  undulator high, mask low
dump  highest   1627 7/9    -150   44 4/9  undulator low, jaws high

Slits
name  effect
mask  cuts both sides
pipe  restricts nothing
jaws  cuts the high side

Slit bodies (mm)
name  verdict    reason
mask  PASS       low edge has 0.150 to spare, high edge has 0.150 to spare
pipe  UNCHECKED  it has no body, so it's taken for an endless wall
jaws  PASS       low edge has 0.512 to spare, high edge has 0.012 to spare

Beam stops (mm)
name  verdict  reason
dump  PASS     low edge has 0.066 to spare, high edge has 0.122 to spare
```

`--mm` may come before or after the file's name, and works with standard input too. The layout is still in whole micrometers, and the extreme rays stay exact and in micrometers. Verdicts, slits' labels and the exit code come from the exact lengths, so they never change.

**A length is rounded to the safe side, and not to the nearest.** It's always less than a micrometer from the exact one, and a position is exact.
- A span is rounded outward, so that no ray lands outside it. Above, `-3683 1/3` becomes `-3.684`.
- What an edge has to spare is rounded down, so `66 2/3` becomes `0.066`. An edge that has `0.000` to spare still has its margin.
- What an edge is short by is rounded up, so extending the edge by that much is enough, and it's never `0.000` short.

## The fine print
NOTES.md has the rules that are finer still.

### Reading a report
- **A slit with no body is taken to be an endless wall.** Nothing shows that its real metal catches the beam, even if every stop passes. If there's a table of bodies, that slit is `UNCHECKED` in it, even behind a spill or where no ray reaches it. That's no failure and no spill, so it doesn't change the exit code.
- **What an edge has to spare is clearance from the beam, and not metal. A body can't be trimmed past its opening.** If the pipe in examples/front_end.txt had `outer_low=-5000 outer_high=5000 margin=1000`, each edge would have 1925 to spare, though its wall would be only 1000 thick.
- A stop casts no shadow. It's only checked, and what lies behind it is worked out as if it were withdrawn, as a shutter can be. A stop that no ray reaches fails.
- A slit gets a plain `restricts nothing` if the span that arrives lies within `low + misalignment` to `high - misalignment`, so that it's clear of the beam wherever it sits. A ray that just grazes an edge is no hit. If the span only lies within `low - misalignment` to `high + misalignment`, the slit gets `restricts nothing, but may be hit`.
- Every row is padded to the longest name, so memory grows with that name's length times the number of parts.

### The text of a layout
- A number that has an underscore has to be grouped in threes: after any sign, one to three digits, and then exactly three after each underscore. So `2_00`, `1_0000` and `2000_000` are refused.
- A line whose first `#` touches the word before it is refused, as in `margin=2#00` or `margin=2000# note`. Further `#`s in a comment mean nothing.
- A comment that has an invisible direction mark is refused, since some viewers would show it as a part. Those marks are U+061C, U+200E, U+200F, U+202A to U+202E, and U+2066 to U+2069. Letters of any script, and the joiners U+200C and U+200D, are allowed.
- A line that describes a part has to end with LF or CR LF, even if it's the last or has a comment. Otherwise it's refused, since the file may be cut short. A last line that's blank or only a comment needs none. **A file that's cut between two lines can't be noticed,** and nor can one that's cut where its last line is still blank or only a comment. The parts after the cut, stops included, are then left out.
- **Joining two files hides a part if the first ends in a comment with no line break.** The second file's first line becomes part of that comment, even if it's a stop.

## What is proved
The rules below are proved for every beamline, and every ray with a rational offset and slope. They hold for the text of each cell in the report.

A ray *reaches* a part if it leaves the source, within the fan if there is one, and goes through every earlier opening. The source and each opening count as widened by their misalignment. So a ray that goes around a slit doesn't count as reaching anything, and the warnings above about [spills](#when-the-beam-spills) and [slits with no body](#reading-a-report) apply to these rules too.

- **The layout.** If it's accepted, each line that isn't blank or a comment becomes one part, in order, with the kind, name and numbers that it gives. No word is ignored or cut short by a `#`, and the only number that's filled in is a misalignment of 0. A number's underscores group it in threes. Each of those lines ends with a line break.
- **The rows.** No row is missing or extra, and the rows are in beam order, under the right names. Without `--mm`, no printed number is rounded.
- **Spans.** Every ray that reaches a part lands within its span, and some ray lands at each end. With `--mm`, that ray may be inside the end, by less than a micrometer. A span is `dark` exactly when no ray reaches the part, and `unbounded` exactly when there's no fan and no earlier slit. The span that leaves a slit is exact in the same way.
- **Warnings.** A row of spans has the warning exactly when it's listed after a slit that spills, and it names the first such slit. The column is there only if some row has one. Where a row has no warning, no ray can arrive at that part by going around a body.
- **Extreme rays.** The printed offset and slope make a ray that reaches the part and lands where its row says, at the end of the exact span. It touches both limits in "limited by", and those two alone stop every ray that would land farther out.
- **Slits.** Each gets the one label that fits:
  - `restricts nothing: no ray reaches it`, if none does.
  - `closes the beam`, if some rays reach it and none gets through the widened opening.
  - `cuts the low side`, `cuts the high side` or `cuts both sides`, if some get through, and just those edges of the widened opening stop others.
  - `restricts nothing, but may be hit`, if all get through the widened opening, but its misalignment could put the slit in a ray's way.
  - `restricts nothing`, if all get through wherever the slit sits.
- **Bodies and stops.** One passes exactly when three things hold: no earlier body spills, some ray reaches it, and it covers every such ray plus its margin, however it's misaligned. Behind a spill, its reason names the first slit that spills. Otherwise, what an edge has to spare, or is short by, is measured from the outermost ray at the worst misalignment.
- **Unchecked slits.** If any slit has a body, every slit has exactly one row among the bodies. A slit is `UNCHECKED` there exactly when it has no body.
- **Nothing gets around a pass.** If a body or a stop passes, no ray can get around it, or around any body before it, however each is misaligned. This rule also counts rays that have gone around a body.
- **Narrowing** the source, its fan or any slits never widens the exact span.
- **Millimeters.** With `--mm`, each length in the tables of spans, bodies and stops has three places, and is less than a micrometer from the exact one, on the safe side. An edge clears the beam by at least its margin plus what it has to spare, and one that you extend by what it's short has its margin. The verdicts, the slits' labels and the exit code are the same as without `--mm`.
- **The command.** It reads the input that you name, and parses all that it reads. If it accepts the layout, it prints that layout's report in the unit that you asked for, and nothing else. It then exits with 0 if every body and stop passes, and 1 if not. It exits with 3 instead exactly when writing the output fails. Wrong arguments get 2, and a layout that's refused or can't be read gets 2 and no report.
- **No crashes.** No layout makes a number overflow or the command panic, and working out the report always ends.

These terms are defined in src/passing.stet, src/containment.stet, src/drawing.stet, src/units.stet, src/true_report.stet and src/true_layout.stet.

The proofs start at the bytes that the library reads, and end at the cells that a library function lines up in columns. They assume that this function returns, and that there's enough memory.

## What is only tested
- The library reads the arguments and the input rightly, and notices a full disk or a closed pipe.
- A good layout is accepted. Random layouts are written out in many styles, and have to read back the same.
- Each kind of bad line is refused, with the right number and message. This includes a repeated name or key, and a comment that could hide a line or has a direction mark.
- Lining up the columns keeps every cell. The reports of random layouts, with numbers of up to 18 digits, are read back in both units, and each cell is compared with a separate model.
- Bodies and `--mm` don't change which two limits are named, where more than two would do.
- A report's text is exactly as expected, and no line of it ends in a space. Several whole reports are kept as tests, with and without fans, bodies and `--mm`.
- Fractions are in lowest terms.
- A large layout can be handled. The built command is run on 100,000 slits, with and without a fan and bodies, and with `--mm`.

To check the proofs, run `stet prove --thorough`. To run the tests, run `stet test --thorough --scripts`.
