// Slits' bodies that pass, fail without a spill, or are left out.
import server/scenarios
import /src/examples { front_end }
import /src/main { failed, passed, run, run_on_file }

with scenarios

test "bodies that contain the beam pass, in a table of their own" {
  expect run_on_file(front_end.text, "layout.txt") == passed("""
    Lit spans (um)
    name       kind    position   lit from    lit to  leaves from  leaves to
    undulator  source         0                              -150        150
    mask       slit    12000000      -3750      3750        -1000       1000
    pipe       slit    18000000      -1575      1575        -1575       1575
    jaws       slit    27000000  -2437 1/2  2437 1/2    -2437 1/2       1050
    dump       stop    40000000  -3683 1/3  1627 7/9

    Extreme rays (um, slopes in um/m)
    name  ray       lands at  offset    slope  limited by
    mask  lowest       -3750    -150     -300  undulator slope_low, undulator low
    mask  highest       3750     150      300  undulator slope_high, undulator high
    pipe  lowest       -1575     150  -95 5/6  undulator high, mask low
    pipe  highest       1575    -150   95 5/6  undulator low, mask high
    jaws  lowest   -2437 1/2     150  -95 5/6  undulator high, mask low
    jaws  highest   2437 1/2    -150   95 5/6  undulator low, mask high
    dump  lowest   -3683 1/3     150  -95 5/6  undulator high, mask low
    dump  highest   1627 7/9    -150   44 4/9  undulator low, jaws high

    Slits
    name  effect
    mask  cuts both sides
    pipe  restricts nothing
    jaws  cuts the high side

    Slit bodies (um)
    name  verdict    reason
    mask  PASS       low edge has 150 to spare, high edge has 150 to spare
    pipe  UNCHECKED  it has no body, so it's taken for an endless wall
    jaws  PASS       low edge has 512 1/2 to spare, high edge has 12 1/2 to spare

    Beam stops (um)
    name  verdict  reason
    dump  PASS     low edge has 66 2/3 to spare, high edge has 122 2/9 to spare

    """)
}

test "what a body has to spare is its clearance, even if its wall is thinner" {
  ran = run(front_end.set("pipe", "outer_low=-5000 outer_high=5000 margin=1000").text)
  row = "pipe  PASS     low edge has 1925 to spare, high edge has 1925 to spare\n"
  expect ran.exit_code == 0 and ran.stdout.contains(row)
}

test "a body that only lacks margin fails, and what's behind it can pass" {
  input = front_end.without("pipe")
    .set("mask", "outer_low=-5850 outer_high=3850")
    .set("jaws", "outer_low=-3000 margin=500")
  expect run(input.text) == failed("""
    Lit spans (um)
    name       kind    position   lit from    lit to  leaves from  leaves to
    undulator  source         0                              -150        150
    mask       slit    12000000      -3750      3750        -1000       1000
    jaws       slit    27000000  -2437 1/2  2437 1/2    -2437 1/2       1050
    dump       stop    40000000  -3683 1/3  1627 7/9

    Extreme rays (um, slopes in um/m)
    name  ray       lands at  offset    slope  limited by
    mask  lowest       -3750    -150     -300  undulator slope_low, undulator low
    mask  highest       3750     150      300  undulator slope_high, undulator high
    jaws  lowest   -2437 1/2     150  -95 5/6  undulator high, mask low
    jaws  highest   2437 1/2    -150   95 5/6  undulator low, mask high
    dump  lowest   -3683 1/3     150  -95 5/6  undulator high, mask low
    dump  highest   1627 7/9    -150   44 4/9  undulator low, jaws high

    Slits
    name  effect
    mask  cuts both sides
    jaws  cuts the high side

    Slit bodies (um)
    name  verdict  reason
    mask  FAIL     low edge has 0 to spare, high edge is 2000 short
    jaws  PASS     low edge has 12 1/2 to spare, high edge has 1512 1/2 to spare

    Beam stops (um)
    name  verdict  reason
    dump  PASS     low edge has 66 2/3 to spare, high edge has 122 2/9 to spare

    """)
}

test "a fan of one slope is closed by a body that passes, and a dark body fails" {
  input = """
    source undulator at=-1_250_000 low=-50 high=50 slope_low=205 slope_high=205
    stop flag at=3_000_000 low=0 high=900 margin=0
    slit mask at=12_000_000 low=-900 high=900 misalignment=100 outer_low=-6000 outer_high=6000 margin=2000
    slit jaws at=27_000_000 low=-3000 high=1000 outer_low=-3000 outer_high=1000 margin=0
    stop dump at=40_000_000 low=-6000 high=4000 misalignment=250 margin=2000

    """

  expect run(input) == failed("""
    Lit spans (um)
    name       kind    position  lit from    lit to  leaves from  leaves to
    undulator  source  -1250000                              -50         50
    flag       stop     3000000   821 1/4   921 1/4
    mask       slit    12000000  2666 1/4  2766 1/4         dark       dark
    jaws       slit    27000000      dark      dark         dark       dark
    dump       stop    40000000      dark      dark

    Extreme rays (um, slopes in um/m)
    name  ray      lands at  offset  slope  limited by
    flag  lowest    821 1/4     -50    205  undulator slope_low, undulator low
    flag  highest   921 1/4      50    205  undulator slope_high, undulator high
    mask  lowest   2666 1/4     -50    205  undulator slope_low, undulator low
    mask  highest  2766 1/4      50    205  undulator slope_high, undulator high

    Slits
    name  effect
    mask  closes the beam
    jaws  restricts nothing: no ray reaches it

    Slit bodies (um)
    name  verdict  reason
    mask  PASS     low edge has 6566 1/4 to spare, high edge has 1133 3/4 to spare
    jaws  FAIL     no ray reaches it

    Beam stops (um)
    name  verdict  reason
    flag  FAIL     low edge has 821 1/4 to spare, high edge is 21 1/4 short
    dump  FAIL     no ray reaches it

    """)
}

test "a mask whose body was left out is shown as unchecked, and is no failure" {
  input = front_end.retype(" outer_low=-6000 outer_high=6000 margin=2000", "")
  expect run(input.text) == passed("""
    Lit spans (um)
    name       kind    position   lit from    lit to  leaves from  leaves to
    undulator  source         0                              -150        150
    mask       slit    12000000      -3750      3750        -1000       1000
    pipe       slit    18000000      -1575      1575        -1575       1575
    jaws       slit    27000000  -2437 1/2  2437 1/2    -2437 1/2       1050
    dump       stop    40000000  -3683 1/3  1627 7/9

    Extreme rays (um, slopes in um/m)
    name  ray       lands at  offset    slope  limited by
    mask  lowest       -3750    -150     -300  undulator slope_low, undulator low
    mask  highest       3750     150      300  undulator slope_high, undulator high
    pipe  lowest       -1575     150  -95 5/6  undulator high, mask low
    pipe  highest       1575    -150   95 5/6  undulator low, mask high
    jaws  lowest   -2437 1/2     150  -95 5/6  undulator high, mask low
    jaws  highest   2437 1/2    -150   95 5/6  undulator low, mask high
    dump  lowest   -3683 1/3     150  -95 5/6  undulator high, mask low
    dump  highest   1627 7/9    -150   44 4/9  undulator low, jaws high

    Slits
    name  effect
    mask  cuts both sides
    pipe  restricts nothing
    jaws  cuts the high side

    Slit bodies (um)
    name  verdict    reason
    mask  UNCHECKED  it has no body, so it's taken for an endless wall
    pipe  UNCHECKED  it has no body, so it's taken for an endless wall
    jaws  PASS       low edge has 512 1/2 to spare, high edge has 12 1/2 to spare

    Beam stops (um)
    name  verdict  reason
    dump  PASS     low edge has 66 2/3 to spare, high edge has 122 2/9 to spare

    """)
}
