// What a spill does to the rows after it. For spills with --mm, see millimeters.tests.
import server/scenarios
import /src/examples { front_end, vertical }
import /src/main { failed, run }

with scenarios

test "a spill of a micrometer fails every body and stop that's listed after it" {
  input = front_end.insert(
    "stop shutter at=12_000_000 low=-6000 high=6000 margin=2000",
    before: "mask",
  )
    .set("mask", "outer_low=-5850 outer_high=3849")
    .set("jaws", "outer_low=-3000 outer_high=1500 margin=0")
  expect run(input.text) == failed("""
    Lit spans (um)
    name       kind    position   lit from    lit to  leaves from  leaves to  warning
    undulator  source         0                              -150        150
    shutter    stop    12000000      -3750      3750
    mask       slit    12000000      -3750      3750        -1000       1000
    pipe       slit    18000000      -1575      1575        -1575       1575  the beam may spill around mask
    jaws       slit    27000000  -2437 1/2  2437 1/2    -2437 1/2       1050  the beam may spill around mask
    dump       stop    40000000  -3683 1/3  1627 7/9                          the beam may spill around mask

    Extreme rays (um, slopes in um/m)
    name     ray       lands at  offset    slope  limited by
    shutter  lowest       -3750    -150     -300  undulator slope_low, undulator low
    shutter  highest       3750     150      300  undulator slope_high, undulator high
    mask     lowest       -3750    -150     -300  undulator slope_low, undulator low
    mask     highest       3750     150      300  undulator slope_high, undulator high
    pipe     lowest       -1575     150  -95 5/6  undulator high, mask low
    pipe     highest       1575    -150   95 5/6  undulator low, mask high
    jaws     lowest   -2437 1/2     150  -95 5/6  undulator high, mask low
    jaws     highest   2437 1/2    -150   95 5/6  undulator low, mask high
    dump     lowest   -3683 1/3     150  -95 5/6  undulator high, mask low
    dump     highest   1627 7/9    -150   44 4/9  undulator low, jaws high

    Slits
    name  effect
    mask  cuts both sides
    pipe  restricts nothing
    jaws  cuts the high side

    Slit bodies (um)
    name  verdict    reason
    mask  FAIL       low edge has 0 to spare, high edge is 2001 short
    pipe  UNCHECKED  it has no body, so it's taken for an endless wall
    jaws  FAIL       the beam may spill around mask

    Beam stops (um)
    name     verdict  reason
    shutter  PASS     low edge has 250 to spare, high edge has 250 to spare
    dump     FAIL     the beam may spill around mask

    """)
}

test "an unbounded beam spills, which replaces the reason of a stop in the dark" {
  input = vertical
    .without("pipe")
    .without("sample")
    .set("mask", "outer_low=-60000 outer_high=60000 margin=2000")
    .set("jaws", "low=3000 high=4000")
  expect run(input.text) == failed("""
    Lit spans (um)
    name       kind    position   lit from     lit to  leaves from  leaves to  warning
    undulator  source         0                               -150        150
    mask       slit    12000000  unbounded  unbounded        -1000       1000
    jaws       slit    27000000  -2437 1/2   2437 1/2         dark       dark  the beam may spill around mask
    dump       stop    40000000       dark       dark                          the beam may spill around mask

    Extreme rays (um, slopes in um/m)
    name  ray       lands at  offset    slope  limited by
    jaws  lowest   -2437 1/2     150  -95 5/6  undulator high, mask low
    jaws  highest   2437 1/2    -150   95 5/6  undulator low, mask high

    Slits
    name  effect
    mask  cuts both sides
    jaws  closes the beam

    Slit bodies (um)
    name  verdict    reason
    mask  FAIL       no slit bounds the beam before it
    jaws  UNCHECKED  it has no body, so it's taken for an endless wall

    Beam stops (um)
    name  verdict  reason
    dump  FAIL     the beam may spill around mask

    """)
}

test "a dark row behind a spill has a warning" {
  input = front_end.set("mask", "outer_high=3000").set("jaws", "low=3000 high=4000")
  expect run(input.text) == failed("""
    Lit spans (um)
    name       kind    position   lit from    lit to  leaves from  leaves to  warning
    undulator  source         0                              -150        150
    mask       slit    12000000      -3750      3750        -1000       1000
    pipe       slit    18000000      -1575      1575        -1575       1575  the beam may spill around mask
    jaws       slit    27000000  -2437 1/2  2437 1/2         dark       dark  the beam may spill around mask
    dump       stop    40000000       dark      dark                          the beam may spill around mask

    Extreme rays (um, slopes in um/m)
    name  ray       lands at  offset    slope  limited by
    mask  lowest       -3750    -150     -300  undulator slope_low, undulator low
    mask  highest       3750     150      300  undulator slope_high, undulator high
    pipe  lowest       -1575     150  -95 5/6  undulator high, mask low
    pipe  highest       1575    -150   95 5/6  undulator low, mask high
    jaws  lowest   -2437 1/2     150  -95 5/6  undulator high, mask low
    jaws  highest   2437 1/2    -150   95 5/6  undulator low, mask high

    Slits
    name  effect
    mask  cuts both sides
    pipe  restricts nothing
    jaws  closes the beam

    Slit bodies (um)
    name  verdict    reason
    mask  FAIL       low edge has 150 to spare, high edge is 2850 short
    pipe  UNCHECKED  it has no body, so it's taken for an endless wall
    jaws  FAIL       the beam may spill around mask

    Beam stops (um)
    name  verdict  reason
    dump  FAIL     the beam may spill around mask

    """)
}

test "a spill around the last part adds no column of warnings" {
  input = """
    source s at=0 low=-100 high=100 slope_low=-200 slope_high=200
    slit m1 at=10_000_000 low=-1000 high=1000 outer_low=-3100 outer_high=2100 margin=1000
    slit m2 at=20_000_000 low=-500 high=500 outer_low=-600 outer_high=600 margin=0

    """

  expect run(input) == failed("""
    Lit spans (um)
    name  kind    position  lit from  lit to  leaves from  leaves to
    s     source         0                           -100        100
    m1    slit    10000000     -2100    2100        -1000       1000
    m2    slit    20000000     -2100    2100         -500        500

    Extreme rays (um, slopes in um/m)
    name  ray      lands at  offset  slope  limited by
    m1    lowest      -2100    -100   -200  s slope_low, s low
    m1    highest      2100     100    200  s slope_high, s high
    m2    lowest      -2100     100   -110  s high, m1 low
    m2    highest      2100    -100    110  s low, m1 high

    Slits
    name  effect
    m1    cuts both sides
    m2    cuts both sides

    Slit bodies (um)
    name  verdict  reason
    m1    FAIL     low edge has 0 to spare, high edge is 1000 short
    m2    FAIL     low edge is 1500 short, high edge is 1500 short

    Beam stops (um): none

    """)
}

test "at a spill's own position, just the stop that's listed after it fails" {
  input = """
    source s at=0 low=-100 high=100 slope_low=-200 slope_high=200
    stop before at=10_000_000 low=-4000 high=4000 margin=1000
    slit mask at=10_000_000 low=2500 high=3000 outer_low=-2099 outer_high=4000 margin=0
    stop after at=10_000_000 low=-4000 high=4000 margin=1000

    """

  expect run(input) == failed("""
    Lit spans (um)
    name    kind    position  lit from  lit to  leaves from  leaves to  warning
    s       source         0                           -100        100
    before  stop    10000000     -2100    2100
    mask    slit    10000000     -2100    2100         dark       dark
    after   stop    10000000      dark    dark                          the beam may spill around mask

    Extreme rays (um, slopes in um/m)
    name    ray      lands at  offset  slope  limited by
    before  lowest      -2100    -100   -200  s slope_low, s low
    before  highest      2100     100    200  s slope_high, s high
    mask    lowest      -2100    -100   -200  s slope_low, s low
    mask    highest      2100     100    200  s slope_high, s high

    Slits
    name  effect
    mask  closes the beam

    Slit bodies (um)
    name  verdict  reason
    mask  FAIL     low edge is 1 short, high edge has 1900 to spare

    Beam stops (um)
    name    verdict  reason
    before  PASS     low edge has 900 to spare, high edge has 900 to spare
    after   FAIL     the beam may spill around mask

    """)
}
