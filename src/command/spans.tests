// Whole reports of the spans, slits and stops in layouts that have no bodies.
import server/scenarios
import /src/examples { vertical }
import /src/main { failed, passed, run }

with scenarios

test "a fan bounds the beam from the source on" {
  input = """
    source undulator at=0 low=-50 high=50 misalignment=100 slope_low=-40 slope_high=120
    stop shutter at=5_000_000 low=-2000 high=2000 misalignment=250 margin=1000
    slit exit at=10_000_000 low=-3000 high=3000 misalignment=500
    slit mask at=12_000_000 low=-900 high=900 misalignment=100
    screen sample at=35_000_000

    """

  expect run(input) == passed("""
    Lit spans (um)
    name       kind    position  lit from    lit to  leaves from  leaves to
    undulator  source         0                             -150        150
    shutter    stop     5000000      -350       750
    exit       slit    10000000      -550      1350         -550       1350
    mask       slit    12000000      -630      1590         -630       1000
    sample     screen  35000000     -1550  3204 1/6

    Extreme rays (um, slopes in um/m)
    name     ray      lands at  offset   slope  limited by
    shutter  lowest       -350    -150     -40  undulator slope_low, undulator low
    shutter  highest       750     150     120  undulator slope_high, undulator high
    exit     lowest       -550    -150     -40  undulator slope_low, undulator low
    exit     highest      1350     150     120  undulator slope_high, undulator high
    mask     lowest       -630    -150     -40  undulator slope_low, undulator low
    mask     highest      1590     150     120  undulator slope_high, undulator high
    sample   lowest      -1550    -150     -40  undulator slope_low, undulator low
    sample   highest  3204 1/6    -150  95 5/6  undulator low, mask high

    Slits
    name  effect
    exit  restricts nothing
    mask  cuts the high side

    Beam stops (um)
    name     verdict  reason
    shutter  PASS     low edge has 400 to spare, high edge has 0 to spare

    """)
}

test "without --mm, a long fraction stays exact" {
  input = """
    source id at=0 low=-1100 high=1100 misalignment=500
    slit fm3 at=25_313_700 low=-1500 high=1500 misalignment=250
    stop wbstop at=27_450_130 low=-6000 high=4000 misalignment=500 margin=2000

    """

  expect run(input) == failed("""
    Lit spans (um)
    name    kind    position             lit from              lit to  leaves from  leaves to
    id      source         0                                                 -1600       1600
    fm3     slit    25313700            unbounded           unbounded        -1750       1750
    wbstop  stop    27450130  -2032 185771/253137  2032 185771/253137

    Extreme rays (um, slopes in um/m)
    name    ray                 lands at  offset              slope  limited by
    wbstop  lowest   -2032 185771/253137    1600  -132 85916/253137  id high, fm3 low
    wbstop  highest   2032 185771/253137   -1600   132 85916/253137  id low, fm3 high

    Slits
    name  effect
    fm3   cuts both sides

    Beam stops (um)
    name    verdict  reason
    wbstop  FAIL     low edge has 1467 67366/253137 to spare, high edge is 532 185771/253137 short

    """)
}

test "a pipe that's in the beam may be hit, though it changes no span" {
  input = vertical.set("pipe", "low=-1500 high=1500 misalignment=100")
  expect run(input.text) == passed("""
    Lit spans (um)
    name       kind    position   lit from     lit to  leaves from  leaves to
    undulator  source         0                               -150        150
    mask       slit    12000000  unbounded  unbounded        -1000       1000
    pipe       slit    18000000      -1575       1575        -1575       1575
    jaws       slit    27000000  -2437 1/2   2437 1/2    -2437 1/2       1050
    sample     screen  35000000  -3204 1/6   1405 5/9
    dump       stop    40000000  -3683 1/3   1627 7/9

    Extreme rays (um, slopes in um/m)
    name    ray       lands at  offset    slope  limited by
    pipe    lowest       -1575     150  -95 5/6  undulator high, mask low
    pipe    highest       1575    -150   95 5/6  undulator low, mask high
    jaws    lowest   -2437 1/2     150  -95 5/6  undulator high, mask low
    jaws    highest   2437 1/2    -150   95 5/6  undulator low, mask high
    sample  lowest   -3204 1/6     150  -95 5/6  undulator high, mask low
    sample  highest   1405 5/9    -150   44 4/9  undulator low, jaws high
    dump    lowest   -3683 1/3     150  -95 5/6  undulator high, mask low
    dump    highest   1627 7/9    -150   44 4/9  undulator low, jaws high

    Slits
    name  effect
    mask  cuts both sides
    pipe  restricts nothing, but may be hit
    jaws  cuts the high side

    Beam stops (um)
    name  verdict  reason
    dump  PASS     low edge has 66 2/3 to spare, high edge has 122 2/9 to spare

    """)
}

test "a slit may be hit by a micrometer on either side, but not by a grazing ray" {
  input = """
    source s at=0 low=-100 high=100
    slit mask at=10_000_000 low=-500 high=500
    slit grazed at=20_000_000 low=-1200 high=1200 misalignment=100
    slit near_low at=30_000_000 low=-1799 high=5000 misalignment=100
    slit near_high at=40_000_000 low=-5000 high=2399 misalignment=100
    slit loose at=50_000_000 low=-10 high=10 misalignment=3000
    slit jaw at=60_000_000 low=-3500 high=3000 misalignment=100

    """

  expect run(input) == passed("""
    Lit spans (um)
    name       kind    position   lit from     lit to  leaves from  leaves to
    s          source         0                               -100        100
    mask       slit    10000000  unbounded  unbounded         -500        500
    grazed     slit    20000000      -1100       1100        -1100       1100
    near_low   slit    30000000      -1700       1700        -1700       1700
    near_high  slit    40000000      -2300       2300        -2300       2300
    loose      slit    50000000      -2900       2900        -2900       2900
    jaw        slit    60000000      -3500       3500        -3500       3100

    Extreme rays (um, slopes in um/m)
    name       ray      lands at  offset  slope  limited by
    grazed     lowest      -1100     100    -60  s high, mask low
    grazed     highest      1100    -100     60  s low, mask high
    near_low   lowest      -1700     100    -60  s high, mask low
    near_low   highest      1700    -100     60  s low, mask high
    near_high  lowest      -2300     100    -60  s high, mask low
    near_high  highest      2300    -100     60  s low, mask high
    loose      lowest      -2900     100    -60  s high, mask low
    loose      highest      2900    -100     60  s low, mask high
    jaw        lowest      -3500     100    -60  s high, mask low
    jaw        highest      3500    -100     60  s low, mask high

    Slits
    name       effect
    mask       cuts both sides
    grazed     restricts nothing
    near_low   restricts nothing, but may be hit
    near_high  restricts nothing, but may be hit
    loose      restricts nothing, but may be hit
    jaw        cuts the high side

    Beam stops (um): none

    """)
}

test "a stop behind jaws that close the beam fails" {
  input = vertical.set("jaws", "low=3000 high=4000")
  expect run(input.text) == failed("""
    Lit spans (um)
    name       kind    position   lit from     lit to  leaves from  leaves to
    undulator  source         0                               -150        150
    mask       slit    12000000  unbounded  unbounded        -1000       1000
    pipe       slit    18000000      -1575       1575        -1575       1575
    jaws       slit    27000000  -2437 1/2   2437 1/2         dark       dark
    sample     screen  35000000       dark       dark
    dump       stop    40000000       dark       dark

    Extreme rays (um, slopes in um/m)
    name  ray       lands at  offset    slope  limited by
    pipe  lowest       -1575     150  -95 5/6  undulator high, mask low
    pipe  highest       1575    -150   95 5/6  undulator low, mask high
    jaws  lowest   -2437 1/2     150  -95 5/6  undulator high, mask low
    jaws  highest   2437 1/2    -150   95 5/6  undulator low, mask high

    Slits
    name  effect
    mask  cuts both sides
    pipe  restricts nothing
    jaws  closes the beam

    Beam stops (um)
    name  verdict  reason
    dump  FAIL     no ray reaches it

    """)
}

test "a closed beam with no stop behind it is no failure" {
  input = """
    source s at=0 low=-100 high=100
    slit mask at=10_000_000 low=-500 high=500
    stop shutter at=20_000_000 low=-2000 high=2000 margin=900
    slit jaws at=20_000_000 low=1101 high=2000
    slit pipe at=25_000_000 low=-10 high=10 misalignment=50
    screen sample at=30_000_000

    """

  expect run(input) == passed("""
    Lit spans (um)
    name     kind    position   lit from     lit to  leaves from  leaves to
    s        source         0                               -100        100
    mask     slit    10000000  unbounded  unbounded         -500        500
    shutter  stop    20000000      -1100       1100
    jaws     slit    20000000      -1100       1100         dark       dark
    pipe     slit    25000000       dark       dark         dark       dark
    sample   screen  30000000       dark       dark

    Extreme rays (um, slopes in um/m)
    name     ray      lands at  offset  slope  limited by
    shutter  lowest      -1100     100    -60  s high, mask low
    shutter  highest      1100    -100     60  s low, mask high
    jaws     lowest      -1100     100    -60  s high, mask low
    jaws     highest      1100    -100     60  s low, mask high

    Slits
    name  effect
    mask  cuts both sides
    jaws  closes the beam
    pipe  restricts nothing: no ray reaches it

    Beam stops (um)
    name     verdict  reason
    shutter  PASS     low edge has 0 to spare, high edge has 0 to spare

    """)
}

test "a stop in an unbounded beam fails, and one behind a pinhole can still pass" {
  input = """
    source s at=0 low=-100 high=100
    stop early at=5_000_000 low=-90_000 high=90_000 margin=0
    slit pinhole at=10_000_000 low=20 high=20
    stop dump at=30_000_000 low=-1000 high=1000 margin=500

    """

  expect run(input) == failed("""
    Lit spans (um)
    name     kind    position   lit from     lit to  leaves from  leaves to
    s        source         0                               -100        100
    early    stop     5000000  unbounded  unbounded
    pinhole  slit    10000000  unbounded  unbounded           20         20
    dump     stop    30000000       -140        260

    Extreme rays (um, slopes in um/m)
    name  ray      lands at  offset  slope  limited by
    dump  lowest       -140     100     -8  s high, pinhole low
    dump  highest       260    -100     12  s low, pinhole high

    Slits
    name     effect
    pinhole  cuts both sides

    Beam stops (um)
    name   verdict  reason
    early  FAIL     no slit bounds the beam before it
    dump   PASS     low edge has 360 to spare, high edge has 240 to spare

    """)
}

test "a source alone gets a report" {
  input = """
    source s at=0 low=-100 high=100 misalignment=20

    """

  expect run(input) == passed("""
    Lit spans (um)
    name  kind    position  lit from  lit to  leaves from  leaves to
    s     source         0                           -120        120

    Extreme rays (um, slopes in um/m): none

    Slits: none

    Beam stops (um): none

    """)
}
