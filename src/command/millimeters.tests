// What --mm changes, and what it leaves alone.
import server/scenarios
import /src/examples { front_end }
import /src/main { failed, passed, refused, run, run_on_file }

with scenarios

test "--mm shows the spans, bodies and stops in millimeters" {
  input = front_end.without("jaws").set("dump", "at=32_000_000 high=5500")
  expect run_on_file(input.text, "--mm layout.txt") == passed("""
    Lit spans (mm)
    name       kind     position  lit from  lit to  leaves from  leaves to
    undulator  source      0.000                         -0.150      0.150
    mask       slit    12000.000    -3.750   3.750       -1.000      1.000
    pipe       slit    18000.000    -1.575   1.575       -1.575      1.575
    dump       stop    32000.000    -2.917   2.917

    Extreme rays (um, slopes in um/m)
    name  ray       lands at  offset    slope  limited by
    mask  lowest       -3750    -150     -300  undulator slope_low, undulator low
    mask  highest       3750     150      300  undulator slope_high, undulator high
    pipe  lowest       -1575     150  -95 5/6  undulator high, mask low
    pipe  highest       1575    -150   95 5/6  undulator low, mask high
    dump  lowest   -2916 2/3     150  -95 5/6  undulator high, mask low
    dump  highest   2916 2/3    -150   95 5/6  undulator low, mask high

    Slits
    name  effect
    mask  cuts both sides
    pipe  restricts nothing

    Slit bodies (mm)
    name  verdict    reason
    mask  PASS       low edge has 0.150 to spare, high edge has 0.150 to spare
    pipe  UNCHECKED  it has no body, so it's taken for an endless wall

    Beam stops (mm)
    name  verdict  reason
    dump  PASS     low edge has 0.833 to spare, high edge has 0.333 to spare

    """)
}

test "--mm may follow the file's name, and leaves the extreme rays exact" {
  input = """
    source id at=0 low=-1100 high=1100 misalignment=500
    slit fm3 at=25_313_700 low=-1500 high=1500 misalignment=250
    stop wbstop at=27_450_130 low=-6000 high=4000 misalignment=500 margin=2000

    """

  expect run_on_file(input, "layout.txt --mm") == failed("""
    Lit spans (mm)
    name    kind     position   lit from     lit to  leaves from  leaves to
    id      source      0.000                             -1.600      1.600
    fm3     slit    25313.700  unbounded  unbounded       -1.750      1.750
    wbstop  stop    27450.130     -2.033      2.033

    Extreme rays (um, slopes in um/m)
    name    ray                 lands at  offset              slope  limited by
    wbstop  lowest   -2032 185771/253137    1600  -132 85916/253137  id high, fm3 low
    wbstop  highest   2032 185771/253137   -1600   132 85916/253137  id low, fm3 high

    Slits
    name  effect
    fm3   cuts both sides

    Beam stops (mm)
    name    verdict  reason
    wbstop  FAIL     low edge has 1.467 to spare, high edge is 0.533 short

    """)
}

test "--mm leaves names and words as they are" {
  input = """
    source s at=-1_250_500 low=-5 high=5
    screen 1500 at=-7
    slit a at=8_749_500 low=-500 high=500
    slit b at=18_749_500 low=2000 high=3000
    screen end at=30_000_001

    """

  expect run(input, "--mm") == passed("""
    Lit spans (mm)
    name  kind     position   lit from     lit to  leaves from  leaves to
    s     source  -1250.500                             -0.005      0.005
    1500  screen     -0.007  unbounded  unbounded
    a     slit     8749.500  unbounded  unbounded       -0.500      0.500
    b     slit    18749.500     -1.005      1.005         dark       dark
    end   screen  30000.001       dark       dark

    Extreme rays (um, slopes in um/m)
    name  ray      lands at  offset    slope  limited by
    b     lowest      -1005       5  -50 1/2  s high, a low
    b     highest      1005      -5   50 1/2  s low, a high

    Slits
    name  effect
    a     cuts both sides
    b     closes the beam

    Beam stops (mm): none

    """)
}

test "--mm writes zero with no sign" {
  input = """
    source s at=0 low=-3 high=-1 slope_low=1 slope_high=4
    screen near at=200_000
    screen far at=5_200_000

    """

  expect run(input, "--mm") == passed("""
    Lit spans (mm)
    name  kind    position  lit from  lit to  leaves from  leaves to
    s     source     0.000                         -0.003     -0.001
    near  screen   200.000    -0.003   0.000
    far   screen  5200.000     0.002   0.020

    Extreme rays (um, slopes in um/m)
    name  ray      lands at  offset  slope  limited by
    near  lowest     -2 4/5      -3      1  s slope_low, s low
    near  highest      -1/5      -1      4  s slope_high, s high
    far   lowest      2 1/5      -3      1  s slope_low, s low
    far   highest    19 4/5      -1      4  s slope_high, s high

    Slits: none

    Beam stops (mm): none

    """)
}

test "--mm writes every digit of a huge length" {
  input = """
    source s at=0 low=-1 high=1 slope_low=-999999999999999999 slope_high=999999999999999999
    screen far at=999_999_999_999_000_000

    """

  expect run(input, "--mm") == passed("""
    Lit spans (mm)
    name  kind               position                          lit from                           lit to  leaves from  leaves to
    s     source                0.000                                                                          -0.001      0.001
    far   screen  999999999999000.000  -999999999998999999000000000.002  999999999998999999000000000.002

    Extreme rays (um, slopes in um/m)
    name  ray                             lands at  offset                slope  limited by
    far   lowest   -999999999998999999000000000002      -1  -999999999999999999  s slope_low, s low
    far   highest   999999999998999999000000000002       1   999999999999999999  s slope_high, s high

    Slits: none

    Beam stops (mm): none

    """)
}

test "--mm works with - for standard input, and keeps a spill's verdicts" {
  input = """
    source s at=0 low=-100 high=100 slope_low=-200 slope_high=200
    slit m1 at=10_000_000 low=-1000 high=1000 outer_low=-3100 outer_high=3250 margin=1000
    slit m2 at=20_000_000 low=-500 high=500 outer_low=-3250 outer_high=1900 margin=1000
    stop dump at=30_000_000 low=-9000 high=9000 margin=1000

    """

  expect run(input, "--mm -") == failed("""
    Lit spans (mm)
    name  kind     position  lit from  lit to  leaves from  leaves to  warning
    s     source      0.000                         -0.100      0.100
    m1    slit    10000.000    -2.100   2.100       -1.000      1.000
    m2    slit    20000.000    -2.100   2.100       -0.500      0.500
    dump  stop    30000.000    -0.800   0.800                          the beam may spill around m2

    Extreme rays (um, slopes in um/m)
    name  ray      lands at  offset  slope  limited by
    m1    lowest      -2100    -100   -200  s slope_low, s low
    m1    highest      2100     100    200  s slope_high, s high
    m2    lowest      -2100     100   -110  s high, m1 low
    m2    highest      2100    -100    110  s low, m1 high
    dump  lowest       -800     100    -30  s high, m2 low
    dump  highest       800    -100     30  s low, m2 high

    Slits
    name  effect
    m1    cuts both sides
    m2    cuts both sides

    Slit bodies (mm)
    name  verdict  reason
    m1    PASS     low edge has 0.000 to spare, high edge has 0.150 to spare
    m2    FAIL     low edge has 0.150 to spare, high edge is 1.200 short

    Beam stops (mm)
    name  verdict  reason
    dump  FAIL     the beam may spill around m2

    """)
}

test "--mm warns of the first spill, and only in the rows after it" {
  input = """
    source s at=0 low=-100 high=100 slope_low=-200 slope_high=200
    screen before at=10_000_000
    slit m1 at=10_000_000 low=-1000 high=1000 outer_low=-3100 outer_high=2099 margin=1000
    screen after at=15_000_000
    slit m2 at=20_000_000 low=-500 high=500 outer_low=-600 outer_high=600 margin=0
    screen sample at=30_000_000

    """

  expect run(input, "--mm") == failed("""
    Lit spans (mm)
    name    kind     position  lit from  lit to  leaves from  leaves to  warning
    s       source      0.000                         -0.100      0.100
    before  screen  10000.000    -2.100   2.100
    m1      slit    10000.000    -2.100   2.100       -1.000      1.000
    after   screen  15000.000    -1.550   1.550                          the beam may spill around m1
    m2      slit    20000.000    -2.100   2.100       -0.500      0.500  the beam may spill around m1
    sample  screen  30000.000    -0.800   0.800                          the beam may spill around m1

    Extreme rays (um, slopes in um/m)
    name    ray      lands at  offset  slope  limited by
    before  lowest      -2100    -100   -200  s slope_low, s low
    before  highest      2100     100    200  s slope_high, s high
    m1      lowest      -2100    -100   -200  s slope_low, s low
    m1      highest      2100     100    200  s slope_high, s high
    after   lowest      -1550     100   -110  s high, m1 low
    after   highest      1550    -100    110  s low, m1 high
    m2      lowest      -2100     100   -110  s high, m1 low
    m2      highest      2100    -100    110  s low, m1 high
    sample  lowest       -800     100    -30  s high, m2 low
    sample  highest       800    -100     30  s low, m2 high

    Slits
    name  effect
    m1    cuts both sides
    m2    cuts both sides

    Slit bodies (mm)
    name  verdict  reason
    m1    FAIL     low edge has 0.000 to spare, high edge is 1.001 short
    m2    FAIL     the beam may spill around m1

    Beam stops (mm): none

    """)
}

test "--mm doesn't let the layout be written in millimeters" {
  input = """
    source s at=0 low=-50 high=50
    slit a at=12_000_000 low=-0.900 high=0.900

    """

  expect run(input, "--mm")
    == refused("line 2: low=-0.900 isn't a whole number of micrometers, of up to 18 digits")
}

test "--mm shows a sliver that only misalignment opens, and its stop passes" {
  input = """
    source s at=0 low=-100 high=100
    slit mask at=10_000_000 low=-500 high=500
    slit jaws at=20_000_000 low=1120 high=2000 misalignment=25
    stop dump at=25_000_000 low=0 high=2500 margin=1000

    """

  expect run(input, "--mm") == passed("""
    Lit spans (mm)
    name  kind     position   lit from     lit to  leaves from  leaves to
    s     source      0.000                             -0.100      0.100
    mask  slit    10000.000  unbounded  unbounded       -0.500      0.500
    jaws  slit    20000.000     -1.100      1.100        1.095      1.100
    dump  stop    25000.000      1.392      1.400

    Extreme rays (um, slopes in um/m)
    name  ray      lands at  offset   slope  limited by
    jaws  lowest      -1100     100     -60  s high, mask low
    jaws  highest      1100    -100      60  s low, mask high
    dump  lowest   1392 1/2     -95  59 1/2  mask high, jaws low
    dump  highest      1400    -100      60  s low, mask high

    Slits
    name  effect
    mask  cuts both sides
    jaws  cuts the low side

    Beam stops (mm)
    name  verdict  reason
    dump  PASS     low edge has 0.392 to spare, high edge has 0.100 to spare

    """)
}
