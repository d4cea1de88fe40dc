// Ways of writing a layout that the command accepts.
import server/scenarios
import /src/main { passed, run }

with scenarios

test "a last line that's only a comment needs no line break" {
  input = "#plane#2\r\n"
    + "source s at=0 low=-100 high=100 #see#3\r\n"
    + "slit mask at=10_000_000 low=-500 high=500\t# cooled\r\n"
    + "stop dump at=20_000_000 low=-2000 high=2000 margin=900\r\n"
    + "# no line break here"

  expect run(input) == passed("""
    Lit spans (um)
    name  kind    position   lit from     lit to  leaves from  leaves to
    s     source         0                               -100        100
    mask  slit    10000000  unbounded  unbounded         -500        500
    dump  stop    20000000      -1100       1100

    Extreme rays (um, slopes in um/m)
    name  ray      lands at  offset  slope  limited by
    dump  lowest      -1100     100    -60  s high, mask low
    dump  highest      1100    -100     60  s low, mask high

    Slits
    name  effect
    mask  cuts both sides

    Beam stops (um)
    name  verdict  reason
    dump  PASS     low edge has 0 to spare, high edge has 0 to spare

    """)
}

test "a comment may have any script and joiners, and only numbers need grouping" {
  hebrew = "\u{5d0}\u{5dc}\u{5d5}\u{5de}\u{5d4}"
  persian = "\u{645}\u{6cc}\u{200c}\u{631}\u{648}\u{62f}"
  input = """
    # {hebrew} {persian} a\u{200d}b, drawing 2_00
    source s at=-250_000 low=-100 high=100
    slit mask_1 at=9_750_000 low=-1_000 high=+1_000
    stop dump at=19750000 low=-123_456 high=3_000 margin=900

    """

  expect run(input) == passed("""
    Lit spans (um)
    name    kind    position   lit from     lit to  leaves from  leaves to
    s       source   -250000                               -100        100
    mask_1  slit     9750000  unbounded  unbounded        -1000       1000
    dump    stop    19750000      -2100       2100

    Extreme rays (um, slopes in um/m)
    name  ray      lands at  offset  slope  limited by
    dump  lowest      -2100     100   -110  s high, mask_1 low
    dump  highest      2100    -100    110  s low, mask_1 high

    Slits
    name    effect
    mask_1  cuts both sides

    Beam stops (um)
    name  verdict  reason
    dump  PASS     low edge has 120456 to spare, high edge has 0 to spare

    """)
}

test "a layout may have a byte-order mark, a form feed, and its keys in any order" {
  input = """
    \u{feff}source s at=0 low=-100 high=100
    slit mask at=10_000_000 low=-500 high=500
    \u{c}# second hutch
    slit jaws high=2000 low=-300 at=20_000_000
    screen sample at=30_000_000

    """

  expect run(input) == passed("""
    Lit spans (um)
    name    kind    position   lit from     lit to  leaves from  leaves to
    s       source         0                               -100        100
    mask    slit    10000000  unbounded  unbounded         -500        500
    jaws    slit    20000000      -1100       1100         -300       1100
    sample  screen  30000000       -500       1700

    Extreme rays (um, slopes in um/m)
    name    ray      lands at  offset  slope  limited by
    jaws    lowest      -1100     100    -60  s high, mask low
    jaws    highest      1100    -100     60  s low, mask high
    sample  lowest       -500     100    -20  s high, jaws low
    sample  highest      1700    -100     60  s low, mask high

    Slits
    name  effect
    mask  cuts both sides
    jaws  cuts the low side

    Beam stops (um): none

    """)
}
