// Layouts that the command refuses. src/layout.tests tries each kind of bad line on the parser.
import server/scenarios
import /src/examples { vertical }
import /src/main { refused, run }

with scenarios

test "a # that touches a number is refused" {
  for typed in ["margin=2#00", "margin=2000# note"] {
    expect run(vertical.retype("margin=2000", typed).text)
      == refused("line 7: a comment needs a space before its #")
  }
}

test "a direction mark can't make a comment look like a stop" {
  input = vertical.set("dump", "high=3000").retype("stop ", "#\u{200f} stop ")
  expect run(input.text) == refused("line 7: the comment has an invisible direction mark")
}

const cut_short = "the file may be cut short: this line needs a line break (LF or CR LF)"

test "a part's line needs a line break, even if it's the last or has a comment" {
  commented = """
    source s at=0 low=-100 high=100
    slit mask at=10_000_000 low=-500 high=500
    stop dump at=20_000_000 low=-2000 high=2000 margin=900 # checked
    """

  expect run(vertical.retype("margin=2000\n", "margin=300").text) == refused("line 7: {cut_short}")
  expect run(commented) == refused("line 3: {cut_short}")
}

test "a dropped digit can't pass a stop that's too short" {
  meant = run(vertical.set("dump", "high=3000 margin=2_000").text)
  expect meant.exit_code == 1 and meant.stdout.ends_with("high edge is 877 7/9 short\n")
  expect run(vertical.set("dump", "high=3000 margin=2_00").text)
    == refused("line 7: margin=2_00 may be mistyped: digits are grouped in threes")
}

test "a position whose first group is too long is refused" {
  expect run(vertical.set("mask", "at=12000_000").text)
    == refused("line 3: at=12000_000 may be mistyped: digits are grouped in threes")
}

test "a source with only one slope is refused" {
  input = """
    # The vertical plane.
    source undulator at=0 low=-50 high=50 misalignment=100 slope_high=300
    slit mask at=12_000_000 low=-900 high=900

    """

  expect run(input) == refused("line 2: undulator needs slope_low=")
}

test "a body that ends inside its own opening is refused" {
  input = """
    source undulator at=0 low=-50 high=50 misalignment=100 slope_low=-300 slope_high=300
    slit mask at=12_000_000 low=-900 high=900 outer_low=-900 outer_high=900 margin=0
    slit jaws at=27_000_000 low=-3000 high=1000 outer_low=-2999 outer_high=4500 margin=2000

    """

  expect run(input) == refused("line 3: outer_low= is above low=")
}

test "a part that's out of order is refused, and not sorted" {
  input = """
    source s at=0 low=-100 high=100
    slit mask at=12_000_000 low=-500 high=500
    stop dump at=4_000_000 low=-2000 high=2000 margin=900

    """

  expect run(input) == refused("line 3: dump is upstream of the component that's listed before it")
}

test "a comment's control character is blamed before its direction mark or its #" {
  input = """
    source s at=0 low=-100 high=100
    screen sample at=30_000_000# one\u{200f} two\u{1b}

    """

  expect run(input) == refused("line 2: the comment has a control character")
}

test "a layout of only comments has no source" {
  expect run("# The horizontal plane.\n\n") == refused("the layout has no source")
}
