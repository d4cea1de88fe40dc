// These tests run the real main on a simulated machine.
import server/scenarios { CommandResult, run_command, write_file }
import ./audit { audit }

const openings = "source s at=0 low=-1 high=1\nslit a at=1_0 low=0 high=0 misalignment=1 # mask\n"
const covered = openings + "stop b at=20 low=-4 high=4 margin=1\nscreen c at=30\n"
const uncovered = openings + "stop b at=20 low=-4 high=4 margin=2\n"

fn with_tool(scene: fn()) {
  scenarios.run(main, autostart: false, files: [("covered", covered)], scene)
}

test "reads a file or standard input, and exits with the stops' verdict" with scenarios {
  with_tool(() => {
    passed = CommandResult { stdout: report.report(layout.parse(covered)).text }
    expect run_command("covered") == passed
    expect run_command("-", input: covered) == passed
    expect run_command("", input: uncovered)
      == CommandResult { exit_code: 1, stdout: report.report(layout.parse(uncovered)).text }
  })
}

fn refused(message: Str) -> CommandResult {
  CommandResult { exit_code: 2, stderr: "envelope: {message}\n" }
}

test "bad input exits with 2, and prints no report" with scenarios {
  with_tool(() => {
    write_file("binary", [u8(0xff)])
    expect run_command("binary") == refused("the layout isn't UTF-8")
    expect run_command("x") == refused("\"x\": no such file or folder")
    expect run_command("", input: "") == refused("the layout has no source")
    expect run_command("", input: covered + "screen d") == refused("line 5: d needs at=")
    expect run_command("--wrong") == refused("unknown option --wrong (see --help)")
  })
}

test "a damaged layout is refused, or gets a true report" (position: u16, new_byte: u8?) {
  var input = copy covered.bytes
  index = Int(position) % input.size
  if new_byte is some(byte) { input[index] = byte } else { input.truncate(index) }
  beamline = layout.parse(input.utf8_lossy()) catch _ { return }
  found = report.report(beamline)
  expect audit(beamline, found.text) == found.stops_pass
}

const readme: [u8] = embed "../README.md"
const example: [u8] = embed "../examples/vertical.txt"

test "README.md shows the example, and just what it prints" with scenarios {
  with_tool(() => {
    write_file("example", example)
    ran = run_command("example")
    expect ran.exit_code == 0
    expect readme.contains(example) and readme.contains("```\n{ran.stdout}```")
  })
}
