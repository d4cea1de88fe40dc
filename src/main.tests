// Runs the real main on a simulated machine, and tests its input and exit codes. The tests of what
// it prints are in command/, with a file for each topic.
import server/scenarios { CommandResult, run_command, write_file }
import ./audit { audit }

with scenarios

const openings = "source s at=0 low=-1 high=1\nslit a at=0_010 low=0 high=0 misalignment=1 # mask\n"
const covered = openings + "stop b at=20 low=-4 high=4 margin=1\nscreen c at=30\n"
const uncovered = openings + "stop b at=20 low=-4 high=4 margin=2\n"

fn with_tool(scene: fn()) {
  scenarios.run(main, autostart: false, files: [("covered", covered)], scene)
}

// Runs the command with the layout on standard input.
pub fn run(input: [u8], arguments: Str = "") -> CommandResult {
  var ran = CommandResult {}
  with_tool(() => { ran = run_command(arguments, input: input) })
  ran
}

// Runs the command with the layout in layout.txt, and nothing on standard input.
pub fn run_on_file(input: [u8], arguments: Str) -> CommandResult {
  var ran = CommandResult {}
  with_tool(() => {
    write_file("layout.txt", input)
    ran = run_command(arguments)
  })

  ran
}

pub fn passed(printed: Str) -> CommandResult { CommandResult { exit_code: 0, stdout: printed } }

pub fn failed(printed: Str) -> CommandResult { CommandResult { exit_code: 1, stdout: printed } }

pub fn refused(message: Str) -> CommandResult {
  CommandResult { exit_code: 2, stderr: "envelope: {message}\n" }
}

test "reads a file or standard input, and exits with the stops' verdict" {
  with_tool(() => {
    printed = report.report(layout.parse(covered)).text
    expect run_command("covered") == passed(printed)
    expect run_command("-", input: covered) == passed(printed)
    expect run_command("", input: uncovered) == failed(report.report(layout.parse(uncovered)).text)
  })
}

test "bad input exits with 2, and prints no report" {
  with_tool(() => {
    write_file("binary", [u8(0xff)])
    expect run_command("binary") == refused("the layout isn't UTF-8")
    expect run_command("x") == refused("\"x\": no such file or folder")
    expect run_command("", input: "") == refused("the layout has no source")
    expect run_command("", input: covered + "screen d\n") == refused("line 5: d needs at=")
    expect run_command("--wrong") == refused("unknown option --wrong (see --help)")
  })
}

test "a damaged layout is refused, or gets a true report" (position: u16, new_byte: u8?) {
  var input = copy covered.bytes
  index = Int(position) % input.size
  if new_byte is some(byte) { input[index] = byte } else { input.truncate(index) }
  beamline = layout.parse(input.utf8_lossy()) catch _ { return }
  found = report.report(beamline)
  expect audit(beamline, found.text) == found.all_pass
}
