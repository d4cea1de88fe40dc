// The command: reads a layout, prints its report, and exits with the verdict on its bodies and
// stops.
must not panic

import cli
import io
import system
import ./beamline { Beamline }
import ./layout
import ./passing { all_are_safe }
import ./report
import ./true_report { is_true_report }

// Finds where straight rays can land behind a row of slits, in one plane of a beamline.
//
// The layout lists the source and then the other parts in beam order, in whole micrometers:
//
//   source NAME at=Z low=Y high=Y [misalignment=D] [slope_low=S slope_high=S]
//   slit   NAME at=Z low=Y high=Y [misalignment=D] [outer_low=Y outer_high=Y margin=D]
//   stop   NAME at=Z low=Y high=Y [misalignment=D] margin=D
//   screen NAME at=Z
//
// The slopes are the limits of the source's fan, in whole um/m. The outer edges are those of a
// slit's body, which has to cover the beam that arrives, as a stop does.
//
// Exits with 0 if every body and stop passes, 1 if any fails, 2 for bad input, and 3 if output was
// lost.
data Options {
  file: cli.FileOrDash?,  // the layout, which is standard input if it's - or left out
  mm: Bool,               // show the spans and clearances in millimeters, rounded to the safe side
}

Options is cli.Cli { file as "FILE" }

type BadInput { message: Text }

fn read_beamline(file: cli.FileOrDash?) -> Beamline {
  // The file that's named is read from its start, and the parser is given all of it.
  claim before io.reader_or_stdin(path) { identical(path, file?.path()) }
  claim before io.Reader.read_all(reader, _) {
    any io.reader_or_stdin(_) returned opened { identical(reader, opened) }
  }

  claim before layout.parse(parsed) { last io.Reader.read_all returned all and parsed.bytes == all }
  claim if succeeds { layout.parse returned _ }

  input = io.reader_or_stdin(file?.path()).read_all() catch e { fail BadInput { message: "{e}" } }
  text = input.utf8() else fail BadInput { message: "the layout isn't UTF-8" }
  layout.parse(text) catch e {
    message: Text = match e {
      :no_source => "the layout has no source"
      :bad_line(number, reason) => "line {number}: {reason}"
    }

    fail BadInput { message }
  }
}

// Prints the output and returns the exit code, which is 3 instead if any of the output was lost.
fn finish(output: Str, exit_code: u8) -> u8 {
  io.write_stdout(output) catch e {
    return io.report(3, "envelope: the output is incomplete: {e}")
  }

  exit_code
}

fn main() -> u8 {
  // Any other way to print picks its own exit code when output is lost.
  claim never uses Stdout except [io.write_stdout, cli.read]
  claim before cli.read(prints_help: prints) { not prints }
  claim (result == 3) == (io.write_stdout failed _)

  // The layout that's judged is the one on the command line. Only --help gets 0 without one.
  claim before read_beamline(file) {
    last cli.read<Options> returned given and identical(file, given.file)
  }

  claim after cli.read(_, _, _, _, _) returned _ { read_beamline called }
  claim every cli.read failed e { result == 2 or e.reason is :help }

  // Once a layout has been read, and unless the output is lost, all that's printed is a true report
  // of it in the unit that's asked for, and the exit code is the verdict on its bodies and stops.
  claim before layout.parse(_) { cli.read<Options> returned _ }
  claim every layout.parse(_) returned beamline {
    if io.write_stdout failed _ {
      result == 3
    } else {
      result == (if all_are_safe(beamline, beamline.components.size) { 0 } else { 1 })
        and every cli.read<Options> returned given {
          any text: Text {
            io.printed() == text.bytes
              and is_true_report(text, beamline, if given.mm { :mm } else { :um })
          }
        }
    }
  }

  claim if read_beamline failed _ or layout.parse failed _ {
    result == 2 and io.write_stdout never called
  }

  options = cli.read<Options>("envelope", prints_help: false) catch e {
    if e.reason is not :help { return io.report(2, "envelope: {e} (see --help)") }
    return finish(e.help.map(line => "{line}\n").join(""), 0)
  }

  beamline = read_beamline(options.file) catch e {
    return io.report(2, "envelope: {system.unquoted_line(e.message)}")
  }

  found = report.report(beamline, if options.mm { :mm } else { :um })
  finish(found.text, if found.all_pass { 0 } else { 1 })
}
