// README.md shows just what the command prints.
import server/scenarios
import /src/examples { front_end, vertical }
import /src/main { run, run_on_file }

with scenarios

const readme: [u8] = embed "../../README.md"

test "README.md shows the example, and just what it prints" {
  ran = run_on_file(vertical.text, "layout.txt")
  expect ran.exit_code == 0
  expect readme.contains(vertical.text) and readme.contains("```\n{ran.stdout}```")
}

test "README.md shows the example with bodies, and its verdicts" {
  (_, some(verdicts)) = run_on_file(front_end.text, "layout.txt").stdout.cut_text("Slit bodies")
    else panic("the example has bodies")
  expect readme.contains(front_end.text) and readme.contains("```\nSlit bodies{verdicts}```")
}

test "README.md shows the spans that are printed behind a spill" {
  input = front_end.set("mask", "outer_high=3000").set("jaws", "low=3000 high=4000")
  ran = run(input.text)
  expect ran.exit_code == 1 and readme.contains("```\n{ran.stdout.cut_text("\n\n").0}\n```")
}

test "README.md shows just what --mm prints for the example with bodies" {
  ran = run_on_file(front_end.text, "--mm layout.txt")
  expect ran.exit_code == 0 and readme.contains("```\n{ran.stdout}```")
}
