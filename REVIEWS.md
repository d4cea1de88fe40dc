# Reviews
The owner has since decided every gap in the two reviews below. README.md and NOTES.md say what holds now.

## 2027-01-08, at d1d5111
**No bug found.**

### What I tried
All of it was on the built command.
- 20,000 random layouts, about half with `--mm`, against a separate model in exact fractions. They had fans, bodies, spills, pinholes, shared positions, edges within a micrometer or two of the beam, and numbers of up to 18 digits. Every span, extreme ray, label, verdict, reason and exit code agreed. So did the 24 given cases.
- Odd numbers (`1e3`, `1,000`, `5 000`, `1_-1`, 19 digits), unusual line breaks and control characters, CR LF, a byte-order mark, UTF-16, Latin-1, and nearly every Unicode character in a name. Each was read rightly or refused with exit code 2.
- Both examples cut at every byte, the same layout twice, a report piped back in, a link, a pipe, a folder, a full disk, closed input and output, and misspelled or repeated options.
- A million slits with a fan, bodies and `--mm` took 4.4 s and 1.9 GB. A million stops, a million slits at one position, and a comment of 100 MB each took under 3 s.

### Gaps for the owner to decide
README.md or NOTES.md names each of these, so none is counted as a bug. The worst is first.
1. **A file that's cut between two lines can turn a failure into exit code 0.** In examples/vertical.txt, give the dump `high=3000`. It fails, `877 7/9 short`, with exit code 1. The first six lines of that file get `Beam stops (um): none` and exit code 0, so a script can't tell "all passed" from "nothing was checked". Should a layout with nothing to check get 0?
2. **A stop can pass behind a slit whose body was left out, and the report doesn't say that it took the slit for an endless wall.** In examples/front_end.txt, give the mask `outer_high=3000`. The beam spills, everything fails, and the exit code is 1. Delete that slit's three body keys, or put ` #` before them, and the jaws and the dump pass with exit code 0. The only sign is that the mask has no row under "Slit bodies". Should the report name the slits that weren't checked, when others have bodies?
3. **Behind a spill, the table of spans has no warning.** With the mask's `outer_high=3000` and the jaws' `low=3000 high=4000` in examples/front_end.txt, the dump's row says `dark`, though rays that go around the mask may land there. The verdicts do name the spill, and the exit code is 1, but someone who copies only the spans onto a drawing won't see that. Should those rows be marked?

Two other named gaps seem harmless. Names that differ only by an invisible character get a row and a verdict each. One name of 10,000 characters among 10,000 parts makes a report of 300 MB, in under a second.

## 2027-01-08, at ac8eb07
**No bug found.** This review looked where the one above didn't.

### What I tried
All of it was on the built command.
- 1,000 curved rows of 30 to 150 openings, whose polygons had up to 270 corners. Every span agreed with plain polygon clipping in exact fractions.
- Each of those rows again, after an edit. Mirroring, tilting and moving it moved its spans to match. Deleting all the slits that restrict nothing changed no other span, and narrowing an opening widened none. With both edges redrawn by the `--mm` amounts, the stop passed, and with a micrometer less on either it failed.
- Input that pauses for five minutes, a named pipe whose writer is that late, and a reader that's that slow. Also non-blocking pipes, a byte at a time, a terminal, appended output, and a run that's suspended and resumed. Each gave the whole report.
- Fatal signals while reading and writing, a terminal that hangs up, a reset socket, and limits on file size and memory. None exited with 0 or 1. Running out of memory gives 102, which README.md doesn't list.
- 39 odd command lines, such as two files, `--mm=false`, `-horizontal`, and files named `--mm`, `help` or with bytes that aren't UTF-8. None judged the wrong input.
- Repeated byte-order marks, a tail of NULs, wide and combining characters in the columns, names such as `PASS` and `dark`, and a name with 300,000 accents. The three reports in README.md match the output.

### Gaps for the owner to decide
None of these breaks a written rule, so none is counted as a bug. The worst is first. Gaps 1 to 5 start from examples/vertical.txt with the dump's `high=3000`, which fails, `877 7/9 short`. Each turns that into exit code 0.
1. **An underscore in place of a digit shortens a number.** With `margin=2_00` for `margin=2000` or `2_000`, the margin is 200, and the dump passes. The report doesn't show the margin that it used. This is like `margin=2#00`, which is refused. Should an underscore have to be followed by just three digits?
2. **A beam that's closed as drawn can still pass a stop.** Mistype the jaws as `low=-3000 high=-2400`. With no misalignments, the jaws close the beam, and the dump fails with `no ray reaches it`. With them, a sliver gets through. The jaws keep the label `cuts the high side`, and the dump passes. Should the report say when rays only get through if parts are misaligned?
3. **Joining two files can lose a stop.** Let one file end just before the dump, in `# end of the optics` with no line break, which is allowed. Let the next have the dump and then `stop wall at=41_000_000 low=-9000 high=9000 margin=2000`. Piped in by `cat`, the dump becomes part of the comment, and the only verdict is the wall's `PASS`. Should a comment that ends in a part's keys get a warning?
4. **An invisible direction mark can make a comment look like a stop.** Put `#`, U+200F and a space before the dump's line. The report says `Beam stops (um): none`. Yet Unicode's display order, as FriBidi works it out, is `stop dump … margin=2000 #`, so a viewer that takes each line's direction from its text would show a live stop. Commit c10aa87 allows such marks on purpose, though it refuses control characters for this same harm. Should they be refused in a comment, as they are in a name?
5. **At a shared position, the order of the lines decides a verdict.** Add `slit guard at=40_000_000 low=-500 high=500`. The dump passes if that line is above its own, and fails if it's below. NOTES.md gives the rule, but a list that's sorted by position may have ties in either order. Should the report point out such a tie?
6. **A body can have more to spare than it has metal.** In examples/front_end.txt, give the pipe `outer_low=-5000 outer_high=5000 margin=1000`. With `--mm`, each edge `has 1.925 to spare`, though the wall is 1.000 thick. That's the true clearance from the beam, but README.md says that an edge can be trimmed by it, which would leave no pipe. Should it warn of that?
