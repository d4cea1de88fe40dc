# Reviews

## 2027-01-08, at d1d5111
**No bug found.**

### What I tried
All of it was on the built command.
- 20,000 random layouts, about half with `--mm`, against a separate model in exact fractions. They had fans, bodies, spills, pinholes, shared positions, edges within a micrometer or two of the beam, and numbers of up to 18 digits. Every span, extreme ray, label, verdict, reason and exit code agreed. So did the 24 given cases.
- Odd numbers (`1e3`, `1,000`, `5 000`, `1_-1`, 19 digits), unusual line breaks and control characters, CR LF, a byte-order mark, UTF-16, Latin-1, and nearly every Unicode character in a name. Each was read rightly or refused with exit code 2.
- Both examples cut at every byte, the same layout twice, a report piped back in, a link, a pipe, a folder, a full disk, closed input and output, and misspelled or repeated options.
- A million slits with a fan, bodies and `--mm` took 4.4 s and 1.9 GB. A million stops, a million slits at one position, and a comment of 100 MB each took under 3 s.

### Gaps for the owner to decide
README.md or NOTES.md names each of these, so none is counted as a bug. The worst is first.
1. **A file that's cut between two lines can turn a failure into exit code 0.** In examples/vertical.txt, give the dump `high=3000`. It fails, `877 7/9 short`, with exit code 1. The first six lines of that file get `Beam stops (um): none` and exit code 0, so a script can't tell "all passed" from "nothing was checked". Should a layout with nothing to check get 0?
2. **A stop can pass behind a slit whose body was left out, and the report doesn't say that it took the slit for an endless wall.** In examples/front_end.txt, give the mask `outer_high=3000`. The beam spills, everything fails, and the exit code is 1. Delete that slit's three body keys, or put ` #` before them, and the jaws and the dump pass with exit code 0. The only sign is that the mask has no row under "Slit bodies". Should the report name the slits that weren't checked, when others have bodies?
3. **Behind a spill, the table of spans has no warning.** With the mask's `outer_high=3000` and the jaws' `low=3000 high=4000` in examples/front_end.txt, the dump's row says `dark`, though rays that go around the mask may land there. The verdicts do name the spill, and the exit code is 1, but someone who copies only the spans onto a drawing won't see that. Should those rows be marked?

Two other named gaps seem harmless. Names that differ only by an invisible character get a row and a verdict each. One name of 10,000 characters among 10,000 parts makes a report of 300 MB, in under a second.
