# Notes

## Open questions about the spec
None.

## Rules that must always hold
1. No straight ray that leaves the source, within its fan if it has one, and passes the earlier openings lands outside the lit span, or where I'm told it's dark.
2. Each extreme ray lies within the fan, and really passes every earlier opening within its stated allowance, so the span is no wider than it has to be.
3. A beam stop or a slit's body passes only if some ray reaches it, it covers the whole exact span plus the required margin, and no ray can get around it or around any body before it, however each is misaligned.
4. Narrowing an opening or the fan never widens the beam downstream.
5. A slit is said to restrict nothing only if every ray that reaches it through the earlier openings can pass within its allowance. It's plainly said to, with no "but may be hit", only if every such ray passes it wherever it sits within its misalignment.
6. No line of my file is skipped or guessed at. No layout is accepted in which a part's number runs straight into a `#` or the end of the file, or has underscores that don't group it in threes.
7. No number is rounded, except the lengths that `--mm` shows in millimeters. Each of those is less than a micrometer from the exact one, and on the safe side: a span's ends are rounded outward, and an edge is never said to have more clearance to spare than it has, or to be less short than it is.
8. A body never changes a span, an extreme ray or a slit's label.
9. `--mm` never changes a verdict, a slit's label, an extreme ray or the exit code.
10. If any slit has a body, every slit has exactly one row among the bodies.
11. A row of spans has the warning exactly when it's listed after a slit that spills.

## Other rules that a user would notice
- A slit is judged only against the beam that arrives at it, so it still counts as cutting if a later one would have cut the same rays.
- Each part is misaligned independently of the others, and only across the beam.
- A stop or a body in an unbounded beam fails.
- A slit with `low` equal to `high` is a pinhole and not a shutter.
- A beam that's closed as drawn, but that misalignment opens by a sliver, counts as open, so a stop behind it can pass.
- A closed beam with no body or stop behind it is no failure.
- A stop that has exactly its margin, with nothing to spare, passes.
- Components may share a position, though not the source's. The beam meets them in the order that they're listed.
- Components that are out of order are refused and not sorted, since a dropped digit is the likely cause.
- An extreme ray that meets more than two edges or slope limits is reported with just two of them, which are enough to limit it.
- The first bad line ends the run with its number and no report. An unknown or repeated key is a bad line, and so is a bare CR, or a comment with U+2028, U+2029 or any control character but a tab, since an editor or a terminal may show part of it as a line of its own.
- A part's line with no line break is said to be cut short, whatever else is wrong with it. But a file that's cut inside a character is refused as not UTF-8, with no line number.
- A form feed divides words as a space does, so a comment may follow one.
- A name is one word of any length, with no `=` or control character. Names are compared byte for byte, so two can look the same.
