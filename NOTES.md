# Notes

## Open questions about the spec
None.

## Rules that must always hold
1. No straight ray that leaves the source, within its fan if it has one, and passes the earlier openings lands outside the lit span, or where I'm told it's dark. That goes for a span in millimeters too, so its ends are rounded outward.
2. Each extreme ray lies within the fan, and really passes every earlier opening within its stated allowance, so the span is no wider than it has to be.
3. A beam stop or a slit's body passes only if some ray reaches it, and it covers the whole exact span plus the required margin, however it's misaligned.
4. Narrowing an opening or the fan never widens the beam downstream.
5. A slit is said to restrict nothing only if every ray that reaches it through the earlier openings can pass within its allowance. It's plainly said to, with no "but may be hit", only if every such ray passes it wherever it sits within its misalignment.
6. No number is rounded, except the lengths that `--mm` shows in millimeters, and no line of my file is skipped or guessed at.
7. No layout is accepted in which a part's number runs straight into a `#` or the end of the file.
8. A body or a stop passes only if no ray can get around it, or around any body before it, however each is misaligned.
9. A body never changes a span, an extreme ray or a slit's label.
10. Without `--mm`, an accepted layout with no fan and no body gets the report and the exit code that it got before there were such keys.
11. `--mm` never changes a verdict, a slit's label, an extreme ray or the exit code.
12. A length in millimeters is less than a micrometer from the exact one.
13. An edge is never said to have more clearance to spare than it has, or to be less short than it is.
14. Without `--mm`, an accepted layout's report is just as it was before there was such an option, apart from what rules 16 and 17 add.
15. No layout is accepted in which a number's underscores don't group it in threes.
16. If any slit has a body, every slit has exactly one row among the bodies.
17. A row of spans has the warning exactly when it's listed after a slit that spills.

## Other rules that a user would notice
- A stop casts no shadow. It's only checked, and what lies behind it is worked out as if it were withdrawn, as a shutter can be.
- A slit is judged only against the beam that arrives at it, so it still counts as cutting if a later one would have cut the same rays.
- Each part is misaligned independently of the others, and only across the beam.
- A source with no fan shines in every direction, so the beam is unbounded as far as the first slit. A stop before that slit fails, and so does that slit's body, which spills.
- A ray that just grazes an edge passes, so a slit with `low` equal to `high` is a pinhole and not a shutter.
- A beam that's closed as drawn, but that misalignment opens by a sliver, counts as open, so a stop behind it can pass.
- A closed beam with no stop behind it is no failure.
- A stop that has exactly its margin, with nothing to spare, passes.
- Components may share a position, though not the source's. The beam meets them in the order that they're listed, so a spill fails a stop at its own position only if the stop is listed after the slit.
- Components that are out of order are refused and not sorted, since a dropped digit is the likely cause.
- An extreme ray that meets more than two edges or slope limits is reported with just two of them, which are enough to limit it.
- The first bad line ends the run with its number and no report. An unknown or repeated key is a bad line, and so is a bare CR, or a comment with U+2028, U+2029 or any control character but a tab, since an editor or a terminal may show part of it as a line of its own.
- A part's line with no line break is said to be cut short, whatever else is wrong with it. But a file that's cut inside a character is refused as not UTF-8, with no line number.
- A form feed divides words as a space does, so a comment may follow one.
- A name is one word of any length, with no `=` or control character. Names are compared byte for byte, so two can look the same.
- Running out of memory ends the run with exit code 102.
