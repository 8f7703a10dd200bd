# Notes

## Open questions
None.

## Rules that must always hold
1. At a fixed opening, discharge never falls as the head rises, in the table or between its rows.
2. At a fixed head, discharge never falls as the gate opens, in the table or between its columns.
3. Where two regimes meet, both sides give the same discharge, within 0.001 m3/s.
4. A reading is held as whole millimetres, and prints back exactly as it was written.
5. A head inside the table's range always gets two adjacent rows that bracket it. A reading outside
   the table gets no discharge at all.
6. Every test is in the report: either used, with its residual, or set aside, with the reason.
7. The table, the lookup and the report in a folder always come from the same build.
8. A build never destroys a person's file or edit. The two exceptions are an edit to an earlier
   version's table, lookup or report, and a change that's made in the last instant of a save.
9. No table is written from a coefficient that's outside its range.
10. When a build succeeds, each line after the test file's header that has a cell filled in is one
    test in the report.
11. A release's total is never above the order, and is the sum of what `lookup` gives at the printed
    openings, for the gates that aren't dry.
12. With all else the same, a larger order never sets any gate lower.
13. A folder's copies are the very inputs that its table was built from, even after a crash or a full
    disk.
14. Building from a folder's copies gives the same table.txt and lookup.csv as that folder has.
15. No table is written against all of a regime's usable field tests.

## Other rules
- The formulas are README.md's. They leave approach velocity and pier contraction inside the fitted
  coefficients.
- SPEC.md's "stated tolerance" is 0.001 m3/s, the table's last digit, and each report states it.
- If the coefficients can't be joined across the band without discharge falling, the build is refused,
  with the place and what to change. No discharge is ever adjusted to hide a fall.
- The formulas are checked only at the table's openings, so tests that are refused on a fine grid can
  pass on a coarse one.
- "1.25 m" isn't a reading, since it couldn't print back as the same text. The message shows how to
  write it.
- A build replaces its `--out` folder whole. It refuses one that is a link, or that holds an input or
  anything but a build's five files. The folder above it must exist.
- So a folder can't be rebuilt in place from its own copies, and a copy that was edited isn't replaced.
- Any of the five files but the report may be missing, and a folder may be empty.
- A refused folder's message names one file. A link comes first, even before a mistake in the inputs.
  Then come an input, a file that no build would write, a missing or changed report, and the other files
  in the order of their names.
- A folder is also refused if a program has one of its files open for writing, where the system can
  tell, or if a file is added or changed while the folder is being checked. That last look goes by
  sizes and times.
- Any change to a file counts as an edit, even to its line endings. A new time or mode doesn't.
- A report is taken for an earlier version's if it has no OUTPUTS heading, no checksum of a table or a
  lookup, and no checksum of its own. A report from which all of those were deleted passes for one.
- An earlier version's table, lookup or report is known by its name, its first words and its fixed
  headings and phrases, so quoting one of them isn't enough. A gate.txt or tests.csv beside it still
  needs its checksum there.
- An earlier version's copies are judged like any other inputs. If they have a row that starts with #,
  or outvoted field tests, building from them is refused, and never gives a different table.
- A build that's killed may leave .partial-tree-of-NAME beside the folder, and the next one removes it.
  If the folder itself was left missing, it first puts the old one back.
- A refused build writes nothing. Too few or disagreeing tests are named first, then each coefficient
  that's out of range, then each regime whose field tests are outvoted, then a falling discharge. The
  first three list what became of each test.
- The coefficients' ranges judge the fit alone, and have no say in which tests are used. Their ends are
  plain digits, so "1e0" and "0.400" are mistakes. The report's settings show both ranges, and a folder
  whose report doesn't can still be looked up and replaced.
- The heads and the openings each need at least two values, which rise and aren't negative. A range's
  step has to land on its end.
- A grid that's too large is a mistake in the gate file, named after any other there. The message gives
  both counts and the limit.
- The trunnion is above the sill by less than the radius. No opening of the grid may be more than the
  two added together, and a test with such an opening is set aside.
- The band starts at 1.00 or more. A point exactly on its edge is free-weir or orifice flow.
- More than half of a regime's usable tests must be within the outlier limit. One test is enough.
  A test exactly on the limit is within it.
- An outlier counts toward its regime's median, though not toward the coefficient. The median is taken
  once, so a wild test can get a good one set aside.
- Field and model tests have the same weight in a median and a coefficient. A model's scale is a whole
  number.
- A test that's set aside still has its residual, unless its opening is impossible.
- A test row that can't be read, or that repeats an id, stops the build. Other columns are ignored,
  even if their names repeat. The first line that has a mistake is the one that's named.
- A test row's # counts in whichever column is first, inside quotes or before them, and after any kind
  of space. It's named ahead of any other mistake on its line. The header may start with #.
- A lone CR inside a quoted cell counts as a line break, so it's a mistake too.
- In the gate file, a line that starts with # is a comment. An unknown or repeated setting is a mistake.
- The table's discharges are rounded to the nearest 0.001 m3/s. A lookup rounds after each of its two
  interpolations.
- A lookup interpolates straight across the band's edges, with no limit on how far it is from the
  formulas.
- A lookup.csv that was cut off at the end of a row is accepted if it still keeps a table's rules.
- `release --head` with sills that differ is a mistake, with 2.
- A gate whose sill is just at the level isn't dry, so its table has to have a head of 0.000 m. A release
  is also refused if a dry gate's head is too far below zero for a length to hold, about 9e15 m.
- If every gate is dry, the refusal is of gate 1's level, whatever the order and the holds.
- An order may have leading zeros, and needs a digit on each side of a decimal point. Neither it nor a
  total has a limit, so an order of any size that the gates can't meet is refused with 1.
- A step and a held opening are written like any other length. A negative held opening is outside the
  table, and not a mistake.
- A release's last line gives the opening that the step would have reached. That can be more than one
  step above the printed opening, if the settings between them gain nothing.
- A lookup file that's named twice in the same way is read once, so its gates have the same table.
- If an option other than `--hold` is repeated, the last one counts.
