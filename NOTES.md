# Notes

## Open questions
None.

## Rules that must always hold
1. Discharge never falls as the head rises or as the gate opens, in the table or between its grid points.
2. Where two regimes meet, both sides give the same discharge within 0.001 m3/s. That's the table's last
   digit and SPEC.md's "stated tolerance", and each report states it.
3. A reading is held as whole millimetres, and prints back exactly as it was written.
4. A head inside the table's range always gets two adjacent rows that bracket it. A reading outside
   the table gets no discharge at all.
5. When a build succeeds, each line after the test file's header that has a cell filled in is one test
   in the report: either used, with its residual, or set aside, with the reason.
6. No table is written from a coefficient that's outside its range, or against all of a regime's usable
   field tests.
7. A folder's five files always come from the same build, even after a crash or a full disk. Its copies
   are the very inputs of that build, and building from them gives the same table.txt and lookup.csv.
8. A build never destroys a person's file or edit. The two exceptions are an edit to an earlier
   version's table, lookup or report, and a change that's made in the last instant of a save.
9. A release's total is never above the order, and is the sum of what `lookup` gives at the printed
   openings, for the gates that aren't dry.
10. With all else the same, a larger order never sets any gate lower.

## Other rules

### Options and files
- A length in another form, such as "1.25 m", is a mistake, and the message shows how to write it.
- If an option other than `--hold` is repeated, the last one counts.
- In the gate file, a line that starts with # is a comment. An unknown or repeated setting is a mistake.
- The heads and the openings each need at least two values, which rise and aren't negative. A range's
  step has to land on its end.
- A grid that's too large is named after any other mistake in the gate file, with both counts and the
  limit.
- The trunnion is above the sill by less than the radius. No opening of the grid may be more than the
  two added together, and a test with such an opening is set aside.
- The band starts at 1.00 or more. A point exactly on its edge is free-weir or orifice flow.
- The ends of a coefficient's range are plain digits, so "1e0" and "0.400" are mistakes.
- A test row that can't be read, or that repeats an id, stops the build, and the first such line is
  named. Other columns are ignored, even if their names repeat. A model's scale is a whole number.
- A test row's # counts in whichever column is first, inside quotes or before them, and after any kind
  of space. It's named ahead of any other mistake on its line. The header may start with #.
- A lone CR inside a quoted cell counts as a line break, so it's a mistake.

### Fitting and checking
- Approach velocity and pier contraction are left inside the fitted coefficients.
- Field and model tests have the same weight in a median and a coefficient.
- One test is enough for a regime. A test exactly on the outlier limit is within it.
- An outlier counts toward its regime's median, though not toward the coefficient. The median is taken
  once, so a wild test can get a good one set aside.
- A test that's set aside still has its residual, unless its opening is impossible.
- The coefficients' ranges judge the fit alone, and have no say in which tests are used. The report's
  settings show both.
- No discharge is ever adjusted to hide a fall. The build is refused, with the place and what to change.
  Tests that are refused for that on a fine grid can pass on a coarse one.
- A refused build names too few or disagreeing tests first, then each coefficient that's out of range,
  then each regime whose field tests are outvoted, then a falling discharge. The first three list what
  became of each test.
- The table's discharges are rounded to the nearest 0.001 m3/s.

### Replacing a folder
- The `--out` folder can't be a link, and the folder above it must exist. It may be empty, or lack any
  of the five files but the report.
- Any change to a file counts as an edit, even to its line endings. A new time or mode doesn't.
- A refusal names one file. A link comes first, even before a mistake in the inputs. Then come an input,
  a file that no build would write, a missing or changed report, and the other files in the order of
  their names. Last are a file that's open for writing, and one that was added or changed while the
  folder was being checked, which goes by sizes and times.
- A folder is an earlier version's if its report has no OUTPUTS heading, no checksum of a table or a
  lookup, and no checksum of its own, even if that's because all those lines were deleted. Its table,
  lookup and report are each known by their name, their first words and all their fixed headings and
  phrases, which don't include the coefficients' ranges. A gate.txt or tests.csv there still needs its
  checksum in the report, and as an input it's judged by today's rules, so it may be refused.
- A build that's killed may leave .partial-tree-of-NAME beside the folder, and the next one removes it.
  If the folder itself was left missing, it first puts the old one back.

### Lookups and releases
- A lookup interpolates straight across the band's edges, and rounds after each of its two
  interpolations.
- A lookup.csv that was cut off at the end of a row is accepted if it still keeps a table's rules.
- A lookup file that's named twice in the same way is read once, so its gates have the same table.
- `release --head` with sills that differ is a mistake, with 2.
- A gate whose sill is just at the level isn't dry, so its table has to have a head of 0.000 m. A release
  is also refused if a dry gate's head is too far below zero for a length to hold, about 9e15 m.
- If every gate is dry, the refusal is of gate 1's level, whatever the order and the holds.
- An order may have leading zeros, and needs a digit on each side of a decimal point. Neither it nor a
  total has a limit, so an order of any size that the gates can't meet is refused with 1.
- A negative held opening is outside the table, and not a mistake.
- A release's last line gives the opening that the step would have reached. That can be more than one
  step above the printed opening, if the settings between them gain nothing.
