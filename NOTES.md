# Notes

## Open questions
1. **Which formulas?** SPEC.md names the two regimes but gives no equations. README.md states the
   ones chosen. They assume that tailwater never drowns the gate, and leave approach velocity and
   pier contraction inside the fitted coefficients. An engineer should confirm that they suit the dam.
2. **What is "the stated tolerance"?** SPEC.md states none, and it isn't among the engineer's
   inputs. It's taken to be 0.001 m3/s, the table's last digit, and each report states it.
3. **Where is the transition band?** SPEC.md doesn't say. It runs from a head of 1.20 times the
   opening to 1.80 times, unless the gate file gives another.
4. **What if the tests contradict the rules?** Some pairs of coefficients can't be joined across the
   band without discharge falling. The build is then refused, with the place and what to change. No
   discharge is ever adjusted to hide a fall.
5. **Is "1.25 m" a reading?** It couldn't print back as the same text, so it's refused, and the
   message shows how to write it.
6. **Should an impossible coefficient stop a build?** Any pair that can be joined is accepted. Tests
   whose discharges are really in cubic feet per second give coefficients of about 25 and 35, a table
   that's 35 times too large and small residuals. The alternative is a range from an engineer.
7. **How far may a lookup be from the formulas?** There's no limit. It interpolates straight across
   the band's edges, so the example gives 220.104 m3/s at a head of 5.400 m and an opening of 4.500 m,
   where the formulas give 233.4. The alternatives are to refuse a grid that's too coarse, or to look
   up by the formulas, which would no longer match what an operator works out from the table.
8. **Should a lookup.csv that was changed be refused?** It's accepted if it still keeps a table's
   rules. So an edited cell or a deleted row changes the answers with no warning, and a file that's
   cut off at the end of a row is a table with fewer heads. A checksum would catch these, but would
   add a line to the spreadsheet and forbid deliberate edits.
9. **Should the formulas be checked between the table's openings?** They aren't, so tests that are
   refused on a fine grid can pass on a coarse one that has no opening whose band is among its heads.
   That table and its lookups still never fall. Checking there would refuse such builds too.
10. **Should an outlier count toward its regime's median?** It does, though not toward the
    coefficient. Among 47, 50, 52, 54, 56 and 500 m3/s at one point, 47 is set aside, but it's used
    once 500 is deleted. The alternative is to drop the worst test and take the median again.
11. **How large may a grid be?** It has no limit but memory, at about 65 bytes for each cell, so a
    mistyped last head can use it all. The alternative is a most that the owner chooses.

## Rules that must always hold
1. At a fixed opening, discharge never falls as the head rises, in the table or between its rows.
2. At a fixed head, discharge never falls as the gate opens, in the table or between its columns.
3. Where two regimes meet, both sides give the same discharge, within 0.001 m3/s.
4. A reading is held as whole millimetres, and prints back exactly as it was written.
5. A head inside the table's range always gets two adjacent rows that bracket it. A reading outside
   the table gets no discharge at all.
6. Every test is in the report: either used, with its residual, or set aside, with the reason.
7. The table, the lookup and the report in a folder always come from the same build.
8. A build never destroys a file that no build wrote.

## Other rules
- A build replaces its `--out` folder whole. It refuses one that is a link, or that holds an input or
  anything but a build's three files. The folder above it must exist.
- A build's file is known by its name, its first words and a fixed phrase in it. One that has been
  edited but still has those is replaced like any other.
- The new files get default permissions, whatever the old ones had. A build that's killed may leave
  .partial-tree-of-NAME beside the folder, and the next one removes it.
- A refused build writes nothing. If the fit failed, the message lists what became of each test.
- The heads and the openings each need at least two values, which rise and aren't negative. A range's
  step has to land on its end.
- The trunnion is above the sill by less than the radius. No opening of the grid may be more than the
  two added together, and a test with such an opening is set aside.
- The band starts at 1.00 or more. A point exactly on its edge is free-weir or orifice flow.
- More than half of a regime's usable tests must be within the outlier limit. One test is enough.
  A test exactly on the limit is within it.
- Field and model tests have the same weight. A model's scale is a whole number.
- A test that's set aside still has its residual, unless its opening is impossible.
- A test row that can't be read, or that repeats an id, stops the build. Other columns are ignored,
  even if their names repeat. A quoted cell may span lines, so lone `"` ditto marks on two rows make
  those rows one test.
- In the gate file, a line that starts with # is a comment. An unknown or repeated setting is a mistake.
- The table's discharges are rounded to the nearest 0.001 m3/s. A lookup rounds after each of its two
  interpolations.
- The table may go beyond the heads that were tested. The report gives their range for each regime.
