# Notes

## Open questions
1. **Which formulas?** SPEC.md names the two regimes but gives no equations. README.md states the
   ones chosen. They assume that tailwater never drowns the gate, and leave approach velocity and
   pier contraction inside the fitted coefficients. An engineer should confirm that they suit the dam.
2. **What is "the stated tolerance"?** SPEC.md states none, and it isn't among the engineer's
   inputs. It's taken to be 0.001 m3/s, the table's last digit, and each report states it.
3. **Where is the transition band?** SPEC.md doesn't say. It runs from a head of 1.20 times the
   opening to 1.80 times, unless the gate file gives another.
4. **What if the tests contradict the rules?** Some pairs of coefficients can't be joined across the
   band without discharge falling. The build is then refused, with the place and what to change. No
   discharge is ever adjusted to hide a fall.
5. **Is "1.25 m" a reading?** It couldn't print back as the same text, so it's refused, and the
   message shows how to write it.

## Rules that must always hold
1. At a fixed opening, discharge never falls as the head rises, in the table or between its rows.
2. At a fixed head, discharge never falls as the gate opens, in the table or between its columns.
3. Where two regimes meet, both sides give the same discharge, within 0.001 m3/s.
4. A reading is held as whole millimetres, and prints back exactly as it was written.
5. A head inside the table's range always gets two adjacent rows that bracket it. A reading outside
   the table gets no discharge at all.
6. Every test is in the report: either used, with its residual, or set aside, with the reason.
7. The table, the lookup and the report in a folder always come from the same build.
