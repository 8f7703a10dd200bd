# Reviews

## 2027-01-07, at b2e0759

One bug, which takes unlucky timing. No wrong discharge, panic or slow run was found.

### What was tried
- 1200 drawn gates. The 868 that built matched a separate version of README.md's method in every cell,
  and those rebuilt from their copies gave the same folder. 2000 drawn releases, with mixed sills, steps
  and holds, matched a version that takes a step at a time.
- Byte order marks, each kind of line ending, quotes, repeated files, the largest and smallest numbers,
  and a lookup and a test file cut at every byte.
- `--out` through links and `..`, with odd names, inside another rating, and holding other files. Inputs
  piped from the folder's own copies.
- 45 builds sent a signal as they saved, a write that fails, and two builds at once. Each left the old
  folder or the new one. A really full disk and a power cut weren't tried.
- 5000000 cells in three shapes, 1000000 tests, a 300 MB test file and 2000 gates. None took 4 s.

### Bugs
1. **A file that's put in the folder while a build is saving is destroyed, with no warning.**

       sed -e 's/^heads.*/heads = 0.001 m to 5.000 m step 0.001 m/' \
         -e 's/^openings.*/openings = 0.005 m to 5.000 m step 0.005 m/' example/gate.txt > big.txt
       spillway build example/gate.txt example/tests.csv --out rating
       spillway build big.txt example/tests.csv --out rating &
       until [ -e .partial-tree-of-rating ]; do :; done; echo mine > rating/notes.txt; wait $!

   - Right: notes.txt survives, by NOTES.md's rule 8, "A build never destroys a file that no build
     wrote". If it's there a moment sooner, the build is refused with 3.
   - Seen: the build prints "Wrote 5000 heads by 1000 openings" and exits with 0, and notes.txt is gone,
     in three runs of three. An edit made to rating/gate.txt at that moment is lost in the same way.
   - The time at risk was about 65 ms for this grid and 3 ms for the example's, on a fast local disk.

### For the owner to decide
NOTES.md or README.md allows each of these, but each could hurt a user.

1. **Should a rebuild spare an edited table or report, as it does an edited copy?** "Approved, J. Smith"
   added to report.txt, and a warning added to table.txt, were both lost at the next build, with exit 0.
   So was a hand-written lookup.csv that `lookup` accepts, alone in a folder that no build had touched.
2. **May a release be above its order by the fitted formulas?** On the example, `release --head "5.500 m"
   --discharge "225 m3/s" --step "0.100 m"` sets 4.500 m and prints 224.213 m3/s, where the formulas give
   235.363. Low heads err the other way: at a head of 0.100 m and an opening of 1.000 m, a lookup gives
   1.315 against 0.588. You accepted a lookup's unbounded error before it was used to set gates.
3. **Should `release` trust an edited lookup.csv?** With the example's last cell mistyped as 3108.440, an
   order of 300 m3/s at a head of 8.000 m sets 4.016 m and not 4.815 m, with no warning. You accepted
   this for `lookup`.
4. **Should table.txt mark heads that no test reached?** The example's tests end at 8.000 m. A table up to
   80.000 m builds with no warning, and only the report gives the tested range.
5. **Should a copy be as private as its input?** The files in a rebuilt folder went from mode 600 to 644.
   You accepted that before the folder held the test file, with its ignored columns.
6. **Should a lone CR in a gate file's comment be a mistake, as it is in the test file?** In
   `# wider<CR>transition band = 1.10 to 2.00`, which an editor may show as two lines, the setting is
   ignored and the table is built with the default band.
