# Reviews

## 2027-01-07, at b2e0759

One bug, which takes unlucky timing. No wrong discharge, panic or slow run was found.

### What was tried
- 1200 drawn gates. The 868 that built matched a separate version of README.md's method in every cell,
  and those rebuilt from their copies gave the same folder. 2000 drawn releases, with mixed sills, steps
  and holds, matched a version that takes a step at a time.
- Byte order marks, each kind of line ending, quotes, repeated files, the largest and smallest numbers,
  and a lookup and a test file cut at every byte.
- `--out` through links and `..`, with odd names, inside another rating, and holding other files. Inputs
  piped from the folder's own copies.
- 45 builds sent a signal as they saved, a write that fails, and two builds at once. Each left the old
  folder or the new one. A really full disk and a power cut weren't tried.
- 5000000 cells in three shapes, 1000000 tests, a 300 MB test file and 2000 gates. None took 4 s.

### Bugs
1. **A file that's put in the folder while a build is saving is destroyed, with no warning.**

       sed -e 's/^heads.*/heads = 0.001 m to 5.000 m step 0.001 m/' \
         -e 's/^openings.*/openings = 0.005 m to 5.000 m step 0.005 m/' example/gate.txt > big.txt
       spillway build example/gate.txt example/tests.csv --out rating
       spillway build big.txt example/tests.csv --out rating &
       until [ -e .partial-tree-of-rating ]; do :; done; echo mine > rating/notes.txt; wait $!

   - Right: notes.txt survives, by NOTES.md's rule 8, "A build never destroys a file that no build
     wrote". If it's there a moment sooner, the build is refused with 3.
   - Seen: the build prints "Wrote 5000 heads by 1000 openings" and exits with 0, and notes.txt is gone,
     in three runs of three. An edit made to rating/gate.txt at that moment is lost in the same way.
   - The time at risk was about 65 ms for this grid and 3 ms for the example's, on a fast local disk.

### For the owner to decide
NOTES.md or README.md allows each of these, but each could hurt a user.

1. **Should a rebuild spare an edited table or report, as it does an edited copy?** "Approved, J. Smith"
   added to report.txt, and a warning added to table.txt, were both lost at the next build, with exit 0.
   So was a hand-written lookup.csv that `lookup` accepts, alone in a folder that no build had touched.
2. **May a release be above its order by the fitted formulas?** On the example, `release --head "5.500 m"
   --discharge "225 m3/s" --step "0.100 m"` sets 4.500 m and prints 224.213 m3/s, where the formulas give
   235.363. Low heads err the other way: at a head of 0.100 m and an opening of 1.000 m, a lookup gives
   1.315 against 0.588. You accepted a lookup's unbounded error before it was used to set gates.
3. **Should `release` trust an edited lookup.csv?** With the example's last cell mistyped as 3108.440, an
   order of 300 m3/s at a head of 8.000 m sets 4.016 m and not 4.815 m, with no warning. You accepted
   this for `lookup`.
4. **Should table.txt mark heads that no test reached?** The example's tests end at 8.000 m. A table up to
   80.000 m builds with no warning, and only the report gives the tested range.
5. **Should a copy be as private as its input?** The files in a rebuilt folder went from mode 600 to 644.
   You accepted that before the folder held the test file, with its ignored columns.
6. **Should a lone CR in a gate file's comment be a mistake, as it is in the test file?** In
   `# wider<CR>transition band = 1.10 to 2.00`, which an editor may show as two lines, the setting is
   ignored and the table is built with the default band.

## 2027-01-07, at 818b0b2

One small bug, on disks that can't swap two folders. No wrong discharge, panic or slow run was found.
The code hasn't changed since the review above, so its bug and its questions still stand.

### What was tried
- About 3100 builds, each killed or given a disk error at one file operation, by `strace`. They went into
  no folder, a rating, an earlier version's, one with someone's file and one with an edited copy. None
  left a mixed folder. No real full disk, network disk or power cut was tried.
- 900 builds into one folder, three at a time, beside 1500 lookups. Each build saved or said "it's busy",
  and each lookup got its answer.
- Folders written by the programs at 64ff8ce, b7f1054 and 98b2c43. Each has today's table and lookup, and
  was rebuilt with copies. README.md's `stet release` and first build work in a fresh clone.
- Folders with other groups, owners and access lists, hard links, names that aren't UTF-8, and someone's
  own .partial-tree-of-NAME. A named pipe that stalls for 40 s, and closed or full standard output.
- Latin-1, UTF-16, NULs, Persian and Japanese text, 26 odd spellings of numbers, and a sill below sea level.
- All three commands on 2500000 openings, a written list of 1000000 openings, 1000000 tied tests,
  16000 ignored columns and 20000 gates. None took 3 s.

### Bugs
1. **On a disk that can't swap two folders, a build that dies as it saves can leave no folder at all.**
   `stet doc TreeOptions.replace_target` names NFS, SMB and exFAT, so this is a shared drive or a USB
   stick. There was none here, so the first `inject` refuses the swap as they would. The second is the crash.

       spillway build example/gate.txt example/tests.csv --out rating
       strace -f -o /dev/null -e inject=renameat2:error=EINVAL -e inject=renameat:signal=KILL:when=2 \
         spillway build example/gate.txt example/tests.csv --out rating
       spillway lookup rating/lookup.csv --head "4.000 m" --opening "1.000 m"

   - Right: 49.432 m3/s, since README.md says that "a crash, a full disk or a second run leaves the old
     folder or the new one", whatever the disk.
   - Seen: `rating` is gone, in three runs of three, and the lookup exits with 2, "no such file or folder".
     A full disk at that moment, `renameat:error=ENOSPC:when=2+`, also leaves no folder, and exits with 3.
   - Nothing is destroyed, and the next build that succeeds mends it. Until then the table and its copies
     are only in the hidden .partial-tree-of-rating, which NOTES.md describes as a leftover to be removed.

### For the owner to decide
1. **Should a folder that's shared with the operators be rebuilt, and stay shared?** After
   `chgrp -R staff rating; chmod 750 rating`, its owner can write there, but every build exits with 3 and
   says only "access is denied". Another user's folder is refused too, even at mode 777. If the folder is
   shared by an access list, the build succeeds and silently drops the list. NOTES.md gives none of these.
2. **Should a test that's commented out be used?** A # starts a comment in the gate file, but the test
   file's `#F4,field,…` is fitted as a test named "#F4", with exit 0. Only the report shows it.
3. **Should model tests be able to outvote every field test?** With the example's F1, F4 and its four model
   tests mistyped as 1:20, both field tests are set aside and the table is 21% low. The build exits with 0,
   and says only "4 used, 2 set aside".
4. **Should a gate whose sill is above the water stop a release?** With sills at 217.000 m and 212.400 m, a
   release at a level of 216.650 m is refused, even with the dry gate held shut. No table can cover a
   negative head, and leaving that gate out renumbers those after it in the answer and in `--hold`.

## Since those reviews
The owner had the first review's bug and its question 1 mended, and the second's questions 2 to 4. The
other findings are accepted, and are in README.md under "Limits".
