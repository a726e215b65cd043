# Reviews

## 2027-01-08, at a920331 (after `--raise`)
**No bug found.**

### What was tried
- The 24 given cases, and `--raise` at and past its limits, repeated, and with `--add` at 65,534 places.
- 1,564 random terms against a new Python model, which took only the orders from the program. It
  compared `lottery`, `students`, the report's twins and the steps of `plan`, and ran `verify`. The terms
  mixed raises, twins, pairs, trial and cancelled sections, up to 700 sections or 9,000 students, and
  timetables of up to 12 sections.
- About 60 odd files: line endings, byte-order marks, quotes, repeated columns and rows, meeting times,
  and unusual names. Also links, a named pipe, a file cut short and a full output device. In 150 long
  files with one mistake each, the message had the right line.
- Size: 30,000 students, with and without a raise (4 s at most), and 5,000 with 300 timetables each
  (2 s). A plan over 70,000 lotteries was the same on one core as on four.

### For the owner to decide
README.md or NOTES.md allows each of these, but each could mislead a registrar.

1. **Under `--raise`, a trial's twin is credited with places that its row doesn't show.** Section A has
   `capacity` 1 and `extra` 3, and trial T has 0 and 1. Ten students need each. With `--raise 5`,
   `report` ranks `T +1`, rescuing 6.00, above `A +3`, rescuing 3.00, and `plan` picks T. But T then
   seats six, and the output never says so. Should "Places" show +6? This goes with the open question in
   NOTES.md, since the ticket raises "every section" and excepts only cancelled ones.
2. **Some afternoon and evening times are still read as morning ones, with no warning.** A student is
   given both `Mon 8:00-9:15`, meant as evening, and `Mon 19:30-21:00`. The same goes for
   `Mon 01:00-02:15`, as a 12-hour export may write it, and `Mon 12:30-13:45`. Should a class in the
   small hours get a warning?
3. **A misspelled `partners` column is ignored in silence if the file has `extra`.** A lecture and its
   lab have one place each, and two students need both. With the heading `partners`, `plan` of 2 rescues
   a student. With `partner`, it prints "Sections to add: none" and no warning.
4. **"Sections to add: none" can mean only that three twins are needed together.** Give the same two
   students a timetable of three one-place sections, all partners of each other. `plan` of 3 finds
   nothing, though a twin of each would rescue a student. Should the output say that it only tries pairs?
5. **A plan will spend a section on a gain that prints as 0.00.** Of 500 students who list a section of
   499 places, one requires it. `plan` of 2 with `-n 500` adds a twin with "Net gain 0.00 ±0.01" on
   seed 1, and none on seed 2. Should a step have to gain more than its margin?

## 2027-01-08, at 417b0a4 (a second look)
**One bug found,** in reading sections.csv. None was found in the lotteries, twins or plans.

### Bug: a no-break space in a course's name gives wrong figures, with no warning
Text that's pasted from a web page can end in a no-break space (U+00A0), which a spreadsheet doesn't show.

    cp -r example tmp/pasted
    sed -i 's/^CS101-2,CS101,/CS101-2,CS101\xc2\xa0,/' tmp/pasted/sections.csv
    tmp/main report tmp/pasted

- **The right answer** is the example's own report, with 28.38 students missing a required course, or
  else exit code 1 and the line. README.md says that a course's name has no spaces, and NOTES.md that
  any section of a course meets a requirement for it. With a plain space there, the report is the
  example's, and `CS101 x` is refused.
- **The program** exits with 0 and prints nothing on standard error. Students who are placed in CS101-2
  count as missing CS101. The average becomes 51.99, sophomores go from 4.4% to 36.9%, and the best twin
  changes from BIO102-1 to BIO401-1. U+3000 also gives 51.99.
- **The smallest case** has the sections `A1,ART,1,` and `A2,ART<U+00A0>,1,`, and two students who require
  `ART` and list `A1|A2`. Both get a place. But `lottery` prints `2,s,G,2,A2,ART`, `plan` of 1 adds a twin
  that nobody needs, and `verify` passes.

### What was tried
- Every table of `report` and `plan`, on 1,104 random terms, against a new Python model that took only
  the orders from the program. They had capacities around 64, 4,096 and 16,384, more than 511 pairs,
  lists of 511 to 600 timetables, up to 100 groups with some empty, and negative seeds. All matched.
- Nine runs under valgrind, which has no AVX-512. Each printed the same as without it.
- The statistics. Over 140,000 lotteries, no row of the file was favored. On 200 seeds, 94.7% of chances
  were within the stated margin, and on 300, so were 96% of the example's gains.
- About 35 command lines, with options on both sides of the command and numbers at their limits, and
  about 55 files, with other encodings, ragged rows, odd numbers and control characters in names.
- students.csv replaced during 120 runs. Each `report` was for one whole version, and `verify` passed or
  exited with 4. Also a closed or full standard error, and the program's output as its input.
- Other shapes of the 30,000-student term, whose report took 4 s. It took 6 s with a group for each
  student, 9 s with one timetable of 20 sections, and 35 s with every capacity halved. Two unlikely ones
  took longer: 63 s with only trial sections, and 99 s with one timetable of 200 sections.

### For the owner to decide
These follow the five above. README.md or NOTES.md allows each, but each could mislead a registrar.

6. **A visible slip in a course's name is silent too.** With `Art` for A2's course in the smallest case
   above, its student again misses `ART`. Should courses that differ only in capitals get a warning?
7. **A section that's cancelled by setting its `capacity` to 0 is a trial if `extra` is still filled in.**
   A student lists `A1|A2`, and A1 is cancelled. Their chance of a first choice is 0 with A1's `extra`
   blank, but 1 with it left at 5. If they list only A1, `plan` offers its twin. Should the output name the
   trial sections?
8. **Timetables on separate lines of one cell, with no `|`, are read as one timetable.** A1 and A2 are
   one-place sections of one course, and two students each list them on two lines. The first takes both
   places, and the second gets none. Should a line break inside a timetable be refused?
9. **A `priority` column in groups.csv is ignored in silence.** With the rows `2,Juniors` and `1,Seniors`,
   as sorting by name leaves them, a junior always beats a senior to the last place. Should other
   columns there get a warning?
10. **A plan can pass over a named pair that would use its count better.** A twin of A rescues 3, and the
    pair B C rescues 5. `plan` of 2 takes A, stops with one twin unspent, and leaves 5 missing, where
    `--add B --add C` leaves 3. README.md warns of this, but should the output?
