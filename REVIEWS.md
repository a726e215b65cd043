# Reviews

## 2027-01-08, at a920331 (after `--raise`)
**No bug found.**

### What was tried
- The 24 given cases, and `--raise` at and past its limits, repeated, and with `--add` at 65,534 places.
- 1,564 random terms against a new Python model, which took only the orders from the program. It
  compared `lottery`, `students`, the report's twins and the steps of `plan`, and ran `verify`. The terms
  mixed raises, twins, pairs, trial and cancelled sections, up to 700 sections or 9,000 students, and
  timetables of up to 12 sections.
- About 60 odd files: line endings, byte-order marks, quotes, repeated columns and rows, meeting times,
  and unusual names. Also links, a named pipe, a file cut short and a full output device. In 150 long
  files with one mistake each, the message had the right line.
- Size: 30,000 students, with and without a raise (4 s at most), and 5,000 with 300 timetables each
  (2 s). A plan over 70,000 lotteries was the same on one core as on four.

### For the owner to decide
README.md or NOTES.md allows each of these, but each could mislead a registrar.

1. **Under `--raise`, a trial's twin is credited with places that its row doesn't show.** Section A has
   `capacity` 1 and `extra` 3, and trial T has 0 and 1. Ten students need each. With `--raise 5`,
   `report` ranks `T +1`, rescuing 6.00, above `A +3`, rescuing 3.00, and `plan` picks T. But T then
   seats six, and the output never says so. Should "Places" show +6? This goes with the open question in
   NOTES.md, since the ticket raises "every section" and excepts only cancelled ones.
2. **Some afternoon and evening times are still read as morning ones, with no warning.** A student is
   given both `Mon 8:00-9:15`, meant as evening, and `Mon 19:30-21:00`. The same goes for
   `Mon 01:00-02:15`, as a 12-hour export may write it, and `Mon 12:30-13:45`. Should a class in the
   small hours get a warning?
3. **A misspelled `partners` column is ignored in silence if the file has `extra`.** A lecture and its
   lab have one place each, and two students need both. With the heading `partners`, `plan` of 2 rescues
   a student. With `partner`, it prints "Sections to add: none" and no warning.
4. **"Sections to add: none" can mean only that three twins are needed together.** Give the same two
   students a timetable of three one-place sections, all partners of each other. `plan` of 3 finds
   nothing, though a twin of each would rescue a student. Should the output say that it only tries pairs?
5. **A plan will spend a section on a gain that prints as 0.00.** Of 500 students who list a section of
   499 places, one requires it. `plan` of 2 with `-n 500` adds a twin with "Net gain 0.00 ±0.01" on
   seed 1, and none on seed 2. Should a step have to gain more than its margin?
