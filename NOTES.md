# Notes

## Open questions
- Should names that only look alike be refused too? Rule 18 leaves out a few invisible characters, such
  as the variation selector U+FE0F, and an accent can be written as one character or two. For now, either
  still makes a second course with no warning.

## Rules that must always hold
1. No section is given more students than it has places.
2. No student is given two classes that meet at the same time.
3. Every student gets one turn, and never before a student of a higher priority group.
4. Each student gets the best timetable on their list that is still available at their turn.
5. In any lottery, the vector lanes assign exactly what a plain run does.
6. The rescues reported for an added section are those that running each lottery again with it gives.
7. The same files, seed and number of lotteries give the same report, on any number of cores.
8. No term is run that has a time with a single-digit hour from 1 to 7.
9. Adding trial sections to a term, and timetables that name them anywhere in students' lists, changes
   no student's and no group's chances, for the same seed, number of lotteries and raise. A trial
   section that has been given a twin is no longer a trial.
10. Adding twins, in any order, gives the same assignments and figures as raising those sections'
    capacities by the twins' places, with each twin's size unchanged.
11. With its twins and any raise, no section has more than 65,534 places. A twin that would go over, or
    that has no places, is never opened or offered.
12. Each step of a plan has the figures of running every lottery again with it. So `report`, with all
    of a plan's twins added, shows its last "Still miss" and its "After" chances.
13. A plan never exceeds COUNT, every step gains, and no allowed step would have gained more per twin.
14. Partners never change who gets what.
15. Without `--raise`, or with `--raise 0`, every answer is that of the files as written, and no slower.
16. A raise never changes a lottery's order.
17. Nobody is ever placed in a cancelled section.
18. No term is run that has a space, control or formatting character in a section's or course's name,
    or a line break between two sections of one timetable.
19. The "Places" shown for a twin are exactly how many more its section has once that twin is open.
20. A column that's ignored never changes standard output or the exit code.

## Other rules
- A timetable is taken whole or not at all. A student with none open gets no classes, and so misses
  every required course. Any section of a course meets a requirement for it.
- A timetable that clashes is skipped with a warning on standard error, and the others keep their
  ranks. One that also names a trial section still gets its warning, but never costs a first choice.
- One class may start in the minute that another ends. A meeting can't run past midnight.
- A refusal of a meeting time gives the file, the line and the text found, and says that times are
  "24-hour". For a single-digit hour from 1 to 7, it shows both meanings, as in `01:00 or 13:00`.
- A timetable may have two sections of one course, but naming a section twice is a mistake in the
  file. So are an unknown or repeated name, a required course with no section, and a file with no rows.
- Ignored columns may share a name or have none, and each gets its own warning, which names it in lower
  case. Repeating a column that's read is a mistake in the file. A term that's refused for a mistake in
  a file gets no warnings.
- "Sections that fill first" are ranked by how many turns they spend full, over all the lotteries.
  "Around turn" is the average over the lotteries in which it filled. One with no places isn't listed.
- An added section is a twin of a listed one, with the same course and times. It serves every
  timetable that names the original.
- A rescued student goes from missing some required course to missing none, and a displaced one the
  reverse. Students count alike, whatever their group and however many courses they miss.
- Twins are ranked by net gain, which is the rescued less the displaced. One with no net gain isn't
  listed. Ties in any ranking stay in the order of the files.
- A mistake in a file is reported before a wrong `--add`, and of several wrong ones, the first is.
- A raise is counted before the twins of `--add`, so it's a twin that's refused at the limit of rule 11.
- Twins don't count among the sections in a report's first line.
- A partner may come later in the file, and may be named twice in one row.
- A pair is only tried while both of its sections can have a twin.
- The seed is 1 unless it's given. Lottery N has the same order however many lotteries are run.
- `verify` needn't check the totals, or parse rows a second way, so long as README.md says so.
- A term's file can't be a link that leads out of its folder.
- In CSV output, a name that a spreadsheet would run as a formula gets a ' in front.
