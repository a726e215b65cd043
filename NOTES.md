# Notes

## Open questions
- **What is an added section?** Timetables name sections, so a section that nobody lists would stay
  empty. It is taken to be a twin of a listed section, with the same course and times, that serves
  every timetable which names the original.
- **What counts as a rescue?** A student is rescued who misses a required course in a lottery, and
  misses none when the same lottery is run with the added section. An added section can also cost
  someone else a required course, so sections are ranked by those rescued less those displaced.
  SPEC.md's "rescue the most students" could mean the rescued alone, which ranks them differently.
- **Should a rescue count courses, or weigh groups?** It counts students, all alike. A twin that rescues
  a senior and displaces a first year has no gain, so it isn't listed. A student who misses one required
  course without a twin, and two with it, isn't counted as displaced.
- **Should a section that is only being tried cost a first choice?** It does. A timetable that names a
  section with no places keeps its rank, so listing it first lowers the group's "First choice".
- **What if a listed timetable clashes?** It is taken to be never available, and not a mistake in
  the file, so that the registrar can move a section without editing anybody's list.

## Rules that must always hold
1. No section is given more students than it has places.
2. No student is given two classes that meet at the same time.
3. Every student gets one turn, and never before a student of a higher priority group.
4. Each student gets the best timetable on their list that is still available at their turn.
5. In any lottery, the vector lanes assign exactly what a plain run does.
6. The rescues reported for an added section are those that running each lottery again with it gives.
7. The same files, seed and number of lotteries give the same report, on any number of cores.

## Other rules
- A timetable is taken whole or not at all. A student with none open gets no classes, and so misses
  every required course. Any section of a course meets a requirement for it.
- A timetable that clashes is skipped with a warning on standard error, and the others keep their
  ranks. If it was the first, that student never counts as getting a first choice.
- One class may start in the minute that another ends. A meeting can't run past midnight.
- A timetable may have two sections of one course, but naming a section twice is a mistake in the
  file. So are an unknown or repeated name, a required course with no section, and a file with no rows.
- "Sections that fill first" are ranked by how many turns they spend full, over all the lotteries.
  "Around turn" is the average over the lotteries in which it filled. One with no places isn't listed.
- A twin with no net gain isn't listed. Ties in a ranking stay in the order of the files.
- `lottery --add` refuses a twin that would have no places, as a wrong argument.
- The seed is 1 unless it's given. Lottery N has the same order however many lotteries are run.
- A term's file can't be a link that leads out of its folder.
- In CSV output, a name that a spreadsheet would run as a formula gets a ' in front.
