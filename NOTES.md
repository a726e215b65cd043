# Notes

## Open questions
- **What is an added section?** Timetables name sections, so a section that nobody lists would stay
  empty. It is taken to be a twin of a listed section, with the same course and times, that serves
  every timetable which names the original.
- **What counts as a rescue?** A student is rescued who misses a required course in a lottery, and
  misses none when the same lottery is run with the added section. An added section can also cost
  someone else a required course, so sections are ranked by those rescued less those displaced.
- **What if a listed timetable clashes?** It is taken to be never available, and not a mistake in
  the file, so that the registrar can move a section without editing anybody's list.

## Rules that must always hold
1. No section is given more students than it has places.
2. No student is given two classes that meet at the same time.
3. Every student gets one turn, and never before a student of a higher priority group.
4. Each student gets the best timetable on their list that is still available at their turn.
5. In any lottery, the vector lanes assign exactly what a plain run does.
6. The rescues reported for an added section are those that running each lottery again with it gives.
7. The same files, seed and number of lotteries give the same report, on any number of cores.
