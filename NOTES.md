# Notes

## Rules that must always hold
1. No section is given more students than it has places. A cancelled section never gets a place.
2. No student is given two classes that meet at the same time.
3. Every student gets one turn, and never before a student of a higher priority group.
4. Each student gets the best timetable on their list that is still available at their turn.
5. In any lottery, the vector lanes assign exactly what a plain run does.
6. The same files, seed and number of lotteries give the same report, on any number of cores.
7. The figures for an added section, or for a step of a plan, are those that running every lottery again
   with it gives. So `report`, with all of a plan's twins added, shows the plan's last "Still miss" and
   its "After" chances.
8. Adding twins, in any order, gives the same assignments and figures as increasing those sections'
   capacities by exactly the "Places" that are shown for the twins, with each twin's size unchanged.
9. With its twins and any raise, no section has more than 65,534 places. A twin that would go over, or
   that has no places, is never opened or offered.
10. A plan never exceeds COUNT, every step gains, and no allowed step would have gained more per twin.
11. Adding trial sections to a term, and timetables that name them anywhere in students' lists, changes
    no student's and no group's chances, for the same seed, number of lotteries and raise. A trial
    section that has been given a twin is no longer a trial.
12. Partners never change who gets what.
13. A raise never changes a lottery's order, and a raise of 0 changes nothing at all.
14. No term is run that has a time with a single-digit hour from 1 to 7, a space, control or formatting
    character in a section's or course's name, or a line break between two sections of one timetable.
15. A column that's ignored never changes standard output or the exit code.

## Other rules
- A timetable that clashes gets its warning even if it names a trial section.
- One class may start in the minute that another ends. A meeting can't run past midnight.
- A refusal of a meeting time gives the file, the line and the text found, and says that times are
  "24-hour". For a single-digit hour from 1 to 7, it shows both meanings, as in `01:00 or 13:00`.
- A timetable may have two sections of one course, but naming a section twice is a mistake in the
  file. So are an unknown or repeated name, a required course with no section, and a file with no rows.
- A partner may come later in the file, and may be named twice in one row.
- Ignored columns may share a name or have none. Where they get warnings, each gets its own, which names
  it in lower case. Repeating a column that's read is a mistake in the file.
- A term that's refused for a mistake in a file gets no warnings.
- A mistake in a file is reported before a wrong `--add`, and of several wrong ones, the first is.
- A term's file can't be a link that leads out of its folder.
- Lottery N has the same order however many lotteries are run.
- A raise is counted before the twins of `--add`, so it's a twin that's refused at the limit of rule 9.
- Twins don't count among the sections in a report's first line.
- "Sections that fill first" are ranked by how many turns they spend full, over all the lotteries.
  "Around turn" is the average over the lotteries in which it filled. One with no places isn't listed.
- Rescued and displaced students count alike, whatever their group and however many courses they miss.
- Twins are ranked by net gain, and one with no net gain isn't listed. Ties in any ranking stay in the
  order of the files.
- A pair is only tried while both of its sections can have a twin.
- In CSV output, a name that a spreadsheet would run as a formula gets a ' in front.
