# Enrollment Lottery Odds

During enrollment week, students choose classes one at a time, in an order that's set by their priority
group and a lottery. `odds` is a command for the registrar that runs that week under thousands of lottery
orders. It estimates who will miss required courses, which sections fill first, and which added sections
would help the most students.

## The files that you supply
A term is a folder of three CSV files, like the folder example/. Each file begins with its column names.
These are the files of a very small term.

groups.csv lists the priority groups. The group in the first row chooses first.

```
group
Seniors
Juniors
```

sections.csv gives each section's course, its number of places and its meeting times on the 24-hour clock.

```
section,course,capacity,meets
ART-1,ART,2,Mon Wed 09:00-09:50
ART-2,ART,1,Tue 09:00-10:00; Thu 14:00-17:00
BIO-1,BIO,5,Tue 09:30-10:30
```

students.csv gives each student's group, the courses that they need, and the *timetables* that they would
accept. A timetable is a list of sections. The best one comes first, and a `|` separates them.

```
student,group,required,timetables
Ann,Juniors,ART,ART-1 | ART-2
Bo,Juniors,ART BIO,ART-1 BIO-1 | BIO-1
Sam,Seniors,ART,ART-1
```

At their turn, a student gets the first timetable on their list in which every section still has a place.
If there is none, they get no classes, and so miss every required course. Any section of a course meets a
requirement for it. A timetable whose sections clash is skipped, with a warning on standard error.

[More about the files](#more-about-the-files) has the optional columns, and what counts as a mistake.

## Running a report
From the top of this project, build the program and run it on the example term:

    stet build -o tmp/odds
    tmp/odds report example --top 3

```
160 students, 44 sections, 2,000 lotteries
Students who miss a required course, on average: 28.38
Each chance is good to about 2.2 points, 19 times in 20.

Each group's chances:
Group        Students  First choice  No timetable  Miss required
Seniors            39         75.4%          5.3%          21.3%
Juniors            37         54.8%          3.0%           8.6%
Sophomores         48         85.1%          1.6%           4.4%
First years        36         44.4%         17.9%          41.1%

Students most at risk:
Student  Group        Miss required
s020     First years           100%
s066     First years           100%
s069     Seniors               100%

Required courses missed most:
Course  Students left out
BIO101               9.87
CS101                8.32
BIO102               6.91

Sections that fill first:
Section   Places  Fills  Around turn
BIO401-1      13   100%           26
CS402-2       10   100%           31
CS401-1       11   100%           34

Added sections that would rescue the most students:
Twin of   Places  Rescued  Displaced  Net gain  Margin
BIO102-1     +13     8.70       0.39      8.32   ±0.05
BIO401-1     +13     6.19       0.85      5.34   ±0.04
CS302-2      +11     3.07       0.44      2.63   ±0.06
```

The last table says where one more section would help most. An added section is a *twin* of a listed
one. It has the same course and times, and serves every timetable that names the original. Every lottery
is run again with each twin that could change it.

- *Places* is how many places the twin opens.
- *Rescued* students missed a required course without the twin, and miss none with it.
- *Displaced* students are the reverse. They lose a required course, because the students before them now
  take other places. Both figures are averages per lottery.
- *Net gain* is the rescued less the displaced. Each row is for that twin alone, so gains don't add up.
- *Margin* is the net gain's 95% margin of error. It's "unknown" with fewer than 100 lotteries, and can be
  too narrow if the gain differs in only a handful of them.

`--top` sets how many rows each ranking shows, and `-n` sets the number of lotteries. `--seed` draws
another series of lotteries, and is 1 unless you give it.

`plan` is described below, and there are three other commands:

    tmp/odds students example                  # every student's chances, as CSV
    tmp/odds lottery example 7                 # who got what in lottery 7, as CSV
    tmp/odds lottery example 7 --add BIO102-1  # the same lottery, with a twin added
    tmp/odds verify example -n 5000 --seed 2   # check 5,000 other lotteries, a student at a time

The exit code is 1 for a mistake in a file, 2 for a wrong argument or a file that can't be read, 3 if
output was lost, and 4 if `verify` finds a difference.

## Trying changes to the term
### Adding sections
On every command, each `--add SECTION` opens one twin, so naming a section twice opens two. A twin has as
many places as the original, unless you give another number in the column `extra` of sections.csv. Opening
it is the same as adding those places to the original. `report` then prices one further twin.

`plan` chooses the twins for you, up to a count that leaves out those from `--add`:

    tmp/odds plan example 3

```
160 students, 44 sections, 2,000 lotteries
Students who miss a required course, on average: 28.38
Each chance is good to about 2.2 points, 19 times in 20.

Sections to add:
Twin of   Places  Rescued  Displaced  Net gain  Margin  Still miss
BIO102-1     +13     8.70       0.39      8.32   ±0.05       20.06
BIO401-1     +13     6.44       1.65      4.80   ±0.05       15.26
CS302-2      +11     3.09       0.97      2.12   ±0.06       13.14

Each group's chance of missing a required course:
Group        Students  Before  After
Seniors            39   21.3%   5.9%
Juniors            37    8.6%   1.8%
Sophomores         48    4.4%   4.5%
First years        36   41.1%  22.3%
```

Each step adds one twin, or one of each section in a *pair*, which counts as two. If a lecture and its lab
are both full, neither's twin helps alone, so name them as a pair in the column `partners` of
sections.csv. The step with the greatest net gain per twin wins, on the same lotteries and with all the
earlier steps open. On a tie, a single twin beats a pair, and then the file's order decides. Each row
compares with just before its step, and the plan ends early if no step gains.

**A plan may not be the best one.** Choosing step by step can miss the best set, and only the pairs
that are named are tried.

### Trying a section at a new time
Give the new section a `capacity` of 0 and some `extra` places, and add timetables that name it to the
lists of the students who would want it. Such a *trial section* is closed except as a twin, and changes no
student's and no group's chances. Once it's added, it's no longer a trial. A section whose `capacity` is
0, and whose `extra` is blank or 0, is *cancelled*, and never opens.

In `report` and `students`, a student's *first choice* is the first timetable on their list that names
no trial section. They never get it if there is none, if it clashes, or if it has a cancelled section.
The ranks in `lottery` and in warnings count every timetable as it was written.

### A few more places in every section
On every command, `--raise N` gives each section N more places for that run, where N is from 0 to 999:

    tmp/odds report example --raise 2

```
160 students, 44 sections, 2,000 lotteries
Capacities raised by: 2
Students who miss a required course, on average: 20.28
...
```

All the figures are then for the raised term, on the same lotteries, and twins and plans are priced on
top of it. A section gets its N places once, even past the 32,767 that its file may give it, and its twins
keep their size. With its twins and any raise, a section may have at most 65,534 places.

A section with a `capacity` of 0 stays closed. If it's a trial section, it gets its N places along with
its first twin. "Places" shows all that a twin opens, so with `extra` 1 and `--raise 5`, a trial's first
twin reads `+6`, alone or in a pair, and later ones `+1`.

## More about the files
| File | Column | Holds |
|-|-|-|
| groups.csv | `group` | A priority group. The first row chooses first. |
| sections.csv | `section`, `course` | Names with no spaces, such as `BIO101-1` and `BIO101` |
| | `capacity` | Its places, from 0 to 32,767 |
| | `meets` | 24-hour times such as `Mon Wed 09:00-09:50; Thu 14:00-17:00`, or blank for none |
| | `extra` (optional) | The places that each twin would have. Blank means the `capacity` in the file, and 0 rules a twin out. |
| | `partners` (optional) | Other sections, such as `BIO101-1 BIO101-2`. `plan` tries each as a pair with this one. |
| students.csv | `student`, `group` | A name, and one of the groups |
| | `required` | Courses, such as `BIO101 CS101` |
| | `timetables` | Lists of sections, best first, such as `BIO101-1 CS101-2 \| BIO101-2 CS101-1 \| CS101-1` |

Column names may be in capitals or not. Other columns are ignored. Each one in groups.csv gets a warning
on standard error, since only the order of its rows sets priority. Unless sections.csv has both `extra`
and `partners`, each one there gets a warning too, in case it was meant for whichever is absent.

Spaces and tabs are trimmed from the ends of each cell. After that, a section's or course's name that has
a space, control or formatting character (Unicode's categories Z, Cc and Cf) is a mistake in the file.
The message gives the first one's code, such as `U+00A0` for a no-break space. Accents and other scripts
are fine. **Names are otherwise compared exactly,** so `Art` and `ART` are two courses, and so are two
names that only look alike.

Only `|` separates timetables, so a line break between two sections of one timetable is a mistake in the
file. A break is fine beside a `|`, at either end of the cell, and in `required`.

A time whose hour is a single digit from 1 to 7 is a mistake in the file, since it may mean the
afternoon. For `1:00`, write `01:00` or `13:00`. `8:00`, `9:15` and `0:30` are read as they stand, so an
evening class written `8:00-9:15` is still read as a morning one.

## What is proved, and what is only tested
A proof covers every term and every lottery, and a test covers the cases that it tries. In short, who gets
which classes in each lottery is proved. Reading your files, and adding the lotteries up into the figures
that you see, are only tested.

### Proved
In every lottery that `report`, `plan` and `students` run:
- No section is overfilled, and nobody gets two classes at once.
- Every student has exactly one turn, and none comes before a student of a higher group.
- Each student gets their best timetable that is still open, or nothing if none is. Their timetables are
  kept in order and unchanged, and only those that clash are dropped.
- The turn that's noted as filling a section is the one that took its last place.
- The program runs many lotteries at once, but each has the same order and the same classes as a *plain
  run*, which serves the same students one at a time.

For twins and plans:
- In each lottery, the students rescued and displaced by a twin, or by a pair, are counted just as if
  the whole week were run again with it. A twin that's skipped, because its section never filled, would
  have rescued and displaced nobody.
- Opening twins, in any order, adds their places to each section and changes nothing else about it.
- `--add` never opens a twin with no places, or takes a section past 65,534.
- A plan never has more twins than its count, and each step rescues more students than it displaces.
- The choices for a plan's step include every allowed twin and named pair, and no twin that has no
  places or would pass the limit. The one that's picked has the greatest net gain per twin, and one is
  picked whenever any gains. Adding up those gains, and going from step to step, are only tested.

For raises, and for trial and cancelled sections:
- A raise of N gives each open section exactly N more places, however many twins it has, and the twins
  keep their size. A trial section gets them with its first twin. A raise of 0 changes nothing.
- A raise doesn't change the students or groups, from which each lottery's order is drawn.
- A raise opens no closed section, and neither a raise nor a twin gives a cancelled section a place.
- Listing timetables that name a section with no places, such as a trial section, changes nobody's
  classes in a week that's run in the same order.
- The timetable that's found as a student's first choice is their first that names no trial section.
  None is found only if that one clashes, or there is no such timetable.

One rule about the files is proved: a time is never read as earlier than 8:00 unless it's written with a
leading zero.

The proofs start from the sections, students and arguments as they were read. They are about runs that
finish, so they don't rule out a crash or a hang. Indexes and overflow are checked at run time wherever
they aren't proved, and a failed check stops the program. The claims of Stet's own libraries are assumed.

### Only tested
- Each row of the files becomes the right section or student, once and in order. A term with a mistake,
  such as a time written `1:00` or a line break inside a timetable, is refused. Every Unicode character is
  tried in a section's and a course's name.
- Ignored columns get their warnings, and never change standard output or the exit code.
- Every command applies the raise and each valid `--add` exactly once, and refuses a wrong `--raise`.
- Orders within a group are equally likely.
- The lotteries are added up correctly, and the totals are the same on any number of cores.
- The chances, missed courses, margins, rankings and "Places" that are printed are the right ones. A
  separate Python script works out every table again, on small random terms.
- `lottery` prints the right names, ranks and sections for what each student got.
- Each student's first choice is kept and counted, so trial sections change nobody's chances. Generated
  terms are run with and without them, and with twins in place of higher capacities, both with a raise and
  without.
- A plan judges each pair by its own figures, settles ties as above, opens each step before it chooses the
  next, and goes on until its count is used or nothing gains. Its "Still miss" and "After" are what
  `report` gives. The Python script makes whole plans again.
- Partners change nothing but a plan.
- Runs finish. This is tried on generated terms, on extreme and lopsided ones, and on one of 30,000
  students, which another Python script also replays from its files.

### Checking your own term
`verify` checks the built program on your own term. It reads the files a second time, in a simpler way,
and compares every student and timetable in the two readings. Plain runs on the second reading then check
each lottery's order, its assignments and when its sections fill. In two lotteries out of each 16 they
also check up to two twins: the one with the greatest gain, and each section's in rotation. Both readings
parse a row, apply `--raise` and open the twins of `--add` with the same code. `verify` doesn't check
pairs, the totals, or which timetable counts as a first choice in them.

## How fast it is
These times are for four cores with AVX-512. With only AVX2 they are 10 to 20% longer.
`python3 test/make_term.py tmp/large 30000` makes the larger term.

| Command | Students | Sections | Lotteries | Time | Memory |
|-|-|-|-|-|-|
| `students` | 30,000 | 5,739 | 10,000 | 1.8 s | 21 MB |
| `report` | 30,000 | 5,739 | 2,000 | 3.3 s | 40 MB |
| `report` | 5,000 | 979 | 20,000 | 2.7 s | 11 MB |
| `plan` of 5, with 100 pairs | 5,000 | 979 | 2,000 | 1.8 s | 16 MB |
| `plan` of 5, with 600 pairs | 30,000 | 5,739 | 2,000 | 20 s | 62 MB |

Most of a report's time goes to the twins, about 1,800 in each lottery of the larger term. Runs are
slower if any timetable has more than five sections, and again if one has more than seven.

## For programmers
NOTES.md has the rules that must always hold, and the smaller ones that this page leaves out.

- src/main.stet is the command line, and src/report.stet and src/sheets.stet write what it prints.
- src/input.stet reads a term. Its parts in src/input/ handle the columns, say what a row means, and parse
  students.csv on all cores, for the packed table of src/options.stet.
- src/model.stet defines the right answer, and src/plain.stet works it out a student at a time.
- src/draws.stet and src/batch.stet draw and run 16 different lotteries at once, one in each SIMD
  lane. Each lane has its own remaining places, and each section has a bit mask of the lanes in which
  it is full.
- src/rescue.stet runs one lottery again in 512 one-bit lanes, all but one with a different twin.
  src/ledger.stet only counts a section's places lane by lane once it might be full in one of them.
  src/rescue/pairs.stet does the same with a pair in each lane.
- src/planner.stet prices every twin and pair that way, opens the best, and starts again.
- It's proved that the arithmetic that finds a row in `closed_lanes` never wraps, that the fields of a
  ledger's entry never carry into each other, and that one section's log never runs into another's.
- src/search.stet and src/proofs/ only hold proofs. `stet doc FILE --code` prints any other file
  without its own.
- Each module's tests are beside it. src/main.tests and src/commands/ run whole commands on a simulated
  machine, with a file for each subject. The scripts in test/ run the built program, through
  test/harness.py.

A change has to pass both of these:

    stet prove --thorough
    stet test --thorough --scripts
