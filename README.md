# Enrollment Lottery Odds

`odds` runs enrollment week under thousands of lottery orders. It estimates who will miss required
courses, which sections fill first, and which added sections would rescue the most students.

    stet build -o tmp/odds
    tmp/odds report example --top 3

```
160 students, 44 sections, 2,000 lotteries
Students who miss a required course, on average: 28.38
Each chance is good to about 2.2 points, 19 times in 20.

Each group's chances:
Group        Students  First choice  No timetable  Miss required
Seniors            39         75.4%          5.3%          21.3%
Juniors            37         54.8%          3.0%           8.6%
Sophomores         48         85.1%          1.6%           4.4%
First years        36         44.4%         17.9%          41.1%

Students most at risk:
Student  Group        Miss required
s020     First years           100%
s066     First years           100%
s069     Seniors               100%

Required courses missed most:
Course  Students left out
BIO101               9.87
CS101                8.32
BIO102               6.91

Sections that fill first:
Section   Places  Fills  Around turn
BIO401-1      13   100%           26
CS402-2       10   100%           31
CS401-1       11   100%           34

Added sections that would rescue the most students:
Twin of   Places  Rescued  Displaced  Net gain  Margin
BIO102-1     +13     8.70       0.39      8.32   ±0.05
BIO401-1     +13     6.19       0.85      5.34   ±0.04
CS302-2      +11     3.07       0.44      2.63   ±0.06
```

An added section is a *twin* of a listed one, with the same course and times. Every lottery is run
again with each twin that could change it. *Rescued* students then get all their required courses.
*Displaced* ones lose one, because the students before them now take other places. Both are averages
per lottery. Each row is for that twin alone, so gains don't add up. *Margin* is the net gain's 95%
margin of error. It's "unknown" with fewer than 100 lotteries, and can be too narrow if the gain
differs in only a handful of them.

    tmp/odds students example                  # every student's chances, as CSV
    tmp/odds lottery example 7                 # who got what in lottery 7, as CSV
    tmp/odds lottery example 7 --add BIO102-1  # the same lottery, with a twin added
    tmp/odds verify example -n 5000 --seed 2   # check 5,000 other lotteries against plain runs

The exit code is 1 for a mistake in a file, 2 for a wrong argument or a file that can't be read, 3 if
output was lost, and 4 if `verify` finds a difference.

## A few more places in every section
On every command, `--raise N` gives each section N more places for that run, where N is from 0 to 999:

    tmp/odds report example --raise 2

```
160 students, 44 sections, 2,000 lotteries
Capacities raised by: 2
Students who miss a required course, on average: 20.28
...
```

All the figures are then for the raised term, on the same lotteries, and twins and plans are priced on
top of it. A section gets its N places once, even past 32,767, and its twins keep their size.

A section with a `capacity` of 0 stays closed. If it's a trial section (see below), it gets its N places
along with its first twin. "Places" shows all that a twin opens, so with `extra` 1 and `--raise 5`, a
trial's first twin reads `+6`, alone or in a pair, and later ones `+1`.

## Adding several sections
On every command, each `--add SECTION` opens one twin, so naming a section twice opens two. That's the
same as raising its capacity by its `extra` places each time. With its twins and any raise, a
section may have at most 65,534 places. `report` then prices one further twin.

`plan` chooses the twins for you, up to a count that leaves out those from `--add`:

    tmp/odds plan example 3

```
160 students, 44 sections, 2,000 lotteries
Students who miss a required course, on average: 28.38
Each chance is good to about 2.2 points, 19 times in 20.

Sections to add:
Twin of   Places  Rescued  Displaced  Net gain  Margin  Still miss
BIO102-1     +13     8.70       0.39      8.32   ±0.05       20.06
BIO401-1     +13     6.44       1.65      4.80   ±0.05       15.26
CS302-2      +11     3.09       0.97      2.12   ±0.06       13.14

Each group's chance of missing a required course:
Group        Students  Before  After
Seniors            39   21.3%   5.9%
Juniors            37    8.6%   1.8%
Sophomores         48    4.4%   4.5%
First years        36   41.1%  22.3%
```

Each step adds one twin, or one of each section in a *pair*, which counts as two. Name pairs in the
column `partners`: if a lecture and its lab are both full, neither's twin helps alone. The step with the
greatest net gain per twin wins, on the same lotteries and with all the earlier steps open. On a tie, a
single twin beats a pair, and then the file's order decides. Each row compares with just before its
step, and the plan ends early if no step gains.

**A plan may not be the best one.** Choosing step by step can miss the best set, and only the pairs
that are named are tried.

## A term's files
A term is a folder of three CSV files, like example/. Each begins with its column names, in
capitals or not. Other columns are ignored. Each one in groups.csv gets a warning on standard error,
since only the order of its rows sets priority. Unless sections.csv has both `extra` and `partners`,
each one there gets a warning too, in case it was meant for whichever is absent.

| File | Column | Holds |
|-|-|-|
| groups.csv | `group` | A priority group. The first row chooses first. |
| sections.csv | `section`, `course` | Names with no spaces, such as `BIO101-1` and `BIO101` |
| | `capacity` | Its places, from 0 to 32,767 |
| | `meets` | 24-hour times such as `Mon Wed 09:00-09:50; Thu 14:00-17:00`, or blank for none |
| | `extra` (optional) | The places that each twin would have. Blank means the `capacity` in the file, and 0 rules a twin out. |
| | `partners` (optional) | Other sections, such as `BIO101-1 BIO101-2`. `plan` tries each as a pair with this one. |
| students.csv | `student`, `group` | A name, and one of the groups |
| | `required` | Courses, such as `BIO101 CS101` |
| | `timetables` | Lists of sections, best first, such as `BIO101-1 CS101-2 \| BIO101-2 CS101-1 \| CS101-1` |

Spaces and tabs are trimmed from the ends of each cell. After that, a section's or course's name that has
a space, control or formatting character (Unicode's categories Z, Cc and Cf) is a mistake in the file.
The message gives the first one's code, such as `U+00A0` for a no-break space. Accents and other scripts
are fine. **Names are otherwise compared exactly,** so `Art` and `ART` are two courses, and so are two
names that only look alike.

Only `|` separates timetables, so a line break between two sections of one timetable is a mistake in the
file. A break is fine beside a `|`, at either end of the cell, and in `required`.

A time whose hour is a single digit from 1 to 7 is a mistake in the file, since it may mean the
afternoon. For `1:00`, write `01:00` or `13:00`. `8:00`, `9:15` and `0:30` are read as they stand, so an
evening class written `8:00-9:15` is still read as a morning one.

To try a section at a new time, give it a `capacity` of 0 and some `extra` places, and add timetables
that name it to the lists of the students who would want it. Such a *trial section* is closed except as
a twin, and changes no student's and no group's chances. Once it's added, it's no longer a trial.

In `report` and `students`, a student's *first choice* is the first timetable on their list that names
no trial section. They never get it if there is none, if it clashes, or if it has a cancelled section
(`capacity` 0, and `extra` blank or 0). The ranks in `lottery` and in warnings count every timetable
as it was written.

## How it works, and how fast
- src/model.stet defines the right answer, and src/plain.stet works it out a student at a time.
- src/draws.stet and src/batch.stet draw and run 16 different lotteries at once, one in each SIMD
  lane. Each lane has its own remaining places, and each section has a bit mask of the lanes in which
  it is full.
- src/rescue.stet runs one lottery again in 512 one-bit lanes, all but one with a different twin.
  src/ledger.stet only counts a section's places lane by lane once it might be full in one of them.
  src/rescue/pairs.stet does the same with a pair in each lane.
- src/planner.stet prices every twin and pair that way, opens the best, and starts again.
- src/input.stet parses students.csv on all cores, into the packed table of src/options.stet.
- It's proved that the arithmetic that finds a row in `closed_lanes` never wraps, that the fields of a
  ledger's entry never carry into each other, and that one section's log never runs into another's.
- src/search.stet and src/proofs/ only hold proofs. `stet doc FILE --code` prints any other file
  without its own.

These times are for four cores with AVX-512. With only AVX2 they are 10 to 20% longer.
`python3 test/make_term.py tmp/large 30000` makes the larger term.

| Command | Students | Sections | Lotteries | Time | Memory |
|-|-|-|-|-|-|
| `students` | 30,000 | 5,739 | 10,000 | 1.8 s | 21 MB |
| `report` | 30,000 | 5,739 | 2,000 | 3.3 s | 40 MB |
| `report` | 5,000 | 979 | 20,000 | 2.7 s | 11 MB |
| `plan` of 5, with 100 pairs | 5,000 | 979 | 2,000 | 1.8 s | 16 MB |
| `plan` of 5, with 600 pairs | 30,000 | 5,739 | 2,000 | 20 s | 62 MB |

Most of a report's time goes to the twins, about 1,800 in each lottery of the larger term. Runs are
slower if any timetable has more than five sections, and again if one has more than seven.

## What is proved, and what is tested
**Proved** of the lanes that `report`, `plan` and `students` run, for every term and every lottery:
- Every student has exactly one turn, and none comes before a student of a higher group.
- Each student's timetables are kept in order and unchanged, and only those that clash are dropped. So
  nobody gets two classes at once.
- No section is overfilled, and each student gets their best timetable that is still open, or nothing
  if none is. The turn that's noted as filling a section is the one that took its last place.
- A plain run, a student at a time, keeps these rules too. Given the same students, it draws the same
  order as a lane, and assigns the same timetables.
- In each lottery, the students rescued and displaced by a twin, or by a pair, are counted just as if
  the whole week were run again with it. A twin that's skipped, because its section never filled, would
  have rescued and displaced nobody.
- Listing timetables that name a section with no places, such as a trial section, changes nobody's
  classes in a week that's run in the same order.

It's also proved that:
- Opening twins, in any order, adds their places to each section and changes nothing else about it. A
  trial section also gets any raise with its first twin.
- `--add` never opens a twin with no places, or takes a section past 65,534.
- A raise of N gives each open section exactly N more places, however many twins it has, and the twins
  keep their size. A raise opens no closed section, and a raise of 0 changes nothing.
- Neither a raise nor a twin gives a cancelled section a place.
- A raise doesn't change the students or groups, from which each lottery's order is drawn.
- A plan never has more twins than its count, and each step rescues more students than it displaces.
- The choices for a plan's step include every allowed twin and named pair, and no twin that has no
  places or would pass the limit. The one that's picked has the greatest net gain per twin, and one is
  picked whenever any gains. Adding up those gains, and going from step to step, are only tested.
- A time is never read as earlier than 8:00 unless it's written with a leading zero.
- The timetable that's found as a student's first choice is their first that names no trial section.
  None is found only if that one clashes, or there is no such timetable.

**Where the proofs stop.** They start from the sections, students and arguments as they were read. Those
of the lanes end at who gets what, when sections fill and what each twin changes, before the lotteries
are added up into the figures that you see. The proofs are about runs that finish, so they don't rule
out a crash or a hang. Indexes and overflow are checked at run time wherever they aren't proved, and a
failed check stops the program. The claims of Stet's own libraries are assumed.

**Only tested:**
- Reading the files: that each row becomes the right section or student, once and in order, and that
  a term with a mistake, such as a time written `1:00` or a line break inside a timetable, is refused.
  Every Unicode character is tried in a section's and a course's name.
- That ignored columns get their warnings, and never change standard output or the exit code.
- Reading the arguments: that every command applies the raise and each valid `--add` exactly once, and
  refuses a wrong `--raise`.
- That partners change nothing but a plan.
- Making a whole plan: that each pair is judged by its own figures, ties are settled as above, each step
  is opened before the next is chosen, and the plan goes on until its count is used or nothing gains.
  Also that its "Still miss" and "After" are what `report` gives. A separate Python script makes whole
  plans again.
- Sharing the lotteries out and adding them up, and that the totals are the same on any number of cores.
- Turning the totals into chances, missed courses, margins and rankings, and printing them, with the
  "Places" that each twin opens. A separate Python script works out every table again, on small random
  terms.
- Keeping each student's first choice and counting how often they get it, and so that trial sections
  change nobody's chances. Generated terms are run with and without them, and with twins in place of
  higher capacities, both with a raise and without.
- The names, ranks and sections that `lottery` prints for the choices that the lanes made.
- That orders within a group are equally likely.
- That runs finish. This is tried on generated terms, on extreme and lopsided ones, and on one of
  30,000 students, which a separate Python script also replays from its files.

**`verify` checks the built program on your own term.** It reads the files a second time, in order and
without packing, and compares every student and timetable with the packed table. Plain runs on that
reading then check each lottery's order, assignments and fills. In two lotteries out of each 16 they
also check up to two twins: the one with the greatest gain, and each section's in rotation. Both readings
parse a row, apply `--raise` and open the twins of `--add` with the same code. `verify` doesn't check
pairs, the totals, or which timetable counts as a first choice in them.
