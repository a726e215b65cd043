#!/usr/bin/env python3
"""Plans five twins for 5,000 students with 100 pairs in a minute, and checks the plan by `report`."""
from harness import SECTION_COLUMNS, add_flags, odds, write_term
from make_term import make_term


def parts(*arguments):
    """Returns the lines of each part of a command's output."""
    return [part.splitlines() for part in odds(*arguments, timeout=60).split("\n\n")]


def last_column(table):
    return [row.split()[-1] for row in table[2:]]


groups, sections, students = make_term(5000)
write_term("term", groups, sections, students)

# The sections that fill first are paired off.
full = [row.split()[0] for row in parts("report", "term", "--top", "200")[4][2:]]
partners = dict(zip(full[::2], full[1::2]))
assert len(partners) == 100
names = [row.partition(",")[0] for row in sections]
paired = [f"{row},{partners.get(name, '')}" for name, row in zip(names, sections)]
write_term("term", groups, paired, students, SECTION_COLUMNS + ",partners")

_, steps, before_and_after = parts("plan", "term", "5")
added = [word for row in steps[2:] for word in row.split() if word in names]
assert len(added) == 5, steps

summary, chances, *_ = parts("report", "term", *add_flags(reversed(added)))
assert summary[2].endswith(f"on average: {last_column(steps)[-1]}"), summary
assert last_column(chances) == last_column(before_and_after), chances
