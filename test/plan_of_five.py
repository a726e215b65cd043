#!/usr/bin/env python3
"""Plans five twins for 5,000 students with 100 pairs in a minute, and checks the plan by `report`."""
import os
import pathlib
import subprocess
import sys


def odds(*arguments):
    """Returns the lines of each part of the output."""
    command = [os.environ["PROGRAM"], *arguments]
    done = subprocess.run(command, check=True, capture_output=True, encoding="utf-8", timeout=60)
    return [part.splitlines() for part in done.stdout.split("\n\n")]


def last_column(table):
    return [row.split()[-1] for row in table[2:]]


maker = pathlib.Path(__file__).with_name("make_term.py")
subprocess.run([sys.executable, maker, "term", "5000"], check=True)

# Two more places in each section cut those who miss a required course from 326.46.
assert odds("report", "term", "--raise", "2")[0][2].endswith("on average: 180.62")

# The sections that fill first are paired off.
full = [row.split()[0] for row in odds("report", "term", "--top", "200")[4][2:]]
partners = dict(zip(full[::2], full[1::2]))
assert len(partners) == 100
file = pathlib.Path("term/sections.csv")
header, *rows = file.read_text().splitlines()
names = [row.partition(",")[0] for row in rows]
rows = [f"{row},{partners.get(name, '')}" for name, row in zip(names, rows)]
file.write_text("\n".join([f"{header},partners", *rows]))

_, steps, groups = odds("plan", "term", "5")
added = [word for row in steps[2:] for word in row.split() if word in names]
assert len(added) == 5, steps

summary, chances, *_ = odds("report", "term", *(f"--add={name}" for name in reversed(added)))
assert summary[2].endswith(f"on average: {last_column(steps)[-1]}"), summary
assert last_column(chances) == last_column(groups), chances
