#!/usr/bin/env python3
"""Runs the built program on lopsided terms, where work that grows as a square would take minutes."""
import concurrent.futures

from harness import SECTION_COLUMNS, add_flags, odds, write_term

SECONDS = 30  # Each run takes a few at most.
COMMANDS = [
    ["report", "-n", "2"], ["plan", "3", "-n", "2"], ["students", "-n", "2"], ["lottery", "1"],
    ["verify", "-n", "2"],
]


def check(name, groups, sections, students, more_columns="", added=(), options=()):
    columns = f"{SECTION_COLUMNS},extra{more_columns}"
    write_term(name, groups, sections, students, columns, ends_in_newline=False)

    def run(command, *flags):
        odds(command, name, *flags, *add_flags(added), *options, may_warn=True, timeout=SECONDS)

    with concurrent.futures.ThreadPoolExecutor(2) as pool:
        for started in [pool.submit(run, *command) for command in COMMANDS]:
            started.result()


AT_ONCE = ["A,ART,1,Mon 09:00-10:00,", "B,BIO,1,Mon 09:00-10:00,"]
TRIAL = "T,ART,0,Mon 09:00-10:00,1"
MANY = range(500_000)
check("students", ["G"], AT_ONCE, (f"s{i},G,ART,A B|A" for i in MANY))
check("groups", (f"G{i}" for i in MANY), AT_ONCE, (f"s{i},G{i},ART,A" for i in MANY))
check("sections", ["G"], (f"S{i},C{i},1,," for i in MANY), [f"s,G,C0,S{MANY[-1]}"])
check("columns", ["G"], ["A,ART,1,," + "," * 100_000], ["s,G,ART,A"], ",note" * 100_000)
check("timetables", ["G"], AT_ONCE, (f"{s},G,ART," + "|".join("A" for _ in MANY) for s in "st"))
check("clashes", ["G"], AT_ONCE, ["s,G,ART," + "|".join("A B|A" for _ in MANY)])
check("trials", ["G"], [*AT_ONCE, TRIAL], ["s,G,ART," + "T B|T|" * len(MANY) + "A"])
check("twins", ["G"], [*AT_ONCE, TRIAL], (f"s{i},G,ART,T B|T|A" for i in MANY), added=["T"] * 65_533)
check("raised", ["G"], ["A,ART,32767,,31768", "T,ART,0,,32767"], (f"s{i},G,ART,T|A" for i in MANY),
      added=["A"], options=["--raise=999"])
check("pairs", ["G"], (f"S{i},ART,0,,1," + " ".join(f"S{j}" for j in range(i)) for i in range(1000)),
      (f"s{i},G,ART,S{i} S{i + 1}" for i in range(999)), ",partners")

# Each pass of 511 pairs resets every section, so this one does grow as a square.
LABS = [f"S{i}" for i in range(100_000)]
check("partners", ["G"], ["A,ART,0,,1," + " ".join(LABS), *(f"{lab},LAB,1,,," for lab in LABS)],
      [f"s,G,ART,A {LABS[-1]}"], ",partners")
