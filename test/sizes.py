#!/usr/bin/env python3
"""Runs the built program on lopsided terms, where work that grows as a square would take minutes."""
import os
import pathlib
import subprocess

SECONDS = 30  # Each run takes a few at most.
COMMANDS = [["report", "-n", "2"], ["students", "-n", "2"], ["lottery", "1"], ["verify", "-n", "2"]]


def check(name, groups, sections, students):
    folder = pathlib.Path(name)
    folder.mkdir()
    for file, rows in [
        ("groups", ["group", *groups]),
        ("sections", ["section,course,capacity,meets,extra", *sections]),
        ("students", ["student,group,required,timetables", *students]),
    ]:
        (folder / f"{file}.csv").write_text("\n".join(rows))
    for command, *flags in COMMANDS:
        arguments = [os.environ["PROGRAM"], command, name, *flags]
        subprocess.run(arguments, check=True, capture_output=True, timeout=SECONDS)


AT_ONCE = ["A,ART,1,Mon 09:00-10:00,", "B,BIO,1,Mon 09:00-10:00,"]
TRIAL = "T,ART,0,Mon 09:00-10:00,1"
MANY = range(500_000)
check("students", ["G"], AT_ONCE, (f"s{i},G,ART,A B|A" for i in MANY))
check("groups", (f"G{i}" for i in MANY), AT_ONCE, (f"s{i},G{i},ART,A" for i in MANY))
check("sections", ["G"], (f"S{i},C{i},1,," for i in MANY), [f"s,G,C0,S{MANY[-1]}"])
check("timetables", ["G"], AT_ONCE, (f"{s},G,ART," + "|".join("A" for _ in MANY) for s in "st"))
check("clashes", ["G"], AT_ONCE, ["s,G,ART," + "|".join("A B|A" for _ in MANY)])
check("trials", ["G"], [*AT_ONCE, TRIAL], ["s,G,ART," + "T B|T|" * len(MANY) + "A"])
