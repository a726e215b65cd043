#!/usr/bin/env python3
"""Runs the built program on lopsided terms, where work that grows as a square would take minutes."""
import os
import pathlib
import subprocess

SECONDS = 30  # Each run takes a few at most.


def check(name, commands, groups, sections, students):
    folder = pathlib.Path(name)
    folder.mkdir()
    for file, rows in [
        ("groups", ["group", *groups]),
        ("sections", ["section,course,capacity,meets", *sections]),
        ("students", ["student,group,required,timetables", *students]),
    ]:
        (folder / f"{file}.csv").write_text("\n".join(rows))
    for command, *flags in commands:
        arguments = [os.environ["PROGRAM"], command, name, *flags]
        subprocess.run(arguments, check=True, capture_output=True, timeout=SECONDS)


AT_ONCE = ["A,ART,1,Mon 09:00-10:00", "B,BIO,1,Mon 09:00-10:00"]
check("clashes", [["lottery", "1"]], ["G"], AT_ONCE, ["s,G,ART," + "|".join(["A B", "A"] * 500_000)])
