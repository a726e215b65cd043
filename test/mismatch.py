#!/usr/bin/env python3
"""Makes `verify` find a difference, by changing a file between its two readings."""
import os
import pathlib
import subprocess

term = pathlib.Path("term")
term.mkdir()
(term / "groups.csv").write_text("group\nAll\n")
(term / "students.csv").write_text("student,group,required,timetables\nAnn,All,,A\n")
(term / "later.csv").write_text("section,course,capacity,meets\nA,ART,2,\n")
os.mkfifo(term / "sections.csv")

command = [os.environ["PROGRAM"], "verify", "term"]
with subprocess.Popen(command, stdout=subprocess.PIPE, stderr=subprocess.PIPE, text=True) as odds:
    # Opening the pipe waits until the first reading has begun.
    with open(term / "sections.csv", "w") as pipe:
        (term / "later.csv").replace(term / "sections.csv")
        pipe.write("section,course,capacity,meets\nA,ART,1,\n")
    output = odds.communicate(timeout=60)

assert output == ("", "odds: the packed term differs from the files\n"), output
assert odds.returncode == 4
