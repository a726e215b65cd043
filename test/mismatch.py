#!/usr/bin/env python3
"""Makes `verify` find a difference, by changing a file between its two readings."""
import os
import pathlib
import subprocess

from harness import command_line, write_term

write_term("term", ["All"], ["A,ART,1,"], ["Ann,All,,A"])
write_term("later", ["All"], ["A,ART,2,"], ["Ann,All,,A"])
sections = pathlib.Path("term/sections.csv")
first_version = sections.read_text()
sections.unlink()
os.mkfifo(sections)

command = command_line("verify", "term")
with subprocess.Popen(command, stdout=subprocess.PIPE, stderr=subprocess.PIPE, text=True) as odds:
    # Opening the pipe waits until the first reading has begun.
    with open(sections, "w") as pipe:
        os.replace("later/sections.csv", sections)
        pipe.write(first_version)
    output = odds.communicate(timeout=60)

assert output == ("", "odds: the packed term differs from the files\n"), output
assert odds.returncode == 4
