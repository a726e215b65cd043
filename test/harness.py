"""What the scripts share: running the built program, and writing a term's files."""
import os
import pathlib
import subprocess

SECTION_COLUMNS = "section,course,capacity,meets"


def command_line(*arguments):
    return [os.environ["PROGRAM"], *map(str, arguments)]


def odds(*arguments, may_warn=False, **settings):
    """Returns the output of a run that has to succeed. `settings` are for `subprocess.run`."""
    done = subprocess.run(command_line(*arguments), capture_output=True, encoding="utf-8", **settings)
    assert done.returncode == 0, (done.returncode, done.stderr[-1000:])
    assert may_warn or done.stderr == "", done.stderr
    return done.stdout


def add_flags(sections):
    return [f"--add={name}" for name in sections]


def write_term(folder, groups, sections, students, section_columns=SECTION_COLUMNS,
               newline="\n", ends_in_newline=True):
    """Writes the three files, each from its rows, which are lines of CSV."""
    folder = pathlib.Path(folder)
    folder.mkdir(exist_ok=True)
    for name, header, rows in [
        ("groups.csv", "group", groups),
        ("sections.csv", section_columns, sections),
        ("students.csv", "student,group,required,timetables", students),
    ]:
        text = newline.join([header, *rows]) + (newline if ends_in_newline else "")
        (folder / name).write_bytes(text.encode())
