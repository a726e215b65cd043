#!/usr/bin/env python3
"""Runs the built program on a large university, and checks its answers against the files alone."""
import csv
import os

from harness import add_flags, odds, write_term
from make_term import make_term

STUDENTS = 30_000


def read(name, key):
    with open(f"term/{name}.csv") as file:
        return {row[key]: row for row in csv.DictReader(file)}


def meetings(section):
    *days, hours = sections[section]["meets"].split()
    return [(day, *hours.split("-")) for day in days]


def check_lottery(number, added=(), raised_by=0):
    """Replays one lottery by the spec's rules, and returns who missed a required course."""
    output = odds("lottery", "term", number, *add_flags(added), f"--raise={raised_by}")
    turns = list(csv.DictReader(output.splitlines()))
    assert sorted(turn["student"] for turn in turns) == sorted(students)
    priorities = [groups.index(students[turn["student"]]["group"]) for turn in turns]
    assert priorities == sorted(priorities)

    left = {name: int(section["capacity"]) + raised_by for name, section in sections.items()}
    for name in added:
        left[name] += int(sections[name]["capacity"])
    missed = set()
    for turn in turns:
        student = students[turn["student"]]
        listed = [timetable.split() for timetable in student["timetables"].split("|")]
        best = next((each for each in listed if all(left[name] > 0 for name in each)), [])
        assert turn["sections"].split() == best, turn
        for name in best:
            left[name] -= 1

        week = sorted(meeting for name in best for meeting in meetings(name))
        assert all(a[0] != b[0] or a[2] <= b[1] for a, b in zip(week, week[1:])), turn
        missing = set(student["required"].split()) - {sections[name]["course"] for name in best}
        assert set(turn["missing"].split()) == missing, turn
        if missing:
            missed.add(turn["student"])
    return missed


def check_added_sections():
    before = check_lottery(1)
    report = odds("report", "term", "-n", "1", "--top", len(sections))
    rows = report.partition("Twin of")[2].splitlines()[1:]
    assert len(rows) > 600  # More than one pass's lanes.
    for row in rows[:3] + rows[3 :: len(rows) // 6]:
        section, _, rescued, displaced, *_ = row.split()
        after = check_lottery(1, added=[section])
        assert float(rescued) == len(before - after), row
        assert float(displaced) == len(after - before), row


def check_plan():
    before, added = check_lottery(1), []
    rows = odds("plan", "term", "3", "-n", "1").split("\n\n")[1].splitlines()[2:]
    assert len(rows) == 3
    for row in rows:
        section, _, rescued, displaced, _, _, still_miss = row.split()
        added.append(section)
        after = check_lottery(1, added)
        assert float(rescued) == len(before - after), row
        assert float(displaced) == len(after - before), row
        assert float(still_miss) == len(after), row
        before = after


def check_chances(count):
    """`students` counts what the lanes hand out, so it has to agree with the lotteries' own lists."""
    totals = {name: [0, 0, 0] for name in students}
    for number in range(1, count + 1):
        for turn in csv.DictReader(odds("lottery", "term", number).splitlines()):
            outcomes = [turn["rank"] == "1", turn["sections"] == "", turn["missing"] != ""]
            for column, happened in enumerate(outcomes):
                totals[turn["student"]][column] += happened

    _, *rows = csv.reader(odds("students", "term", "-n", count).splitlines())
    assert [row[0] for row in rows] == list(students)
    for name, _, *chances in rows:
        assert chances == [f"{times / count:.4f}" for times in totals[name]], name


def use_one_core():
    os.sched_setaffinity(0, [min(os.sched_getaffinity(0))])


write_term("term", *make_term(STUDENTS))
groups = list(read("groups", "group"))
sections = read("sections", "section")
students = read("students", "student")

check_lottery(2000)
check_lottery(2000, added=[next(iter(sections))], raised_by=2)
check_added_sections()
check_plan()
check_chances(17)  # A whole batch, and one with spare lanes.
assert odds("verify", "term", "-n", "200") == "The lanes matched a plain run in 200 lotteries.\n"
assert len(odds("students", "term").splitlines()) == STUDENTS + 1
if hasattr(os, "sched_setaffinity"):
    report = ["report", "term", "-n", "100"]
    assert odds(*report) == odds(*report, preexec_fn=use_one_core)
