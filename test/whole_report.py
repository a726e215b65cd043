#!/usr/bin/env python3
"""Checks every figure of `report`, `students` and `plan` on small random terms, by README.md and
NOTES.md.

It takes only each lottery's order from the program, with no twins and no raise, so it shares no parser
or total with it.
"""
import collections
import csv
import functools
import itertools
import math
import multiprocessing
import os
import random
import statistics

import harness

GROUPS = ["High", "Middle", "Low"]
DAYS = ["Mon", "Tue", "Wed", "Thu", "Fri", "Sat", "Sun"]
Section = collections.namedtuple("Section", "course capacity extra days start end raised_by", defaults=[0])
Student = collections.namedtuple("Student", "group required timetables")
Week = collections.namedtuple("Week", "ranks missing filled_at")
Step = collections.namedtuple("Step", "twins opens_raised_trial")

# Many of the random timetables clash.
odds = functools.partial(harness.odds, may_warn=True)


def make_term(rng):
    sections, students = {}, {}
    for number in range(rng.randint(3, 12)):
        start = 30 * rng.randrange(22, 28)
        end = start + rng.choice([30, 31, 60])
        places = rng.randrange(6), rng.randrange(4)
        sections[f"S{number}"] = Section(f"C{number % 3}", *places, rng.sample(DAYS, 2), start, end)
    for number in range(rng.randint(1, 30)):
        timetables = [rng.sample(list(sections), rng.randint(1, 3)) for _ in range(rng.randrange(6))]
        required = rng.sample(["C0", "C1", "C2"], rng.randrange(3))
        students[f"p{number}"] = Student(rng.choice(GROUPS), required, timetables)
    partners = {name: rng.choices([s for s in sections if s != name], k=rng.randrange(4)) for name in sections}

    clock = lambda minute: f"{minute // 60}:{minute % 60:02}"
    section_rows = [
        f"{name},{s.course},{s.capacity},{'' if s.extra == s.capacity else s.extra},"
        f"{' '.join(s.days)} {clock(s.start)}-{clock(s.end)},{' '.join(partners[name])}"
        for name, s in sections.items()
    ]
    student_rows = [
        f"{name},{s.group},{' '.join(s.required)},{' | '.join(map(' '.join, s.timetables))}"
        for name, s in students.items()
    ]
    columns = "section,course,capacity,extra,meets,partners"
    harness.write_term(".", GROUPS, section_rows, student_rows, columns, newline="\r\n")
    return sections, students, partners


def with_twins(sections, added):
    return {
        name: s._replace(capacity=s.capacity + s.extra * added.count(name)) for name, s in sections.items()
    }


def places(section, twins=0):
    """A raise comes on top of the twins, in each section that's open by then."""
    count = section.capacity + section.extra * twins
    return count + section.raised_by if count else 0


def run_week(sections, students, order, twin=None):
    left = {name: places(s, twins=name == twin) for name, s in sections.items()}

    def is_open(timetable):
        pairs = itertools.combinations((sections[name] for name in timetable), 2)
        return all(left[name] > 0 for name in timetable) and not any(
            set(a.days) & set(b.days) and a.start < b.end and b.start < a.end for a, b in pairs
        )

    week = Week({}, {}, {})
    for turn, name in enumerate(order, 1):
        listed = enumerate(students[name].timetables, 1)
        week.ranks[name], given = next((each for each in listed if is_open(each[1])), (None, []))
        week.missing[name] = set(students[name].required) - {sections[s].course for s in given}
        for section in given:
            left[section] -= 1
            if left[section] == 0:
                week.filled_at[section] = turn
    return week


def first_choice(sections, student):
    """The rank of the first timetable that names no trial section, or 0 if there is none."""
    trials = {name for name, s in sections.items() if s.capacity == 0 and s.extra > 0}
    return next((rank for rank, each in enumerate(student.timetables, 1) if trials.isdisjoint(each)), 0)


def percent(part, whole):
    if part in (0, whole):
        return f"{100 * part // whole}%"
    share = 100 * part / whole
    return "<0.1%" if share < 0.1 else ">99.9%" if share > 99.9 else f"{share:.1f}%"


def ranked(scores, top):
    return sorted((name for name in scores if scores[name] > 0), key=lambda name: -scores[name])[:top]


def twin_row(names, sections, weeks, twinned):
    count = len(weeks)
    missed = lambda week: {student for student, courses in week.missing.items() if courses}
    rescued = [len(missed(before) - missed(after)) for before, after in zip(weeks, twinned)]
    displaced = [len(missed(after) - missed(before)) for before, after in zip(weeks, twinned)]
    gains = [won - lost for won, lost in zip(rescued, displaced)]
    margin = f"±{1.96 * statistics.stdev(gains) / math.sqrt(count):.2f}" if count >= 100 else "unknown"
    averages = [f"{sum(each) / count:.2f}" for each in (rescued, displaced, gains)]
    opened = [places(sections[name], twins=1) - places(sections[name]) for name in names]
    return sum(gains), [*names, *(f"+{more}" for more in opened), *averages, margin]


def check_report(flags, sections, students, orders, top):
    count = len(orders)
    weeks = [run_week(sections, students, order) for order in orders]

    totals = {
        name: [
            sum(week.ranks[name] == first_choice(sections, students[name]) for week in weeks),
            sum(week.ranks[name] is None for week in weeks),
            sum(bool(week.missing[name]) for week in weeks),
        ]
        for name in students
    }
    _, *rows = csv.reader(odds("students", ".", *flags).splitlines())
    assert rows == [
        [name, students[name].group, *(f"{times / count:.4f}" for times in totals[name])]
        for name in students
    ], flags

    members = {group: [totals[n] for n in students if students[n].group == group] for group in GROUPS}
    at_risk = {name: theirs[2] for name, theirs in totals.items()}
    left_out = {
        course: sum(course in missing for week in weeks for missing in week.missing.values())
        for course in ["C0", "C1", "C2"]
    }
    fills = {name: [w.filled_at[name] for w in weeks if name in w.filled_at] for name in sections}
    turns_full = {name: sum(len(students) + 1 - turn for turn in fills[name]) for name in sections}
    twins = {
        name: twin_row([name], sections, weeks, [run_week(sections, students, o, name) for o in orders])
        for name in sections
    }

    summary, *tables = odds("report", ".", *flags, "--top", top).split("\n\n")
    assert f"on average: {sum(at_risk.values()) / count:.2f}\n" in summary, flags
    assert [[row.split() for row in table.splitlines()[2:]] for table in tables] == [
        [
            [group, str(len(theirs)), *(percent(sum(c), count * len(theirs)) for c in zip(*theirs))]
            for group, theirs in members.items() if theirs
        ],
        [[name, students[name].group, percent(at_risk[name], count)] for name in ranked(at_risk, top)],
        [[course, f"{left_out[course] / count:.2f}"] for course in ranked(left_out, top)],
        [
            [name, str(places(sections[name])), percent(len(fills[name]), count),
             str(math.floor(statistics.mean(fills[name]) + 0.5))]
            for name in ranked(turns_full, top)
        ],
        [twins[name][1] for name in ranked({name: twins[name][0] for name in twins}, top)],
    ], flags


def check_plan(flags, sections, students, orders, partners, most):
    """Returns the steps that it checked."""
    pairs = [(a, b) for a, b in itertools.combinations(sections, 2) if a in partners[b] or b in partners[a]]
    run = lambda sections: [run_week(sections, students, order) for order in orders]
    missed = lambda weeks, names=students: sum(bool(week.missing[n]) for week in weeks for n in names)

    before = weeks = run(sections)
    rows, steps, left = [], [], most
    while True:
        outcomes = {
            step: run(with_twins(sections, step))
            for step in [(name,) for name in sections] + pairs
            if len(step) <= left and all(sections[name].extra for name in step)
        }
        best = ranked({step: (missed(weeks) - missed(after)) / len(step) for step, after in outcomes.items()}, 1)
        if not best:
            break
        [step] = best
        _, row = twin_row(step, sections, weeks, outcomes[step])
        opens_raised_trial = any(sections[name].raised_by and not sections[name].capacity for name in step)
        steps.append(Step(len(step), opens_raised_trial))
        sections, weeks, left = with_twins(sections, step), outcomes[step], left - len(step)
        rows.append([*row, f"{missed(weeks) / len(orders):.2f}"])

    members = {group: [n for n in students if students[n].group == group] for group in GROUPS}
    summary, *tables = odds("plan", ".", most, *flags).split("\n\n")
    assert odds("report", ".", *flags).startswith(summary + "\n\n"), flags
    assert [[row.split() for row in table.splitlines()[2:]] for table in tables] == [
        rows,
        [
            [group, str(len(names)),
             *(percent(missed(each, names), len(orders) * len(names)) for each in (before, weeks))]
            for group, names in members.items() if names
        ],
    ], flags
    return steps


def check(seed, count, top):
    """Returns the steps of all the plans that it checked."""
    rng = random.Random(seed)
    sections, students, partners = make_term(rng)
    lotteries = (odds("--seed", seed, "lottery", ".", number) for number in range(1, count + 1))
    orders = [[turn["student"] for turn in csv.DictReader(text.splitlines())] for text in lotteries]
    twins = [name for name in rng.choices(list(sections), k=4) if sections[name].extra]
    steps = []
    for raised_by, added in itertools.product([0, 1 + seed // 30], [[], twins]):
        flags = ["--seed", seed, "-n", count, *harness.add_flags(added)]
        flags += ["--raise", raised_by] if raised_by else []
        term = {name: s._replace(raised_by=raised_by) for name, s in with_twins(sections, added).items()}
        check_report(flags, term, students, orders, top)
        steps += check_plan(flags, term, students, orders, partners, rng.randint(1, 7))
    return steps


def check_seeds(seeds):
    """Runs in a process and a folder of its own."""
    os.mkdir(f"from_{seeds[0]}")
    os.chdir(f"from_{seeds[0]}")
    steps = []
    for seed in seeds:
        steps += check(seed, count=[1, 17, 101][seed % 3], top=[2, 99][seed % 2])
    return steps


def check_every_kind_came_up(steps):
    """Random terms could leave out a kind of step, and the checks would still pass."""
    for twins, kind in [(1, "a single twin"), (2, "a pair")]:
        taken = [step for step in steps if step.twins == twins]
        assert taken, f"no plan took {kind}"
        assert any(step.opens_raised_trial for step in taken), f"{kind} never opened a raised trial"


if __name__ == "__main__":
    with multiprocessing.Pool(2, maxtasksperchild=1) as pool:
        first_half, second_half = pool.map(check_seeds, [range(30), range(30, 60)])
    check_every_kind_came_up(first_half + second_half)
