"""Makes up a term: python3 make_term.py FOLDER STUDENTS"""
import collections
import random
import sys

from harness import write_term

GROUPS = ["Seniors", "Juniors", "Sophomores", "First years"]
SUBJECTS = ["BIO", "CS", "ECON", "HIST", "MATH", "CHEM", "PSY", "ART"]
HOURS = [f"Mon Wed Fri {hour:02}:00-{hour:02}:50" for hour in range(8, 18)] + [
    f"Tue Thu {hour:02}:00-{hour + 1:02}:15" for hour in range(8, 18)
]
SECTION_SIZE = 30


def make_students(rng, count):
    """Each student needs two courses of their major and one of another, and wants two more."""
    majors = [
        SUBJECTS[i % 8] + (f"{i // 8}." if i >= 8 else "") for i in range(max(2, count // 250))
    ]
    for number in range(1, count + 1):
        group = rng.randrange(len(GROUPS))
        level = len(GROUPS) - group
        major, minor = rng.sample(majors, 2)
        required = [f"{major}{level}01", f"{major}{level}02", f"{minor}{max(1, level - 1)}01"]
        electives = [f"{rng.choice(majors)}{code}" for code in rng.sample([150, 160, 170], 2)]
        yield f"s{number:03}", GROUPS[group], required, electives


def make_sections(rng, demand):
    """Most courses have places to spare, and some have too few."""
    for course, wanted in sorted(demand.items()):
        places = wanted * rng.uniform(0.9, 1.4)
        count = max(2, round(places / SECTION_SIZE))
        for number, hours in enumerate(rng.sample(HOURS, count), 1):
            yield f"{course}-{number}", course, round(places / count), hours


def make_timetables(rng, sections_of, required, electives, count):
    """The later choices give up electives, and the last two a required course. None clashes."""
    timetables = []
    for _ in range(20 * count):
        courses = required + electives[: 2 - 3 * len(timetables) // count]
        if len(timetables) >= count - 2:
            courses.remove(rng.choice(required))
        picked = [rng.choice(sections_of[course]) for course in courses]
        slots = sorted(HOURS.index(hours) for _, hours in picked)
        # A Tuesday class runs into the next hour.
        clashes = any(b - a <= ("Tue" in HOURS[a]) for a, b in zip(slots, slots[1:]))
        names = " ".join(name for name, _ in picked)
        if not clashes and names not in timetables:
            timetables.append(names)
        if len(timetables) == count:
            break
    return " | ".join(timetables)


def make_term(count):
    """Returns the rows of groups.csv, sections.csv and students.csv."""
    rng = random.Random(1)
    students = list(make_students(rng, count))
    demand = collections.Counter(
        course for _, _, required, electives in students for course in required + electives
    )
    sections = list(make_sections(rng, demand))
    sections_of = collections.defaultdict(list)
    for name, course, _, hours in sections:
        sections_of[course].append((name, hours))

    student_rows = [
        f"{name},{group},{' '.join(required)},"
        + make_timetables(rng, sections_of, required, electives, rng.randint(5, 9))
        for name, group, required, electives in students
    ]
    return GROUPS, [",".join(map(str, section)) for section in sections], student_rows


if __name__ == "__main__":
    write_term(sys.argv[1], *make_term(int(sys.argv[2])))
