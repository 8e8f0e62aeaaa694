#!/usr/bin/env python3
"""Draws and amends races of real sizes with the built program, and judges the printed lists."""
import os
import random
import re
import subprocess
from collections import Counter, defaultdict
from pathlib import Path

FIRST_START = 9 * 60


class Race:
    def __init__(self, seed, runner_count, course_count):
        rng = random.Random(seed)
        checkpoints = range(31, 31 + course_count * 2 // 3)
        self.courses = {
            f"C{i}": (rng.choice(checkpoints), rng.choice([1, 2, 2, 3])) for i in range(course_count)
        }
        self.classes = {f"K{i}": f"C{i % course_count}" for i in range(2 * course_count)}

        # The host club has two runners in five, so some classes can't separate them all.
        self.runners = {}
        for i in range(runner_count):
            club = "Host" if rng.random() < 0.4 else f"Club{rng.randrange(runner_count // 10)}"
            self.runners[f"R{i}"] = (club, f"K{rng.randrange(len(self.classes))}")

        self.families = [
            (f"R{i}", f"R{i + 1}", rng.choice([45, 60, 90])) for i in range(0, runner_count // 10, 2)
        ]

        # There's room for a runner before each fixed start, so none of them excuses any clubmates.
        self.fixed = {f"R{runner_count - i}": FIRST_START + 8 * i for i in range(1, 11)}

        # These all have the same initial, and none of them withdraws.
        self.private = [f"R{i}" for i in [*range(10), *range(runner_count // 2, runner_count)]]

    def file(self, private):
        rows = ["[event]", "first start; 9:00", "[courses]"]
        rows += [f"{name}; {first}; {interval}" for name, (first, interval) in self.courses.items()]
        rows += ["[classes]"] + [f"{name}; {course}; 1" for name, course in self.classes.items()]
        rows += ["[runners]"]
        for name, (club, class_) in self.runners.items():
            time = "%d:%02d" % divmod(self.fixed[name], 60) if name in self.fixed else ""
            rows.append(f"{name}; {club}; {class_}; {time}")
        rows += ["[families]"] + [f"{a}; {b}; {gap}" for a, b, gap in self.families]
        return "\n".join([*rows, "[private]", *private])


def read_starts(printed):
    rows = re.findall(r"^(\d+):(\d\d) +(\S+) +course \S+ +(\S+)", printed, re.MULTILINE)
    return [(int(hour) * 60 + int(minute), class_, name) for hour, minute, class_, name in rows]


def check_rules(race, starts, vacancy_count):
    names = [name for _, _, name in starts]
    assert sorted(names) == sorted([*race.runners] + ["(vacant)"] * vacancy_count)
    minutes = {name: minute for minute, _, name in starts}
    assert all(minutes[name] == minute for name, minute in race.fixed.items())
    assert all(abs(minutes[a] - minutes[b]) >= gap for a, b, gap in race.families)

    free_from, heading_to = {}, set()
    for minute, class_, _ in starts:
        course = race.classes[class_]
        checkpoint, interval = race.courses[course]
        assert minute >= free_from.get(course, FIRST_START)
        assert (minute, checkpoint) not in heading_to
        free_from[course] = minute + interval
        heading_to.add((minute, checkpoint))


def check_clubmates(race, starts, notes):
    orders = defaultdict(list)
    for _, class_, name in starts:
        if name != "(vacant)":
            assert race.runners[name][1] == class_
            orders[class_].append(race.runners[name][0])

    for class_, clubs in orders.items():
        pairs = sum(a == b for a, b in zip(clubs, clubs[1:]))
        assert pairs == max(0, 2 * max(Counter(clubs).values()) - len(clubs) - 1), class_
        assert (f"in {class_}, {pairs} runner" in notes) == (pairs > 0)


def minutes_over_bound(race, starts):
    """No window is shorter than its longest course, its busiest checkpoint or its widest family."""
    by_course = Counter(race.classes[class_] for _, class_, _ in starts)
    by_checkpoint = Counter(race.courses[course][0] for course in by_course.elements())
    bound = max(
        *((count - 1) * race.courses[course][1] for course, count in by_course.items()),
        *(count - 1 for count in by_checkpoint.values()),
        *(gap for _, _, gap in race.families),
    )
    return starts[-1][0] - FIRST_START - bound


def run_program(race, *options, private=()):
    """Returns the run, and its starts in order of time."""
    run = subprocess.run(
        [os.environ["PROGRAM"], "-", *options],
        input=race.file(private), capture_output=True, encoding="utf-8", check=True, timeout=60,
    )
    by_minute, by_club = map(read_starts, run.stdout.split("BY CLUB"))
    assert sorted(by_minute) == sorted(by_club)
    return run, by_minute


def check_privacy(race, printed, *options):
    """The same run with private runners differs only in their names, and in padding."""
    hidden = run_program(race, *options, private=race.private)[0].stdout
    private = set(race.private)
    assert hidden.split() == ["R." if word in private else word for word in printed.split()]
    Path("private.txt").write_text(hidden, encoding="utf-8")


def draw_and_check(race):
    run, starts = run_program(race, "--seed", "1")
    check_rules(race, starts, len(race.classes))
    check_clubmates(race, starts, run.stderr)
    over = minutes_over_bound(race, starts)
    assert over <= 5, f"with {len(race.runners)} runners, the window is {over} min over its bound"
    check_privacy(race, run.stdout, "--seed", "1")
    return run.stdout


def amend_and_check(race, printed):
    """One runner in ten withdraws, and twice as many enter late."""
    tenth = len(race.runners) // 10
    for i in range(2 * tenth):
        race.runners[f"Late{i}"] = race.runners[f"R{i}"]
    for i in range(2 * tenth, 3 * tenth):
        del race.runners[f"R{i}"]
    race.families += [("Late0", "Late1", 60), ("Late2", "R0", 45)]

    Path("lists.txt").write_text(printed, encoding="utf-8")
    run, starts = run_program(race, "--keep", "lists.txt", "--from", "9:20")
    published = read_starts(printed.split("BY CLUB")[0])
    names = {(minute, class_): name for minute, class_, name in starts}
    vacancy_count = 0
    for minute, class_, name in published:
        assert name not in race.runners or names[minute, class_] == name
        vacancy_count += names[minute, class_] == "(vacant)"
    check_rules(race, starts, vacancy_count)
    assert all(minute >= FIRST_START + 20 for minute, _, name in starts if name.startswith("Late"))
    counts = f"kept {len(race.runners) - 2 * tenth}, late entries {2 * tenth}, withdrawn {tenth}"
    assert run.stderr.startswith(f"startlist: note: {counts}\n")
    late = [name for _, _, name in starts if name.startswith("Late")]
    assert re.findall(r"late entry: (\S+)", run.stderr) == late
    check_privacy(race, run.stdout, "--keep", "private.txt", "--from", "9:20")

    Path("lists.txt").write_text(run.stdout, encoding="utf-8")
    assert run_program(race, "--keep", "lists.txt")[0].stdout == run.stdout


def draw_with_helpers(race):
    """Every class gets a helper, long after the others. Only a large club may wait for them."""
    late = FIRST_START + 24 * 60
    race.fixed = {}
    for i, class_ in enumerate(race.classes):
        race.runners[f"Helper{i}"] = (["Host", "Guest"][i % 2], class_)
        race.fixed[f"Helper{i}"] = late + 2 * i

    run, starts = run_program(race, "--seed", "1")
    check_rules(race, starts, len(race.classes))
    check_clubmates(race, starts, run.stderr)
    waiting = Counter(
        class_ for minute, class_, name in starts if minute > late and name not in race.fixed
    )
    for class_, count in waiting.items():
        clubs = [club for club, other in race.runners.values() if other == class_]
        most = max(Counter(clubs[:-1]).values())
        assert count == 1 and 2 * most > len(clubs), class_


if __name__ == "__main__":
    # A club race, a national race, a week-long event's stage, and the largest in the world.
    for runner_count, course_count in [(100, 5), (600, 15), (4000, 50), (20000, 150)]:
        race = Race(runner_count, runner_count, course_count)
        amend_and_check(race, draw_and_check(race))
        draw_with_helpers(Race(runner_count, runner_count, course_count))
