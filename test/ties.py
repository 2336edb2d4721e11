#!/usr/bin/env python3
"""Checks the speed of each command on logs of 100,000 rows that repeat a few points."""
import random

from program import run, save

ROWS = 100_000
TIMEOUT = 30


def check_ten_points():
    def quickly(command):
        lines, seconds = run(command, [10, 10], TIMEOUT)
        assert seconds < 3, (command, seconds)
        return [" ".join(line.split()) for line in lines]

    points = [(at % 10, 9 - at % 10) for at in range(ROWS)]
    rows = [f"design{at} {a} {b}" for at, (a, b) in enumerate(points)]
    save("log", points)
    save("copy", points)

    lines = quickly("volume log")
    assert lines[:2] == ["volume: 55", "results: 100000 kept, 0 beaten, 0 unacceptable"]
    assert lines[3:] == [f"{row} 0 0.0%" for row in rows]

    lines = quickly("shortlist log -n 2")
    assert lines[1] == "volume: 39 of 55"
    assert lines[3:] == ["design4 4 5 30 30 54.5%", "design7 7 2 9 39 70.9%"]

    lines = quickly("shortlist log --have copy")
    assert lines[1] == "volume: 55 of 55"
    assert lines[2:] == ["in use: 100000 acceptable, 0 unacceptable, covering 55"]

    lines = quickly("compare log copy")
    assert lines[2:] == ["log 100000 55 100.0% 0", "copy 100000 55 100.0% 0"]


def draw_front(measures, count, total):
    """Returns different points that all add up to `total`, so that none of them beats another."""
    points = set()
    while len(points) < count:
        cuts = sorted(random.sample(range(1, total), measures - 1))
        points.add(tuple(high - low for low, high in zip([0] + cuts, cuts + [total])))
    return sorted(points)


def draw_log(front, order):
    """Repeats most of the points, among as many rows that they beat, and has the rest just once."""
    repeated = random.sample(front, len(front) * 3 // 4)
    best = front + repeated + random.choices(repeated, k=ROWS // 2 - len(front) - len(repeated))
    log = best + [tuple(x + random.randrange(1, 999) for x in point) for point in best]
    order(log)
    return log


def check_drawn(measures, count, order):
    """Repeats cost little more than reading and listing them does, wherever they are in a file."""
    worst = [2 * 10**6] * measures
    for name, total in ("ours", 10**6), ("theirs", 10**6 + 1000):
        log = draw_log(draw_front(measures, count, total), order)
        save(f"{name}.log", log)
        save(f"{name}.once", list(dict.fromkeys(point for point in log if sum(point) == total)))

    _, listing_seconds = run("volume plain", worst, TIMEOUT)
    for command in [
        "volume ours.{0}",
        "shortlist ours.{0} theirs.{0} --until 100",
        "shortlist ours.{0} --have theirs.{0} -n 50",
        "shortlist ours.{0} --have ./ours.{0}",
        "compare ours.{0} theirs.{0}",
        "compare ours.{0} ./ours.{0}",
    ]:
        few, few_seconds = run(command.format("once"), worst, TIMEOUT)
        many, seconds = run(command.format("log"), worst, TIMEOUT)
        totals = [[line for line in lines[:2] if "volume:" in line] for lines in (few, many)]
        assert totals[0] == totals[1] != [], command
        assert seconds < 20 * listing_seconds + 3 * few_seconds + 1, (command, count, seconds)


check_ten_points()
random.seed(1)
save("plain", [(at,) * 4 for at in range(ROWS)])
for measures, count in (2, 4), (3, 40), (4, 400):
    for order in random.shuffle, list.sort, lambda log: log.sort(reverse=True):
        check_drawn(measures, count, order)
