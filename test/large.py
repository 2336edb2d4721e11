#!/usr/bin/env python3
"""Checks the answers and the speed of each command on hundreds of unbeaten results.

Their volumes need over 200 bits.
"""
import itertools
import math
import random

from program import run, save

WORST = 2 * 10**18


def words_of(command, worst=WORST):
    """Returns the words of each line that the command prints, without commas, and its time."""
    lines, seconds = run(command, [worst] * 4)
    return [line.replace(",", "").split() for line in lines], seconds


def designs(lines):
    return [line for line in lines if line[0].startswith("design")]


def sliced_volume(points, worst):
    """Adds up the slabs between one score and the next, which isn't how the program does it."""
    points = sorted(points)
    ends = [point[0] for point in points[1:]] + [worst]
    if len(points[0]) == 2:
        sections = itertools.accumulate((worst - point[1] for point in points), max)
    else:
        rests = [point[1:] for point in points]
        sections = (sliced_volume(rests[: at + 1], worst) for at in range(len(points)))
    return sum((end - point[0]) * section for point, end, section in zip(points, ends, sections))


def check_lattice():
    """Takes the 969 points whose steps add up to 16. They miss just the cells with a lower sum."""
    step = 10**17
    cells = (cell for cell in itertools.product(range(17), repeat=4) if sum(cell) == 16)
    save("lattice", [[step * n for n in cell] for cell in cells])
    total = str((17**4 - math.comb(19, 4)) * step**4)

    lines, _ = words_of("volume lattice", 17 * step)
    assert lines[0] == ["volume:", total]
    assert [line[5] for line in designs(lines)] == [str(step**4)] * 969

    lines, _ = words_of("shortlist lattice -n 1000", 17 * step)
    assert lines[1] == ["volume:", total, "of", total]
    assert len(designs(lines)) == 969

    # Each point covers a cell alone, so all of them are needed.
    needed, _ = words_of("shortlist lattice --until 100", 17 * step)
    assert designs(needed) == designs(lines)

    # They're all still needed if the list starts with the last row, which is a thin box.
    named, _ = words_of("shortlist lattice -n 1000 --first design968", 17 * step)
    assert named[:3] == lines[:3] and len(designs(named)) == 969
    assert (named[3][0], named[3][5]) == ("design968", str(17**3 * step**4))
    assert sum(int(line[5]) for line in designs(named)) == int(total)


def sphere(count):
    """Returns points on a sphere, where no scores tie."""
    random.seed(1)
    points = []
    for _ in range(count):
        direction = [abs(random.gauss(0, 1)) for _ in range(4)]
        points.append(tuple(int(x / math.hypot(*direction) * 1e18) for x in direction))
    return points


def two_walls(count):
    """Returns points whose union has very many corners, which makes it slow to measure."""
    half = count // 2
    wall = [(at, half - at, count + half - at, count + at) for at in range(half)]
    return wall + [(c, d, a, b) for a, b, c, d in wall]


def check_sphere():
    """Takes 400 points as two batches."""
    points = sphere(400)
    save("left", points[:200])
    save("right", points[200:])
    both, left, right = (sliced_volume(part, WORST) for part in (points, points[:200], points[200:]))

    lines, _ = words_of("compare left right")
    assert lines[0] == ["combined", "volume:", str(both)]
    assert (lines[2][2], lines[2][4]) == (str(left), str(both - right))
    assert (lines[3][2], lines[3][4]) == (str(right), str(both - left))
    assert len(designs(lines)) == 400

    lines, _ = words_of("shortlist left --have right --until 100")
    assert lines[1] == ["volume:", str(both), "of", str(both)]
    assert lines[2][-1] == str(right)
    assert sum(int(line[5]) for line in designs(lines)) == both - right


def check_split(points, count):
    """Comparing the points as `count` batches costs about what measuring them as one does."""
    save("whole", points)
    files = [f"part{at}" for at in range(count)]
    for at, name in enumerate(files):
        save(name, points[at::count])

    whole, whole_seconds = words_of("volume whole")
    parts, parts_seconds = words_of(f"compare {' '.join(files)}")
    assert parts[0] == ["combined", *whole[0]]
    if count == len(points):
        # A batch of one covers alone just what that result does among all of them.
        assert [line[4] for line in parts[2 : 2 + count]] == [line[5] for line in designs(whole)]
    assert parts_seconds < 10 * whole_seconds + 0.5, (count, parts_seconds, whole_seconds)


def check_split_shortlist(points, size):
    """Files of `size` points each give the same picks as one file, and about as quickly."""
    save("whole", points)
    files = [f"part{at}" for at in range(0, len(points), size)]
    for at, name in enumerate(files):
        save(name, points[at * size : (at + 1) * size])

    whole, whole_seconds = words_of("shortlist whole --until 100")
    parts, parts_seconds = words_of(f"shortlist {' '.join(files)} --until 100")
    assert parts[:3] == whole[:3]
    assert [line[2:] for line in designs(parts)] == [line[1:] for line in designs(whole)]
    assert parts_seconds < 3 * whole_seconds + 0.5, (size, parts_seconds, whole_seconds)


def check_beaten_in_use():
    """Designs in use that another of them beats cost little more than reading them does."""
    points = sphere(1020)
    best = points[1000:]
    save("new", points[:1000])
    save("best", best)
    save("live", best + [[x + random.randrange(10**15) for x in point] for point in best * 1000])

    _, reading_seconds = words_of("volume live")
    few, few_seconds = words_of("shortlist new --have best")
    many, many_seconds = words_of("shortlist new --have live")
    assert many[1] == few[1] and many[3:9] == few[3:9]
    assert many_seconds < 3 * (reading_seconds + few_seconds) + 0.5, many_seconds


check_lattice()
check_sphere()
check_beaten_in_use()
for size in 1, 4, 500:
    check_split_shortlist(sphere(1000), size)
for points in sphere(900), two_walls(300):
    for count in 2, 30, len(points) // 3, len(points):
        check_split(points, count)
