#!/usr/bin/env python3
"""Runs each command on logs of repeated trials, which have 100,000 rows but few different points."""
import os
import subprocess

ROWS = 100_000


def save(name, points):
    with open(name, "w") as file:
        file.write(",".join(["name", *"abcd"[: len(points[0])]]) + "\n")
        for at, point in enumerate(points):
            file.write(f"d{at},{','.join(map(str, point))}\n")


def run(limits, command):
    """Returns the words of each line that the command prints, and its seconds of CPU time."""
    before = os.times().children_user
    arguments = [os.environ["PROGRAM"], *command.split(), "-w", limits]
    output = subprocess.check_output(arguments, text=True, timeout=30)
    seconds = os.times().children_user - before
    return [line.split() for line in output.splitlines() if line], seconds


def check_ten_points():
    def quickly(command):
        lines, seconds = run("a=10,b=10", command)
        assert seconds < 3, (command, seconds)
        return [" ".join(line) for line in lines]

    points = [(at % 10, 9 - at % 10) for at in range(ROWS)]
    rows = [f"d{at} {a} {b}" for at, (a, b) in enumerate(points)]
    save("log", points)
    save("copy", points)

    lines = quickly("volume log")
    assert lines[:2] == ["volume: 55", "results: 100000 kept, 0 beaten, 0 unacceptable"]
    assert lines[3:] == [f"{row} 0 0.0%" for row in rows]

    lines = quickly("shortlist log -n 2")
    assert lines[1] == "volume: 39 of 55"
    assert lines[3:] == ["d4 4 5 30 30 54.5%", "d7 7 2 9 39 70.9%"]

    lines = quickly("shortlist log --have copy")
    assert lines[1:] == ["volume: 55 of 55", "in use: 100000 acceptable, 0 unacceptable, covering 55"]

    lines = quickly("compare log copy")
    assert lines[2:] == ["log 100000 55 100.0% 0", "copy 100000 55 100.0% 0"]


check_ten_points()
