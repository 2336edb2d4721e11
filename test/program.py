"""How the scripts here save a batch, run the built program and time it."""
import os
import subprocess


def save(name, points):
    """Writes a batch whose measures are a, b and so on, and whose rows start at design0."""
    with open(name, "w") as file:
        file.write(",".join(["name", *"abcd"[: len(points[0])]]) + "\n")
        for at, point in enumerate(points):
            file.write(f"design{at},{','.join(map(str, point))}\n")


def run(command, worst, timeout=None):
    """Runs a command with this worst point, and returns the lines that aren't empty, and its time.

    The time is in seconds of CPU, which other load and more cores hardly change.
    """
    limits = ",".join(f"{name}={score}" for name, score in zip("abcd", worst))
    arguments = [os.environ["PROGRAM"], *command.split(), "-w", limits]
    before = os.times().children_user
    output = subprocess.check_output(arguments, text=True, timeout=timeout)
    seconds = os.times().children_user - before
    return [line for line in output.splitlines() if line], seconds
