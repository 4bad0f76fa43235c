#!/usr/bin/env python3
"""Probes a simulated housing whose errors are known, and checks the built program's report.

The housing sits askew on the machine, and is scanned far more densely than anyone would by hand:
about 150,000 points on three faces, a bore and 100 holes.
"""
import json
import math
import os
import random
import re
import subprocess

BALL = 1.5
rng = random.Random(1)
rows = ["feature,x,y,z,i,j,k"]
features = {}
expected = {}  # The deviation and the tolerance of each feature's checks.
sizes = {}  # The smallest and the largest diameter of each hole that has limits, and its `max`.


def askew(vector):
    x, y, z = vector
    for angle in (0.4, 2.1, -0.9):
        c, s = math.cos(angle), math.sin(angle)
        x, y, z = z, x * c - y * s, x * s + y * c
    return x, y, z


def touch(name, surface, outward):
    center = askew([s + BALL * o for s, o in zip(surface, outward)])
    cells = [f"{c + shift:.7f}" for c, shift in zip(center, (412.0, -655.0, 230.0))]
    rows.append(",".join([name] + cells + [f"{o:.1f}" for o in askew(outward)]))


def face(name, axis, flatness):
    """The corners are on the datum plane, and the middle is sunk by the whole flatness.

    The other spots are mirrored, so that the least-squares plane is parallel to the datum plane.
    """
    features[name] = {"shape": "plane", "flatness": 0.02, "datum": {"facing": "-" + "xyz"[axis]}}
    expected[name, "flatness"] = (flatness, 0.02)
    spots = [(0, 0, 0), (200, 0, 0), (0, 200, 0), (200, 200, 0), (100, 100, flatness)]
    for _ in range(5_000):
        a, b, sunk = rng.uniform(0, 200), rng.uniform(0, 200), rng.uniform(0, flatness)
        spots += [(a, b, sunk), (200 - a, b, sunk), (a, 200 - b, sunk), (200 - a, 200 - b, sunk)]
    for a, b, sunk in spots:
        surface, outward = [a, b], [0, 0]
        surface.insert(axis, sunk)
        outward.insert(axis, -1)
        touch(name, surface, outward)


def ring(name, x, y, z, radius, form, count):
    """Four lobes leave the center where it is, both for least squares and for the band."""
    for i in range(count):
        angle = math.tau * i / count
        r = radius + form / 2 * math.cos(4 * angle)
        c, s = math.cos(angle), math.sin(angle)
        touch(name, (x + r * c, y + r * s, z), (-c, -s, 0))


def position(x, y):
    return {"tolerance": 0.1, "datums": ["A", "B", "C"], "from": [x, y, 0], "to": [x, y, 60]}


face("A", 2, 0.012)
face("B", 1, 0.019)
face("C", 0, 0.031)

features["bore"] = {"shape": "cylinder", "cylindricity": 0.01, "position": position(100, 100)}
expected["bore", "cylindricity"] = (0.008, 0.01)
expected["bore", "position"] = (2 * 0.0007 * 60, 0.1)
features["bore"]["diameter"] = {"min": 49.99, "max": 50.01}
sizes["bore"] = (49.992, 50.008, 50.01)
for z in range(5, 55):
    ring("bore", 100 + 0.0007 * z, 100, z, 25, 0.008, 1600)

for n in range(100):
    name, x, y = f"H{n}", 10 + n % 10 * 20, 10 + n // 10 * 20
    dx, dy, form = rng.uniform(-0.05, 0.05), rng.uniform(-0.05, 0.05), rng.uniform(0, 0.02)
    features[name] = {
        "shape": "circle", "square_to": "A", "roundness": 0.01, "position": position(x, y),
    }
    expected[name, "roundness"] = (form, 0.01)
    expected[name, "position"] = (2 * math.hypot(dx, dy), 0.1)
    if n % 2:
        features[name]["diameter"] = {"min": 7.9, "max": 8.01}
        sizes[name] = (8 - form, 8 + form, 8.01)
    ring(name, x + dx, y + dy, 4, 4, form, 96)

with open("drawing.json", "w") as file:
    json.dump({"part": "Simulated housing", "features": features}, file)
with open("points.csv", "w") as file:
    file.write("\n".join(rows) + "\n")

command = [os.environ["PROGRAM"], "drawing.json", "points.csv", "--probe-radius", str(BALL)]
run = subprocess.run(command, capture_output=True, text=True)
assert run.returncode == 1, run.stderr

points = 0
for line in run.stdout.splitlines():
    if heading := re.fullmatch(r"(\w+): ([\d,]+) points(?:, diameter (.*))?", line):
        name = heading[1]
        points += int(heading[2].replace(",", ""))
        assert heading[3] == {"bore": "50.0000"}.get(name, "8.0000" if name[0] == "H" else None), line
    elif check := re.fullmatch(r"  (\w+) +(\w+) ([\d.]+), tolerance .*", line):
        deviation, tolerance = expected.pop((name, check[2]))
        # The report rounds up to 0.0001, and the simulation is good to a few nanometers.
        assert -5e-6 < float(check[3]) - deviation < 1.05e-4, (name, line, deviation)
        assert check[1] == ("PASS" if deviation <= tolerance else "FAIL"), (name, line)
    elif check := re.fullmatch(r"  (\w+) +diameter ([\d.]+) to ([\d.]+), limits .*", line):
        smallest, largest, most = sizes.pop(name)
        assert -5e-6 < smallest - float(check[2]) < 1.05e-4, (name, line, smallest)
        assert -5e-6 < float(check[3]) - largest < 1.05e-4, (name, line, largest)
        assert check[1] == ("PASS" if largest <= most else "FAIL"), (name, line)

assert not expected and not sizes, f"not judged: {expected}, {sizes}"
assert points == len(rows) - 1
