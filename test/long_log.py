#!/usr/bin/env python3
"""Checks the built program, with its real vector code and cores, against a plain version.

The log has three million rows. Its first step alone has two million, and spans hundreds of pieces.
"""
import csv
import math
import os
import random
import subprocess
from array import array

TOLERANCE = 1e-14
LEVELS = {"charge": 1e-3, "rest": 0.0, "discharge": -1e-3}
FORMATS = ["{:.3f},{:.9f},{:.5f}\n", "{:.6f},{:.7E},{:.6E}\r\n", "{!r},{!r},{!r}\n"]

rng = random.Random(1)
plan = [("charge", 2_000_000)]
for _ in range(100):
    plan += [(kind, rng.randint(1, 5000)) for kind in ("rest", "discharge", "rest", "charge")]

expected, clock, before = [], 1.7e9, None
with open("long.csv", "w", newline="") as log:
    log.write("time_s,current_a,voltage_v\n")
    for index, (kind, count) in enumerate(plan):
        charges, energies = array("d"), array("d")
        for position in range(count):
            clock += 2 * rng.random()
            line = FORMATS[index % 3].format(clock, LEVELS[kind] * (1 + rng.random()), 3 + rng.random())
            log.write(line)
            time, current, voltage = row = tuple(map(float, line.split(",")))
            if before:
                _, start_current, start_voltage = before if position > 0 else row
                seconds = time - before[0]
                charges.append((start_current + current) / 2 * seconds)
                energies.append((start_current * start_voltage + current * voltage) / 2 * seconds)
            before = row
        expected.append((kind, len(charges), time, math.fsum(charges), math.fsum(energies)))


def steps(**settings):
    command = [os.environ["PROGRAM"], "steps", "long.csv"]
    return subprocess.check_output(command, text=True, env={**os.environ, **settings})


output = steps()
assert output == steps(STET_CORES="1"), "the totals depend on the number of cores"

found = list(csv.DictReader(output.splitlines()))
assert len(found) == len(expected), len(found)
for step, (kind, intervals, end, charge, energy) in zip(found, expected):
    assert (step["kind"], int(step["intervals"]), float(step["end_s"])) == (kind, intervals, end), step
    assert abs(float(step["charge_mah"]) * 3.6 - charge) <= TOLERANCE * abs(charge), (step, charge)
    assert abs(float(step["energy_mwh"]) * 3.6 - energy) <= TOLERANCE * abs(energy), (step, energy)
