#!/usr/bin/env python3
"""Checks that the built program, with its real vector code, reads each number as Python does.

The current changes sign in every row, so each row ends a step, and `steps` prints its readings.
It prints -0 as 0, so that sign is left to the tests in src/.
"""
import csv
import os
import random
import subprocess

ROWS = 60_000
rng = random.Random(1)

# The formats of a time, a current and a voltage, and the bytes of other columns between them.
STYLES = [
    (".3f", ".9f", ".5f", 0),
    (".9E", ".6E", ".6E", 0),
    ("+.15e", "+.14e", " .3e", 5),
    (".6f", ".12f", ".0f", 25),
    (".10g", ".4g", ".6g", 50),
    (".3f", ".9E", "9.4f", 95),
    (".17g", ".18e", ".5f", 130),
]

for time_format, current_format, voltage_format, width in STYLES:
    expected, clock = [], rng.choice([0, 1.7e9])
    with open("log.csv", "w", newline="") as log:
        log.write("voltage_v,a,time_s,b,current_a\r\n")
        for row in range(ROWS):
            clock += 2 * rng.random()
            amperes = (-1) ** row * rng.uniform(1, 10) * 10 ** rng.randint(-8, 1)
            time, current = format(clock, time_format), format(amperes, current_format)
            voltage = format(rng.gauss(3, 2), voltage_format)
            note = f'"{row % 10}, {"x" * width}"' if width else ""
            log.write(f"{voltage},{note},{time},{note},{current}\r\n")
            expected.append([float(cell) for cell in (time, current, voltage)])

    command = [os.environ["PROGRAM"], "steps", "log.csv", "--rest-current", "0"]
    steps = list(csv.DictReader(subprocess.check_output(command, text=True).splitlines()))
    assert len(steps) == ROWS - 1, len(steps)
    for step, readings in zip(steps, expected[1:]):
        found = [float(step[name]) for name in ("end_s", "end_a", "end_v")]
        assert found == readings, (step, readings)
