#!/usr/bin/env python3
"""Checks that the built program, once it's optimized, still compensates its sums.

A surge is followed by a trickle so small that an ordinary sum would lose it. Random currents can't
show that, since their rounding errors mostly cancel.
"""
import csv
import os
import subprocess
from fractions import Fraction

TOLERANCE = Fraction(1, 10**14)
SURGE_ROWS, ROWS, VOLTS, TRICKLE = 17, 1_000_000, 3, "1e-16"

with open("log.csv", "w") as log:
    log.write("time_s,current_a,voltage_v\n")
    log.writelines(f"{row},{1 if row < SURGE_ROWS else TRICKLE},{VOLTS}\n" for row in range(ROWS))

command = [os.environ["PROGRAM"], "steps", "log.csv", "--rest-current", "0"]
[step] = csv.DictReader(subprocess.check_output(command, text=True).splitlines())
half = Fraction(1, 2)
charge = SURGE_ROWS - half + (ROWS - SURGE_ROWS - half) * Fraction(TRICKLE)
for column, exact in (("charge_mah", charge), ("energy_mwh", VOLTS * charge)):
    error = abs(Fraction(step[column]) * Fraction("3.6") - exact)
    assert error <= TOLERANCE * exact, (column, float(error / exact))
