#!/usr/bin/env python3
"""Checks that the built program, with its real vector code, converts exports as exact fractions do.

The current changes sign in every row, so each row ends a step, and `steps` prints its readings.
Each log spans more than one piece.
"""
import csv
import os
import random
import subprocess
from fractions import Fraction

ROWS = 40_000
rng = random.Random(1)
SIZES = {"s": 1, "min": 60, "h": 3600, "clock": 1, "A": 1, "V": 1}
SIZES |= {"mA": Fraction(1, 1000), "uA": Fraction(1, 10**6), "mV": Fraction(1, 1000)}
SEPARATORS = {"comma": ",", "semicolon": ";", "tab": "\t"}

# The unit and format of each reading, the separator, the decimal mark, the sign, and whether a note
# differs on every line. Between them, they reach both vector readers.
STYLES = [
    (("h", ".7f"), ("mA", ".6f"), ("V", ".5f"), "tab", "point", "positive", False),
    (("h", ".15E"), ("mA", ".7E"), ("mV", ".7E"), "tab", "comma", "negative", False),
    (("min", ".15E"), ("uA", ".3f"), ("mV", ".0f"), "semicolon", "comma", "negative", False),
    (("h", ".15g"), ("uA", ".15g"), ("mV", ".6g"), "semicolon", "point", "positive", True),
    (("min", ".4f"), ("A", ".9f"), ("V", "9.4f"), "comma", "point", "negative", True),
    (("h", ".17g"), ("mA", ".18e"), ("mV", ".25f"), "tab", "point", "positive", False),
    (("clock", ".3f"), ("uA", ".1f"), ("mV", ".1f"), "semicolon", "comma", "negative", False),
]


def as_clock(seconds):
    whole, fraction = seconds.split(".")
    return f"{int(whole) // 3600}:{int(whole) // 60 % 60:02}:{int(whole) % 60:02}.{fraction}"


for *columns, separator, decimal, charge, has_notes in STYLES:
    keys = {"separator": separator, "decimal": decimal, "charge": charge}
    for name, (unit, _) in zip(("time", "current", "voltage"), columns):
        keys |= {name: name.upper(), f"{name}_unit": unit}
    with open("testers.ini", "w") as ini:
        ini.write("[tester]\n" + "".join(f"{key} = {value}\n" for key, value in keys.items()))

    between, mark = SEPARATORS[separator], "," if decimal == "comma" else "."
    expected, clock = [], rng.choice([0, 1.7e9])
    with open("log.txt", "w", encoding="latin-1", newline="") as log:
        log.write('25 \xb0C, 2" pouch\0\r\n' * 999 + between.join(["Note", "Time", "Current", "Voltage"]) + "\r\n")
        for row in range(ROWS):
            if row == 100:  # The rows that follow a blank line are left to the plain reader.
                log.write("\r\n")
            clock += 2 * rng.random()
            amperes = (-1) ** row * rng.uniform(1, 10) * 10 ** rng.randint(-6, -3)
            values = zip((clock, amperes, rng.gauss(3, 2)), columns)
            cells = [format(float(value / SIZES[unit]), style) for value, (unit, style) in values]
            readings = [float(Fraction(cell) * SIZES[unit]) for cell, (unit, _) in zip(cells, columns)]
            readings[1] *= -1 if charge == "negative" else 1
            expected.append(readings)
            if columns[0][0] == "clock":
                cells[0] = as_clock(cells[0])
            note = "".join(rng.choices("ab,;.\t", k=20)) if has_notes else "a,;.\t"
            log.write(between.join([f'"{note}{"x" * 80}"'] + [cell.replace(".", mark) for cell in cells]) + "\r\n")

    command = [os.environ["PROGRAM"], "steps", "log.txt", "--rest-current", "0", "--formats", "testers.ini"]
    steps = list(csv.DictReader(subprocess.check_output(command, text=True).splitlines()))
    assert len(steps) == ROWS - 1, len(steps)
    for step, readings in zip(steps, expected[1:]):
        found = [float(step[name]) for name in ("end_s", "end_a", "end_v")]
        assert found == readings, (step, readings)

    with open("log.txt", "a") as log:
        log.write(between.join(["", cells[0].replace(".", mark), "1", "4 V"]) + "\n")
    refusal = subprocess.run(command, text=True, capture_output=True)
    message = f"cycleff: log.txt: line {1000 + ROWS + 2}: VOLTAGE isn't a number\n"
    assert (refusal.returncode, refusal.stdout, refusal.stderr) == (1, "", message), refusal
