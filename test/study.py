#!/usr/bin/env python3
"""Runs README.md's examples, and checks the ranking against the losses that the logs were made with."""
import os
import runpy
import subprocess
from pathlib import Path

examples = Path(__file__).resolve().parent.parent / "examples"
maker = runpy.run_path(str(examples / "make_study.py"))
maker["main"]("study")

options = "--lower 3 --upper 4.2 --taper 0.00011 --max-gap 10 --gain-error 50 --offset-error 2e-8"
report = subprocess.check_output([os.environ["PROGRAM"], "rank", "study", *options.split()], text=True)
rows = [line.split() for line in report.split("\n\n")[0].splitlines()[2:]]

ranks = {row[1]: row[0] for row in rows}
assert ranks == {"vc-2-dtd-1": "1", "vc-2": "2=", "fec-2": "2=", "baseline": "3"}, report
for _, recipe, _, cycles, _, loss, uncertainty, _, _ in rows:
    assert abs(float(loss) - maker["LOSS_PPM"][recipe]) <= float(uncertainty), report
    assert int(cycles) == 24, report
assert "Left out\nall cells: cycle 7: not normal in every cell compared\n" in report, report
assert "vc-2/b.csv: cycle 7: samples are missing" in report, report

command = [os.environ["PROGRAM"], "steps", examples / "export.txt", "--formats", examples / "testers.ini"]
assert subprocess.check_output(command, text=True).splitlines()[1:] == [
    "1,charge,0,252,1,35,122.5,0.5,4",
    "2,rest,252,504,1,0,0,0,4",
    "3,discharge,504,1008,2,-35,-121.875,-0.25,3",
]
