#!/usr/bin/env python3
"""Runs README.md's example, and checks the result against the losses that the logs were made with."""
import os
import runpy
import subprocess
from pathlib import Path

maker = runpy.run_path(str(Path(__file__).resolve().parent.parent / "examples" / "make_study.py"))
maker["main"]("study")

options = "--lower 3 --upper 4.2 --taper 0.00011 --max-gap 10 --gain-error 50 --offset-error 2e-8"
report = subprocess.check_output([os.environ["PROGRAM"], "rank", "study", *options.split()], text=True)
rows = [line.split() for line in report.split("\n\n")[0].splitlines()[2:]]

ranks = {row[1]: row[0] for row in rows}
assert ranks == {"vc-2-dtd-1": "1", "vc-2": "2=", "fec-2": "2=", "baseline": "3"}, report
for _, recipe, _, cycles, _, loss, uncertainty, _, _ in rows:
    assert abs(float(loss) - maker["LOSS_PPM"][recipe]) <= float(uncertainty), report
    assert int(cycles) == 24, report
assert "Left out\nall cells: cycle 7: not normal in every cell compared\n" in report, report
assert "vc-2/b.csv: cycle 7: samples are missing" in report, report
