"""Writes made-up logs of 2 mAh coin cells, to try cycleff on.

usage: python3 make_study.py FOLDER [CYCLES [SECONDS_BETWEEN_SAMPLES]]
"""
import math
import random
import sys
from pathlib import Path

LOSS_PPM = {"baseline": 2600, "fec-2": 1240, "vc-2": 1200, "vc-2-dtd-1": 600}
AMPERES, TAPER_AMPERES, HOLD_SECONDS = 0.001, 0.0001, 900


def voltage(state_of_charge):
    return 3.0 + 0.5 * state_of_charge**0.25 + 0.7 * state_of_charge


def samples(rng, loss_ppm, cycles, period):
    """Yields (time, current, voltage). Each step is logged at both of its ends."""
    clock = 0.0

    def step(seconds, reading):
        nonlocal clock
        elapsed = 0.0
        while elapsed < seconds:
            yield (clock + elapsed, *reading(elapsed / seconds))
            elapsed += period * rng.uniform(0.5, 1.5)
        clock += seconds
        yield (clock, *reading(1.0))

    decay = math.log(AMPERES / TAPER_AMPERES)
    held = (AMPERES - TAPER_AMPERES) * HOLD_SECONDS / decay
    capacity = 7.2 * rng.gauss(1, 0.01)
    for cycle in range(cycles):
        loss = (loss_ppm + rng.gauss(0, 10)) * 1e-6 + (0.12 * 0.1**cycle if cycle < 3 else 0)
        charged = capacity / (1 - loss)
        yield from step((charged - held) / AMPERES, lambda part: (AMPERES, voltage(part)))
        yield from step(HOLD_SECONDS, lambda part: (AMPERES * math.exp(-decay * part), 4.2))
        yield from step(600, lambda part: (0.0, 4.2 - 0.01 * part))
        yield from step(capacity / AMPERES, lambda part: (-AMPERES, voltage(1 - part)))
        yield from step(600, lambda part: (0.0, 3.0 + 0.1 * part))
        capacity *= 1 - 0.4 * loss_ppm * 1e-6


def write_log(path, rows, rng):
    with open(path, "w") as log:
        log.write("time_s,current_a,voltage_v\n")
        for time, amperes, volts in rows:
            log.write(f"{time:.3f},{amperes * rng.gauss(1, 1e-4):.9f},{volts:.5f}\n")


def main(folder, cycles="12", period="5"):
    rng = random.Random(1)
    for recipe, loss_ppm in LOSS_PPM.items():
        Path(folder, recipe).mkdir(parents=True, exist_ok=True)
        for cell in "abc":
            rows = samples(rng, loss_ppm + rng.gauss(0, 20), int(cycles), float(period))
            if (recipe, cell) == ("vc-2", "b"):  # This cell's logger was down for an hour.
                rows = (row for row in rows if not 102_000 < row[0] < 105_600)
            write_log(Path(folder, recipe, f"{cell}.csv"), rows, rng)


if __name__ == "__main__":
    if not 2 <= len(sys.argv) <= 4:
        sys.exit(__doc__)
    main(*sys.argv[1:])
