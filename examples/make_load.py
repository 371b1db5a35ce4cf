"""Writes a large study, to time cycleff on: 40 recipes of 3 cells, each with 100 cycles.

usage: python3 make_load.py FOLDER [STYLE...]

The logs take turns among the styles, which by default are the three that testers export most. Only
a few logs are distinct, and the rest are hard links to them.
"""
import datetime
import multiprocessing
import os
import random
import sys
from pathlib import Path

from make_study import samples

RECIPES, CELLS, CYCLES, DISTINCT_LOGS = 40, 3, 100, 12
CYCLE_SECONDS = 16_100
START = datetime.datetime(2026, 3, 2, 9, 30)
THREE = "time_s,current_a,voltage_v"
EIGHT = "record,date,step,mode,time_s,current_a,voltage_v,temperature_c"


def eight_columns(record, time, amperes, volts, rng):
    date = START + datetime.timedelta(seconds=time)
    step, mode = (1, "CCCV_Chg") if amperes > 1e-6 else (3, "CC_DChg") if amperes < -1e-6 else (2, "Rest")
    return (
        f'{record},"{date:%b %d, %Y %H:%M:%S}",{step},{mode},'
        f"{time:.3f},{amperes:.9f},{volts:.5f},{rng.gauss(25, 0.05):.2f}\r\n"
    )


# Each style is a header, and a function that writes a row.
STYLES = {
    "plain": (THREE + "\n", lambda _, t, a, v, rng: f"{t:.3f},{a:.9f},{v:.5f}\n"),
    "eight": (EIGHT + "\r\n", eight_columns),
    "exponents": (THREE + "\n", lambda _, t, a, v, rng: f"{t:.9E},{a:.6E},{v:.6E}\n"),
    # These are less usual. Trailing zeros are dropped, every digit or sign is kept, or notes vary.
    "trimmed": (THREE + "\n", lambda _, t, a, v, rng: f"{round(t, 3)},{round(a, 9)},{round(v, 5)}\n"),
    "shortest": (THREE + "\n", lambda _, t, a, v, rng: f"{t!r},{a!r},{v!r}\n"),
    "long": (THREE + "\n", lambda _, t, a, v, rng: f"{t:.18e},{a:.18e},{v:.18e}\n"),
    "signed": (THREE + "\n", lambda _, t, a, v, rng: f"{t:+.9E},{a:+.6E},{v:+.6E}\n"),
    "notes": (
        "note," + THREE + "\n",
        lambda _, t, a, v, rng: f'"{rng.randbytes(rng.randrange(30)).hex().replace("0", ",")}",{t:.3f},{a:.9f},{v:.5f}\n',
    ),
}


def write_log(path, style, seed):
    rng = random.Random(seed)
    header, row = STYLES[style]
    outages = {cycle for cycle in range(CYCLES) if rng.random() < 1 / 200}
    with open(path, "w", newline="") as log:
        log.write(header)
        for record, (time, amperes, volts) in enumerate(samples(rng, 600 + 40 * seed, CYCLES, 1.0), 1):
            cycle, seconds = divmod(time, CYCLE_SECONDS)
            if cycle not in outages or seconds > 900:
                log.write(row(record, time, amperes * rng.gauss(1, 1e-4) + rng.gauss(0, 5e-9), volts, rng))


def main(folder, *styles):
    styles = styles or ("plain", "eight", "exponents")
    paths = [Path(folder, f"recipe-{r:02}", f"cell-{c}.csv") for r in range(RECIPES) for c in range(CELLS)]
    for path in paths:
        path.parent.mkdir(parents=True, exist_ok=True)
    with multiprocessing.Pool() as pool:
        pool.starmap(write_log, [(paths[n], styles[n % len(styles)], n) for n in range(DISTINCT_LOGS)])
    for n in range(DISTINCT_LOGS, len(paths)):
        os.link(paths[n % DISTINCT_LOGS], paths[n])


if __name__ == "__main__":
    if len(sys.argv) < 2:
        sys.exit(__doc__)
    main(*sys.argv[1:])
