"""Writes a large study, to time cycleff on: 40 recipes of 3 cells, each with 100 cycles.

usage: python3 make_load.py FOLDER [STYLE...]

The logs take turns among the styles, which by default are the three that testers export most. Only
a few logs are distinct, and the rest are hard links to them.
"""
import datetime
import multiprocessing
import os
import random
import sys
from pathlib import Path

from make_study import samples

RECIPES, CELLS, CYCLES, DISTINCT_LOGS = 40, 3, 100, 12
CYCLE_SECONDS = 16_100
START = datetime.datetime(2026, 3, 2, 9, 30)
THREE = "time_s,current_a,voltage_v"
EIGHT = "record,date,step,mode,time_s,current_a,voltage_v,temperature_c"


def eight_columns(record, time, amperes, volts, rng):
    date = START + datetime.timedelta(seconds=time)
    step, mode = (1, "CCCV_Chg") if amperes > 1e-6 else (3, "CC_DChg") if amperes < -1e-6 else (2, "Rest")
    return (
        f'{record},"{date:%b %d, %Y %H:%M:%S}",{step},{mode},'
        f"{time:.3f},{amperes:.9f},{volts:.5f},{rng.gauss(25, 0.05):.2f}\r\n"
    )


def clock(time):
    minutes, milliseconds = divmod(round(time * 1000), 60_000)
    return f"{minutes // 60}:{minutes % 60:02}:{milliseconds / 1000:06.3f}"


def in_hours(row):
    return "h\tmA\tV\n", lambda _, t, a, v, rng: row.format(t / 3600, a * 1e3, v)


# Each style is a header, and a function that writes a row.
STYLES = {
    "plain": (THREE + "\n", lambda _, t, a, v, rng: f"{t:.3f},{a:.9f},{v:.5f}\n"),
    "eight": (EIGHT + "\r\n", eight_columns),
    "exponents": (THREE + "\n", lambda _, t, a, v, rng: f"{t:.9E},{a:.6E},{v:.6E}\n"),
    # These are less usual. Trailing zeros are dropped, every digit or sign is kept, or notes vary.
    "trimmed": (THREE + "\n", lambda _, t, a, v, rng: f"{round(t, 3)},{round(a, 9)},{round(v, 5)}\n"),
    "shortest": (THREE + "\n", lambda _, t, a, v, rng: f"{t!r},{a!r},{v!r}\n"),
    "long": (THREE + "\n", lambda _, t, a, v, rng: f"{t:.18e},{a:.18e},{v:.18e}\n"),
    "signed": (THREE + "\n", lambda _, t, a, v, rng: f"{t:+.9E},{a:+.6E},{v:+.6E}\n"),
    "notes": (
        "note," + THREE + "\n",
        lambda _, t, a, v, rng: f'"{rng.randbytes(rng.randrange(30)).hex().replace("0", ",")}",{t:.3f},{a:.9f},{v:.5f}\n',
    ),
    # These are testers' own exports, which need `--formats testers.ini`.
    "hours": in_hours("{:.7f}\t{:.6f}\t{:.5f}\n"),
    "hours-exponents": in_hours("{:.15E}\t{:.6E}\t{:.6E}\n"),
    "hours-trimmed": in_hours("{:.10g}\t{:.7g}\t{:.6g}\n"),
    "hours-shortest": in_hours("{!r}\t{!r}\t{!r}\n"),
    "hours-long": in_hours("{:.18e}\t{:.18e}\t{:.18e}\n"),
    "hours-notes": (
        "note\th\tmA\tV\n",
        lambda _, t, a, v, rng: f'{rng.randbytes(rng.randrange(30)).hex().replace("0", " ")}\t{t / 3600:.15g}\t{a * 1e3:.6f}\t{v:.5f}\n',
    ),
    "minutes": (
        "min;uA;mV\n",
        lambda _, t, a, v, rng: f"{t / 60:.5f};{-a * 1e6:.3f};{v * 1e3:.2f}\n".replace(".", ","),
    ),
    "clock": (
        "clock;uA;mV\n",
        lambda _, t, a, v, rng: f"{clock(t)};{-a * 1e6:.3f};{v * 1e3:.2f}\n".replace(".", ","),
    ),
}


def write_log(path, style, seed):
    rng = random.Random(seed)
    header, row = STYLES[style]
    outages = {cycle for cycle in range(CYCLES) if rng.random() < 1 / 200}
    with open(path, "w", newline="") as log:
        log.write(header)
        for record, (time, amperes, volts) in enumerate(samples(rng, 600 + 40 * seed, CYCLES, 1.0), 1):
            cycle, seconds = divmod(time, CYCLE_SECONDS)
            if cycle not in outages or seconds > 900:
                log.write(row(record, time, amperes * rng.gauss(1, 1e-4) + rng.gauss(0, 5e-9), volts, rng))


def main(folder, *styles):
    styles = styles or ("plain", "eight", "exponents")
    paths = [Path(folder, f"recipe-{r:02}", f"cell-{c}.csv") for r in range(RECIPES) for c in range(CELLS)]
    for path in paths:
        path.parent.mkdir(parents=True, exist_ok=True)
    with multiprocessing.Pool() as pool:
        pool.starmap(write_log, [(paths[n], styles[n % len(styles)], n) for n in range(DISTINCT_LOGS)])
    for n in range(DISTINCT_LOGS, len(paths)):
        os.link(paths[n % DISTINCT_LOGS], paths[n])


if __name__ == "__main__":
    if len(sys.argv) < 2:
        sys.exit(__doc__)
    main(*sys.argv[1:])
