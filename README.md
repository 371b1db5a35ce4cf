# cycleff

Integrates battery tester logs into per-cycle charge losses, and ranks electrolyte recipes by coulombic efficiency, but only where the instruments can tell them apart.

## Try it

    stet build -o tmp/cycleff
    python3 examples/make_study.py tmp/study
    tmp/cycleff rank tmp/study --lower 3 --upper 4.2 --taper 0.00011 --max-gap 10 --gain-error 50 --offset-error 2e-8

The report begins like this. It goes on to capacity fade, the conditioning cycles, and what was left out and why.

    Normal cycles, up to cycle 12, the last complete one of baseline/a.csv
    rank  recipe      cells  cycles  efficiency %  loss ppm  ± ppm  scatter  tester
    1     vc-2-dtd-1      3      24       99.9391     608.8  161.2     19.7   141.5
    2=    vc-2            3      24       99.8793    1206.8  249.4    108.0   141.4
    2=    fec-2           3      24       99.8767    1233.1  160.3     18.9   141.4
    3     baseline        3      24       99.7407    2592.8  222.3     80.9   141.3

    Tied at rank 2: vc-2, fec-2

Two more commands print one log's cycles or steps as CSV. Each command has a `--help`.

    tmp/cycleff cycles tmp/study/vc-2/b.csv --lower 3 --upper 4.2 --max-gap 10
    tmp/cycleff steps tmp/study/vc-2/b.csv

It exits with 1 for a damaged log or a folder with no logs, 2 for a wrong option or a file that can't be read, and 3 if output was lost.

## What to give it

`rank` reads `FOLDER/RECIPE/CELL.csv`. A log is a CSV file whose header names the columns `time_s`, `current_a` and `voltage_v`, in any order and among any others. A positive current charges the cell. The log should begin with a fresh cell, and its time can't go backward.

| Option | Meaning |
|-|-|
| `--lower`, `--upper` | The cutoff voltages. A step has to end within `--margin` of its own, 0.01 V by default. |
| `--taper` | The current that a voltage hold ends at, or a little more. Give it if you use a hold, or one that was cut short will count as complete. |
| `--max-gap` | The longest normal wait between samples, in seconds. Keep it tight, since a shorter outage can't be seen. |
| `--gain-error`, `--offset-error` | The tester's current accuracy, in ppm of the reading and in amperes. A datasheet's "0.02% of full scale" on a 10 mA range is an offset of 2e-6. |
| `--rest-current` | Up to this current either way, the cell is resting. It's 1e-6 A by default, and has to be above the tester's noise. |
| `--conditioning` | How many complete cycles come before normal use, 3 by default. |
| `--through` | The last cycle to compare. Efficiency climbs with age, so by default every cell stops where the shortest test does, or at a later test's end if that ranks more recipes. Cells that don't get this far are left out. |

## How it decides

**Steps.** An interval belongs to the step of the sample that ends it: charge, rest or discharge, or a gap if it's longer than `--max-gap`. It's integrated as a trapezoid, except that the interval in which the tester switched takes the later sample's reading, and a gap counts for nothing.

**Cycles.** A cycle is complete if it has no gap, starts from a fresh or fully discharged cell, has one unbroken charge and one unbroken discharge that each end at their cutoff, and the log goes on past the discharge. Any other is interrupted.

A log can't show whether an outage hid whole cycles, so cycles are numbered as they appear in it. After an outage that hid a whole cycle, charge or discharge, the cell is older than its numbers say. It's then compared with younger cells, and its recipe may gain by that. If an outage was that long, take the log out, or set `--through` before it.

**What's compared.** A cell is left out unless it lasts to the last cycle, with two normal cycles by then. The cells compared are the rest, in recipes that still have two or more. A cycle counts only if it's normal in every one of them, since efficiency climbs with age and a cell would gain by missing an early cycle. So one cell's interruption costs all of them that cycle, and the report lists it. It takes two cycles that count to rank anything.

**Figures.** A cell's efficiency is the charge out over the charge in, across the cycles that count. Its fade is the least-squares slope of its discharge capacity over them, as a share of the first one's. A recipe's figures are the means of its cells', and its `cycles` column is their total.

**Uncertainty** is the sum of two parts:
- *scatter* is the 95% confidence interval of the mean across cells, by Student's t.
- *tester* is the worst case of the gain and offset errors, the current that flowed in rests, and not knowing when between two samples a step began or ended. More cells don't shrink it, but logging both sides of each switch does. It leaves out the error of sampling a curved current too sparsely.

It's never taken as less than 0.01 ppm, so that rounding doesn't part recipes when the tester's errors are given as 0.

**Ties.** Recipes whose ranges overlap share a rank, and so does a chain of them. The report names any pair inside a tie that can still be told apart.

## What's proved, and what's tested

Proved, for every input:
- Splitting samples puts each interval in exactly one step, and joining two parts' steps keeps that so. That each row of a file is read once, and that a step gets the right kind, are only tested.
- The cycles that a cell keeps for ranking are complete, as defined above, and come after its conditioning cycles. That no complete cycle is dropped is only tested.
- Every cell in a ranking is judged over the same cycle numbers. That each is one of the cell's normal cycles is checked on every call. Choosing the last cycle, the cells and the cycles that count is only tested, against a plain model, and so is working out the figures from just those cycles.
- Recipes whose ranges overlap get the same rank, and one is ranked above another only if its whole range is above the other's. A range whose low end no other straddles is ranked above all that it beats. Working out the ranges, and printing the report, are only tested.

Only tested:
- A step's charge and energy agree with a plain version, which adds the intervals exactly, to within **1e-14** of the sum of the intervals' magnitudes. That's tried on generated samples, and on a log of three million rows, where the output is also the same on one core as on all.
- Recipes whose cells behaved alike are tied, whichever of their cycles were interrupted, so long as they're ranked and no outage shifted the numbering.
- The vector parsers read what the plain one does, to the last bit, and a damaged log is refused with its first bad line.
- The true efficiency of a simulated cell is within the tester's limit, and more cells never shrink that limit.

Indexes and integer arithmetic that aren't proved safe are checked as the program runs.

## Speed

On four cores, a study of 120 logs and 190 million rows (10 GB, already in the page cache) is ranked in 0.8 seconds, using 6 MB of memory. Half of that time is the system copying the files. That's with AVX-512, and it takes twice as long with just AVX2. `python3 examples/make_load.py tmp/load` writes that study, in which a third of the logs have plain decimals, a third have eight columns with a quoted date, and a third have exponents.

It's fastest when most lines have their commas, points and signs in the same places as earlier ones, as fixed formats do. Otherwise a row takes longer:

| The log has | Time for a row |
|-|-|
| numbers that drop their trailing zeros | twice as long |
| free text that differs on every line, or lines of over 256 bytes | 4 times or more |
| numbers of over 16 digits, or blank lines throughout | about 10 times |

Memory grows by about 200 bytes for each step of the log that's being read, and about as much for each cycle in the study.
