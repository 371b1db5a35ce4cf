# cycleff

Integrates battery tester logs into per-cycle charge losses, and ranks electrolyte recipes by coulombic efficiency, but only where the instruments can tell them apart.

## Try it

    stet build -o tmp/cycleff
    python3 examples/make_study.py tmp/study
    tmp/cycleff rank tmp/study --lower 3 --upper 4.2 --taper 0.00011 --max-gap 10 --gain-error 50 --offset-error 2e-8

The report begins like this. It goes on to capacity fade, the conditioning cycles, and what was left out and why.

    Normal cycles, up to cycle 12, the last complete one of baseline/a.csv
    rank  recipe      cells  cycles  efficiency %  loss ppm  ± ppm  scatter  tester
    1     vc-2-dtd-1      3      24       99.9391     608.8  161.2     19.7   141.5
    2=    vc-2            3      24       99.8793    1206.8  249.4    108.0   141.4
    2=    fec-2           3      24       99.8767    1233.1  160.3     18.9   141.4
    3     baseline        3      24       99.7407    2592.8  222.3     80.9   141.3

    Tied at rank 2: vc-2, fec-2

Two more commands print one log's cycles or steps as CSV. Each command has a `--help`.

    tmp/cycleff cycles tmp/study/vc-2/b.csv --lower 3 --upper 4.2 --max-gap 10
    tmp/cycleff steps tmp/study/vc-2/b.csv

It exits with 1 for a damaged log, a folder with no logs, two logs that may be one cell or a recipe that's over 100% efficient, 2 for a wrong option, an `--exclude` that names no log, a mistake in a formats file, a file that can't be read or a link out of its folder, and 3 if output was lost.

## What to give it

`rank` reads `FOLDER/RECIPE/CELL.csv`. Each file is one cell, unless it's a link to an earlier log in its recipe, by name, or has the same bytes as one. Then it's listed as left out. A copy that differs by even a byte, as one that was saved again or taken while the test ran may, still counts as a cell. A link that leads out of its folder isn't followed, and stops the command unless it's an excluded log.

The program may not ask where its working folder is. That matters only if you name the study by a relative path that goes through a link, and it holds a link to a full path. Naming the study by its full path avoids both of these cases:
- With `latest -> study` and `rank latest`, a link to `/elsewhere/latest/a/1.csv` is refused with 2, but with a message that's meant for programmers.
- With `data -> /mnt/data` and `rank data/study`, a link to `$PWD/data/study/a/1.csv` is said to lead out, though it comes back.

Without `--formats`, a log is a CSV file whose header names the columns `time_s`, `current_a` and `voltage_v`, in any order and among any others. A positive current charges the cell. The log should begin with a fresh cell, and its time can't go backward. A last line with no newline is read as it stands, so `1.0E-03` that was cut to `1.0` is read as 1.

**Cells have to charge first.** A log can't show which way its cell cycles, so one that discharges first, as an anode half cell does, is caught only by a figure over 100%. If a recipe that would be ranked is over that by more than its uncertainty, `rank` prints no report, and names the first such recipe by name: `a: is over 100% efficient, so its cells may discharge first`. Any other cause of such a figure stops it too. A recipe whose range reaches down to 100% is ranked, whichever way its cells cycle, and `cycles` lists any efficiency.

| Option | Meaning |
|-|-|
| `--lower`, `--upper` | The cutoff voltages. A step has to end within `--margin` of its own, 0.01 V by default. |
| `--taper` | The current that a charge's voltage hold ends at, or a little more. Give it if you use a hold, or one that was cut short will count as complete. |
| `--discharge-taper` | The same for a hold at the end of a discharge, with no minus sign. A discharge that ends with a larger current is treated as one that missed `--lower`, so the next cycle is interrupted too. |
| `--max-gap` | The longest normal wait between samples, in seconds. Keep it tight, since a shorter outage can't be seen, and shorter than any whole charge or discharge. |
| `--gain-error`, `--offset-error` | The tester's current accuracy, in ppm of the reading and in amperes. A datasheet's "0.02% of full scale" on a 10 mA range is an offset of 2e-6. |
| `--rest-current` | Up to this current either way, the cell is resting. It's 1e-6 A by default, and has to be above the tester's noise. |
| `--conditioning` | How many complete cycles come before normal use, 3 by default. |
| `--through` | The last cycle to compare. Efficiency climbs with age, so by default every cell stops where the shortest test does, or at a later test's end if that ranks more recipes. Cells that don't get this far are left out. |
| `--exclude` | A log for `rank` to leave out, as below. It may be repeated. |
| `--formats` | A file that describes testers' own exports, as below. |

## Excluding a cell

`rank --exclude a/3.csv` leaves out a cell that you know is bad. Name its log exactly as reports write it. Anything else exits with 2, as in `a/4.csv: isn't a log in the study`.

The figures, the ranks, the last cycle and the cycles that count are those that you'd get by moving that file out of the study, so damage in it stops nothing. "Left out" says `a/3.csv: was excluded`, and doesn't list its interruptions.

It differs from moving the file in one way: a log in that recipe that's the same file, or has the same bytes, is the same cell, so it's left out too, and listed. So don't exclude a spare copy of a good cell, which counts only once anyway.

**Dropping a cell only because it disagrees makes its recipe look more certain than it is.** The scatter comes from the cells that remain, so recipes may be told apart that should be tied. Exclude a cell for a reason that you know of apart from its figures, such as a leak or a channel fault.

## Testers' own exports

All three commands read exports as they are, given `--formats FILE`. examples/export.txt has tabs between its cells:

    Export of channel 7
    Cell: 2" pouch, 25 °C
    Step  Run Time (h)  Ewe/V  I/mA
    1     0             3      500
    1     0.07          4      500
    2     0.14          4      0
    3     0.27          3.5    -250
    3     0.28          3      -250

examples/testers.ini describes its tester, among others:

    [bench-1]
    time = Run Time (h)
    time_unit = h
    current = I/mA
    current_unit = mA
    voltage = Ewe/V
    voltage_unit = V
    separator = tab
    extension = txt

So `tmp/cycleff steps examples/export.txt --formats examples/testers.ini` prints:

    step,kind,start_s,end_s,intervals,charge_mah,energy_mwh,end_a,end_v
    1,charge,0,252,1,35,122.5,0.5,4
    2,rest,252,504,1,0,0,0,4
    3,discharge,504,1008,2,-35,-121.875,-0.25,3

| Key | Value |
|-|-|
| `time`, `current`, `voltage` | A column's name, whose ASCII letters may be in any case. Required. |
| `time_unit` | `s`, `min`, `h` or `clock`. Required. A clock time is like `125:03:07.5`: any hours, two digits each for minutes and seconds, both below 60, and an optional fraction. |
| `current_unit` | `A`, `mA` or `uA`. Required. |
| `voltage_unit` | `V` or `mV`. Required. |
| `separator` | `comma` (default), `semicolon` or `tab` |
| `decimal` | `point` (default) or `comma`, which needs another separator. With `comma`, a point in a reading is damage. |
| `charge` | A charging current's sign: `positive` (default) or `negative` |
| `extension` | Such as `txt`. The default is `csv`. |

Blank lines, and those that begin with `#`, are passed over. A mistake is reported with its line, as in `testers.ini: line 11: [bench-2] has no current_unit`.

**Headers.** A log's header is the first of its first 1,000 lines that has all three columns of some format, whatever the log's extension. The lines above it may hold any bytes. A header of `time_s`, `current_a` and `voltage_v` on line 1 is read as usual, unless a format fits it, so a study may mix both, even within a recipe. A log with neither is damaged, and so is one whose header fits two formats. Messages count lines from the top of the file, and name columns as the format does.

**Readings** convert as decimals, so 0.07 h is exactly 252 s, and 0.13 mA is within `--taper 0.00013`. Options, limits and output stay in seconds, amperes and volts, and a positive current there still charges the cell.

**Studies.** `rank` takes `.csv` and every format's extension, in any case. Two logs in a recipe whose names differ only in their extensions stop it unless they have the same bytes or one is excluded, as in `a/1.txt: may be the same cell as a/1.csv`. One may be a rewritten log beside its export. That holds even if one is a link to a third log, or a copy of it.

**Limits**
- One accuracy covers all testers, so give the worst one's `--gain-error` and `--offset-error`.
- Currents need signs. An export that has only their sizes, with the direction in another column, reads as if the current never turned.
- One cell that's exported under two names, such as `1.csv` and `1-raw.txt`, counts twice. That makes its recipe look more certain than it is.

## How it decides

**Steps.** An interval belongs to the step of the sample that ends it: charge, rest or discharge, or a gap if it's longer than `--max-gap`. It's integrated as a trapezoid, except that the interval in which the tester switched takes the later sample's reading, and a gap counts for nothing.

**Cycles.** A cycle is complete if it has no gap, starts from a fresh or fully discharged cell, has one unbroken charge and then one unbroken discharge that each move something and end at their cutoff, and the log goes on past the discharge. Any other is interrupted.

Where a taper is given, a step's last sample has to be within it. If its last two samples are a change of rate, as defined below, and no more than a second apart, both have to be, since the last may have caught the current shutting off. A shut-off that's logged later, or over several samples, can still pass for a finished hold. So can one whose sample is down by only a quarter or less.

A *reversal* is a charge or discharge that lasts no longer than `--max-gap`, moves no more than half as much charge as the largest charge or discharge in its log, ends more than `--margin` from its own cutoff, and lies between two steps of the opposite kind, rests aside. It neither begins a cycle nor lets the next charge begin one, so later cycles keep their numbers. The cycle that it falls in is interrupted as `paused`, unless it has a gap or is unfinished. One in a charge's first moments may cost the cycle before it too.

A brief step that stops early enough still passes for a reversal, so **`--max-gap` should be shorter than any whole charge or discharge.** Otherwise two cycles may become one, so that the later ones are numbered too low, and the recipe may gain by that.

A wait, a voltage or a change of rate that's exactly at its limit is within it. To allow for rounding, `--max-gap` and `--margin` stretch by 1e-15 of the time or the voltage, which is 2 microseconds on a clock that counts from 1970.

A log can't show whether an outage hid whole cycles, so cycles are numbered as they appear in it. After an outage that hid a whole cycle, charge or discharge, the cell is older than its numbers say. It's then compared with younger cells, and its recipe may gain by that. A current that reverses for longer than `--max-gap`, or that isn't a reversal for another reason, does the opposite: it counts as an extra cycle, and the recipe may lose by that. In either case, take the log out, or set `--through` before it.

**What's compared.** A cell is left out unless it lasts to the last cycle, with two normal cycles by then. The cells compared are the rest, in recipes that still have two or more. A cycle counts only if it's normal in every one of them, since efficiency climbs with age and a cell would gain by missing an early cycle. So one cell's interruption costs all of them that cycle, and the report lists it. It takes two cycles that count to rank anything.

**Figures.** A cell's efficiency is the charge out over the charge in, across the cycles that count. Its fade is the least-squares slope of its discharge capacity over them, as a share of the first one's. A recipe's figures are the means of its cells', and its `cycles` column is their total. Its *lost mAh* is what the conditioning cycles lost, as a mean over its compared cells that have no interrupted cycle before their last conditioning one. With no such cell, it's `-`.

**Uncertainty** is the sum of two parts:
- *scatter* is the 95% confidence interval of the mean across cells, by Student's t.
- *tester* is the worst case, to first order, of the gain and offset errors, the current that flowed in rests, and not knowing when between two samples a step began, ended or changed its rate. A change of rate is two consecutive samples that both charge or both discharge, with currents that differ by over a quarter of the larger, and it adds half the difference times the wait. The limit is the mean of the cells' own limits, so more cells don't average it away, but logging both sides of each switch shrinks it. It leaves out smaller changes of current, and any that came and went between two samples. Those can add up to far more than the limit, so sample a voltage hold closely, and log both sides of any change of rate.

It's never taken as less than 0.01 ppm, so that rounding doesn't part recipes when the tester's errors are given as 0.

**Fade's ±** is the scatter of the cells' fades, plus a part for the tester. A discharge's capacity is unsure by the larger of the two amounts that the tester's limit takes for when it began and when it ended, plus those for its changes of rate. A cell's part is the most that those could move its slope over the cycles that count, as a share of the first one's capacity as it was measured. A recipe's part is the mean of its cells'. Gain, offset and rests add nothing to it, and it has no effect on ranks.

**Ties.** Recipes whose ranges overlap share a rank, and so does a chain of them. The report names any pair inside a tie that can still be told apart.

## What's proved, and what's tested

The proofs hold for every input, in runs that don't panic. Each entry says where its proof stops.

**Reading a log**

A log is read in pieces, by a plain reader and two faster ones.
- Proved: every number that reaches a step is within ±1e15, and time never goes back, whichever reader took it.
- Proved: the pieces cover the log from its header on, with no gap or overlap. A piece with no damage counts every line that begins in it, unless the file is rewritten meanwhile. Joining two pieces loses no row, repeats none, and keeps any damage.
- Proved: the plain reader stops at the first line that isn't blank or valid, and has a sample for each valid line before it. It refuses a valid line only if its time goes backward.
- Proved: the fastest reader takes only whole lines, with a sample for each. Each differs from a valid line only in its digits, an exponent's sign, and the text of other columns. The proof lets a comma stand for that sign.
- Only tested: which lines are valid, and that every row reaches the steps, in order, with the numbers that were written in it.
- Only tested: the faster readers refuse what the plain one does, that comma included, and read the same numbers to the last bit.
- Only tested: damage stops the command, which names the first bad line. Cutting a log short never gains it a complete cycle, unless its last discharge started again after the cut, or it took a large step after the cut to make an earlier one a reversal.
- Exact rounding in the fastest reader rests on an argument, in digits.stet, that its error is under 2^-99. Every quotient within 2^-96 of a tie is tested.

**Reading an export**
- The proofs above hold for exports too, of their readings once converted, and of their lines once these have commas and points.
- Proved: converting a line's punctuation turns each separator into a comma and each decimal mark into a point, leaves no other comma or point, and changes nothing else.
- Proved: a line that fits two formats is refused, and one that fits just one gets that format. One that fits none is a header only if it's line 1, and has the usual three names or there are no formats. Whether a line fits a format is only tested, as are trying the lines in order and refusing a log that has no header.
- Only tested: an export gives exactly the readings of the same log in seconds, amperes and volts, and a damaged one is refused at the same row. Each reader is checked against exact fractions, in the built program too. The argument about rounding covers minutes and hours, and so does the test of near ties.
- Only tested: reading the formats file.

**Steps**
- Proved: each interval is in exactly one step, of the right kind, so a wait longer than `--max-gap`, by more than the allowance for rounding, is always a gap. A step starts and ends at its own rows, and its neighbors are of other kinds. That holds wherever the pieces meet.
- Only tested: a step's charge and energy agree with exact arithmetic to within **1e-14** of all that flowed, in either direction. That's tried on generated samples, on a trickle after a surge in thousands of parts, and on a log of three million rows, where the output is also the same on one core as on all. It starts from the numbers as they're read, into floats: on a clock that counts from 1970, that can move a step's length by 0.2 microseconds, or 7e-11 of an hour. It doesn't hold for amounts near 1e-308, where floats run out.

**Cycles**
- Proved: the cycles run end to end from the first charge, and no two share a step. Each runs up to the first charge after its discharge, reversals aside.
- Proved: a step that moves over half as much charge as its log's largest is never taken for a reversal, so such a charge never shares a cycle with such a discharge before it.
- Proved: a cycle is interrupted exactly when it isn't complete, as defined above, and so whenever it has a reversal. The first complete ones are for conditioning, and all the rest are normal.
- Proved: no cycle is kept for ranking if its charge ends above `--taper` or its discharge above `--discharge-taper`, where those are given. That goes by the step's last sample, and by the one before it too if they're a change of rate within a second, so it has the limits above.
- Proved: a cell keeps every cycle under its own status. A cycle's charge in and out are the sums of its own charge and discharge steps.
- Only tested: the reason that's given for an interruption, and a cycle's energy. That adding reversals to complete cycles changes no cycle's number.

**What's compared**
- Proved: the last cycle, the cells compared and the cycles that count are just as described above. If two cycles count, every recipe that's compared is ranked, unless one that's over 100% stops the command, and otherwise none is.
- Proved: a cell's efficiency, tester's limit, capacity, fade and the tester's part of fade's ± are worked out from the cycles that count and no others, so never from an interrupted or a conditioning one. A recipe's figures come from all of its cells that are compared, and no others.
- Only tested: the formulas for a mean, a slope, the scatter, the tester's limit and its part of fade's ±, which those proofs take as they are. The lists of what's left out, and the conditioning figures.
- Only tested: recipes whose cells behaved alike are tied, whichever of their cycles were interrupted, so long as they're ranked and their numbering wasn't shifted as described above.

**Excluded logs**
- Proved: no log is read as a cell under a name that you excluded. That each name goes with the right file is only tested.
- Proved: the list of excluded logs has every name that you excluded, and no other. Printing that list in the report is only tested.
- Only tested: an exact copy of an excluded log in its recipe, or a link to it there, is left out too. A copy in another recipe, one that differs by a byte, or the same cell's export still counts.
- Only tested: any log can be excluded, and the rest are ranked as if it had been moved out.

**Uncertainty and ties**
- Proved: a recipe is ranked above another only if its whole range is above the other's, so those whose ranges overlap are tied. That `rank` doesn't also tie recipes that are clearly apart is proved for the step that turns ranges into ranks, and only tested as a whole.
- Proved: no report ranks a recipe that's over 100% efficient by more than its uncertainty, and the check for that picks out no other recipe. The message, the exit code and which of several is named are only tested.
- Proved: however many cells a recipe has, its tester's limit is never below that of its best cell.
- Only tested: when simulated cells of different sizes share the tester's worst errors, their true mean efficiency is within that limit of the reported one, to first order. So is that of a cell whose rate changed by over a quarter, at any moment between two samples.
- Only tested: the true fade is within its ±, to first order, whenever between two samples each discharge began, changed its rate and ended.

Finding the logs, putting each in its recipe, counting a linked or copied one once, telling which may be one cell, telling which links lead out, passing on the options and printing the report are only tested. Indexes and integer arithmetic that aren't proved safe are checked as the program runs.

## Speed

On four cores, a study of 120 logs and 190 million rows (10 GB, already in the page cache) is ranked in 0.8 seconds, using 6 MB of memory. Half of that time is the system copying the files. That's with AVX-512, and it takes twice as long with just AVX2. `python3 examples/make_load.py tmp/load` writes that study, in which a third of the logs have plain decimals, a third have eight columns with a quoted date, and a third have exponents.

It's fastest when most lines have their commas, points and signs in the same places as earlier ones, as fixed formats do. Otherwise a row takes longer:

| The log has | Time for a row |
|-|-|
| numbers that drop their trailing zeros | twice as long |
| numbers that keep changing their width, as between 999.98 and 1000.02 | 2 to 3 times |
| free text that differs on every line, or lines of over 256 bytes | 4 times or more |
| numbers of over 16 digits, or blank lines throughout | about 10 times |

An export takes up to about 1.7 times as long as a log that's written alike in seconds, amperes and volts, byte for byte, unless it has clock times. These are scaled from studies of 1 to 3 GB, on four faster cores, which rank the study above in 0.3 seconds:

| The export has | Seconds for 10 GB | The same kind of log, in seconds, amperes and volts |
|-|-|-|
| hours, mA and tabs, with fixed places | 0.45 | 0.43 |
| exponents | 0.4 | 0.35 |
| minutes, uA and decimal commas, with a current that keeps changing its width | 0.95 | 1.3 |
| numbers that drop their trailing zeros | 1.6 | 1.4 |
| free text that differs on every line | 1.6 | 1.1 |
| numbers of 19 digits | 4.2 | 2.5 |
| clock times | 5.7 | 0.43 |

`python3 examples/make_load.py tmp/exports hours` writes a study of the first kind, to rank with `--formats examples/testers.ini`. That script names the other styles.

Memory grows by about 200 bytes for each step of the log that's being read, and about as much for each cycle in the study.
