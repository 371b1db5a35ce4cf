# cycleff

cycleff tells a battery team which electrolyte recipe loses the least charge. It reads the logs from a battery tester, and works out each cell's *coulombic efficiency*, which is the charge that the cell gave back over the charge that was put in. Then it ranks the recipes, and calls them tied wherever the instruments can't tell them apart.

## A first ranking

A *log* is a CSV file of one cell's time, current and voltage. A positive current charges the cell.

    time_s,current_a,voltage_v
    0.000,0.000999924,3.00000
    4.977,0.000999862,3.07947

A *study* is a folder that has a folder of logs for each recipe, as in `FOLDER/RECIPE/CELL.csv`. These commands build the program, write a made-up study and rank it:

    stet build -o tmp/cycleff
    python3 examples/make_study.py tmp/study
    tmp/cycleff rank tmp/study --lower 3 --upper 4.2 --taper 0.00011 --max-gap 10 --gain-error 50 --offset-error 2e-8

The report begins like this. It goes on to capacity fade, the conditioning cycles, and what was left out and why.

    Normal cycles, up to cycle 12, the last complete one of baseline/a.csv
    rank  recipe      cells  cycles  efficiency %  loss ppm  ± ppm  scatter  tester
    1     vc-2-dtd-1      3      24       99.9391     608.8  161.2     19.7   141.5
    2=    vc-2            3      24       99.8793    1206.8  249.4    108.0   141.4
    2=    fec-2           3      24       99.8767    1233.1  160.3     18.9   141.4
    3     baseline        3      24       99.7407    2592.8  222.3     80.9   141.3

    Tied at rank 2: vc-2, fec-2

Here vc-2-dtd-1 is best. In each cycle it loses 609 parts per million of its charge, give or take 161. That uncertainty is the *scatter* among its cells plus the most that the *tester* could be off by. The ranges of vc-2 and fec-2 overlap, so they're tied.

## Ranking your own cells

Each recipe needs at least two cells, and by default each cell needs five complete cycles: three for conditioning, and two to compare. A log's header names the three columns above, in any order and among any others. The log should begin with a fresh cell that charges first, and its time can't go backward. Read the [limits](#limits) before you rely on a result.

`rank` needs these options:

| Option | Meaning |
|-|-|
| `--lower`, `--upper` | The cutoff voltages. A step has to end within `--margin` of its own, 0.01 V by default. |
| `--max-gap` | The longest normal wait between samples, in seconds. Keep it tight, and shorter than any whole charge or discharge. |
| `--gain-error`, `--offset-error` | The tester's current accuracy, in ppm of the reading and in amperes. A datasheet's "0.02% of full scale" on a 10 mA range is an offset of 2e-6. |

The rest are optional:

| Option | Meaning |
|-|-|
| `--taper` | The current that a charge's voltage hold ends at, or a little more. Give it if you use a hold, or one that was cut short will count as complete. |
| `--discharge-taper` | The same for a hold at the end of a discharge, with no minus sign. A discharge that ends with a larger current is treated as one that missed `--lower`, so the next cycle is interrupted too. |
| `--rest-current` | Up to this current either way, the cell is resting. It's 1e-6 A by default, and has to be above the tester's noise. |
| `--conditioning` | How many complete cycles come before normal use, 3 by default. |
| `--through` | The last cycle to compare. Efficiency climbs with age, so by default every cell stops where the shortest test does, or at a later test's end if that ranks more recipes. Cells that don't get this far are left out. |
| `--exclude` | A log for `rank` to leave out, as below. It may be repeated. |
| `--formats` | A file that describes testers' own exports, as below. |

Two more commands print one log's cycles or steps as CSV. Each command has a `--help`.

    tmp/cycleff cycles tmp/study/vc-2/b.csv --lower 3 --upper 4.2 --max-gap 10
    tmp/cycleff steps tmp/study/vc-2/b.csv

| Exit code | Cause |
|-|-|
| 1 | A log is damaged, the study has no logs, two logs may be one cell, or a recipe is over 100% efficient. |
| 2 | An option is wrong, `--exclude` names no log, the formats file has a mistake, a file can't be read, or a link leads out of its folder. |
| 3 | Some output was lost. |

## Excluding a cell

`rank --exclude a/3.csv` leaves out a cell that you know is bad. Name its log exactly as reports write it. Anything else exits with 2, as in `a/4.csv: isn't a log in the study`.

The figures, the ranks, the last cycle and the cycles that count are those that you'd get by moving that file out of the study, so damage in it stops nothing. "Left out" says `a/3.csv: was excluded`, and doesn't list its interruptions.

It differs from moving the file in one way: a log in that recipe that's the same file, or has the same bytes, is the same cell, so it's left out too, and listed. So don't exclude a spare copy of a good cell, which counts only once anyway.

**Dropping a cell only because it disagrees makes its recipe look more certain than it is.** The scatter comes from the cells that remain, so recipes may be told apart that should be tied. Exclude a cell for a reason that you know of apart from its figures, such as a leak or a channel fault.

## Testers' own exports

All three commands read exports as they are, given `--formats FILE`. examples/export.txt has tabs between its cells:

    Export of channel 7
    Cell: 2" pouch, 25 °C
    Step  Run Time (h)  Ewe/V  I/mA
    1     0             3      500
    1     0.07          4      500
    2     0.14          4      0
    3     0.27          3.5    -250
    3     0.28          3      -250

examples/testers.ini describes its tester, among others:

    [bench-1]
    time = Run Time (h)
    time_unit = h
    current = I/mA
    current_unit = mA
    voltage = Ewe/V
    voltage_unit = V
    separator = tab
    extension = txt

So `tmp/cycleff steps examples/export.txt --formats examples/testers.ini` prints:

    step,kind,start_s,end_s,intervals,charge_mah,energy_mwh,end_a,end_v
    1,charge,0,252,1,35,122.5,0.5,4
    2,rest,252,504,1,0,0,0,4
    3,discharge,504,1008,2,-35,-121.875,-0.25,3

| Key | Value |
|-|-|
| `time`, `current`, `voltage` | A column's name, whose ASCII letters may be in any case. Required. |
| `time_unit` | `s`, `min`, `h` or `clock`. Required. A clock time is like `125:03:07.5`: any hours, two digits each for minutes and seconds, both below 60, and an optional fraction. |
| `current_unit` | `A`, `mA` or `uA`. Required. |
| `voltage_unit` | `V` or `mV`. Required. |
| `separator` | `comma` (default), `semicolon` or `tab` |
| `decimal` | `point` (default) or `comma`, which needs another separator. With `comma`, a point in a reading is damage. |
| `charge` | A charging current's sign: `positive` (default) or `negative` |
| `extension` | Such as `txt`. The default is `csv`. |

Blank lines, and those that begin with `#`, are passed over. A mistake is reported with its line, as in `testers.ini: line 11: [bench-2] has no current_unit`.

**Headers.** A log's header is the first of its first 1,000 lines that has all three columns of some format, whatever the log's extension. The lines above it may hold any bytes. A header of `time_s`, `current_a` and `voltage_v` on line 1 is read as usual, unless a format fits it, so a study may mix both, even within a recipe. A log with neither is damaged, and so is one whose header fits two formats. Messages count lines from the top of the file, and name columns as the format does.

**Readings** convert as decimals, so 0.07 h is exactly 252 s, and 0.13 mA is within `--taper 0.00013`. Options, limits and output stay in seconds, amperes and volts, and a positive current there still charges the cell.

**Studies.** `rank` takes `.csv` and every format's extension, in any case. Two logs in a recipe whose names differ only in their extensions stop it unless they have the same bytes or one is excluded, as in `a/1.txt: may be the same cell as a/1.csv`. One may be a rewritten log beside its export. That holds even if one is a link to a third log, or a copy of it.

## How it decides

**Cells.** Each log is one cell, unless it's a link to an earlier log in its recipe, by name, or has the same bytes as one. Then it's listed as left out. A link that leads out of its folder isn't followed, and stops the command unless it's an excluded log.

**Steps.** An interval belongs to the step of the sample that ends it: charge, rest or discharge, or a gap if it's longer than `--max-gap`. It's integrated as a trapezoid, except that the interval in which the tester switched takes the later sample's reading, and a gap counts for nothing.

**Cycles.** A cycle is complete if it has no gap, starts from a fresh or fully discharged cell, has one unbroken charge and then one unbroken discharge that each move something and end at their cutoff, and the log goes on past the discharge. Any other is interrupted. The first `--conditioning` complete cycles are for conditioning, and the later ones are *normal*.

Where a taper is given, a step's last sample has to be within it. If its last two samples are a change of rate, as defined below, and no more than a second apart, both have to be, since the last may have caught the current shutting off.

A *reversal* is a charge or discharge that lasts no longer than `--max-gap`, moves no more than half as much charge as the largest charge or discharge in its log, ends more than `--margin` from its own cutoff, and lies between two steps of the opposite kind, rests aside. It neither begins a cycle nor lets the next charge begin one, so later cycles keep their numbers. The cycle that it falls in is interrupted as `paused`, unless it has a gap or is unfinished. One in a charge's first moments may cost the cycle before it too.

A wait, a voltage or a change of rate that's exactly at its limit is within it. To allow for rounding, `--max-gap` and `--margin` stretch by 1e-15 of the time or the voltage, which is 2 microseconds on a clock that counts from 1970.

**What's compared.** A cell is left out unless it lasts to the last cycle, with two normal cycles by then. The cells compared are the rest, in recipes that still have two or more. A cycle counts only if it's normal in every one of them, since efficiency climbs with age and a cell would gain by missing an early cycle. So one cell's interruption costs all of them that cycle, and the report lists it. It takes two cycles that count to rank anything.

**Figures.** A cell's efficiency is the charge out over the charge in, across the cycles that count. Its fade is the least-squares slope of its discharge capacity over them, as a share of the first one's. A recipe's figures are the means of its cells', and its `cycles` column is their total. Its *lost mAh* is what the conditioning cycles lost, as a mean over its compared cells that have no interrupted cycle before their last conditioning one. With no such cell, it's `-`.

**Uncertainty** is the sum of two parts:
- *scatter* is the 95% confidence interval of the mean across cells, by Student's t.
- *tester* is the worst case, to first order, of the gain and offset errors, the current that flowed in rests, and not knowing when between two samples a step began, ended or changed its rate. A change of rate is two consecutive samples that both charge or both discharge, with currents that differ by over a quarter of the larger, and it adds half the difference times the wait. The limit is the mean of the cells' own limits, so more cells don't average it away, but logging both sides of each switch shrinks it.

It's never taken as less than 0.01 ppm, so that rounding doesn't part recipes when the tester's errors are given as 0.

**Fade's ±** is the scatter of the cells' fades, plus a part for the tester. A discharge's capacity is unsure by the larger of the two amounts that the tester's limit takes for when it began and when it ended, plus those for its changes of rate. A cell's part is the most that those could move its slope over the cycles that count, as a share of the first one's capacity as it was measured. A recipe's part is the mean of its cells'. Gain, offset and rests add nothing to it, and it has no effect on ranks.

**Ties.** Recipes whose ranges overlap share a rank, and so does a chain of them. The report names any pair inside a tie that can still be told apart.

**Over 100%.** If a recipe that would be ranked is over 100% efficient by more than its uncertainty, whatever the cause, `rank` prints no report. It names the first such recipe by name: `a: is over 100% efficient, so its cells may discharge first`. `cycles` lists any efficiency.

## Limits

**What a log can't show**
- Cells have to charge first. One that discharges first, as an anode half cell does, is caught only by a figure over 100%. A recipe whose range reaches down to 100% is ranked, whichever way its cells cycle.
- An outage that's no longer than `--max-gap` can't be seen, so the current counts as if it had kept flowing.
- Cycles are numbered as they appear in the log. After an outage that hid a whole cycle, charge or discharge, the cell is older than its numbers say. It's then compared with younger cells, and its recipe may gain by that. A current that reverses for longer than `--max-gap`, or that isn't a reversal for another reason, counts as an extra cycle, and the recipe may lose by that. In either case, exclude the log, or set `--through` before it.
- A brief step that stops early enough passes for a reversal, so `--max-gap` should be shorter than any whole charge or discharge. Otherwise two cycles may become one, so that the later ones are numbered too low, and the recipe may gain by that.
- Even with a taper, a hold that was cut short can pass for a finished one, if its shut-off is logged over a second later, over several samples, or as a fall of a quarter or less.
- The uncertainty leaves out changes of current of a quarter or less, and any that came and went between two samples. Those can add up to far more than the tester's limit, so sample a voltage hold closely, and log both sides of any change of rate.

**What's compared**
- A test that's continued in a second file counts as two cells. So does one that's exported under two names, such as `1.csv` and `1-raw.txt`, or that has a copy which differs by even a byte, as one that was saved again or taken while the test ran may. That makes its recipe look more certain than it is.
- An excluded cell still counts through such a copy, through its export, or through any copy in another recipe.
- A recipe that isn't ranked can still set the last cycle, and so cut the comparison short for the others. `--through` avoids that.
- One accuracy covers all testers, so give the worst one's `--gain-error` and `--offset-error`.

**Reading files**
- A header that ends in a separator, over rows that don't, is refused.
- A last line with no newline is read as it stands, so `1.0E-03` that was cut to `1.0` is read as 1.
- Currents need signs. An export that has only their sizes, with the direction in another column, reads as if the current never turned.
- `rank` can exit with 102 under a low limit on open files. That's been seen with `ulimit -n` at 32, 64 and 72, on four cores.

**Links**
- A link to a recipe's folder, such as `best -> a`, is ranked as a recipe of its own. An excluded link that leads out of that folder then still stops `rank`, under its second name.
- The program may not ask where its working folder is. That matters only if you name the study by a relative path that goes through a link, and it holds a link to a full path. Naming the study by its full path avoids both of these cases:
  - With `latest -> study` and `rank latest`, a link to `/elsewhere/latest/a/1.csv` is refused with 2, but with a message that's meant for programmers. Excluding the link doesn't help.
  - With `data -> /mnt/data` and `rank data/study`, a link to `$PWD/data/study/a/1.csv` is said to lead out, though it comes back.

## What's proved, and what's only tested

What's proved holds for every input, in runs that don't panic. Indexes and integer arithmetic that aren't proved safe are checked as the program runs. `stet prove --thorough` checks the proofs, and `stet test --thorough --scripts` runs the tests.

### Proved

- **Readings are in range and in order.** Every number that reaches a step is within ±1e15, and time never goes back. A log is read in pieces, which cover it with no gap or overlap, and joining two of them loses no row, repeats none and keeps any damage. A header that fits two formats is refused, and one that fits just one gets that format.
- **Each interval is in exactly one step, of the right kind.** So a wait that's longer than `--max-gap`, beyond the allowance for rounding, is always a gap.
- **Cycles are found and judged as described above.** They run end to end from the first charge, and a cycle's charge in and out are the sums of its own steps. A cycle is interrupted exactly when it isn't complete, and so whenever it has a reversal or misses a taper that you gave. The first complete ones are for conditioning. A step that moves over half as much charge as its log's largest is never taken for a reversal. The reason that's given for an interruption is only tested.
- **Only the cycles that count are ranked.** The last cycle, the cells compared and the cycles that count are as described above. A recipe's efficiency, capacity, fade and uncertainties come from those cycles of its compared cells, and never from an interrupted or a conditioning one. If two cycles count, every recipe that's compared is ranked, unless one that's over 100% stops the command.
- **Recipes whose ranges overlap are tied.** One is ranked above another only if its whole range is above the other's. However many cells a recipe has, its tester's limit is never below that of its best cell.
- **No report ranks a recipe that's over 100% efficient by more than its uncertainty,** and the check for that picks out no other recipe.
- **No log is read as a cell under a name that you excluded.** The list of excluded logs has every such name, and no other.

### Only tested

- **Logs are read as they were written.** Every row reaches the steps with its own numbers, and damage stops the command at the first bad line. The two fast readers agree with the plain one to the last bit. The fastest one's rounding also rests on an argument in src/digits.stet, and every number that's too near a tie for that argument is tested. Cutting a log short never gains it a complete cycle, unless its last discharge started again after the cut, or it took a large step after the cut to make an earlier one a reversal.
- **An export gives exactly the readings of the same log in seconds, amperes and volts.** Reading the formats file, finding the header and telling whether it fits a format are only tested too.
- **A step's charge and energy agree with exact arithmetic, to within 1e-14 of all that flowed** in either direction. That's tried on logs of up to three million rows. It starts from the numbers as they're read into floats, which can move a step's length by 0.2 microseconds on a clock that counts from 1970. It doesn't hold for amounts near 1e-308, where floats run out.
- **The figures match cases whose answers are known.** The proofs take the formulas for a mean, a slope, the scatter and the tester's errors as they are, and don't cover a cycle's energy or the conditioning figures. In simulated cells, the true efficiency is within the tester's limit and the true fade is within its ±, to first order.
- **Recipes whose cells behaved alike are tied,** whichever of their cycles were interrupted, so long as they're ranked and their numbering wasn't shifted as the limits describe. Adding reversals to complete cycles changes no cycle's number. Recipes that are clearly apart aren't tied.
- **The right files become cells.** That covers finding the logs, giving each its name and recipe, telling which links lead out and which logs may be one cell, and counting a link or a copy once. Excluding a log leaves out its links and copies in that recipe, and ranks the rest as if it had been moved out.
- **The commands do what they're told, and print what was worked out.** That covers the options, the report, its lists of what was left out and why, and every message and exit code.

## Speed

On four cores, a study of 120 logs and 190 million rows (10 GB, already in the page cache) is ranked in 0.8 seconds, using 6 MB of memory. Half of that time is the system copying the files. That's with AVX-512, and it takes twice as long with just AVX2. `python3 examples/make_load.py tmp/load` writes that study, in which a third of the logs have plain decimals, a third have eight columns with a quoted date, and a third have exponents.

It's fastest when most lines have their commas, points and signs in the same places as earlier ones, as fixed formats do. Otherwise a row takes longer:

| The log has | Time for a row |
|-|-|
| numbers that drop their trailing zeros | twice as long |
| numbers that keep changing their width, as between 999.98 and 1000.02 | 2 to 3 times |
| free text that differs on every line, or lines of over 256 bytes | 4 times or more |
| numbers of over 16 digits, or blank lines throughout | about 10 times |

An export takes up to about 1.7 times as long as a log that's written alike in seconds, amperes and volts, byte for byte, unless it has clock times. These are scaled from studies of 1 to 3 GB, on four faster cores, which rank the study above in 0.3 seconds:

| The export has | Seconds for 10 GB | The same kind of log, in seconds, amperes and volts |
|-|-|-|
| hours, mA and tabs, with fixed places | 0.45 | 0.43 |
| exponents | 0.4 | 0.35 |
| minutes, uA and decimal commas, with a current that keeps changing its width | 0.95 | 1.3 |
| numbers that drop their trailing zeros | 1.6 | 1.4 |
| free text that differs on every line | 1.6 | 1.1 |
| numbers of 19 digits | 4.2 | 2.5 |
| clock times | 5.7 | 0.43 |

`python3 examples/make_load.py tmp/exports hours` writes a study of the first kind, to rank with `--formats examples/testers.ini`. That script names the other styles.

Memory grows by about 200 bytes for each step of the log that's being read, and about as much for each cycle in the study.
