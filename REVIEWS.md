# Reviews

## 2027-01-07, at 73ecca1

Every `rank` below has `--lower 3 --upper 4.2 --max-gap 600 --conditioning 1 --gain-error 10 --offset-error 0`.

### Tried, with nothing found
- 11,000 generated exports, in every unit and punctuation, a third of them damaged, against readings from exact fractions.
- 1,500 studies with gaps, pauses and reversals, against a model of the last cycle, loss, uncertainty, fade and ranks.
- 2,500 studies with `--exclude`, against moving those files out. Names with commas, spaces, dashes and accents.
- A log that's replaced, cut or growing while it's read, one that's doubled, one that ends in 300 MB of NULs, pipes, and a study inside a study.
- 10 million rows, 20,000 logs with half excluded, and 400 cells of 3,000 to 5,000 cycles with outages. None took over 2 s.

### Bugs, worst first

**1. A hold that was cut short is ranked, if one sample catches the current as it shuts off.**
- Input: `--discharge-taper 0.1`, and recipes a and b, each with two cells of four cycles. A cycle charges at 1 A for 500 s, discharges at 1 A for 400 s (399.99 s in the second cell), holds 3 V while the current falls by 0.01 A every 2 s to 0.1 A, and rests. Both sides of each switch are logged. In b's cycle 4 the hold stops at 0.5 A, and 0.01 s later comes one sample of -0.02 A at 3.005 V, and then the rest.
- Right: cycle 4 doesn't count, and they tie, as they do without that sample. Rule 11 in NOTES.md says that such a cycle never counts. README.md's test, the step's last current, is met, so the owner may prefer to narrow the rule.
- Got: b loses by 15,998 ppm at ±148, with "Every recipe can be told from the others", and nothing is listed as left out. Such a sample gets a charge's hold past `--taper` too.

**2. `rank` crashes at random under a low limit on open files.** Minor, since few machines have such a limit.
- Input: 40 recipes of 3 logs, on four cores, after `ulimit -n 64` (hard and soft).
- Right: the report, as it gives under a limit of 20 or 80, or else one of README.md's exit codes.
- Got: in 17 of 30 runs, exit 102, with `stopped: Memory: the event loop's file descriptor couldn't be created`. Limits of 32, 68 and 72 do it too.

**3. An excluded link can still stop `rank`.** Minor, since it gives no wrong figure.
- Input: sound recipes a and b, a link `best -> a` beside them, a link `a/3.csv -> ../b/1.csv`, and `--exclude a/3.csv`.
- Right: the report that moving `a/3.csv` out gives, as README.md and the ticket say.
- Got: exit 2, `best/3.csv: is a link that leads out of its folder`. A broken link stops it too.
- Likewise, with no `best`, `latest -> study` and `a/z.csv -> /elsewhere/latest/a/1.csv`, `rank latest --exclude a/z.csv` exits with 2 and the programmer's message. By the study's full path, it works.

### Known gaps that could hurt, for the owner to decide
README.md or NOTES.md names each of these.

- **Excluding a spare copy drops the good cell** (the open question in NOTES.md). With `a/1.csv`, `a/2.csv` and `a/old.csv`, a copy of the first, `--exclude a/old.csv` leaves the best recipe unranked. So does excluding `a/latest.csv -> 1.csv`. The report says so, but the ticket asks for the figures that moving the file out gives.
- **One NAME can exclude two logs.** Recipes `ä` and `ö`, named in Latin-1, are both written `�`. `--exclude �/1.csv` drops a cell from each, which left one unranked, and there's no way to name just one.
- **An excluded cell can still count, while the report says "was excluded".** That happens through a copy taken a cycle earlier, a hard link in another recipe, or its export, `a/3.txt` (as the ticket asks). Each kept a and b tied.
- **A copy with one more newline is a replicate.** A recipe with one real cell came first, with a scatter of 0.0 and no warning.
- **A change of rate of a quarter or less parts equal recipes.** Both drop from 1 A to 0.8 A, and b's next sample is 10 s later. b loses by 2,212 ppm at ±161, with no warning.
- **Shifted cycle numbers part equal recipes,** by 1,000 ppm at ±147. b wins if an outage hides one of its cycles, and loses after two reversed samples of 0.1 s with a rest between them. The report lists the interruptions, but not the shift.
- **A link to a recipe is ranked as a second recipe.** With `best -> a`, the clear winner is reported as "Tied at rank 1: a, best".
- **A last number that's cut short is read.** With `1.0E-03` cut to `1.0`, `steps` gave 500 times the charge, with exit 0.

## 2027-01-07, at f53de6f

A second review, of what the one above didn't try. The code is the same, so its findings stand. `rank` has the same options as above, and both sides of each switch are logged, unless a case says otherwise.

### Tried, with nothing found
- 1,550 logs of 140 KB to over 8 MB, whose number styles and line ends keep changing, some with megabytes of blank lines or a 4 MB line, against a plain model of the steps. 6,185 copies of them, each with one bad line, at a seam between pieces or at the end, were refused at that line. The AVX2 build, and a run on one core, gave the same output.
- The scatter of 2 to 1,001 cells, against a table of Student's t. Equal recipes on a clock of whole seconds, which were parted once in 400.
- Paths with `..`, links, odd characters and bytes that aren't UTF-8. A formats file from a pipe, options at their limits, and a full disk.
- 3,000 recipes in one chain of ties, and 10 million rows of noise around `--rest-current`, took under 2 s. The slowest study had 1,200 cells of 3,000 to 5,000 cycles, with 1% interrupted. It took 20 s, against 0.7 s with `--through`.

### Bugs, worst first

**4. A fast cycle that misses its cutoff swallows the next one, and its recipe wins.** It takes a whole charge or discharge that's no longer than `--max-gap`, as in the tickets' own cases.
- Input: recipes a and b, each with two cells of eight cycles. Cycle n charges at 1 A for 500 s, rests, discharges at 1 A for 490 + n s (0.01 s less in the second cell), and rests. Samples are at most 100 s apart. b's logs are a's but for one number: cycle 3's discharge ends at 2.98 V.
- Right: cycle 3 doesn't count, and they tie, as they do with `--max-gap 200`. Rule 9 in NOTES.md says so, and neither of its exceptions applies, since there's no outage and no reversed current. That discharge does meet README.md's definition of a reversal, so the owner has to choose between the definition and the rule.
- Got: b wins by 1,600 ppm at ±147, with "Every recipe can be told from the others". `cycles` lists seven cycles for b, and the third has twice the charge. The report says that it "stopped and started again". A discharge that ends at 3.05 V does the same, and a charge that ends at 4.18 V gives b 2,000 ppm.

**5. The ± beside capacity fade leaves out the tester, so equal fades look clearly different.** Ranks aren't affected.
- Input: five cycles at 1 A, with rests of 60 s. Each step is sampled at its start and every 10 s, but not at its end. The first discharges last 3,609 and 3,629 s in a's cells, and 3,603 and 3,623 s in b's. Each later one is 1 s shorter, and each charge is 4 s longer than its discharge.
- Right: a ± that covers the true fade, which is 0.028% a cycle in both, as the program finds once the ends are logged. README.md says that uncertainty includes not knowing when between two samples a step ended, and nothing says that fade's doesn't.
- Got: a fades by 0.0000 ± 0.0000, and b by 0.1105 ± 0.0039. Of 200 random recipes logged that way, with three cells, 12 cycles and `--conditioning 3`, the ± missed the true fade in 37, and was 0.0000 in 17. With 50 cycles it missed in just 8.

### Gaps that could hurt, for the owner to decide
Neither README.md nor NOTES.md names the first two.

- **Cells that discharge first are ranked backward.** Anode half cells do, so each charge is paired with the next cycle's discharge. With `--lower 0.01 --upper 1.5`, a recipe that's 98% efficient came first, at 102.04%, and one that's 99.9% came second, at 100.10%. Nothing warns of an efficiency over 100%.
- **A header that ends in a separator, over rows that don't, can't be read.** With a tab added to the header of examples/export.txt, it's `line 4: expected 5 fields, but found 4`, and no key in a formats file allows for it.
- **An outage shorter than `--max-gap` counts as current.** With 300 s of one in a discharge, b beat its equal by 27,778 ppm at ±39, and nothing was left out. A tester that logs its rests slowly forces a loose `--max-gap`.
- **A recipe that isn't ranked can set the last cycle.** a beats b over 60 cycles, though b leads for ten. Add c, with one cell that ends at cycle 5 and one whose first three are interrupted. c isn't ranked, but the comparison stops at 5, as its heading says, and b wins.
- **A slowly sampled hold parts equal recipes.** After 3,000 s at 1 A, both hold for 900 s while the current falls to 0.105 A. a samples that every second, and b every minute. b loses by 200 ppm at ±39, with no warning.
- **An interrupted first cycle hides the conditioning loss.** a loses 120 mAh in cycle 1, and b loses 200, with an outage in that cycle's rest. "lost mAh" is 120 for a, and 1.1 for b.
- **A test that's continued in a second file is two cells.** With just `b/1.csv` and `b/1-part2.csv`, one real cell came first, with no warning.
