# Reviews

## 2027-01-07, at 73ecca1

Every `rank` below has `--lower 3 --upper 4.2 --max-gap 600 --conditioning 1 --gain-error 10 --offset-error 0`.

### Tried, with nothing found
- 11,000 generated exports, in every unit and punctuation, a third of them damaged, against readings from exact fractions.
- 1,500 studies with gaps, pauses and reversals, against a model of the last cycle, loss, uncertainty, fade and ranks.
- 2,500 studies with `--exclude`, against moving those files out. Names with commas, spaces, dashes and accents.
- A log that's replaced, cut or growing while it's read, one that's doubled, one that ends in 300 MB of NULs, pipes, and a study inside a study.
- 10 million rows, 20,000 logs with half excluded, and 400 cells of 3,000 to 5,000 cycles with outages. None took over 2 s.

### Bugs, worst first

**1. A hold that was cut short is ranked, if one sample catches the current as it shuts off.**
- Input: `--discharge-taper 0.1`, and recipes a and b, each with two cells of four cycles. A cycle charges at 1 A for 500 s, discharges at 1 A for 400 s (399.99 s in the second cell), holds 3 V while the current falls by 0.01 A every 2 s to 0.1 A, and rests. Both sides of each switch are logged. In b's cycle 4 the hold stops at 0.5 A, and 0.01 s later comes one sample of -0.02 A at 3.005 V, and then the rest.
- Right: cycle 4 doesn't count, and they tie, as they do without that sample. Rule 11 in NOTES.md says that such a cycle never counts. README.md's test, the step's last current, is met, so the owner may prefer to narrow the rule.
- Got: b loses by 15,998 ppm at ±148, with "Every recipe can be told from the others", and nothing is listed as left out. Such a sample gets a charge's hold past `--taper` too.

**2. `rank` crashes at random under a low limit on open files.** Minor, since few machines have such a limit.
- Input: 40 recipes of 3 logs, on four cores, after `ulimit -n 64` (hard and soft).
- Right: the report, as it gives under a limit of 20 or 80, or else one of README.md's exit codes.
- Got: in 17 of 30 runs, exit 102, with `stopped: Memory: the event loop's file descriptor couldn't be created`. Limits of 32, 68 and 72 do it too.

**3. An excluded link can still stop `rank`.** Minor, since it gives no wrong figure.
- Input: sound recipes a and b, a link `best -> a` beside them, a link `a/3.csv -> ../b/1.csv`, and `--exclude a/3.csv`.
- Right: the report that moving `a/3.csv` out gives, as README.md and the ticket say.
- Got: exit 2, `best/3.csv: is a link that leads out of its folder`. A broken link stops it too.
- Likewise, with no `best`, `latest -> study` and `a/z.csv -> /elsewhere/latest/a/1.csv`, `rank latest --exclude a/z.csv` exits with 2 and the programmer's message. By the study's full path, it works.

### Known gaps that could hurt, for the owner to decide
README.md or NOTES.md names each of these.

- **Excluding a spare copy drops the good cell** (the open question in NOTES.md). With `a/1.csv`, `a/2.csv` and `a/old.csv`, a copy of the first, `--exclude a/old.csv` leaves the best recipe unranked. So does excluding `a/latest.csv -> 1.csv`. The report says so, but the ticket asks for the figures that moving the file out gives.
- **One NAME can exclude two logs.** Recipes `ä` and `ö`, named in Latin-1, are both written `�`. `--exclude �/1.csv` drops a cell from each, which left one unranked, and there's no way to name just one.
- **An excluded cell can still count, while the report says "was excluded".** That happens through a copy taken a cycle earlier, a hard link in another recipe, or its export, `a/3.txt` (as the ticket asks). Each kept a and b tied.
- **A copy with one more newline is a replicate.** A recipe with one real cell came first, with a scatter of 0.0 and no warning.
- **A change of rate of a quarter or less parts equal recipes.** Both drop from 1 A to 0.8 A, and b's next sample is 10 s later. b loses by 2,212 ppm at ±161, with no warning.
- **Shifted cycle numbers part equal recipes,** by 1,000 ppm at ±147. b wins if an outage hides one of its cycles, and loses after two reversed samples of 0.1 s with a rest between them. The report lists the interruptions, but not the shift.
- **A link to a recipe is ranked as a second recipe.** With `best -> a`, the clear winner is reported as "Tied at rank 1: a, best".
- **A last number that's cut short is read.** With `1.0E-03` cut to `1.0`, `steps` gave 500 times the charge, with exit 0.
