# Notes

## Open questions
None.

## Rules that always hold
1. Every time interval in my log belongs to exactly one step.
2. A step's charge and energy agree with a plain, exact sum, to within 1e-14 of all that flowed, however long the log is.
3. A damaged log or export is refused, with its line. It never turns into a number, except that a last line with no newline is read as it stands, even if its last number was cut short.
4. An export gives exactly the readings of the same log written in seconds, amperes and volts.
5. A log that fits two formats, or none, is never read by a guess.
6. An interrupted or conditioning cycle never counts toward a ranking. That includes one whose hold was cut short, once I've given that hold's taper, unless its shut-off was logged over a second later, over several samples, or as a fall of a quarter or less.
7. A reversal in an otherwise complete cycle never changes a later cycle's number.
8. A step that moves over half as much charge as its log's largest is never taken for a reversal.
9. Every cell in a ranking is judged over the same cycle numbers.
10. Adding a copy of a log to its recipe changes no figure and no rank.
11. A log that I excluded never counts toward a ranking, and the report names it.
12. Recipes that differ by less than their uncertainty are reported as tied. The tester's part of that is to first order, and covers a change of rate only if it's over a quarter.
13. Recipes whose cells behaved alike are tied, whichever of their cycles were interrupted, so long as they're ranked and their numbering wasn't shifted: by an outage, by a reversed current that isn't a reversal as README.md defines one, or by a whole charge or discharge that's brief and small enough to pass for one.
14. Adding cells never makes my instruments look better than they are.
15. A recipe that's over 100% efficient by more than its uncertainty is never ranked.
16. Fade's ± covers, to first order, not knowing when between two samples each discharge began and ended.

## Other rules

### Logs
- A log has to be a file, and not a pipe. One that's still growing is read as far as it went when it was opened.
- Lines end in LF or CR LF. A log whose lines end in CR alone is refused.
- Column names may be in any case. Blank lines are passed over, and a quoted cell can't span lines. Two samples may have the same time.
- A reading beyond ±1e15 is damage, since instruments write such numbers when they're out of range.
- A log is refused if it ends, with no newline, in a current that has a minus sign and is the only sample of rest after a discharge. It may be a discharge's current that was cut short, as `-0.001` is to `-0.0`. With `charge = negative`, it's a current that has no minus sign.
- One damaged log stops the whole command, and nothing is printed but the error.

### Formats and exports
- In a formats file, keys and fixed values such as `mA` are in just that case. Spaces around a line, a key or a value don't count, and a `#` later in a line is part of the value.
- These are mistakes in a formats file too: no format at all, a key above the first heading, a heading that's empty or repeated, an empty value, and an extension with a dot, a slash, a comma or a space in it. A format's own lines are checked before what's reported at its heading.
- A line with an unclosed quote fits no format. One that fits a format, but has one of its columns twice, is the header, and is damaged.
- In a tab-separated log, a line of only tabs is a row of empty cells, as `,,` is, and so is damage.
- A `clock` time has no sign or exponent, and its fraction has at least one digit, after the format's decimal mark. Any other `isn't a number`.

### Steps and cycles
- `steps` finds no gaps unless it's given `--max-gap`.
- Cycles are numbered from 1, interrupted ones included. Steps before the first charge that isn't a reversal are in no cycle.
- A protocol that pulses or pauses on purpose counts as interrupted, and is never ranked.
- `--taper` and `--discharge-taper` are each one current for the whole study, even if the cells differ in size.
- A reversal is timed as `steps` lists it, from the sample before it to its own last one. Its charge is compared with the largest as they're integrated, with no allowance for rounding, and the largest may be in an interrupted cycle or in none. A step beside a gap isn't a reversal, and nor are two of one kind with only a rest between them.
- A last cycle whose only discharges are reversals is `unfinished`, even if the log ends in a rest.
- `--conditioning` is at least 1.
- `cycles` lists an interrupted cycle's charge and energy, but no loss or efficiency.

### A study's files
- Names that begin with a dot are passed over. Any other file that isn't a log in a recipe's folder is listed as left out: `isn't a .csv file in a recipe's folder`, or with `--formats`, `isn't a log in a recipe's folder`.
- A file that has several names in one recipe goes by the first, or the first that's excluded. Each other name `is the same file as` that one, and a copy `has the same contents as` it. A link to a copy is listed as the same file as that copy. Logs in different recipes aren't compared.
- A link that leads out of its folder stops `rank` with `cycleff: a/z.csv: is a link that leads out of its folder`, if it has a log's extension, is in a recipe and isn't excluded, or is anything in the study's own folder. So does one that goes out and comes back, such as `../a/1.csv`.
- Two logs may be the same cell only if their names match exactly up to the last dot, so `A.csv` and `a.txt` are two cells. So are `1.csv` and `1.CSV`. A link's or a copy's name counts even if what it repeats is excluded. Of several earlier logs that one may be, the message names the first.

### Exclusions
- `--exclude` takes anything in a recipe's folder that has a log's extension and no leading dot, even a folder, a broken link or a link that leads out. That last isn't followed, so nothing is taken for a copy of it.
- The names given to `--exclude` are checked in the order given, before any log is read. Reports write a control character or a byte that isn't UTF-8 as U+FFFD, so NAME has to, and it excludes every log that's written that way.
- If a link makes two recipes one folder, a log that's excluded from one is left out of both.
- An excluded log is read only if another in its recipe has its size, to tell whether that's a copy. If it can't be read then, `rank` exits with 2.

### The report
- Two recipes are tied even if their ranges only touch.
- The default last cycle is the earliest cell's end that lets the most recipes be ranked, so just the earliest if none lets any. A cell sets no end unless it and another of its recipe each have two normal cycles.
- A recipe's first efficiency is the mean over its cells whose cycle 1 is complete.
- If cycles up to the last are normal in some compared cells but not all, "Left out" begins with `all cells: cycles 2, 3: not normal in every cell compared`. If there are cells to compare but fewer than two cycles count, it begins with `all cells: they share fewer than 2 normal cycles`. A list of cycles names five at most.
- A study in which nothing can be ranked gets a report that says why, and exits with 0.
