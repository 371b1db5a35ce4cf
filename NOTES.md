# Notes

## Open questions
SPEC.md is a brief, so these were decided here. The owner may want other answers.
- **What does a log look like?** A CSV file with time, current and voltage columns. No tester's own format is read.
- **What is an interrupted cycle?** Anything but one unbroken charge from empty to the upper cutoff, and one unbroken discharge to the lower. So protocols that pulse or pause on purpose are never ranked.
- **What is "the measurement uncertainty" of a difference?** The two recipes' uncertainties added together, which is the cautious reading: they're tied if their ranges touch.
- **What if A ties with B, and B with C, but A beats C?** All three share a rank, and the report also says that A beats C.

## Rules that always hold
1. Every time interval in my log belongs to exactly one step.
2. A step's charge and energy agree with a plain, exact sum, to within 1e-14 of all that flowed, however long the log is.
3. An interrupted cycle never counts toward a ranking.
4. A conditioning cycle never counts toward a ranking.
5. Recipes that differ by less than their uncertainty are reported as tied.
6. Adding cells never makes my instruments look better than they are.
7. A damaged log is refused, with its line. It never turns into a number.
