# Notes

## Open questions
- **Should the model or the layout check cover trials that aren't randomized?** Rule 7 fails when varieties fill whole columns on striped soil, or when sets of unequal merit stand side by side, and those comparisons still pass as supported (rule 6). It also fails for the fertility map on soil that isn't smooth. Mending that takes terms for rows, columns and sets of varieties, or a stricter check that would refuse more comparisons. We've kept both rules as they are, and README.md gives the limits.
- **Should a large field get a finer surface, or a stricter layout check?** Beyond about 2,000 plots the knots spread out, and the layout check is no finer than they are. So small solid patches pass as supported (rule 6), and the fertility map's errors are too small even when the trial is randomized (rule 7). A finer surface takes a sparse solver, and a stricter check would refuse more comparisons. We've kept both, and README.md gives the limits.
- **Should the model allow for exceptional varieties, and for noise that grows with yield?** It has one spread and one noise. So a variety far beyond the rest is pulled back further than its error admits (rule 7), and beside many varieties that nearly failed, sound plots are flagged. A heavier-tailed spread, or analyzing logarithms, would change every adjusted yield, so we haven't.
- **Which comparisons can't the layout support?** The spec doesn't say. We refuse two kinds: varieties on opposite sides of a line that no variety crosses, and varieties whose difference would be mostly a guess about the soil. Both go by where the used plots are, and not by their yields.
- **Should a trial with no replication be analyzed?** If no variety has two usable plots, nothing tells variety differences from plot noise, so any shrinkage or uncertainty would be made up. We refuse it. One pair of plots is enough to be analyzed, though the errors are then too small (rule 7). Asking for more would refuse more trials.

## Rules that must always hold
1. A lost plot never counts as a zero yield. The estimates are the same as if it had never been listed.
2. A variety's plot count is the number of its plots that were really used.
3. A variety with no used plots gets no rank and no adjusted yield. Every other variety gets both.
4. A suspicious plot is flagged, but it's only left out if I ask. No other harvested plot is ever left out.
5. A variety doesn't win just because it stood on the best part of a smooth trend in the soil. The fewer plots it has, the further it's pulled toward the average. One lucky plot can still make a winner, since rule 4 keeps it. But a plot that's far from what the others predict is flagged, unless its variety's other plots bear it out. It has no effect on the estimates if I exclude it.
6. I'm never handed a difference between two varieties that the layout can't support.
7. The uncertainties are honest: a true yield or difference is within two standard errors about 19 times in 20.

## Other rules
- A trial is refused if two plots share a position, or a yield is negative, not a number or over 1e300. NaN and -9 aren't taken to mean a lost plot.
- Excluding suspicious plots can leave no variety with two plots, and the trial is then refused for having no replication.
- Rows and columns are evenly spaced coordinates, so a number that's skipped is a gap in the field. A gap of over eight knots counts as eight, and the parts on either side of it each get a level of their own.
- The surface's knots are two plots apart in a field of up to about 2,000 positions, gaps included. Larger fields, and long strips, get wider spacing, and finer patterns then count as noise.
- The fertility map has an entry for each listed plot, but no value outside the rectangle of the used plots.
- Adjusted yields are for the average soil of the used plots. One can be negative, if a variety gave almost nothing on rich soil.
- Standard errors are widened in small trials, so that two of them reach as far as Student's t.
- Exactly equal adjusted yields share a rank, and are listed by variety number. The first listed is the leader.
- A variety keeps its rank even if its comparison with the leader is unsupported.
- The same plots are flagged whether or not they're excluded. A variety's only plot can be flagged, if it's far outside the spread of all the varieties.
- A variety that's far from all the others, in two or more plots that agree with each other, has none flagged. So the same mistake in all of its plots passes for merit.
- Gross mistakes are found if they're up to about a tenth of the plots. More than that can pass for noise.
- The search for suspicious plots stops if it has flagged the last replicate, so lesser mistakes then go unflagged.
- A replicated variety that yielded zero in every plot is left out of the search for suspicious plots, unless no other variety is replicated. It's still used in the estimates. But it's searched if all its plots are on drowned ground, which is a run of zeros along a row or column, no more than half of them from such varieties.
- Neighboring zeros are flagged even if they're their varieties' only plots. If the rest of the trial has no replication without them, they can pass for soil.
- Comparing a variety that was never planted is an error.
