# Notes

## Open questions
- **Which comparisons can't the layout support?** The spec doesn't say. We refuse two kinds: varieties on opposite sides of a line that no variety crosses, and varieties whose difference would be mostly a guess about the soil. Both go by where the used plots are, and not by their yields.
- **Should a trial with no replication be analyzed?** If no variety has two usable plots, nothing tells variety differences from plot noise, so any shrinkage or uncertainty would be made up. We refuse it. One repeated check variety is enough.

## Rules that must always hold
1. A lost plot never counts as a zero yield. The estimates are the same as if it had never been listed.
2. A variety's plot count is the number of its plots that were really used.
3. A variety with no used plots gets no rank and no adjusted yield. Every other variety gets both.
4. A suspicious plot is flagged, but it's only left out if I ask. No other harvested plot is ever left out.
5. A variety doesn't win just because it stood on the best soil, or because of one lucky plot.
6. I'm never handed a difference between two varieties that the layout can't support.
7. The uncertainties are honest: a true yield or difference is within two standard errors about 19 times in 20.
