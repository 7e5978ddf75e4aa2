# Notes

## Rules that must always hold
1. A lost plot never counts as a zero yield. The estimates are the same as if it had never been listed, even when a whole row or column is lost.
2. A variety's or a set's plot count is the number of its plots that were really used. A set's count of varieties is of those that are ranked.
3. A variety has a rank and an adjusted yield, and a set has an average, exactly when it has a used plot.
4. A plot that's far from what the others predict is flagged, unless its variety's other plots bear it out. A gross mistake never escapes a flag just because it's alone in its row or column. A flagged plot is only left out if I ask, and then it has no effect on the estimates. No other harvested plot is ever left out.
5. Neither a variety nor a set wins just because it stood on the best part of a smooth trend in the soil. The fewer plots a variety has, the further it's pulled toward its own set's average, and those averages aren't pulled toward each other. One lucky plot can still make a winner, since rule 4 keeps it.
6. I'm never handed a difference, between varieties or between sets, or a percentage that the layout can't support.
   - That includes any across far-apart fields that no shared variety links, directly or through other fields.
   - Solid patches that a layout can't compare don't come to be compared just because the field around them is larger. That doesn't cover varieties with one plot each and no checks, or borderline patches in fields of under 2,000 plots.
   - Nor am I handed a percentage of an average that's no more than two of its standard errors above zero.
7. The uncertainties are honest, outside the limits that README.md lists: a true yield, set's average, difference or percentage is within two standard errors about 19 times in 20.
   - That holds in small, well replicated trials too, on average over a trial's varieties, with enough repeated plots to measure the noise.
   - A strip's many plots never pass for that many independent replicates.
   - The sets' averages are only honest if each set can be compared with the leader's. If one can't, I still get the averages, and the batch job warns me.
8. With no plots excluded, adding the same amount to every yield of one set raises its adjusted yields by that amount. No other variety's yield, no error of a yield or a difference, and no fertility changes, apart from rounding.
9. A percentage and its error don't depend on the unit of the yields, apart from rounding.

## Other rules
### The input
- Two different sets for one variety are refused even if it wasn't planted. The other refusals, which come first, are then judged as if no sets were named.
- The batch job refuses `--checks` if it's given twice. A set that's listed but has no used plots isn't refused, and each ranked variety's line says so.

### The ground
- Rows and columns are evenly spaced coordinates, so a number that's skipped is a gap in the field.
- The surface's knots are two plots apart in a field of up to about 2,000 positions, gaps included. Larger fields, and long strips, get wider spacing.
- A gap of over eight knots counts as eight, and the parts on either side of it each get a level of their own.
- Such long gaps also cut the ground into fields, and so does one that only runs through a part that's already cut off. For this the knots are never counted as further apart than in one square field of as many used plots, with lines as far apart as the trial's closest two. That's what gives the gap of 16 in README.md, for plots that are numbered one by one, however many fields there are.
- The fertility map has an entry for each listed plot, but no value outside the rectangle of the used plots. A lost row or column inside it gets the smooth soil's value, and an error that allows for its unknown stripe.

### The estimates
- An adjusted yield can be negative, if a variety gave almost nothing on rich soil, and then so is its percentage.
- If no set has two ranked varieties, nothing measures the spread. It's then reported as equal to the noise, and pulls nothing.

### The flags
- A variety's majority is the closest two of its three plots, three of four or five, and so on. They agree if each is within `suspicion_limit` errors of their mean, after allowing for the soil. If they're also that near their set's average, the usual prediction judges all of the variety's plots, so one at the edge of agreement can still be flagged.
- Zeros count among a variety's plots, but are never part of that majority, and aren't judged by it.
- A plot that's alone in its row or column is judged by how uneven the other plots show the soil to be.
- The search for suspicious plots stops if it has flagged the last replicate. Lesser mistakes then go unflagged, and what it has set aside gets no second look, except from its variety's majority.
- A replicated variety that yielded zero in every plot is used in the estimates, but is left out of that search, unless no other variety is replicated. It's searched if all its plots are on drowned ground, which is a run of zeros along a row or column, no more than half of them from such varieties.
- Neighboring zeros are flagged even if they're their varieties' only plots. If the rest of the trial has no replication without them, they can pass for soil.
- Drowned ground is judged by what its set gave elsewhere, so zeros in a set that gives next to nothing aren't flagged. If it holds all of a set's plots, it's judged by the trial's average yield.
