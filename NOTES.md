# Notes

## Open questions
- Is 16 plots the right gap to part two fields in a small trial? Many far-apart fields spread the surface's knots until none of their gaps is eight knots long, so fields are cut by the knots of one compact field, as below. An unlinked field that's closer than that is still compared with those around it.

## Rules that must always hold
1. A lost plot never counts as a zero yield. The estimates are the same as if it had never been listed, even when a whole row or column is lost.
2. A variety's plot count is the number of its plots that were really used.
3. A variety with no used plots gets no rank and no adjusted yield. Every other variety gets both.
4. A suspicious plot is flagged, but it's only left out if I ask. No other harvested plot is ever left out.
5. A variety doesn't win just because it stood on the best part of a smooth trend in the soil. The fewer plots it has, the further it's pulled toward its own set's average, and those averages aren't pulled toward each other. One lucky plot can still make a winner, since rule 4 keeps it. But a plot that's far from what the others predict is flagged, unless its variety's other plots bear it out. A gross mistake never escapes a flag just because it's alone in its row or column. A flagged plot has no effect on the estimates if I exclude it.
6. I'm never handed a difference between two varieties that the layout can't support. In particular, I'm never handed a difference or a percentage across far-apart fields that no shared variety links, directly or through other fields.
7. The uncertainties are honest: a true yield or difference is within two standard errors about 19 times in 20. That holds in small, well replicated trials too, on average over a trial's varieties, with enough repeated plots to measure the noise, and outside the limits that README.md lists.
8. A strip's many plots never pass for that many independent replicates.
9. Varieties in solid patches that a layout can't compare don't come to be compared just because the field around them is larger. That doesn't cover varieties with one plot each and no checks, or borderline patches in fields of under 2,000 plots.
10. With no plots excluded, adding the same amount to every yield of one set raises its adjusted yields by that amount. No other variety's yield, no error of a yield or a difference, and no fertility changes, apart from rounding.
11. The rules above hold for sets too. A set's counts are of its ranked varieties and the plots that were really used, and it has an average exactly when it has such a plot. I'm never handed a difference between two sets that the layout can't support, and the errors of their differences are honest. So are those of their averages, if each set can be compared with the leader's. If one can't, I still get the averages, and the batch job warns me.
12. A variety's percentage of a set is a comparison too. I'm never handed one that the layout can't support, or one of an average that's no more than two of its standard errors above zero. Its error is honest, as in rule 7.
13. A percentage and its error don't depend on the unit of the yields, apart from rounding.

## Other rules
- A trial is refused if two plots share a position, or a yield is negative, not a number or over 1e300. NaN and -9 aren't taken to mean a lost plot.
- Two different sets for one variety are refused even if it wasn't planted. Every other refusal comes first, and is judged as if no sets were named.
- Excluding suspicious plots can leave no variety with two plots, and the trial is then refused for having no replication.
- Rows and columns are evenly spaced coordinates, so a number that's skipped is a gap in the field. A gap of over eight knots counts as eight, and the parts on either side of it each get a level of their own.
- Such long gaps also cut the ground into fields, and so does one that only runs through a part that's already cut off. For this the knots are never counted as further apart than in one square field of as many used plots, with lines as far apart as the trial's closest two. So with up to about 2,000 plots, numbered one by one, a gap is long if its two sides are over 16 rows or columns apart, however many fields there are.
- The surface's knots are two plots apart in a field of up to about 2,000 positions, gaps included. Larger fields, and long strips, get wider spacing, and finer patterns then count as noise.
- The fertility map has an entry for each listed plot, but no value outside the rectangle of the used plots. A lost row or column inside it gets the smooth soil's value, and an error that allows for its unknown stripe.
- Adjusted yields are for the average soil of the used plots. One can be negative, if a variety gave almost nothing on rich soil.
- If no set has two ranked varieties, nothing measures the spread. It's then reported as equal to the noise, and pulls nothing.
- Standard errors are widened in small trials, so that two of them reach as far as Student's t. They also allow for the noise that such a trial's soil takes up, as the reported noise does, and for how little a few varieties say about their spread. Neither of those changes an estimate or a flag.
- Exactly equal adjusted yields share a rank, and are listed by variety number. The first listed is the leader. The same goes within a set.
- A variety keeps its rank even if its comparison with the leader, or with its set's, is unsupported.
- The same plots are flagged whether or not they're excluded. A variety's only plot can be flagged, if it's far outside the spread of its set's varieties.
- When most of a variety's plots agree with each other, none of those is flagged, and the rest are judged against them. So the same mistake in most of its plots passes for merit. They're the closest two of three, three of four or five and so on, and they agree if each is within `suspicion_limit` errors of their mean, after allowing for the soil. If they're also that near their set's average, the usual prediction judges all of the variety's plots, so one at the edge of agreement can still be flagged.
- Zeros count among a variety's plots, but are never part of that majority, and aren't judged by it.
- Gross mistakes are found if they're up to about a tenth of the plots. More than that can pass for noise, and two or more that are most of one row or column can pass for a stripe unless they're zeros.
- A plot that's alone in its row or column is judged by how uneven the other plots show the soil to be. That includes one that's far from all the rest, so it can be flagged for standing on very different soil.
- The search for suspicious plots stops if it has flagged the last replicate, so lesser mistakes then go unflagged.
- A replicated variety that yielded zero in every plot is left out of the search for suspicious plots, unless no other variety is replicated. It's still used in the estimates. But it's searched if all its plots are on drowned ground, which is a run of zeros along a row or column, no more than half of them from such varieties.
- Neighboring zeros are flagged even if they're their varieties' only plots. If the rest of the trial has no replication without them, they can pass for soil.
- A set's only plot is never flagged, unless it's drowned ground. If a set has just two plots and they disagree, both are flagged, since nothing says which is wrong.
- Drowned ground is judged by what its set gave elsewhere, so zeros in a set that gives next to nothing aren't flagged. If it holds all of a set's plots, it's judged by the trial's average yield.
- Comparing a variety that was never planted is an error, and so is comparing a set that has no planted variety.
- Of the reasons for giving no percentage, having no used plots comes first, then the layout's, and last an average that's too near zero.
- An average is also too near zero if it's so small beside the variety's yield that the percentage or its error would be over 1e308.
- A percentage is negative if the variety's adjusted yield is.
- The batch job refuses `--checks` if it's given twice. A set that's listed but has no used plots isn't refused, and each ranked variety's line says so.
