# fairfield

A library for Rust that separates variety performance from fertility patterns in a grid of trial plots. You pass each plot's row, column, variety number and yield, and you may name sets of varieties. You get back adjusted yields with standard errors and ranks, a fertility map, flags on suspicious plots, and comparisons between varieties or sets, and percentages of the checks, where the layout supports them. It reads and writes no files, and selects nothing.

## Using it
Build the crate, and add `stet_fairfield = { path = "dist/rust" }` to your Cargo.toml. `cargo doc` shows every type and field.

    stet release fairfield.stet --lib rust -o dist/rust

```rust
use stet_fairfield::{analyze, Comparison, Options, Plot};

fn main() -> Result<(), Box<dyn std::error::Error>> {
    // Row, column, variety and yield. A lost plot is None, and never zero.
    let field = [
        (1, 1, 7, Some(6.1)), (1, 2, 8, Some(7.4)), (1, 3, 9, Some(6.4)),
        (2, 1, 9, Some(5.9)), (2, 2, 7, Some(6.6)), (2, 3, 8, Some(7.9)),
        (3, 1, 8, Some(7.2)), (3, 2, 9, None),      (3, 3, 7, Some(7.0)),
    ];
    let plots = field.map(|(row, column, variety, harvest)| Plot { row, column, variety, harvest });
    let analysis = analyze(&plots, &Options::with_defaults())?;

    for result in analysis.report()?.varieties {
        match result.standing {
            Some(standing) => println!("{}: {standing:?}", result.variety),
            None => println!("{}: no used plots", result.variety),
        }
    }

    match analysis.compare(8, 7)? {
        Comparison::Supported(by) => println!("8 - 7 = {:.2} ± {:.2}", by.value, by.standard_error),
        why => println!("this trial can't compare them: {why:?}"),
    }
    Ok(())
}
```

| Option | Default | Meaning |
|-|-|-|
| `exclude_suspicious` | false | Leave flagged plots out of the estimates. To drop only some, pass those as lost. |
| `suspicion_limit` | 3.5 | Flag a plot that's over this many standard errors from what the others predict. It must be at least 2, where chance flags up to 1 clean plot in 20. |
| `min_efficiency` | 0.5 | The least efficiency, from 0 to 1, that supports a comparison. |

### Sets
If your varieties come in unequal sets, such as maturities, families or checks, name them. Each variety is then pulled toward its own set's average, and a better set's lead isn't taken for soil.

```rust
use stet_fairfield::{analyze_with_sets, Membership};

// A variety that isn't named is in set 0. Two different sets for one variety are refused.
let pairs = [(8, 1), (9, 1)].map(|(variety, set)| Membership { variety, set });
let analysis = analyze_with_sets(&plots, &pairs, &Options::with_defaults())?;
let report = analysis.report()?;

for result in report.varieties.iter().filter(|result| result.set == 1) {
    let Some(standing) = &result.standing else { continue };
    println!("{}: {} in its set, {:?}", result.variety, standing.rank_in_set, standing.versus_set_leader);
}
for set in &report.sets {
    println!("set {}: {} varieties, {} plots, {:?}", set.set, set.variety_count, set.plot_count, set.average);
}
println!("set 1 - set 0: {:?}", analysis.compare_sets(1, 0)?);
```

A set's average is the mean of its ranked varieties' adjusted yields, and its error is for the true mean of those same varieties. `average_yield` is the mean of all the adjusted yields, and `variety_deviation` is the spread within sets.

**Sets that can't be compared have yields and averages that may include their soil.** With no check in common, nothing tells one set's lead from its soil. You still get the adjusted yields, the averages and the ranks over the whole trial, but their errors don't allow for that. Two equal sets, in fields that differ by 20, are listed at about 110 and 90, each ± 2. Go by `rank_in_set` and by the comparisons that are supported, and plant the same checks among sets that you want to compare.

This limit applies if any set's comparison with the leader's set is `Separated` or `Confounded`:

```rust
let leading_set = report.varieties[0].set;
for set in &report.sets {
    if let Comparison::Separated | Comparison::Confounded(_) = analysis.compare_sets(set.set, leading_set)? {
        println!("set {} can't be compared, so yields and averages may include their soil", set.set);
    }
}
```

The same can happen within a set, or with no sets named. Some variety's `versus_leader` is then `Separated` or `Confounded`.

### Percentages of the checks
Put the checks in a set, and ask for any variety's percentage of it.

```rust
use stet_fairfield::Percentage;

// Varieties 8 and 9 are set 1, as above.
match analysis.percentage(7, 1)? {
    Percentage::Supported(of) => println!("7 is {:.1} ± {:.1}% of the checks", of.value, of.standard_error),
    why => println!("there's no percentage to give: {why:?}"),
}
```

That's 100 times its adjusted yield, divided by the set's average. Its error is in points of percent, and allows for the errors of both and for what they share. A check is part of its own set's average, so a set's only ranked variety is exactly 100, with no error. A variety that wasn't planted is an error, and after that so is a set that isn't listed.

A percentage is a comparison, so the layout has to support it. If there's none, the answer is the first of these that holds:
- `NoPlots`: the variety or the set has no used plots.
- `Separated`: the variety is separated from some ranked variety of the set. So if a set is itself in separate parts of the field, nothing is a percentage of it.
- `Confounded`: its efficiency against the set's other varieties is below `min_efficiency`.
- `AverageNearZero`: the set's average is no more than two of its standard errors above zero, even for its own varieties, or the percentage would overflow.

### The batch job
hosts/rust is a small batch job that reads a CSV file, in which an empty yield is a lost plot. If it refuses a plot, it names the file's line. In its sample, variety 107 has the best raw mean, and is really an average variety on rich soil.

    cargo run --release --manifest-path hosts/rust/Cargo.toml -- --exclude-suspicious hosts/rust/sample.csv 103:107

The file may have a last column, `set`, where an empty cell means 0. The job then also prints each variety's set and its rank in it, and the table of sets. The argument `set1:set2` compares sets 1 and 2. If any set is separated from the leader's or confounded with it, this line follows the table:

    Some sets can't be compared, so their yields and averages may include their soil.

`--checks N`, before the file, adds a last column with each ranked variety's percentage of set N, or the reason that it has none. With no `set` column, all are in set 0. The job fails if that set isn't listed.

    cargo run --release --manifest-path hosts/rust/Cargo.toml -- --checks 0 hosts/rust/sample.csv

    rank  variety  plots  adjusted yield  versus the leader    % of set 0
       1      103      6     8.02 ± 0.19        0.00 ± 0.00   109.2 ± 2.4
       2      108      6     7.79 ± 0.19       -0.23 ± 0.27   106.1 ± 2.5

test/hosts.sh builds the crate and runs the job's tests.

## The model
A plot's yield is its soil, plus its set's average, plus its variety's effect, plus noise. The soil is a smooth surface, plus a stripe along its row and another along its column, such as drills and harvesters leave. The surface is a plane and a two-dimensional P-spline, with its own smoothness along rows and along columns. Variety effects and stripes are random, so a variety with few plots is pulled further toward its set's average. Those averages are fixed effects, so they aren't pulled at all, and nor is a set's only variety. The errors allow for estimating them. The variances come from REML with a weak prior, which keeps them from collapsing to zero. Blocks have no terms of their own.

In a small trial, that prior lets the soil take up some of the noise, so the errors and `noise_deviation` are raised to give it back. The errors also allow for how little a few varieties say about how far to pull them, and for Student's t. This is how differences fared on level soil, with plot noise of 3 (accuracy.tests).

| Trial | Within two errors | Average error | Reported noise |
|-|-|-|-|
| 2 varieties in 10 pairs | 94% | 1.49 | 2.7 |
| 2 varieties in 20 pairs | 94% | 1.01 | 2.9 |
| 3 varieties in 4 blocks | 94% | 2.59 | 2.8 |
| 4 varieties in 4 blocks | 94% | 2.43 | 2.8 |
| 6 varieties in 3 blocks | 94% | 2.72 | 2.7 |
| 60 varieties in 3 blocks | 96% | 2.34 | 3.0 |

However long a strip is, it lies on one stripe, and its variety's error says so, as does its set's. The fewer strips there are to measure the stripes by, the more that error is widened.

The equations have room for 750 stripes, or for a third as many as there are plots, but at least 220. If both directions don't fit, the one with more lines is measured afterward, from the residuals. Those stripes are still in the fertility map and the errors, but the yields aren't adjusted for them, and `noise_deviation` includes them. Where lines have about one plot each, as in a single row, their stripes are just noise.

A comparison holds a difference only if it's `Supported`. The other answers depend on where the used plots are, and not on their yields:
- `NoPlots`: one of the two has no used plots.
- `Separated`: they're on opposite sides of a line between rows or columns that no variety crosses, as in two trials side by side with no shared check. Or they're in far-apart fields that no shared varieties' used plots link, directly or through other fields. Fields are parted by gaps of over 16 rows or columns, or by longer ones in a trial of over about 2,000 plots (NOTES.md).
- `Confounded`: its efficiency is too low. That's the variance it would have on uniform soil, as a share of its variance on a fixed, uneven reference field. Randomized blocks typically score 0.7 to 0.9, and varieties in solid patches 0.3. The reference field is only as detailed as the surface. So in a field of over about 2,000 plots, or a very long one, efficiency also falls the more often a variety's plots are next to each other, along a row or a column. That refuses solid patches of 4 by 4 at any size. It also refuses many strips in such a field, though their errors are honest, so lower `min_efficiency` if you want those.

Two varieties are judged alike whatever their sets. Two sets get the same four answers, from the pairs that have one ranked variety of each. They're `Separated` if any pair is. Their efficiency is the pairs' mean variance on uniform soil, as a share of the pairs' mean variance on the reference field, so it lies between the worst pair's and the best's. A set against itself is `Supported`, at zero, if it has used plots. A percentage is judged in the same way, from the pairs of its variety with each other ranked variety of the set.

Each ranked variety also carries its comparisons with the leader and with its set's leader. `Supported` doesn't mean that the difference is significant, so read its standard error.

On one core, 600 plots take under 0.1 s, or up to 0.6 s in two or three long rows with bad yields. 90,000 plots of 30,000 varieties, with 1% bad yields, take up to about 15 s and 360 MB, with up to 100 sets. With a set for each variety, they took 20 s and 1.6 GB. A percentage for each of those varieties adds about half a second. A plot that's alone in its row or column adds about a third to these times.

## Where it can mislead
**Randomize all the varieties together, or name their sets.** The standard errors assume that the soil is smooth apart from its stripes, and that each set's varieties scatter around one average. In simulation, randomizing keeps yields and differences honest when either is untrue. Without it they can be overconfident, and nothing warns you: at least 97% of the comparisons in each row below were `Supported`. The table shows how often the truth was within two standard errors, which should be 95%, in a field of 15 rows by 12 columns (accuracy.tests).

| Layout | Soil | Differences | Adjusted yields | Fertility |
|-|-|-|-|-|
| Six varieties in randomized blocks | smooth | 94% | 94% | 97% |
| | striped | 95% | 94% | 96% |
| | a ledge | 93% | 93% | 98% |
| Six varieties that each fill two whole columns | smooth | 99% | 99% | 98% |
| | striped | 93% | 94% | 95% |
| | deeply striped | **83%** | **83%** | **83%** |
| | a ledge | **88%** | **90%** | **87%** |
| Two unequal sets, not named, randomized together | smooth | 94% | 95% | 98% |
| Two unequal sets, not named, side by side | smooth | **44%** | **69%** | **64%** |
| Two unequal sets, not named, 1,000 columns apart | smooth | **36%** | **64%** | **50%** |
| Two unequal sets, named, side by side | smooth | 95% | 95% | 98% |
| Two unequal sets, named, 1,000 columns apart | smooth, and 20% poorer under one | 95% | 95% | 97% |

Striped soil is the smooth one plus a random effect for each row and column, of half the plot noise. Deep stripes are twice the noise. A ledge is a sudden step between two columns, of five times the noise. The sets have 27 varieties each in three replicates, share three checks, and are compared across sets. One is truly 10% better, with a variety deviation of 4% and noise of 3%. Unless they're named, part of its lead is taken for soil whenever the sets stand apart, and that also applies to fields that are far apart. When they're named, their averages and the difference between them were covered about 97% of the time. These are examples and not worst cases.

**A far-off field needs more than a few links.** One field among sixteen grew its own set and three shared checks, on soil that gave 20 more. The set's lead was `Supported`, but was too high by about one error on average (far_fields.tests). And if a field that shares nothing is too near its neighbors to be parted from them, a step in its soil passes for merit.

**A large field gets a coarser surface.** Beyond about 2,000 plots, soil that changes over a few plots counts as noise, even if it's smooth. This is the same smooth soil, a wave 13 plots long, in a field of 96 by 96. Larger fields do worse. The solid patches' differences are `Confounded`, and were only had by setting `min_efficiency` to 0.

| Layout | Differences | Adjusted yields | Fertility |
|-|-|-|-|
| Three randomized blocks | 96% | 96% | **59%** |
| Solid patches of 4 by 4, each compared with the next | **69%** | **87%** | **79%** |
| Named sets, each mixed within a patch of 4 by 4 with a check, each compared with the next | **90%** | 93% | **76%** |

Those sets' averages take up the soil that the surface misses. Their differences are `Supported`, but only **71%** were covered, against 94% in a field of 12 by 12. So in a large field, spread each small set over several places.

The rule that refuses solid patches sees only plots that are next to others of their variety. So a large field can still support what a small one refuses for varieties with one plot each and no checks, or for small sets that are mixed within their own patch. And below 2,000 plots a borderline comparison, such as of patches of 3 by 3 that meet at a corner, can pass in a larger field, whose other plots help to measure the soil.

**There's one spread for all the varieties, and one noise for all the plots.**
- A variety far beyond all the others is pulled back too far, and its error doesn't show it. One that truly led 200 similar varieties by 15, in three plots, came first, but with a lead of 7 to 11 and an error of about 1. If you know it beforehand, give it a set of its own.
- If most varieties yield very little, the ordinary noise of the rest looks suspicious. With 28 of 40 varieties at 3% of a crop, 20% of the others' plots were flagged. Varieties that gave exactly zero don't have this effect.
- A few repeated plots measure the noise poorly. With just one pair among 400 plots, the errors rest largely on the prior. In the one setting that's tested, 94% of the adjusted yields were within two of them, but don't count on that.

**A percentage of checks that barely yielded is overconfident.** Its error is a first-order one (the delta method), which needs the set's average to be well above zero. With plot noise of 3 and one check in three plots, 95% of the percentages were within two errors if the check yielded about 100, 92% at about 10, and **82%** of those that were given at about 3 (accuracy.tests). A percentage also rests on an adjusted yield and an average, so their limits above are its limits too.

**One lucky plot can make a winner.** A flagged plot is kept unless you ask, and its variety is ranked with it. So before you trust the leader, see whether any of its plots is flagged, or set `exclude_suspicious`. This is how often an average variety led 50 simulated trials, with one of its plots multiplied. They have 20 varieties that differ by 4%, and plot noise of 2% (luck.tests).

| Its plots | Multiplied by | Flagged | Led, with the plot kept | Led, with `exclude_suspicious` |
|-|-|-|-|-|
| 3 | 1.1 | 21 | 1 | 1 |
| 3 | 1.3 | 50 | 36 | 0 |
| 3 | 10 | 50 | 50 | 0 |
| 2 | 1.1 | 19 | 8 | 3 |
| 2 | 1.3 | 50 | 48 | 0 |
| 1 | 1.15 | 7 | 47 | 40 |
| 1 | 2 | 50 | 50 | 0 |

With only one plot, luck can't be told from merit unless it's far beyond all the varieties.

**Flags find mistakes that are a minority.** Gross ones are found in up to about a tenth of the plots, and more can pass for noise. A plot that's alone in its row or column is judged like any other, even if it's far from the rest and stands on different soil. When most of a variety's plots agree with each other, none of those is flagged, and the rest are judged against them. So **the same mistake in most of a variety's plots passes for merit,** and its sound plots are the ones that are flagged. Zeros have no part in that rule. With fewer than about ten varieties, the odd plot often isn't flagged either. A plot is judged with its own set, so a mistake in a set's only plot passes for merit too, and a mistake in one of its only two gets both flagged.

**Drowned ground is only recognized by yields of exactly zero.** Two or more zeros that follow one another along a row or a column are judged by the rest of the trial, even if they're all of a set's plots, and are flagged unless it predicts that little. A row, column or patch of several plots that's mostly wrong in any other way, even one that gave almost nothing, can pass for a stripe or for soil. So pass such plots as lost.

## What's proved
The proofs are about which plots are used, what's listed, and when an answer is given or refused. **They don't show that the estimates are right.** You're proved to get the adjusted yields, sets' averages, differences and percentages that the model worked out, with their errors. But the model's arithmetic is only tested, and so are the efficiencies, the cutting of the ground into fields and the search for suspicious plots. Nor do the proofs show that a call can't panic or run forever.

**Refusals.**
- A trial is refused if a yield is negative, not a number or over 1e300, or if two plots share a position, even a lost one. The first plot at fault is named.
- Failing that, it's refused if no variety has two plots left to use.
- Failing that, it's refused if a variety is given two sets. The variety of the first pair that conflicts is named.
- No other trial is refused. `analyze` is `analyze_with_sets` with no pairs, so all these rules hold for both.

**Plots.**
- Every plot is reported as used, lost or excluded. It's lost exactly when it has no yield, and excluded exactly when it's flagged and you asked for that.
- The search for suspicious plots is given all the harvested plots, and the same ones are flagged whether or not you exclude them.
- The model is given the used plots and no others, each with its own position, variety and yield. So a lost plot never enters it as a zero.
- Listing lost plots changes nothing in the model, or in how the layout is judged.

**Varieties.**
- Each planted variety is listed once, and no other is. Its plot count is its number of used plots.
- It has a rank and an adjusted yield exactly when that count isn't zero.
- Its rank is one more than the number of varieties with a higher adjusted yield, and its rank in its set counts only that set's.
- The list runs from the highest yield down, with ties by variety number and unranked varieties last. That no adjusted yield is NaN, which would upset the order, is checked on every call.

**Sets.**
- Each variety is in the set that you named, or else in set 0, both in the report and in the model.
- Each set with a planted variety is listed once, by rising number, and no other is. Its counts are of its ranked varieties and its used plots.
- A set has an average exactly when it has used plots.

**Comparisons and percentages.** `compare`, `compare_sets` and `percentage` each give the first of these answers that applies:
1. An error, if a variety wasn't planted or a set isn't listed. If both are wrong, `percentage` names the variety.
2. `NoPlots`, if either of the two has no used plots.
3. `Separated`, if they're on opposite sides of a line, between rows or columns, that no variety's used plots cross, or if no shared varieties' used plots link their fields, directly or through other fields. Finding the fields is only tested. A set is separated if any of its ranked varieties is.
4. `Confounded`, if the efficiency doesn't reach your `min_efficiency`. Reaching it doesn't rule out the cases in "Where it can mislead".
5. For a percentage, `AverageNearZero`, if the set's reported average is no more than two of its errors above zero, or if the percentage or its error wouldn't be finite.
6. `Supported`. A percentage is then 100 times the variety's adjusted yield, divided by the set's average.

A set is never `Separated` from itself or `Confounded` with itself, and that difference is zero. A set's only ranked variety is never `Confounded` with its set, and its percentage is exactly 100, with an error of 0.

These answers agree with `compare`:
- `versus_leader` is what it gives for that variety and the first in the list, and `versus_set_leader` for that variety and the first of its set.
- Two sets that have one ranked variety each get what it gives for those two.
- If a set has just one ranked variety besides the one that you ask about, there's no percentage where it refuses those two.

The efficiency of two varieties depends only on the used plots' positions and varieties, and not on yields or sets.

## What's only tested
- The arithmetic. Yields, sets' averages, differences, percentages, efficiencies, fertility, their errors and the plots' residuals match the textbook mixed-model equations, solved plainly with the same surface, stripes and variances. The widening of a strip's error, and stripes that are measured afterward, are tested by simulation. The variances are tested to be a local optimum, and against an analysis of variance. Nothing has been compared with another statistics package, or run on real field data.
- That a set's average is the mean of its adjusted yields, and that an efficiency for a set is that of its pairs of varieties.
- That the report's fertility map, average yield and two deviations are the model's, and are near the truth in simulated trials.
- The uncertainties. On one smooth soil, in four randomized layouts with varieties drawn around one average, a true yield or difference is within two standard errors 94% to 96% of the time, and fertility 94% to 98%. In small trials of 2 to 8 varieties in blocks, on level, smooth or striped soil, it's 92% to 98%. On striped soil, randomized blocks are honest too, and strips of 15 or 200 plots reach at least 88%, along rows or columns. So do the averages of sets of such columns, and their differences. "Where it can mislead" has the other cases that were tried.
- That percentages and their errors don't depend on the unit, and that the errors are honest. In randomized blocks, about 95% were within two of them, with four checks, with one, and with four that yield half as much as the rest. In strips on striped soil, at least 88% were.
- That adding an amount to one set's yields raises its adjusted yields and changes no other yield, no error of one and no fertility, and that a set's only variety isn't pulled.
- That the best part of a smooth soil doesn't make a winner, even with plots far from the rest, and what one lucky plot can do.
- Which plots are flagged: gross mistakes, even many, close together or alone in a row or column, a variety's odd plots and not those that agree, and drowned rows, columns and patches, and not their neighbors, an outstanding variety or the survivors among dead ones. In sets, a plot that's wrong for its own set, and not a small set that's far from the rest.
- Where long gaps cut the ground into fields, in grids of up to 144.
- The default options, and that with them varieties in solid patches, and sets of them, are `Confounded` in a field of any size.
- That odd trials get finite answers and no panic, the limits on time, and the Rust job, with its warning about sets.

## What's checked at run time
The options' ranges, indexes and sizes inside the model, that its equations can be solved, and that no adjusted yield is NaN. A failure comes back as an error.
