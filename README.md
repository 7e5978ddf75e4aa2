# fairfield

In a field trial, the best-looking variety may simply have been planted on the best soil. This library, which Rust programs call, tells the two apart.

You pass each plot's row, column, variety number and yield. You get back each variety's rank and its adjusted yield, which is what it would give on the average soil of the used plots, with a standard error. You also get a fertility map and flags on suspicious plots. You can compare two varieties, and the library refuses if the layout can't support that. It reads and writes no files, and selects nothing.

## Run the batch job
hosts/rust is a small batch job that analyzes a CSV file. With `stet` and `cargo` installed, run these from the top of the checkout:

    stet build --lib rust fairfield.stet -o dist/rust
    cargo run --quiet --release --manifest-path hosts/rust/Cargo.toml -- hosts/rust/sample.csv 103:107

The second command prints this:

```text
Average yield 7.34, plot noise 0.41

rank  variety  plots  adjusted yield  versus the leader
   1      103      6     8.02 ± 0.19        0.00 ± 0.00
   2      108      6     7.79 ± 0.19       -0.23 ± 0.27
   3      105      5     7.63 ± 0.22       -0.39 ± 0.30
   4      107      3     7.42 ± 0.26       -0.60 ± 0.31
   5      101      6     7.39 ± 0.18       -0.63 ± 0.26
   6      104      6     7.28 ± 0.18       -0.74 ± 0.26
   7      109      8     7.10 ± 0.17       -0.92 ± 0.25
   8      102      6     6.75 ± 0.18       -1.27 ± 0.26
   9      106      7     6.69 ± 0.18       -1.33 ± 0.26
   -      110      0   no used plots

103 minus 107: 0.60 ± 0.31

Suspicious plots: 1
  row 5, column 3, variety 102: kept

Fertility, as yield above the average soil's
          1      2      3      4      5      6      7      8      9     10
   1  -0.54  -0.28  -0.65  +0.01  +0.27  +0.76  +1.05  +1.60  +1.40  +1.20
   2  -0.56  -0.32  -0.72  -0.07  +0.21  +0.73  +1.04  +1.61  +1.41  +1.16
   3  -0.54  -0.31  -0.75  -0.12  +0.15  +0.62  +0.83  +1.35  +1.15  +0.90
   4  -0.67  -0.53  -1.04  -0.45  -0.15  +0.27  +0.37  +0.83  +0.63  +0.43
   5  -0.90  -0.87  -1.50  -0.96  -0.65  -0.27  -0.27  +0.14  -0.04  -0.14
   6  -0.86  -0.83  -1.49  -1.04  -0.89  -0.64  -0.74  -0.36  -0.52  -0.57
```

Each ± is one standard error. Variety 107 has the best raw mean in this sample, but it's really an average variety that stood in the rich corner. Every plot of variety 110 was lost.

The file's first line is `row,column,variety,yield`, and an empty yield is a lost plot. If the job refuses a plot, it names the file's line. A last column, `set`, can put the varieties in sets, such as maturities, families or checks, and an empty cell there means set 0. The job then also prints each variety's set and its rank in it, and a table of the sets.

| Argument | Where it goes | What it does |
|-|-|-|
| `--exclude-suspicious` | before the file | It leaves the flagged plots out of the estimates. |
| `--checks N` | before the file | It adds each ranked variety's percentage of set N, or the reason that it has none. The job fails if there's no such set. With no `set` column, all are in set 0. |
| `103:107` | after the file | It compares two varieties. |
| `set1:set2` | after the file | It compares two sets. |

## Call the library
Add `stet_fairfield = { path = "dist/rust" }` to your Cargo.toml, and `cargo doc` will show every type and field. Before you ship, build the crate with `stet release` in place of `stet build`, so that the proofs are checked too.

```rust
use stet_fairfield::{analyze_with_sets, Comparison, Membership, Options, Percentage, Plot};

fn main() -> Result<(), Box<dyn std::error::Error>> {
    // Row, column, variety and yield. A lost plot is None, and never zero, NaN or -9.
    let field = [
        (1, 1, 7, Some(6.1)), (1, 2, 8, Some(7.4)), (1, 3, 9, Some(6.4)),
        (2, 1, 9, Some(5.9)), (2, 2, 7, Some(6.6)), (2, 3, 8, Some(7.9)),
        (3, 1, 8, Some(7.2)), (3, 2, 9, None),      (3, 3, 7, Some(7.0)),
    ];
    let plots = field.map(|(row, column, variety, harvest)| Plot { row, column, variety, harvest });

    // The checks are set 1, and the rest are in set 0. If you have no sets, call `analyze`.
    let checks = [7, 9].map(|variety| Membership { variety, set: 1 });
    let analysis = analyze_with_sets(&plots, &checks, &Options::with_defaults())?;

    for result in analysis.report()?.varieties {
        let Some(standing) = result.standing else { continue };
        println!("{} yields {:.2}", result.variety, standing.adjusted_yield.value);
    }
    match analysis.compare(8, 7)? {
        Comparison::Supported(by) => println!("8 - 7 = {:.2} ± {:.2}", by.value, by.standard_error),
        why => println!("this trial can't compare them: {why:?}"),
    }
    match analysis.percentage(8, 1)? {
        Percentage::Supported(of) => println!("8 is {:.0}% of the checks", of.value),
        why => println!("there's no percentage to give: {why:?}"),
    }
    Ok(())
}
```

That prints:

```text
8 yields 7.49
7 yields 6.54
9 yields 6.20
8 - 7 = 0.95 ± 0.20
8 is 118% of the checks
```

Name your sets if they're unequal. Each variety is then pulled toward its own set's average, and a better set's lead isn't taken for soil. The report lists the sets, and `compare_sets` compares two of them.

| Option | Default | What it does |
|-|-|-|
| `exclude_suspicious` | false | It leaves flagged plots out of the estimates. To drop only some, pass those as lost. |
| `suspicion_limit` | 3.5 | It flags a plot that's over this many standard errors from what the others predict. It must be at least 2, where chance flags up to 1 clean plot in 20. |
| `min_efficiency` | 0.5 | It's the least efficiency, from 0 to 1, that supports a comparison. At 0.5, not knowing the soil may at most double the comparison's variance. |

## What's proved
The proofs are about which plots are used, what's listed, and when an answer is given or refused. **They don't show that the estimates are right,** only that the adjusted yields, sets' averages, differences and percentages that you get, with their errors, are the model's. Nor do they show that a call can't panic or run forever. `stet prove` checks them.

**A trial is refused for the first of these reasons that holds, and for no other.**
1. A yield is negative, not a number or over 1e300, or two plots share a position, even a lost one. The first plot at fault is named.
2. No variety has two plots left to use, which excluding plots can bring about.
3. A variety is given two sets. The variety of the first pair that conflicts is named.

**Every plot is accounted for.**
- A plot is lost exactly when it has no yield, and excluded exactly when it's flagged and you asked for that. Any other is used.
- The search for suspicious plots is given all the harvested plots, and flags the same ones whether or not you exclude them.
- The model is given the used plots and no others. Listing lost plots changes nothing in it, or in how the layout is judged.

**The report lists what was planted.**
- Each planted variety is listed once, with its number of used plots, and no other is. It has a rank and an adjusted yield exactly when that number isn't zero, even if it can't be compared with the leader.
- Its rank is one more than the number of varieties with a higher adjusted yield, and its rank in its set counts only that set's. The list runs from the highest yield down, with ties by variety number and unranked varieties last.
- Each variety is in the set that you named, or else in set 0. Each set with a planted variety is listed once, by rising number, with its counts of ranked varieties and used plots. It has an average exactly when it has used plots.

**`compare`, `compare_sets` and `percentage` each give the first of these answers that applies.**
1. It's an error if a variety wasn't planted or a set isn't listed. If both are wrong, `percentage` names the variety.
2. It's `NoPlots` if either of the two has no used plots.
3. It's `Separated` if they're on opposite sides of a line, between rows or columns, that no variety's used plots cross, or if no shared varieties' used plots link their fields, directly or through other fields. A set is separated if any of its ranked varieties is. Finding the fields is only tested.
4. It's `Confounded` if the efficiency doesn't reach your `min_efficiency`. For two varieties, that depends only on the used plots' positions and varieties. Working it out is only tested.
5. A percentage is `AverageNearZero` if the set's average is no more than two of its errors above zero, or if the percentage or its error would overflow, at about 1e308.
6. Otherwise it's `Supported`. A percentage is then 100 times the variety's adjusted yield, divided by the set's average.

**Those answers agree with each other.**
- A variety's `versus_leader` is what `compare` gives for it and the first in the list, and its `versus_set_leader` for it and the first of its set.
- Two sets with one ranked variety each compare just as those two do. If a set has just one ranked variety besides the one that you ask about, there's no percentage where `compare` refuses those two.
- A set is never `Separated` from itself or `Confounded` with itself, and that difference is zero. A set's only ranked variety is never `Confounded` with it, and its percentage is exactly 100, with an error of 0.

## What's only tested
`stet test --scripts` runs the tests, including the Rust job's. Nothing has been compared with another statistics package, or run on real field data.

- **The arithmetic matches the textbook mixed-model equations,** solved plainly with the same surface, stripes and variances. That covers yields, averages, differences, percentages, efficiencies, fertility, their errors and the residuals, but not how the errors are widened, or the stripes that are measured afterward, which are tested by simulation. The variances are a local optimum, and agree with an analysis of variance.
- **The errors are honest in simulated trials.** The truth should be within two errors 95% of the time. In randomized layouts that was so of 94% to 96% of yields and differences, 94% to 98% of fertility values, and about 95% of percentages. In small trials of 2 to 8 varieties it was 92% to 98%. Strips one column wide, and their sets and percentages, reached at least 88% on striped soil.
- **The best part of a smooth soil doesn't make a winner,** and the fertility map, the average yield and the two deviations are near the truth.
- **The right plots are flagged.** Those are gross mistakes, a variety's odd plots and drowned ground, and not their neighbors, an outstanding variety or a small set that's far from the rest.
- **Sets and units behave as they should.** A set's average is the mean of its adjusted yields, adding an amount to its yields changes no other set's yields and no fertility, and percentages don't depend on the unit.
- **Poor layouts are noticed.** Long gaps cut the ground into fields, and by default solid patches of 4 by 4 are `Confounded` in a field of any size.
- **Odd trials get finite answers and no panic,** and the trials that are timed finish within their limits.

Some things are checked on every call, and a failure comes back as an error. Those are the options' ranges, the indexes and sizes inside the model, that its equations can be solved, and that no adjusted yield is NaN, which would upset the order.

## Where it can mislead
The limits that would hurt most come first, and a `Supported` answer doesn't rule them out. "Covered" means within two errors of the truth, which should be 95%. The figures are examples and not worst cases. Those in the tables come from accuracy.tests and luck.tests, and many of the others from simulations that were run once.

### Soil can pass for merit
The errors assume that the soil is smooth apart from its stripes, and that each set's varieties scatter around one average. Randomizing all the varieties together keeps yields and differences honest even when that's untrue, so do that if you can.

**Sets that can't be compared have yields and averages that may include their soil.** You still get those, and the ranks over the whole trial, but their errors don't allow for it. Two equal sets, in fields that differ by 20, are listed at about 110 and 90, each ± 2. Go by `rank_in_set` and by the supported comparisons, and plant the same checks among the sets. The batch job prints a warning under its table of sets, and you can make the same check:

```rust
let report = analysis.report()?;
for listed in &report.sets {
    let answer = analysis.compare_sets(listed.set, report.varieties[0].set)?;
    if let Comparison::Separated | Comparison::Confounded(_) = answer {
        println!("set {} can't be compared, so yields may include their soil", listed.set);
    }
}
```

The same can happen within a set, or with none named. Some variety's `versus_leader` is then `Separated` or `Confounded`.

**Unequal sets that stand apart have to be named, and nothing warns you if they aren't.** Part of the better one's lead is otherwise taken for soil. The table shows how much was covered for two sets of 27 varieties in three replicates, with three shared checks, of which one set is 10% better. Naming only the checks isn't enough, as only from 71 to 82% of the percentages were then covered.

| The two sets are | Differences across them | Yields | Fertility |
|-|-|-|-|
| not named, and randomized together | 94% | 95% | 98% |
| not named, and side by side | **44%** | **69%** | **64%** |
| not named, and 1,000 columns apart | **36%** | **64%** | **50%** |
| named, and side by side | 95% | 95% | 98% |
| named, and 1,000 columns apart on unequal soil | 95% | 95% | 97% |

**A far-off field needs more than a few links.** One field among sixteen grew its own set and three shared checks, on soil that gave 20 more. The set's lead was `Supported`, but was too high by about one error. And if a field that shares nothing is too near its neighbors to be parted from them, a step in its soil passes for merit.

**Strips can get errors that are far too small, whether or not their comparisons are refused.** A strip that's several columns wide passes for several replicates. Where each strip had its own soil, about 75% of the yields were covered with strips two columns wide, and only about **60%** with three. Strips one column wide are overconfident on rough soil too, where randomized blocks stay honest. The table is for six varieties in a field of 15 by 12, and at least 97% of the comparisons were `Supported`.

| Layout | Soil | Differences | Yields | Fertility |
|-|-|-|-|-|
| Randomized blocks | smooth | 94% | 94% | 97% |
| | stripes of half the plot noise | 95% | 94% | 96% |
| | a ledge of five times the noise | 93% | 93% | 98% |
| Two whole columns each | smooth | 99% | 99% | 98% |
| | stripes of half the noise | 93% | 94% | 95% |
| | stripes of twice the noise | **83%** | **83%** | **83%** |
| | a ledge of five times the noise | **88%** | **90%** | **87%** |

### Bad plots can make a winner, or sink one
**A flagged plot is kept unless you ask, so one lucky plot can make a winner.** Before you trust the leader, see whether any of its plots is flagged. The table shows how often an average variety of 20 led 50 trials, with one of its plots multiplied. A variety's only plot is only flagged if it's far beyond all its set's varieties.

| Its plots | Multiplied by | Flagged | Led, with the plot kept | Led, with `exclude_suspicious` |
|-|-|-|-|-|
| 3 | 1.1 | 21 | 1 | 1 |
| 3 | 1.3 | 50 | 36 | 0 |
| 3 | 10 | 50 | 50 | 0 |
| 2 | 1.1 | 19 | 8 | 3 |
| 2 | 1.3 | 50 | 48 | 0 |
| 1 | 1.15 | 7 | 47 | 40 |
| 1 | 2 | 50 | 50 | 0 |

**The flags can fall on the sound plots.**
- When most of a variety's plots agree, none of those is flagged, and the rest are judged against them. So the same mistake in most of its plots passes for merit.
- Zeros have no part in that rule. Even so, when a variety yields 0, 0 and 100 among others at 100, it's usually the 100 that's flagged.
- With two replicates and varieties that differ by 30%, a halved or doubled plot was kept, and its sound twin flagged, in about 15% of the trials.
- A mistake in one of a set's only two plots gets both flagged.
- A plot that's alone in its row or column, or far from the rest, can be flagged for standing on very different soil.
- If most varieties yield very little, the ordinary noise of the rest looks suspicious. With 28 of 40 at 3% of a crop, 20% of the others' plots were flagged. Varieties that gave exactly zero don't have this effect.

**Some mistakes aren't flagged, so pass the plots that you know to be ruined as lost.**
- Gross mistakes are found in up to about a tenth of the plots, and more can pass for noise.
- Drowned ground is only recognized by two or more yields of exactly zero that follow one another along a row or a column. They're judged by the rest of the trial, even if they're all of a set's plots. A row, column or patch of several plots that's mostly wrong in any other way, such as a row that gave a tenth of its crop, can pass for a stripe or for soil.
- Even drowned zeros can be kept. Where the varieties and the noise each varied by 20%, from 15 to 30% of a drowned row's were. With two replicates and a third of the columns drowned, some were kept in about a fifth of the trials, and the average yield fell as low as 78 where it should be 100.
- A mistake in a set's only plot passes for merit, unless it's drowned ground.
- With fewer than about ten varieties, a variety's one odd plot often isn't flagged.

### Other errors can be too small
**A field of over about 2,000 plots gets a coarser surface.** Soil that changes over a few plots then counts as noise. The table is for a smooth wave 13 plots long in a field of 96 by 96, and larger fields do worse.

| Layout | Differences | Yields | Fertility |
|-|-|-|-|
| Three randomized blocks | 96% | 96% | **59%** |
| Solid patches of 4 by 4, with `min_efficiency` at 0 | **69%** | **87%** | **79%** |
| Named sets, each mixed within a patch of 4 by 4 with a check | **90%** | 93% | **76%** |

Those sets' differences are `Supported`, but only **71%** were covered, against 94% in a field of 12 by 12. So spread each small set over several places. The rule that refuses solid patches sees only plots that are next to others of their variety. A large field can thus support what a small one refuses, for such sets or for varieties with one plot each and no checks. And below 2,000 plots a borderline comparison, such as of patches of 3 by 3 that meet at a corner, can pass in a larger field.

**There's one noise for all the plots, and one spread for all the varieties.**
- A set that yields little makes the others' errors too small, even if it's named. With 40 of 60 varieties at 3% of a crop, 75% of the others' yields and percentages were covered. With 30 dead ones, 85% were.
- A variety far beyond all the others is pulled back too far. One that truly led 200 others by 15 came first, but with a lead of 7 to 11 and an error of about 1. If you know it beforehand, give it a set of its own.
- A few repeated plots measure the noise poorly. With one pair among 400 plots, 94% of the yields were covered in the one setting that's tested, but don't count on that.

**A percentage of checks that barely yielded is overconfident.** With plot noise of 3 and one check in three plots, 95% were covered if it yielded about 100, 92% at about 10, and from 63 to 85% at 3 or 4. A percentage also shares the limits of its yield and its average.

**Excluding plots at a low `suspicion_limit` makes the errors too small.** In clean trials, about 88% of the yields were covered at 2, and 92% at 2.5.

**The fertility map is overconfident across a wide lost band.** With the middle 44 of 60 columns lost, from 73 to 90% of their values were covered on a slope, and under half on a broad hump.

### A few plots can cost you an answer
- In an augmented design, one edge row with no check can separate the entries from the checks. That row's entries are `Separated` from all the rest, and so the set of entries is from the set of checks.
- One stray plot, of a new variety in an edge row of its own, takes away every percentage of its set. The answer is `Separated`, and doesn't say which plot is the cause.
- Many strips are `Confounded` in a large or very long field. Lowering `min_efficiency` gives you those differences, with the limits on strips above.
- The batch job panics, and exits with 101, on a file name that isn't UTF-8.

### Large trials take time
These times, on one core, are examples and not bounds. Trials of 600 plots took from under 0.1 s to 0.6 s. Trials of 90,000 plots of 30,000 varieties, with 1% bad yields and up to 100 sets, took about 15 s and 360 MB. But another in 100 sets took 27 s, and one with a set that yielded little took 39 s. With a set for each variety, one took 20 s and 1.6 GB. A percentage for every variety added half a second, and a plot that's alone in its row or column added about a third.

## The model
A plot's yield is its soil, plus its set's average, plus its variety's effect, plus noise. The soil is a smooth surface, plus a stripe along the plot's row and another along its column, such as drills and harvesters leave. The surface is a plane and a two-dimensional P-spline, with its own smoothness in each direction. Blocks have no terms of their own. The variances come from REML, with a weak prior that keeps them from collapsing to zero.

Variety effects are random, so a variety with few plots is pulled further toward its set's average. Those averages are fixed effects, so they aren't pulled, and nor is a set's only variety. A set's average is the mean of its ranked varieties' adjusted yields, and its error is for the true mean of those same varieties. A percentage's error is a first-order one (the delta method), in points of percent.

**The errors are widened where the model knows too little.** In a small trial the soil takes up some of the noise, so the errors and `noise_deviation` are raised to give it back. The errors also allow for how little a few varieties say about how far to pull them, for how poorly a few strips measure the stripes, and for Student's t. None of that changes an estimate or a flag. The table shows how differences fared on level soil, with plot noise of 3.

| Trial | Covered | Average error | Reported noise |
|-|-|-|-|
| 2 varieties in 10 pairs | 94% | 1.49 | 2.7 |
| 2 varieties in 20 pairs | 94% | 1.01 | 2.9 |
| 3 varieties in 4 blocks | 94% | 2.59 | 2.8 |
| 4 varieties in 4 blocks | 94% | 2.43 | 2.8 |
| 6 varieties in 3 blocks | 94% | 2.72 | 2.7 |
| 60 varieties in 3 blocks | 96% | 2.34 | 3.0 |

**The equations have limited room for stripes.** They hold a third as many as there are plots, but at least 220 and at most 750. If both directions don't fit, the one with more lines is measured afterward, from the residuals. Those stripes are in the fertility map and the errors, but the yields aren't adjusted for them, and `noise_deviation` includes them. Where lines have about one plot each, as in a single row, their stripes are just noise.

**The layout is judged without the yields.** Fields are parted by gaps of over 16 rows or columns, or by longer ones in a trial of over about 2,000 plots. A comparison's efficiency is the variance that it would have on uniform soil, as a share of its variance on a fixed, uneven reference field. Randomized blocks typically score 0.7 to 0.9, and solid patches 0.3. Where the surface is coarse, efficiency also falls the more often a variety's plots are next to each other. Two sets are judged by the mean variances of the pairs that have one ranked variety of each, and a percentage by those of its variety with the set's others. `Supported` doesn't mean that a difference is significant, so read its standard error.

## The code
Start at `analyze_with_sets` in fairfield.stet. model/ fits the model, screening.stet flags plots, layout.stet judges the layout, and report.stet gathers the tables. The tests are in the .tests files, and share helpers.tests. NOTES.md has the rules that must always hold, and the smaller ones that this page leaves out.
