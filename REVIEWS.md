# Reviews

## 2027-01-09, of c9afba4
A second review, of the same code as the one below. I found three more bugs, none of them in what's proved. The program is unchanged.

**What I tried.** I looked where that review didn't: trials of up to 100 fields, in a line, a diagonal or a grid, ragged edges, wide lost bands, wide strips, trials of 2 to 20 varieties, mistakes with two replicates or in tiny sets, and drowned ground in noisy trials. These found nothing:
- Calling the crate from eight Rust threads at once, with a shared analysis and small stacks, gave the same answers as one thread, and memory stayed under 13 MB over 6,000 analyses.
- Options out of range were refused, and the extreme rows, columns, varieties and sets were accepted.
- Ten kinds of yields, such as heavy-tailed, whole numbers, all equal or a tenth wrong, took at most 23 s for 90,000 plots.

### Bugs, worst first
All three use this script, make2.py. "Covered" means within two errors of the truth, which should be 95%.

```python
import random, sys
kind, g = sys.argv[1], random.Random(int(sys.argv[2]))
def blocks(count, times): return [v for _ in range(times) for v in g.sample(range(count), count)]
plots = []
if kind == "fields":  # 16 fields of 20 varieties in two blocks, on a grid of 4 by 4
    for field in range(16):
        odd = int(field == 5)
        plots += [[field // 4 * 1000 + i // 8, field % 4 * 1000 + i % 8, 100 * odd + v,
                   96 + v % 5 * 2 + 20 * odd, odd] for i, v in enumerate(blocks(20, 2))]
if kind == "last":  # 27 varieties in three blocks, ten to a row
    plots = [[i // 10, i % 10, v, 96 + v % 5 * 2, 0] for i, v in enumerate(blocks(27, 3))]
if kind == "pairs":  # two varieties in ten pairs
    plots = [[i // 2, i % 2, v, 100 + 3 * v, 0] for i, v in enumerate(blocks(2, 10))]
for plot in plots: plot[3] += g.gauss(0, 3)
if kind == "last": plots[-1][3] *= 10
print("row,column,variety,yield,set")
for plot in plots: print(*plot, sep=",")
```

**1. A far-off field that shares no variety with any other is compared with them, and its soil is given as merit.**
- Input: `python3 make2.py fields 0`, run with `--checks 0` and `set1:set0`. The fields are 1,000 rows or columns apart, with 640 plots in all. Fifteen grow set 0. One in the middle grows only set 1, which is exactly as good, on soil that gives 20 more.
- Right answer: no difference and no percentage between the sets (rules 6, 11 and 12). Nothing tells that field's soil from its varieties, and the same trial is refused on a grid of 2 by 2 or 3 by 3.
- What it did: `set 1 minus set 0: 20.86 ± 0.51`, where the truth is 0, and its best variety was `125.9 ± 1.7` percent, where the truth is 104. Over 100 seeds, all 100 differences and 1,951 of the 2,000 percentages were `Supported`, and none was covered. With one block in each field, a grid of 3 by 3 does it too.
- This isn't bug 2 below, where the difference is refused. Nor is it README.md's warning for large fields, which starts at about 2,000 plots.

**2. A gross mistake that's alone in its row isn't flagged, and moves every adjusted yield.**
- Input: `python3 make2.py last 0`, run with `--exclude-suspicious`. The 81 plots are ten to a row, so the last is alone in its row. It reads 973 for 97.3, and its variety's other plots gave 102 and 99.
- Right answer: it's flagged and excluded (rule 5), which gives an average yield of 100.09, and the leader `106.04 ± 1.39`. The same slip in the plot before it was flagged with all 100 seeds.
- What it did: `Suspicious plots: 0`, an average yield of 110.88, the leader at `116.03 ± 1.50`, and a fertility of +862 under that plot. Over 100 seeds it was never flagged, and none of the 2,700 adjusted yields was covered. A zero there isn't flagged either.
- It also happens when the rest of a row or a column was lost, and with 801 plots in nine rows. With 11 or more rows, the mistake was found. README.md excuses a row that's "mostly wrong", but this is one plot, and rule 5 says that it's flagged.

**3. Small, well replicated trials get errors that are too small.**
- Input: `python3 make2.py pairs SEED`, with `1:0`. Two varieties that differ by 3 are in ten randomized pairs, on level soil with noise of 3.
- Right answer: about 95% covered (rule 7), as a paired t interval on the same plots was. README.md lists no limit for such a trial, and NOTES.md says that small trials' errors reach as far as Student's t.
- What it did: 86% of the 3,911 differences given in 4,000 seeds were covered, so it missed nearly three times too often. Seed 3 gives `-0.14 ± 0.91`. The reported noise averaged 2.37. With 20 pairs, 89% were covered. With 2 to 6 varieties drawn around one average, in 10 to 24 plots, 88% to 92% were.

### Gaps for the owner to decide
Each follows from something in README.md or NOTES.md, and could hurt a user.
- **A strip that's several columns wide passes for several replicates.** Two equal varieties were in four strips each, 50 plots long, and each strip's soil differed by as much as the noise. Of the `Supported` differences, 92% were covered with strips one column wide, 72% with two and 62% with three. README.md's lowest figure for strips is 83%, and it says that refused strips' errors are honest. Here those varieties' yields were covered as little as 51% of the time.
- **Drowned zeros are kept in a noisy trial.** With a variety deviation and noise of 20% each, about 3 in 10 of a drowned row's zeros went unflagged. At 15% each, some did in a quarter of the trials.
- **The fertility map is overconfident across a wide lost band.** With the middle 30 of 60 columns lost, 81% of the lost plots' values were covered on a plain slope. With 44 lost, 73% were, and 41% on a broad hump.
- **With two replicates and very unequal varieties, the sound plot can be the one that's excluded.** With a variety deviation of 30%, a halved or doubled plot was kept while a sound one was excluded in about 15% of the trials.

## 2027-01-09, of 33c2050
I found three bugs, none of them in what's proved. The program is unchanged.

**What I tried.** Trials with a known truth, 100 or more of each kind: randomized, augmented and one-row layouts, checks in strips, borders and a patch, far-apart fields, and dead or weak sets. Percentages were within two errors 93% to 98% of the time in the ordinary ones, and about 92% in trials of 12 to 18 plots. I also tried typing mistakes, drowned ground, many ties, the job's options, odd files, and nine trials of 90,000 plots. In 6,000 small odd trials, with the unit and the order of the plots changed, the library never panicked. Three of them changed an answer, and each had under 15 plots.

### Bugs, worst first
The first two use this script, make.py.

```python
import random, sys
g = random.Random(int(sys.argv[2]))
def field(first, left, level, set):  # 30 varieties in three blocks, 15 rows by 6
    order = [v for _ in range(3) for v in g.sample(range(first, first + 30), 30)]
    return [[i // 6, left + i % 6, v, level + v % 5 * 2 - 4 + g.gauss(0, 3), set] for i, v in enumerate(order)]
if sys.argv[1] == "sites":
    plots = field(0, 0, 110, 1) + field(30, 1000, 90, 2)
else:
    plots = field(0, 0, 100, 0)
    for plot, harvest in zip([p for p in plots if p[2] == 7], [130, 131, 100]): plot[3] = harvest
print("row,column,variety,yield,set")
for plot in plots: print(*plot, sep=",")
```

**1. Two plots that agree are flagged, and the odd one is kept.**
- Input: `python3 make.py bag 0`, run with `--exclude-suspicious --checks 0`. Variety 7 yields 130, 131 and 100, as when one bag of the best variety is mislabeled. The others yield about 100.
- Right answer: 130 and 131 aren't flagged, and variety 7 leads. NOTES.md says that a variety that's far from its set "in two or more plots that agree with each other, has none flagged", and rule 5 spares a plot that its variety's others bear out.
- What it did: it excluded 130 and 131, and kept 100. Variety 7 fell from first to 15th, at `100.5 ± 2.0` percent. That happened with 66 of 100 seeds. With seed 4, the 100 is excluded instead, and it leads at `125.6 ± 1.8`. A poor variety is promoted in the same way: with 60, 61 and 100, the first two were flagged with 49 of 100 seeds.

**2. Named sets in separate fields get averages and yields that are far outside their errors.**
- Input: `python3 make.py sites 1`. Two equally good sets are in two level fields, 1,000 columns apart, with no check in common. One field's soil gives 20 more than the other's.
- Right answer: both sets truly average 100 on the trial's average soil. Nothing tells a set's lead from its soil here, so the errors have to allow for that (rules 7 and 11). README.md warns only of the ranks across such sets, and lists no limit on their errors.
- What it did: the table of sets gave `109.71 ± 1.71` and `90.18 ± 1.71`, though `set1:set2` is rightly refused. Over 100 seeds, none of the 200 averages and none of the 6,000 adjusted yields was within two errors. With three shared checks, 95% were.

**3. The job panics on a file name that isn't UTF-8.** This one is minor.
- Input: in bash, copy hosts/rust/sample.csv to `$'r\xe9colte.csv'`, a Latin-1 name as from an old archive, and pass that name.
- Right answer: the report, or a plain refusal.
- What it did: it panicked with ``called `Result::unwrap()` on an `Err` value``, and exited with 101.

### Gaps for the owner to decide
Each is named in README.md or NOTES.md, or follows from something that is, and could hurt a user. "Covered" means within two errors of the truth, which should be 95%.
- **A set that yields little makes the crop's errors too small, even if it's named.** With 40 of 60 varieties in a set at 3% of a crop, 74% of the other entries' yields and 78% of their percentages were covered. With 30 dead varieties in a set, 86% of the yields were. README.md says that there's one noise, but warns only of false flags. At 90,000 plots, a trial with such a weak set took 39 s.
- **Excluding at a low `suspicion_limit` makes the errors too small.** In clean trials, 88% of yields and percentages were covered at 2, 92% at 2.5 and 95% at the default. README.md says only that clean plots get flagged.
- **Unequal families side by side, with only the checks named.** Every percentage was `Supported`, and 71% were covered.
- **A check that barely yielded.** With one check at about 4, noise of 3 and yields cut off at zero, 63% of the percentages that were given were covered. README.md's lowest figure is 82%.
- **Much drowned ground with two replicates.** With a third of the columns drowned, some zeros went unflagged in 24 of 100 trials. In one, 23 of the 40 were kept, and the average yield came out as 78 where the live plots gave about 100.
- **A row that gave a tenth of its crop is never flagged.** None was in 200 trials. It passes for a stripe, and the percentages stayed honest.
- **One lucky plot.** An average variety with one of its three plots 30% high led half of the trials, with the plot kept.
- **One stray plot takes away every percentage of its set.** Add `7,1,111,7.3` to the sample, a new variety in a row of its own, and `--checks 0` says "in separate parts of the field" for every variety, without saying which plot is the cause.
