# Reviews

## 2027-01-09, of 33c2050
I found three bugs, none of them in what's proved. The program is unchanged.

**What I tried.** Trials with a known truth, 100 or more of each kind: randomized, augmented and one-row layouts, checks in strips, borders and a patch, far-apart fields, and dead or weak sets. Percentages were within two errors 93% to 98% of the time in the ordinary ones, and about 92% in trials of 12 to 18 plots. I also tried typing mistakes, drowned ground, many ties, the job's options, odd files, and nine trials of 90,000 plots. In 6,000 small odd trials, with the unit and the order of the plots changed, the library never panicked. Three of them changed an answer, and each had under 15 plots.

### Bugs, worst first
The first two use this script, make.py.

```python
import random, sys
g = random.Random(int(sys.argv[2]))
def field(first, left, level, set):  # 30 varieties in three blocks, 15 rows by 6
    order = [v for _ in range(3) for v in g.sample(range(first, first + 30), 30)]
    return [[i // 6, left + i % 6, v, level + v % 5 * 2 - 4 + g.gauss(0, 3), set] for i, v in enumerate(order)]
if sys.argv[1] == "sites":
    plots = field(0, 0, 110, 1) + field(30, 1000, 90, 2)
else:
    plots = field(0, 0, 100, 0)
    for plot, harvest in zip([p for p in plots if p[2] == 7], [130, 131, 100]): plot[3] = harvest
print("row,column,variety,yield,set")
for plot in plots: print(*plot, sep=",")
```

**1. Two plots that agree are flagged, and the odd one is kept.**
- Input: `python3 make.py bag 0`, run with `--exclude-suspicious --checks 0`. Variety 7 yields 130, 131 and 100, as when one bag of the best variety is mislabeled. The others yield about 100.
- Right answer: 130 and 131 aren't flagged, and variety 7 leads. NOTES.md says that a variety that's far from its set "in two or more plots that agree with each other, has none flagged", and rule 5 spares a plot that its variety's others bear out.
- What it did: it excluded 130 and 131, and kept 100. Variety 7 fell from first to 15th, at `100.5 ± 2.0` percent. That happened with 66 of 100 seeds. With seed 4, the 100 is excluded instead, and it leads at `125.6 ± 1.8`. A poor variety is promoted in the same way: with 60, 61 and 100, the first two were flagged with 49 of 100 seeds.

**2. Named sets in separate fields get averages and yields that are far outside their errors.**
- Input: `python3 make.py sites 1`. Two equally good sets are in two level fields, 1,000 columns apart, with no check in common. One field's soil gives 20 more than the other's.
- Right answer: both sets truly average 100 on the trial's average soil. Nothing tells a set's lead from its soil here, so the errors have to allow for that (rules 7 and 11). README.md warns only of the ranks across such sets, and lists no limit on their errors.
- What it did: the table of sets gave `109.71 ± 1.71` and `90.18 ± 1.71`, though `set1:set2` is rightly refused. Over 100 seeds, none of the 200 averages and none of the 6,000 adjusted yields was within two errors. With three shared checks, 95% were.

**3. The job panics on a file name that isn't UTF-8.** This one is minor.
- Input: in bash, copy hosts/rust/sample.csv to `$'r\xe9colte.csv'`, a Latin-1 name as from an old archive, and pass that name.
- Right answer: the report, or a plain refusal.
- What it did: it panicked with ``called `Result::unwrap()` on an `Err` value``, and exited with 101.

### Gaps for the owner to decide
Each is named in README.md or NOTES.md, or follows from something that is, and could hurt a user. "Covered" means within two errors of the truth, which should be 95%.
- **A set that yields little makes the crop's errors too small, even if it's named.** With 40 of 60 varieties in a set at 3% of a crop, 74% of the other entries' yields and 78% of their percentages were covered. With 30 dead varieties in a set, 86% of the yields were. README.md says that there's one noise, but warns only of false flags. At 90,000 plots, a trial with such a weak set took 39 s.
- **Excluding at a low `suspicion_limit` makes the errors too small.** In clean trials, 88% of yields and percentages were covered at 2, 92% at 2.5 and 95% at the default. README.md says only that clean plots get flagged.
- **Unequal families side by side, with only the checks named.** Every percentage was `Supported`, and 71% were covered.
- **A check that barely yielded.** With one check at about 4, noise of 3 and yields cut off at zero, 63% of the percentages that were given were covered. README.md's lowest figure is 82%.
- **Much drowned ground with two replicates.** With a third of the columns drowned, some zeros went unflagged in 24 of 100 trials. In one, 23 of the 40 were kept, and the average yield came out as 78 where the live plots gave about 100.
- **A row that gave a tenth of its crop is never flagged.** None was in 200 trials. It passes for a stripe, and the percentages stayed honest.
- **One lucky plot.** An average variety with one of its three plots 30% high led half of the trials, with the plot kept.
- **One stray plot takes away every percentage of its set.** Add `7,1,111,7.3` to the sample, a new variety in a row of its own, and `--checks 0` says "in separate parts of the field" for every variety, without saying which plot is the cause.
