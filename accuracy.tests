// Runs many made-up trials, and sets the answers beside the truth.

import random { Rng }
import ./fairfield { Analysis, analyze, analyze_with_sets }
import ./helpers { Stripes }
import ./model/fit { Estimate }
import ./options { Options }
import ./trial { Membership, Plot }

data Tally {
  count: Int = 0,
  covered: Int = 0,
  total: F64 = 0.0,
  squares: F64 = 0.0,
  errors: F64 = 0.0,
}

fn Tally.add(edit self, estimate: Estimate, truth: F64) {
  @count += 1
  @covered += Int((estimate.value - truth).abs() <= 2.0 * estimate.standard_error)
  @total += estimate.value - truth
  @squares += (estimate.value - truth).powi(2)
  @errors += estimate.standard_error
}

fn Tally.coverage(self) -> F64 { F64(@covered) / F64(@count) }

fn Tally.bias(self) -> F64 { @total / F64(@count) }

fn Tally.mean_error(self) -> F64 { @errors / F64(@count) }

fn Tally.is_honest(self) -> Bool { 0.92 < @coverage() < 0.98 }

data Scores {
  options: Options = Options {},
  pairs: List<Membership> = [],
  yields: Tally = Tally {},
  differences: Tally = Tally {},
  fertility: Tally = Tally {},
  // These leave out set 0. Each other set is compared with the one before it.
  set_averages: Tally = Tally {},
  set_differences: Tally = Tally {},
  // If set 1 is the checks, these are the other varieties' percentages of it, and its own.
  checks: Size = 0,
  percentages: Tally = Tally {},
  own_percentages: Tally = Tally {},
  // The number of comparisons that were asked for, whether or not they were supported.
  comparisons: Int = 0,
  raw_squares: F64 = 0.0,
  // The sum of the trials' noise deviations.
  noise: F64 = 0.0,
}

fn Scores.support(self) -> F64 { F64(@differences.count) / F64(@comparisons) }

// Analyzes a trial, given the true effect of each variety and the true soil of each plot. Each
// variety is compared with its `rival`, if it has one.
fn Scores.add(edit self, plots: [Plot], effects: [F64], soils: [F64], rival: fn(Int) -> Int?) {
  used = helpers.indexes_where(plots, plot => plot.harvest is not none)
  average_soil = used.sum(index => soils[index]) / F64(used.size)

  analysis = analyze_with_sets(plots, @pairs, @options)
  @add_sets(analysis, effects, 100.0 + average_soil)
  if @checks > 0 { @add_percentages(analysis, effects, 100.0 + average_soil) }

  report = analysis.report()
  @noise += report.noise_deviation
  for result in report.varieties {
    standing = result.standing else continue
    truth = 100.0 + average_soil + effects[result.variety]
    @yields.add(standing.adjusted_yield, truth)
    @raw_squares += (helpers.mean_harvest(plots, result.variety) - truth).powi(2)

    other = rival(result.variety) else continue
    @comparisons += 1
    if analysis.compare(result.variety, other) is :supported(difference) {
      @differences.add(difference, effects[result.variety] - effects[other])
    }
  }

  for index, patch in report.fertility_map {
    fertility = patch.fertility else continue
    @fertility.add(fertility, soils[index] - average_soil)
  }
}

// `base` is what a variety with no effect yields on the average soil.
fn Scores.add_sets(edit self, analysis: Analysis, effects: [F64], base: F64) {
  var merits = Map<Int, F64>()
  for row in analysis.report().sets {
    if row.set == 0 { continue }
    members = @pairs.filter(pair => pair.set == row.set)
    merits[row.set] = members.sum(pair => effects[pair.variety]) / F64(members.size)
    @set_averages.add(row.average else panic("no plot is lost"), base + merits[row.set])
    if row.set > 1 and analysis.compare_sets(row.set, row.set - 1) is :supported(difference) {
      @set_differences.add(difference, merits[row.set] - merits[row.set - 1])
    }
  }
}

fn Scores.add_percentages(edit self, analysis: Analysis, effects: [F64], base: F64) {
  average = base + effects[..@checks].sum() / F64(@checks)
  for variety, effect in effects {
    :supported(percent) = analysis.percentage(variety, 1) else continue
    edit tally = if variety < @checks { @own_percentages } else { @percentages }
    tally.add(percent, 100.0 * ((base + effect) / average))
  }
}

type Soil = level | smooth | ledge | striped | deeply_striped | only_striped

fn Soil.at(self, plot: Plot, stripes: Stripes) -> F64 {
  match self {
    :level => 0.0
    :smooth => helpers.soil(plot)
    :ledge => if plot.column < 5 { 0.0 } else { 10.0 }
    :striped => helpers.soil(plot) + stripes.at(plot)
    :deeply_striped => helpers.soil(plot) + 4.0 * stripes.at(plot)
    :only_striped => stripes.at(plot)
  }
}

// A kind of trial, with its varieties in randomized blocks. If its plots don't make whole blocks,
// the first varieties get one more plot than the rest, and all are randomized together.
data Plan {
  soil: Soil = :striped,
  rows: Size = 15,
  columns: Size = 12,
  varieties: Size = 6,
  variety_deviation: F64 = 4.0,
  // What's added to the first few varieties' effects.
  leads: List<F64> = [],
  noise: F64 = 2.0,
  // The chance that a plot is lost.
  loss: F64 = 0.0,
  // Whether each block gives a variety a whole column, and not one plot.
  is_in_strips: Bool = false,
  // Whether the library is given the rows as columns.
  is_turned: Bool = false,
  // How many equal sets the varieties are named as, from set 1 up.
  sets: Size = 0,
  // Or else, how many of the first varieties are checks, which are named as set 1.
  checks: Size = 0,
}

// Varieties in whole blocks on level soil, with plot noise of 3.
fn level_plan(varieties: Size, blocks: Size, columns: Size) -> Plan {
  Plan { soil: :level, rows: varieties * blocks / columns, columns, varieties, noise: 3.0 }
}

// The checks yield about `level`, and the rest about 100.
fn Plan.with_checks(self, checks: Size, level: F64) -> Plan {
  Plan { ..self, checks, leads: List.filled(checks, level - 100.0) }
}

// Draws trials and scores them. Each variety is compared with the next.
fn Plan.score(self, trials: Int, options: Options = Options {}, seed: Int = 7) -> Scores {
  var rng = random.new(seed), scores = Scores { options, pairs: @pairs(), checks: @checks }
  for _ in 0..trials {
    var plots = @layout(edit rng)
    var effects = List.filled_by(@varieties, _ => @variety_deviation * rng.normal())
    for variety, lead in @leads { effects[variety] += lead }

    stripes = Stripes(edit rng, @rows, @columns)
    soils = plots.map(plot => @soil.at(plot, stripes))
    for index, edit plot in plots {
      // No plot gives less than nothing.
      plot.harvest = max(100.0 + effects[plot.variety] + soils[index] + @noise * rng.normal(), 0.0)
    }

    if @loss > 0.0 { plots = helpers.lose(plots, _ => rng.chance(@loss)) }
    if @is_turned { plots = helpers.turned(plots) }
    scores.add(plots, effects, soils, variety => (variety + 1) % @varieties)
  }

  scores
}

fn Plan.pairs(self) -> List<Membership> {
  var pairs = helpers.named(0, @checks, 1)
  for set in 0..@sets {
    pairs += helpers.named(set * @varieties / @sets, (set + 1) * @varieties / @sets, set + 1)
  }

  pairs
}

fn Plan.layout(self, edit rng: Rng) -> List<Plot> {
  size = @rows * @columns
  places = if @is_in_strips { @columns } else { size }
  order = if places % @varieties == 0 {
    helpers.blocks(edit rng, @varieties, places / @varieties)
  } else {
    helpers.partly_replicated(edit rng, @varieties, places)
  }

  helpers.planted(List.filled_by(size, cell => order[cell % places]), @columns)
}

const any_efficiency = Options { min_efficiency: 0.0 }

test "adjusted yields beat raw means, and are within two errors of the truth about 19 times in 20" {
  set_time_limit(120s)

  // These are small blocks, large blocks, a single row, and a partly replicated trial.
  (varieties, rows, columns) = each((8, 6, 4), (40, 10, 12), (40, 1, 120), (90, 10, 12))
  variety_deviation = each(1.0, 4.0)
  plan = Plan { soil: :smooth, rows, columns, varieties, variety_deviation, loss: 0.1 }
  is_small = varieties == 8
  scores = plan.score(if is_small { 200 } else { 40 })
  expect 0.92 < scores.yields.coverage() < 0.98
  expect 0.92 < scores.differences.coverage() < 0.98

  // A very small field has too few plots to follow the soil's wave, and smooths some of it away.
  expect (if is_small { 0.88 } else { 0.92 }) < scores.fertility.coverage() < 0.98

  // These layouts are randomized, so few of their comparisons should be refused.
  expect scores.differences.count * 10 > scores.yields.count * 9
  expect scores.yields.squares < scores.raw_squares * if is_small { 0.9 } else { 0.4 }
}

test "the report's deviations and average are those that the trial was made with" {
  (variety_deviation, noise) = each((6.0, 2.0), (2.0, 3.0))
  var rng = random.new(each(0..3))
  layout = helpers.planted(helpers.blocks(edit rng, 100, 6), 20)
  effects = List.filled_by(100, _ => variety_deviation * rng.normal())
  report = analyze(helpers.harvested(edit rng, layout, effects, noise), Options {}).report()

  average_effect = effects.sum() / 100.0
  spread = (effects.sum(effect => (effect - average_effect).powi(2)) / 99.0).sqrt()
  expect (report.variety_deviation / spread).is_near(1.0, 0.15)
  expect (report.noise_deviation / noise).is_near(1.0, 0.1)
  expect report.average_yield.is_near(
    100.0 + average_effect + layout.sum(helpers.soil) / 600.0,
    0.4,
  )
}

test "a mistake that's alone in its row moves no yield once it's excluded" {
  set_time_limit(240s)
  (columns, factor) = each((10, 10.0), (10, 0.0), (20, 2.0), (20, 0.1))
  var rng = random.new(7), yields = Tally {}
  for _ in 0..50 {
    var plots = helpers.level_trial(edit rng, 27, 3, columns)
    helpers.scale_harvest(edit plots[80], factor)
    report = analyze(plots, Options { exclude_suspicious: true }).report()
    expect report.average_yield.is_near(100.0, 1.5)
    for row in report.varieties {
      yields.add(
        row.standing?.adjusted_yield else panic("it has plots"),
        helpers.merit(row.variety),
      )
    }
  }

  expect yields.coverage() >= 0.9
}

// The tests below mark where rule 7 in NOTES.md holds and where it doesn't. README.md quotes them.

test "two varieties in ten or twenty pairs get errors that are honest, and no wider" {
  set_time_limit(240s)
  plan = Plan { ..level_plan(2, each(10, 20), 2), variety_deviation: 0.0, leads: [0.0, 3.0] }
  scores = plan.score(2000)
  expect scores.differences.is_honest() and scores.differences.mean_error() < 1.9
  expect scores.support() >= 0.95 and (scores.noise / 2000.0).is_near(3.0, 0.3)
}

test "a few varieties in a few blocks get honest errors" {
  set_time_limit(240s)
  (count, blocks) = each((3, 4), (4, 4), (6, 3))
  scores = level_plan(count, blocks, count).score(2000)
  expect scores.differences.is_honest() and scores.yields.is_honest()
}

test "sixty varieties in three blocks get errors that are honest, and no wider" {
  set_time_limit(120s)
  differences = level_plan(60, 3, 12).score(100).differences
  expect 0.93 < differences.coverage() < 0.98 and differences.mean_error() < 2.45
}

test "any small trial in blocks gets honest errors, whatever its shape, soil and varieties" {
  set_time_limit(240s)
  var rng = random.new(each(0..24))
  varieties = rng.between(2, 8)
  blocks = max(rng.between(12, 32) / varieties, 3)
  (rows, columns) = [(blocks, varieties), (1, blocks * varieties)][Int(rng.chance(0.2))]
  plan = Plan {
    soil: [Soil.level, :smooth, :striped, :only_striped][rng.below(4)],
    rows,
    columns,
    varieties,
    variety_deviation: [1.0, 2.0, 4.0, 12.0][rng.below(4)],
    is_turned: rng.chance(0.5),
  }

  scores = plan.score(1000, seed: rng.below(1_000_000))
  expect scores.differences.is_honest() and scores.yields.is_honest()
}

test "strips get honest errors on striped soil, whether they're short or long" {
  set_time_limit(240s)
  (rows, trials) = each((15, 100), (200, 30))
  plan = Plan { rows, is_in_strips: true, is_turned: each(false, true) }
  scores = plan.score(trials, any_efficiency)
  expect scores.yields.coverage() >= 0.88 and scores.differences.coverage() >= 0.88
}

test "sets of strips get honest errors on striped soil, whether they're short or long" {
  set_time_limit(240s)
  (rows, trials) = each((15, 200), (200, 40))
  scores = Plan { rows, is_in_strips: true, sets: 2 }.score(trials, any_efficiency)
  expect scores.set_averages.coverage() >= 0.88 and scores.set_differences.coverage() >= 0.88
}

test "a strip's plots never pass for replicates, however many strips there are" {
  set_time_limit(240s)
  varieties = each(20, 40, 120, 400)
  var rng = random.new(varieties + each(0..4))
  plan = Plan {
    rows: rng.between(5, 40),
    columns: varieties * rng.between(2, 3),
    varieties,
    is_in_strips: true,
    is_turned: rng.chance(0.5),
  }

  scores = plan.score(Int(120).ceil_div(varieties), any_efficiency, rng.below(1_000_000))
  expect scores.yields.coverage() > 0.8 and scores.differences.coverage() > 0.8
}

test "strips beside a ledge get errors that are nearly honest" {
  set_time_limit(120s)
  scores = Plan { soil: :ledge, is_in_strips: true }.score(100, any_efficiency)
  expect scores.yields.coverage() >= 0.75 and scores.differences.coverage() >= 0.75
}

test "randomized blocks stay honest and supported, and their fertility map has the stripes" {
  set_time_limit(120s)
  scores = Plan { soil: each(Soil.striped, :smooth), varieties: 60 }.score(40)
  expect scores.yields.is_honest() and scores.differences.is_honest()
  expect scores.fertility.coverage() >= 0.92 and scores.support() >= 0.9
}

test "a field with too many stripes to fit still has them in its map, and honest errors" {
  set_time_limit(120s)
  (varieties, is_in_strips) = each((4000, false), (500, true))
  plan = Plan {
    soil: :only_striped,
    rows: 12,
    columns: 1000,
    varieties,
    is_in_strips,
    is_turned: each(false, true),
  }

  scores = plan.score(2, any_efficiency)
  expect scores.yields.is_honest() and scores.differences.is_honest()
  expect 0.92 < scores.fertility.coverage() < 0.99

  // A map that left them out would have a mean squared error of 1.
  expect scores.fertility.squares / F64(scores.fertility.count)
    < if is_in_strips { 0.8 } else { 0.45 }
}

test "sets of strips get honest errors when their stripes are too many to fit" {
  set_time_limit(120s)
  plan = Plan {
    soil: :only_striped,
    rows: 12,
    columns: 1000,
    varieties: 500,
    is_in_strips: true,
    sets: 100,
  }

  scores = plan.score(4, any_efficiency)
  expect scores.yields.is_honest() and scores.differences.is_honest()
  expect scores.set_averages.is_honest() and scores.set_differences.is_honest()
}

test "in a single row, where stripes can't be told from noise, errors are honest" {
  set_time_limit(120s)
  scores = Plan { rows: 1, columns: 120, varieties: 40, is_turned: each(false, true) }.score(40)
  expect scores.yields.is_honest() and scores.differences.is_honest()
}

test "in randomized blocks, yields, differences and fertility are honest on rough soil too" {
  set_time_limit(120s)
  (soil, fertility) =
    each((Soil.level, 0.99), (Soil.smooth, 0.97), (Soil.striped, 0.96), (Soil.ledge, 0.97))
  scores = Plan { soil }.score(100)
  expect scores.support() == 1.0 and scores.yields.is_honest() and scores.differences.is_honest()
  expect scores.fertility.coverage().is_near(fertility, 0.02)
}

test "varieties that fill whole columns are supported, and honest unless the soil is very rough" {
  set_time_limit(120s)
  (soil, differences, yields, fertility) = each(
    (Soil.level, 0.99, 0.99, 1.0),
    (Soil.smooth, 0.99, 0.99, 0.98),
    (Soil.striped, 0.93, 0.93, 0.95),
    (Soil.deeply_striped, 0.83, 0.83, 0.83),
    (Soil.ledge, 0.88, 0.9, 0.87),
  )

  scores = Plan { soil, is_in_strips: true }.score(100)
  expect scores.support().is_near(0.97, 0.02)
  expect scores.differences.coverage().is_near(differences, 0.02)
  expect scores.yields.coverage().is_near(yields, 0.02)
  expect scores.fertility.coverage().is_near(fertility, 0.02)
}

// Two sets of 27 varieties share three checks, and the second set is truly 10% better. One has
// three blocks on the left of a field of 15 by 12 and the other on the right, or else they're all
// randomized together. There may be a gap between the field's halves, and the soil beyond it may be
// poorer by `drop`. Only varieties of different sets are compared.
fn score_two_sets(
  is_side_by_side: Bool,
  gap: i32 = 0,
  drop: F64 = 0.0,
  is_named: Bool = false,
  trials: Int = 60,
) -> Scores {
  var rng = random.new(7), scores = Scores {}
  if is_named {
    scores.pairs = helpers.named(3, 30, 1) + helpers.named(30, 57, 2)
  }

  for _ in 0..trials {
    var varieties = helpers.side_by_side(edit rng)
    if not is_side_by_side { rng.shuffle(edit varieties) }
    effects = List.filled_by(57, v => 4.0 * rng.normal() + if v < 30 { 0.0 } else { 10.0 })
    var layout = helpers.planted(varieties, 12)
    for edit plot in layout {
      if plot.column >= 6 { plot.column += gap }
    }

    field = helpers.harvested(edit rng, layout, effects, 3.0)
    plots = helpers.raised(field, plot => if plot.column >= 6 { -drop } else { 0.0 })
    soils = plots.map(plot => helpers.soil(plot) - if plot.column >= 6 { drop } else { 0.0 })
    scores.add(plots, effects, soils, v => if v < 30 { none } else { v - 27 })
  }

  scores
}

test "two unequal sets of varieties are compared honestly if they're randomized together" {
  set_time_limit(120s)
  scores = score_two_sets(is_side_by_side: false)
  expect scores.support() > 0.99
  expect scores.differences.is_honest() and scores.yields.is_honest()
  expect scores.fertility.coverage().is_near(0.97, 0.02)
}

test "side by side or far apart, part of a better set's lead passes for soil, unseen by the errors" {
  set_time_limit(120s)
  (gap, differences, yields, fertility) = each((0, 0.44, 0.69, 0.64), (1000, 0.36, 0.64, 0.5))
  scores = score_two_sets(is_side_by_side: true, i32(gap))
  expect scores.support() == 1.0
  expect scores.differences.coverage().is_near(differences, 0.02)
  expect scores.yields.coverage().is_near(yields, 0.02)
  expect scores.fertility.coverage().is_near(fertility, 0.02)
}

test "named sets are compared honestly, side by side or far apart on poorer soil" {
  set_time_limit(240s)
  (gap, drop, fertility) = each((0, 0.0, 0.97), (1000, 20.0, 0.96))
  scores = score_two_sets(is_side_by_side: true, i32(gap), drop, is_named: true, trials: 200)
  expect scores.support() >= 0.9 and scores.set_differences.count == 200
  expect scores.differences.is_honest() and scores.yields.is_honest()
  expect scores.fertility.coverage().is_near(fertility, 0.02)
  expect scores.set_averages.is_honest() and scores.set_differences.is_honest()
  expect scores.set_differences.bias().abs() <= 1.0
}

test "a variety far beyond the others isn't pulled back if it's alone in its set" {
  set_time_limit(120s)
  var rng = random.new(7), tally = Tally {}
  for _ in 0..100 {
    layout = helpers.planted(helpers.blocks(edit rng, 60, 3), 12)
    effects = List.filled_by(60, variety => if variety == 0 { 30.0 } else { 4.0 * rng.normal() })
    plots = helpers.harvested(edit rng, layout, effects, 3.0)
    leader = analyze_with_sets(plots, helpers.named(0, 1, 1), Options {}).report().varieties[0]
    expect leader.variety == 0
    standing = leader.standing else panic("it has plots")
    tally.add(standing.adjusted_yield, 130.0 + layout.sum(helpers.soil) / 180.0)
  }

  expect tally.bias().abs() <= 1.0 and tally.coverage() >= 0.9
}

// A field of 96 by 96 has knots five plots apart. Its varieties are in three randomized blocks, or
// else in solid patches of four plots by four. Each is compared with the next.
fn score_large_field(is_in_patches: Bool, options: Options) -> Scores {
  var rng = random.new(7), scores = Scores { options }
  var varieties = helpers.blocks(edit rng, 3072, 3)
  if is_in_patches { varieties = helpers.solid_patches(96) }

  effects = List.filled_by(3072, _ => 4.0 * rng.normal())
  plots = helpers.harvested(edit rng, helpers.planted(varieties, 96), effects, 2.0)
  scores.add(plots, effects, plots.map(helpers.soil), v => if v % 24 == 23 or v >= 576 {
    none
  } else {
    v + 1
  })

  scores
}

test "a large field's surface misses a wave of 13 plots, and then only randomizing protects it" {
  set_time_limit(120s)
  (is_in_patches, differences, yields, fertility) =
    each((false, 0.96, 0.96, 0.59), (true, 0.69, 0.87, 0.79))
  options = if is_in_patches { any_efficiency } else { Options {} }
  scores = score_large_field(is_in_patches, options)
  expect scores.support() > 0.99
  expect scores.differences.coverage().is_near(differences, 0.02)
  expect scores.yields.coverage().is_near(yields, 0.02)
  expect scores.fertility.coverage().is_near(fertility, 0.02)
}

test "by default, a large field gives no difference between neighboring solid patches" {
  set_time_limit(120s)
  expect score_large_field(is_in_patches: true, Options {}).support() == 0.0
}

// Each patch of four plots by four is a set, with two plots each of seven varieties and a check.
// Each variety is compared with one in the next patch.
fn score_families(side: Size, trials: Int) -> Scores {
  var rng = random.new(7), scores = Scores {}
  across = side / 4
  for set in 0..across * across {
    scores.pairs += helpers.named(1 + set * 7, 8 + set * 7, set + 1)
  }

  for _ in 0..trials {
    var varieties = List.filled(side * side, 0)
    for set in 0..across * across {
      var order = List.filled_by(16, at => if at < 14 { 1 + set * 7 + at / 2 } else { 0 })
      rng.shuffle(edit order)
      corner = set / across * 4 * side + set % across * 4
      for at, variety in order { varieties[corner + at / 4 * side + at % 4] = variety }
    }

    effects =
      List.filled_by(1 + across * across * 7, v => 4.0 * rng.normal() + 10.0 * F64((v + 6) / 7 % 3))
    plots = helpers.harvested(edit rng, helpers.planted(varieties, side), effects, 2.0)
    scores.add(plots, effects, plots.map(helpers.soil), v => (v + 7) % effects.size)
  }

  scores
}

test "sets in small patches are honest in a small field, but take up the soil that a large one misses" {
  set_time_limit(120s)
  (side, trials, differences, yields, fertility, set_differences) =
    each((12, 100, 0.94, 0.95, 0.96, 0.94), (96, 1, 0.9, 0.93, 0.76, 0.71))
  scores = score_families(side, trials)
  expect scores.support() > 0.99 and scores.set_differences.count == trials * (side * side / 16 - 1)
  expect scores.differences.coverage().is_near(differences, 0.02)
  expect scores.yields.coverage().is_near(yields, 0.02)
  expect scores.fertility.coverage().is_near(fertility, 0.02)
  expect scores.set_differences.coverage().is_near(set_differences, 0.02)
}

test "a trial with just two plots of one variety to measure the noise is analyzed" {
  set_time_limit(120s)
  var rng = random.new(7), scores = Scores {}
  for _ in 0..40 {
    varieties = helpers.partly_replicated(edit rng, 399, 400)
    effects = List.filled_by(399, _ => 4.0 * rng.normal())
    plots = helpers.harvested(edit rng, helpers.planted(varieties, 20), effects, 2.0)
    scores.add(plots, effects, plots.map(helpers.soil), _ => none)
  }

  expect scores.yields.coverage().is_near(0.94, 0.02)
}

test "a variety far beyond all the others leads, but is pulled back further than its error admits" {
  var rng = random.new(each(0..5))
  layout = helpers.planted(helpers.blocks(edit rng, 200, 3), 20)
  effects = List.filled_by(200, variety => if variety == 0 { 15.0 } else { rng.normal() })
  report = analyze(helpers.harvested(edit rng, layout, effects, 2.0), Options {}).report()
  leader = report.varieties[0].standing else panic("it has plots")
  lead = leader.adjusted_yield.value - report.average_yield
  expect report.varieties[0].variety == 0
  expect 7.0 < lead < 11.0 and leader.adjusted_yield.standard_error < 1.1
}

test "beside many varieties that gave little, the larger noise of the sound ones gets them flagged" {
  set_time_limit(120s)
  var rng = random.new(7), flagged = 0
  for _ in 0..20 {
    var plots = helpers.block_trial(edit rng, 40, 3, 12)
    for edit plot in plots {
      if plot.variety >= 12 { helpers.scale_harvest(edit plot, 0.03) }
    }

    results = analyze(plots, Options {}).report().plots
    flagged += results.count(result => result.is_suspicious and result.plot.variety < 12)
  }

  expect (F64(flagged) / F64(20 * 12 * 3)).is_near(0.2, 0.02)
}

// The tests below are of percentages.

test "percentages of the checks are within two errors of the truth about 19 times in 20" {
  set_time_limit(240s)
  (checks, level) = each((4, 100.0), (1, 100.0), (4, 50.0))
  scores = Plan { soil: :smooth, varieties: 60, noise: 3.0 }.with_checks(checks, level).score(200)
  (others, own) = (scores.percentages, scores.own_percentages)
  expect others.is_honest() and others.count * 100 >= 200 * (60 - checks) * 99
  expect if checks == 1 { own.coverage() == 1.0 } else { own.is_honest() }
}

test "percentages are honest in a small trial too" {
  set_time_limit(240s)
  (varieties, blocks, checks) = each((2, 10, 1), (4, 4, 1), (6, 3, 2))
  plan = level_plan(varieties, blocks, varieties).with_checks(checks, 100.0)
  expect plan.score(1000).percentages.is_honest()
}

test "a strip's percentage gets an honest error on striped soil, whether it's short or long" {
  set_time_limit(240s)
  (rows, trials, level) = each((15, 100, 100.0), (15, 100, 50.0), (200, 30, 100.0))
  scores = Plan { rows, is_in_strips: true }.with_checks(2, level).score(trials, any_efficiency)
  expect scores.percentages.coverage() >= 0.88 and scores.own_percentages.coverage() >= 0.88
}

test "a strip's percentage gets an honest error when the stripes are too many to fit" {
  set_time_limit(240s)
  plan = Plan { soil: :only_striped, rows: 12, columns: 1000, varieties: 500, is_in_strips: true }
  scores = plan.with_checks(100, each(100.0, 50.0)).score(4, any_efficiency)
  expect scores.percentages.is_honest() and scores.own_percentages.is_honest()
}

test "percentages of a check that's only a few errors above zero are overconfident" {
  set_time_limit(240s)
  (level, coverage) = each((3.0, 0.82), (10.0, 0.92))
  scores = level_plan(60, 3, 12).with_checks(1, level).score(300)
  expect scores.percentages.coverage().is_near(coverage, 0.02)
}
