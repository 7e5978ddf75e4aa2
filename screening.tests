import random { Rng }
import ./helpers { indexes_of, indexes_where, raise_harvest, scale_harvest, three_blocks }
import ./model/sets { Sets }
import ./trial { Plot }

fn fit_of(plots: [Plot], sets: Sets = Sets {}) -> Fit {
  Fit.new(plots.filter_map(plot => plot.observation()), sets)
}

fn suspicious_plots(plots: [Plot], limit: F64 = 3.5, sets: Sets = Sets {}) -> List<Int> {
  found = find_suspicious(fit_of(plots, sets), limit)
  indexes_where(plots, plot => found.has(plot.position()))
}

test "a misplaced decimal point is flagged, and its neighbors and replicates aren't" {
  var plots = three_blocks(1)
  index = each(0, 53, 119)
  scale_harvest(edit plots[index], each(0.1, 10.0, 1e30))
  expect suspicious_plots(plots) == [index]
}

test "a mistake in a corner is flagged, though the surface can bend to meet it" {
  var rng = random.new(each(0..5))
  var plots = helpers.block_trial(edit rng, 60, 2, 12)
  scale_harvest(edit plots[0], 10.0)
  expect suspicious_plots(plots) == [0]
}

test "a mistake in the last row's only plot is flagged, and a sound plot there isn't" {
  set_time_limit(240s)
  (columns, is_turned, factor) = (each(10, 20), each(false, true), each(10.0, 2.0, 0.1, 0.0, 1.0))
  var rng = random.new(1), flagged = 0
  for _ in 0..100 {
    var plots = helpers.level_trial(edit rng, 27, 3, columns)
    if is_turned { plots = helpers.turned(plots) }
    scale_harvest(edit plots[80], factor)
    flagged += Int(suspicious_plots(plots).has(80))
  }

  expect if factor == 1.0 { flagged <= 2 } else { flagged >= 98 }
}

test "a mistake in the only plot that's left of its row is flagged" {
  set_time_limit(120s)
  var rng = random.new(1), flagged = 0
  for _ in 0..100 {
    field = helpers.level_trial(edit rng, 24, 3, 9)
    var plots = helpers.lose(field, plot => plot.row == 3 and plot.column != 4)
    scale_harvest(edit plots[31], 10.0)
    flagged += Int(suspicious_plots(plots).has(31))
  }

  expect flagged >= 98
}

test "two mistakes side by side on the field's edge are flagged, and their neighbors aren't" {
  var rng = random.new(244)
  var plots = faultless_trial(edit rng)
  for index in [96, 108] { plots[index].harvest = 0.0 }
  expect suspicious_plots(plots) == [96, 108]
}

test "a gross mistake doesn't hide a lesser one" {
  var plots = three_blocks(2)
  scale_harvest(edit plots[20], 100.0)
  scale_harvest(edit plots[77], 0.8)
  expect suspicious_plots(plots) == [20, 77]
}

test "lost plots that were recorded as zero are flagged, even if they're a tenth of the trial" {
  var plots = three_blocks(1)
  zeros = List.filled_by(12, n => n * 41 % 120).sorted()
  for index in zeros { plots[index].harvest = 0.0 }
  expect suspicious_plots(plots) == zeros
}

test "a variety that's outstanding in every plot isn't suspicious" {
  var plots = three_blocks(3)
  for index in indexes_of(plots, 7) { raise_harvest(edit plots[index], 40.0) }
  expect suspicious_plots(plots).is_empty()
}

// Randomized blocks of similar varieties on a slope. The noise is never over 1.8 of its standard
// deviations, so it can't get a plot flagged by itself.
fn faultless_trial(edit rng: Rng) -> List<Plot> {
  count = rng.between(60, 150)
  layout = helpers.planted(helpers.blocks(edit rng, count, rng.between(2, 4)), 12)
  effects = List.filled_by(count, _ => 2.0 * rng.float())
  layout.map(plot => Plot {
    ..plot,
    harvest: 100.0 + effects[plot.variety] + 0.3 * F64(plot.row) + 4.0 * rng.float(),
  })
}

test "no merit, however high or low, costs a replicated variety more than one plot" (seed: u32) {
  set_time_limit(120s)
  var rng = random.new(seed)
  var plots = faultless_trial(edit rng)
  for variety in 0..rng.between(1, 3) {
    merit = (4.5 * rng.float()).exp() * if rng.chance(0.5) { 1.0 } else { -1.0 }
    for index in indexes_of(plots, variety) { raise_harvest(edit plots[index], merit) }
  }

  // Slight merit and high noise together can take one plot over the limit.
  flagged = suspicious_plots(plots).map(index => plots[index].variety)
  expect Set.of(flagged).size == flagged.size
}

test "when most of a variety's plots agree, just its others are flagged" (seed: u32) {
  set_time_limit(120s)
  var rng = random.new(seed)
  (count, replicates) = (rng.between(20, 40), rng.between(3, 7))
  slope = rng.float()
  var plots = helpers.planted(helpers.blocks(edit rng, count, replicates), 12)
  for edit plot in plots {
    plot.harvest = quiet_harvest(edit rng, plot) + slope * F64(plot.row)
  }

  // Most of variety 0's plots have one lead. Each of the others has any that's far from it, such as
  // none at all.
  leads = rng.sample([-90.0, -60.0, -30.0, 30.0, 60.0, 900.0], 2)
  var own = indexes_of(plots, 0)
  rng.shuffle(edit own)
  odd = own[..rng.between(0, (replicates - 1) / 2)]
  for index in own {
    lead = if not odd.has(index) { leads[0] } else if rng.chance(0.7) { 0.0 } else { leads[1] }
    raise_harvest(edit plots[index], lead)
  }

  // It may be in a small set.
  sets = Sets { named: Map.of_pairs(List.filled_by(rng.below(4), variety => (variety, 1))) }
  found = suspicious_plots(plots, [3.5, 5.0][rng.below(2)], sets)
  expect found.filter(index => own.has(index)) == odd.sorted()
}

// Gives variety 7 these harvests, in a level trial with a block for each, and returns their flags.
fn flags_for(edit rng: Rng, harvests: [F64], count: Int = 30, limit: F64 = 3.5) -> List<Bool> {
  var plots = helpers.level_trial(edit rng, count, harvests.size, 6)
  own = helpers.set_harvests(edit plots, 7, harvests)
  found = suspicious_plots(plots, limit)
  own.map(index => found.has(index))
}

test "plots that agree outvote the odd one at a low limit too" {
  var rng = random.new(each(0..10))
  expect flags_for(edit rng, [130.0, 131.0, 100.0], limit: 2.0) == [false, false, true]
}

test "three plots of four are a majority, and two aren't" {
  set_time_limit(120s)
  (harvests, expected) = each(
    ([130.0, 131.0, 100.0, 101.0], [true, true, false, false]),
    ([130.0, 131.0, 129.0, 100.0], [false, false, false, true]),
  )

  var rng = random.new(1), right = 0
  for _ in 0..100 { right += Int(flags_for(edit rng, harvests) == expected) }
  expect right >= 95
}

test "plots that are far from each other outvote nothing" {
  var rng = random.new(each(0..10))
  expect flags_for(edit rng, [130.0, 160.0, 100.0]) == [true, true, false]
}

test "in a trial of ten varieties, the odd plot seldom hides in the noise that it makes" {
  var rng = random.new(1), found = 0
  for _ in 0..100 {
    flags = flags_for(edit rng, [130.0, 131.0, 100.0], count: 10)
    expect not flags[0] and not flags[1]
    found += Int(flags[2])
  }

  expect found >= 85
}

test "zeros are no majority, and no majority decides about a zero" {
  var rng = random.new(1)
  var plots = helpers.level_trial(edit rng, 30, 3, 6)
  (harvests, zeros) = each(([0.0, 0.0, 100.0], 2), ([0.0, 2.0, 3.0], 1), ([0.0, 130.0, 131.0], 1))
  own = helpers.set_harvests(edit plots, 7, harvests)
  fit = fit_of(plots)
  positions = own[..zeros].map(index => plots[index].position())
  flagged = if each(false, true) { Set.of(positions) } else { Set<Position>() }
  expect heed_majorities(fit, fit, flagged, 3.5) == flagged
}

// The noise is always 2, up or down, so it can't get a plot flagged by itself.
fn quiet_harvest(edit rng: Rng, plot: Plot) -> F64 {
  100.0 + 0.5 * F64(plot.variety % 5) + if rng.chance(0.5) { 2.0 } else { -2.0 }
}

// Moves up to three plots of different varieties to rows or columns of their own, at any distance
// from a field of 1 to 12 rows. Returns the trial and their indexes.
fn trial_with_lone_plots(edit rng: Rng) -> (List<Plot>, List<Int>) {
  (count, rows) = (rng.between(30, 50), rng.between(1, 12))
  varieties = helpers.blocks(edit rng, count, 3)
  columns = varieties.size.ceil_div(rows)
  var plots = helpers.planted(varieties, columns), lone = List<Int>()
  var last_row = rows - 1, last_column = columns - 1
  for variety in 0..rng.between(1, 3) {
    index = varieties.find(variety) else panic("it's in each block")

    // Beyond a single row, neighbors would be a patch, which can pass for soil if it's all wrong.
    near = if rows == 1 and last_column >= columns { 3 } else { 1 }
    distance = [near, near, near + rng.between(1, 14), 1000][rng.below(4)]
    if rng.chance(0.5) {
      last_row += distance
      plots[index].row = i32(last_row)
    } else {
      last_column += distance
      plots[index].column = i32(last_column)
    }

    lone.push(index)
  }

  for edit plot in plots { plot.harvest = quiet_harvest(edit rng, plot) }
  (if rng.chance(0.5) { helpers.turned(plots) } else { plots }, lone.sorted())
}

test "of plots that are alone in their lines, just the gross mistakes are flagged" (seed: u32) {
  set_time_limit(120s)
  var rng = random.new(seed)
  (sound, lone) = trial_with_lone_plots(edit rng)
  var plots = copy sound
  bad = lone.filter(_ => rng.chance(0.7))
  for index in bad {
    scale_harvest(edit plots[index], [0.0, 0.1, 2.0, 10.0][rng.below(4)])
  }

  expect suspicious_plots(plots) == bad
}

test "a lone mistake is flagged even if it's one of the only two plots that a variety has" {
  var rng = random.new(each(0..5))
  var plots =
    helpers.on_level_soil(edit rng, helpers.planted(List.filled_by(41, at => at % 40), 10))
  scale_harvest(edit plots[40], 10.0)
  expect suspicious_plots(plots) == [40]
}

test "a lone plot isn't suspicious for following a steep slope, or for its variety's merit" {
  var rng = random.new(each(0..5))
  (slope, merit) = each((20.0, 0.0), (0.0, 40.0))
  level = helpers.level_trial(edit rng, 27, 3, 20)
  plots = helpers.raised(level, plot => {
    slope * F64(plot.row) + if plot.variety == level[80].variety { merit } else { 0.0 }
  })

  expect not suspicious_plots(plots).has(80)
}

test "a few gross mistakes close together get no sound plot flagged" (seed: u32) {
  set_time_limit(120s)
  var rng = random.new(seed)
  var plots = faultless_trial(edit rng)

  // They lie in a square of nine plots on the field's edge, where the surface bends most easily.
  // Each is in a different variety, since the same mistake in all its plots passes for merit.
  corner = 12 * rng.below(plots.size / 12 - 2)
  nearby = rng.sample(List.filled_by(9, n => corner + n / 3 * 12 + n % 3), rng.between(2, 3))
  bad = Map.of(nearby, index => (plots[index].variety, index)).values().sorted()
  factor = [0.0, 0.1, 2.0, 10.0][rng.below(4)]
  for index in bad { scale_harvest(edit plots[index], factor) }
  expect suspicious_plots(plots) == bad
}

test "drowned ground of any shape is flagged, wherever it lies" (seed: u32) {
  set_time_limit(120s)
  var rng = random.new(seed)
  field = faultless_trial(edit rng)
  rows = field.size / 12

  // It's a whole row, a whole column or a patch, which is often on the field's edge.
  (height, width) = [(1, 12), (rows, 1), (rng.between(2, 4), rng.between(2, 4))][rng.below(3)]
  (top, left) = (rng.below(rows - height + 1) * rng.below(2), rng.below(13 - width) * rng.below(2))
  drowned =
    helpers.drown(field, plot => 0 <= plot.row - top < height and 0 <= plot.column - left < width)
  plots = helpers.lose(drowned, _ => rng.chance(0.05))
  expect suspicious_plots(plots) == zeros_in(plots)
}

fn zeros_in(plots: [Plot]) -> List<Int> { indexes_where(plots, plot => plot.harvest == 0.0) }

test "a drowned column is flagged even if it holds all of a variety's plots" {
  var plots = three_blocks(1)
  for index in [4, 52, 64] { plots[index].variety = 40 }
  plots = helpers.drown(plots, plot => plot.column == 4)
  expect suspicious_plots(plots) == zeros_in(plots)
}

test "a drowned row is flagged even if its varieties have no other plots" {
  var plots = three_blocks(1)
  for index in 0..12 { plots[index].variety = 40 + index }
  plots = helpers.drown(plots, plot => plot.row == 0)
  expect suspicious_plots(plots) == zeros_in(plots)
}

test "zeros aren't flagged where the soil runs down to nothing" {
  var rng = random.new(each(0..5))
  plots = helpers.planted(helpers.blocks(edit rng, 40, 3), 12).map(plot => {
    Plot { ..plot, harvest: max(F64(plot.row) - 1.0 + 2.0 * rng.normal(), 0.0) }
  })

  expect zeros_in(plots).size > 12 and suspicious_plots(plots).all(at => plots[at].harvest != 0.0)
}

test "a variety that all but failed isn't suspicious for its zeros" {
  var plots = three_blocks(1)
  for (index, harvest) in [(3, 0.0), (50, 0.0), (100, 3.0)] {
    plots[index] = Plot { ..plots[index], variety: 40, harvest }
  }

  expect suspicious_plots(plots).is_empty()
}

// Returns a trial in which 5% to 10% of the plots are gross mistakes, and their indexes.
fn trial_with_many_mistakes(seed: u32) -> (List<Plot>, List<Int>) {
  var rng = random.new(seed)
  var plots = faultless_trial(edit rng)

  // Each is anywhere in the field, but in a different variety, whose other plots are sound.
  rng.shuffle(edit plots)
  first_plots = List.filled_by(60, variety => {
    plots.find_where(plot => plot.variety == variety) else panic("there are at least 60")
  })

  bad = first_plots[..rng.between(plots.size / 20, plots.size / 10)].sorted()
  factor = [0.0, 0.1, 2.0, 10.0][rng.below(4)]
  for index in bad { scale_harvest(edit plots[index], factor) }
  (plots, bad)
}

test "gross mistakes in up to a tenth of the plots don't hide each other" (seed: u32) {
  set_time_limit(120s)
  (plots, bad) = trial_with_many_mistakes(seed)

  // A row that's mostly wrong is the next test's case, unless it's mostly zeros.
  is_row_spoiled = bad.any(index => {
    row = plots[index].row
    plots[index].harvest != 0.0
      and bad.count(other => plots[other].row == row) * 2 > plots.count(plot => plot.row == row)
  })

  if not is_row_spoiled { expect suspicious_plots(plots) == bad }
}

test "a mistake other than zero can pass for a stripe, if it's in most of a row" {
  (plots, bad) = trial_with_many_mistakes(3478581372)
  found = suspicious_plots(plots)
  expect bad.filter(index => not found.has(index)).map(index => plots[index].row) == [37, 37, 37]

  var slipped = three_blocks(1)
  for edit plot in slipped[48..60] { scale_harvest(edit plot, 0.1) }
  expect suspicious_plots(slipped).is_empty()
}

test "sound plots are cleared even if their whole row, on the field's edge, was set aside" {
  (plots, bad) = trial_with_many_mistakes(267)
  expect suspicious_plots(plots) == bad
}

test "varieties that gave nothing, however many, change no other plot's flag" (seed: u32) {
  set_time_limit(120s)
  var rng = random.new(seed)
  var plots = faultless_trial(edit rng)
  survivors = rng.between(1, 59)
  scale_harvest(edit plots[rng.below(plots.size)], 10.0)

  absent = helpers.lose(plots, plot => plot.variety >= survivors)
  dead = absent.map(plot => Plot { ..plot, harvest: plot.harvest else 0.0 })
  expect suspicious_plots(dead) == suspicious_plots(absent)
}

test "under one clean plot in 300 is flagged" {
  var flagged = 0
  for seed in 100..130 { flagged += suspicious_plots(three_blocks(seed)).size }
  expect flagged * 300 < 30 * 120
}

test "at any limit, about as many clean plots are flagged as chance puts beyond it" (seed: u32) {
  set_time_limit(120s)
  var rng = random.new(seed)
  count = rng.between(50, 150)
  plots = helpers.block_trial(edit rng, count, rng.between(2, 4), 12)

  // These are the tails of the normal distribution.
  (limit, tail) = [(2.0, 0.0455), (2.2, 0.0278), (2.5, 0.0124), (3.0, 0.0027)][rng.below(4)]
  expected = tail * F64(plots.size)
  expect (F64(suspicious_plots(plots, limit).size) - expected).abs() < 4.0 * expected.sqrt() + 2.0
}

test "yields with no noise aren't suspicious" {
  step = each(0.0, 0.1)
  plots = three_blocks(1).map(plot => Plot { ..plot, harvest: 3.3 + step * F64(plot.variety) })
  expect suspicious_plots(plots).is_empty()
}

test "several mistakes in a much-repeated check are found in one round" {
  var rng = random.new(4)
  layout = helpers.planted(helpers.blocks(edit rng, 3, 40), 12)
  var plots = helpers.harvested(edit rng, layout, [0.0, 3.0, 6.0], 2.0)
  checks = indexes_of(plots, 0)
  bad: List<Int> = [checks[3], checks[20], checks[35]]
  for index in bad { scale_harvest(edit plots[index], 0.1) }

  expect worst_plots(fit_of(plots), 3.5).size == 3
  expect suspicious_plots(plots) == bad
}

test "one round takes only the worse of a variety's two plots" {
  var rng = random.new(1)
  layout = helpers.planted(helpers.blocks(edit rng, 60, 2), 12)
  var plots = helpers.harvested(edit rng, layout, List.filled_by(60, _ => 8.0 * rng.normal()), 2.0)
  scale_harvest(edit plots[30], 1.3)
  fit = fit_of(plots)
  expect fit.design.group(plots[30].variety).plots.all(plot => fit.surprises()[plot] > 3.5)
  expect worst_plots(fit, 3.5) == Set.of([plots[30].position()])
}

test "the search stops once no replicate is left to measure the noise" {
  var plots = helpers.one_pair_trial()
  scale_harvest(edit plots[20], 2.0)
  expect suspicious_plots(plots) == [20]

  scale_harvest(edit plots[35], 100.0)
  expect suspicious_plots(plots) == [35]
}

// Gives the last plots of a shuffled trial to a set of wild varieties, numbered from 1000, which
// yield `lead` more than the rest.
fn with_wild_set(edit rng: Rng, varieties: [Int], lead: F64) -> (List<Plot>, Sets) {
  var plots = faultless_trial(edit rng), sets = Sets {}
  rng.shuffle(edit plots)
  for index, variety in varieties {
    plots[index].variety = 1000 + variety
    raise_harvest(edit plots[index], lead)
    sets.named[1000 + variety] = 1
  }

  (plots, sets)
}

test "a small set isn't suspicious for being far from the rest" {
  var rng = random.new(each(0..3))
  varieties: List<Int> = each([0], [0, 0], [0, 1], [0, 1, 2])
  (plots, sets) = with_wild_set(edit rng, varieties, each(-60.0, 900.0))
  expect suspicious_plots(plots, sets: sets).is_empty()
}

test "a mistake in a set of three or more plots is flagged, and the rest of them aren't" (
  seed: u32,
) {
  set_time_limit(120s)
  var rng = random.new(seed)
  varieties = List.filled_by(rng.between(3, 5), _ => rng.below(5))
  (sound, sets) = with_wild_set(edit rng, varieties, -60.0)
  var plots = copy sound
  scale_harvest(edit plots[0], [0.0, 0.1, 2.5, 10.0][rng.below(4)])
  expect suspicious_plots(plots, sets: sets) == [0]
}

test "if a set has just two plots and they disagree, both are flagged" {
  var rng = random.new(each(0..3))
  (sound, sets) = with_wild_set(edit rng, [0, each(0, 1)], -60.0)
  var plots = copy sound

  // The first of these makes it look like a plot of the other set.
  scale_harvest(edit plots[each(0, 1)], each(2.5, 10.0))
  expect suspicious_plots(plots, sets: sets) == [0, 1]
}

test "drowned ground is flagged however much of a set it holds" {
  var plots = three_blocks(1)
  for index in 0..12 { plots[index].variety = 40 + index }
  sets = Sets { named: Map.of_pairs(List.filled_by(each(1, 2, 12, 14), at => (51 - at, 1))) }
  plots = helpers.drown(plots, plot => plot.row == 0)
  expect suspicious_plots(plots, sets: sets) == zeros_in(plots)
}

test "neighboring zeros aren't flagged in a set that gives next to nothing" {
  var plots = three_blocks(1)
  for at, index in [0, 1, 30, 55, 80, 105] {
    plots[index] = Plot {
      ..plots[index],
      variety: 40 + at,
      harvest: max(helpers.soil(plots[index]) - 3.0, 0.0),
    }
  }

  sets = Sets { named: Map.of_pairs(List.filled_by(6, at => (40 + at, 1))) }
  expect zeros_in(plots)[..2] == [0, 1] and suspicious_plots(plots, sets: sets).is_empty()
}
