import random
import ./helpers { mean_harvest, report_of, standing_of }
import ./model/fit { Estimate }
import ./ranking { VarietyResult }

fn Report.result(self, variety: Int) -> VarietyResult {
  @varieties.first_where(result => result.variety == variety) else panic("it was planted")
}

fn Report.adjusted(self, variety: Int) -> F64 { standing_of(self, variety).adjusted_yield.value }

// Variety 20 is average and gets the four best plots. Variety 0 is really the best.
fn trial_with_favored_variety(seed: Int) -> List<Plot> {
  var rng = random.new(seed)
  var plots = helpers.planted(helpers.blocks(edit rng, 20, 5), 10)
  plots.sort_by(plot => -helpers.soil(plot))
  for edit plot in plots[..4] { plot.variety = 20 }
  effects = List.filled_by(21, variety => if variety == 0 { 4.0 } else { 0.0 })
  helpers.harvested(edit rng, plots, effects, 0.7)
}

test "a variety doesn't win by standing on the best soil" {
  plots = trial_with_favored_variety(each(0..5))
  expect mean_harvest(plots, 20) > mean_harvest(plots, 0)
  expect report_of(plots).varieties[0].variety == 0
}

test "the best soil makes no winner when one plot is far from the rest" {
  var plots = trial_with_favored_variety(0)
  (plots[50].row, plots[50].column) = (9999, 9999)
  expect report_of(plots).varieties[0].variety == 0
}

test "a variety with one plot is pulled further toward the average than one with many" {
  var rng = random.new(3)
  var plots = helpers.planted(helpers.blocks(edit rng, 20, 5), 10)
  plots[44].variety = 20
  for edit plot in plots {
    noisy = 100.0 + F64(plot.variety % 5 - 2) + 2.0 * rng.normal()
    plot.harvest = if plot.variety is 0 | 20 { 105.0 } else { noisy }
  }

  report = report_of(plots)
  expect report.average_yield < report.adjusted(20) < report.adjusted(0) - 1.0 < 104.0
  expect standing_of(report, 20).adjusted_yield.standard_error
    > standing_of(report, 0).adjusted_yield.standard_error
}

test "a lost plot counts as if it had never been listed" (seed: u8) {
  plots = helpers.lose(helpers.small_trial(seed), plot => plot.row == 0 or plot.column == 3)
  listed = report_of(plots)
  unlisted = report_of(plots.filter(plot => plot.harvest is not none))
  expect listed.varieties.filter(result => result.plot_count > 0) == unlisted.varieties
  expect listed.average_yield == unlisted.average_yield
  expect listed.variety_deviation == unlisted.variety_deviation
  expect listed.noise_deviation == unlisted.noise_deviation
  expect listed.plots.filter(result => result.status is not :lost) == unlisted.plots
  expect listed.fertility_map.filter(patch => patch.row != 0 and patch.column != 3)
    == unlisted.fertility_map
}

test "a lost row changes no estimate, and has a fertility whose error allows for its stripe" {
  var rng = random.new(each(0..5))
  plots = helpers.lose(helpers.striped_trial(edit rng), plot => plot.row == 6)
  (listed, unlisted) = (report_of(plots), report_of(plots.filter(plot => plot.row != 6)))
  expect listed.varieties == unlisted.varieties
  expect listed.fertility_map.filter(patch => patch.row != 6) == unlisted.fertility_map

  errors =
    listed.fertility_map.map(patch => patch.fertility?.standard_error else panic("it's inside"))
  for index in 72..84 {
    expect errors[index] > max(errors[index - 12], errors[index + 12])
  }
}

test "the fertility map shows a stripe that's one row or one column wide" {
  var rng = random.new(1)
  var plots = helpers.striped_trial(edit rng)
  (step, is_on_stripe) = each(
    (12, List.filled_by(180, at => at / 12 == 6)),
    (1, List.filled_by(180, at => at % 12 == 6)),
  )
  before = report_of(plots).fertility_map
  for index in 0..180 {
    if is_on_stripe[index] { helpers.raise_harvest(edit plots[index], 8.0) }
  }

  after = report_of(plots).fertility_map
  rises = List.filled_by(
    180,
    at => (after[at].fertility?.value else 0.0) - (before[at].fertility?.value else 0.0),
  )
  for index in 0..180 {
    if is_on_stripe[index] {
      expect (rises[index] - rises[index + step]).is_near(8.0, 2.0)
    }
  }
}

test "a yield of zero is a real yield" {
  var plots = helpers.small_trial(1)
  plots[9].harvest = 0.0
  report = report_of(plots)
  expect report.result(plots[9].variety).plot_count == 4
  expect report.varieties[11].variety == plots[9].variety
}

test "a variety with no surviving plots is listed last, with no rank" {
  report = report_of(helpers.lose(helpers.small_trial(1), plot => plot.variety == 5))
  expect report.varieties[11] == VarietyResult { variety: 5, set: 0, plot_count: 0, standing: none }
  for index, result in report.varieties[..11] { expect result.standing?.rank == index + 1 }
}

test "equal yields share the first rank" {
  harvest = each(0.0, 7.5)
  report = report_of(helpers.small_trial(1).map(plot => Plot { ..plot, harvest }))
  for variety in 0..12 {
    expect standing_of(report, variety).rank == 1 and report.adjusted(variety) == harvest
  }
}

test "tied varieties are listed by number, and the first is the leader" {
  analysis = analyze(helpers.small_trial(1).map(plot => Plot { ..plot, harvest: 7.5 }), Options {})
  expect analysis.report().varieties.map(result => result.variety) == List.filled_by(12, v => v)

  // Variety 1 is planted first, and variety 0 is parted from it.
  plots = helpers.planted([1, 1, 0, 0], 4).map(plot => Plot { ..plot, harvest: 7.5 })
  expect standing_of(report_of(plots), 0).versus_leader is :supported(_)
  expect standing_of(report_of(plots), 1).versus_leader == :separated
}

test "the unit, the order of the plots and the field's orientation change nothing" {
  plots = helpers.small_trial(2)
  unit = each(1e-200, 1000.0, 1e297)
  moved = plots.reversed().map(plot => Plot { ..plot, row: plot.column - 50, column: -plot.row })

  (before, after) = (report_of(plots), report_of(helpers.scaled(moved, unit)))
  for variety in 0..12 {
    expect (after.adjusted(variety) / unit).is_near(before.adjusted(variety), 1e-6)
  }
}

test "the fertility map follows the soil, even under lost plots" {
  var rng = random.new(each(0..3))
  plots = helpers.lose(helpers.block_trial(edit rng, 40, 4, 16, noise: 1.0), plot => {
    plot.row == 4 and plot.column % 2 == 1
  })

  used = plots.filter(plot => plot.harvest is not none)
  average_soil = used.sum(helpers.soil) / F64(used.size)
  var squares = 0.0
  for index, patch in report_of(plots).fertility_map {
    plot = plots[index]
    expect (patch.row, patch.column) == (plot.row, plot.column)
    fertility = patch.fertility else panic("every plot is inside the field")
    squares += (fertility.value - (helpers.soil(plot) - average_soil)).powi(2)
  }

  // The soil's own standard deviation is nearly 5.
  expect (squares / F64(plots.size)).sqrt() < 0.8
}

test "the fertility map doesn't guess beyond the last used plot" {
  (row, column) = each((5, -1), (0, -1), (-1, 7), (-1, 0))
  plots = helpers.lose(helpers.small_trial(1), plot => plot.row == row or plot.column == column)
  report = report_of(plots)
  expect report.fertility_map.size == 48
  for patch in report.fertility_map {
    expect (patch.fertility is none) == (patch.row == row or patch.column == column)
  }
}

test "a trial needs a variety with two surviving plots" {
  plots = helpers.small_trial(1)
  expect analyze(helpers.lose(plots, plot => plot.row > 0), Options {}) fails :no_replication
  expect analyze(helpers.lose(plots, _ => true), Options {}) fails :no_replication
  expect analyze([], Options {}) fails :no_replication
}

test "a bad plot is refused by its index in the caller's list, where lost plots count" {
  var plots = helpers.small_trial(1)
  plots[0].harvest = none
  expect analyze(plots + [plots[0]], Options {}) fails :repeated_position(48)

  plots[9].harvest = each(-5e-324, 1.000001e300)
  expect analyze(plots, Options {}) fails :bad_harvest(9)
}

fn trial_with_typo(index: Int) -> List<Plot> {
  var plots = helpers.small_trial(4)
  plots[index].harvest = 1000.0
  plots
}

test "a suspicious plot is flagged and still used" {
  plots = trial_with_typo(20)
  report = report_of(plots)
  for index, result in report.plots {
    expect result == PlotResult { plot: plots[index], status: :used, is_suspicious: index == 20 }
  }

  unscreened = analyze(plots, Options { suspicion_limit: F64.infinity() }).report()
  expect not unscreened.plots[20].is_suspicious
  expect report.varieties == unscreened.varieties
}

test "a suspicious plot that's excluded on request counts as if it had been lost" {
  var plots = trial_with_typo(20)
  report = analyze(plots, Options { exclude_suspicious: true }).report()
  expect report.plots[20] == PlotResult { plot: plots[20], status: :excluded, is_suspicious: true }
  expect report.result(plots[20].variety).plot_count == 3

  plots[20].harvest = none
  expect report.varieties == report_of(plots).varieties
  expect report.fertility_map == report_of(plots).fertility_map
}

type Flood = first_row | seventh_row | fifth_column | corner

fn Flood.covers(self, plot: Plot) -> Bool {
  match self {
    :first_row => plot.row == 0
    :seventh_row => plot.row == 6
    :fifth_column => plot.column == 4
    :corner => plot.row < 3 and plot.column < 3
  }
}

test "a drowned row, column or corner is flagged, and is only left out on request" {
  set_time_limit(120s)
  flood = each(Flood.all)
  var rng = random.new(1), sound_flags = 0
  for _ in 0..10 {
    plots = helpers.drown(helpers.striped_trial(edit rng), plot => flood.covers(plot))
    report = report_of(plots)
    kept = report.plots
    expect kept.all(result => result.status is :used)
    expect kept.all(result => result.is_suspicious or not flood.covers(result.plot))
    sound_flags += kept.count(result => result.is_suspicious and not flood.covers(result.plot))

    excluded = analyze(plots, Options { exclude_suspicious: true }).report()
    lost = report_of(helpers.lose_flagged(report))
    expect excluded.varieties == lost.varieties and excluded.fertility_map == lost.fertility_map
  }

  expect sound_flags < 10
}

test "a lower limit flags more plots, and asking to exclude them doesn't change which" {
  seed = each(0..4)
  plots = helpers.small_trial(seed)
  kept = analyze(plots, Options { suspicion_limit: 2.0 }).report()
  excluded = analyze(plots, Options { suspicion_limit: 2.0, exclude_suspicious: true }).report()
  flags = kept.plots.map(result => result.is_suspicious)
  more = flags.count(flag => flag) - report_of(plots).plots.count(result => result.is_suspicious)

  // The first trial's worst plot is 1.99 errors from its prediction.
  expect if seed == 0 { more == 0 } else { more > 0 }
  expect flags == excluded.plots.map(result => result.status is :excluded)
}

test "the lowest limit flags about 1 clean plot in 20" {
  var rng = random.new(1)
  plots = helpers.block_trial(edit rng, 200, 3, 20)
  report = analyze(plots, Options { suspicion_limit: 2.0 }).report()
  expect 15 <= report.plots.count(result => result.is_suspicious) <= 40
}

test "a mistake in the only repeated variety is flagged, and excluding it refuses the trial" {
  var plots = helpers.one_pair_trial()
  plots[35].harvest = 1000.0
  expect report_of(plots).plots[35].is_suspicious
  expect analyze(plots, Options { exclude_suspicious: true }) fails :no_replication
}

test "a variety whose only plot is excluded gets no rank" {
  var plots = trial_with_typo(20)
  plots[20].variety = 99
  report = analyze(plots, Options { exclude_suspicious: true }).report()
  expect report.result(99) == VarietyResult { variety: 99, set: 0, plot_count: 0, standing: none }
}

test "excluding suspicious plots keeps a variety that's far ahead in all of its plots" {
  var rng = random.new(1)
  layout = helpers.planted(helpers.blocks(edit rng, 200, 3), 20)
  effects = List.filled_by(200, variety => if variety == 7 { 15.0 } else { rng.normal() })
  plots = helpers.harvested(edit rng, layout, effects, 2.0)
  report = analyze(plots, Options { exclude_suspicious: true }).report()
  expect report.result(7).plot_count == 3 and standing_of(report, 7).rank == 1
}

test "two plots that agree are kept, and their variety's odd one is excluded" {
  set_time_limit(120s)
  (harvests, odd, place) = each(
    ([130.0, 131.0, 100.0], 2, 0),
    ([60.0, 61.0, 100.0], 2, 29),
    ([130.0, 100.0, 101.0], 0, -1),
  )
  var rng = random.new(1), right = 0
  for _ in 0..100 {
    var plots = helpers.level_trial(edit rng, 30, 3, 6)
    own = helpers.set_harvests(edit plots, 7, harvests)
    report = analyze(plots, Options { exclude_suspicious: true }).report()
    is_placed = place < 0 or report.varieties[place].variety == 7
    right += Int(is_placed and own.filter(index => report.plots[index].is_suspicious) == [own[odd]])
  }

  expect right >= 95
}

test "excluding suspicious plots keeps the few varieties that survived a frost" {
  var rng = random.new(1)
  layout = helpers.planted(helpers.blocks(edit rng, 40, 3), 12)
  field = helpers.harvested(edit rng, layout, List.filled(40, 0.0), 2.0)
  plots = helpers.drown(field, plot => plot.variety >= 6)

  report = analyze(plots, Options { exclude_suspicious: true }).report()
  for variety in 0..6 { expect report.result(variety).plot_count == 3 }
}

test "a supported comparison is the difference between the adjusted yields" {
  analysis = analyze(helpers.small_trial(1), Options {})
  report = analysis.report()
  :supported(difference) = analysis.compare(3, 8) else panic("the blocks are randomized")
  expect difference.value.is_near(report.adjusted(3) - report.adjusted(8), 1e-9)
  for result in report.varieties {
    expect result.standing?.versus_leader
      == analysis.compare(result.variety, report.varieties[0].variety)
  }
}

test "a variety that was lost can't be compared, and one that wasn't planted is a mistake" {
  analysis = analyze(helpers.lose(helpers.small_trial(1), plot => plot.variety == 5), Options {})
  expect analysis.compare(5, 6) == :no_plots
  expect analysis.compare(6, 5) == :no_plots
  expect analysis.compare(6, 77) fails UnknownVariety { variety: 77 }
  expect analysis.compare(77, 5) fails UnknownVariety { variety: 77 }
}

test "losing the one plot that links two trials separates them" {
  var rng = random.new(1)
  varieties =
    helpers.blocks(edit rng, 10, 3) + helpers.blocks(edit rng, 10, 3).map(v => v + 10) + [0]
  plots = helpers.harvested(edit rng, helpers.planted(varieties, 10), List.filled(20, 0.0), 1.0)
  expect analyze(plots, Options {}).compare(1, 11) is :supported(_)

  analysis = analyze(helpers.lose(plots, plot => plot.row == 6), Options {})
  expect analysis.compare(1, 11) == :separated
  expect analysis.report().varieties.count(result => result.standing?.versus_leader == :separated)
    == 10
}

test "two trials are separated whether the line between them runs along rows or columns" {
  var rng = random.new(1)
  varieties = helpers.blocks(edit rng, 10, 3) + helpers.blocks(edit rng, 10, 3).map(v => v + 10)
  var plots = helpers.harvested(edit rng, helpers.planted(varieties, 10), List.filled(20, 0.0), 1.0)
  if each(false, true) { plots = helpers.turned(plots) }

  // No option makes such a comparison acceptable.
  analysis = analyze(plots, Options { min_efficiency: 0.0 })
  for a in 0..20 {
    for b in 0..20 {
      expect (analysis.compare(a, b) == :separated) == (a / 10 != b / 10)
    }
  }
}

test "the default options are those in the README" {
  expect Options {}
    == Options { exclude_suspicious: false, suspicion_limit: 3.5, min_efficiency: 0.5 }
}

test "by default, varieties in solid patches get no difference from each other or the leader" {
  var rng = random.new(1)
  effects = List.filled_by(10, variety => if variety == 4 { 30.0 } else { 0.0 })
  plots = helpers.harvested(edit rng, helpers.planted(helpers.solid_patches(), 12), effects, 2.0)
  analysis = analyze(plots, Options {})
  report = analysis.report()
  expect report.varieties[0].variety == 4
  for a in 0..9 {
    expect (standing_of(report, a).versus_leader is :confounded(_)) == (a != 4)
    for b in 0..9 {
      if a != b {
        expect analysis.compare(a, b) is :confounded(share) and 0.0 < share < 0.5
      }
    }
  }
}

test "the caller chooses how much efficiency is enough" {
  plots = helpers.small_trial(1)
  :confounded(efficiency) = analyze(plots, Options { min_efficiency: 1.0 }).compare(3, 8)
    else panic("no real layout is perfect")
  expect analyze(plots, Options { min_efficiency: efficiency }).compare(3, 8) is :supported(_)
  expect analyze(plots, Options { min_efficiency: efficiency + 1e-9 }).compare(3, 8)
    == :confounded(efficiency)
}

type Few = Int where 0 <= it < 5
type Harvest = lost | zero | tiny | huge | ordinary(u8)
data OddPlot { row: Few, column: Few, variety: Few, harvest: Harvest }

// Later plots replace earlier ones at the same position.
fn odd_trial(odd_plots: [OddPlot]) -> List<Plot> {
  Map
    .of(odd_plots, odd => {
      harvest: F64? = match odd.harvest {
        :lost => none
        :zero => 0.0
        :tiny => 5e-324
        :huge => 1e300
        :ordinary(amount) => F64(amount)
      }

      plot = Plot { row: i32(odd.row), column: i32(odd.column), variety: odd.variety, harvest }
      (plot.position(), plot)
    })
    .values()
}

fn is_sound(estimate: Estimate) -> Bool {
  estimate.value.is_finite()
    and estimate.standard_error.is_finite()
    and estimate.standard_error >= 0.0
}

test "odd trials get finite answers and consistent ranks" (
  odd_plots: List<OddPlot>,
  exclude_suspicious: Bool,
) {
  plots = odd_trial(odd_plots)
  analysis = analyze(plots, Options { exclude_suspicious }) catch e {
    expect e == :no_replication

    // Excluding plots can also take away the last replicate.
    harvested = plots.filter(plot => plot.harvest is not none).map(plot => plot.variety)
    expect exclude_suspicious or Set.of(harvested).size == harvested.size
    return
  }

  report = analysis.report()
  standings = report.varieties.filter_map(result => result.standing)
  expect standings.map(standing => standing.rank).is_sorted()
  for standing in standings {
    expect is_sound(standing.adjusted_yield)
    expect standing.rank
      == 1 + standings.count(other => other.adjusted_yield.value > standing.adjusted_yield.value)
    if standing.versus_leader is :supported(difference) { expect is_sound(difference) }
  }

  expect report.fertility_map.filter_map(patch => patch.fertility).all(is_sound)
  expect report.average_yield.is_finite()
  expect [report.variety_deviation, report.noise_deviation].all(d => d.is_finite() and d >= 0.0)
}

// The claims cover only calls that return, and take each efficiency and difference as given.
test "every pair in an odd trial gets an answer, which is the same either way round" (
  odd_plots: List<OddPlot>,
) {
  plots = odd_trial(odd_plots)
  analysis = analyze(plots, Options {}) catch :no_replication { return }
  level_plots = plots.map(plot => Plot { ..plot, harvest: plot.harvest.map(_ => 1.0) })
  level = analyze(level_plots, Options {})
  planted = Set.of(plots.map(plot => plot.variety))
  for a in planted {
    for b in planted {
      (forward, backward) = (analysis.compare(a, b), analysis.compare(b, a))
      match forward {
        :supported(by) => {
          expect is_sound(by) and backward is :supported(back) and back.value == -by.value
          expect level.compare(a, b) is :supported(_)
        }
        :confounded(share) => {
          expect 0.0 < share < 0.5 and backward is :confounded(back) and back.is_near(share, 1e-6)
          expect level.compare(a, b) == forward
        }
        :no_plots | :separated => expect backward == forward and level.compare(a, b) == forward
      }
    }
  }
}

// Puts varieties 0 to 4 in these sets.
fn odd_pairs(sets: [Few; 5]) -> List<Membership> {
  List.filled_by(5, variety => Membership { variety, set: sets[variety] })
}

test "odd trials in sets get finite answers, and sets are judged without their yields" (
  odd_plots: List<OddPlot>,
  sets: [Few; 5],
  exclude_suspicious: Bool,
) {
  (plots, pairs) = (odd_trial(odd_plots), odd_pairs(sets))
  analysis = analyze_with_sets(plots, pairs, Options { exclude_suspicious }) catch :no_replication {
    return
  }

  report = analysis.report()
  for standing in report.varieties.filter_map(result => result.standing) {
    expect is_sound(standing.adjusted_yield)
    if standing.versus_leader is :supported(difference) { expect is_sound(difference) }
  }

  expect report.sets.filter_map(row => row.average).all(is_sound)
  expect report.fertility_map.filter_map(patch => patch.fertility).all(is_sound)
  expect report.average_yield.is_finite()

  level_plots = report.plots.map(each => Plot {
    ..each.plot,
    harvest: if each.status is :used { 1.0 } else { none },
  })

  level = analyze_with_sets(level_plots, pairs, Options {})
  for a in report.sets.map(row => row.set) {
    for b in report.sets.map(row => row.set) {
      (forward, backward) = (analysis.compare_sets(a, b), analysis.compare_sets(b, a))
      match forward {
        :supported(by) => {
          expect is_sound(by) and backward is :supported(back) and back.value == -by.value
          expect level.compare_sets(a, b) is :supported(_)
        }
        :confounded(share) => {
          expect 0.0 < share < 0.5 and backward is :confounded(back) and back.is_near(share, 1e-6)
          expect level.compare_sets(a, b) == forward
        }
        :no_plots | :separated => expect backward == forward and level.compare_sets(a, b) == forward
      }
    }
  }
}

test "in any odd trial, a percentage is finite, and is given just as its comparisons are" (
  odd_plots: List<OddPlot>,
  sets: [Few; 5],
  exclude_suspicious: Bool,
) {
  (plots, pairs) = (odd_trial(odd_plots), odd_pairs(sets))
  analysis = analyze_with_sets(plots, pairs, Options { exclude_suspicious }) catch :no_replication {
    return
  }

  report = analysis.report()
  for listed in report.sets {
    members = report.varieties.filter(row => row.set == listed.set and row.standing is not none)
    for row in report.varieties {
      answer = analysis.percentage(row.variety, listed.set)
      expect (answer is :no_plots) == (row.standing is none or members.is_empty())
      (some(standing), some(average)) = (row.standing, listed.average) else continue

      others = members.filter(other => other.variety != row.variety)
      comparisons = others.map(other => analysis.compare(row.variety, other.variety))
      is_supported = others.is_empty() or comparisons.any(each => each is :supported(_))
      is_clear = average.value > 2.0 * average.standard_error
      ratio = standing.adjusted_yield.value / average.value
      expect (answer is :separated) == comparisons.has(:separated)
      match answer {
        :supported(percent) => {
          expect is_supported and is_clear and is_sound(percent)
          expect percent.value.is_near(100.0 * ratio, 1e-9 * percent.value.abs())
        }
        :confounded(share) =>
          expect 0.0 < share < 0.5 and comparisons.any(each => each is :confounded(_))
        :average_near_zero => expect is_supported and (not is_clear or ratio.abs() > 1e290)
        :no_plots | :separated => {}
      }
    }
  }
}

test "in any odd trial, the unit of the yields changes no percentage and no error" (
  odd_plots: List<OddPlot>,
  sets: [Few; 5],
) {
  // These can't be scaled both ways. Any other yield times a power of two isn't rounded at all.
  plots = odd_trial(odd_plots.filter(odd => odd.harvest is not :tiny | :huge))
  factor = each(2.0.powi(-900), 2.0.powi(980))
  scaled = helpers.scaled(plots, factor)
  before = analyze_with_sets(plots, odd_pairs(sets), Options {}) catch :no_replication { return }
  after = analyze_with_sets(scaled, odd_pairs(sets), Options {})
  for row in before.report().varieties {
    for listed in before.report().sets {
      expect after.percentage(row.variety, listed.set) == before.percentage(row.variety, listed.set)
    }
  }
}

test "in any odd trial, raising one set's yields moves nothing but that set" (
  odd_plots: List<OddPlot>,
  sets: [Few; 5],
) {
  // Adding to these would lose them, or itself, in rounding.
  plots = odd_trial(odd_plots.filter(odd => odd.harvest is not :tiny | :huge))
  raised = helpers.raised(plots, plot => if sets[plot.variety] == sets[0] { 1000.0 } else { 0.0 })

  before = analyze_with_sets(plots, odd_pairs(sets), Options {}).report() catch :no_replication {
    return
  }

  after = analyze_with_sets(raised, odd_pairs(sets), Options {}).report()
  expect after.fertility_map == before.fertility_map
  for result in before.varieties {
    was = result.standing?.adjusted_yield else continue
    now = standing_of(after, result.variety).adjusted_yield
    expect now.value.is_near(was.value + if result.set == sets[0] { 1000.0 } else { 0.0 }, 1e-9)
    expect now.standard_error == was.standard_error
  }
}

test "plots at the ends of the coordinates' range are analyzed" {
  var plots = helpers.small_trial(1)
  (plots[0].row, plots[0].column) = (i32.min_value(), i32.max_value())
  (plots[1].row, plots[1].column) = (i32.max_value(), i32.min_value())
  report = report_of(plots)
  for variety in 0..12 { expect is_sound(standing_of(report, variety).adjusted_yield) }
}

test "plots that are any distance away don't blur a field's soil or its layout" (seed: u32) {
  set_time_limit(120s)
  var rng = random.new(seed)
  effects = List.filled_by(10, _ => 4.0 * rng.normal())
  field = helpers.harvested(edit rng, helpers.planted(helpers.solid_patches(), 12), effects, 2.0)

  // The check gets one or two more plots, from 10 to a billion rows or columns away.
  var plots = copy field
  for stray in 0..rng.between(1, 2) {
    distance = i32(rng.between(2, 10) * Int(10).pow(rng.between(1, 8)))
    away = if stray == 0 { distance } else { -distance }
    (row, column) = [(away, i32(0)), (i32(0), away), (away, away)][rng.below(3)]
    plots.push(Plot { row, column, variety: 9, harvest: 100.0 + effects[9] })
  }

  analysis = analyze(plots, Options {})
  expect (analysis.report().noise_deviation / report_of(field).noise_deviation).is_near(1.0, 0.1)
  for a in 0..9 {
    for b in 0..a { expect analysis.compare(a, b) is :confounded(_) }
  }
}
