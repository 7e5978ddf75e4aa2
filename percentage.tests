// Percentages, as a caller sees them. accuracy.tests measures their errors.

import random
import ./fairfield { Analysis, UnknownSet, UnknownVariety, analyze_with_sets }
import ./helpers { analysis_of, named, square, three_blocks }
import ./options { Options }
import ./trial { Membership, Plot }

fn square_in_sets() -> Analysis { analysis_of(square(), named(4, 7, 2) + named(7, 8, 3)) }

// The square has no noise, so its errors are small.
fn is_close(answer: Percentage, expected: F64) -> Bool {
  answer is :supported(percent)
    and percent.value.is_near(expected, 0.01)
    and 0.0 <= percent.standard_error < 0.05
}

test "a variety is a percentage of any set's average, even its own" {
  (set, expected) =
    each((0, [83.33, 100.0, 116.67, 166.67, 183.33]), (2, [47.62, 57.14, 66.67, 95.24, 104.76]))

  analysis = square_in_sets()
  for at, percent in expected { expect is_close(analysis.percentage(at + 1, set), percent) }
}

test "there's no percentage if the variety or the set has no used plots" {
  (variety, set) = each((6, 0), (1, 3), (6, 2), (7, 3))
  expect square_in_sets().percentage(variety, set) == :no_plots
}

test "a variety that wasn't planted is an error, and after that so is a set that isn't listed" {
  analysis = square_in_sets()
  expect analysis.percentage(99, each(0, 3, 4)) fails UnknownVariety { variety: 99 }
  expect analysis.percentage(each(1, 6), 4) fails UnknownSet { set: 4 }
}

test "a set's only ranked variety is exactly 100 percent of it, with no error" {
  analysis = analysis_of(square(), named(2, 3, 1) + named(6, each(6, 8), 1))
  expect analysis.percentage(2, 1) == :supported(Estimate { value: 100.0, standard_error: 0.0 })
  expect is_close(analysis.percentage(5, 1), 183.33) and is_close(analysis.percentage(5, 0), 133.33)
}

test "a variety that gave nothing is 0 percent of a set, but nothing is a percentage of it" {
  analysis = analysis_of(helpers.drown(square(), plot => plot.variety == 1), named(1, 2, 1))
  expect is_close(analysis.percentage(1, 0), 0.0) and is_close(analysis.percentage(5, 0), 129.41)
  expect analysis.percentage(each(1, 5), 1) == :average_near_zero
}

test "a variety that gave nothing on rich soil has a negative yield and a negative percentage" {
  var plots = helpers.raised(square()[..25], plot => 10.0 * F64(plot.column))
  plots[14] = Plot { row: 2, column: 4, variety: 8, harvest: 0.0 }
  analysis = analysis_of(plots, named(8, 9, 1))
  report = analysis.report()
  last = report.varieties[5]
  expect last.variety == 8 and last.standing?.adjusted_yield.value.to_fixed(2) == "-20.00"
  expect report.sets[0].average?.value.to_fixed(2) == "35.60"
  expect analysis.percentage(8, 0) is :supported(percent) and percent.value.to_fixed(2) == "-56.18"
}

test "a trial that gave nothing at all has no percentages" {
  expect analysis_of(helpers.drown(square()[..25], _ => true), []).percentage(1, 0)
    == :average_near_zero
}

test "an average has to be over two of its standard errors above zero" {
  // Variety 0 has one plot, so changing its yield moves its set's average and not the error.
  var plots = helpers.small_trial(1).map(plot => Plot { ..plot, variety: plot.variety + 1 })
  (plots[20].variety, plots[20].harvest) = (0, 100.0)
  options = Options { min_efficiency: 0.0 }
  average = analyze_with_sets(plots, named(0, 1, 1), options).report().sets[1].average
    else panic("the plot is used")

  errors = each(1.999, 2.001)
  plots[20].harvest = 100.0 - average.value + errors * average.standard_error
  answer = analyze_with_sets(plots, named(0, 1, 1), options).percentage(each(0, 5), 1)
  expect if errors > 2.0 { answer is :supported(_) } else { answer is :average_near_zero }
}

test "a percentage isn't capped, and is only refused for its size if it would overflow" {
  (low, expected): (F64, F64?) = each((1e100, 1e202), (1.0, 1e302), (1e-100, none))
  plots = square()[..25]
    .map(plot => Plot { ..plot, harvest: if plot.variety == 1 { low } else { 1e300 } })
  answer = analysis_of(plots, named(1, 2, 1)).percentage(5, 1)
  expect match expected {
    some(value) => answer is :supported(percent) and (percent.value / value).is_near(1.0, 1e-12)
    none => answer is :average_near_zero
  }
}

test "one variety that stands apart separates every variety from its set" {
  plots = helpers.planted([0, 1, 2, 2, 1, 0, 3, 3], 8).map(plot => Plot { ..plot, harvest: 5.0 })
  analysis = analyze_with_sets(plots, named(2, 4, 1), Options { min_efficiency: 0.0 })
  for variety in 0..4 { expect analysis.percentage(variety, 1) == :separated }
  expect analysis.percentage(3, 0) == :separated and is_close(analysis.percentage(2, 0), 100.0)
}

test "a solid patch is confounded with a set of them, by the caller's minimum" {
  var rng = random.new(1)
  layout = helpers.planted(helpers.solid_patches(), 12)
  plots = helpers.harvested(edit rng, layout, List.filled(10, 0.0), 3.0)
  (pairs, variety) = (named(0, 3, 1), each(0, 7))
  :confounded(efficiency) =
    analysis_of(plots, pairs).percentage(variety, 1) else panic("they stand on different ground")
  lenient = analyze_with_sets(plots, pairs, Options { min_efficiency: efficiency })
  expect 0.0 < efficiency < 0.5 and lenient.percentage(variety, 1) is :supported(_)
}

test "with one other variety in the set, the layout is judged just as for their difference" {
  plots = helpers.small_trial(1)
  analysis =
    analyze_with_sets(plots, named(0, 1, 1) + named(1, 3, 2), Options { min_efficiency: 1.0 })
  (variety, set, other) = each((5, 1, 0), (1, 2, 2), (2, 2, 1))
  expect analysis.compare(variety, other) is :confounded(efficiency)
    and analysis.percentage(variety, set) == :confounded(efficiency)
}

test "a check's excluded plot counts no more than a lost one, or one that was never listed" {
  var plots = helpers.small_trial(1)
  wrong = plots.find_where(plot => plot.variety == 0) else panic("it's planted")
  plots[wrong].harvest = 1000.0
  excluded = analyze_with_sets(plots, named(0, 3, 1), Options { exclude_suspicious: true })
  plots[wrong].harvest = none
  lost = analysis_of(plots, named(0, 3, 1))
  _ = plots.remove(wrong)
  unlisted = analysis_of(plots, named(0, 3, 1))
  for variety in 0..12 {
    answer = unlisted.percentage(variety, 1)
    expect answer is :supported(_)
    expect excluded.percentage(variety, 1) == answer and lost.percentage(variety, 1) == answer
  }
}

fn percent_of_checks(analysis: Analysis, variety: Int) -> Estimate {
  :supported(percent) = analysis.percentage(variety, 1) else panic("the blocks are randomized")
  percent
}

test "two checks add up to 200 percent, and each has half the error of their difference" {
  analysis = analysis_of(three_blocks(each(0..10), 60, noise: 3.0), named(0, 2, 1))
  (first, second) = (percent_of_checks(analysis, 0), percent_of_checks(analysis, 1))
  expect (first.value + second.value).is_near(200.0, 1e-9)

  :supported(difference) = analysis.compare(0, 1) else panic("the blocks are randomized")
  average = analysis.report().sets[1].average else panic("no plot is lost")
  expected = 50.0 * difference.standard_error / average.value
  for percent in [first, second] {
    expect percent.standard_error.is_near(expected, expected / 20.0)
  }
}

test "percentages and their errors don't depend on the unit" {
  (plots, factor) = (three_blocks(0, 60, noise: 3.0), each(1000.0, 1e290, 1e-290))
  scaled = helpers.scaled(plots, factor)
  (before, after) = (analysis_of(plots, named(0, 2, 1)), analysis_of(scaled, named(0, 2, 1)))
  for variety in 0..60 {
    (was, now) = (percent_of_checks(before, variety), percent_of_checks(after, variety))
    expect now.value.is_near(was.value, 1e-6)
      and now.standard_error.is_near(was.standard_error, 1e-6)
  }
}
