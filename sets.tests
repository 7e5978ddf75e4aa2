// Sets of varieties, as a caller sees them. accuracy.tests measures their errors.

import random { Rng }
import ./fairfield { Analysis, UnknownSet, analyze, analyze_with_sets }
import ./helpers { report_of, square, standing_of }
import ./model/fit { Estimate }
import ./options { Options }
import ./set_table { SetResult }
import ./trial { Membership, Plot }

fn pair(variety: Int, set: Int) -> Membership { Membership { variety, set } }

fn square_pairs() -> List<Membership> { helpers.named(4, 7, 2) + [pair(7, 3), pair(99, 4)] }

test "the list covers the whole trial, and gives each variety's set" {
  report = report_of(square(), square_pairs())
  expect report.varieties.map(row => row.variety) == [5, 4, 3, 2, 1, 6, 7]
  expect report.varieties.map(row => row.set) == [2, 2, 0, 0, 0, 2, 3]
  expect report.varieties.filter_map(row => row.standing?.rank) == [1, 2, 3, 4, 5]
  expect report.average_yield.is_near(15.6, 0.005)
}

test "a ranked variety has a rank in its set, and a comparison with the set's leader" {
  report = report_of(square(), square_pairs())
  expect report.varieties.map(row => row.standing?.rank_in_set) == [1, 2, 1, 2, 3, none, none]
  (variety, difference) = each((5, 0.0), (4, -2.0), (3, 0.0), (1, -4.0))
  expect standing_of(report, variety).versus_set_leader is :supported(by)
    and by.value.is_near(difference, 0.005)
}

test "each set with a planted variety is listed by number, with its counts and its average" {
  sets = report_of(square(), square_pairs()).sets
  expect sets.map(row => (row.set, row.variety_count, row.plot_count))
    == [(0, 3, 15), (2, 2, 10), (3, 0, 0)]
  expect sets[0].average is some(first) and first.value.is_near(12.0, 0.005)
  expect sets[1].average is some(second) and second.value.is_near(21.0, 0.005)
  expect sets[2].average is none
}

test "two sets are compared, unless one has no used plots or isn't listed" {
  analysis = analyze_with_sets(square(), square_pairs(), Options {})
  expect analysis.compare_sets(2, 0) is :supported(by) and by.value.is_near(9.0, 0.005)
  expect analysis.compare_sets(2, 2) == :supported(Estimate { value: 0.0, standard_error: 0.0 })
  for (a, b) in [(3, 0), (0, 3), (3, 3)] { expect analysis.compare_sets(a, b) == :no_plots }
  for (a, b) in [(4, 0), (3, 4), (4, 4)] {
    expect analysis.compare_sets(a, b) fails UnknownSet { set: 4 }
  }
}

test "two sets of one variety each compare just as those varieties do" {
  options = Options { min_efficiency: each(0.5, 1.0) }
  analysis = analyze_with_sets(square(), [pair(1, 1), pair(4, 2), pair(6, 2)], options)
  expect analysis.compare_sets(1, 2) == analysis.compare(1, 4)
}

test "one variety that stands apart separates its set from any other, but not from itself" {
  plots = helpers.planted([0, 1, 2, 2, 1, 0, 3, 3], 8).map(plot => Plot { ..plot, harvest: 5.0 })
  analysis = analyze_with_sets(plots, helpers.named(2, 4, 1), Options { min_efficiency: 0.0 })
  expect analysis.compare_sets(0, 1) == :separated and analysis.compare_sets(1, 0) == :separated
  expect analysis.compare_sets(1, 1) is :supported(_)
}

test "sets of solid patches are confounded, by the caller's minimum" {
  var rng = random.new(1)
  plots = helpers.harvested(
    edit rng,
    helpers.planted(helpers.solid_patches(), 12),
    List.filled(10, 0.0),
    3.0,
  )
  pairs = [0, 3, 6].flat_map(left => [pair(left, 1), pair(left + 2, 2)])
  :confounded(efficiency) = analyze_with_sets(plots, pairs, Options {}).compare_sets(1, 2)
    else panic("they stand on different ground")
  lenient = analyze_with_sets(plots, pairs, Options { min_efficiency: efficiency })
  expect 0.0 < efficiency < 0.5 and lenient.compare_sets(1, 2) is :supported(_)
}

test "with no sets named, set 0 holds the whole trial" {
  report = analyze(square(), Options {}).report()
  expect report.sets is [only] and (only.set, only.variety_count, only.plot_count) == (0, 5, 25)
  expect report.sets[0].average?.value == report.average_yield
}

test "ties in a set share a rank, and the lowest number leads" {
  // Varieties 2 and 3 are parted from the others, and from each other.
  plots = helpers.planted([1, 0, 1, 0, 3, 3, 2, 2], 8).map(plot => {
    Plot { ..plot, harvest: if plot.variety < 2 { 9.0 } else { 7.5 } }
  })

  report = report_of(plots, helpers.named(2, 4, 1))
  expect report.varieties.map(row => row.standing?.rank) == [1, 1, 3, 3]
  expect report.varieties.all(row => row.standing?.rank_in_set == 1)
  expect standing_of(report, 2).versus_set_leader is :supported(_)
  expect standing_of(report, 3).versus_set_leader == :separated
}

test "a repeated pair, or one for a variety that wasn't planted, changes nothing" {
  extra = each(pair(4, 2), pair(1, 0), pair(98, 2), pair(98, -5))
  expect report_of(square(), square_pairs() + [extra]) == report_of(square(), square_pairs())
}

test "two sets for one variety are refused, by the first pair that conflicts" {
  (extra, variety): (List<Membership>, Int) =
    each(([pair(4, 3)], 4), ([pair(4, 0)], 4), ([pair(99, 5)], 99), ([pair(7, 2), pair(4, 3)], 7))

  expect report_of(square(), square_pairs() + extra) fails :conflicting_sets(named)
    and named == variety
}

test "every other refusal comes before a conflict" {
  conflicting = [pair(1, 1), pair(1, 2)]
  var plots = square()
  expect report_of(plots[..5], conflicting) fails :no_replication
  expect report_of(plots + [plots[0]], conflicting) fails :repeated_position(27)
  plots[3].harvest = -9.0
  expect report_of(plots, conflicting) fails :bad_harvest(3)

  // Here it's excluding a mistake that takes away the last replicate.
  plots = helpers.one_pair_trial()
  plots[35].harvest = 1000.0
  expect analyze_with_sets(plots, conflicting, Options {
    exclude_suspicious: true,
  }) fails :no_replication
}

// Sets 1 and 2 stand side by side with three checks, and set 2 is better by 10.
fn two_sets(edit rng: Rng) -> List<Plot> {
  layout = helpers.planted(helpers.side_by_side(edit rng), 12)
  effects = List.filled_by(57, v => 4.0 * rng.normal() + if v < 30 { 0.0 } else { 10.0 })
  helpers.harvested(edit rng, layout, effects, 3.0)
}

fn two_sets_pairs() -> List<Membership> { helpers.named(3, 30, 1) + helpers.named(30, 57, 2) }

fn has_risen(before: Estimate?, after: Estimate?, rise: F64) -> Bool {
  before is some(old_one)
    and after is some(new_one)
    and new_one.value.is_near(old_one.value + rise, 1e-4 * old_one.standard_error)
    and new_one.standard_error.is_near(old_one.standard_error, 1e-4 * old_one.standard_error)
}

test "adding an amount to a set's yields raises its adjusted yields, and changes nothing else" {
  var rng = random.new(each(0..3))
  (plots, pairs, amount) = (two_sets(edit rng), two_sets_pairs(), each(50.0, -50.0, 1e9))
  raised = helpers.raised(plots, plot => if 3 <= plot.variety < 30 { amount } else { 0.0 })

  (before, after) = (report_of(plots, pairs), report_of(raised, pairs))
  for row in before.varieties {
    (was, now) = (standing_of(before, row.variety), standing_of(after, row.variety))
    expect has_risen(
      was.adjusted_yield,
      now.adjusted_yield,
      if row.set == 1 { amount } else { 0.0 },
    )
    expect was.rank_in_set == now.rank_in_set
  }

  for index, row in before.sets {
    expect has_risen(
      row.average,
      after.sets[index].average,
      if row.set == 1 { amount } else { 0.0 },
    )
  }

  for index, patch in before.fertility_map {
    expect has_risen(patch.fertility, after.fertility_map[index].fertility, 0.0)
  }
}

test "naming every variety as one set changes no estimate and no flag" {
  var rng = random.new(1)
  var plots = two_sets(edit rng)
  plots[40].harvest = 10.0
  (named, unnamed) =
    (report_of(plots, helpers.named(0, 57, 8)), analyze(plots, Options {}).report())
  expect named.plots == unnamed.plots and named.plots[40].is_suspicious
  expect named.fertility_map == unnamed.fertility_map
  expect named.varieties.map(row => row.standing) == unnamed.varieties.map(row => row.standing)
}

test "the layout judges two varieties alike, whatever their sets" {
  var rng = random.new(1)
  plots = two_sets(edit rng)
  strict = Options { min_efficiency: 1.0 }
  (named, unnamed) = (analyze_with_sets(plots, two_sets_pairs(), strict), analyze(plots, strict))
  for variety in 1..57 {
    expect named.compare(0, variety) is :confounded(_)
    expect named.compare(0, variety) == unnamed.compare(0, variety)
  }
}

test "a set's only ranked variety isn't pulled at all" {
  var rng = random.new(1)
  var plots = two_sets(edit rng)
  plots[50].variety = 99
  report = report_of(plots, [pair(99, 1)])
  soil = report.fertility_map[50].fertility else panic("the plot is used")
  expect plots[50].harvest is some(harvest)
    and standing_of(report, 99).adjusted_yield.value.is_near(harvest - soil.value, 1e-6)
}

// The same with no checks, and 30 varieties in each set.
fn unlinked_sets(edit rng: Rng) -> Analysis {
  layout = helpers.planted(helpers.side_by_side(edit rng, checks: 0), 12)
  effects = List.filled_by(60, v => 4.0 * rng.normal() + if v < 30 { 0.0 } else { 10.0 })
  plots = helpers.harvested(edit rng, layout, effects, 3.0)
  analyze_with_sets(plots, helpers.named(0, 30, 1) + helpers.named(30, 60, 2), Options {})
}

test "sets with no check in common are separated, and each is still ranked within itself" {
  var rng = random.new(each(0..5))
  analysis = unlinked_sets(edit rng)
  expect analysis.compare_sets(1, 2) == :separated
  for a in 0..30 {
    for b in 30..60 { expect analysis.compare(a, b) == :separated }
  }

  rows = analysis.report().varieties
  for set in [1, 2] {
    ranks = rows.filter(row => row.set == set).filter_map(row => row.standing?.rank_in_set)
    expect ranks == List.filled_by(30, at => at + 1)
  }

  expect rows.count(row => row.standing?.versus_set_leader is some(:supported(_))) >= 54
}

// Fifty-six varieties have three plots each, and twelve wild ones, which yield about 40, have one
// each. Those fill the last row, unless all the plots are randomized together.
fn wild_trial(edit rng: Rng, is_mixed: Bool) -> List<Plot> {
  var varieties = helpers.blocks(edit rng, 56, 3) + List.filled_by(12, at => 56 + at)
  if is_mixed { rng.shuffle(edit varieties) }
  effects = List.filled_by(68, v => 4.0 * rng.normal() - if v < 56 { 0.0 } else { 60.0 })
  helpers.harvested(edit rng, helpers.planted(varieties, 12), effects, 3.0)
}

test "a wild plot that yields like a crop is flagged, and few others are" {
  set_time_limit(120s)
  var rng = random.new(1), found = 0, others = 0
  for _ in 0..40 {
    var plots = wild_trial(edit rng, is_mixed: true)
    wrong = plots.find_where(plot => plot.variety == 56) else panic("it's planted")
    plots[wrong].harvest = 100.0
    results = report_of(plots, helpers.named(56, 68, 1)).plots
    found += Int(results[wrong].is_suspicious)
    others += results.count(result => result.is_suspicious and result.plot.variety != 56)
  }

  expect found >= 36 and others < 40
}

test "a drowned row is flagged though it's all of a set, and excluding it is like losing it" {
  var rng = random.new(each(0..10))
  plots = helpers.drown(wild_trial(edit rng, is_mixed: false), plot => plot.row == 14)
  pairs = helpers.named(56, 68, 1)
  report = analyze_with_sets(plots, pairs, Options { exclude_suspicious: true }).report()
  expect report.plots[168..].all(result => result.is_suspicious)
  expect report.sets[1] == SetResult { set: 1, variety_count: 0, plot_count: 0, average: none }

  lost = report_of(helpers.lose_flagged(report), pairs)
  expect report.sets == lost.sets
  expect report.varieties == lost.varieties and report.fertility_map == lost.fertility_map
}
