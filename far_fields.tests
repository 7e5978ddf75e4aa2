// Trials in several far-apart fields, as a caller sees them.

import random { Rng }
import ./fairfield { analyze, analyze_with_sets }
import ./helpers
import ./options { Options }
import ./trial { Plot }

// A square grid of fields, whose corners are `down` rows and `across` columns apart. Each has
// blocks of varieties 0 to 19, eight to a row. But one near the middle has 100 to 119, on soil that
// gives `richer_by` more.
fn grid(
  edit rng: Rng,
  side: Int,
  blocks: Int,
  down: Int = 1000,
  across: Int = 1000,
  richer_by: F64 = 20.0,
) -> List<Plot> {
  var plots = List<Plot>()
  for at in 0..side * side {
    is_odd = at == (side - 1) / 2 * (side + 1)
    level = helpers.level_trial(edit rng, 20, blocks, 8)
    field = helpers.raised(level, _ => if is_odd { richer_by } else { 0.0 })
    plots.append(field.map(plot => Plot {
      ..plot,
      row: plot.row + i32(at / side * down),
      column: plot.column + i32(at % side * across),
      variety: plot.variety + 100 * Int(is_odd),
    }))
  }

  plots
}

test "a far-off field that shares no variety isn't compared with the others" {
  set_time_limit(120s)
  (side, blocks) = each((4, 2), (5, 2), (3, 1))
  var rng = random.new(1)
  plots = grid(edit rng, side, blocks)
  named = analyze_with_sets(plots, helpers.named(100, 120, 1), Options {})
  expect named.compare(100, 0) == :separated and named.compare(1, 0) is :supported(_)
  expect named.compare_sets(1, 0) == :separated and named.percentage(104, 0) == :separated

  // No option makes such a comparison acceptable.
  unnamed = analyze(plots, Options { min_efficiency: 0.0 })
  expect unnamed.compare(100, 0) == :separated and unnamed.compare(1, 0) is :supported(_)
}

test "an unlinked field is separated from neighbors that are 17 away, but not 16" {
  var rng = random.new(1)
  gap = each(16, 17)
  plots = grid(edit rng, 3, 2, down: 4 + gap, across: 7 + gap, richer_by: 0.0)
  analysis = analyze(plots, Options {})
  across = analysis.compare(100, 0)
  expect if gap == 17 { across is :separated } else { across is :supported(_) }
  expect analysis.compare(1, 0) is :supported(_)
}

fn is_in_odd_field(plot: Plot) -> Bool { plot.row / 1000 == 1 and plot.column / 1000 == 1 }

// Has the odd field of a grid of 4 by 4 grow varieties 0 to 2, in place of 100 to 102.
fn with_checks(plot: Plot) -> Plot {
  if 100 <= plot.variety < 103 { Plot { ..plot, variety: plot.variety - 100 } } else { plot }
}

// Has the first field grow varieties 100 to 102, in place of 0 to 2.
fn with_guests(plot: Plot) -> Plot {
  is_swapped = plot.row < 1000 and plot.column < 1000 and plot.variety < 3
  if is_swapped { Plot { ..plot, variety: plot.variety + 100 } } else { plot }
}

test "three shared varieties link a far-off field, until their plots there are lost" {
  set_time_limit(120s)
  var rng = random.new(1)
  has_checks = each(true, false)
  plots =
    grid(edit rng, 4, 2).map(plot => if has_checks { with_checks(plot) } else { with_guests(plot) })
  pairs = helpers.named(100, 120, 1)
  expect analyze_with_sets(plots, pairs, Options {}).compare_sets(1, 0) is :supported(_)

  unlinked = helpers.lose(plots, plot => is_in_odd_field(plot) and plot.variety % 100 < 3)
  expect analyze_with_sets(unlinked, pairs, Options {}).compare_sets(1, 0) == :separated
}

test "a far-off field that only three checks link still has some of its soil taken for merit" {
  set_time_limit(240s)
  var rng = random.new(1), total = 0.0
  for _ in 0..40 {
    plots = grid(edit rng, 4, 2).map(with_checks)
    analysis = analyze_with_sets(plots, helpers.named(100, 120, 1), Options {})
    :supported(lead) = analysis.compare_sets(1, 0) else panic("the checks link them")

    // Set 1 lacks the first three varieties, which are a little below the average.
    total += (lead.value - 6.0 / 17.0) / lead.standard_error
  }

  // The lead is too high by about one error.
  expect (total / 40.0).is_near(1.0, 0.3)
}
