// Runs many made-up trials, and sets the answers beside the truth.

import random { Rng }
import ./fairfield { Options, analyze }
import ./fields
import ./model/fit { Estimate }

type Kind = small_blocks | large_blocks | strip | partly_replicated

fn Kind.varieties(self, edit rng: Rng) -> List<Int> {
  match self {
    :small_blocks => fields.blocks(edit rng, 8, 3)
    :large_blocks | :strip => fields.blocks(edit rng, 40, 3)
    :partly_replicated => {
      var varieties = List.filled_by(120, cell => cell % 90)
      rng.shuffle(edit varieties)
      varieties
    }
  }
}

table columns(kind: Kind) -> Int {
  :small_blocks                       => 4
  :large_blocks or :partly_replicated => 12
  :strip                              => 120
}

data Tally { count: Int = 0, covered: Int = 0, squares: F64 = 0.0 }

fn Tally.add(edit self, estimate: Estimate, truth: F64) {
  @count += 1
  @covered += Int((estimate.value - truth).abs() <= 2.0 * estimate.standard_error)
  @squares += (estimate.value - truth).powi(2)
}

fn Tally.coverage(self) -> F64 { F64(@covered) / F64(@count) }

data Scores { yields: Tally, differences: Tally, fertility: Tally, raw_squares: F64 }

// A tenth of the plots are lost at random.
fn score(kind: Kind, variety_deviation: F64, trials: Int) -> Scores {
  var rng = random.new(7)
  var scores = Scores {
    yields: Tally {},
    differences: Tally {},
    fertility: Tally {},
    raw_squares: 0.0,
  }

  for _ in 0..trials {
    layout = fields.planted(kind.varieties(edit rng), columns(kind))
    effects = List.filled_by(90, _ => variety_deviation * rng.normal())
    plots = fields.lose(fields.harvested(edit rng, layout, effects, 2.0), _ => rng.chance(0.1))
    used = plots.filter(plot => plot.harvest is not none)
    average_soil = used.sum(fields.soil) / F64(used.size)

    analysis = analyze(plots, Options {})
    report = analysis.report()
    for result in report.varieties {
      standing = result.standing else continue
      truth = 100.0 + average_soil + effects[result.variety]
      scores.yields.add(standing.adjusted_yield, truth)

      harvests =
        plots.filter(plot => plot.variety == result.variety).filter_map(plot => plot.harvest)
      scores.raw_squares += (harvests.sum() / F64(harvests.size) - truth).powi(2)

      other = (result.variety + 1) % report.varieties.size
      if analysis.compare(result.variety, other) is :supported(difference) {
        scores.differences.add(difference, effects[result.variety] - effects[other])
      }
    }

    for index, patch in report.fertility_map {
      fertility = patch.fertility else continue
      scores.fertility.add(fertility, fields.soil(plots[index]) - average_soil)
    }
  }

  scores
}

test "adjusted yields beat raw means, and are within two errors of the truth about 19 times in 20" {
  set_time_limit(120s)
  kind = each(Kind.all)
  scores = score(kind, each(1.0, 4.0), if kind is :small_blocks { 200 } else { 40 })
  expect 0.92 < scores.yields.coverage() < 0.98
  expect 0.92 < scores.differences.coverage() < 0.98

  // A very small field has too few plots to follow the soil's wave, and smooths some of it away.
  expect (if kind is :small_blocks { 0.88 } else { 0.92 }) < scores.fertility.coverage() < 0.98

  // These layouts are randomized, so few of their comparisons should be refused.
  expect scores.differences.count * 10 > scores.yields.count * 9
  expect scores.yields.squares < scores.raw_squares * if kind is :small_blocks { 0.9 } else { 0.4 }
}

test "the report's deviations and average are those that the trial was made with" {
  (variety_deviation, noise) = each((6.0, 2.0), (2.0, 3.0))
  var rng = random.new(each(0..3))
  layout = fields.planted(fields.blocks(edit rng, 100, 6), 20)
  effects = List.filled_by(100, _ => variety_deviation * rng.normal())
  report = analyze(fields.harvested(edit rng, layout, effects, noise), Options {}).report()

  average_effect = effects.sum() / 100.0
  spread = (effects.sum(effect => (effect - average_effect).powi(2)) / 99.0).sqrt()
  expect (report.variety_deviation / spread).is_near(1.0, 0.15)
  expect (report.noise_deviation / noise).is_near(1.0, 0.1)
  expect report.average_yield.is_near(100.0 + average_effect + layout.sum(fields.soil) / 600.0, 0.4)
}
