import random
import ./design { Planting }
import ./plain
import ./surface { Direction, Position }

fn logs_of(ratios: Ratios) -> List<F64> { ([ratios.variety] + ratios.surface).map(r => r.ln()) }

fn nudged_deviance(
  design: Design,
  sets: Sets,
  yields: [F64],
  logs: [F64],
  k: Int,
  nudge: F64,
) -> F64 {
  nudged = List.filled_by(logs.size, i => if i == k { logs[i] + nudge } else { logs[i] })
  (evaluate(design, sets, yields, nudged) else panic("the ratios are moderate")).deviance
}

test "the pulls give the deviance's slope" (seed: u32) {
  sample = plain.sample_in_sets(seed)
  design = Design.new(sample.plantings)
  logs = logs_of(sample.ratios)
  candidate =
    evaluate(design, sample.sets, sample.yields, logs) else panic("the ratios are moderate")
  for k, pull in candidate.pulls {
    above = nudged_deviance(design, sample.sets, sample.yields, logs, k, 1e-4)
    below = nudged_deviance(design, sample.sets, sample.yields, logs, k, -1e-4)
    expect ((above - below) / 2e-4).is_near(pull.down - pull.up, 1e-6)
  }
}

test "the search ends where no ratio can be improved" (seed: u32) {
  sample = plain.sample_in_sets(seed)
  design = Design.new(sample.plantings)
  logs = logs_of(estimate(design, sample.sets, sample.yields).solution.ratios)
  deviance = nudged_deviance(design, sample.sets, sample.yields, logs, 0, 0.0)
  for k in 0..logs.size {
    for nudge in [-0.2, 0.2] {
      expect nudged_deviance(design, sample.sets, sample.yields, logs, k, nudge) > deviance - 1e-3
    }
  }
}

fn blocks(varieties: Int, rows: Int) -> List<Planting> {
  var rng = random.new(1), plantings = List<Planting>()
  for row in 0..rows {
    var order = List.filled_by(varieties, variety => variety)
    rng.shuffle(edit order)
    for column, variety in order {
      plantings.push(Planting {
        position: Position { row: i32(row), column: i32(column) },
        variety,
      })
    }
  }

  plantings
}

test "on level soil the variances are close to those of an analysis of variance" {
  var rng = random.new(2)
  plantings = blocks(40, 6)
  effects = List.filled_by(40, _ => 0.1 * rng.normal())
  yields = plantings.map(planting => 0.5 + effects[planting.variety] + 0.05 * rng.normal())

  var means = List.filled(40, 0.0), within = 0.0
  for plot, planting in plantings { means[planting.variety] += yields[plot] / 6.0 }
  for plot, planting in plantings {
    within += (yields[plot] - means[planting.variety]).powi(2) / 200.0
  }

  between = means.sum(mean => (mean - means.sum() / 40.0).powi(2)) / 39.0 - within / 6.0

  found = estimate(Design.new(plantings), Sets {}, yields)

  // That analysis has no stripes, so what the model gives them is part of its noise.
  stripes = Direction.all.sum(direction => found.solution.ratios.stripe_variance(direction))
  expect (found.noise_variance * (1.0 + stripes) / within).is_near(1.0, 0.05)
  expect (found.noise_variance / found.solution.ratios.variety / between).is_near(1.0, 0.05)
}

test "the corrections for a small trial are as worked out by hand" {
  design = Design.new(blocks(2, 10))
  yields = List.filled_by(20, plot => F64(plot % 3) / 2.0)
  (stripes, correction) = each((3.0, 1.0 + 4.0 * 2.5 / 19.0), (0.001, 1.0))
  ratios = Ratios { variety: 10.0, surface: [3.0, 3.0, 3.0, stripes, stripes] }
  found = estimate_at(design, Sets {}, yields, ratios) else panic("the ratios are moderate")
  expect found.noise_correction().is_near(correction, 1e-9)

  // Each variety keeps half of its lead, and their one difference takes half a degree of freedom,
  // less what the soil takes of it.
  expect 0.45 < found.variety_freedom <= 0.5
  expect found.pull_doubt(design).is_near(1.0 / (1.0 + found.variety_freedom), 1e-9)
}

test "a rough search finds nearly the same noise and effects as a fine one" (seed: u32) {
  var rng = random.new(seed)
  plantings = blocks(20, 4)
  effects = List.filled_by(20, _ => 0.1 * rng.normal())
  yields = plantings.map(planting => 0.5 + effects[planting.variety] + 0.05 * rng.normal())
  design = Design.new(plantings)
  (fine, rough) = (estimate(design, Sets {}, yields), estimate(design, Sets {}, yields, :rough))
  expect (rough.noise_variance / fine.noise_variance).is_near(1.0, 0.05)
  for variety, effect in fine.solution.effects {
    expect rough.solution.effects[variety].is_near(effect, 0.005)
  }
}

test "the search ends on yields that have no noise" {
  plantings = blocks(5, 4)
  step = each(0.0, 0.25)
  found = estimate(
    Design.new(plantings),
    Sets {},
    plantings.map(planting => step * F64(planting.variety)),
  )
  expect (found.solution.effects[4] - found.solution.effects[0]).is_near(4.0 * step, 1e-5)
}
