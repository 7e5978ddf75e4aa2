import ./plain { Plain, Sample }
import ./surface { SoilPart }

const exactly_zero = Estimate { value: 0.0, standard_error: 0.0 }

test "adjusted yields and their errors match the textbook equations" (seed: u32) {
  fit = fit_of(plain.sample_in_sets(seed))
  model = fit.plain_of(fit.observations)
  baseline = fit.plain_baseline()
  var total = 0.0
  for variety, _ in fit.design.groups {
    quantity = plain.plus(baseline, model.merit(variety), 1.0)
    expect fit.agrees(fit.adjusted_yield(variety), model, quantity, :varieties([variety]))
    total += model.value(quantity)
  }

  expect fit.average_yield().is_near(total / F64(fit.design.groups.size), 1e-6)
}

test "differences and their errors match the textbook equations" (seed: u32) {
  fit = fit_of(plain.sample_in_sets(seed))
  model = fit.plain_of(fit.observations)
  for a, _ in fit.design.groups {
    for b, _ in fit.design.groups {
      quantity = plain.plus(model.merit(a), model.merit(b), -1.0)
      found = fit.difference(a, b)
      expect if a == b {
        found == exactly_zero
      } else {
        fit.agrees(found, model, quantity, :varieties([a, b]))
      }
    }
  }
}

// The mean merit of a set's varieties that have plots.
fn Fit.plain_merit(self, model: Plain, set: Int) -> List<F64> {
  merits = @design.groups.keys().filter(v => @sets.of(v) == set).map(v => model.merit(v))
  List.filled_by(merits[0].size, i => merits.sum(merit => merit[i]) / F64(merits.size))
}

test "sets' averages, their differences and their errors match the textbook equations" (seed: u32) {
  fit = fit_of(plain.sample_in_sets(seed))
  model = fit.plain_of(fit.observations)
  for set, _ in fit.model.solution.averages {
    quantity = plain.plus(fit.plain_baseline(), fit.plain_merit(model, set), 1.0)
    expect fit.agrees(fit.set_average(set), model, quantity, :sets([set]))
    for other, _ in fit.model.solution.averages {
      lead = plain.plus(fit.plain_merit(model, set), fit.plain_merit(model, other), -1.0)
      found = fit.set_difference(set, other)
      expect if set == other {
        found == exactly_zero
      } else {
        fit.agrees(found, model, lead, :sets([set, other]))
      }
    }
  }
}

test "percentages and their errors match the textbook equations" (seed: u32) {
  fit = fit_of(plain.sample_in_sets(seed))
  model = fit.plain_of(fit.observations)
  for set, _ in fit.model.solution.averages {
    average = plain.plus(fit.plain_baseline(), fit.plain_merit(model, set), 1.0)
    for variety, _ in fit.design.groups {
      // A set's only variety has no error, which the caller says without asking the model.
      if fit.pool(set).varieties == [variety] { continue }

      own = plain.plus(fit.plain_baseline(), model.merit(variety), 1.0)
      ratio = model.value(own) / model.value(average)
      contrast = Contrast { variety, weight: 1.0, set, set_weight: ratio }
      error =
        fit.standard_error(:contrast(contrast), model.variance(plain.plus(own, average, -ratio)))
      found = fit.percentage(variety, set)
      expect found.value.is_near(100.0 * ratio, 1e-6)
      expect found.standard_error.is_near(100.0 * error / model.value(average), 1e-6)
    }
  }
}

test "fertility and its error match the textbook equations" (seed: u32) {
  fit = fit_of(plain.sample_in_sets(seed))
  model = fit.plain_of(fit.observations)
  baseline = fit.plain_baseline()
  for observation in fit.observations {
    position = observation.planting.position
    quantity = plain.plus(plain.height(model.surface, position), baseline, -1.0)
    found = fit.fertility(position) else panic("a plot is there")
    expect fit.agrees(found, model, quantity, :fertility)
  }
}

test "a row with no plots is uncertain by a whole stripe, in the map and in a prediction" (
  seed: u32,
) {
  var sample = plain.sample_in_sets(seed)
  for edit planting in sample.plantings { planting.position.row *= 2 }
  fit = fit_of(sample)
  position = Position { row: 1, column: 0 }
  if not fit.design.surface.lacks_stripe(position, :row) { return }

  model = fit.plain_of(fit.observations)
  stripe = 1.0 / fit.ratios().surface[Int(SoilPart.row_stripes)]
  soil = plain.plus(plain.height(model.surface, position), fit.plain_baseline(), -1.0)
  expected = fit.standard_error(:fertility, 1.0) * (model.variance(soil) + stripe).sqrt()
  expect fit.fertility(position) is some(found) and found.standard_error.is_near(expected, 1e-6)

  observation = Observation { planting: Planting { position, variety: 0 }, harvest: 90.0 }
  prediction = model.plot(observation.planting)
  surprise = (90.0 - model.value(prediction)).abs()
    / fit.deviation(1.0 + model.variance(prediction) + stripe)
  expect fit.predicts(observation, surprise * 1.00001)
  expect not fit.predicts(observation, surprise * 0.99999)
}

test "if each set has one variety, nothing is pulled, and the spread is given as the noise" (
  seed: u32,
) {
  named = Map.of_pairs(List.filled_by(6, variety => (variety, variety)))
  fit = fit_of(Sample { ..plain.sample(seed), sets: Sets { named } })
  expect fit.corrections.pull == 0.0 and fit.variety_deviation() == fit.noise_deviation()
}
