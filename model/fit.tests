import random
import ./plain { Plain, Sample }

fn fit_of(sample: Sample) -> Fit {
  Fit.new(
    List.filled_by(sample.yields.size, plot => {
      Observation { planting: sample.plantings[plot], harvest: 40.0 + 25.0 * sample.yields[plot] }
    }),
    sample.sets,
  )
}

// Solves the textbook equations on the unscaled harvests, with the fit's surface and ratios.
fn Fit.plain_of(self, observations: [Observation], unpulled: Int? = none) -> Plain {
  plantings = observations.map(observation => observation.planting)
  harvests = observations.map(observation => observation.harvest)
  Plain.new(@design.surface, @sets, plantings, harvests, @ratios(), unpulled)
}

fn Fit.plain_baseline(self) -> List<F64> {
  heights =
    @observations.map(observation => plain.height(@design.surface, observation.planting.position))
  List.filled_by(heights[0].size, i => heights.sum(height => height[i]) / F64(heights.size))
}

fn Fit.agrees(self, found: Estimate, model: Plain, quantity: [F64], subject: Subject) -> Bool {
  error = @standard_error(subject, model.variance(quantity))
  found.value.is_near(model.value(quantity), 1e-6) and found.standard_error.is_near(error, 1e-6)
}

const exactly_zero = Estimate { value: 0.0, standard_error: 0.0 }

test "adjusted yields and their errors match the textbook equations" (seed: u32) {
  fit = fit_of(plain.sample_in_sets(seed))
  model = fit.plain_of(fit.observations)
  baseline = fit.plain_baseline()
  var total = 0.0
  for variety, _ in fit.design.groups {
    quantity = plain.plus(baseline, model.merit(variety), 1.0)
    expect fit.agrees(fit.adjusted_yield(variety), model, quantity, :varieties([variety]))
    total += model.value(quantity)
  }

  expect fit.average_yield().is_near(total / F64(fit.design.groups.size), 1e-6)
}

// The mean merit of a set's varieties that have plots.
fn Fit.plain_merit(self, model: Plain, set: Int) -> List<F64> {
  merits = @design.groups.keys().filter(v => @sets.of(v) == set).map(v => model.merit(v))
  List.filled_by(merits[0].size, i => merits.sum(merit => merit[i]) / F64(merits.size))
}

test "sets' averages, their differences and their errors match the textbook equations" (seed: u32) {
  fit = fit_of(plain.sample_in_sets(seed))
  model = fit.plain_of(fit.observations)
  for set, _ in fit.model.solution.averages {
    quantity = plain.plus(fit.plain_baseline(), fit.plain_merit(model, set), 1.0)
    expect fit.agrees(fit.set_average(set), model, quantity, :sets([set]))
    for other, _ in fit.model.solution.averages {
      lead = plain.plus(fit.plain_merit(model, set), fit.plain_merit(model, other), -1.0)
      found = fit.set_difference(set, other)
      expect if set == other {
        found == exactly_zero
      } else {
        fit.agrees(found, model, lead, :sets([set, other]))
      }
    }
  }
}

test "percentages and their errors match the textbook equations" (seed: u32) {
  fit = fit_of(plain.sample_in_sets(seed))
  model = fit.plain_of(fit.observations)
  for set, _ in fit.model.solution.averages {
    average = plain.plus(fit.plain_baseline(), fit.plain_merit(model, set), 1.0)
    for variety, _ in fit.design.groups {
      // A set's only variety has no error, which the caller says without asking the model.
      if fit.pool(set).varieties == [variety] { continue }

      own = plain.plus(fit.plain_baseline(), model.merit(variety), 1.0)
      ratio = model.value(own) / model.value(average)
      contrast = Contrast { variety, weight: 1.0, set, set_weight: ratio }
      error =
        fit.standard_error(:contrast(contrast), model.variance(plain.plus(own, average, -ratio)))
      found = fit.percentage(variety, set)
      expect found.value.is_near(100.0 * ratio, 1e-6)
      expect found.standard_error.is_near(100.0 * error / model.value(average), 1e-6)
    }
  }
}

test "a contrast's error is widened just as a yield's, an average's or a difference's is" (
  seed: u32,
) {
  fit = fit_of(plain.sample_in_sets(seed))
  for set, pool in fit.covariance().pools {
    for variety, _ in fit.design.groups {
      both = Contrast { variety, weight: 1.0, set, set_weight: 1.0 }
      expect fit.standard_error(:contrast(Contrast { ..both, set_weight: 0.0 }), 4.0)
        .is_near(fit.standard_error(:varieties([variety]), 4.0), 1e-9)
      if pool.varieties.filter(other => other != variety) is [other] {
        count = F64(pool.varieties.size)
        expect (count * fit.standard_error(:contrast(both), 4.0 / count.powi(2))).is_near(
          fit.standard_error(:varieties([variety, other]), 4.0),
          1e-9,
        )
      }

      if not pool.varieties.has(variety) {
        expect fit.standard_error(:contrast(Contrast { ..both, weight: 0.0 }), 4.0)
          .is_near(fit.standard_error(:sets([set]), 4.0), 1e-9)
      }
    }
  }
}

test "a fit with another's ratios matches the textbook equations for those ratios" (seed: u32) {
  sample = plain.sample_in_sets(seed)
  other = fit_of(Sample { ..sample, yields: sample.yields.reversed() })
  fit = fit_of(sample).with_ratios_of(other) else panic("the design is the same")
  model = other.plain_of(fit.observations)
  for variety, _ in fit.design.groups {
    quantity = plain.plus(fit.plain_baseline(), model.merit(variety), 1.0)
    expect fit.agrees(fit.adjusted_yield(variety), model, quantity, :varieties([variety]))
  }
}

test "replication takes two plots of one variety" {
  observations = fit_of(plain.sample(1)).observations
  expect has_replication(observations[..2])
  expect not has_replication(observations[..1])
  expect not has_replication([])
}

test "fertility and its error match the textbook equations" (seed: u32) {
  fit = fit_of(plain.sample_in_sets(seed))
  model = fit.plain_of(fit.observations)
  baseline = fit.plain_baseline()
  for observation in fit.observations {
    position = observation.planting.position
    quantity = plain.plus(plain.height(model.surface, position), baseline, -1.0)
    found = fit.fertility(position) else panic("a plot is there")
    expect fit.agrees(found, model, quantity, :fertility)
  }
}

test "a row with no plots is uncertain by a whole stripe, in the map and in a prediction" (
  seed: u32,
) {
  var sample = plain.sample_in_sets(seed)
  for edit planting in sample.plantings { planting.position.row *= 2 }
  fit = fit_of(sample)
  position = Position { row: 1, column: 0 }
  if not fit.design.surface.lacks_stripe(position, :row) { return }

  model = fit.plain_of(fit.observations)
  stripe = 1.0 / fit.ratios().surface[3]
  soil = plain.plus(plain.height(model.surface, position), fit.plain_baseline(), -1.0)
  expected = fit.standard_error(:fertility, 1.0) * (model.variance(soil) + stripe).sqrt()
  expect fit.fertility(position) is some(found) and found.standard_error.is_near(expected, 1e-6)

  observation = Observation { planting: Planting { position, variety: 0 }, harvest: 90.0 }
  prediction = model.plot(observation.planting)
  surprise = (90.0 - model.value(prediction)).abs()
    / fit.deviation(1.0 + model.variance(prediction) + stripe)
  expect fit.predicts(observation, surprise * 1.00001)
  expect not fit.predicts(observation, surprise * 0.99999)
}

test "a plot's surprise is what solving again without it shows" (seed: u32, choice: u8) {
  fit = fit_of(plain.sample_in_sets(seed))
  index = Int(choice) % fit.observations.size
  var others = copy fit.observations
  left_out = others.remove(index)
  freedom = others.size - fit.model.solution.averages.size
  set = fit.sets.of(left_out.planting.variety)
  if freedom == 0 or not others.any(other => fit.sets.of(other.planting.variety) == set) {
    expect fit.surprises()[index] == 0.0
    return
  }

  model = fit.plain_of(others)
  prediction = model.plot(left_out.planting)
  squares = others.sum(other => {
    other.harvest * (other.harvest - model.value(model.plot(other.planting)))
  })

  variance = squares / F64(freedom) * (1.0 + model.variance(prediction))
  surprise = (left_out.harvest - model.value(prediction)).abs() / variance.sqrt()
  expect fit.surprises()[index].is_near(surprise, 1e-5 * (1.0 + surprise))
}

test "a plot that wasn't fitted is predicted as the textbook equations say" (
  seed: u32,
  choice: u8,
) {
  fit = fit_of(plain.sample_in_sets(seed))
  model = fit.plain_of(fit.observations)

  // The variety may be one that has no plots.
  position = fit.observations[Int(choice) % fit.observations.size].planting.position
  observation = Observation {
    planting: Planting { position, variety: Int(choice) % 6 },
    harvest: 90.0,
  }

  prediction = model.plot(observation.planting)
  var value = model.value(prediction), variance = model.variance(prediction)

  // So may its set, and it's then an average variety of the trial.
  if not fit.model.solution.averages.has(fit.sets.of(observation.planting.variety)) {
    soil = plain.plus(plain.height(model.surface, position), fit.plain_baseline(), -1.0)
    value = fit.average_yield() + model.value(soil)
    variance = model.variance(soil) + 1.0 / fit.ratios().variety
  }

  surprise = (90.0 - value).abs() / fit.deviation(1.0 + variance)
  expect fit.predicts(observation, surprise * 1.00001)
  expect not fit.predicts(observation, surprise * 0.99999)
}

// The squares of the residuals and the penalties, added up.
fn Fit.plain_squares(self, observations: [Observation], unpulled: Int?) -> F64 {
  model = @plain_of(observations, unpulled)
  observations.sum(each => each.harvest * (each.harvest - model.value(model.plot(each.planting))))
}

test "a variety is exceptional when its pull explains the misfit, and no one plot does" (
  seed: u32,
) {
  var sample = plain.sample_in_sets(seed)
  for plot, planting in sample.plantings {
    if planting.variety == 0 { sample.yields[plot] += 2.0 }
  }

  fit = fit_of(sample)
  freedom = fit.observations.size - fit.model.solution.averages.size - 1
  if fit.covariance().pool_of(0).varieties.size == 1 {
    expect not fit.is_exceptional(0, 0.0)
    return
  }

  pulled = fit.plain_squares(fit.observations, none)
  unpulled = fit.plain_squares(fit.observations, 0)
  worst_gain = fit.design.group(0).plots
      .map(index => {
        var others = copy fit.observations
        _ = others.remove(index)
        unpulled - fit.plain_squares(others, 0)
      })
      .max()
    else panic("variety 0 has two plots")

  [low, high] = [worst_gain, pulled - unpulled].map(gain => {
    (max(gain, 0.0) / (pulled - gain) * F64(freedom)).sqrt()
  }) else panic("there are two")

  for limit in [low - 1e-3, low + 1e-3, high - 1e-3, high + 1e-3] {
    expect fit.is_exceptional(0, limit) == (low <= limit < high)
  }
}

test "a reading is set beside a plot, and beside its set, as the textbook equations say" (
  seed: u32,
) {
  fit = fit_of(plain.sample_in_sets(seed))
  model = fit.plain_of(fit.observations)

  // The first two plots are variety 0's.
  reading = fit.reading_of(fit.observations[..2])
  [first, second] =
    fit.observations[..2].map(each => model.plot(each.planting)) else panic("there are two")
  both = plain.plus(first, second, 1.0).map(total => total / 2.0)
  harvest = (fit.observations[0].harvest + fit.observations[1].harvest) / 2.0
  for plot in fit.design.group(0).plots {
    observation = fit.observations[plot]
    soil = plain.plus(model.plot(observation.planting), both, -1.0)
    variance = model.variance(soil) + if plot < 2 { 0.5 } else { 1.5 }
    errors =
      (observation.harvest - harvest - model.value(soil)).abs() / (reading.noise * variance.sqrt())
    expect fit.agrees_with(reading, observation, errors + 1e-5)
    expect not fit.agrees_with(reading, observation, errors - 1e-5)
  }

  ground = plain.plus(both, plain.effect(model.surface, 0), -1.0)
  spread = model.variance(ground) + 0.5 + 1.0 / fit.ratios().variety
  lead = (harvest - model.value(ground)).abs() / (reading.noise * spread.sqrt())
  expect fit.is_ordinary(reading, lead + 1e-5) and not fit.is_ordinary(reading, lead - 1e-5)
}

test "a trial's only variety isn't exceptional" {
  var sample = plain.sample(1)
  for edit planting in sample.plantings { planting.variety = 0 }
  expect not fit_of(sample).is_exceptional(0, each(0.0, 3.5))
}

test "differences and their errors match the textbook equations" (seed: u32) {
  fit = fit_of(plain.sample_in_sets(seed))
  model = fit.plain_of(fit.observations)
  for a, _ in fit.design.groups {
    for b, _ in fit.design.groups {
      quantity = plain.plus(model.merit(a), model.merit(b), -1.0)
      found = fit.difference(a, b)
      expect if a == b {
        found == exactly_zero
      } else {
        fit.agrees(found, model, quantity, :varieties([a, b]))
      }
    }
  }
}

test "two standard errors reach as far as Student's t" {
  (noise_freedom, t) = each((5.0, 2.649), (10.0, 2.284), (100.0, 2.025))
  var fit = fit_of(plain.sample(1))
  fit.model.noise_freedom = noise_freedom
  expect (2.0 * fit.standard_error(:fertility, 1.0) / fit.noise_deviation()).is_near(t, 0.01)
}

test "beyond the doubt about its pull, an error is only wider for a variety that's crowded into lines" (
  seed: u32,
) {
  fit = fit_of(plain.sample(seed))
  for variety, group in fit.design.groups {
    variance = 4.0
    from_pull = fit.corrections.pull * group.own_variance(fit.ratios())
    plain_error = fit.standard_error(:fertility, variance + from_pull)
    error = fit.standard_error(:varieties([variety]), variance)
    positions = group.plots.map(plot => fit.observations[plot].planting.position)
    is_scattered = Direction.all.all(direction => {
      Set.of(positions.map(position => position.line(direction))).size == positions.size
    })

    expect if is_scattered { error.is_near(plain_error, 1e-9) } else { error > plain_error - 1e-9 }
  }
}

test "the error of a set with one variety is that variety's" (seed: u32) {
  named = Map.of_pairs(List.filled_by(6, variety => (variety, variety)))
  fit = fit_of(Sample { ..plain.sample(seed), sets: Sets { named } })
  for a, _ in fit.design.groups {
    expect fit.set_average(a).standard_error.is_near(fit.adjusted_yield(a).standard_error, 1e-6)
    for b, _ in fit.design.groups {
      expect fit.set_difference(a, b).standard_error
        .is_near(fit.difference(a, b).standard_error, 1e-6)
    }
  }
}

test "if each set has one variety, nothing is pulled, and the spread is given as the noise" (
  seed: u32,
) {
  named = Map.of_pairs(List.filled_by(6, variety => (variety, variety)))
  fit = fit_of(Sample { ..plain.sample(seed), sets: Sets { named } })
  expect fit.corrections.pull == 0.0 and fit.variety_deviation() == fit.noise_deviation()
}

test "two errors of a long strip reach as far as Student's t for the stripes' freedom" {
  // Six varieties are in two columns each, and there's hardly any noise.
  var rng = random.new(1)
  stripes = List.filled_by(12, _ => rng.normal())
  fit = Fit.new(List.filled_by(240, cell => Observation {
    planting: Planting {
      position: Position { row: i32(cell / 12), column: i32(cell % 12) },
      variety: cell % 6,
    },
    harvest: 100.0 + 10.0 * F64(cell % 6) + stripes[cell % 12] + 0.01 * rng.normal(),
  }))

  columns = fit.stripings[1]
  variance = columns.variance_in([0], [0])

  // Each variety's pair of columns gives one degree of freedom, and the prior gives one more. The
  // doubt about the noise brings that down to 6.8.
  expect columns.freedom is some(freedom) and freedom.is_near(7.0, 0.1)
  deviation = fit.noise_deviation() * variance.sqrt()
  expect (2.0 * fit.standard_error(:varieties([0]), variance) / deviation).is_near(2.444, 0.01)
}

test "errors go on widening down to one degree of freedom, and no further" {
  fit = fit_of(plain.sample(1))
  errors = [4.0, 3.0, 2.0, 1.0, 0.0].map(noise_freedom => {
    Fit { ..fit, model: Model { ..fit.model, noise_freedom } }.standard_error(:fertility, 1.0)
  })

  expect errors[0] < errors[1] < errors[2] < errors[3] and errors[3] == errors[4]
}
