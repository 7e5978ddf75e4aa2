import ./plain

test "a plot's surprise is what solving again without it shows" (seed: u32, choice: u8) {
  fit = fit_of(plain.sample_in_sets(seed))
  index = Int(choice) % fit.observations.size
  var others = copy fit.observations
  left_out = others.remove(index)
  freedom = others.size - fit.model.solution.averages.size
  set = fit.sets.of(left_out.planting.variety)
  if freedom == 0 or not others.any(other => fit.sets.of(other.planting.variety) == set) {
    expect fit.surprises()[index] == 0.0
    return
  }

  model = fit.plain_of(others)
  prediction = model.plot(left_out.planting)
  squares = others.sum(other => {
    other.harvest * (other.harvest - model.value(model.plot(other.planting)))
  })

  variance = squares / F64(freedom) * (1.0 + model.variance(prediction))
  surprise = (left_out.harvest - model.value(prediction)).abs() / variance.sqrt()
  expect fit.surprises()[index].is_near(surprise, 1e-5 * (1.0 + surprise))
}

test "a plot that wasn't fitted is predicted as the textbook equations say" (
  seed: u32,
  choice: u8,
) {
  fit = fit_of(plain.sample_in_sets(seed))
  model = fit.plain_of(fit.observations)

  // The variety may be one that has no plots.
  position = fit.observations[Int(choice) % fit.observations.size].planting.position
  observation = Observation {
    planting: Planting { position, variety: Int(choice) % 6 },
    harvest: 90.0,
  }

  prediction = model.plot(observation.planting)
  var value = model.value(prediction), variance = model.variance(prediction)

  // So may its set, and it's then an average variety of the trial.
  if not fit.model.solution.averages.has(fit.sets.of(observation.planting.variety)) {
    soil = plain.plus(plain.height(model.surface, position), fit.plain_baseline(), -1.0)
    value = fit.average_yield() + model.value(soil)
    variance = model.variance(soil) + 1.0 / fit.ratios().variety
  }

  surprise = (90.0 - value).abs() / fit.deviation(1.0 + variance)
  expect fit.predicts(observation, surprise * 1.00001)
  expect not fit.predicts(observation, surprise * 0.99999)
}

// The squares of the residuals and the penalties, added up.
fn Fit.plain_squares(self, observations: [Observation], unpulled: Int?) -> F64 {
  model = @plain_of(observations, unpulled)
  observations.sum(each => each.harvest * (each.harvest - model.value(model.plot(each.planting))))
}

test "a variety is exceptional when its pull explains the misfit, and no one plot does" (
  seed: u32,
) {
  var sample = plain.sample_in_sets(seed)
  for plot, planting in sample.plantings {
    if planting.variety == 0 { sample.yields[plot] += 2.0 }
  }

  fit = fit_of(sample)
  freedom = fit.observations.size - fit.model.solution.averages.size - 1
  if fit.covariance().pool_of(0).varieties.size == 1 {
    expect not fit.is_exceptional(0, 0.0)
    return
  }

  pulled = fit.plain_squares(fit.observations, none)
  unpulled = fit.plain_squares(fit.observations, 0)
  worst_gain = fit.design.group(0).plots
      .map(index => {
        var others = copy fit.observations
        _ = others.remove(index)
        unpulled - fit.plain_squares(others, 0)
      })
      .max()
    else panic("variety 0 has two plots")

  [low, high] = [worst_gain, pulled - unpulled].map(gain => {
    (max(gain, 0.0) / (pulled - gain) * F64(freedom)).sqrt()
  }) else panic("there are two")

  for limit in [low - 1e-3, low + 1e-3, high - 1e-3, high + 1e-3] {
    expect fit.is_exceptional(0, limit) == (low <= limit < high)
  }
}

test "a trial's only variety isn't exceptional" {
  var sample = plain.sample(1)
  for edit planting in sample.plantings { planting.variety = 0 }
  expect not fit_of(sample).is_exceptional(0, each(0.0, 3.5))
}

test "a reading is set beside a plot, and beside its set, as the textbook equations say" (
  seed: u32,
) {
  fit = fit_of(plain.sample_in_sets(seed))
  model = fit.plain_of(fit.observations)

  // The first two plots are variety 0's.
  reading = fit.reading_of(fit.observations[..2])
  [first, second] =
    fit.observations[..2].map(each => model.plot(each.planting)) else panic("there are two")
  both = plain.plus(first, second, 1.0).map(total => total / 2.0)
  harvest = (fit.observations[0].harvest + fit.observations[1].harvest) / 2.0
  for plot in fit.design.group(0).plots {
    observation = fit.observations[plot]
    soil = plain.plus(model.plot(observation.planting), both, -1.0)
    variance = model.variance(soil) + if plot < 2 { 0.5 } else { 1.5 }
    errors =
      (observation.harvest - harvest - model.value(soil)).abs() / (reading.noise * variance.sqrt())
    expect fit.agrees_with(reading, observation, errors + 1e-5)
    expect not fit.agrees_with(reading, observation, errors - 1e-5)
  }

  ground = plain.plus(both, plain.effect(model.surface, 0), -1.0)
  spread = model.variance(ground) + 0.5 + 1.0 / fit.ratios().variety
  lead = (harvest - model.value(ground)).abs() / (reading.noise * spread.sqrt())
  expect fit.is_ordinary(reading, lead + 1e-5) and not fit.is_ordinary(reading, lead - 1e-5)
}
