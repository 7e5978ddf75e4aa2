import ./plain { Plain, Sample }

fn fit_of(sample: Sample) -> Fit {
  Fit.new(List.filled_by(sample.yields.size, plot => {
    Observation { planting: sample.plantings[plot], harvest: 40.0 + 25.0 * sample.yields[plot] }
  }))
}

// Solves the textbook equations on the unscaled harvests, with the ratios that the fit chose.
fn Fit.plain(self) -> Plain {
  plantings = @observations.map(observation => observation.planting)
  Plain.new(plantings, @observations.map(observation => observation.harvest), @solution.ratios)
}

fn Fit.plain_baseline(self) -> List<F64> {
  heights =
    @observations.map(observation => plain.height(@design.surface, observation.planting.position))
  List.filled_by(heights[0].size, i => heights.sum(height => height[i]) / F64(heights.size))
}

fn Fit.agrees(self, found: Estimate, model: Plain, quantity: [F64]) -> Bool {
  found.value.is_near(model.value(quantity), 1e-6)
    and found.standard_error.is_near(@noise_deviation() * model.variance(quantity).sqrt(), 1e-6)
}

test "adjusted yields and their errors match the textbook equations" (seed: u32) {
  fit = fit_of(plain.sample(seed))
  model = fit.plain()
  baseline = fit.plain_baseline()
  expect fit.average_yield().is_near(model.value(baseline), 1e-6)
  for variety, _ in fit.design.groups {
    quantity = plain.plus(baseline, plain.effect(model.surface, variety), 1.0)
    expect fit.agrees(fit.adjusted_yield(variety), model, quantity)
  }
}

test "replication takes two plots of one variety" {
  observations = fit_of(plain.sample(1)).observations
  expect has_replication(observations[..2])
  expect not has_replication(observations[..1])
  expect not has_replication([])
}

test "fertility and its error match the textbook equations" (seed: u32) {
  fit = fit_of(plain.sample(seed))
  model = fit.plain()
  baseline = fit.plain_baseline()
  for observation in fit.observations {
    position = observation.planting.position
    quantity = plain.plus(plain.height(model.surface, position), baseline, -1.0)
    expect fit.agrees(fit.fertility(position) else panic("a plot is there"), model, quantity)
  }
}
