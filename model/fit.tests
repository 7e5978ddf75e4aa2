// The tests of this module's parts use these helpers too.

import ./plain { Plain, Sample }

fn fit_of(sample: Sample) -> Fit {
  Fit.new(
    List.filled_by(sample.yields.size, plot => {
      Observation { planting: sample.plantings[plot], harvest: 40.0 + 25.0 * sample.yields[plot] }
    }),
    sample.sets,
  )
}

// Solves the textbook equations on the unscaled harvests, with the fit's surface and ratios.
fn Fit.plain_of(self, observations: [Observation], unpulled: Int? = none) -> Plain {
  plantings = observations.map(observation => observation.planting)
  harvests = observations.map(observation => observation.harvest)
  Plain.new(@design.surface, @sets, plantings, harvests, @ratios(), unpulled)
}

fn Fit.plain_baseline(self) -> List<F64> {
  heights =
    @observations.map(observation => plain.height(@design.surface, observation.planting.position))
  List.filled_by(heights[0].size, i => heights.sum(height => height[i]) / F64(heights.size))
}

fn Fit.agrees(self, found: Estimate, model: Plain, quantity: [F64], subject: Subject) -> Bool {
  error = @standard_error(subject, model.variance(quantity))
  found.value.is_near(model.value(quantity), 1e-6) and found.standard_error.is_near(error, 1e-6)
}

test "a fit with another's ratios matches the textbook equations for those ratios" (seed: u32) {
  sample = plain.sample_in_sets(seed)
  other = fit_of(Sample { ..sample, yields: sample.yields.reversed() })
  fit = fit_of(sample).with_ratios_of(other) else panic("the design is the same")
  model = other.plain_of(fit.observations)
  for variety, _ in fit.design.groups {
    quantity = plain.plus(fit.plain_baseline(), model.merit(variety), 1.0)
    expect fit.agrees(fit.adjusted_yield(variety), model, quantity, :varieties([variety]))
  }
}

test "replication takes two plots of one variety" {
  observations = fit_of(plain.sample(1)).observations
  expect has_replication(observations[..2])
  expect not has_replication(observations[..1])
  expect not has_replication([])
}
