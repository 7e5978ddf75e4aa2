import ./plain { Plain }

test "eliminating the varieties changes no answer" (seed: u32) {
  sample = plain.sample(seed)
  design = Design.new(sample.plantings)
  solution = design.solve(sample.yields, sample.ratios) else panic("the ratios are moderate")
  model = Plain.new(design.surface, sample.plantings, sample.yields, sample.ratios)

  for plot, planting in sample.plantings {
    height = plain.height(model.surface, planting.position)
    effect = model.value(plain.effect(model.surface, planting.variety))
    expect solution.effects[planting.variety].is_near(effect, 1e-9)
    expect solution.residuals[plot].is_near(
      sample.yields[plot] - model.value(height) - effect,
      1e-9,
    )

    weights = design.weights[plot]
    expect solution.covariance.matrix.form(weights, weights).is_near(model.variance(height), 1e-9)
  }
}

test "the varieties' effects add up to zero" (seed: u32) {
  sample = plain.sample(seed)
  solution = Design.new(sample.plantings).solve(sample.yields, sample.ratios)
    else panic("the ratios are moderate")
  expect solution.effects.values().sum().is_near(0.0, 1e-9)
}
