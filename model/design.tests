import ./plain { Plain, Sample }

test "eliminating the varieties and the sets changes no answer" (seed: u32) {
  Sample { plantings, yields, ratios, sets } = plain.sample_in_sets(seed)
  design = Design.new(plantings)
  solution = design.solve(sets, yields, ratios) else panic("the ratios are moderate")
  model = Plain.new(design.surface, sets, plantings, yields, ratios)

  for plot, planting in plantings {
    effect = plain.effect(model.surface, planting.variety)
    expect solution.effects[planting.variety].is_near(model.value(effect), 1e-9)
    expect solution.residuals[plot].is_near(yields[plot] - model.value(model.plot(planting)), 1e-9)

    // This is what the set's average variety would yield there.
    ground = plain.plus(model.plot(planting), effect, -1.0)
    weights = design.weights[plot]
    soil_variance = solution.covariance.matrix.form(weights, weights)
    found = solution.covariance.pool_of(planting.variety).on_soils(weights, weights, soil_variance)
    expect found.is_near(model.variance(ground), 1e-9)
  }
}

test "the effects of each set's varieties add up to zero" (seed: u32) {
  sample = plain.sample_in_sets(seed)
  solution = Design.new(sample.plantings).solve(sample.sets, sample.yields, sample.ratios)
    else panic("the ratios are moderate")
  for _, pool in solution.covariance.pools {
    expect pool.varieties.sum(variety => solution.effects[variety]).is_near(0.0, 1e-9)
  }
}
