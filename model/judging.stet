// How far plots are from what a fit expects of them. The search for suspicious plots asks these
// questions, and decides what to flag.

part of fit

// The standard deviation of the plots about the soil.
pub fn Fit.scatter(self) -> F64 { @deviation(1.0 + 1.0 / @ratios().variety) }

// Returns, for each observation, how many standard errors it lies from what the others predict for
// it (the size of its externally studentized residual).
pub fn Fit.surprises(self) -> List<F64> {
  var surprises = List.filled(@observations.size, 0.0)
  for variety, group in @design.groups {
    // Nothing predicts a set's only plot.
    pool = @covariance().pool_of(variety)
    if pool.varieties.size == 1 and group.plots.size == 1 { continue }

    ground_variance = @covariance().ground_variance(variety, group)
    for plot in group.plots {
      surprises[plot] = @studentize(
        @model.solution.residuals[plot],
        @leverage(pool, group, ground_variance, @design.weights[plot]),
      )
    }
  }

  surprises
}

// Returns whether a replicated variety, and not any one of its plots, is what's surprising. Its
// plots together lie over `limit` standard errors from what the other varieties predict, and yet
// each is within that of its prediction if the variety isn't pulled toward its set's average.
pub fn Fit.is_exceptional(self, variety: Int, limit: F64) -> Bool {
  group = @design.group(variety)
  pool = @covariance().pool_of(variety)
  if group.plots.size == 1 or pool.varieties.size == 1 { return false }

  ground_variance = @covariance().ground_variance(variety, group)
  trust = group.trust(@ratios())
  pull = 1.0 - trust

  // If all of the variety's yields rose by 1, the total of its residuals would rise by this much.
  total_rise = group.count() * pull * (1.0 - group.count() * pull * ground_variance)
  total = math.sum_of(group.plots, plot => @model.solution.residuals[plot])

  // With no pull that total would be zero, so each residual gives up its share of it.
  @studentize(total, 1.0 - total_rise) > limit and group.plots.all(plot => {
    ground = @on_soils(pool, @design.weights[plot], group.weights) - trust * ground_variance
    rise = pull * (1.0 - group.count() * ground)
    share = rise / total_rise
    leverage = @leverage(pool, group, ground_variance, @design.weights[plot]) + share * rise
    @studentize(@model.solution.residuals[plot] - share * total, leverage) <= limit
  })
}

// Returns whether a plot that wasn't fitted lies within `limit` standard errors of its prediction.
pub fn Fit.predicts(self, observation: Observation, limit: F64) -> Bool {
  Planting { position, variety } = observation.planting
  (prediction, variance) = @prediction(variety, @design.surface.weights_at(position))
  error = observation.harvest - prediction
  error.abs() <= limit * @deviation(1.0 + variance + @unseen_variance(position))
}

// Returns what a plot would have yielded on the trial's average soil. It needn't have been fitted.
pub fn Fit.leveled_harvest(self, observation: Observation) -> F64 {
  weights = @design.surface.weights_at(observation.planting.position)
  observation.harvest - @scale.span * (weights.dot(@model.solution.coefficients) - @baseline.height)
}

// What some plots of one variety say that it yields, with no pull toward its set's average.
pub type Reading {
  set: Int,
  positions: Set<Position>,
  // These are the means of the plots' leveled harvests, and of the surface's weights under them.
  value: F64,
  weights: Sparse,
  soil_variance: F64,
  // What the value's variance would be if the surface were known.
  own_variance: F64,
  // The noise's deviation, as the other varieties show it.
  noise: F64,
}

// There's at least one plot, and they needn't have been fitted.
pub fn Fit.reading_of(self, plots: [Observation]) -> Reading {
  (positions, count) = (plots.map(each => each.planting.position), F64(plots.size))
  weights = matrix.mean_of(positions.map(position => @design.surface.weights_at(position)))
  Reading {
    set: @sets.of(plots[0].planting.variety),
    positions: Set.of(positions),
    value: plots.sum(each => @leveled_harvest(each) / count),
    soil_variance: @covariance().matrix.square(weights),
    weights,
    own_variance: positions.sum(position => 1.0 + @unseen_variance(position)) / count.powi(2),
    noise: @noise_without(plots[0].planting.variety),
  }
}

// A variety whose plots disagree inflates the noise, and in a small trial that would excuse them.
fn Fit.noise_without(self, variety: Int) -> F64 {
  group = @design.groups.get(variety) else return @deviation(1.0)
  freedom = @observations.size - @model.solution.averages.size
  if freedom <= 2 * group.plots.size { return @deviation(1.0) }

  own_squares = math.sum_of(group.plots, plot => @model.solution.residuals[plot].powi(2))
    + @ratios().variety * @model.solution.effects[variety].powi(2)
  @deviation((F64(freedom) - own_squares / @model.noise_variance) / F64(freedom - group.plots.size))
}

// Returns whether a reading is within `limit` standard errors of an average variety of its set.
pub fn Fit.is_ordinary(self, reading: Reading, limit: F64) -> Bool {
  pool = @covariance().pools.get(reading.set) else return false
  variance = 1.0 / @ratios().variety
    + reading.own_variance
    + pool.on_soils(reading.weights, reading.weights, reading.soil_variance)
  (reading.value - @mean_yield(reading.set)).abs() <= limit * reading.noise * variance.sqrt()
}

// Returns whether a plot is within `limit` standard errors of a reading, which it may be part of.
pub fn Fit.agrees_with(self, reading: Reading, observation: Observation, limit: F64) -> Bool {
  position = observation.planting.position
  weights = @design.surface.weights_at(position)
  soil = @covariance().matrix.square(weights)
    + reading.soil_variance
    - 2.0 * @covariance().matrix.form(weights, reading.weights)

  share = if reading.positions.has(position) { 1.0 / F64(reading.positions.size) } else { 0.0 }
  variance = (1.0 - 2.0 * share) * (1.0 + @unseen_variance(position)) + reading.own_variance + soil
  (@leveled_harvest(observation) - reading.value).abs() <= limit * reading.noise * variance.sqrt()
}

// Returns what a variety would yield on some soil, and that prediction's variance.
fn Fit.prediction(self, variety: Int, weights: Sparse) -> (F64, F64) {
  soil = weights.dot(@model.solution.coefficients) - @baseline.height

  // A variety with no plots is predicted to be average for its set. If its set has none either,
  // the trial's average stands in, as if that were known.
  group = @design.groups.get(variety) else Group { plots: [], weights: Sparse { terms: [] } }
  pool = @covariance().pools.get(@sets.of(variety)) else {
    variance = group.own_variance(@ratios()) + @fertility_variance(weights)
    return (@average_yield() + @scale.span * soil, variance)
  }

  effect = @model.solution.effects.get(variety) else 0.0
  soil_variance = @covariance().soil_variances.get(variety) else 0.0
  ground_variance = pool.on_soils(group.weights, group.weights, soil_variance)
  (
    @mean_yield(pool.set) + @scale.span * (soil + effect),
    @leverage(pool, group, ground_variance, weights),
  )
}

// The variance of the prediction for a variety at a position, in units of the noise's. For a fitted
// plot, it's also how much of a change in its yield the prediction would follow.
fn Fit.leverage(self, pool: Pool, group: Group, ground_variance: F64, weights: Sparse) -> F64 {
  trust = group.trust(@ratios())
  group.own_variance(@ratios())
    + trust * trust * ground_variance
    + @on_soils(pool, weights, weights)
    - 2.0 * trust * @on_soils(pool, weights, group.weights)
}

fn Fit.on_soils(self, pool: Pool, a: Sparse, b: Sparse) -> F64 {
  pool.on_soils(a, b, @covariance().matrix.form(a, b))
}

// A bad plot inflates the noise variance, so it's judged by the variance that the others give.
fn Fit.studentize(self, residual: F64, leverage: F64) -> F64 {
  freedom = F64(@observations.size - @model.solution.averages.size)

  // In these cases the other plots can't predict this one, or can't measure the noise.
  if leverage >= 1.0 or freedom <= 1.0 { return 0.0 }

  own_squares = residual * residual / (1.0 - leverage)
  other_squares = freedom * @model.noise_variance - own_squares
  if other_squares <= 0.0 { return F64.infinity() }
  (own_squares / (other_squares / (freedom - 1.0))).sqrt()
}
