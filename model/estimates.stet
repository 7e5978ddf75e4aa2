// The yields, differences, percentages and fertility that a fit estimates, and their variances.

part of fit

pub data Estimate { value: F64, standard_error: F64 }

// The mean of all the adjusted yields.
pub fn Fit.average_yield(self) -> F64 {
  shares = @covariance().pools.map((set, pool) => {
    F64(pool.varieties.size) / F64(@design.groups.size) * @mean_yield(set)
  })

  shares.sum()
}

pub fn Fit.noise_deviation(self) -> F64 { @deviation(@corrections.noise) }

pub fn Fit.variety_deviation(self) -> F64 {
  // Nothing measures it if each set has just one variety.
  if @design.groups.size == @model.solution.averages.size { return @noise_deviation() }

  @deviation(1.0 / @ratios().variety)
}

// Returns what a variety would yield on the trial's average soil.
pub fn Fit.adjusted_yield(self, variety: Int) -> Estimate {
  claim not result.value.is_nan()

  variance = @yield_variance(variety)
  value = @mean_yield(@sets.of(variety)) + @scale.span * @model.solution.effects[variety]

  // Nothing is higher than a NaN, so one would be ranked first.
  if value.is_nan() { panic("the model's equations have a finite solution") }
  Estimate { value, standard_error: @standard_error(:varieties([variety]), variance) }
}

fn Fit.yield_variance(self, variety: Int) -> F64 {
  group = @design.group(variety)
  trust = group.trust(@ratios())
  pool = @covariance().pool_of(variety)
  group.own_variance(@ratios())
    + pool.on_soils(@baseline.weights, @baseline.weights, @baseline.variance)
    - 2.0 * trust
      * pool.on_soils(@baseline.weights, group.weights, group.weights.dot(@baseline.covariances))
    + trust * trust * @covariance().ground_variance(variety, group)
}

// Returns how much more variety `a` yields than `b`.
pub fn Fit.difference(self, a: Int, b: Int) -> Estimate {
  if a == b { return Estimate { value: 0.0, standard_error: 0.0 } }

  variance = @design.group(a).own_variance(@ratios())
    + @design.group(b).own_variance(@ratios())
    + inherited_variance(@design.groups, a, b, @ratios(), @covariance())
  Estimate {
    value: @lead(@sets.of(a), @sets.of(b))
      + @scale.span * (@model.solution.effects[a] - @model.solution.effects[b]),
    standard_error: @standard_error(:varieties([a, b]), variance),
  }
}

// Returns the mean of a set's adjusted yields, as an estimate of the same varieties' true mean.
pub fn Fit.set_average(self, set: Int) -> Estimate {
  pool = @pool(set)
  variance = @variance_on_known_soil(pool) + @fertility_variance(pool.weights)
  Estimate { value: @mean_yield(set), standard_error: @standard_error(:sets([set]), variance) }
}

// Returns how much higher set `a`'s average is than `b`'s.
pub fn Fit.set_difference(self, a: Int, b: Int) -> Estimate {
  if a == b { return Estimate { value: 0.0, standard_error: 0.0 } }

  first = @pool(a)
  second = @pool(b)
  soil = first.soil_variance + second.soil_variance - 2.0 * first.weights.dot(second.covariances)
  variance = @variance_on_known_soil(first) + @variance_on_known_soil(second) + soil
  Estimate { value: @lead(a, b), standard_error: @standard_error(:sets([a, b]), variance) }
}

// Returns a variety's adjusted yield as a percentage of a set's average, which should be well above
// zero. The set has some other variety.
//
// To first order, a ratio's error is that of the yield less that ratio of the average, divided
// by the average (the delta method).
pub fn Fit.percentage(self, variety: Int, set: Int) -> Estimate {
  claim if @set_average(set) returns whole {
    identical(result.value, 100.0 * (@adjusted_yield(variety).value / whole.value))
  }

  average = @mean_yield(set)
  ratio = @adjusted_yield(variety).value / average

  // Neither weight is over 1, so their squares can't overflow.
  size = max(ratio.abs(), 1.0)
  contrast = Contrast { variety, weight: 1.0 / size, set, set_weight: ratio / size }
  error = @standard_error(:contrast(contrast), @contrast_variance(contrast))
  Estimate { value: 100.0 * ratio, standard_error: 100.0 * (error / average) * size }
}

// This takes no pass over the set's varieties or the whole matrix, since it's asked of each
// variety.
fn Fit.contrast_variance(self, contrast: Contrast) -> F64 {
  Contrast { variety, weight, set, set_weight } = contrast
  (group, pool) = (@design.group(variety), @pool(set))
  own_pool = @covariance().pool_of(variety)
  trust = group.trust(@ratios())

  // Any variety shares the errors in the soil with the set. One of its own is also part of its
  // mean, and is pulled toward the same average as the rest.
  var shared = trust * @soil_covariance(group.weights, pool)
    + (1.0 - trust) * @soil_covariance(own_pool.weights, pool)
  if own_pool.set == set {
    total_pull = @ratios().variety * pool.variety_variances
    shared += (group.own_variance(@ratios()) + (1.0 - trust) * total_pull * pool.own_variance)
      / F64(pool.varieties.size)
  }

  set_variance = @variance_on_known_soil(pool) + @soil_covariance(pool.weights, pool)
  weight.powi(2) * @yield_variance(variety)
    + set_weight.powi(2) * set_variance
    - 2.0 * weight * set_weight * shared
}

// The covariance of some soil with a set's mean soil, when both are measured from the baseline.
fn Fit.soil_covariance(self, weights: Sparse, pool: Pool) -> F64 {
  weights.dot(pool.covariances)
    - weights.dot(@baseline.covariances)
    - pool.weights.dot(@baseline.covariances)
    + @baseline.variance
}

// What the variance of a set's mean yield would be if the surface were known.
fn Fit.variance_on_known_soil(self, pool: Pool) -> F64 {
  count = F64(pool.varieties.size)
  own = pool.variety_variances / count
  pull = @ratios().variety * own
  own / count + pull * pull * pool.own_variance
}

// How much higher one set's average is than another's.
fn Fit.lead(self, a: Int, b: Int) -> F64 {
  @scale.lows[a]
    - @scale.lows[b]
    + @scale.span * (@model.solution.averages[a] - @model.solution.averages[b])
}

// Returns how much more the soil at a position yields than the trial's average soil. It's none
// beyond the outermost plots, where there's no evidence.
pub fn Fit.fertility(self, position: Position) -> Estimate? {
  if not @design.surface.covers(position) { return none }

  weights = @design.surface.weights_at(position)
  unfitted = Direction.all.map(each => @stripings[Int(each)].unfitted_stripe(position.line(each)))
  variance = @fertility_variance(weights)
    + @unseen_variance(position)
    + unfitted.sum(stripe => stripe.variance)
  height = weights.dot(@model.solution.coefficients) + unfitted.sum(stripe => stripe.value)
  Estimate {
    value: @scale.span * (height - @baseline.height),
    standard_error: @standard_error(:fertility, variance),
  }
}
