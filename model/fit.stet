// A fitted model, which answers questions in the units of the caller's yields.

part errors

import math
import ./design { Covariance, Design, Group, Planting, Pool, Ratios, Solution, difference_variance }
import ./matrix { Sparse }
import ./reml { Model, Precision }
import ./sets { Contrast, Sets }
import ./striping { Striping }
import ./surface { Direction, Position }

pub data Observation { planting: Planting, harvest: F64 }

pub data Estimate { value: F64, standard_error: F64 }

// Plots of one variety are the only evidence that tells plot noise from variety differences.
pub fn has_replication(observations: [Observation]) -> Bool {
  claim result == is_replicated(observations)

  Set.of(observations.map(observation => observation.planting.variety)).size < observations.size
}

// Some variety has two plots.
pub spec fn is_replicated(observations: [Observation]) -> Bool {
  not observations.all_distinct(observation => observation.planting.variety)
}

// The model sees `(harvest - low) / span`, so its answers don't depend on the unit, and its squares
// can't overflow. Each set has its own low, so however far apart they are, none loses precision.
data Scale { lows: Map<Int, F64>, span: F64 }

fn Scale.new(observations: [Observation], sets: Sets) -> Scale {
  var lows = Map<Int, F64>(), span = 0.0
  for set, members in observations.group_by(each => sets.of(each.planting.variety)) {
    harvests = members.map(each => each.harvest)
    lows[set] = harvests.min() else panic("a group has members")
    span = max(span, (harvests.max() else panic("a group has members")) - lows[set])
  }

  Scale { lows, span }
}

fn Scale.apply(self, harvest: F64, set: Int) -> F64 {
  if @span == 0.0 { 0.0 } else { (harvest - @lows[set]) / @span }
}

// The surface's mean height over the plots, which is the trial's average soil. Everything is
// measured from here.
data Baseline {
  height: F64,
  variance: F64,
  weights: Sparse,
  // Its covariance with each of the surface's coefficients.
  covariances: List<F64>,
}

fn Baseline.new(design: Design, solution: Solution) -> Baseline {
  var weights = List.filled(design.surface.coefficient_count(), 0.0)
  for plot in design.weights { plot.add_to(edit weights, 1.0 / F64(design.weights.size)) }
  covariances = solution.covariance.matrix.times(weights)
  Baseline {
    height: math.dot(weights, solution.coefficients),
    variance: math.dot(weights, covariances),
    weights: Sparse.of(weights),
    covariances,
  }
}

pub type Fit {
  pub readonly observations: List<Observation>,
  pub readonly sets: Sets,
  pub readonly design: Design,
  scale: Scale,
  model: Model,
  corrections: Corrections,
  baseline: Baseline,
  // There's one for each direction.
  stripings: List<Striping>,
}
  // The design is made from the observations, and from no other plots.
  claim identical(@design.plantings, @observations.map(observation => observation.planting))

pub fn Fit.new(
  take observations: List<Observation>,
  sets: Sets = Sets {},
  precision: Precision = :fine,
) -> Fit {
  require observations.size >= 2
  claim identical(result.observations, observations) and identical(result.sets, sets)

  // The design sees no yields and no sets, so nor does the layout check.
  claim identical(result.design, Design.new(observations.map(each => each.planting)))

  // The yields that the model is solved for are these harvests and no others, in the same order.
  claim identical(result.scale, Scale.new(observations, sets))
  claim identical(
    result.model,
    reml.estimate(
      result.design,
      sets,
      observations.map(each => result.scale.apply(each.harvest, sets.of(each.planting.variety))),
      precision,
    ),
  )

  design = Design.new(observations.map(observation => observation.planting))
  scale = Scale.new(observations, sets)
  yields = observations.map(each => scale.apply(each.harvest, sets.of(each.planting.variety)))
  model = reml.estimate(design, sets, yields, precision)
  Fit.of_model(observations, sets, design, scale, model)
}

// Fits the same plots again, with the variance ratios that another fit found. Returns none if
// they're too extreme for these plots.
pub fn Fit.with_ratios_of(self, other: Fit) -> Fit? {
  yields = @observations.map(each => @scale.apply(each.harvest, @sets.of(each.planting.variety)))
  model = try reml.estimate_at(@design, @sets, yields, other.ratios())
  Fit.of_model(@observations, @sets, @design, @scale, model)
}

fn Fit.of_model(
  take observations: List<Observation>,
  sets: Sets,
  take design: Design,
  take scale: Scale,
  take model: Model,
) -> Fit {
  proved require identical(design.plantings, observations.map(each => each.planting))

  stripings = Direction.all.map(direction => Striping(design, sets, model, direction))
  corrections = Corrections.new(design, model)
  baseline = Baseline.new(design, model.solution)
  Fit { observations, sets: copy sets, design, scale, model, corrections, baseline, stripings }
}

fn Fit.ratios(self) -> read Ratios { @model.solution.ratios }

fn Fit.covariance(self) -> read Covariance { @model.solution.covariance }

// The model's variances are multiples of the noise's. This turns one into a standard deviation.
fn Fit.deviation(self, variance: F64) -> F64 {
  // Rounding can take a variance of zero just below it.
  @scale.span * (@model.noise_variance * max(variance, 0.0)).sqrt()
}

// The mean of all the adjusted yields.
pub fn Fit.average_yield(self) -> F64 {
  shares = @covariance().pools.map((set, pool) => {
    F64(pool.varieties.size) / F64(@design.groups.size) * @mean_yield(set)
  })

  shares.sum()
}

// The mean of a set's adjusted yields, since its varieties' effects add up to zero.
fn Fit.mean_yield(self, set: Int) -> F64 {
  @scale.lows[set] + @scale.span * (@baseline.height + @model.solution.averages[set])
}

pub fn Fit.noise_deviation(self) -> F64 { @deviation(@corrections.noise) }

pub fn Fit.variety_deviation(self) -> F64 {
  // Nothing measures it if each set has just one variety.
  if @design.groups.size == @model.solution.averages.size { return @noise_deviation() }

  @deviation(1.0 / @ratios().variety)
}

// The standard deviation of the plots about the soil.
pub fn Fit.scatter(self) -> F64 { @deviation(1.0 + 1.0 / @ratios().variety) }

// Returns what a variety would yield on the trial's average soil.
pub fn Fit.adjusted_yield(self, variety: Int) -> Estimate {
  claim not result.value.is_nan()

  variance = @yield_variance(variety)
  value = @mean_yield(@sets.of(variety)) + @scale.span * @model.solution.effects[variety]

  // Nothing is higher than a NaN, so one would be ranked first.
  if value.is_nan() { panic("the model's equations have a finite solution") }
  Estimate { value, standard_error: @standard_error(:varieties([variety]), variance) }
}

fn Fit.yield_variance(self, variety: Int) -> F64 {
  group = @design.group(variety)
  trust = group.trust(@ratios())
  pool = @covariance().pool_of(variety)
  group.own_variance(@ratios())
    + pool.on_soils(@baseline.weights, @baseline.weights, @baseline.variance)
    - 2.0 * trust
      * pool.on_soils(@baseline.weights, group.weights, group.weights.dot(@baseline.covariances))
    + trust * trust * @covariance().ground_variance(variety, group)
}

// Returns how much more variety `a` yields than `b`.
pub fn Fit.difference(self, a: Int, b: Int) -> Estimate {
  if a == b { return Estimate { value: 0.0, standard_error: 0.0 } }

  variance = difference_variance(@design.groups, a, b, @ratios(), @covariance())
  Estimate {
    value: @lead(@sets.of(a), @sets.of(b))
      + @scale.span * (@model.solution.effects[a] - @model.solution.effects[b]),
    standard_error: @standard_error(:varieties([a, b]), variance),
  }
}

// Returns the mean of a set's adjusted yields, as an estimate of the same varieties' true mean.
pub fn Fit.set_average(self, set: Int) -> Estimate {
  pool = @pool(set)
  variance = @variance_on_known_soil(pool) + @fertility_variance(pool.weights)
  Estimate { value: @mean_yield(set), standard_error: @standard_error(:sets([set]), variance) }
}

// Returns how much higher set `a`'s average is than `b`'s.
pub fn Fit.set_difference(self, a: Int, b: Int) -> Estimate {
  if a == b { return Estimate { value: 0.0, standard_error: 0.0 } }

  first = @pool(a)
  second = @pool(b)
  soil = first.soil_variance + second.soil_variance - 2.0 * first.weights.dot(second.covariances)
  variance = @variance_on_known_soil(first) + @variance_on_known_soil(second) + soil
  Estimate { value: @lead(a, b), standard_error: @standard_error(:sets([a, b]), variance) }
}

// Returns a variety's adjusted yield as a percentage of a set's average, which should be well above
// zero. The set has some other variety.
//
// To first order, a ratio's error is that of the yield less that ratio of the average, divided
// by the average (the delta method).
pub fn Fit.percentage(self, variety: Int, set: Int) -> Estimate {
  claim if @set_average(set) returns whole {
    identical(result.value, 100.0 * (@adjusted_yield(variety).value / whole.value))
  }

  average = @mean_yield(set)
  ratio = @adjusted_yield(variety).value / average

  // Neither weight is over 1, so their squares can't overflow.
  size = max(ratio.abs(), 1.0)
  contrast = Contrast { variety, weight: 1.0 / size, set, set_weight: ratio / size }
  error = @standard_error(:contrast(contrast), @contrast_variance(contrast))
  Estimate { value: 100.0 * ratio, standard_error: 100.0 * (error / average) * size }
}

// This takes no pass over the set's varieties or the whole matrix, since it's asked of each
// variety.
fn Fit.contrast_variance(self, contrast: Contrast) -> F64 {
  Contrast { variety, weight, set, set_weight } = contrast
  (group, pool) = (@design.group(variety), @pool(set))
  own_pool = @covariance().pool_of(variety)
  trust = group.trust(@ratios())

  // Any variety shares the errors in the soil with the set. One of its own is also part of its
  // mean, and is pulled toward the same average as the rest.
  var shared = trust * @soil_covariance(group.weights, pool)
    + (1.0 - trust) * @soil_covariance(own_pool.weights, pool)
  if own_pool.set == set {
    total_pull = @ratios().variety * pool.variety_variances
    shared += (group.own_variance(@ratios()) + (1.0 - trust) * total_pull * pool.own_variance)
      / F64(pool.varieties.size)
  }

  set_variance = @variance_on_known_soil(pool) + @soil_covariance(pool.weights, pool)
  weight.powi(2) * @yield_variance(variety)
    + set_weight.powi(2) * set_variance
    - 2.0 * weight * set_weight * shared
}

// The covariance of some soil with a set's mean soil, when both are measured from the baseline.
fn Fit.soil_covariance(self, weights: Sparse, pool: Pool) -> F64 {
  weights.dot(pool.covariances)
    - weights.dot(@baseline.covariances)
    - pool.weights.dot(@baseline.covariances)
    + @baseline.variance
}

fn Fit.pool(self, set: Int) -> read Pool {
  @covariance().pools.get(set) else panic("only a set with used plots is asked about")
}

// What the variance of a set's mean yield would be if the surface were known.
fn Fit.variance_on_known_soil(self, pool: Pool) -> F64 {
  count = F64(pool.varieties.size)
  own = pool.variety_variances / count
  pull = @ratios().variety * own
  own / count + pull * pull * pool.own_variance
}

// How much higher one set's average is than another's.
fn Fit.lead(self, a: Int, b: Int) -> F64 {
  @scale.lows[a]
    - @scale.lows[b]
    + @scale.span * (@model.solution.averages[a] - @model.solution.averages[b])
}

// Returns how much more the soil at a position yields than the trial's average soil. It's none
// beyond the outermost plots, where there's no evidence.
pub fn Fit.fertility(self, position: Position) -> Estimate? {
  if not @design.surface.covers(position) { return none }

  weights = @design.surface.weights_at(position)
  unfitted = Direction.all.map(each => @stripings[Int(each)].unfitted_stripe(position.line(each)))
  variance = @fertility_variance(weights)
    + @unseen_variance(position)
    + unfitted.sum(stripe => stripe.variance)
  height = weights.dot(@model.solution.coefficients) + unfitted.sum(stripe => stripe.value)
  Estimate {
    value: @scale.span * (height - @baseline.height),
    standard_error: @standard_error(:fertility, variance),
  }
}

// The variance of the surface's height above the baseline.
fn Fit.fertility_variance(self, weights: Sparse) -> F64 {
  @covariance().matrix.form(weights, weights)
    - 2.0 * weights.dot(@baseline.covariances)
    + @baseline.variance
}

// A row or column with no used plots still has a stripe, of which only the variance is known.
fn Fit.unseen_variance(self, position: Position) -> F64 {
  unseen = Direction.all.filter(direction => @design.surface.lacks_stripe(position, direction))
  unseen.sum(direction => 1.0 / @ratios().surface[direction.penalty()])
}

// Returns, for each observation, how many standard errors it lies from what the others predict for
// it (the size of its externally studentized residual).
pub fn Fit.surprises(self) -> List<F64> {
  var surprises = List.filled(@observations.size, 0.0)
  for variety, group in @design.groups {
    // Nothing predicts a set's only plot.
    pool = @covariance().pool_of(variety)
    if pool.varieties.size == 1 and group.plots.size == 1 { continue }

    ground_variance = @covariance().ground_variance(variety, group)
    for plot in group.plots {
      surprises[plot] = @studentize(
        @model.solution.residuals[plot],
        @leverage(pool, group, ground_variance, @design.weights[plot]),
      )
    }
  }

  surprises
}

// Returns whether a replicated variety, and not any one of its plots, is what's surprising. Its
// plots together lie over `limit` standard errors from what the other varieties predict, and yet
// each is within that of its prediction if the variety isn't pulled toward its set's average.
pub fn Fit.is_exceptional(self, variety: Int, limit: F64) -> Bool {
  group = @design.group(variety)
  pool = @covariance().pool_of(variety)
  if group.plots.size == 1 or pool.varieties.size == 1 { return false }

  ground_variance = @covariance().ground_variance(variety, group)
  trust = group.trust(@ratios())
  pull = 1.0 - trust

  // If all of the variety's yields rose by 1, the total of its residuals would rise by this much.
  total_rise = group.count() * pull * (1.0 - group.count() * pull * ground_variance)
  total = math.sum_of(group.plots, plot => @model.solution.residuals[plot])

  // With no pull that total would be zero, so each residual gives up its share of it.
  @studentize(total, 1.0 - total_rise) > limit and group.plots.all(plot => {
    ground = @on_soils(pool, @design.weights[plot], group.weights) - trust * ground_variance
    rise = pull * (1.0 - group.count() * ground)
    share = rise / total_rise
    leverage = @leverage(pool, group, ground_variance, @design.weights[plot]) + share * rise
    @studentize(@model.solution.residuals[plot] - share * total, leverage) <= limit
  })
}

// Returns whether a plot that wasn't fitted lies within `limit` standard errors of its prediction.
pub fn Fit.predicts(self, observation: Observation, limit: F64) -> Bool {
  Planting { position, variety } = observation.planting
  (prediction, variance) = @prediction(variety, @design.surface.weights_at(position))
  error = observation.harvest - prediction
  error.abs() <= limit * @deviation(1.0 + variance + @unseen_variance(position))
}

// Returns what a plot would have yielded on the trial's average soil. It needn't have been fitted.
pub fn Fit.leveled_harvest(self, observation: Observation) -> F64 {
  weights = @design.surface.weights_at(observation.planting.position)
  observation.harvest - @scale.span * (weights.dot(@model.solution.coefficients) - @baseline.height)
}

// What some plots of one variety say that it yields, with no pull toward its set's average.
pub type Reading {
  set: Int,
  positions: Set<Position>,
  // These are the means of the plots' leveled harvests, and of the surface's weights under them.
  value: F64,
  weights: Sparse,
  soil_variance: F64,
  // What the value's variance would be if the surface were known.
  own_variance: F64,
  // The noise's deviation, as the other varieties show it.
  noise: F64,
}

// There's at least one plot, and they needn't have been fitted.
pub fn Fit.reading_of(self, plots: [Observation]) -> Reading {
  (positions, count) = (plots.map(each => each.planting.position), F64(plots.size))
  weights = matrix.mean_of(positions.map(position => @design.surface.weights_at(position)))
  Reading {
    set: @sets.of(plots[0].planting.variety),
    positions: Set.of(positions),
    value: plots.sum(each => @leveled_harvest(each) / count),
    soil_variance: @covariance().matrix.square(weights),
    weights,
    own_variance: positions.sum(position => 1.0 + @unseen_variance(position)) / count.powi(2),
    noise: @noise_without(plots[0].planting.variety),
  }
}

// A variety whose plots disagree inflates the noise, and in a small trial that would excuse them.
fn Fit.noise_without(self, variety: Int) -> F64 {
  group = @design.groups.get(variety) else return @deviation(1.0)
  freedom = @observations.size - @model.solution.averages.size
  if freedom <= 2 * group.plots.size { return @deviation(1.0) }

  own_squares = math.sum_of(group.plots, plot => @model.solution.residuals[plot].powi(2))
    + @ratios().variety * @model.solution.effects[variety].powi(2)
  @deviation((F64(freedom) - own_squares / @model.noise_variance) / F64(freedom - group.plots.size))
}

// Returns whether a reading is within `limit` standard errors of an average variety of its set.
pub fn Fit.is_ordinary(self, reading: Reading, limit: F64) -> Bool {
  pool = @covariance().pools.get(reading.set) else return false
  variance = 1.0 / @ratios().variety
    + reading.own_variance
    + pool.on_soils(reading.weights, reading.weights, reading.soil_variance)
  (reading.value - @mean_yield(reading.set)).abs() <= limit * reading.noise * variance.sqrt()
}

// Returns whether a plot is within `limit` standard errors of a reading, which it may be part of.
pub fn Fit.agrees_with(self, reading: Reading, observation: Observation, limit: F64) -> Bool {
  position = observation.planting.position
  weights = @design.surface.weights_at(position)
  soil = @covariance().matrix.square(weights)
    + reading.soil_variance
    - 2.0 * @covariance().matrix.form(weights, reading.weights)

  share = if reading.positions.has(position) { 1.0 / F64(reading.positions.size) } else { 0.0 }
  variance = (1.0 - 2.0 * share) * (1.0 + @unseen_variance(position)) + reading.own_variance + soil
  (@leveled_harvest(observation) - reading.value).abs() <= limit * reading.noise * variance.sqrt()
}

// Returns what a variety would yield on some soil, and that prediction's variance.
fn Fit.prediction(self, variety: Int, weights: Sparse) -> (F64, F64) {
  soil = weights.dot(@model.solution.coefficients) - @baseline.height

  // A variety with no plots is predicted to be average for its set. If its set has none either,
  // the trial's average stands in, as if that were known.
  group = @design.groups.get(variety) else Group { plots: [], weights: Sparse { terms: [] } }
  pool = @covariance().pools.get(@sets.of(variety)) else {
    variance = group.own_variance(@ratios()) + @fertility_variance(weights)
    return (@average_yield() + @scale.span * soil, variance)
  }

  effect = @model.solution.effects.get(variety) else 0.0
  soil_variance = @covariance().soil_variances.get(variety) else 0.0
  ground_variance = pool.on_soils(group.weights, group.weights, soil_variance)
  (
    @mean_yield(pool.set) + @scale.span * (soil + effect),
    @leverage(pool, group, ground_variance, weights),
  )
}

// The variance of the prediction for a variety at a position, in units of the noise's. For a fitted
// plot, it's also how much of a change in its yield the prediction would follow.
fn Fit.leverage(self, pool: Pool, group: Group, ground_variance: F64, weights: Sparse) -> F64 {
  trust = group.trust(@ratios())
  group.own_variance(@ratios())
    + trust * trust * ground_variance
    + @on_soils(pool, weights, weights)
    - 2.0 * trust * @on_soils(pool, weights, group.weights)
}

fn Fit.on_soils(self, pool: Pool, a: Sparse, b: Sparse) -> F64 {
  pool.on_soils(a, b, @covariance().matrix.form(a, b))
}

// A bad plot inflates the noise variance, so it's judged by the variance that the others give.
fn Fit.studentize(self, residual: F64, leverage: F64) -> F64 {
  freedom = F64(@observations.size - @model.solution.averages.size)

  // In these cases the other plots can't predict this one, or can't measure the noise.
  if leverage >= 1.0 or freedom <= 1.0 { return 0.0 }

  own_squares = residual * residual / (1.0 - leverage)
  other_squares = freedom * @model.noise_variance - own_squares
  if other_squares <= 0.0 { return F64.infinity() }
  (own_squares / (other_squares / (freedom - 1.0))).sqrt()
}
