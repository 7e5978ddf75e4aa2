// Fits the model to some plots. Its parts answer questions in the units of the caller's yields:
// estimates.stet works out the answers, errors.stet widens their errors, and judging.stet says how
// surprising a plot is.

part estimates, errors, judging

import math
import ./design { Covariance, Design, Group, Planting, Pool, Ratios, Solution, inherited_variance }
import ./matrix { Sparse }
import ./reml { Model, Precision }
import ./sets { Contrast, Sets }
import ./striping { Striping }
import ./surface { Direction, Position }

pub data Observation { planting: Planting, harvest: F64 }

// Plots of one variety are the only evidence that tells plot noise from variety differences.
pub fn has_replication(observations: [Observation]) -> Bool {
  claim result == is_replicated(observations)

  Set.of(observations.map(observation => observation.planting.variety)).size < observations.size
}

// Some variety has two plots.
pub spec fn is_replicated(observations: [Observation]) -> Bool {
  not observations.all_distinct(observation => observation.planting.variety)
}

// The model sees `(harvest - low) / span`, so its answers don't depend on the unit, and its squares
// can't overflow. Each set has its own low, so however far apart they are, none loses precision.
data Scale { lows: Map<Int, F64>, span: F64 }

fn Scale.new(observations: [Observation], sets: Sets) -> Scale {
  var lows = Map<Int, F64>(), span = 0.0
  for set, members in observations.group_by(each => sets.of(each.planting.variety)) {
    harvests = members.map(each => each.harvest)
    lows[set] = harvests.min() else panic("a group has members")
    span = max(span, (harvests.max() else panic("a group has members")) - lows[set])
  }

  Scale { lows, span }
}

fn Scale.apply(self, harvest: F64, set: Int) -> F64 {
  if @span == 0.0 { 0.0 } else { (harvest - @lows[set]) / @span }
}

// The surface's mean height over the plots, which is the trial's average soil. Everything is
// measured from here.
data Baseline {
  height: F64,
  variance: F64,
  weights: Sparse,
  // Its covariance with each of the surface's coefficients.
  covariances: List<F64>,
}

fn Baseline.new(design: Design, solution: Solution) -> Baseline {
  var weights = List.filled(design.surface.coefficient_count(), 0.0)
  for plot in design.weights { plot.add_to(edit weights, 1.0 / F64(design.weights.size)) }
  covariances = solution.covariance.matrix.times(weights)
  Baseline {
    height: math.dot(weights, solution.coefficients),
    variance: math.dot(weights, covariances),
    weights: Sparse.of(weights),
    covariances,
  }
}

pub type Fit {
  pub readonly observations: List<Observation>,
  pub readonly sets: Sets,
  pub readonly design: Design,
  scale: Scale,
  model: Model,
  corrections: Corrections,
  baseline: Baseline,
  // There's one for each direction.
  stripings: List<Striping>,
}
  // The design is made from the observations, and from no other plots.
  claim identical(@design.plantings, @observations.map(observation => observation.planting))

pub fn Fit.new(
  take observations: List<Observation>,
  sets: Sets = Sets {},
  precision: Precision = :fine,
) -> Fit {
  require observations.size >= 2
  claim identical(result.observations, observations) and identical(result.sets, sets)

  // The design sees no yields and no sets, so nor does the layout check.
  claim identical(result.design, Design.new(observations.map(each => each.planting)))

  // The yields that the model is solved for are these harvests and no others, in the same order.
  claim identical(result.scale, Scale.new(observations, sets))
  claim identical(
    result.model,
    reml.estimate(
      result.design,
      sets,
      observations.map(each => result.scale.apply(each.harvest, sets.of(each.planting.variety))),
      precision,
    ),
  )

  design = Design.new(observations.map(observation => observation.planting))
  scale = Scale.new(observations, sets)
  yields = observations.map(each => scale.apply(each.harvest, sets.of(each.planting.variety)))
  model = reml.estimate(design, sets, yields, precision)
  Fit.of_model(observations, sets, design, scale, model)
}

// Fits the rest of the plots, roughly. Returns none if there's nothing to leave out, or if that
// would leave no replication.
pub fn Fit.without(self, positions: Set<Position>) -> Fit? {
  if positions.is_empty() { return none }

  rest = @observations.filter(observation => not positions.has(observation.planting.position))
  if has_replication(rest) { Fit.new(rest, @sets, :rough) } else { none }
}

// Fits the same plots again, with the variance ratios that another fit found. Returns none if
// they're too extreme for these plots.
pub fn Fit.with_ratios_of(self, other: Fit) -> Fit? {
  yields = @observations.map(each => @scale.apply(each.harvest, @sets.of(each.planting.variety)))
  model = try reml.estimate_at(@design, @sets, yields, other.ratios())
  Fit.of_model(@observations, @sets, @design, @scale, model)
}

fn Fit.of_model(
  take observations: List<Observation>,
  sets: Sets,
  take design: Design,
  take scale: Scale,
  take model: Model,
) -> Fit {
  proved require identical(design.plantings, observations.map(each => each.planting))

  stripings = Direction.all.map(direction => Striping(design, sets, model, direction))
  corrections = Corrections.new(design, model)
  baseline = Baseline.new(design, model.solution)
  Fit { observations, sets: copy sets, design, scale, model, corrections, baseline, stripings }
}

fn Fit.ratios(self) -> read Ratios { @model.solution.ratios }

fn Fit.covariance(self) -> read Covariance { @model.solution.covariance }

// The model's variances are multiples of the noise's. This turns one into a standard deviation.
fn Fit.deviation(self, variance: F64) -> F64 {
  // Rounding can take a variance of zero just below it.
  @scale.span * (@model.noise_variance * max(variance, 0.0)).sqrt()
}

fn Fit.pool(self, set: Int) -> read Pool {
  @covariance().pools.get(set) else panic("only a set with used plots is asked about")
}

// The mean of a set's adjusted yields, since its varieties' effects add up to zero.
fn Fit.mean_yield(self, set: Int) -> F64 {
  @scale.lows[set] + @scale.span * (@baseline.height + @model.solution.averages[set])
}

// The variance of the surface's height above the baseline.
fn Fit.fertility_variance(self, weights: Sparse) -> F64 {
  @covariance().matrix.form(weights, weights)
    - 2.0 * weights.dot(@baseline.covariances)
    + @baseline.variance
}

// A row or column with no used plots still has a stripe, of which only the variance is known.
fn Fit.unseen_variance(self, position: Position) -> F64 {
  unseen = Direction.all.filter(direction => @design.surface.lacks_stripe(position, direction))
  unseen.sum(direction => @ratios().stripe_variance(direction))
}
