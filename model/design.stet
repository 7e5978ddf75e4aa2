// The mixed model's equations. A plot's yield is
//
//     the surface's height there + its set's average + its variety's effect + noise,
//
// where the effects and the surface's penalized contrasts are random, and the averages are fixed.
// Each variety's equation involves no other variety, so it's eliminated by hand, and then so is
// each set's. That leaves a system the size of the surface, however many plots, varieties and sets
// there are.

import math
import ./matrix { Inverse, Matrix, OuterSum, Sparse }
import ./sets { Sets }
import ./surface { Direction, Penalty, Position, Surface }

pub data Planting { position: Position, variety: Int }

// Each is the noise variance divided by another of the model's variances. A larger ratio pulls
// harder toward a set's average, or toward a level surface.
pub data Ratios {
  variety: F64,
  // There's one for each part of the soil, in the order of `SoilPart.all`.
  surface: List<F64>,
}

// The variance of one stripe, in units of the noise's.
pub fn Ratios.stripe_variance(self, direction: Direction) -> F64 {
  1.0 / @surface[Int(direction.stripes())]
}

// One variety's plots, and the mean of the surface's weights over them.
pub data Group { plots: List<Size>, weights: Sparse }

pub fn Group.count(self) -> F64 { F64(@plots.size) }

// The share of its lead over its set that a variety keeps. It's smaller with fewer plots.
pub fn Group.trust(self, ratios: Ratios) -> F64 { @count() / (@count() + ratios.variety) }

// What the variance of its effect would be if all else were known, in units of the noise's.
pub fn Group.own_variance(self, ratios: Ratios) -> F64 { 1.0 / (@count() + ratios.variety) }

// All that can be worked out from what was planted where, without any yields.
pub type Design {
  pub readonly plantings: List<Planting>,
  pub readonly surface: Surface,
  pub readonly penalties: List<Penalty>,
  // The surface's weights at each plot.
  pub readonly weights: List<Sparse>,
  // The keys are variety numbers.
  pub readonly groups: Map<Int, Group>,
  // What's learned about the surface by comparing plots of the same variety.
  within_varieties: OuterSum,
}
  // Each variety that has plots has a group, which holds just those plots.
  claim every variety: Int {
    @groups.has(variety) == @plantings.any(planting => planting.variety == variety)
  }

  claim every variety, group in @groups { group.plots == plots_of(@plantings, variety) }

pub fn Design.new(take plantings: List<Planting>) -> Design {
  require not plantings.is_empty()
  claim identical(result.plantings, plantings)

  // Each plot has the surface's weights for its own position.
  claim result.weights.size == plantings.size and every plot, planting in plantings {
    identical(result.weights[plot], result.surface.weights_at(planting.position))
  }

  surface = Surface.covering(plantings.map(planting => planting.position))
  weights = plantings.map(planting => surface.weights_at(planting.position))
  var plots_by_variety = Map<Int, List<Size>>()
  for plot, planting in plantings {
    invariant every variety: Int {
      plots_by_variety.has(variety) == plantings[..plot].any(each => each.variety == variety)
    }

    invariant every variety, plots in plots_by_variety {
      plots == plots_of(plantings[..plot], variety)
    }

    plots_by_variety.get_or_insert(planting.variety, []).push(plot)
  }

  var groups = Map<Int, Group>(), within_varieties = OuterSum(surface.coefficient_count())
  for variety, plots in plots_by_variety {
    invariant every other: Int {
      groups.has(other) == (plots_by_variety.has(other) and not _rest.has(other))
    }

    invariant every other, group in groups { group.plots == plots_of(plantings, other) }

    group = Group { plots, weights: matrix.mean_of(plots.map(plot => weights[plot])) }
    for plot in plots { within_varieties.add(weights[plot], 1.0) }
    within_varieties.add(group.weights, -group.count())
    groups[variety] = group
  }

  Design { plantings, surface, penalties: surface.penalties(), weights, groups, within_varieties }
}

// The indexes of a variety's plots, in order.
spec fn plots_of(plantings: [Planting], variety: Int) -> [Int] {
  claim (result.size > 0) == plantings.any(planting => planting.variety == variety)

  last = plantings.last() else return []
  earlier = plots_of(plantings[..plantings.size - 1], variety)
  if last.variety == variety { earlier + [plantings.size - 1] } else { earlier }
}

pub fn Design.group(self, variety: Int) -> read Group {
  @groups.get(variety) else panic("only a variety with used plots is asked about")
}

// Returns the varieties of each set that has plots.
pub fn Design.members(self, sets: Sets) -> Map<Int, List<Int>> {
  claim are_members(result, @plantings, sets)

  @groups.keys().group_by(variety => sets.of(variety))
}

// Each variety that has plots is listed once, under its own set, and no set's list is empty.
pub spec fn are_members(members: Map<Int, List<Int>>, plantings: [Planting], sets: Sets) -> Bool {
  (every planting in plantings {
    members.get(sets.of(planting.variety)) is some(varieties) and varieties.has(planting.variety)
  })
    and every set, varieties in members {
      varieties.size > 0
        and varieties.all_distinct(variety => variety)
        and every variety in varieties {
          sets.of(variety) == set and plantings.any(planting => planting.variety == variety)
        }
    }
}

// Returns the plots of each row, and of each column, in their order along it.
pub fn Design.lines(self) -> List<List<Int>> {
  positions = @plantings.map(planting => planting.position)
  plots = positions.sorted_indexes((a, b) => (a.row, a.column) < (b.row, b.column))
  plots.group_by(plot => positions[plot].row).values()
    + plots.group_by(plot => positions[plot].column).values()
}

// One set's varieties, and the errors in its average, in units of the noise variance.
pub data Pool {
  set: Int,
  varieties: List<Int>,
  // The mean of its varieties' weights, in which each counts by its trust.
  weights: Sparse,
  // What the variance of its average would be if the surface were known.
  own_variance: F64,
  // The sum of its varieties' own variances.
  variety_variances: F64,
  // The variance of its mean soil, and that soil's covariance with each of the surface's
  // coefficients.
  soil_variance: F64 = 0.0,
  covariances: List<F64> = [],
}

// Adds to the equations what's learned about the surface by comparing one set's varieties.
fn Design.pool(
  self,
  set: Int,
  take varieties: List<Int>,
  ratios: Ratios,
  edit equations: OuterSum,
) -> Pool {
  var totals = List.filled(@surface.coefficient_count(), 0.0), total_worth = 0.0
  var variety_variances = 0.0
  for variety in varieties {
    group = @groups[variety]
    worth = ratios.variety * group.trust(ratios)
    equations.add(group.weights, worth)
    group.weights.add_to(edit totals, worth)
    total_worth += worth
    variety_variances += group.own_variance(ratios)
  }

  weights = Sparse.of(totals.map(total => total / total_worth))
  equations.add(weights, -total_worth)
  Pool { set, varieties, weights, own_variance: 1.0 / total_worth, variety_variances }
}

// Returns the covariance of what the set's average variety would yield on two soils, given that of
// the soils themselves.
pub fn Pool.on_soils(self, a: Sparse, b: Sparse, soils: F64) -> F64 {
  soils - a.dot(@covariances) - b.dot(@covariances) + @covariance_with(self)
}

// The covariance of two sets' averages.
fn Pool.covariance_with(self, other: Pool) -> F64 {
  if @set == other.set { @own_variance + @soil_variance } else { @weights.dot(other.covariances) }
}

// The errors in the surface and the sets' averages, in units of the noise variance.
pub data Covariance {
  // This is of the surface's coefficients.
  matrix: Matrix,
  // This is of the equations, which are that matrix's inverse.
  log_determinant: F64,
  // The variance of each variety's mean soil. It's kept because for a variety that's planted all
  // over the field, working it out takes a pass over the whole matrix.
  soil_variances: Map<Int, F64>,
  sets: Sets,
  // There's one for each set that has plots.
  pools: Map<Int, Pool>,
}

pub fn Covariance.pool_of(self, variety: Int) -> read Pool { @pools[@sets.of(variety)] }

// The variance of what an average member of its set would yield on a variety's plots.
pub fn Covariance.ground_variance(self, variety: Int, group: Group) -> F64 {
  @pool_of(variety).on_soils(group.weights, group.weights, @soil_variances[variety])
}

// Returns none if the ratios are so extreme that rounding swamps the equations.
pub fn Design.covariance(self, sets: Sets, ratios: Ratios) -> Covariance? {
  var equations = copy @within_varieties, pools = Map<Int, Pool>()
  for set, varieties in @members(sets) {
    pools[set] = @pool(set, varieties, ratios, edit equations)
  }

  for k, penalty in @penalties {
    for contrast in penalty.contrasts { equations.add(contrast, ratios.surface[k]) }
  }

  // Raising the whole surface and lowering every average would change no yield. This settles that
  // choice, by putting the surface at zero under the first plot.
  equations.add(@weights[0], 1.0)

  Inverse { matrix: covariances, log_determinant } = try equations.total().inverse()
  var soil_variances = Map<Int, F64>()
  for variety, group in @groups { soil_variances[variety] = covariances.square(group.weights) }
  for _, edit pool in pools {
    pool.covariances = covariances.times_sparse(pool.weights)
    pool.soil_variance = pool.weights.dot(pool.covariances)
  }

  Covariance { matrix: covariances, log_determinant, soil_variances, sets: copy sets, pools }
}

// The best linear unbiased predictions for one choice of ratios.
pub data Solution {
  ratios: Ratios,
  covariance: Covariance,
  coefficients: List<F64>,
  // The keys are set numbers. Each is what the set yields where the surface is at zero.
  averages: Map<Int, F64>,
  // The keys are variety numbers. Each is a lead over the variety's own set.
  effects: Map<Int, F64>,
  residuals: List<F64>,
}

// There's a yield for each planting, in the same order.
pub fn Design.solve(self, sets: Sets, yields: [F64], ratios: Ratios) -> Solution? {
  require yields.size == @weights.size

  covariance = try @covariance(sets, ratios)
  var totals = List.filled(@surface.coefficient_count(), 0.0), averages = Map<Int, F64>()
  for set, pool in covariance.pools {
    var pooled = 0.0
    for variety in pool.varieties {
      group = @groups[variety]
      kept = group.trust(ratios) * group.mean(yields)
      for plot in group.plots { @weights[plot].add_to(edit totals, yields[plot] - kept) }
      pooled += ratios.variety * kept
    }

    pool.weights.add_to(edit totals, -pooled)
    averages[set] = pooled * pool.own_variance
  }

  coefficients = covariance.matrix.times(totals)
  for set, edit average in averages { average -= covariance.pools[set].weights.dot(coefficients) }

  var effects = Map<Int, F64>(), residuals = List.filled(yields.size, 0.0)
  for variety, group in @groups {
    average = averages[sets.of(variety)]
    effect = group.trust(ratios) * (group.mean(yields) - average - group.weights.dot(coefficients))
    effects[variety] = effect
    for plot in group.plots {
      residuals[plot] = yields[plot] - @weights[plot].dot(coefficients) - average - effect
    }
  }

  Solution { ratios, covariance, coefficients, averages, effects, residuals }
}

fn Group.mean(self, yields: [F64]) -> F64 { math.sum_of(@plots, plot => yields[plot]) / @count() }

// A variety is set against the soil of its own plots as far as it's trusted, and is taken to be
// its set's average for the rest. So it inherits those shares of their errors.
data Inheritance { trust: F64, weights: read Sparse, pool: read Pool }

// `soils` is the covariance of the two varieties' mean soils.
fn Inheritance.covariance_with(self, other: Inheritance, soils: F64) -> F64 {
  (pull, other_pull) = (1.0 - @trust, 1.0 - other.trust)
  @trust * other.trust * soils
    + @trust * other_pull * @weights.dot(other.pool.covariances)
    + pull * other.trust * other.weights.dot(@pool.covariances)
    + pull * other_pull * @pool.covariance_with(other.pool)
}

// Returns what the errors in the soil and the sets' averages add to the variance of the difference
// between two distinct varieties' yields, beyond their own. It's in units of the noise variance.
pub fn inherited_variance(
  groups: Map<Int, Group>,
  a: Int,
  b: Int,
  ratios: Ratios,
  covariance: Covariance,
) -> F64 {
  first = Inheritance {
    trust: groups[a].trust(ratios),
    weights: groups[a].weights,
    pool: covariance.pool_of(a),
  }

  second = Inheritance {
    trust: groups[b].trust(ratios),
    weights: groups[b].weights,
    pool: covariance.pool_of(b),
  }

  first.covariance_with(first, covariance.soil_variances[a])
    + second.covariance_with(second, covariance.soil_variances[b])
    - 2.0 * first.covariance_with(second, covariance.matrix.form(first.weights, second.weights))
}
