// The mixed model's equations. A plot's yield is
//
//     the surface's height there + its variety's effect + noise,
//
// where the effects and the surface's penalized contrasts are random. Each variety's equation
// involves no other variety, so it's eliminated by hand. That leaves a system the size of the
// surface, however many plots and varieties there are.

import math
import ./matrix { Matrix, OuterSum, Sparse }
import ./surface { Penalty, Position, Surface }

pub data Planting { position: Position, variety: Int }

// Each is the noise variance divided by another of the model's variances. A larger ratio pulls
// harder toward the average, or toward a level surface.
pub data Ratios {
  variety: F64,
  // There's one for each of the surface's penalties.
  surface: List<F64>,
}

// One variety's plots, and the mean of the surface's weights over them.
pub data Group { plots: List<Size>, weights: Sparse }

pub fn Group.count(self) -> F64 { F64(@plots.size) }

// The share of its lead over the surface that a variety keeps. It's smaller with fewer plots.
pub fn Group.trust(self, ratios: Ratios) -> F64 { @count() / (@count() + ratios.variety) }

// What the variance of its effect would be if the surface were known, in units of the noise's.
pub fn Group.own_variance(self, ratios: Ratios) -> F64 { 1.0 / (@count() + ratios.variety) }

// All that can be worked out from what was planted where, without any yields.
pub type Design {
  pub readonly plantings: List<Planting>,
  pub readonly surface: Surface,
  pub readonly penalties: List<Penalty>,
  // The surface's weights at each plot.
  pub readonly weights: List<Sparse>,
  // The keys are variety numbers.
  pub readonly groups: Map<Int, Group>,
  // What's learned about the surface by comparing plots of the same variety.
  within_varieties: OuterSum,
}
  // Each variety that has plots has a group, which holds just those plots.
  claim every variety: Int {
    @groups.has(variety) == @plantings.any(planting => planting.variety == variety)
  }

  claim every variety, group in @groups { group.plots == plots_of(@plantings, variety) }

pub fn Design.new(take plantings: List<Planting>) -> Design {
  require not plantings.is_empty()
  claim identical(result.plantings, plantings)

  // Each plot has the surface's weights for its own position.
  claim result.weights.size == plantings.size and every plot, planting in plantings {
    identical(result.weights[plot], result.surface.weights_at(planting.position))
  }

  surface = Surface.covering(plantings.map(planting => planting.position))
  weights = plantings.map(planting => surface.weights_at(planting.position))
  var plots_by_variety = Map<Int, List<Size>>()
  for plot, planting in plantings {
    invariant every variety: Int {
      plots_by_variety.has(variety) == plantings[..plot].any(each => each.variety == variety)
    }

    invariant every variety, plots in plots_by_variety {
      plots == plots_of(plantings[..plot], variety)
    }

    plots_by_variety.get_or_insert(planting.variety, []).push(plot)
  }

  var groups = Map<Int, Group>(), within_varieties = OuterSum(surface.coefficient_count())
  for variety, plots in plots_by_variety {
    invariant every other: Int {
      groups.has(other) == (plots_by_variety.has(other) and not _rest.has(other))
    }

    invariant every other, group in groups { group.plots == plots_of(plantings, other) }

    group = Group { plots, weights: matrix.mean_of(plots.map(plot => weights[plot])) }
    for plot in plots { within_varieties.add(weights[plot], 1.0) }
    within_varieties.add(group.weights, -group.count())
    groups[variety] = group
  }

  Design { plantings, surface, penalties: surface.penalties(), weights, groups, within_varieties }
}

// The indexes of a variety's plots, in order.
spec fn plots_of(plantings: [Planting], variety: Int) -> [Int] {
  claim (result.size > 0) == plantings.any(planting => planting.variety == variety)

  last = plantings.last() else return []
  earlier = plots_of(plantings[..plantings.size - 1], variety)
  if last.variety == variety { earlier + [plantings.size - 1] } else { earlier }
}

pub fn Design.group(self, variety: Int) -> read Group {
  @groups.get(variety) else panic("only a variety with used plots is asked about")
}

// Returns the plots of each row, and of each column, in their order along it.
pub fn Design.lines(self) -> List<List<Int>> {
  positions = @plantings.map(planting => planting.position)
  plots = positions.sorted_indexes((a, b) => (a.row, a.column) < (b.row, b.column))
  plots.group_by(plot => positions[plot].row).values()
    + plots.group_by(plot => positions[plot].column).values()
}

// The errors in the surface, in units of the noise variance.
pub data Covariance {
  // This is of the surface's coefficients.
  matrix: Matrix,
  // This is of the equations, which are that matrix's inverse.
  log_determinant: F64,
  // The variance of each variety's mean soil. It's kept because for a variety that's planted all
  // over the field, working it out takes a pass over the whole matrix.
  soil_variances: Map<Int, F64>,
}

// Returns none if the ratios are so extreme that rounding swamps the equations.
pub fn Design.covariance(self, ratios: Ratios) -> Covariance? {
  var equations = copy @within_varieties
  for _, group in @groups {
    equations.add(group.weights, ratios.variety * group.trust(ratios))
  }

  for k, penalty in @penalties {
    for contrast in penalty.contrasts { equations.add(contrast, ratios.surface[k]) }
  }

  inverse = try equations.total().inverse()
  var soil_variances = Map<Int, F64>()
  for variety, group in @groups {
    soil_variances[variety] = inverse.matrix.square(group.weights)
  }

  Covariance { matrix: inverse.matrix, log_determinant: inverse.log_determinant, soil_variances }
}

// The best linear unbiased predictions for one choice of ratios.
pub data Solution {
  ratios: Ratios,
  covariance: Covariance,
  coefficients: List<F64>,
  // The keys are variety numbers.
  effects: Map<Int, F64>,
  residuals: List<F64>,
}

// There's a yield for each planting, in the same order.
pub fn Design.solve(self, yields: [F64], ratios: Ratios) -> Solution? {
  require yields.size == @weights.size

  covariance = try @covariance(ratios)
  var totals = List.filled(@surface.coefficient_count(), 0.0)
  for _, group in @groups {
    kept = group.trust(ratios) * group.mean(yields)
    for plot in group.plots { @weights[plot].add_to(edit totals, yields[plot] - kept) }
  }

  coefficients = covariance.matrix.times(totals)
  var effects = Map<Int, F64>(), residuals = List.filled(yields.size, 0.0)
  for variety, group in @groups {
    effect = group.trust(ratios) * (group.mean(yields) - group.weights.dot(coefficients))
    effects[variety] = effect
    for plot in group.plots {
      residuals[plot] = yields[plot] - @weights[plot].dot(coefficients) - effect
    }
  }

  Solution { ratios, covariance, coefficients, effects, residuals }
}

fn Group.mean(self, yields: [F64]) -> F64 { math.sum_of(@plots, plot => yields[plot]) / @count() }

// Returns the variance of the error in the difference between two distinct varieties' effects, in
// units of the noise variance.
pub fn difference_variance(
  groups: Map<Int, Group>,
  a: Int,
  b: Int,
  ratios: Ratios,
  covariance: Covariance,
) -> F64 {
  first = groups[a]
  second = groups[b]
  (trust_a, trust_b) = (first.trust(ratios), second.trust(ratios))
  soil_variance = trust_a * trust_a * covariance.soil_variances[a]
    + trust_b * trust_b * covariance.soil_variances[b]
    - 2.0 * trust_a * trust_b * covariance.matrix.form(first.weights, second.weights)
  first.own_variance(ratios) + second.own_variance(ratios) + soil_variance
}
