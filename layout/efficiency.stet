// How much of a comparison's precision is lost to not knowing the soil.

part of layout

// The field that layouts are judged on. Its variety effects are as good as fixed, so a layout gets
// no credit for assuming that varieties are alike.
const reference = Ratios { variety: 1e-6, surface: SoilPart.all.map(reference_ratio) }

// Each is the plot noise's variance divided by this part's. The field may slope steeply, and its
// fertility changes over a few plots by about as much as the noise. It has no stripes, which are
// left to the standard errors.
table reference_ratio(part: SoilPart) -> F64 {
  :trends                          => 0.01
  :changes_down or :changes_across => 1.0
  :row_stripes or :column_stripes  => 1e9
}

// What a comparison's variance on the reference field is made of.
data Variance {
  // All that it would have on uniform soil.
  uniform: F64,
  // What estimating the surface adds.
  soil: F64,
  // A coarse surface can't show what a patch's plots have in common, so that's counted by their
  // contacts. Varieties that touch each other as much as themselves get the same ground.
  patchiness: F64,
}

// Returns the variance on uniform soil, as a share of the whole. This is 1 for two varieties that
// are spread over the same ground.
fn Variance.efficiency(self, coarseness: F64) -> F64 {
  @uniform / (@uniform + @soil + 2.0 * coarseness * @patchiness)
}

// How the varieties lie on the reference field.
data Placement {
  groups: Map<Int, Group>,
  covariance: Covariance,
  coarseness: F64,
  // How often a plot of one variety is next to a plot of another, or of its own.
  contacts: Map<(Int, Int), Int>,
}

fn Placement.new(design: Design) -> Placement {
  // Two varieties are judged alike, whatever their sets.
  covariance = design.covariance(Sets {}, reference) else panic("the reference ratios are moderate")
  Placement {
    groups: design.groups,
    covariance,
    coarseness: design.surface.coarseness(),
    contacts: count_contacts(design),
  }
}

// A plot is next to the nearest used plots on either side of it, along its row and its column.
fn count_contacts(design: Design) -> Map<(Int, Int), Int> {
  var contacts = Map<(Int, Int), Int>()
  for line in design.lines() {
    for at in 1..line.size {
      (a, b) = (design.plantings[line[at - 1]].variety, design.plantings[line[at]].variety)
      contacts.increment((min(a, b), max(a, b)))
    }
  }

  contacts
}

// The contacts between two varieties, for each pair of their plots.
fn Placement.contact(self, a: Int, b: Int) -> F64 {
  F64(@contacts.get((min(a, b), max(a, b))) else 0) / (@groups[a].count() * @groups[b].count())
}

// Returns the efficiency of comparing two varieties.
pub fn Layout.efficiency(self, a: Int, b: Int) -> F64 {
  if a == b { 1.0 } else { @placement.variance(a, b).efficiency(@placement.coarseness) }
}

fn Placement.variance(self, a: Int, b: Int) -> Variance {
  first = @groups.get(a) else panic("only a variety with used plots is asked about")
  second = @groups.get(b) else panic("only a variety with used plots is asked about")
  Variance {
    uniform: first.own_variance(reference) + second.own_variance(reference),
    soil: inherited_variance(@groups, a, b, reference, @covariance),
    patchiness: max(@contact(a, a) + @contact(b, b) - @contact(a, b), 0.0),
  }
}

// How the sets lie on the reference field. It gives the mean variance of many pairs of varieties
// without going through them.
data SetPlacement {
  footprints: Map<Int, Footprint>,
  // For two sets, the patchiness that their varieties lose by touching, added up over the pairs.
  relief: Map<(Int, Int), F64>,
  // The same for a variety and a set, which may be its own.
  variety_relief: Map<(Int, Int), F64>,
  coarseness: F64,
}

fn SetPlacement.new(
  placement: Placement,
  members: Map<Int, List<Int>>,
  sets: Sets,
) -> SetPlacement {
  var footprints = Map<Int, Footprint>(), relief = Map<(Int, Int), F64>()
  for set, varieties in members { footprints[set] = placement.footprint(varieties) }

  var variety_relief = Map<(Int, Int), F64>()
  for (a, b), _ in placement.contacts {
    lost = min(placement.contact(a, b), placement.contact(a, a) + placement.contact(b, b))
    if a == b or lost == 0.0 { continue }

    (first, second) = (sets.of(a), sets.of(b))
    variety_relief.get_or_insert((a, second), 0.0) += lost
    variety_relief.get_or_insert((b, first), 0.0) += lost
    if first != second {
      relief.get_or_insert((min(first, second), max(first, second)), 0.0) += lost
    }
  }

  SetPlacement { footprints, relief, variety_relief, coarseness: placement.coarseness }
}

// Means over one set's varieties.
data Footprint {
  // What one of them brings to a comparison.
  side: Variance,
  weights: Sparse,
  // The covariance of that mean soil with each of the surface's coefficients.
  covariances: List<F64>,
}

fn Placement.footprint(self, varieties: [Int]) -> Footprint {
  count = F64(varieties.size)
  weights = matrix.mean_of(varieties.map(variety => @groups[variety].weights))
  Footprint {
    side: Variance {
      uniform: varieties.sum(variety => @groups[variety].own_variance(reference)) / count,
      soil: varieties.sum(variety => @covariance.soil_variances[variety]) / count,
      patchiness: varieties.sum(variety => @contact(variety, variety)) / count,
    },
    covariances: @covariance.matrix.times_sparse(weights),
    weights,
  }
}

// Returns the mean variance of comparing the set's varieties with another side, whose soil has
// these weights. The soil that the two share cancels, and touching relieves some patchiness.
fn Footprint.against(self, other: Variance, weights: Sparse, relief: F64) -> Variance {
  Variance {
    uniform: other.uniform + @side.uniform,
    soil: other.soil + @side.soil - 2.0 * weights.dot(@covariances),
    patchiness: other.patchiness + @side.patchiness - relief,
  }
}

// Returns the efficiency of the mean variance over the pairs of two sets' varieties. So it lies
// between the worst pair's and the best's. The sets are distinct, and have used plots.
pub fn SetLayout.efficiency(self, a: Int, b: Int) -> F64 {
  first = @placement.footprints[a]
  pair_count = F64(@members[a].size) * F64(@members[b].size)
  relief = (@placement.relief.get((min(a, b), max(a, b))) else 0.0) / pair_count
  variance = @placement.footprints[b].against(first.side, first.weights, relief)
  variance.efficiency(@placement.coarseness)
}

// The same as `efficiency`, for the pairs of one variety with each other variety of a set. There's
// at least one pair. The variety is in `own_set`.
pub fn SetLayout.variety_efficiency(
  self,
  layout: Layout,
  variety: Int,
  own_set: Int,
  set: Int,
) -> F64 {
  claim every other: Int {
    if other != variety
        and (@members[set] == [other]
          or @members[set] == [variety, other]
          or @members[set] == [other, variety]) {
      identical(result, layout.efficiency(variety, other))
    }
  }

  // What follows would give the same answer for a single pair, but only up to rounding.
  if @members[set].size <= 2 and @members[set].filter(other => other != variety) is [other] {
    return layout.efficiency(variety, other)
  }

  // The set's means include a member's pair with itself, so both ends of that pair are taken out.
  // It adds nothing to the soil's part.
  count = F64(@members[set].size)
  weight = if own_set == set { 1.0 - 2.0 / count } else { 1.0 }
  group = layout.placement.groups[variety]
  side = Variance {
    uniform: weight * group.own_variance(reference),
    soil: layout.placement.covariance.soil_variances[variety],
    patchiness: weight * layout.placement.contact(variety, variety),
  }

  relief = (@placement.variety_relief.get((variety, set)) else 0.0) / count
  @placement.footprints[set].against(side, group.weights, relief).efficiency(@placement.coarseness)
}
