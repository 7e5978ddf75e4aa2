// Compares two varieties or two sets, if the layout allows it.

import ./layout { Layout, SetLayout }
import ./model/design { are_members }
import ./model/fit { Estimate, Fit }

pub type Efficiency = F64 where 0.0 <= it <= 1.0

// Only a supported comparison holds a difference, so a caller can't read one and miss its flag.
pub type Comparison =
  // The first variety's adjusted yield minus the second's, or the same for two sets' averages.
  | supported(Estimate)
  // At least one of them has no used plots.
  | no_plots
  // They lie on opposite sides of a line between rows or columns that no variety crosses, or in
  // far-apart fields that no shared varieties link. For two sets, that's so of some variety of
  // each.
  | separated
  // They stand on such different ground that the comparison's efficiency, which this holds, is
  // below the caller's minimum.
  | confounded(F64)

// All that it takes to give or refuse a comparison in one trial.
pub type Comparer {
  pub readonly fit: Fit,
  pub readonly layout: Layout,
  pub readonly set_layout: SetLayout,
  pub readonly min_efficiency: Efficiency,
}
  // The layout that's judged is that of the plots that were fitted.
  claim identical(@layout.plantings, @fit.design.plantings)
  claim are_members(@set_layout.members, @fit.design.plantings, @fit.sets)
  claim @set_layout.is_divided_as(@layout.plantings, @layout.ground)

pub fn Comparer.new(take fit: Fit, min_efficiency: Efficiency) -> Comparer {
  claim identical(result.fit, fit) and identical(result.min_efficiency, min_efficiency)
  claim identical(result.layout, Layout.new(fit.design))
  claim identical(result.set_layout, SetLayout.new(result.layout, fit.design, fit.sets))

  layout = Layout.new(fit.design)
  set_layout = SetLayout.new(layout, fit.design, fit.sets)
  Comparer { fit, layout, set_layout, min_efficiency }
}

pub fn Comparer.compare(self, a: Int, b: Int) -> Comparison {
  claim (result is :supported(_))
    == (@fit.design.groups.has(a)
      and @fit.design.groups.has(b)
      and not @layout.separates(a, b)
      and @layout.efficiency(a, b) >= @min_efficiency)

  if not @fit.design.groups.has(a) or not @fit.design.groups.has(b) { return :no_plots }
  if @layout.separates(a, b) { return :separated }

  efficiency = @layout.efficiency(a, b)
  if efficiency >= @min_efficiency {
    :supported(@fit.difference(a, b))
  } else {
    :confounded(efficiency)
  }
}

pub fn Comparer.compare_sets(self, a: Int, b: Int) -> Comparison {
  first = @set_layout.members.get(a) else return :no_plots
  second = @set_layout.members.get(b) else return :no_plots
  if a == b {
    return :supported(Estimate { value: 0.0, standard_error: 0.0 })
  }

  // What follows would give the same answer, but only up to rounding.
  if first.size == 1 and second.size == 1 { return @compare(first[0], second[0]) }
  if @layout.separates_any(first, second) { return :separated }

  efficiency = @set_layout.efficiency(a, b)
  if efficiency >= @min_efficiency {
    :supported(@fit.set_difference(a, b))
  } else {
    :confounded(efficiency)
  }
}

// Returns whether a variety is separated from any of a set's. Both have used plots.
pub fn Comparer.separates_from_set(self, variety: Int, set: Int) -> Bool {
  @set_layout.separates_variety(@layout, variety, set)
}

// Returns the efficiency of comparing a variety with a set's others. There's at least one.
pub fn Comparer.efficiency_against_set(self, variety: Int, set: Int) -> F64 {
  @set_layout.variety_efficiency(@layout, variety, @fit.sets.of(variety), set)
}
