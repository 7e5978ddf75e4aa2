// Compares two varieties or two sets, if the layout allows it.

import ./layout { Layout, SetLayout }
import ./model/fit { Estimate, Fit }

pub type Efficiency = F64 where 0.0 <= it <= 1.0

// Only a supported comparison holds a difference, so a caller can't read one and miss its flag.
pub type Comparison =
  // The first variety's adjusted yield minus the second's, or the same for two sets' averages.
  | supported(Estimate)
  // At least one of them has no used plots.
  | no_plots
  // They lie on opposite sides of a line between rows or columns that no variety crosses, or in
  // far-apart fields that no shared varieties link. For two sets, that's so of some variety of
  // each.
  | separated
  // They stand on such different ground that the comparison's efficiency, which this holds, is
  // below the caller's minimum.
  | confounded(F64)

pub fn compare(fit: Fit, layout: Layout, min_efficiency: Efficiency, a: Int, b: Int) -> Comparison {
  claim (result is :supported(_))
    == (fit.design.groups.has(a)
      and fit.design.groups.has(b)
      and not layout.separates(a, b)
      and layout.efficiency(a, b) >= min_efficiency)

  if not fit.design.groups.has(a) or not fit.design.groups.has(b) { return :no_plots }
  if layout.separates(a, b) { return :separated }

  efficiency = layout.efficiency(a, b)
  if efficiency >= min_efficiency {
    :supported(fit.difference(a, b))
  } else {
    :confounded(efficiency)
  }
}

pub fn compare_sets(
  fit: Fit,
  layout: Layout,
  set_layout: SetLayout,
  min_efficiency: Efficiency,
  a: Int,
  b: Int,
) -> Comparison {
  first = set_layout.members.get(a) else return :no_plots
  second = set_layout.members.get(b) else return :no_plots
  if a == b {
    return :supported(Estimate { value: 0.0, standard_error: 0.0 })
  }

  // What follows would give the same answer, but only up to rounding.
  if first.size == 1 and second.size == 1 {
    return compare(fit, layout, min_efficiency, first[0], second[0])
  }

  if layout.separates_any(first, second) { return :separated }

  efficiency = set_layout.efficiency(a, b)
  if efficiency >= min_efficiency {
    :supported(fit.set_difference(a, b))
  } else {
    :confounded(efficiency)
  }
}
