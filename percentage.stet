// Gives a variety's yield as a percentage of a set's average, if the trial allows it.

import ./comparison { Comparer }
import ./model/fit { Estimate }
import ./set_table { SetResult }

// A percentage compares the variety with the set's others, so it's refused as a comparison is. If
// several reasons hold, the answer is the first of them.
pub type Percentage =
  // 100 times the variety's adjusted yield, divided by the set's average. The error is in points of
  // percent.
  | supported(Estimate)
  // The variety or the set has no used plots.
  | no_plots
  // The variety is separated from some variety of the set.
  | separated
  // The efficiency of comparing it with the set's other varieties, which this holds, is below the
  // caller's minimum.
  | confounded(F64)
  // The set's average is no more than two of its standard errors above zero, or is so small that
  // the percentage would overflow.
  | average_near_zero

pub fn percentage_of(comparer: Comparer, variety: Int, listed: SetResult) -> Percentage {
  spec fit = comparer.fit
  spec set_layout = comparer.set_layout
  spec are_used = listed.average is not none and fit.design.groups.has(variety)
  claim (result is :no_plots) == not are_used
  claim if are_used {
    (result is :separated) == set_layout.separates_variety(comparer.layout, variety, listed.set)
  }

  claim if listed.average is some(whole) and result is not :no_plots | :separated {
    is_only = set_layout.members[listed.set] == [variety]
    share = if is_only {
      1.0
    } else {
      set_layout.variety_efficiency(comparer.layout, variety, fit.sets.of(variety), listed.set)
    }

    if not share >= comparer.min_efficiency {
      result is :confounded(given) and identical(given, share)
    } else if not whole.value > 2.0 * whole.standard_error {
      result is :average_near_zero
    } else if is_only {
      result is :supported(percent) and percent.value == 100.0 and percent.standard_error == 0.0
    } else {
      modeled = fit.percentage(variety, listed.set)
      if modeled.value.is_finite() and modeled.standard_error.is_finite() {
        result is :supported(percent) and identical(percent, modeled)
      } else {
        result is :average_near_zero
      }
    }
  }

  average = listed.average else return :no_plots
  if not comparer.fit.design.groups.has(variety) { return :no_plots }
  if comparer.separates_from_set(variety, listed.set) { return :separated }

  is_alone = comparer.set_layout.members[listed.set] == [variety]
  if not is_alone {
    efficiency = comparer.efficiency_against_set(variety, listed.set)
    if not efficiency >= comparer.min_efficiency { return :confounded(efficiency) }
  }

  if not average.value > 2.0 * average.standard_error { return :average_near_zero }
  if is_alone {
    return :supported(Estimate { value: 100.0, standard_error: 0.0 })
  }

  estimate = comparer.fit.percentage(variety, listed.set)
  if estimate.value.is_finite() and estimate.standard_error.is_finite() {
    :supported(estimate)
  } else {
    :average_near_zero
  }
}
