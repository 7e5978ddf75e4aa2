// The table of varieties, with their plot counts and ranks.

import ./comparison { Comparison }
import ./model/fit { Estimate, Fit, Observation }
import ./trial { Plot }

pub data Standing {
  // This is 1 for the highest adjusted yield. Exact ties share a rank.
  rank: Size,
  // What the variety would yield on the trial's average soil.
  adjusted_yield: Estimate,
  // How it compares with the first variety in the list. A rank is a comparison too, and means
  // little unless this is supported.
  versus_leader: Comparison,
}

pub data VarietyResult {
  variety: Int,
  // The number of its plots that the estimates used.
  plot_count: Size,
  // This is none if the variety has no used plots.
  standing: Standing?,
}

// Lists each variety once, best first. Those with no used plots come last.
pub fn rank_varieties(
  plots: [Plot],
  fit: Fit,
  compare: fn(Int, Int) -> Comparison,
) -> List<VarietyResult> {
  counts = count_plots(plots, fit.observations)
  var adjusted = Map<Int, Estimate>()
  for variety, count in counts {
    if count > 0 { adjusted[variety] = fit.adjusted_yield(variety) }
  }

  best_first = adjusted.entry_list().sorted_by(entry => (-entry.value.value, entry.key))
  results = counts.map((variety, plot_count) => {
    standing = adjusted.get(variety).map(adjusted_yield => Standing {
      rank: 1 + best_first.partition_point(entry => entry.value.value > adjusted_yield.value),
      adjusted_yield,
      versus_leader: compare(variety, best_first[0].key),
    })

    VarietyResult { variety, plot_count, standing }
  })

  results.sorted_by(result => (result.standing?.rank else Int.max_value(), result.variety))
}

// Counts the observations of each variety, including those that were planted and have none.
fn count_plots(plots: [Plot], observations: [Observation]) -> Map<Int, Size> {
  var counts = Map<Int, Size>()
  for plot in plots { counts[plot.variety] = 0 }
  for observation in observations { counts.get_or_insert(observation.planting.variety, 0) += 1 }
  counts
}
