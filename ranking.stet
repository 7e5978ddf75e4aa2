// The table of varieties, with their plot counts and ranks.

import ./comparison { Comparison }
import ./model/fit { Estimate, Fit, Observation }
import ./trial { Plot }

pub data Standing {
  // This is 1 for the highest adjusted yield. Exact ties share a rank.
  rank: Size,
  // What the variety would yield on the trial's average soil.
  adjusted_yield: Estimate,
  // How it compares with the first variety in the list. A rank is a comparison too, and means
  // little unless this is supported.
  versus_leader: Comparison,
}

pub data VarietyResult {
  variety: Int,
  // The number of its plots that the estimates used.
  plot_count: Size,
  // This is none if the variety has no used plots.
  standing: Standing?,
}

// Lists each variety once, best first. Those with no used plots come last.
pub fn rank_varieties(
  plots: [Plot],
  fit: Fit,
  compare: fn(Int, Int) -> Comparison,
) -> List<VarietyResult> {
  claim every plot in plots { result.count(row => row.variety == plot.variety) == 1 }
  claim every row in result { row.plot_count == count_of(fit.observations, row.variety) }
  claim every row in result { (row.standing is none) == (row.plot_count == 0) }

  counts = count_plots(plots, fit.observations)
  var adjusted = Map<Int, Estimate>()
  for variety, count in counts {
    invariant every other, total in counts {
      adjusted.has(other) == (total > 0 and not _rest.has(other))
    }

    if count > 0 { adjusted[variety] = fit.adjusted_yield(variety) }
  }

  best_first = adjusted.entry_list().sorted_by(entry => (-entry.value.value, entry.key))
  results = counts.map((variety, plot_count) => {
    standing = adjusted.get(variety).map(adjusted_yield => Standing {
      rank: 1 + best_first.partition_point(entry => entry.value.value > adjusted_yield.value),
      adjusted_yield,
      versus_leader: compare(variety, best_first[0].key),
    })

    VarietyResult { variety, plot_count, standing }
  })

  results.sorted_by(row => (row.standing?.rank else Int.max_value(), row.variety))
}

// Counts the observations of each variety, including those that were planted and have none.
fn count_plots(plots: [Plot], observations: [Observation]) -> Map<Int, Size> {
  claim every plot in plots { result.has(plot.variety) }
  claim every variety, count in result { count == count_of(observations, variety) }

  var counts = Map<Int, Size>()
  for plot in plots { counts[plot.variety] = 0 }
  for observation in observations { counts.get_or_insert(observation.planting.variety, 0) += 1 }
  counts
}

pub spec fn count_of(observations: [Observation], variety: Int) -> Int {
  observations.count(observation => observation.planting.variety == variety)
}
