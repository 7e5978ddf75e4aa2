// The table of sets, with their counts and averages.

import ./model/fit { Estimate, Fit }
import ./ranking { VarietyResult }

pub data SetResult {
  set: Int,
  // The number of its varieties that are ranked.
  variety_count: Size,
  // The number of its plots that the estimates used.
  plot_count: Size,
  // The mean of its ranked varieties' adjusted yields. The error is for the mean true yield of
  // those same varieties. This is none if the set has no used plots.
  average: Estimate?,
}

// Lists each set that one of these varieties is in, by rising number.
pub fn list_sets(varieties: [VarietyResult], fit: Fit) -> List<SetResult> {
  results = varieties.group_by(row => row.set).map((set, rows) => {
    plot_count = rows.sum(row => row.plot_count)
    SetResult {
      set,
      variety_count: rows.count(row => row.standing is not none),
      plot_count,
      average: if plot_count > 0 { fit.set_average(set) } else { none },
    }
  })

  results.sorted_by(row => row.set)
}
