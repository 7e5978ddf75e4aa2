// The table of sets, with their counts and averages.

import ./model/fit { Estimate, Fit, Observation }
import ./model/sets { Sets }
import ./ranking { VarietyResult }

pub data SetResult {
  set: Int,
  // The number of its varieties that are ranked.
  variety_count: Size,
  // The number of its plots that the estimates used.
  plot_count: Size,
  // The mean of its ranked varieties' adjusted yields. The error is for the mean true yield of
  // those same varieties. This is none if the set has no used plots. If some set is separated from
  // the leader's, or confounded with it, the averages may include soil that their errors leave out.
  average: Estimate?,
}

// Lists each set that one of these varieties is in, by rising number.
pub fn list_sets(varieties: [VarietyResult], fit: Fit) -> List<SetResult> {
  claim is_set_table(result, varieties, fit)

  plot_counts = count_by_set(fit.observations, fit.sets)
  results = varieties.group_by(row => row.set).map((set, rows) => SetResult {
    set,
    variety_count: rows.count(row => row.standing is not none),
    plot_count: plot_counts.get(set) else 0,
    average: if plot_counts.has(set) { fit.set_average(set) } else { none },
  })

  results.sorted_by(row => row.set)
}

// Those sets are listed once each, and no others. Each has its counts, and has the model's average
// unless it has no used plots.
pub spec fn is_set_table(sets: [SetResult], varieties: [VarietyResult], fit: Fit) -> Bool {
  (every at in 1..sets.size { sets[at - 1].set < sets[at].set })
    and (every row in varieties { sets.any(listed => listed.set == row.set) })
    and every listed in sets {
      varieties.any(row => row.set == listed.set)
        and listed.variety_count
          == varieties.count(row => row.set == listed.set and row.standing is not none)
        and listed.plot_count == count_in(fit.observations, fit.sets, listed.set)
        and (listed.average is none) == (listed.plot_count == 0)
        and if listed.average is some(average) { identical(average, fit.set_average(listed.set)) }
    }
}

fn count_by_set(observations: [Observation], sets: Sets) -> Map<Int, Size> {
  claim every set: Int {
    (result.get(set) else 0) == count_in(observations, sets, set)
  }

  claim every _, count in result { count > 0 }

  var counts = Map<Int, Size>()
  for each in observations { counts.get_or_insert(sets.of(each.planting.variety), 0) += 1 }
  counts
}

spec fn count_in(observations: [Observation], sets: Sets, set: Int) -> Int {
  observations.count(each => sets.of(each.planting.variety) == set)
}

pub proof fn counts_are_of_plantings(observations: [Observation], sets: Sets, set: Int) {
  claim (count_in(observations, sets, set) != 0)
    == observations.map(each => each.planting).any(each => sets.of(each.variety) == set)

  if observations.size > 0 {
    counts_are_of_plantings(observations[..observations.size - 1], sets, set)
  }
}
