// The table of plots, which says which are flagged and which are used.

import ./model/fit { Fit, Observation, has_replication, is_replicated }
import ./model/sets { Sets }
import ./model/surface { Position }
import ./options { Options }
import ./screening
import ./trial { Plot, Problem }

pub type PlotStatus =
  // Its harvest went into the estimates.
  | used
  // It has no harvest.
  | lost
  // It's suspicious, and the caller asked to exclude such plots.
  | excluded

pub data PlotResult { plot: Plot, status: PlotStatus, is_suspicious: Bool }

// Decides which plots to use, and fits the model to them.
pub fn screen_and_fit(plots: [Plot], sets: Sets, options: Options) -> (List<PlotResult>, Fit)
    fails Problem {
  claim if succeeds {
    identical(result.1.observations, used_observations(result.0))
      and identical(result.1, Fit.new(result.1.observations, sets))
  }

  claim if succeeds { accounts_for(result.0, plots, options) }
  claim if fails problem { problem is :no_replication }

  spec harvested = plots.filter_map(plot => plot.observation())
  claim if is_replicated(harvested) {
    flagged = screening.find_suspicious(Fit.new(harvested, sets), options.suspicion_limit)
    remaining = remaining_after(harvested, flagged, options)
    succeeds == is_replicated(remaining)
      and if succeeds {
        has_flags(result.0, flagged) and identical(result.1.observations, remaining)
      }
  } else {
    fails
  }

  full_fit = fit_trial(plots.filter_map(plot => plot.observation()), sets)
  suspicious = screening.find_suspicious(full_fit, options.suspicion_limit)
  var rows = List<PlotResult>(), kept = List<Observation>()
  for index, plot in plots {
    invariant rows.any(row => row.status is :excluded)
      or identical(kept, plots[..index].filter_map(p => p.observation()))
    invariant identical(
      kept,
      remaining_after(plots[..index].filter_map(p => p.observation()), suspicious, options),
    )
    invariant has_flags(rows, suspicious)

    row = plot_result(plot, suspicious.has(plot.position()), options)
    if row.status is :used and plot.observation() is some(observation) { kept.push(observation) }
    rows.push(row)
  }

  if rows.any(row => row.status is :excluded) {
    (rows, fit_trial(kept, sets))
  } else {
    (rows, full_fit)
  }
}

fn fit_trial(take observations: List<Observation>, sets: Sets) -> Fit fails Problem {
  if not has_replication(observations) { fail :no_replication }
  Fit.new(observations, sets)
}

fn plot_result(plot: Plot, is_suspicious: Bool, options: Options) -> PlotResult {
  if plot.harvest is none {
    return PlotResult { plot, status: :lost, is_suspicious: false }
  }

  is_excluded = is_suspicious and options.exclude_suspicious
  PlotResult { plot, status: if is_excluded { :excluded } else { :used }, is_suspicious }
}

pub spec fn accounts_for(rows: [PlotResult], plots: [Plot], options: Options) -> Bool {
  rows.size == plots.size and every index, row in rows {
    identical(row.plot, plots[index])
      and (row.status is :lost) == (row.plot.harvest is none)
      and (row.status is :excluded) == (row.is_suspicious and options.exclude_suspicious)
  }
}

pub spec fn has_flags(rows: [PlotResult], flagged: Set<Position>) -> Bool {
  every row in rows {
    row.is_suspicious == (row.plot.harvest is not none and flagged.has(row.plot.position()))
  }
}

pub spec fn remaining_after(
  harvested: [Observation],
  flagged: Set<Position>,
  options: Options,
) -> [Observation] {
  harvested.filter(each => not (options.exclude_suspicious and flagged.has(each.planting.position)))
}

pub spec fn used_observations(rows: [PlotResult]) -> [Observation] {
  rows.filter_map(row => if row.status is :used { row.plot.observation() } else { none })
}

pub spec fn used_count(rows: [PlotResult], variety: Int) -> Int {
  rows.count(row => row.status is :used and row.plot.variety == variety)
}

pub spec fn is_planted(rows: [PlotResult], variety: Int) -> Bool {
  rows.any(row => row.plot.variety == variety)
}
