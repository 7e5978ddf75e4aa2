// All that an analysis lists without being asked.

import ./comparison { Comparer }
import ./model/fit { Estimate }
import ./plot_table { PlotResult }
import ./ranking { VarietyResult }
import ./set_table { SetResult }

// The soil under one plot, including the stripes along its row and its column.
pub data Patch {
  row: i32,
  column: i32,
  // How much more it yields than the average soil of the used plots. It's none for a plot that's
  // outside their rectangle.
  fertility: Estimate?,
}

// Yields, errors and deviations are all in the unit of the caller's harvests.
pub data Report {
  // Each variety that was planted, best first. Those with no used plots come last.
  varieties: List<VarietyResult>,
  // Each set that has a planted variety, by rising number.
  sets: List<SetResult>,
  // There's a result for each of the caller's plots, in the same order.
  plots: List<PlotResult>,
  // There's a patch for each of the caller's plots, in the same order, even if it was lost.
  fertility_map: List<Patch>,
  // The mean of all the adjusted yields.
  average_yield: F64,
  // The standard deviation of the varieties' true yields, within their sets.
  variety_deviation: F64,
  // The standard deviation of what neither variety nor fertility explains in a plot.
  noise_deviation: F64,
}

pub fn Report.new(take rows: List<PlotResult>, comparer: Comparer) -> Report {
  fit = comparer.fit
  plots = rows.map(row => row.plot)
  varieties = ranking.rank_varieties(plots, comparer)
  Report {
    sets: set_table.list_sets(varieties, fit),
    varieties,
    plots: rows,
    fertility_map: plots.map(plot => {
      Patch { row: plot.row, column: plot.column, fertility: fit.fertility(plot.position()) }
    }),
    average_yield: fit.average_yield(),
    variety_deviation: fit.variety_deviation(),
    noise_deviation: fit.noise_deviation(),
  }
}
