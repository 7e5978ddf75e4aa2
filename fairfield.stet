// Separates variety performance from fertility patterns in a grid of trial plots.

import ./model/fit { Estimate, Fit }
import ./ranking { VarietyResult }
import ./trial { Plot, Problem }

// The soil under one plot.
pub data Patch {
  row: i32,
  column: i32,
  // How much more it yields than the average soil of the used plots. It's none for a plot that's
  // outside their rectangle.
  fertility: Estimate?,
}

// Yields, errors and deviations are all in the unit of the caller's harvests.
pub data Report {
  // Each variety that was planted, best first. Those with no used plots come last.
  varieties: List<VarietyResult>,
  // There's a patch for each of the caller's plots, in the same order, even if it was lost.
  fertility_map: List<Patch>,
  // The yield of an average variety on average soil, which adjusted yields are pulled toward.
  average_yield: F64,
  // The standard deviation of the varieties' true yields.
  variety_deviation: F64,
  // The standard deviation of what neither variety nor fertility explains in a plot.
  noise_deviation: F64,
}

// An analyzed trial.
pub type Analysis { report: Report, fit: Fit }

// Estimates the field's fertility and the varieties' yields together.
export fn analyze(plots: [Plot]) -> Analysis fails Problem {
  trial.check(plots)
  fit = Fit.new(plots.filter_map(plot => plot.observation()))
  report = Report {
    varieties: ranking.rank_varieties(plots, fit),
    fertility_map: plots.map(plot => {
      Patch { row: plot.row, column: plot.column, fertility: fit.fertility(plot.position()) }
    }),
    average_yield: fit.average_yield(),
    variety_deviation: fit.variety_deviation(),
    noise_deviation: fit.noise_deviation(),
  }

  Analysis { report, fit }
}

export fn Analysis.report(self) -> Report { @report }
