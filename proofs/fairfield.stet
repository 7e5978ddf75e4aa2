// A law about two calls of `analyze_with_sets`, and the lemmas that its proofs use.

part of fairfield

// Listing lost plots changes no estimate: they all come from the fit and the layouts.
pub proof fn lost_plots_change_nothing(
  plots: [Plot],
  others: [Plot],
  pairs: [Membership],
  options: Options,
) {
  require identical(others, plots.filter(plot => plot.harvest is not none))
  claim if analyze_with_sets(plots, pairs, options) returns listed
      and analyze_with_sets(others, pairs, options) returns unlisted {
    identical(listed.comparer, unlisted.comparer)
  }

  same_harvests(plots)
}

proof fn same_harvests(plots: [Plot]) {
  claim identical(
    plots.filter(plot => plot.harvest is not none).filter_map(plot => plot.observation()),
    plots.filter_map(plot => plot.observation()),
  )

  if plots.size > 0 { same_harvests(plots[..plots.size - 1]) }
}

proof fn counts_agree(rows: [PlotResult], variety: Int) {
  require every row in rows {
    if row.status is :used { row.plot.harvest is not none }
  }

  claim ranking.count_of(used_observations(rows), variety) == used_count(rows, variety)

  if rows.size > 0 { counts_agree(rows[..rows.size - 1], variety) }
}
