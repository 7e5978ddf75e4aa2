// Separates variety performance from fertility patterns in a grid of trial plots.

part proofs/fairfield

import ./comparison { Comparer, Comparison }
import ./layout { Layout, SetLayout, lie_apart, separates_from_members, sets_lie_apart }
import ./model/fit { Fit, is_replicated }
import ./options { Options }
import ./percentage { Percentage, percentage_of }
import ./plot_table {
  PlotResult, accounts_for, has_flags, is_planted, remaining_after, screen_and_fit, used_count,
  used_observations,
}
import ./ranking
import ./report { Report }
import ./screening
import ./set_table
import ./trial { Membership, Plot, Problem }

// Estimates the field's fertility and the varieties' yields together. All are in set 0.
export fn analyze(plots: [Plot], options: Options) -> Analysis fails Problem {
  claim if succeeds {
    analyze_with_sets(plots, [], options) returns same and identical(result, same)
  }

  claim if fails problem {
    analyze_with_sets(plots, [], options) fails same and problem == same
  }

  analyze_with_sets(plots, [], options)
}

// Does the same for varieties in sets. Each is pulled toward its own set's average. A pair may be
// repeated, or name a variety that wasn't planted.
export fn analyze_with_sets(plots: [Plot], pairs: [Membership], options: Options) -> Analysis
    fails Problem {
  spec harvested = plots.filter_map(plot => plot.observation())
  spec named = trial.name_sets(pairs).0
  spec can_screen = trial.is_well_formed(plots) and is_replicated(harvested)

  // A refusal is for the first problem, and an analysis accounts for every plot.
  claim if fails problem { trial.is_first_problem(problem, plots, pairs) }
  claim if succeeds {
    can_screen and accounts_for(result.report.plots, plots, options)
  }

  // The flags come from the harvested plots, whether or not they're to be excluded. Only taking
  // away the last replicate makes exclusion refuse a trial.
  claim if can_screen {
    flagged = screening.find_suspicious(Fit.new(harvested, named), options.suspicion_limit)
    remaining = remaining_after(harvested, flagged, options)
    succeeds == (is_replicated(remaining) and trial.is_consistent(pairs))
      and (if fails problem { (problem is :no_replication) == not is_replicated(remaining) })
      and if succeeds {
        has_flags(result.report.plots, flagged)
          and identical(result.comparer.fit.observations, remaining)
      }
  }

  // The model has the caller's sets and minimum. The claims on Analysis say the rest.
  claim if succeeds {
    fit = Fit.new(result.comparer.fit.observations, named)
    trial.follows(fit.sets, pairs)
      and identical(result.comparer, Comparer.new(fit, options.min_efficiency))
  }

  trial.check(plots)

  // A conflict is refused last, so the trial first has to be one that's accepted with no sets.
  (sets, conflict) = trial.name_sets(pairs)
  (rows, fit) = screen_and_fit(plots, sets, options)
  if conflict is some(variety) { fail :conflicting_sets(variety) }

  Analysis.new(rows, Comparer.new(fit, options.min_efficiency))
}

// An analyzed trial.
pub type Analysis { report: Report, comparer: Comparer, planted: Set<Int> }
  // The model is given the used plots and no others.
  claim identical(@comparer.fit.observations, used_observations(@report.plots))
  claim every row in @report.plots { (row.status is :lost) == (row.plot.harvest is none) }
  claim every variety: Int { @planted.has(variety) == is_planted(@report.plots, variety) }

  // Each planted variety is listed once, with its number of used plots. No other is listed.
  claim every each in @report.plots {
    @report.varieties.count(row => row.variety == each.plot.variety) == 1
  }

  claim every row in @report.varieties {
    is_planted(@report.plots, row.variety)
      and row.plot_count == used_count(@report.plots, row.variety)
  }

  claim ranking.is_ranked(@report.varieties)
  claim ranking.has_answers_of(@report.varieties, @comparer)
  claim set_table.is_set_table(@report.sets, @report.varieties, @comparer.fit)

fn Analysis.new(take rows: List<PlotResult>, take comparer: Comparer) -> Analysis {
  proved require identical(comparer.fit.observations, used_observations(rows))
  proved require every row in rows { (row.status is :lost) == (row.plot.harvest is none) }
  claim identical(result.report.plots, rows) and identical(result.comparer, comparer)

  prove every variety: Int {
    ranking.count_of(comparer.fit.observations, variety) == used_count(rows, variety)
  } by {
    counts_agree(rows, variety)
  }

  prove every variety: Int { used_count(rows, variety) == 0 or is_planted(rows, variety) }

  planted = Set.of(rows.map(row => row.plot.variety))
  prove every variety: Int { planted.has(variety) == is_planted(rows, variety) }
  Analysis { report: Report.new(rows, comparer), comparer, planted }
}

export fn Analysis.report(self) -> Report {
  claim identical(result, @report)

  // Nothing is said about a leader that `compare` wouldn't say.
  claim every row in result.varieties {
    if row.standing is some(standing)
        and @compare(row.variety, result.varieties[0].variety) returns answer {
      identical(standing.versus_leader, answer)
    }
  }

  claim every row in result.varieties {
    every at, leader in result.varieties {
      if row.standing is some(standing)
          and ranking.leads(result.varieties, at, row.set)
          and @compare(row.variety, leader.variety) returns answer {
        identical(standing.versus_set_leader, answer)
      }
    }
  }

  @report
}

pub data UnknownVariety { variety: Int }

UnknownVariety is Shown {
  fn text(self) -> Text { "variety {@variety} wasn't planted in this trial" }
}

// Returns how much more variety `a` yields than `b`, or why the trial can't say.
export fn Analysis.compare(self, a: Int, b: Int) -> Comparison fails UnknownVariety {
  spec layout = @comparer.layout
  spec rows = @report.plots
  spec are_used = [a, b].all(v => rows.any(row => row.status is :used and row.plot.variety == v))
  spec are_apart =
    lie_apart(used_observations(rows).map(each => each.planting), layout.ground, a, b)

  claim succeeds == (is_planted(rows, a) and is_planted(rows, b))
  claim if succeeds { identical(result, @comparer.compare(a, b)) }

  claim if succeeds {
    match result {
      :no_plots => not are_used
      :separated => are_used and are_apart
      :confounded(efficiency) => are_used
        and not are_apart
        and identical(efficiency, layout.efficiency(a, b))
        and not efficiency >= @comparer.min_efficiency
      :supported(difference) => are_used
        and not are_apart
        and layout.efficiency(a, b) >= @comparer.min_efficiency
        and identical(difference, @comparer.fit.difference(a, b))
    }
  }

  if not @planted.has(a) { fail UnknownVariety { variety: a } }
  if not @planted.has(b) { fail UnknownVariety { variety: b } }
  @comparer.compare(a, b)
}

pub data UnknownSet { set: Int }

UnknownSet is Shown {
  fn text(self) -> Text { "set {@set} has no variety that was planted in this trial" }
}

// Returns how much higher set `a`'s average is than `b`'s, or why the trial can't say.
export fn Analysis.compare_sets(self, a: Int, b: Int) -> Comparison fails UnknownSet {
  spec fit = @comparer.fit
  spec set_layout = @comparer.set_layout
  spec plantings = used_observations(@report.plots).map(each => each.planting)
  spec are_used = [a, b].all(set => plantings.any(each => fit.sets.of(each.variety) == set))
  spec are_apart = sets_lie_apart(plantings, @comparer.layout.ground, fit.sets, a, b)

  claim succeeds == [a, b].all(set => @report.sets.any(row => row.set == set))
  claim if succeeds { (result is :no_plots) == not are_used }
  claim if succeeds and are_used and a == b {
    result is :supported(by) and by.value == 0.0 and by.standard_error == 0.0
  }

  claim if succeeds and are_used and a != b {
    (result is :separated) == are_apart
      and if set_layout.members[a] is [first] and set_layout.members[b] is [second] {
        identical(result, @comparer.compare(first, second))
      } else if result is :supported(difference) {
        set_layout.efficiency(a, b) >= @comparer.min_efficiency
          and identical(difference, fit.set_difference(a, b))
      } else if result is :confounded(efficiency) {
        identical(efficiency, set_layout.efficiency(a, b))
          and not efficiency >= @comparer.min_efficiency
      } else {
        are_apart
      }
  }

  if not @report.sets.any(row => row.set == a) { fail UnknownSet { set: a } }
  if not @report.sets.any(row => row.set == b) { fail UnknownSet { set: b } }
  @comparer.compare_sets(a, b)
}

// Returns a variety's adjusted yield as a percentage of a set's average, or why there's none to
// give. The variety may be in the set.
export fn Analysis.percentage(self, variety: Int, set: Int) -> Percentage
    fails UnknownVariety | UnknownSet {
  spec fit = @comparer.fit
  spec layout = @comparer.layout
  spec set_layout = @comparer.set_layout
  spec rows = @report.plots
  spec plantings = used_observations(rows).map(each => each.planting)
  spec are_used = plantings.any(each => each.variety == variety)
    and plantings.any(each => fit.sets.of(each.variety) == set)
  spec are_apart = any each in plantings {
    fit.sets.of(each.variety) == set and lie_apart(plantings, layout.ground, variety, each.variety)
  }

  claim succeeds == (is_planted(rows, variety) and @report.sets.any(row => row.set == set))
  claim if fails problem {
    match problem {
      UnknownVariety(unknown) => unknown.variety == variety and not is_planted(rows, variety)
      UnknownSet(unknown) => unknown.set == set and is_planted(rows, variety)
    }
  }

  claim if succeeds { (result is :no_plots) == not are_used }
  claim if succeeds and are_used { (result is :separated) == are_apart }
  claim if succeeds {
    @report.sets.first_where(row => row.set == set) is some(row)
      and identical(result, percentage_of(@comparer, variety, row))
  }

  // No percentage is infinite, or is of an average that the report can't tell from zero.
  claim if succeeds and result is :supported(percent) {
    percent.value.is_finite()
      and percent.standard_error.is_finite()
      and @report.sets.first_where(row => row.set == set)?.average is some(average)
      and average.value > 2.0 * average.standard_error
  }

  // A percentage is no way around `compare`. If the set has just one other variety, it would give
  // away their difference.
  claim every other: Int {
    if succeeds
        and result is :supported(_)
        and other != variety
        and set_layout.members.get(set) is some(members)
        and (members == [other] or members == [variety, other] or members == [other, variety])
        and @comparer.compare(variety, other) returns answer {
      answer is :supported(_)
    }
  }

  if not @planted.has(variety) { fail UnknownVariety { variety } }
  listed = @report.sets.first_where(row => row.set == set) else fail UnknownSet { set }

  prove identical(plantings, layout.plantings)
  prove (listed.average is not none) == plantings.any(each => fit.sets.of(each.variety) == set) by {
    set_table.counts_are_of_plantings(fit.observations, fit.sets, set)
  }

  prove fit.design.groups.has(variety) == plantings.any(each => each.variety == variety)
  prove if are_used and set_layout.separates_variety(layout, variety, set) returns answer {
    answer == are_apart
  } by {
    separates_from_members(set_layout, layout, fit.sets, variety, set)
  }

  percentage_of(@comparer, variety, listed)
}
