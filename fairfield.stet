// Separates variety performance from fertility patterns in a grid of trial plots.

part proofs/fairfield

import ./comparison { Comparer, Comparison }
import ./layout { Layout, SetLayout, lie_apart, separates_from_members, sets_lie_apart }
import ./model/fit { Fit, is_replicated }
import ./options { Options }
import ./percentage { Percentage, percentage_of }
import ./plot_table {
  PlotResult, accounts_for, has_flags, is_planted, remaining_after, screen_and_fit, used_count,
  used_observations,
}
import ./ranking
import ./report { Report }
import ./screening
import ./set_table
import ./trial { Membership, Plot, Problem }

// An analyzed trial.
pub type Analysis { report: Report, comparer: Comparer, planted: Set<Int> }
  // The model is given the used plots and no others, and the layout that's judged is theirs.
  claim identical(@comparer.fit.observations, used_observations(@report.plots))
  claim set_table.is_set_table(@report.sets, @report.varieties, @comparer.fit)
  claim every row in @report.plots { (row.status is :lost) == (row.plot.harvest is none) }
  claim every variety: Int { @planted.has(variety) == is_planted(@report.plots, variety) }

// Estimates the field's fertility and the varieties' yields together. All are in set 0.
export fn analyze(plots: [Plot], options: Options) -> Analysis fails Problem {
  claim if succeeds {
    analyze_with_sets(plots, [], options) returns same and identical(result, same)
  }

  claim if fails problem {
    analyze_with_sets(plots, [], options) fails same and problem == same
  }

  analyze_with_sets(plots, [], options)
}

// Does the same for varieties in sets. Each is pulled toward its own set's average. A pair may be
// repeated, or name a variety that wasn't planted.
export fn analyze_with_sets(plots: [Plot], pairs: [Membership], options: Options) -> Analysis
    fails Problem {
  spec harvested = plots.filter_map(plot => plot.observation())

  // A trial is refused for its first bad plot, or else for having no replication, or else for its
  // first conflicting pair.
  claim if fails problem {
    if not trial.is_well_formed(plots) {
      trial.is_first_fault(problem, plots)
    } else if problem is :conflicting_sets(variety) {
      is_replicated(harvested) and trial.is_first_conflict(variety, pairs)
    } else {
      problem is :no_replication
    }
  }

  claim if succeeds {
    trial.is_well_formed(plots) and is_replicated(harvested) and trial.is_consistent(pairs)
  }

  // The flags come from the harvested plots, whether or not they're to be excluded. Only taking
  // away the last replicate makes exclusion refuse a trial.
  claim if trial.is_well_formed(plots) and is_replicated(harvested) {
    named = trial.name_sets(pairs).0
    flagged = screening.find_suspicious(Fit.new(harvested, named), options.suspicion_limit)
    remaining = remaining_after(harvested, flagged, options)
    succeeds == (is_replicated(remaining) and trial.is_consistent(pairs))
      and (if fails problem { (problem is :no_replication) == not is_replicated(remaining) })
      and if succeeds {
        has_flags(result.report.plots, flagged)
          and identical(result.comparer.fit.observations, remaining)
      }
  }

  // The model has the caller's sets, and so does the list of varieties.
  claim if succeeds {
    trial.follows(result.comparer.fit.sets, pairs) and every row in result.report.varieties {
      row.set == result.comparer.fit.sets.of(row.variety)
    }
  }

  // Each plot is accounted for, and a harvested one is only left out if it's flagged and the caller
  // asked.
  claim if succeeds { accounts_for(result.report.plots, plots, options) }

  // The estimates and the efficiencies come from the used plots alone, and the minimum is the
  // caller's.
  claim if succeeds {
    identical(result.comparer.fit.observations, used_observations(result.report.plots))
      and identical(
        result.comparer.fit,
        Fit.new(result.comparer.fit.observations, trial.name_sets(pairs).0),
      )
      and identical(result.comparer.layout, Layout.new(result.comparer.fit.design))
      and identical(
        result.comparer.set_layout,
        SetLayout.new(result.comparer.layout, result.comparer.fit.design, result.comparer.fit.sets),
      )
      and identical(result.comparer.min_efficiency, options.min_efficiency)
  }

  // Each planted variety is listed once, with its number of used plots, and is ranked unless that's
  // zero. No other variety is listed.
  claim if succeeds {
    every row in result.report.varieties { is_planted(result.report.plots, row.variety) }
  }

  claim if succeeds {
    every plot in plots {
      result.report.varieties.count(row => row.variety == plot.variety) == 1
    }
  }

  claim if succeeds {
    every row in result.report.varieties {
      row.plot_count == used_count(result.report.plots, row.variety)
        and (row.standing is none) == (row.plot_count == 0)
    }
  }

  // The varieties are listed and ranked by the model's adjusted yields.
  claim if succeeds {
    ranking.is_ranked(result.report.varieties) and every row in result.report.varieties {
      if row.standing is some(standing) {
        identical(standing.adjusted_yield, result.comparer.fit.adjusted_yield(row.variety))
      }
    }
  }

  claim if succeeds {
    set_table.is_set_table(result.report.sets, result.report.varieties, result.comparer.fit)
  }

  // Nothing is said about a leader that `compare` wouldn't say.
  claim if succeeds {
    every row in result.report.varieties {
      if row.standing is some(standing) {
        leader = result.report.varieties[0].variety
        identical(standing.versus_leader, result.compare(row.variety, leader))
      }
    }
  }

  claim if succeeds {
    every row in result.report.varieties {
      every at, leader in result.report.varieties {
        if row.standing is some(standing)
            and ranking.leads(result.report.varieties, at, row.set)
            and result.compare(row.variety, leader.variety) returns answer {
          identical(standing.versus_set_leader, answer)
        }
      }
    }
  }

  trial.check(plots)

  // A conflict is refused last, so the trial first has to be one that's accepted with no sets.
  (sets, conflict) = trial.name_sets(pairs)
  (rows, fit) = screen_and_fit(plots, sets, options)
  if conflict is some(variety) { fail :conflicting_sets(variety) }

  prove every variety: Int {
    ranking.count_of(fit.observations, variety) == used_count(rows, variety)
  } by {
    counts_agree(rows, variety)
  }

  prove every variety: Int {
    is_planted(rows, variety) == plots.any(plot => plot.variety == variety)
      and (used_count(rows, variety) == 0 or is_planted(rows, variety))
  }

  comparer = Comparer.new(fit, options.min_efficiency)
  report = Report.new(plots, rows, comparer)
  planted = Set.of(report.plots.map(row => row.plot.variety))
  prove every variety: Int { planted.has(variety) == is_planted(report.plots, variety) }

  // So `compare` accepts each listed variety.
  prove every row in report.varieties { planted.has(row.variety) }
  Analysis { report, comparer, planted }
}

export fn Analysis.report(self) -> Report {
  claim identical(result, @report)

  @report
}

pub data UnknownVariety { variety: Int }

UnknownVariety is Shown {
  fn text(self) -> Text { "variety {@variety} wasn't planted in this trial" }
}

// Returns how much more variety `a` yields than `b`, or why the trial can't say.
export fn Analysis.compare(self, a: Int, b: Int) -> Comparison fails UnknownVariety {
  spec rows = @report.plots
  spec are_used = [a, b].all(v => rows.any(row => row.status is :used and row.plot.variety == v))
  spec are_apart =
    lie_apart(used_observations(rows).map(each => each.planting), @comparer.layout.ground, a, b)

  claim succeeds == (is_planted(rows, a) and is_planted(rows, b))
  claim if succeeds { identical(result, @comparer.compare(a, b)) }

  claim if succeeds {
    match result {
      :no_plots => not are_used
      :separated => are_used and are_apart
      :confounded(efficiency) => are_used
        and not are_apart
        and identical(efficiency, @comparer.layout.efficiency(a, b))
        and not efficiency >= @comparer.min_efficiency
      :supported(difference) => are_used
        and not are_apart
        and @comparer.layout.efficiency(a, b) >= @comparer.min_efficiency
        and identical(difference, @comparer.fit.difference(a, b))
    }
  }

  if not @planted.has(a) { fail UnknownVariety { variety: a } }
  if not @planted.has(b) { fail UnknownVariety { variety: b } }
  @comparer.compare(a, b)
}

pub data UnknownSet { set: Int }

UnknownSet is Shown {
  fn text(self) -> Text { "set {@set} has no variety that was planted in this trial" }
}

// Returns how much higher set `a`'s average is than `b`'s, or why the trial can't say.
export fn Analysis.compare_sets(self, a: Int, b: Int) -> Comparison fails UnknownSet {
  spec plantings = used_observations(@report.plots).map(each => each.planting)
  spec are_used =
    [a, b].all(set => plantings.any(each => @comparer.fit.sets.of(each.variety) == set))
  spec are_apart = sets_lie_apart(plantings, @comparer.layout.ground, @comparer.fit.sets, a, b)

  claim succeeds == [a, b].all(set => @report.sets.any(row => row.set == set))
  claim if succeeds { (result is :no_plots) == not are_used }
  claim if succeeds and are_used and a == b {
    result is :supported(by) and by.value == 0.0 and by.standard_error == 0.0
  }

  claim if succeeds and are_used and a != b {
    (result is :separated) == are_apart
      and if @comparer.set_layout.members[a] is [first]
          and @comparer.set_layout.members[b] is [second] {
            identical(result, @comparer.compare(first, second))
          } else if result is :supported(difference) {
            @comparer.set_layout.efficiency(a, b) >= @comparer.min_efficiency
              and identical(difference, @comparer.fit.set_difference(a, b))
          } else if result is :confounded(efficiency) {
            identical(efficiency, @comparer.set_layout.efficiency(a, b))
              and not efficiency >= @comparer.min_efficiency
          } else {
            are_apart
          }
  }

  if not @report.sets.any(row => row.set == a) { fail UnknownSet { set: a } }
  if not @report.sets.any(row => row.set == b) { fail UnknownSet { set: b } }
  @comparer.compare_sets(a, b)
}

// Returns a variety's adjusted yield as a percentage of a set's average, or why there's none to
// give. The variety may be in the set.
export fn Analysis.percentage(self, variety: Int, set: Int) -> Percentage
    fails UnknownVariety | UnknownSet {
  spec rows = @report.plots
  spec plantings = used_observations(rows).map(each => each.planting)
  spec are_used = plantings.any(each => each.variety == variety)
    and plantings.any(each => @comparer.fit.sets.of(each.variety) == set)
  spec are_apart = any each in plantings {
    @comparer.fit.sets.of(each.variety) == set
      and lie_apart(plantings, @comparer.layout.ground, variety, each.variety)
  }

  claim succeeds == (is_planted(rows, variety) and @report.sets.any(row => row.set == set))
  claim if fails problem {
    match problem {
      UnknownVariety(unknown) => unknown.variety == variety and not is_planted(rows, variety)
      UnknownSet(unknown) => unknown.set == set and is_planted(rows, variety)
    }
  }

  claim if succeeds { (result is :no_plots) == not are_used }
  claim if succeeds and are_used { (result is :separated) == are_apart }
  claim if succeeds {
    @report.sets.first_where(row => row.set == set) is some(row)
      and identical(result, percentage_of(@comparer, variety, row))
  }

  // No percentage is infinite, or is of an average that the report can't tell from zero.
  claim if succeeds and result is :supported(percent) {
    percent.value.is_finite()
      and percent.standard_error.is_finite()
      and @report.sets.first_where(row => row.set == set)?.average is some(average)
      and average.value > 2.0 * average.standard_error
  }

  // A percentage is no way around `compare`. If the set has just one other variety, it would give
  // away their difference.
  claim every other: Int {
    if succeeds
        and result is :supported(_)
        and other != variety
        and @comparer.set_layout.members.get(set) is some(members)
        and (members == [other] or members == [variety, other] or members == [other, variety])
        and @comparer.compare(variety, other) returns answer {
      answer is :supported(_)
    }
  }

  if not @planted.has(variety) { fail UnknownVariety { variety } }
  listed = @report.sets.first_where(row => row.set == set) else fail UnknownSet { set }

  prove identical(plantings, @comparer.layout.plantings)
  prove (listed.average is not none)
      == plantings.any(each => @comparer.fit.sets.of(each.variety) == set) by {
    set_table.counts_are_of_plantings(@comparer.fit.observations, @comparer.fit.sets, set)
  }

  prove @comparer.fit.design.groups.has(variety) == plantings.any(each => each.variety == variety)
  prove if are_used
      and @comparer.set_layout.separates_variety(@comparer.layout, variety, set) returns answer {
    answer == are_apart
  } by {
    separates_from_members(@comparer.set_layout, @comparer.layout, @comparer.fit.sets, variety, set)
  }

  percentage_of(@comparer, variety, listed)
}
