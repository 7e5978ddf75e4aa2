// The plots and sets that a caller passes in, and the checks that they have to pass.

import ./model/design { Planting }
import ./model/fit { Observation, is_replicated }
import ./model/sets { Sets }
import ./model/surface { Position }

pub data Plot {
  row: i32,
  column: i32,
  variety: Int,
  // The plot's yield, in any unit, or none if the plot was lost. Zero means that it was harvested
  // and gave nothing.
  harvest: F64?,
}

// Puts a variety in a set, such as a maturity or a family. One that no pair names is in set 0.
pub data Membership { variety: Int, set: Int }

// An adjusted yield can exceed every harvest, so this leaves room for it in an F64.
const max_harvest = 1e300

// Why a trial can't be analyzed. Plots are named by their index in the caller's list.
pub type Problem =
  // The harvest is negative, not a number, or over 1e300.
  | bad_harvest(Size)
  // An earlier plot has the same row and column.
  | repeated_position(Size)
  // No variety has two usable plots, so plot noise can't be told from variety differences.
  | no_replication
  // This variety was given two different sets.
  | conflicting_sets(Int)

Problem is Shown {
  fn text(self) -> Text {
    match self {
      :bad_harvest(index) =>
        "the plot at index {index} has a yield that's negative, not a number or over 1e300"
      :repeated_position(index) =>
        "the plot at index {index} has the same row and column as an earlier one"
      :no_replication => "no variety has two usable plots, so noise can't be estimated"
      :conflicting_sets(variety) => "variety {variety} was given two different sets"
    }
  }
}

pub fn Plot.position(self) -> Position { Position { row: @row, column: @column } }

// Returns none for a lost plot.
pub fn Plot.observation(self) -> Observation? {
  claim identical(result?.harvest, @harvest)
  claim if result is some(observation) {
    observation.planting.variety == @variety
      and observation.planting.position == Position { row: @row, column: @column }
  }

  Observation {
    planting: Planting { position: @position(), variety: @variety },
    harvest: try @harvest,
  }
}

// Each yield could be real, and no two plots share a position.
pub spec fn is_well_formed(plots: [Plot]) -> Bool {
  every index in 0..plots.size {
    not has_bad_harvest(plots[index]) and not repeats_position(plots, index)
  }
}

// The problem names a plot that has that fault, and no earlier plot has any.
spec fn is_first_fault(problem: Problem, plots: [Plot]) -> Bool {
  match problem {
    :bad_harvest(index) =>
      index < plots.size and has_bad_harvest(plots[index]) and is_well_formed(plots[..index])
    :repeated_position(index) =>
      index < plots.size and repeats_position(plots, index) and is_well_formed(plots[..index])
    :no_replication | :conflicting_sets(_) => false
  }
}

spec fn has_bad_harvest(plot: Plot) -> Bool {
  plot.harvest is some(harvest) and (harvest.is_nan() or harvest < 0.0 or harvest > 1e300)
}

spec fn repeats_position(plots: [Plot], index: Int) -> Bool {
  0 <= index < plots.size and any earlier in 0..index {
    plots[earlier].row == plots[index].row and plots[earlier].column == plots[index].column
  }
}

pub fn check(plots: [Plot]) fails Problem {
  claim succeeds == is_well_formed(plots)
  claim if fails problem { is_first_fault(problem, plots) }

  var positions = Set<Position>()
  for index, plot in plots {
    invariant is_well_formed(plots[..index])
    invariant every position: Position {
      positions.has(position) == any earlier in 0..index {
        plots[earlier].row == position.row and plots[earlier].column == position.column
      }
    }

    prove positions.has(plot.position()) == repeats_position(plots, index)

    // Records often mark a lost plot with NaN or a number such as -9, which mustn't pass as a
    // yield.
    if plot.harvest is some(harvest) and not 0.0 <= harvest <= max_harvest {
      fail :bad_harvest(index)
    }

    if positions.has(plot.position()) { fail :repeated_position(index) }
    positions.add(plot.position())
  }
}

// No variety is given two different sets.
pub spec fn is_consistent(pairs: [Membership]) -> Bool {
  every index in 0..pairs.size { not conflicts(pairs, index) }
}

// The variety is that of the first pair that disagrees with an earlier one.
spec fn is_first_conflict(variety: Int, pairs: [Membership]) -> Bool {
  any index in 0..pairs.size {
    pairs[index].variety == variety and conflicts(pairs, index) and is_consistent(pairs[..index])
  }
}

spec fn conflicts(pairs: [Membership], index: Int) -> Bool {
  0 <= index < pairs.size and any earlier in 0..index {
    pairs[earlier].variety == pairs[index].variety and pairs[earlier].set != pairs[index].set
  }
}

// Each variety is in the set that the pairs give it, or in set 0 if they give none.
pub spec fn follows(sets: Sets, pairs: [Membership]) -> Bool {
  (every pair in pairs { sets.of(pair.variety) == pair.set }) and every variety: Int {
    sets.of(variety) == 0 or pairs.any(pair => pair.variety == variety)
  }
}

// Returns the sets. If the pairs conflict, it returns no sets and the variety at fault.
pub fn name_sets(pairs: [Membership]) -> (Sets, Int?) {
  claim (result.1 is none) == is_consistent(pairs)
  claim match result.1 {
    none => follows(result.0, pairs)
    some(variety) => is_first_conflict(variety, pairs) and result.0.named.is_empty()
  }

  var named = Map<Int, Int>()
  for index, pair in pairs {
    invariant is_consistent(pairs[..index])
    invariant every earlier in pairs[..index] { named.get(earlier.variety) == earlier.set }
    invariant every variety, _ in named { pairs[..index].any(each => each.variety == variety) }

    prove conflicts(pairs, index) == (named.get(pair.variety) is some(set) and set != pair.set)
    if named.get_or_insert(pair.variety, pair.set) != pair.set { return (Sets {}, pair.variety) }
  }

  (Sets { named }, none)
}

// A trial is refused for its first bad plot, or else for having no replication, or else for its
// first conflicting pair.
pub spec fn is_first_problem(problem: Problem, plots: [Plot], pairs: [Membership]) -> Bool {
  if not is_well_formed(plots) {
    is_first_fault(problem, plots)
  } else if problem is :conflicting_sets(variety) {
    is_replicated(plots.filter_map(plot => plot.observation()))
      and is_first_conflict(variety, pairs)
  } else {
    problem is :no_replication
  }
}
