// Finds the plots whose yields look like mistakes.

import ./model/design { Planting }
import ./model/fit { Fit, Observation, has_replication }
import ./model/surface { Direction, Position, Surface, can_show_stripes, cut }

// Chance puts many clean plots over any lower limit. Setting those aside would shrink the noise,
// and so put more over the limit, until most of the trial was suspicious.
const min_limit_to_refit = 3.5

// Three clean plots in four have a smaller surprise than this.
const clean_upper_quartile = 1.15

// Returns the positions of the plots that lie over `limit` standard errors from their predictions.
//
// A bad plot makes its neighbors and its variety's other plots look bad too, and hides lesser
// mistakes by inflating the noise. So the search sets the worst aside, fits again, and repeats.
pub fn find_suspicious(fit: Fit, limit: F64) -> Set<Position> {
  limit_to_refit = max(limit, min_limit_to_refit)
  (dead, drowned) = sort_zeros(fit)
  var suspicious = Set<Position>(), rest = fit_without(fit, dead) else copy fit
  if fit_without(rest, drowned) is some(dry) { (suspicious, rest) = (copy drowned, dry) }

  loop {
    var worst = worst_plots(rest, limit_to_refit)
    if worst.is_empty() { worst = hidden_plots(rest, limit_to_refit) }
    if worst.is_empty() { worst = worst_lone_plots(rest, limit_to_refit) }
    if worst.is_empty() { break }

    suspicious.add_all(worst)
    rest = fit_without(rest, worst) else return heed_majorities(fit, rest, suspicious, limit)
  }

  // A sound plot among bad ones may have been set aside along with them.
  var confirmed = worst_plots(rest, limit)
  sets_left = rest.design.members(rest.sets)
  for observation in fit.observations {
    Planting { position, variety } = observation.planting
    if not suspicious.has(position) { continue }

    // Other sets can show that the ground gives nothing, but not what this set should have given.
    can_judge = drowned.has(position) or sets_left.has(fit.sets.of(variety))
    if not (can_judge and rest.predicts(observation, limit)) { confirmed.add(position) }
  }

  heed_majorities(fit, rest, confirmed, limit)
}

// A prediction leans toward the set's average, so it sides with an odd plot that looks ordinary,
// against others of its variety that agree. This lets those others decide, except about zeros.
// `rest` is the search's last fit.
fn heed_majorities(fit: Fit, rest: Fit, take flagged: Set<Position>, limit: F64) -> Set<Position> {
  for _, group in fit.design.groups {
    plots = group.plots.map(plot => fit.observations[plot]).filter(each => each.harvest != 0.0)
    count = group.plots.size / 2 + 1
    if count == 1 or plots.size < count { continue }

    // If the majority is ordinary too, the prediction has already judged the others by it.
    majority = closest_together(rest, plots, count)
    reading = rest.reading_of(majority)
    if rest.is_ordinary(reading, limit) { continue }
    if not majority.all(each => rest.agrees_with(reading, each, limit)) { continue }

    for each in plots {
      if rest.agrees_with(reading, each, limit) {
        _ = flagged.swap_remove(each.planting.position)
      } else {
        flagged.add(each.planting.position)
      }
    }
  }

  flagged
}

// Returns the `count` plots whose yields span the least, once their soil is allowed for.
fn closest_together(fit: Fit, plots: [Observation], count: Size) -> List<Observation> {
  sorted = plots.map(each => (fit.leveled_harvest(each), each)).sorted_by(pair => pair.0)
  spans = List.filled_by(plots.size - count + 1, at => sorted[at + count - 1].0 - sorted[at].0)
  first = spans.find_min_by(span => span) else panic("there are enough plots")
  sorted[first..first + count].map(pair => pair.1)
}

// Returns none if there's nothing to leave out, or if that would leave no replication.
fn fit_without(fit: Fit, positions: Set<Position>) -> Fit? {
  if positions.is_empty() { return none }

  rest = fit.observations.filter(observation => not positions.has(observation.planting.position))
  if has_replication(rest) { Fit.new(rest, fit.sets, :rough) } else { none }
}

// Returns two kinds of zeros that would mislead the search.
//
// The dead plots are those of the replicated varieties that gave nothing at all. They show neither
// noise nor soil, so beside many of them the ordinary scatter of a living variety would look wrong.
//
// The drowned plots are zeros that follow one another along a row or a column. The soil would be
// fitted to them, and they'd then bear each other out.
fn sort_zeros(fit: Fit) -> (Set<Position>, Set<Position>) {
  failed = fit.design.groups.filter((_, group) => {
    group.plots.size > 1 and group.plots.all(plot => fit.observations[plot].harvest == 0.0)
  })

  var drowned = Set<Position>()
  for line in fit.design.lines() {
    for run in line.split_where(plot => fit.observations[plot].harvest != 0.0) {
      plantings = run.map(plot => fit.observations[plot].planting)
      if run.size > 1 and plantings.count(each => failed.has(each.variety)) <= run.size / 2 {
        drowned.extend(plantings.map(each => each.position))
      }
    }
  }

  // A variety that stood only on drowned ground had no chance to show that it's alive.
  var dead = Set<Position>()
  for _, group in failed {
    positions = group.plots.map(plot => fit.observations[plot].planting.position)
    if not positions.all(position => drowned.has(position)) { dead.extend(positions) }
  }

  (dead, drowned.difference(dead))
}

// Takes no more than a quarter of a variety's plots, rounded up, and none that's less than half as
// surprising as the trial's worst, since the others may only be echoes.
fn worst_plots(fit: Fit, limit: F64) -> Set<Position> {
  surprises = suspicions(fit, limit)
  highest = surprises.max() else panic("a fit has plots")
  var worst = Set<Position>()
  for _, varieties in fit.design.members(fit.sets) {
    var plots = List<Size>(), taken = List<Size>()
    for variety in varieties {
      worst_first = fit.design.group(variety).plots.sorted_by(plot => -surprises[plot])
      plots.extend(worst_first)
      for plot in worst_first.first_items(worst_first.size.ceil_div(4)) {
        if surprises[plot] > limit and surprises[plot] >= highest / 2.0 { taken.push(plot) }
      }
    }

    for plot in settle_small_set(plots, taken, surprises) {
      worst.add(fit.observations[plot].planting.position)
    }
  }

  worst
}

// Only a set's own plots say what it should yield. If it has just two, nothing tells which is the
// wrong one, so both go. If it has more, the least surprising stays, to judge the others by.
fn settle_small_set(plots: [Size], taken: [Size], surprises: [F64]) -> List<Size> {
  if plots.size == 2 and not taken.is_empty() { return copy plots }
  copy taken.sorted_by(plot => -surprises[plot]).first_items(plots.size - 1)
}

// Many gross mistakes inflate the noise until none is over the limit. So this measures the noise by
// the quietest three quarters of the plots. That's rougher, and is only believed if leaving out the
// plots that then stand out halves the trial's scatter.
fn hidden_plots(fit: Fit, limit: F64) -> Set<Position> {
  surprises = fit.surprises()
  sorted = surprises.sorted_by(surprise => surprise)
  lowered_limit = limit * sorted[(sorted.size - 1) * 3 / 4] / clean_upper_quartile
  bar = max(lowered_limit, sorted[sorted.size - 1] / 2.0)
  var standing_out = Set<Position>()
  for plot, observation in fit.observations {
    // Many lone plots that stand out may as well be so many unusual varieties.
    if surprises[plot] > bar and fit.design.group(observation.planting.variety).plots.size > 1 {
      standing_out.add(observation.planting.position)
    }
  }

  if fit_without(fit, standing_out) is some(rest) and rest.scatter() < fit.scatter() / 2.0 {
    worst_plots(fit, lowered_limit).intersection(standing_out)
  } else {
    Set()
  }
}

// A mistake that's alone in its row or column passes for a stripe or a bend in the soil, which then
// looks so uneven that nothing there is surprising. So such plots get no say in how uneven it is.
fn worst_lone_plots(fit: Fit, limit: F64) -> Set<Position> {
  lone = lone_plots(fit.design.plantings.map(planting => planting.position), fit.design.surface)
  others = fit.observations.filter(each => not lone.has(each.planting.position))

  // The soil can be measured with no replication, but not if each set has just one plot.
  set_count = Set.of(others.map(each => fit.sets.of(each.planting.variety))).size
  if lone.is_empty() or others.size <= set_count { return Set() }

  judge = fit.with_ratios_of(Fit.new(others, fit.sets, :rough)) else return Set()
  worst_plots(judge, limit).intersection(lone)
}

// Where most lines have one plot, there are no stripes to hide in. A plot is then only alone if no
// other is within a knot of it.
fn lone_plots(positions: [Position], surface: Surface) -> Set<Position> {
  Set.of(Direction.all.flat_map(direction => {
    var parts = cut(positions, direction, 0)
    if not can_show_stripes(parts.size, positions.size) {
      parts = cut(positions, direction, surface.spacing)
    }

    parts.filter(part => part.size == 1).map(part => part[0])
  }))
}

// Returns the plots' surprises, but zero for those of an exceptional variety. They're only far from
// their predictions because it was pulled toward the average.
fn suspicions(fit: Fit, limit: F64) -> List<F64> {
  var surprises = fit.surprises()
  for variety, group in fit.design.groups {
    if fit.is_exceptional(variety, limit) {
      for plot in group.plots { surprises[plot] = 0.0 }
    }
  }

  surprises
}
