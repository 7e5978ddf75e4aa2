// Chooses the plots that one round of the search sets aside.

import ../model/fit { Fit }
import ../model/surface { Direction, Position, Surface, can_show_stripes, cut }
import ./agreement { surprises_beyond_merit }

// Three clean plots in four have a smaller surprise than this.
const clean_upper_quartile = 1.15

// Returns no plots once nothing looks wrong. The last two ways of looking each cost another fit, so
// they're only tried if those before them find nothing.
pub fn next_round(fit: Fit, limit: F64) -> Set<Position> {
  var worst = worst_plots(fit, limit)
  if worst.is_empty() { worst = hidden_plots(fit, limit) }
  if worst.is_empty() { worst = worst_lone_plots(fit, limit) }
  worst
}

// Takes no more than a quarter of a variety's plots, rounded up, and none that's less than half as
// surprising as the trial's worst, since the others may only be echoes.
pub fn worst_plots(fit: Fit, limit: F64) -> Set<Position> {
  surprises = surprises_beyond_merit(fit, limit)
  highest = surprises.max() else panic("a fit has plots")
  var worst = Set<Position>()
  for _, varieties in fit.design.members(fit.sets) {
    var plots = List<Size>(), taken = List<Size>()
    for variety in varieties {
      worst_first = fit.design.group(variety).plots.sorted_by(plot => -surprises[plot])
      plots.extend(worst_first)
      for plot in worst_first.first_items(worst_first.size.ceil_div(4)) {
        if surprises[plot] > limit and surprises[plot] >= highest / 2.0 { taken.push(plot) }
      }
    }

    for plot in settle_small_set(plots, taken, surprises) {
      worst.add(fit.observations[plot].planting.position)
    }
  }

  worst
}

// Only a set's own plots say what it should yield. If it has just two, nothing tells which is the
// wrong one, so both go. If it has more, the least surprising stays, to judge the others by.
fn settle_small_set(plots: [Size], taken: [Size], surprises: [F64]) -> List<Size> {
  if plots.size == 2 and not taken.is_empty() { return copy plots }
  copy taken.sorted_by(plot => -surprises[plot]).first_items(plots.size - 1)
}

// Many gross mistakes inflate the noise until none is over the limit. So this measures the noise by
// the quietest three quarters of the plots. That's rougher, and is only believed if leaving out the
// plots that then stand out halves the trial's scatter.
fn hidden_plots(fit: Fit, limit: F64) -> Set<Position> {
  surprises = fit.surprises()
  sorted = surprises.sorted_by(surprise => surprise)
  lowered_limit = limit * sorted[(sorted.size - 1) * 3 / 4] / clean_upper_quartile
  bar = max(lowered_limit, sorted[sorted.size - 1] / 2.0)
  var standing_out = Set<Position>()
  for plot, observation in fit.observations {
    // Many unreplicated plots that stand out may as well be so many unusual varieties.
    if surprises[plot] > bar and fit.design.group(observation.planting.variety).plots.size > 1 {
      standing_out.add(observation.planting.position)
    }
  }

  if fit.without(standing_out) is some(rest) and rest.scatter() < fit.scatter() / 2.0 {
    worst_plots(fit, lowered_limit).intersection(standing_out)
  } else {
    Set()
  }
}

// A mistake that's alone in its row or column passes for a stripe or a bend in the soil, which then
// looks so uneven that nothing there is surprising. So such plots get no say in how uneven it is.
fn worst_lone_plots(fit: Fit, limit: F64) -> Set<Position> {
  lone = lone_plots(fit.design.plantings.map(planting => planting.position), fit.design.surface)
  others = fit.observations.filter(each => not lone.has(each.planting.position))

  // The soil can be measured with no replication, but not if each set has just one plot.
  set_count = Set.of(others.map(each => fit.sets.of(each.planting.variety))).size
  if lone.is_empty() or others.size <= set_count { return Set() }

  judge = fit.with_ratios_of(Fit.new(others, fit.sets, :rough)) else return Set()
  worst_plots(judge, limit).intersection(lone)
}

// A lone plot is the only one in its row, or in its column. But where most lines have one plot,
// there are no stripes to hide in, and a plot is only lone if no other is within a knot of it.
fn lone_plots(positions: [Position], surface: Surface) -> Set<Position> {
  Set.of(Direction.all.flat_map(direction => {
    var parts = cut(positions, direction, 0)
    if not can_show_stripes(parts.size, positions.size) {
      parts = cut(positions, direction, surface.spacing)
    }

    parts.filter(part => part.size == 1).map(part => part[0])
  }))
}
