// Keeps plots from being flagged for their variety's merit.
//
// A prediction leans toward the set's average, so the plots of a variety that's far from its set
// look surprising, and an odd one among them looks ordinary. Two rules allow for that, in turn:
//
// 1. In each round of the search, and when its plots are confirmed, a variety is spared if all of
//    its plots that are still in the fit agree. This rule never flags a plot.
// 2. After the search, a variety's majority looks at all of its plots but zeros, whether or not
//    they were spared or set aside. It can clear them or flag them, and has the last word.

import ../model/fit { Fit, Observation }
import ../model/surface { Position }

// The first rule. Returns the plots' surprises, but zero for those of an exceptional variety.
pub fn surprises_beyond_merit(fit: Fit, limit: F64) -> List<F64> {
  var surprises = fit.surprises()
  for variety, group in fit.design.groups {
    if fit.is_exceptional(variety, limit) {
      for plot in group.plots { surprises[plot] = 0.0 }
    }
  }

  surprises
}

// The second rule. `fit` has all the plots, and `rest` is the search's last fit.
pub fn heed_majorities(
  fit: Fit,
  rest: Fit,
  take flagged: Set<Position>,
  limit: F64,
) -> Set<Position> {
  for _, group in fit.design.groups {
    plots = group.plots.map(plot => fit.observations[plot]).filter(each => each.harvest != 0.0)
    count = group.plots.size / 2 + 1
    if count == 1 or plots.size < count { continue }

    // If the majority is ordinary too, the prediction has already judged the others by it.
    majority = closest_together(rest, plots, count)
    reading = rest.reading_of(majority)
    if rest.is_ordinary(reading, limit) { continue }
    if not majority.all(each => rest.agrees_with(reading, each, limit)) { continue }

    for each in plots {
      if rest.agrees_with(reading, each, limit) {
        _ = flagged.swap_remove(each.planting.position)
      } else {
        flagged.add(each.planting.position)
      }
    }
  }

  flagged
}

// Returns the `count` plots whose yields span the least, once their soil is allowed for.
fn closest_together(fit: Fit, plots: [Observation], count: Size) -> List<Observation> {
  sorted = plots.map(each => (fit.leveled_harvest(each), each)).sorted_by(pair => pair.0)
  spans = List.filled_by(plots.size - count + 1, at => sorted[at + count - 1].0 - sorted[at].0)
  first = spans.find_min_by(span => span) else panic("there are enough plots")
  sorted[first..first + count].map(pair => pair.1)
}
