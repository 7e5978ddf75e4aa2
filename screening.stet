// Finds the plots whose yields look like mistakes.

import ./model/fit { Fit, Observation, has_replication }
import ./model/surface { Position }

// Returns the positions of the plots that lie over `limit` standard errors from their predictions.
//
// A bad plot makes its neighbors and its variety's other plots look bad too, and hides lesser
// mistakes by inflating the noise. So the search sets the worst aside, fits again, and repeats.
pub fn find_suspicious(fit: Fit, limit: F64) -> Set<Position> {
  var suspicious = worst_plots(fit, limit), set_aside = 0
  while suspicious.size > set_aside {
    set_aside = suspicious.size
    rest = without(fit.observations, suspicious)
    if has_replication(rest) { suspicious.add_all(worst_plots(Fit.new(rest), limit)) }
  }

  suspicious
}

fn without(observations: [Observation], positions: Set<Position>) -> List<Observation> {
  observations.filter(observation => not positions.has(observation.planting.position))
}

// Takes no more than a quarter of a variety's plots, rounded up, and none that's less than half as
// surprising as the trial's worst, since the others may only be echoes.
fn worst_plots(fit: Fit, limit: F64) -> Set<Position> {
  surprises = suspicions(fit, limit)
  highest = surprises.max() else panic("a fit has plots")
  var worst = Set<Position>()
  for _, group in fit.design.groups {
    worst_first = group.plots.sorted_by(plot => -surprises[plot])
    for plot in worst_first.first_items(group.plots.size.ceil_div(4)) {
      if surprises[plot] > limit and surprises[plot] >= highest / 2.0 {
        worst.add(fit.observations[plot].planting.position)
      }
    }
  }

  worst
}

// Returns the plots' surprises, but zero for those of an exceptional variety. They're only far from
// their predictions because it was pulled toward the average.
fn suspicions(fit: Fit, limit: F64) -> List<F64> {
  var surprises = fit.surprises()
  for variety, group in fit.design.groups {
    if fit.is_exceptional(variety, limit) {
      for plot in group.plots { surprises[plot] = 0.0 }
    }
  }

  surprises
}
