// Finds the plots whose yields look like mistakes.

import ./model/design { Planting }
import ./model/fit { Fit }
import ./model/surface { Position }
import ./screening/agreement { heed_majorities }
import ./screening/rounds { next_round, worst_plots }
import ./screening/zeros { Zeros }

// Chance puts many clean plots over any lower limit. Setting those aside would shrink the noise,
// and so put more over the limit, until most of the trial was suspicious.
const min_limit_to_refit = 3.5

// Returns the positions of the plots that lie over `limit` standard errors from their predictions.
pub fn find_suspicious(fit: Fit, limit: F64) -> Set<Position> {
  zeros = Zeros.new(fit)
  search = set_aside_worst(fit, zeros, max(limit, min_limit_to_refit))

  // Confirming needs a fit with no mistakes in it. One that still has some would predict those very
  // plots, and has so much noise that it would clear the others too.
  flagged = if search.is_finished { confirm(fit, search, zeros, limit) } else { search.set_aside }
  heed_majorities(fit, search.rest, flagged, limit)
}

data Search {
  set_aside: Set<Position>,
  // The last fit that was made.
  rest: Fit,
  // This is false if leaving out the last round's plots would have left no replication. They're
  // then in `set_aside`, but are still in `rest`.
  is_finished: Bool,
}

// A bad plot makes its neighbors and its variety's other plots look bad too, and hides lesser
// mistakes by inflating the noise. So the search sets the worst aside, fits again, and repeats.
// Dead plots take no part in it, and drowned ones are set aside from the start.
fn set_aside_worst(fit: Fit, zeros: Zeros, limit: F64) -> Search {
  var set_aside = Set<Position>(), rest = fit.without(zeros.dead) else copy fit
  if rest.without(zeros.drowned) is some(dry) { (set_aside, rest) = (copy zeros.drowned, dry) }

  loop {
    worst = next_round(rest, limit)
    if worst.is_empty() { return Search { set_aside, rest, is_finished: true } }

    set_aside.add_all(worst)
    rest = rest.without(worst) else return Search { set_aside, rest, is_finished: false }
  }
}

// Judges the plots by the search's last fit, at the caller's own limit. That clears any sound plot
// that was set aside along with bad ones.
fn confirm(fit: Fit, search: Search, zeros: Zeros, limit: F64) -> Set<Position> {
  var confirmed = worst_plots(search.rest, limit)
  sets_left = search.rest.design.members(fit.sets)
  for observation in fit.observations {
    Planting { position, variety } = observation.planting
    if not search.set_aside.has(position) { continue }

    // Other sets can show that the ground gives nothing, but not what this set should have given.
    can_judge = zeros.drowned.has(position) or sets_left.has(fit.sets.of(variety))
    if not (can_judge and search.rest.predicts(observation, limit)) { confirmed.add(position) }
  }

  confirmed
}
