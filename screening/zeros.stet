// Finds the zeros that would mislead the search for suspicious plots.

import ../model/fit { Fit }
import ../model/surface { Position }

// No plot is of both kinds, and any other zero is searched as an ordinary yield.
pub data Zeros {
  // The plots of the replicated varieties that gave nothing at all. They show neither noise nor
  // soil, so beside many of them the ordinary scatter of a living variety would look wrong.
  dead: Set<Position>,
  // Zeros that follow one another along a row or a column. The soil would be fitted to them, and
  // they'd then bear each other out.
  drowned: Set<Position>,
}

pub fn Zeros.new(fit: Fit) -> Zeros {
  failed = fit.design.groups.filter((_, group) => {
    group.plots.size > 1 and group.plots.all(plot => fit.observations[plot].harvest == 0.0)
  })

  var drowned = Set<Position>()
  for line in fit.design.lines() {
    for run in line.split_where(plot => fit.observations[plot].harvest != 0.0) {
      plantings = run.map(plot => fit.observations[plot].planting)
      if run.size > 1 and plantings.count(each => failed.has(each.variety)) <= run.size / 2 {
        drowned.extend(plantings.map(each => each.position))
      }
    }
  }

  // A variety that stood only on drowned ground had no chance to show that it's alive.
  var dead = Set<Position>()
  for _, group in failed {
    positions = group.plots.map(plot => fit.observations[plot].planting.position)
    if not positions.all(position => drowned.has(position)) { dead.extend(positions) }
  }

  Zeros { drowned: drowned.difference(dead), dead }
}
