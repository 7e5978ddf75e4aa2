// What a fit has to know about stripes, beyond the solution of its equations.
//
// However long a strip is, it lies on just one stripe. So its error rests on the stripes' variance,
// which a few strips measure poorly. And if the equations have no room for one direction's stripes,
// those have to be measured afterward, from the residuals.

import ./design { Design }
import ./reml
import ./sets { Contrast, Sets }
import ./surface { Direction, can_show_stripes }

// The stripes along one direction.
pub type Striping {
  // The variance of a stripe, in units of the noise's.
  variance: F64,
  // The degrees of freedom that the equations measured it with, or none if they left it out.
  pub readonly freedom: F64?,
  // For each variety, how much likelier two of its plots are to share a line than chance makes it.
  // That's about 0 if it's randomized, and nearly 1/k if it's in k strips.
  crowding: Map<Int, F64>,
  // The same for all of a set's plots, which can fill a few lines though none of its varieties
  // does.
  sets: Map<Int, SetCrowding>,
  // This is empty if the stripes were fitted, or can't be seen at all.
  traces: Map<i32, Trace> = Map(),
}

data SetCrowding {
  crowding: F64,
  // The set's share of the trial's plots.
  share: F64,
  variety_count: F64,
  // The sum of its varieties' own crowding.
  of_varieties: F64,
}

pub fn Striping.new(
  design: Design,
  sets: Sets,
  model: reml.Model,
  direction: Direction,
) -> Striping {
  lines = design.plantings.map(planting => planting.position.line(direction))
  crowding = crowding_of(design, lines)
  set_crowding = set_crowding_of(design, sets, lines, crowding)
  if design.surface.is_striped(direction) {
    // The prior is worth one degree of freedom.
    return Striping {
      variance: model.solution.ratios.stripe_variance(direction),
      freedom: 1.0 + model.surface_freedoms[Int(direction.stripes())],
      crowding,
      sets: set_crowding,
    }
  }

  traces = traces_of(design, model.solution.residuals, lines)
  Striping {
    variance: unfitted_variance(design, model, traces.values()),
    freedom: none,
    crowding,
    sets: set_crowding,
    traces: if can_show_stripes(traces.size, lines.size) { traces } else { Map() },
  }
}

// Returns the variance that stripes put in a mean yield, or in the difference between two, beyond
// what as much noise would. Each is of a set, or of a variety in it. A variety is pulled toward its
// set's average, so it shares in the set's stripes.
pub fn Striping.variance_in(self, sets: [Int], varieties: [Int] = []) -> F64 {
  of_sets = match sets {
    [set] => @sets[set].crowding
    [a, b] if a == b => 0.0
    // Chance includes a set's own lines, but the other set is off them altogether.
    else => sets.sum(set => @sets[set].crowding / (1.0 - @sets[set].share))
  }

  @variance * max(of_sets, varieties.sum(variety => @crowding[variety]))
}

// The same for a contrast, whose variety is in `own_set`. If both weights are 1 and the set has one
// other variety, this agrees with their difference.
pub fn Striping.variance_in_contrast(self, contrast: Contrast, own_set: Int) -> F64 {
  Contrast { variety, weight, set, set_weight } = contrast
  (first, second) = (@sets[own_set], @sets[set])
  if own_set == set {
    of_sets = (weight - set_weight).powi(2) * second.crowding
    of_varieties =
      contrast.variance_within(@crowding[variety], second.of_varieties, second.variety_count)
    return @variance * max(of_sets, of_varieties)
  }

  of_sets = first.apart(weight, set_weight) + second.apart(set_weight, weight)
  of_varieties = weight.powi(2) * @crowding[variety] + set_weight.powi(2) * second.crowding
  @variance * max(of_sets, of_varieties)
}

// One set's part in a weighted difference with another. The higher its lines are, the lower the
// rest are against the trial's average soil, and the other set is among the rest.
fn SetCrowding.apart(self, weight: F64, other_weight: F64) -> F64 {
  @crowding * weight * (weight + other_weight * @share / (1.0 - @share))
}

// The variance is that of the value's error, in units of the noise's.
pub data Stripe { value: F64, variance: F64 }

// Returns the best prediction of a stripe that the equations left out, from its line's total.
pub fn Striping.unfitted_stripe(self, line: i32) -> Stripe {
  if @traces.is_empty() { return Stripe { value: 0.0, variance: 0.0 } }

  // A line shows nothing unless it has a variety that's also in another.
  trace = @traces.get(line) else Trace {}
  if trace.own == 0.0 { return Stripe { value: 0.0, variance: @variance } }

  gain = @variance * trace.own / (trace.own + @variance * trace.spread())
  Stripe { value: gain * trace.total, variance: @variance * (1.0 - gain * trace.own) }
}

// `lines` has the line that each plot is in.
fn crowding_of(design: Design, lines: [i32]) -> Map<Int, F64> {
  sizes = line_sizes(lines)
  Map.of_pairs(
    design.groups.map((variety, group) => (variety, crowding_in(group.plots, lines, sizes)))
  )
}

fn set_crowding_of(
  design: Design,
  sets: Sets,
  lines: [i32],
  crowding: Map<Int, F64>,
) -> Map<Int, SetCrowding> {
  sizes = line_sizes(lines)
  Map.of_pairs(design.members(sets).map((set, varieties) => {
    plots = varieties.flat_map(variety => design.group(variety).plots)
    (
      set,
      SetCrowding {
        crowding: crowding_in(plots, lines, sizes),
        share: F64(plots.size) / F64(lines.size),
        variety_count: F64(varieties.size),
        of_varieties: varieties.sum(variety => crowding[variety]),
      },
    )
  }))
}

fn line_sizes(lines: [i32]) -> Map<i32, Int> {
  var sizes = Map<i32, Int>()
  for line in lines { sizes.increment(line) }
  sizes
}

fn crowding_in(plots: [Size], lines: [i32], sizes: Map<i32, Int>) -> F64 {
  var excess = 0.0
  for line, strip in plots.group_by(plot => lines[plot]) {
    by_chance = F64(sizes[line] - 1) / F64(lines.size)
    excess += F64(strip.size) * (F64(strip.size - 1) / F64(plots.size) - by_chance)
  }

  max(excess, 0.0) / F64(plots.size)
}

// What one line's plots show of a stripe that wasn't fitted.
data Trace {
  plot_count: Int = 0,
  // The sum of their residuals, each less its variety's mean residual.
  total: F64 = 0.0,
  // How many times the line's own stripe is in that total. It's also the total's noise variance.
  own: F64 = 0.0,
  // The sum of the squares of how many times each other line's stripe is in it, through those
  // means.
  others: F64 = 0.0,
}

// The variance that the total would get from stripes whose variance is 1.
fn Trace.spread(self) -> F64 { @own * @own + @others }

fn traces_of(design: Design, residuals: [F64], lines: [i32]) -> Map<i32, Trace> {
  var traces = Map<i32, Trace>()
  for _, group in design.groups {
    mean = group.plots.sum(plot => residuals[plot]) / group.count()
    strips = group.plots.group_by(plot => lines[plot])
    squares = strips.map((_, strip) => F64(strip.size).powi(2)).sum()
    for line, strip in strips {
      (size, share) = (F64(strip.size), F64(strip.size) / group.count())
      edit trace = traces.get_or_insert(line, Trace {})
      trace.plot_count += strip.size
      trace.total += strip.sum(plot => residuals[plot] - mean)
      trace.own += size * (1.0 - share)
      trace.others += share * share * (squares - size * size)
    }
  }

  traces
}

// Measures stripes by how much more the lines' totals vary than noise explains. The fitted noise
// has these stripes in it, so a line with one plot says nothing.
fn unfitted_variance(design: Design, model: reml.Model, traces: [Trace]) -> F64 {
  shared = traces.filter(trace => trace.plot_count > 1)
  excess = shared.sum(trace => trace.total.powi(2) / model.noise_variance - trace.own)
  weight = shared.sum(trace => trace.spread() - trace.own)

  // With a knot for every few lines, the surface bends to follow that share of the stripes.
  left = 1.0 - 1.0 / F64(design.surface.spacing)

  // If no variety has two strips, stripes may be as large as the noise, or be half of what sets the
  // varieties apart. That guess counts for as much as the longest line.
  guess = max(1.0, 0.5 / model.solution.ratios.variety)
  longest = F64(traces.map(trace => trace.plot_count).max() else panic("a fit has plots"))
  (max(excess, 0.0) / left.powi(2) + guess * longest.powi(2)) / (weight + longest.powi(2))
}
