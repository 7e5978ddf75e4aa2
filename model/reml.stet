// Chooses the variance ratios from the yields, by restricted maximum likelihood (REML).
//
// Plain REML often puts a variance at exactly zero in a small trial, and would then report that all
// varieties are equal, with no uncertainty. So each ratio r has a weak prior, worth about one
// degree of freedom, that adds ln((1 + r)² / r) to the deviance.

import math
import ./design { Design, Ratios, Solution }
import ./sets { Sets }

// Yields with no noise at all drive a ratio toward zero. Stopping at a millionth keeps the
// equations solvable, and means that plot noise is a thousandth of the other variation.
const max_log_ratio = 13.8

// Without this, yields that are all equal would have a deviance of minus infinity.
const min_noise_variance = 1e-24

// The search stops when its next step promises to lower the deviance by less than this, for each
// plot. A rough one is good enough to tell mistakes from noise, and takes about half as many steps.
pub table Precision | tolerance: F64 {
  fine              | 1e-6
  rough             | 1e-4
}

// No step changes a ratio's logarithm by more than this.
const max_step = 3.0

// The degrees of freedom that the noise loses to a part of the soil that only the prior holds up.
// This was measured in simulated trials of 6 to 180 plots, on level and on uneven soil.
const noise_per_held_part = 4.0

// The model at one choice of ratios: its solution, and how well it measured its variances.
pub data Model {
  solution: Solution,
  noise_variance: F64,
  // The degrees of freedom that the sets, the varieties and the surface leave for measuring the
  // noise.
  noise_freedom: F64,
  // The degrees of freedom that the varieties' effects take.
  variety_freedom: F64,
  // The degrees of freedom that each part of the soil takes, in the order of `SoilPart.all`.
  surface_freedoms: List<F64>,
}

// The prior keeps each part of the soil from vanishing, so on level ground they take up some of the
// noise. That's little in a large trial, but a third of its variance in 20 plots. This returns what
// to multiply that variance by, to give it back.
pub fn Model.noise_correction(self) -> F64 {
  // The prior's slope is near 1 for a part that it's holding up, and near -1 for a large one.
  held_up = @solution.ratios.surface.sum(ratio => (ratio - 1.0) / (ratio + 1.0))
  freedom = @solution.residuals.size - @solution.averages.size
  1.0 + noise_per_held_part * max(held_up, 0.0) / F64(freedom)
}

// The equations take the varieties' ratio as known, but a few varieties say little about how far to
// pull them. This returns the share that adds to their own variances, on average over the trial. It
// follows Prasad and Rao, with the prior's degree of freedom added to the varieties'.
pub fn Model.pull_doubt(self, design: Design) -> F64 {
  var total = 0.0
  for variety, group in design.groups {
    // A set's only variety isn't pulled.
    if @solution.covariance.pool_of(variety).varieties.size == 1 { continue }

    trust = group.trust(@solution.ratios)
    total += trust * (1.0 - trust)
  }

  4.0 * total / F64(design.groups.size) / (1.0 + @variety_freedom)
}

// The yields should be scaled to lie between 0 and 1.
pub fn estimate(design: Design, sets: Sets, yields: [F64], precision: Precision = :fine) -> Model {
  require yields.size >= 2

  var best = evaluate(design, sets, yields, List.filled(1 + design.penalties.size, 0.0))
    else panic("the equations are well conditioned when every ratio is 1")

  // Fellner and Schall's steps go the right way but can crawl, so each ratio has a stride that
  // grows while its direction holds.
  var strides = List.filled(best.logs.size, 1.0)
  loop {
    logs = best.next_logs(strides)
    promised = best.promised_gain(logs)
    if promised < precision.tolerance * F64(yields.size) { return best.model }

    if evaluate(design, sets, yields, logs) is some(next)
        and next.deviance < best.deviance - promised / 100.0 {
      for k, pull in next.pulls {
        is_same_way = pull.step() * best.pulls[k].step() > 0.0
        strides[k] = if is_same_way { strides[k] * 1.6 } else { min(strides[k], 1.0) }
      }

      best = next
    } else {
      for edit stride in strides { stride = min(stride / 2.0, 1.0) }
    }
  }
}

// Takes the ratios as given. Returns none if they're too extreme for this design.
pub fn estimate_at(design: Design, sets: Sets, yields: [F64], ratios: Ratios) -> Model? {
  logs = ([ratios.variety] + ratios.surface).map(ratio => ratio.ln())
  evaluate(design, sets, yields, logs)?.model
}

// The deviance's slope along a ratio's logarithm is `down - up`. Both are positive.
data Pull { up: F64, down: F64 }

// `freedom` is the effective degrees of freedom of the ratio's part of the model, and `squares` is
// that part's penalty divided by the noise variance.
fn Pull.new(ratio: F64, freedom: F64, squares: F64) -> Pull {
  // Rounding can take the freedom of a part that has none just below zero.
  Pull { up: max(freedom, 0.0) + 1.0 / (1.0 + ratio), down: squares + ratio / (1.0 + ratio) }
}

fn Pull.step(self) -> F64 { (@up / @down).ln() }

// One point in the search. Its lists have the varieties' ratio first, and then the surface's.
data Candidate { logs: List<F64>, pulls: List<Pull>, deviance: F64, model: Model }

fn Candidate.next_logs(self, strides: [F64]) -> List<F64> {
  List.filled_by(@logs.size, k => {
    step = (strides[k] * @pulls[k].step()).clamp(-max_step, max_step)
    (@logs[k] + step).clamp(-max_log_ratio, max_log_ratio)
  })
}

fn Candidate.promised_gain(self, logs: [F64]) -> F64 {
  List.filled_by(logs.size, k => (@pulls[k].up - @pulls[k].down) * (logs[k] - @logs[k])).sum()
}

fn evaluate(design: Design, sets: Sets, yields: [F64], logs: [F64]) -> Candidate? {
  ratios = Ratios { variety: logs[0].exp(), surface: logs[1..].map(log => log.exp()) }
  solution = try design.solve(sets, yields, ratios)
  parts = [variety_part(design, solution)] + surface_parts(design, solution)

  // Each set's average uses up one degree of freedom.
  freedom = F64(yields.size - solution.averages.size)
  squares = math.dot(solution.residuals, solution.residuals) + parts.sum(part => part.squares)
  noise_variance = max(squares / freedom, min_noise_variance)
  prior = parts.sum(part => 2.0 * part.ratio.log1p() - part.ratio.ln())
  Candidate {
    logs,
    pulls: parts.map(part => Pull(part.ratio, part.freedom, part.squares / noise_variance)),
    deviance: freedom * noise_variance.ln() + log_determinant(design, solution) + prior,
    model: Model {
      solution,
      noise_variance,
      noise_freedom: freedom - parts.sum(part => part.freedom),
      variety_freedom: parts[0].freedom,
      surface_freedoms: parts[1..].map(part => part.freedom),
    },
  }
}

// The part of the model that one ratio governs. `squares` is its penalty, ratio included.
data Part { ratio: F64, freedom: F64, squares: F64 }

fn variety_part(design: Design, solution: Solution) -> Part {
  ratio = solution.ratios.variety
  var freedom = 0.0, squares = 0.0
  for variety, group in design.groups {
    trust = group.trust(solution.ratios)
    freedom += trust - ratio * trust * trust * solution.covariance.ground_variance(variety, group)
    squares += ratio * solution.effects[variety].powi(2)
  }

  Part { ratio, freedom, squares }
}

fn surface_parts(design: Design, solution: Solution) -> List<Part> {
  eigenvalues = total_eigenvalues(design, solution.ratios)
  List.filled_by(design.penalties.size, k => {
    penalty = design.penalties[k]
    ratio = solution.ratios.surface[k]
    before = math.sum_of_pairs(penalty.eigenvalues, eigenvalues, (own, total) => own / total)
    after = penalty.contrasts.sum(contrast => solution.covariance.matrix.form(contrast, contrast))
    squares = penalty.contrasts.sum(contrast => contrast.dot(solution.coefficients).powi(2))
    Part { ratio, freedom: ratio * (before - after), squares: ratio * squares }
  })
}

// Returns the logarithm of the determinant of the full equations over that of their penalties.
fn log_determinant(design: Design, solution: Solution) -> F64 {
  var total = solution.covariance.log_determinant
  for _, group in design.groups { total += (group.count() / solution.ratios.variety).log1p() }
  for _, pool in solution.covariance.pools { total -= pool.own_variance.ln() }
  total - total_eigenvalues(design, solution.ratios).sum(eigenvalue => eigenvalue.ln())
}

// Returns the eigenvalues of the sum of the surface's penalties.
fn total_eigenvalues(design: Design, ratios: Ratios) -> List<F64> {
  var totals = List.filled(design.surface.coefficient_count() - 1, 0.0)
  for k, penalty in design.penalties {
    for i, eigenvalue in penalty.eigenvalues { totals[i] += ratios.surface[k] * eigenvalue }
  }

  totals
}
