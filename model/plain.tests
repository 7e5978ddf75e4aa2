// The model as a textbook writes it: Henderson's equations, with an unknown for each coefficient,
// each variety and each set, and nothing eliminated. It shares only the surface's shapes with the
// real code. Here the surface carries variety 0's set, and each other set has a lead over that one.

import random
import ./design { Planting, Ratios }
import ./matrix { Sparse }
import ./sets { Sets }
import ./surface { Position, Surface }

pub data Sample {
  plantings: List<Planting>,
  yields: List<F64>,
  ratios: Ratios,
  sets: Sets = Sets {},
}

// Returns a small field with gaps and uneven replication, and some ratios to solve it with.
// Variety 0 always has two plots, and the others are numbered below 6.
pub fn sample(seed: u32) -> Sample {
  var rng = random.new(seed), plantings = List<Planting>()
  columns = rng.between(1, 6)
  for cell in 0..rng.between(3, 30) {
    if cell >= 3 and rng.chance(0.2) { continue }
    position = Position { row: i32(cell / columns), column: i32(cell % columns) }
    plantings.push(Planting { position, variety: if cell < 2 { 0 } else { rng.below(6) } })
  }

  Sample {
    plantings,
    yields: plantings.map(_ => rng.float()),
    ratios: Ratios {
      variety: rng.normal().exp(),
      surface: List.filled_by(5, _ => rng.normal().exp()),
    },
  }
}

// The same field, with its varieties in up to three sets, which are numbered below 3.
pub fn sample_in_sets(seed: u32) -> Sample {
  var rng = random.new(Int(seed) + 1)
  count = rng.between(1, 3)
  named = Map.of_pairs(List.filled_by(6, variety => (variety, rng.below(count))))
  Sample { ..sample(seed), sets: Sets { named } }
}

// The varieties and the sets have these many unknowns between them.
const others = 9

pub data Plain { surface: Surface, sets: Sets, inverse: List<List<F64>>, unknowns: List<F64> }

// The variety `unpulled`, if there is one, has a fixed effect and not a random one.
pub fn Plain.new(
  surface: Surface,
  sets: Sets,
  plantings: [Planting],
  yields: [F64],
  ratios: Ratios,
  unpulled: Int? = none,
) -> Plain {
  size = surface.coefficient_count() + others
  var equations = List.filled(size, List.filled(size, 0.0)), totals = List.filled(size, 0.0)
  for plot, planting in plantings {
    row = plus(height(surface, planting.position), merit(surface, sets, planting.variety), 1.0)
    add_square(edit equations, row, 1.0)
    totals = plus(totals, row, yields[plot])
  }

  for variety in 0..6 {
    if variety != unpulled {
      add_square(edit equations, effect(surface, variety), ratios.variety)
    }
  }

  // No set is pulled. This only holds the unknowns that no plot involves at zero.
  for set in 0..3 {
    if set == sets.of(0) or not plantings.any(planting => sets.of(planting.variety) == set) {
      add_square(edit equations, unknown(surface, 6 + set), 1.0)
    }
  }

  for k, penalty in surface.penalties() {
    for contrast in penalty.contrasts {
      add_square(edit equations, dense(surface, contrast), ratios.surface[k])
    }
  }

  inverse = gauss_jordan(equations)
  Plain { surface, sets, inverse, unknowns: inverse.map(row => dot(row, totals)) }
}

// These pick a quantity out of the unknowns.
pub fn height(surface: Surface, position: Position) -> List<F64> {
  dense(surface, surface.weights_at(position))
}

pub fn effect(surface: Surface, variety: Int) -> List<F64> { unknown(surface, variety) }

// A variety's effect, and its set's lead.
fn merit(surface: Surface, sets: Sets, variety: Int) -> List<F64> {
  has_lead = sets.of(variety) != sets.of(0)
  plus(effect(surface, variety), unknown(surface, 6 + sets.of(variety)), F64(Int(has_lead)))
}

fn unknown(surface: Surface, index: Int) -> List<F64> {
  first = surface.coefficient_count()
  List.filled_by(first + others, i => if i == first + index { 1.0 } else { 0.0 })
}

pub fn Plain.merit(self, variety: Int) -> List<F64> { merit(@surface, @sets, variety) }

// What a plot would yield with no noise.
pub fn Plain.plot(self, planting: Planting) -> List<F64> {
  plus(height(@surface, planting.position), @merit(planting.variety), 1.0)
}

pub fn Plain.value(self, quantity: [F64]) -> F64 { dot(quantity, @unknowns) }

// This is in units of the noise variance.
pub fn Plain.variance(self, quantity: [F64]) -> F64 {
  dot(quantity, @inverse.map(row => dot(row, quantity)))
}

pub fn plus(a: [F64], b: [F64], scale: F64) -> List<F64> {
  List.filled_by(a.size, i => a[i] + scale * b[i])
}

fn dot(a: [F64], b: [F64]) -> F64 { List.filled_by(a.size, i => a[i] * b[i]).sum() }

fn dense(surface: Surface, vector: Sparse) -> List<F64> {
  var cells = List.filled(surface.coefficient_count() + others, 0.0)
  for term in vector.terms { cells[term.index] += term.weight }
  cells
}

fn add_square(edit rows: List<List<F64>>, v: [F64], scale: F64) {
  for i in 0..v.size {
    if v[i] != 0.0 { rows[i] = plus(rows[i], v, scale * v[i]) }
  }
}

fn gauss_jordan(matrix: [List<F64>]) -> List<List<F64>> {
  size = matrix.size
  var rows = List.filled_by(size, i => matrix[i] + List.filled_by(size, j => F64(Int(i == j))))
  for i in 0..size {
    pivot = rows[i][i]
    rows[i] = rows[i].map(cell => cell / pivot)
    for j in 0..size {
      if j != i { rows[j] = plus(rows[j], rows[i], -rows[j][i]) }
    }
  }

  rows.map(row => copy row[size..])
}
