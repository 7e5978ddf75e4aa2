import random

fn sparse(weights: [F64]) -> Sparse {
  Sparse { terms: List.filled_by(weights.size, index => Term { index, weight: weights[index] }) }
}

test "a small inverse matches the one worked out by hand" {
  matrix = Matrix { size: 2, cells: [4.0, 2.0, 2.0, 3.0] }
  inverse = matrix.inverse() else panic("the matrix is positive definite")
  expect inverse.log_determinant.is_near(F64(8).ln(), 1e-12)
  for i, cell in [0.375, -0.25, -0.25, 0.5] { expect inverse.matrix.cells[i].is_near(cell, 1e-12) }
}

test "the inverse undoes the matrix" (seed: u32, extra_rows: u8) {
  size = 1 + Int(extra_rows) % 20
  var rng = random.new(seed), sum = OuterSum(size)
  for _ in 0..size + 5 {
    sum.add(sparse(List.filled_by(size, _ => rng.normal())), 1.0)
  }

  matrix = sum.total()
  inverse = matrix.inverse() else panic("the matrix is positive definite")
  v = List.filled_by(size, _ => rng.normal())
  for i, x in inverse.matrix.times(matrix.times(v)) { expect x.is_near(v[i], 1e-8) }
}

test "a matrix that isn't positive definite has no inverse" {
  corner = each(1.0, 0.5, F64.nan())
  expect Matrix { size: 2, cells: [1.0, 1.0, 1.0, corner] }.inverse() is none
}

test "a form multiplies on both sides" {
  matrix = Matrix { size: 2, cells: [4.0, 2.0, 2.0, 3.0] }
  expect matrix.form(sparse([1.0, 2.0]), sparse([3.0, -1.0])) == 16.0
}

test "outer products and squares are right for terms in any order, even repeated" (seed: u32) {
  var rng = random.new(seed), sum = OuterSum(4)
  [v, w] = List.filled_by(2, _ => {
    Sparse { terms: List.filled_by(6, _ => Term { index: rng.below(4), weight: rng.normal() }) }
  }) else panic("there are two")

  var dense = List.filled(4, 0.0)
  v.add_to(edit dense, 1.0)
  sum.add(v, 3.0)
  matrix = sum.total()
  for at, cell in matrix.cells {
    expect cell.is_near(3.0 * dense[at / 4] * dense[at % 4], 1e-9)
  }

  expect matrix.square(w).is_near(matrix.form(w, w), 1e-9)
  expect Sparse.of(dense).dot(matrix.times_sparse(w)).is_near(matrix.form(v, w), 1e-9)
}

test "a mean has one term for each index" {
  expect mean_of([sparse([1.0]), sparse([3.0, 5.0])]) == sparse([2.0, 2.5])
}
