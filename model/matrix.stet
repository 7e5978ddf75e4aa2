// Symmetric matrices, and the sparse vectors that they're built from.

import math

pub data Term { index: Size, weight: F64 }

// A vector that's zero apart from its terms. Terms that share an index add up.
pub data Sparse { terms: List<Term> }

pub fn Sparse.dot(self, dense: [F64]) -> F64 { @terms.sum(term => term.weight * dense[term.index]) }

// Adds `scale` times this vector to a dense one.
pub fn Sparse.add_to(self, edit dense: [F64], scale: F64) {
  for term in @terms { dense[term.index] += scale * term.weight }
}

// Returns the mean of some vectors, with one term for each index.
pub fn mean_of(vectors: [Sparse]) -> Sparse {
  var totals = Map<Size, F64>()
  for vector in vectors {
    for term in vector.terms { totals.get_or_insert(term.index, 0.0) += term.weight }
  }

  Sparse { terms: totals.map((index, total) => Term { index, weight: total / F64(vectors.size) }) }
}

// Both triangles are stored, a row at a time.
pub type Matrix { size: Size, cells: List<F64> }

pub fn Matrix.zeros(size: Size) -> Matrix { Matrix { size, cells: List.filled(size * size, 0.0) } }

fn Matrix.row(self, index: Int) -> edit [F64] { @cells.chunk(index, @size) }

// Adds scale · v v'.
pub fn Matrix.add_outer(edit self, v: Sparse, scale: F64) {
  for term in v.terms { v.add_to(edit @row(term.index), scale * term.weight) }
}

// Returns a' M b.
pub fn Matrix.form(self, a: Sparse, b: Sparse) -> F64 {
  a.terms.sum(term => term.weight * b.dot(@row(term.index)))
}

pub fn Matrix.times(self, v: [F64]) -> List<F64> {
  List.filled_by(@size, i => math.dot(@row(i), v))
}

pub data Inverse {
  matrix: Matrix,
  // This is of the matrix that was inverted.
  log_determinant: F64,
}

// Returns none unless the matrix is positive definite, as far as rounding lets us tell.
pub fn Matrix.inverse(self) -> Inverse? {
  lower = try @cholesky()
  upper = lower.transposed_inverse()
  var matrix = Matrix.zeros(@size), log_determinant = 0.0
  for i in 0..@size {
    log_determinant += 2.0 * lower.row(i)[i].ln()
    for j in 0..=i {
      cell = math.dot(upper.row(i)[i..], upper.row(j)[i..])
      matrix.row(i)[j] = cell
      matrix.row(j)[i] = cell
    }
  }

  Inverse { matrix, log_determinant }
}

// Returns the lower triangular L for which L L' is this matrix.
fn Matrix.cholesky(self) -> Matrix? {
  var lower = Matrix.zeros(@size)
  for i in 0..@size {
    for j in 0..i {
      rest = @row(i)[j] - math.dot(lower.row(i)[..j], lower.row(j)[..j])
      lower.row(i)[j] = rest / lower.row(j)[j]
    }

    pivot = @row(i)[i] - math.dot(lower.row(i)[..i], lower.row(i)[..i])
    if pivot.is_nan() or pivot <= 0.0 { return none }
    lower.row(i)[i] = pivot.sqrt()
  }

  lower
}

// Inverts a lower triangular matrix. Storing its columns as rows keeps each dot product contiguous.
fn Matrix.transposed_inverse(self) -> Matrix {
  var upper = Matrix.zeros(@size)
  for i in 0..@size {
    edit column = upper.row(i)
    column[i] = 1.0 / @row(i)[i]
    for j in i + 1..@size {
      column[j] = -math.dot(@row(j)[i..j], column[i..j]) / @row(j)[j]
    }
  }

  upper
}
