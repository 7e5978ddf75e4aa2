// Symmetric matrices, and the sparse vectors that they're built from.

import math

pub data Term { index: Size, weight: F64 }

// A vector that's zero apart from its terms. Terms that share an index add up.
pub data Sparse { terms: List<Term> }

pub fn Sparse.of(dense: [F64]) -> Sparse {
  terms = List.filled_by(dense.size, index => Term { index, weight: dense[index] })
  Sparse { terms: terms.filter(term => term.weight != 0.0) }
}

pub fn Sparse.dot(self, dense: [F64]) -> F64 { @terms.sum(term => term.weight * dense[term.index]) }

// Adds `scale` times this vector to a dense one.
pub fn Sparse.add_to(self, edit dense: [F64], scale: F64) {
  for term in @terms { dense[term.index] += scale * term.weight }
}

// Returns the mean of some vectors, with one term for each index. They're in order, which keeps a
// pass over a matrix's row in the cache.
pub fn mean_of(vectors: [Sparse]) -> Sparse {
  var totals = Map<Size, F64>()
  for vector in vectors {
    for term in vector.terms { totals.get_or_insert(term.index, 0.0) += term.weight }
  }

  terms = totals.map((index, total) => Term { index, weight: total / F64(vectors.size) })
  Sparse { terms: terms.sorted_by(term => term.index) }
}

// Both triangles are stored, a row at a time.
pub type Matrix { size: Size, cells: List<F64> }

fn Matrix.zeros(size: Size) -> Matrix { Matrix { size, cells: List.filled(size * size, 0.0) } }

fn Matrix.row(self, index: Int) -> edit [F64] { @cells.chunk(index, @size) }

// Returns a' M b.
pub fn Matrix.form(self, a: Sparse, b: Sparse) -> F64 {
  a.terms.sum(term => term.weight * b.dot(@row(term.index)))
}

// Returns v' M v, in half the time that `form` takes.
pub fn Matrix.square(self, v: Sparse) -> F64 {
  var total = 0.0
  for at, term in v.terms {
    row = @row(term.index)
    earlier = v.terms[..at].sum(other => other.weight * row[other.index])
    total += term.weight * (2.0 * earlier + term.weight * row[term.index])
  }

  total
}

pub fn Matrix.times(self, v: [F64]) -> List<F64> {
  List.filled_by(@size, i => math.dot(@row(i), v))
}

pub fn Matrix.times_sparse(self, v: Sparse) -> List<F64> {
  var product = List.filled(@size, 0.0)
  for term in v.terms {
    row = @row(term.index)
    for i, edit cell in product { cell += term.weight * row[i] }
  }

  product
}

// A matrix that's being built. Each product goes into just one of its two cells, so the sum is
// `half` plus its transpose.
pub type OuterSum { half: Matrix }

pub fn OuterSum.new(size: Size) -> OuterSum { OuterSum { half: Matrix.zeros(size) } }

// Adds scale · v v'.
pub fn OuterSum.add(edit self, v: Sparse, scale: F64) {
  for at, term in v.terms {
    edit row = @half.row(term.index)
    factor = scale * term.weight
    for other in v.terms[..at] { row[other.index] += factor * other.weight }
    row[term.index] += factor * term.weight / 2.0
  }
}

pub fn OuterSum.total(take self) -> Matrix {
  var matrix = take @half
  for i in 0..matrix.size {
    for j in 0..=i {
      cell = matrix.row(i)[j] + matrix.row(j)[i]
      matrix.row(i)[j] = cell
      matrix.row(j)[i] = cell
    }
  }

  matrix
}

pub data Inverse {
  matrix: Matrix,
  // This is of the matrix that was inverted.
  log_determinant: F64,
}

// Returns none unless the matrix is positive definite, as far as rounding lets us tell.
pub fn Matrix.inverse(self) -> Inverse? {
  lower = try @cholesky()
  upper = lower.transposed_inverse()
  var matrix = Matrix.zeros(@size), log_determinant = 0.0
  for i in 0..@size {
    log_determinant += 2.0 * lower.row(i)[i].ln()
    for j in 0..=i {
      cell = math.dot(upper.row(i)[i..], upper.row(j)[i..])
      matrix.row(i)[j] = cell
      matrix.row(j)[i] = cell
    }
  }

  Inverse { matrix, log_determinant }
}

// Returns the lower triangular L for which L L' is this matrix.
fn Matrix.cholesky(self) -> Matrix? {
  var lower = Matrix.zeros(@size)
  for i in 0..@size {
    for j in 0..i {
      rest = @row(i)[j] - math.dot(lower.row(i)[..j], lower.row(j)[..j])
      lower.row(i)[j] = rest / lower.row(j)[j]
    }

    pivot = @row(i)[i] - math.dot(lower.row(i)[..i], lower.row(i)[..i])
    if pivot.is_nan() or pivot <= 0.0 { return none }
    lower.row(i)[i] = pivot.sqrt()
  }

  lower
}

// Inverts a lower triangular matrix. Storing its columns as rows keeps each dot product contiguous.
fn Matrix.transposed_inverse(self) -> Matrix {
  var upper = Matrix.zeros(@size)
  for i in 0..@size {
    edit column = upper.row(i)
    column[i] = 1.0 / @row(i)[i]
    for j in i + 1..@size {
      column[j] = -math.dot(@row(j)[i..j], column[i..j]) / @row(j)[j]
    }
  }

  upper
}
