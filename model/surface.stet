// The shapes that a field's fertility can take: a tilted plane, plus a grid of quadratic B-splines
// whose neighbors are held together by penalties (P-splines with first differences).
//
// The splines add up to 1 everywhere, and raising them all together isn't penalized, so they also
// carry the trial's average yield.

import math { pi }
import ./matrix { Sparse, Term }

pub data Position { row: i32, column: i32 }

// Knots are this many plots apart, unless that would take more than `max_splines`. A fit's time
// grows with the cube of their number, so a larger field gets a coarser surface.
const min_knot_spacing = 2
const max_splines = 600

// One direction across the field. It has no segments if every plot has the same coordinate.
type Axis { first: Int, last: Int, segments: Size }

fn Axis.across(coordinates: [i32]) -> Axis {
  first = Int(coordinates.min() else panic("a surface needs a plot"))
  last = Int(coordinates.max() else panic("a surface needs a plot"))
  Axis { first, last, segments: 0 }
}

fn Axis.with_spacing(self, spacing: Int) -> Axis {
  Axis { ..self, segments: (@last - @first).ceil_div(spacing) }
}

fn Axis.spline_count(self) -> Size {
  if @segments == 0 { 1 } else { @segments + 2 }
}

// This runs from 0 at the first plot to 1 at the last.
fn Axis.fraction(self, coordinate: Int) -> F64 {
  if @segments == 0 { 0.5 } else { F64(coordinate - @first) / F64(@last - @first) }
}

fn Axis.splines_at(self, coordinate: Int) -> List<Term> {
  if @segments == 0 { return [Term { index: 0, weight: 1.0 }] }

  // The last plot lies on the far end of the last segment.
  segment = min((coordinate - @first) * @segments / (@last - @first), @segments - 1)
  t = @fraction(coordinate) * F64(@segments) - F64(segment)
  [
    Term { index: segment, weight: (1.0 - t) * (1.0 - t) / 2.0 },
    Term { index: segment + 1, weight: 0.5 + t * (1.0 - t) },
    Term { index: segment + 2, weight: t * t / 2.0 },
  ]
}

fn Axis.nearest(self, coordinate: Int) -> i32 { i32(coordinate.clamp(@first, @last)) }

// An eigenvalue of the penalty on differences between neighbors. Its eigenvectors are cosines.
fn Axis.eigenvalue(self, frequency: Int) -> F64 {
  2.0 - 2.0 * (pi * F64(frequency) / F64(@spline_count())).cos()
}

// The coefficients are the splines, a row at a time, and then the plane's two slopes.
pub type Surface { rows: Axis, columns: Axis }

// Returns a surface over the smallest rectangle that holds these positions.
pub fn Surface.covering(positions: [Position]) -> Surface {
  require not positions.is_empty()

  rows = Axis.across(positions.map(position => position.row))
  columns = Axis.across(positions.map(position => position.column))
  var spacing = min_knot_spacing
  loop {
    surface = Surface { rows: rows.with_spacing(spacing), columns: columns.with_spacing(spacing) }

    // This divides, since the product could overflow in a field with far-flung plots.
    if surface.rows.spline_count() <= max_splines / surface.columns.spline_count() {
      return surface
    }

    spacing += spacing.ceil_div(16)
  }
}

fn Surface.spline_count(self) -> Size { @rows.spline_count() * @columns.spline_count() }

fn Surface.spline(self, row: Int, column: Int) -> Size { row * @columns.spline_count() + column }

pub fn Surface.coefficient_count(self) -> Size { @spline_count() + 2 }

pub fn Surface.covers(self, position: Position) -> Bool {
  @rows.first <= position.row <= @rows.last and @columns.first <= position.column <= @columns.last
}

// Returns the nearest position that the surface covers.
pub fn Surface.nearest(self, position: Position) -> Position {
  Position { row: @rows.nearest(position.row), column: @columns.nearest(position.column) }
}

// The surface's height at a position is the dot product of this with its coefficients.
pub fn Surface.weights_at(self, position: Position) -> Sparse {
  require @covers(position)

  var terms = List<Term>()
  across = @columns.splines_at(position.column)
  for row in @rows.splines_at(position.row) {
    for column in across {
      terms.push(Term {
        index: @spline(row.index, column.index),
        weight: row.weight * column.weight,
      })
    }
  }

  terms.push(Term { index: @spline_count(), weight: @rows.fraction(position.row) - 0.5 })
  terms.push(Term { index: @spline_count() + 1, weight: @columns.fraction(position.column) - 0.5 })
  Sparse { terms }
}

// A sum of squares that's small for a smooth surface.
pub data Penalty {
  // Each of these is multiplied by the coefficients, and squared.
  contrasts: List<Sparse>,
  // A surface's penalties share their eigenvectors, and list their eigenvalues in the same order.
  // The level surface, which none of them penalizes, is left out.
  eigenvalues: List<F64>,
}

// Returns the penalties on the slopes, on changes from row to row, and on changes from column to
// column. The last two are separate because plots are seldom square.
pub fn Surface.penalties(self) -> List<Penalty> {
  slopes = [@spline_count(), @spline_count() + 1]
  var tilt = Penalty {
    contrasts: slopes.map(index => Sparse { terms: [Term { index, weight: 1.0 }] }),
    eigenvalues: [1.0, 1.0],
  }

  var down = Penalty { contrasts: [], eigenvalues: [0.0, 0.0] }
  var across = Penalty { contrasts: [], eigenvalues: [0.0, 0.0] }
  for row in 0..@rows.spline_count() {
    for column in 0..@columns.spline_count() {
      here = @spline(row, column)
      if row > 0 {
        down.contrasts.push(difference(here, @spline(row - 1, column)))
      }

      if column > 0 {
        across.contrasts.push(difference(here, @spline(row, column - 1)))
      }

      if here > 0 {
        tilt.eigenvalues.push(0.0)
        down.eigenvalues.push(@rows.eigenvalue(row))
        across.eigenvalues.push(@columns.eigenvalue(column))
      }
    }
  }

  [tilt, down, across]
}

fn difference(a: Size, b: Size) -> Sparse {
  Sparse { terms: [Term { index: a, weight: 1.0 }, Term { index: b, weight: -1.0 }] }
}
