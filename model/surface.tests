import ./matrix { OuterSum }

fn field(rows: Int, columns: Int) -> Surface {
  Surface.covering(List.filled_by(rows * columns, cell => {
    Position { row: i32(cell / columns + 1), column: i32(cell % columns + 1) }
  }))
}

test "the splines add up to 1 at every plot, however far apart" (
  first: Position,
  rest: List<Position>,
) {
  positions = rest + [first]
  surface = Surface.covering(positions)
  expect surface.spline_count() <= max_splines

  level = List.filled_by(surface.coefficient_count(), at => F64(Int(at < surface.spline_count())))
  for position in positions {
    expect surface.weights_at(position).dot(level).is_near(1.0, 1e-12)
  }
}

test "evenly rising splines make a straight line" {
  surface = field(1, 7)
  rising = [0.0, 2.0, 4.0, 6.0, 8.0, 0.0, 0.0]
  column = each(1..=7)
  height = surface.weights_at(Position { row: 1, column: i32(column) }).dot(rising)
  expect height.is_near(F64(column), 1e-12)
}

test "knots are two plots apart up to about 2,000 plots, and further in a larger field" {
  expect field(45, 45).rows.segments == 22 and field(45, 45).columns.segments == 22
  expect field(49, 49).rows.segments == 16
}

fn strip(columns: [i32]) -> Surface {
  Surface.covering(columns.map(column => Position { row: 1, column }))
}

test "a long gap loses its middle, and parts two bands" {
  axis = strip([1, 2, 18, 1018, 1019]).columns
  (coordinate, place, band) = each(
    (1, 0, 0),
    (9, 8, 0),
    (11, 10, 0),
    (18, 17, 0),
    (20, 19, 0),
    (500, 25, 0),
    (600, 25, 1),
    (1016, 31, 1),
    (1019, 34, 1),
  )

  expect axis.line_at(coordinate) == Line { coordinate, place, band }
}

fn Surface.stripes_at(self, position: Position) -> Set<Size> {
  Set.of(
    @weights_at(position).terms.map(term => term.index).filter(at => at >= @first_stripe(:row))
  )
}

test "two plots share a stripe for a row and a stripe for a column, and for nothing else" {
  surface = field(3, 4)
  a = Position { row: i32(each(1..=3)), column: i32(each(1..=4)) }
  b = Position { row: i32(each(1..=3)), column: i32(each(1..=4)) }
  expect surface.stripes_at(a).intersection(surface.stripes_at(b)).size
    == Int(a.row == b.row) + Int(a.column == b.column)
}

test "a row with no plots has no stripe, and doesn't borrow its neighbor's" {
  surface = Surface.covering(List.filled_by(8, cell => {
    Position { row: i32(cell / 4 * 2), column: i32(cell % 4) }
  }))

  position = Position { row: i32(each(-1, 1, 3)), column: 2 }
  expect surface.stripes_at(position).size == 1
  expect surface.lacks_stripe(position, :row) and not surface.lacks_stripe(position, :column)
}

test "stripes are fitted where they can be seen, as far as there's room for them" {
  (rows, columns, stripes) = each(
    (1, 120, (0, 0)),
    (2, 10, (2, 10)),
    (3, 200, (3, 200)),
    (2, 300, (2, 0)),
    (3, 300, (3, 0)),
    (4, 300, (4, 300)),
    (300, 300, (300, 300)),
    (600, 150, (600, 150)),
    (738, 12, (738, 12)),
    (739, 12, (0, 12)),
  )

  surface = field(rows, columns)
  expect (surface.rows.stripe_count(), surface.columns.stripe_count()) == stripes
}

test "a surface stops at its outermost plots" {
  expect field(3, 4).covers(Position { row: 3, column: 1 })
  expect not field(3, 4).covers(Position { row: 4, column: 1 })
  expect not field(3, 4).covers(Position { row: 3, column: 0 })
}

test "the eigenvalues multiply to the penalties' determinant" {
  surface = if each(false, true) {
    strip([1, 2, 100, 101, 900])
  } else {
    field(each(1, 2, 7), each(1, 4))
  }

  var sum = OuterSum(surface.coefficient_count())
  var eigenvalues = List.filled(surface.coefficient_count() - 1, 0.0)
  for k, penalty in surface.penalties() {
    for contrast in penalty.contrasts { sum.add(contrast, F64(k + 2)) }
    for i, eigenvalue in penalty.eigenvalues { eigenvalues[i] += F64(k + 2) * eigenvalue }
  }

  // This gives the level surface an eigenvalue of 1.
  level = List.filled_by(surface.spline_count(), index => Term { index, weight: 1.0 })
  sum.add(Sparse { terms: level }, 1.0 / F64(level.size))

  inverse = sum.total().inverse() else panic("only the level surface was free")
  expect inverse.log_determinant.is_near(eigenvalues.sum(value => value.ln()), 1e-9)
}
