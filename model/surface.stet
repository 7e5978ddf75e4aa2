// The shapes that a field's fertility can take: a tilted plane, plus a grid of quadratic B-splines
// whose neighbors are held together by penalties (P-splines with first differences), plus a stripe
// along each row and each column.
//
// The splines add up to 1 everywhere, and raising them all together isn't penalized, so only
// differences between the surface's heights mean anything.

import math { pi }
import ./matrix { Sparse, Term }

pub data Position { row: i32, column: i32 }

pub type Direction = row | column

// The number of the row, or of the column, that this is in.
pub fn Position.line(self, direction: Direction) -> i32 {
  match direction {
    :row => @row
    :column => @column
  }
}

// Splits some plots at each gap between their rows, or their columns, that's over `max_gap`.
pub fn cut(positions: [Position], direction: Direction, max_gap: Int) -> List<List<Position>> {
  var parts = List<List<Position>>(), reach = Int.min_value()
  for position in positions.sorted_by(each => each.line(direction)) {
    if position.line(direction) > reach { parts.push([]) }
    parts[parts.size - 1].push(position)
    reach = position.line(direction) + max_gap
  }

  parts
}

// Knots are this many plots apart, unless that would take more than `max_splines`. A fit's time
// grows with the cube of their number, so a larger field gets a coarser surface.
const min_knot_spacing = 2
const max_splines = 600

// A longer stretch with no plots is shortened to this many knots. Otherwise a few far-off plots
// would spread the splines over empty ground, and leave too few for the field. The soil may differ
// greatly across such a gap, so the bands of plots between them each get a level of their own.
const max_gap_knots = 8

// Stripes cost as much time as splines do. These many keep a trial of 600 plots under a second, and
// one of 90,000 under half a minute.
fn max_stripes(plot_count: Size) -> Int { (plot_count / 3).clamp(220, 750) }

// A lone line's stripe can't be told from the average, nor a lone plot's from its noise.
pub fn can_show_stripes(line_count: Size, plot_count: Size) -> Bool {
  1 < line_count <= plot_count * 2 / 3
}

// A row or a column. Its place is its distance from the first, with long gaps shortened, and its
// band is the number of those gaps before it.
data Line { coordinate: Int, place: Int, band: Int }

// One direction across the field. Its lines are those that have plots, in order. It has no segments
// if there's only one.
type Axis { lines: List<Line>, segments: Size, is_striped: Bool = false }

// The coordinates are distinct, and in order.
fn Axis.new(coordinates: [i32], spacing: Int) -> Axis {
  max_gap = max_gap_knots * spacing
  var lines = List<Line>(), place = 0, band = 0
  for coordinate in coordinates {
    if lines.last() is some(before) {
      gap = coordinate - before.coordinate
      place += min(gap, max_gap)
      band += Int(gap > max_gap)
    }

    lines.push(Line { coordinate, place, band })
  }

  Axis { lines, segments: place.ceil_div(spacing) }
}

fn Axis.last(self) -> Line { @lines.last() else panic("a surface needs a plot") }

fn Axis.gaps(self) -> List<Int> {
  List.filled_by(@lines.size - 1, at => @lines[at + 1].coordinate - @lines[at].coordinate)
}

fn Axis.covers(self, coordinate: Int) -> Bool {
  @lines[0].coordinate <= coordinate <= @last().coordinate
}

// A gap is shortened by taking out its middle, so a lost plot near either side keeps its distance.
fn Axis.line_at(self, coordinate: Int) -> Line {
  index = @lines.partition_point(line => line.coordinate < coordinate)
  if index == 0 { return @lines[0] }

  (before, after) = (@lines[index - 1], @lines[index])
  (behind, ahead) = (coordinate - before.coordinate, after.coordinate - coordinate)
  half = (after.place - before.place) / 2
  if behind < ahead {
    Line { coordinate, place: before.place + min(behind, half), band: before.band }
  } else {
    Line { coordinate, place: after.place - min(ahead, half), band: after.band }
  }
}

fn Axis.spline_count(self) -> Size {
  if @segments == 0 { 1 } else { @segments + 2 }
}

// This runs from 0 at the first plot to 1 at the last.
fn Axis.fraction(self, line: Line) -> F64 {
  if @segments == 0 { 0.5 } else { F64(line.place) / F64(@last().place) }
}

fn Axis.splines_at(self, line: Line) -> List<Term> {
  if @segments == 0 { return [Term { index: 0, weight: 1.0 }] }

  // The last plot lies on the far end of the last segment.
  segment = min(line.place * @segments / @last().place, @segments - 1)
  t = @fraction(line) * F64(@segments) - F64(segment)
  [
    Term { index: segment, weight: (1.0 - t) * (1.0 - t) / 2.0 },
    Term { index: segment + 1, weight: 0.5 + t * (1.0 - t) },
    Term { index: segment + 2, weight: t * t / 2.0 },
  ]
}

// An axis's trends are its slope, and then the level of each band if there are several.
fn Axis.trend_count(self) -> Size {
  if @last().band == 0 { 1 } else { @last().band + 2 }
}

// The trends' coefficients start at `first`.
fn Axis.trends_at(self, line: Line, first: Size) -> List<Term> {
  slope = Term { index: first, weight: @fraction(line) - 0.5 }
  if @last().band == 0 {
    [slope]
  } else {
    [slope, Term { index: first + 1 + line.band, weight: 1.0 }]
  }
}

fn Axis.nearest(self, coordinate: Int) -> Line {
  @line_at(coordinate.clamp(@lines[0].coordinate, @last().coordinate))
}

fn Axis.stripe_count(self) -> Size {
  if @is_striped { @lines.size } else { 0 }
}

// Returns none for a line that has no plots.
fn Axis.stripe_at(self, coordinate: Int) -> Size? {
  index = @lines.partition_point(line => line.coordinate < coordinate)
  if index < @stripe_count() and @lines[index].coordinate == coordinate { index } else { none }
}

// An eigenvalue of the penalty on differences between neighbors. Its eigenvectors are cosines.
fn Axis.eigenvalue(self, frequency: Int) -> F64 {
  2.0 - 2.0 * (pi * F64(frequency) / F64(@spline_count())).cos()
}

// The coefficients are the splines, a row at a time, then the trends, and then the stripes. The
// rows' come before the columns'.
pub type Surface { rows: Axis, columns: Axis, pub readonly spacing: Int }

// Returns a surface over the smallest rectangle that holds these positions.
pub fn Surface.covering(positions: [Position]) -> Surface {
  require not positions.is_empty()

  rows = Set.of(positions.map(position => position.row)).keys().sorted()
  columns = Set.of(positions.map(position => position.column)).keys().sorted()
  var spacing = min_knot_spacing
  loop {
    var surface = Surface { rows: Axis(rows, spacing), columns: Axis(columns, spacing), spacing }

    // This divides, since the product could overflow in a field with far-flung plots.
    if surface.rows.spline_count() <= max_splines / surface.columns.spline_count() {
      surface.add_stripes(positions.size)
      return surface
    }

    spacing += spacing.ceil_div(16)
  }
}

// If there isn't room for both directions, the one with fewer lines has the longer stripes, and
// those matter more.
fn Surface.add_stripes(edit self, plot_count: Size) {
  var room = max_stripes(plot_count)
  for direction in Direction.all.sorted_by(each => @axis(each).lines.size) {
    edit axis = @axis(direction)
    axis.is_striped = axis.lines.size <= room and can_show_stripes(axis.lines.size, plot_count)
    room -= axis.stripe_count()
  }
}

fn Surface.axis(self, direction: Direction) -> edit Axis {
  match direction {
    :row => @rows
    :column => @columns
  }
}

// The share of a small field's knots that this surface goes without, from 0 to nearly 1.
pub fn Surface.coarseness(self) -> F64 { 1.0 - (F64(min_knot_spacing) / F64(@spacing)).powi(2) }

// Returns the widest gap that doesn't cut the ground into separate fields.
//
// Many far-apart fields spread the knots until none of their gaps is long. So the knots are counted
// as they'd be in one square field of as many plots, if that puts them closer together.
pub fn Surface.max_gap_in_field(self, plot_count: Size) -> Int {
  pitch = (@rows.gaps() + @columns.gaps()).min() else return 0
  side = (plot_count.isqrt() - 1) * pitch
  max_gap_knots * side.ceil_div(max_splines.isqrt() - 2).clamp(min_knot_spacing, @spacing)
}

fn Surface.spline_count(self) -> Size { @rows.spline_count() * @columns.spline_count() }

fn Surface.spline(self, row: Int, column: Int) -> Size { row * @columns.spline_count() + column }

fn Surface.trend_count(self) -> Size { @rows.trend_count() + @columns.trend_count() }

fn Surface.first_stripe(self, direction: Direction) -> Size {
  @spline_count() + @trend_count() + if direction is :column { @rows.stripe_count() } else { 0 }
}

pub fn Surface.coefficient_count(self) -> Size { @first_stripe(:column) + @columns.stripe_count() }

pub fn Surface.is_striped(self, direction: Direction) -> Bool { @axis(direction).is_striped }

// Returns whether the other lines have stripes, and this position's has no plots to show its own.
pub fn Surface.lacks_stripe(self, position: Position, direction: Direction) -> Bool {
  @is_striped(direction) and @axis(direction).stripe_at(position.line(direction)) is none
}

pub fn Surface.covers(self, position: Position) -> Bool {
  @rows.covers(position.row) and @columns.covers(position.column)
}

// The surface's height at a position is the dot product of this with its coefficients. Beyond the
// outermost plots, its smooth part is taken to be like the nearest.
pub fn Surface.weights_at(self, position: Position) -> Sparse {
  var terms = List<Term>()
  (row_line, column_line) = (@rows.nearest(position.row), @columns.nearest(position.column))
  across = @columns.splines_at(column_line)
  for row in @rows.splines_at(row_line) {
    for column in across {
      terms.push(Term {
        index: @spline(row.index, column.index),
        weight: row.weight * column.weight,
      })
    }
  }

  terms.append(@rows.trends_at(row_line, @spline_count()))
  terms.append(@columns.trends_at(column_line, @spline_count() + @rows.trend_count()))
  for direction in Direction.all {
    stripe = @axis(direction).stripe_at(position.line(direction)) else continue
    terms.push(Term { index: @first_stripe(direction) + stripe, weight: 1.0 })
  }

  Sparse { terms }
}

// A sum of squares that's small for a smooth surface.
pub data Penalty {
  // Each of these is multiplied by the coefficients, and squared.
  contrasts: List<Sparse>,
  // A surface's penalties share their eigenvectors, and list their eigenvalues in the same order.
  // The level surface, which none of them penalizes, is left out.
  eigenvalues: List<F64>,
}

// Each of these has its own penalty, and so its own variance. The splines' changes from row to row
// and from column to column are separate because plots are seldom square.
pub type SoilPart = trends | changes_down | changes_across | row_stripes | column_stripes

pub fn Direction.stripes(self) -> SoilPart {
  match self {
    :row => :row_stripes
    :column => :column_stripes
  }
}

// Returns a penalty for each part of the soil, in the order of `SoilPart.all`.
pub fn Surface.penalties(self) -> List<Penalty> {
  SoilPart.all.map(part => match part {
    :trends => @ridge(@spline_count(), @trend_count())
    :changes_down => @changes(:row)
    :changes_across => @changes(:column)
    :row_stripes => @ridge(@first_stripe(:row), @rows.stripe_count())
    :column_stripes => @ridge(@first_stripe(:column), @columns.stripe_count())
  })
}

// Pulls each spline toward the one in the row, or the column, before it.
fn Surface.changes(self, direction: Direction) -> Penalty {
  var penalty = Penalty { contrasts: [], eigenvalues: List.filled(@coefficient_count() - 1, 0.0) }
  for row in 0..@rows.spline_count() {
    for column in 0..@columns.spline_count() {
      here = @spline(row, column)
      (along, step) = if direction is :row { (row, @columns.spline_count()) } else { (column, 1) }
      if along > 0 { penalty.contrasts.push(difference(here, here - step)) }
      if here > 0 {
        penalty.eigenvalues[here - 1] = @axis(direction).eigenvalue(along)
      }
    }
  }

  penalty
}

// Pulls each of `count` coefficients toward zero.
fn Surface.ridge(self, first: Size, count: Size) -> Penalty {
  var penalty = Penalty { contrasts: [], eigenvalues: List.filled(@coefficient_count() - 1, 0.0) }
  for index in first..first + count {
    penalty.contrasts.push(Sparse { terms: [Term { index, weight: 1.0 }] })
    penalty.eigenvalues[index - 1] = 1.0
  }

  penalty
}

fn difference(a: Size, b: Size) -> Sparse {
  Sparse { terms: [Term { index: a, weight: 1.0 }, Term { index: b, weight: -1.0 }] }
}
