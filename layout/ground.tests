import random

// Rectangles of plots, each given by its top, left, height and width. Each has its own variety.
fn rectangles(shapes: [(Int, Int, Int, Int)], pitch: Int = 1) -> List<Planting> {
  var plantings = List<Planting>()
  for variety, (top, left, height, width) in shapes {
    for cell in 0..height * width {
      (row, column) = (top + cell / width, left + cell % width)
      position = Position { row: i32(row * pitch), column: i32(column * pitch) }
      plantings.push(Planting { position, variety })
    }
  }

  plantings
}

// Returns the rectangles in each field, in order.
fn fields_of(plantings: [Planting]) -> List<List<Int>> {
  ground = Ground.new(Design.new(plantings))
  by_field = plantings.group_by(each => ground.field_of(each)).values()
  by_field.map(plots => Set.of(plots.map(each => each.variety)).keys())
}

test "a gap of over eight knots cuts the ground, along rows or columns" {
  (gap, is_cut) = each((1, false), (16, false), (17, true), (2_000_000_000, true))
  (top, left) = each((4 + gap, 0), (0, 7 + gap))
  expect fields_of(rectangles([(0, 0, 5, 8), (top, left, 5, 8)]))
    == if is_cut { [[0], [1]] } else { [[0, 1]] }
}

test "a larger trial's knots are further apart, so it takes a longer gap" {
  (gap, count) = each((40, 1), (41, 2))
  expect fields_of(rectangles([(0, 0, 96, 48), (0, 47 + gap, 96, 48)])).size == count
}

test "far-apart fields are told apart however many there are, even if they're staggered" {
  (side, distance, shift) = each((4, 1000, 0), (12, 1000, 0), (4, 60, 15), (5, 100, 20))
  shapes = List.filled_by(side * side, at => {
    (at / side * distance, at % side * distance + at / side * shift, 5, 8)
  })

  found = fields_of(rectangles(shapes))
  expect found.size == shapes.size and found.all(field => field.size == 1)
}

test "a field whose rows and columns are all numbered in steps is still one field" {
  pitch = each(2, 20, 1000)
  expect fields_of(rectangles([(0, 0, 15, 12)], pitch)) == [[0]]
  expect fields_of(rectangles([(0, 0, 15, 12), (1000, 0, 15, 12)], pitch)) == [[0], [1]]
}

test "a few plots in a row are cut at each gap of over 16, however sparse they are" (seed: u32) {
  var rng = random.new(seed)
  columns = List.filled_by(rng.between(2, 12), _ => rng.between(1, 40))
  plantings = rectangles(List.filled_by(columns.size, at => (0, columns[..=at].sum(), 1, 1)))
  expect fields_of(plantings).size == 1 + columns[1..].count(gap => gap > 16)
}

test "a long chain of fields is linked from end to end, in any order, until it's broken" {
  var rng = random.new(1), order = List.filled_by(2001, variety => variety)
  if each(false, true) { rng.shuffle(edit order) }

  // Each field has two plots, and shares a variety with the next.
  var plantings = List.filled_by(4000, at => Planting {
    position: Position { row: i32(at / 2 * 1000), column: i32(at % 2) },
    variety: order[(at + 1) / 2],
  })

  ground = Ground.new(Design.new(plantings))
  expect Links.new(plantings, ground).join(order[0], order[2000])

  _ = plantings.remove(2000)
  links = Links.new(plantings, ground)
  for at, variety in order { expect links.join(order[0], variety) == (at <= 1000) }
}
