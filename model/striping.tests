import random
import ./design { Planting }
import ./plain
import ./surface { Position }

test "crowding is what going through every pair of plots gives" (seed: u32) {
  plantings = plain.sample(seed).plantings
  direction = each(Direction.all)
  lines = plantings.map(planting => planting.position.line(direction))
  design = Design.new(plantings)
  for variety, crowding in crowding_of(design, lines) {
    own = design.group(variety).plots
    var excess = 0.0
    for a in own {
      for b, line in lines {
        if a == b or line != lines[a] { continue }
        excess += F64(Int(own.has(b))) / F64(own.size) - 1.0 / F64(lines.size)
      }
    }

    expect crowding.is_near(max(excess / F64(own.size), 0.0), 1e-12)
  }
}

// Lays out varieties a row at a time, and gives their columns stripes whose variance is 1.
fn columns_of(varieties: [Int], count: Int, sets: Sets) -> Striping {
  design = Design.new(List.filled_by(varieties.size, cell => Planting {
    position: Position { row: i32(cell / count), column: i32(cell % count) },
    variety: varieties[cell],
  }))

  var rng = random.new(1)
  model = reml.estimate(design, sets, varieties.map(_ => rng.float()))
  Striping { ..Striping(design, sets, model, :column), variance: 1.0 }
}

// Set 1 has the first column and set 2 the next two. Each variety has one plot, but for a check.
fn sets_in_columns() -> Striping {
  sets = Sets { named: Map.of_pairs(List.filled_by(400, cell => (cell, 1 + Int(cell % 4 > 0)))) }
  columns_of(List.filled_by(400, cell => if cell % 4 == 3 { -1 } else { cell }), 4, sets)
}

test "sets that fill whole columns have those columns' stripes, and so do their varieties" {
  columns = sets_in_columns()
  expect columns.variance_in([1]).is_near(1.0 - 0.25, 0.01)
  expect columns.variance_in([1, 2]).is_near(1.0 + 0.5, 0.02)
  expect columns.variance_in([1, 2], [0, 1]) == columns.variance_in([1, 2])
  expect columns.variance_in([2, 2], [1, 2]) == 0.0
}

test "a contrast has the stripes of the columns that its two sets fill, as worked out by hand" {
  (columns, set_weight) = (sets_in_columns(), each(0.0, 0.5, 1.0, 3.0))

  // These are how much of each column's stripe is in it, measured from the mean of the four.
  (variety, own_set, shares) = each(
    (0, 1, [1.0, -set_weight / 2.0, -set_weight / 2.0, 0.0]),
    (1, 2, [0.0, (1.0 - set_weight) / 2.0, (1.0 - set_weight) / 2.0, 0.0]),
  )

  expected = shares.sum(share => (share - shares.sum() / 4.0).powi(2))
  contrast = Contrast { variety, weight: 1.0, set: 2, set_weight }
  expect columns.variance_in_contrast(contrast, own_set).is_near(expected, 0.02 * expected)
}

test "a contrast between strips has the stripes of their difference, or of one strip's yield" {
  // Varieties 0 and 1 are set 1, variety 2 is set 2, and they have one, two and three columns.
  order = [0, 1, 2, 3, 4, 1, 2, 3, 4, 2]
  sets = Sets { named: Map.of_pairs([(0, 1), (1, 1), (2, 2)]) }
  columns = columns_of(List.filled_by(200, cell => order[cell % 10]), 10, sets)
  (variety, set, set_weight, expected) = each(
    (0, 1, 1.0, columns.variance_in([1, 1], [0, 1]) / 4.0),
    (1, 1, 1.0, columns.variance_in([1, 1], [0, 1]) / 4.0),
    (0, 2, 1.0, columns.variance_in([1, 2], [0, 2])),
    (0, 1, 0.0, columns.variance_in([1], [0])),
    (0, 2, 0.0, columns.variance_in([1], [0])),
  )

  contrast = Contrast { variety, weight: 1.0, set, set_weight }
  expect columns.variance_in_contrast(contrast, sets.of(variety)).is_near(expected, 1e-12)
}

test "a single row's map gets no stripes from its noise" {
  var rng = random.new(1)
  design = Design.new(List.filled_by(30, cell => Planting {
    position: Position { row: 0, column: i32(cell) },
    variety: cell % 10,
  }))

  model = reml.estimate(design, Sets {}, List.filled_by(30, _ => rng.float()))
  expect Striping(design, Sets {}, model, each(Direction.all)).unfitted_stripe(0)
    == Stripe { value: 0.0, variance: 0.0 }
}

test "stripes that are too many to fit are measured, in strips and in randomized blocks" {
  set_time_limit(120s)
  (count, deviation) = (each(400, 3200), each(0.02, 0.05))
  var rng = random.new(1)
  var order = List.filled_by(if count == 400 { 800 } else { 9600 }, at => at % count)
  rng.shuffle(edit order)
  plantings = List.filled_by(12 * 800, cell => Planting {
    position: Position { row: i32(cell / 800), column: i32(cell % 800) },
    variety: order[cell % order.size],
  })

  effects = List.filled_by(count, _ => 0.1 * rng.normal())
  stripes = List.filled_by(800, _ => deviation * rng.normal())
  yields = plantings.map(each => {
    0.5 + effects[each.variety] + stripes[each.position.column] + 0.05 * rng.normal()
  })

  design = Design.new(plantings)
  model = reml.estimate(design, Sets {}, yields)
  striping = Striping(design, Sets {}, model, :column)
  expect striping.freedom is none
  expect ((striping.variance * model.noise_variance).sqrt() / deviation).is_near(1.0, 0.2)
}
