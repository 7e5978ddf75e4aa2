import random
import ./design { Planting }
import ./plain
import ./surface { Position }

test "crowding is what going through every pair of plots gives" (seed: u32) {
  plantings = plain.sample(seed).plantings
  direction = each(Direction.all)
  lines = plantings.map(planting => planting.position.line(direction))
  design = Design.new(plantings)
  for variety, crowding in crowding_of(design, lines) {
    own = design.group(variety).plots
    var excess = 0.0
    for a in own {
      for b, line in lines {
        if a == b or line != lines[a] { continue }
        excess += F64(Int(own.has(b))) / F64(own.size) - 1.0 / F64(lines.size)
      }
    }

    expect crowding.is_near(max(excess / F64(own.size), 0.0), 1e-12)
  }
}

test "sets that fill whole columns have those columns' stripes, and so do their varieties" {
  // Set 1 has the first column and set 2 the next two. Each variety has one plot, but for a check.
  design = Design.new(List.filled_by(400, cell => Planting {
    position: Position { row: i32(cell / 4), column: i32(cell % 4) },
    variety: if cell % 4 == 3 { -1 } else { cell },
  }))

  sets = Sets { named: Map.of_pairs(List.filled_by(400, cell => (cell, 1 + Int(cell % 4 > 0)))) }
  var rng = random.new(1)
  estimate = reml.estimate(design, sets, List.filled_by(400, _ => rng.float()))
  columns = Striping { ..Striping(design, sets, estimate, :column), variance: 1.0 }
  expect columns.variance_in([1]).is_near(1.0 - 0.25, 0.01)
  expect columns.variance_in([1, 2]).is_near(1.0 + 0.5, 0.02)
  expect columns.variance_in([1, 2], [0, 1]) == columns.variance_in([1, 2])
  expect columns.variance_in([2, 2], [1, 2]) == 0.0
}

test "a single row's map gets no stripes from its noise" {
  var rng = random.new(1)
  design = Design.new(List.filled_by(30, cell => Planting {
    position: Position { row: 0, column: i32(cell) },
    variety: cell % 10,
  }))

  estimate = reml.estimate(design, Sets {}, List.filled_by(30, _ => rng.float()))
  expect Striping(design, Sets {}, estimate, each(Direction.all)).unfitted_stripe(0)
    == Stripe { value: 0.0, variance: 0.0 }
}

test "stripes that are too many to fit are measured, in strips and in randomized blocks" {
  set_time_limit(120s)
  (count, deviation) = (each(400, 3200), each(0.02, 0.05))
  var rng = random.new(1)
  var order = List.filled_by(if count == 400 { 800 } else { 9600 }, at => at % count)
  rng.shuffle(edit order)
  plantings = List.filled_by(12 * 800, cell => Planting {
    position: Position { row: i32(cell / 800), column: i32(cell % 800) },
    variety: order[cell % order.size],
  })

  effects = List.filled_by(count, _ => 0.1 * rng.normal())
  stripes = List.filled_by(800, _ => deviation * rng.normal())
  yields = plantings.map(each => {
    0.5 + effects[each.variety] + stripes[each.position.column] + 0.05 * rng.normal()
  })

  design = Design.new(plantings)
  estimate = reml.estimate(design, Sets {}, yields)
  striping = Striping(design, Sets {}, estimate, :column)
  expect striping.freedom is none
  expect ((striping.variance * estimate.noise_variance).sqrt() / deviation).is_near(1.0, 0.2)
}
