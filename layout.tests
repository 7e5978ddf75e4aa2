import random
import ./helpers
import ./model/design { Planting }
import ./model/surface { Position }

fn layout_of(varieties: [Int], columns: Int) -> Layout {
  plots = helpers.planted(varieties, columns)
  Layout.new(Design.new(plots.map(plot => Planting {
    position: plot.position(),
    variety: plot.variety,
  })))
}

test "sets of solid patches are confounded in a field of any size, however they're mixed" {
  set_time_limit(120s)
  side = each(12, 48, 96)
  design = Design.new(helpers.planted(helpers.solid_patches(side), side).map(plot => {
    Planting { position: plot.position(), variety: plot.variety }
  }))

  // The sets are the halves of the field, or its bands of patches in turn.
  (layout, across) = (Layout.new(design), side / 4)
  for width in [across / 2, 1] {
    named = Map.of_pairs(List.filled_by(across * across, v => (v, 1 + v % across / width % 2)))
    expect SetLayout.new(layout, design, Sets { named }).efficiency(1, 2) < 0.5
  }
}

test "randomized blocks support every comparison" {
  var rng = random.new(1)
  layout = layout_of(helpers.blocks(edit rng, 30, each(2, 4)), each(10, 30, 120))
  for a in 0..30 {
    for b in 0..30 {
      expect not layout.separates(a, b) and layout.efficiency(a, b) > 0.5
    }
  }
}

test "scattered checks support comparing varieties that have one plot each" {
  layout = layout_of(List.filled_by(144, cell => if cell % 5 == 0 { -1 } else { cell }), 12)
  expect not layout.separates(1, 143) and layout.efficiency(1, 143) > 0.5
}

test "varieties in solid patches are confounded with the soil, even if a check spans the field" {
  layout = layout_of(helpers.solid_patches(), 12)
  for a in 0..9 {
    for b in 0..a {
      expect not layout.separates(a, b) and layout.efficiency(a, b) < 0.5
    }
  }
}

test "neighboring solid patches are confounded in a field of any size" {
  set_time_limit(120s)
  side = each(44, 48, 96, 200)
  layout = layout_of(helpers.solid_patches(side), side)
  across = side / 4
  for a in 0..across * across {
    if a % across > 0 {
      expect not layout.separates(a - 1, a) and layout.efficiency(a - 1, a) < 0.5
    }
  }
}

test "patches that a field can't compare aren't compared in a larger field around it" (seed: u32) {
  set_time_limit(120s)
  var rng = random.new(seed)
  (height, width) = (rng.between(2, 8), rng.between(2, 8))

  // The patches may be staggered like bricks, and may have plots missing or alleys between plots.
  (shift, step) = (rng.below(width), rng.between(1, 2))
  (rows, columns) = (rng.between(46, 120), rng.between(46, 120))
  plantings = List
    .filled_by(rows * columns, cell => {
      (row, column) = (cell / columns, cell % columns)
      Planting {
        position: Position { row: i32(row), column: i32(column * step) },
        variety: row / height * 1000 + (column + row / height * shift) / width,
      }
    })
    .filter(_ => rng.chance(0.95))

  // The smaller field is cut between patches, so that each is the same in both.
  inner = plantings.filter(each => {
    each.variety / 1000 < 24 / height
      and each.variety % 1000 < 24 / width + each.variety / 1000 * shift / width
  })

  (small, large) = (Layout.new(Design.new(inner)), Layout.new(Design.new(plantings)))

  // A sliver at the field's edge isn't a patch.
  patches = small.placement.groups.filter((_, group) => group.plots.size >= 4).keys()
  for a in patches {
    for b in patches {
      expect small.efficiency(a, b) >= 0.5 or large.efficiency(a, b) < 0.5
    }
  }
}

test "an unreplicated variety has no patch to be judged by, so a larger field can compare it" {
  set_time_limit(120s)
  (side, is_supported) = each((44, false), (200, true))
  layout = layout_of(List.filled_by(side * side, cell => cell), side)
  expect (layout.efficiency(0, 12) >= 0.5) == is_supported
}

test "randomized blocks support comparisons in a field of any size" {
  set_time_limit(120s)
  var rng = random.new(1)
  side = each(44, 48, 96, 200)
  count = each(6, (side * side).ceil_div(3))
  layout =
    layout_of(helpers.blocks(edit rng, count, (side * side).ceil_div(count))[..side * side], side)
  supported = List.filled_by(count, a => (a, (a + 1) % count)).count(((a, b)) => {
    not layout.separates(a, b) and layout.efficiency(a, b) >= 0.5
  })

  expect supported * 100 >= count * 99
}

test "a variety that keeps to one side of a small field is confounded with a slope" {
  layout = layout_of([0, 0, 1, 0, 1, 1, 0, 1, 1], 3)
  expect not layout.separates(0, 1) and layout.efficiency(0, 1) < 0.5
}
