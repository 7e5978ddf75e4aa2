import random
import ./fields
import ./model/design { Planting }
import ./model/plain { Plain }
import ./model/surface { Position }

fn layout_of(varieties: [Int], columns: Int) -> Layout {
  plots = fields.planted(varieties, columns)
  Layout.new(Design.new(plots.map(plot => Planting {
    position: plot.position(),
    variety: plot.variety,
  })))
}

fn Layout.with_coarseness(self, coarseness: F64) -> Layout {
  Layout { ..self, placement: Placement { ..@placement, coarseness } }
}

type Small = Int where 0 <= it < 8

test "zones agree with trying every line" (pairs: List<(Small, Small)>) {
  plots = pairs.map(((variety, at)) => (Int(variety), i32(at)))
  zones = Zones.new(plots)
  free_lines = [0, 1, 2, 3, 4, 5, 6].filter(line => {
    not plots.any(p => plots.any(q => p.0 == q.0 and p.1 <= line < q.1))
  })

  for (a, at_a) in plots {
    for (b, at_b) in plots {
      is_parted = free_lines.any(line => (at_a <= line) != (at_b <= line))
      expect (zones.of(a) != zones.of(b)) == is_parted
    }
  }
}

test "efficiency matches the textbook equations" (seed: u32) {
  sample = plain.sample(seed)
  design = Design.new(sample.plantings)
  layout = Layout.new(design)
  model = Plain.new(design.surface, Sets {}, sample.plantings, sample.yields, reference)
  for variety, group in design.groups {
    if variety == 0 { continue }
    difference =
      plain.plus(plain.effect(model.surface, 0), plain.effect(model.surface, variety), -1.0)
    uniform = 1.0 / design.groups[0].count() + 1.0 / group.count()
    expect layout.efficiency(0, variety).is_near(uniform / model.variance(difference), 1e-5)
  }
}

test "two sets are judged as going through every pair of their varieties does" (seed: u32) {
  sample = plain.sample_in_sets(seed)
  design = Design.new(sample.plantings)
  layout = Layout.new(design).with_coarseness(each(0.0, 0.7))
  sets = SetLayout.new(layout, design, sample.sets)
  for a, first in sets.members {
    for b, second in sets.members {
      if a == b { continue }
      var uniform = 0.0, variance = 0.0, is_separated = false
      for one in first {
        for other in second {
          own = 1.0 / design.groups[one].count() + 1.0 / design.groups[other].count()
          uniform += own
          variance += own / layout.efficiency(one, other)
          is_separated = is_separated or layout.separates(one, other)
        }
      }

      expect sets.efficiency(a, b).is_near(uniform / variance, 1e-5)
      expect layout.separates_any(first, second) == is_separated
    }
  }
}

test "a variety and a set are judged as going through its pairs with the set's others does" (
  seed: u32,
) {
  sample = plain.sample_in_sets(seed)
  design = Design.new(sample.plantings)
  layout = Layout.new(design).with_coarseness(each(0.0, 0.7))
  sets = SetLayout.new(layout, design, sample.sets)
  for set, members in sets.members {
    for variety, group in design.groups {
      others = members.filter(other => other != variety)
      expect sets.separates_variety(layout, variety, set)
        == others.any(other => layout.separates(variety, other))
      if others.is_empty() { continue }

      var uniform = 0.0, variance = 0.0
      for other in others {
        own = 1.0 / group.count() + 1.0 / design.groups[other].count()
        uniform += own
        variance += own / layout.efficiency(variety, other)
      }

      expect sets.variety_efficiency(layout, variety, sample.sets.of(variety), set)
        .is_near(uniform / variance, 1e-5)
    }
  }
}

test "sets of solid patches are confounded in a field of any size, however they're mixed" {
  set_time_limit(120s)
  side = each(12, 48, 96)
  design = Design.new(fields.planted(fields.solid_patches(side), side).map(plot => {
    Planting { position: plot.position(), variety: plot.variety }
  }))

  // The sets are the halves of the field, or its bands of patches in turn.
  (layout, across) = (Layout.new(design), side / 4)
  for width in [across / 2, 1] {
    named = Map.of_pairs(List.filled_by(across * across, v => (v, 1 + v % across / width % 2)))
    expect SetLayout.new(layout, design, Sets { named }).efficiency(1, 2) < 0.5
  }
}

test "randomized blocks support every comparison" {
  var rng = random.new(1)
  layout = layout_of(fields.blocks(edit rng, 30, each(2, 4)), each(10, 30, 120))
  for a in 0..30 {
    for b in 0..30 {
      expect not layout.separates(a, b) and layout.efficiency(a, b) > 0.5
    }
  }
}

test "scattered checks support comparing varieties that have one plot each" {
  layout = layout_of(List.filled_by(144, cell => if cell % 5 == 0 { -1 } else { cell }), 12)
  expect not layout.separates(1, 143) and layout.efficiency(1, 143) > 0.5
}

test "two trials side by side are separated until a variety is in both" {
  var rng = random.new(1)
  var varieties = fields.blocks(edit rng, 10, 3) + fields.blocks(edit rng, 10, 3).map(v => v + 10)
  expect layout_of(varieties, 10).separates(0, 10)
  expect not layout_of(varieties, 10).separates(0, 9)

  varieties[59] = 5
  expect not layout_of(varieties, 10).separates(0, 10)
}

test "no two varieties are compared across fields that no shared variety links" {
  set_time_limit(240s)
  var rng = random.new(each(0..40))
  (side, distance) = (rng.between(2, 6), [60, 1000, 1_000_000][rng.below(3)])

  // Each field of a staggered grid grows one of three families, and now and then a guest as well.
  var plantings = List<Planting>(), linked = List<Set<Int>>()
  shift = rng.below(20)
  for at in 0..side * side {
    family = 3 * rng.below(3)
    var varieties = fields.blocks(edit rng, 3, 2).map(variety => family + variety)
    if rng.below(side * side) == 0 { varieties.push(rng.below(9)) }
    (top, left) = (at / side * distance, at % side * distance + at / side * shift)
    for plot in fields.planted(varieties, 3) {
      position = Position { row: plot.row + i32(top), column: plot.column + i32(left) }
      plantings.push(Planting { position, variety: plot.variety })
    }

    var group = Set.of(varieties)
    for other in linked {
      if other.has_any(group) { group.add_all(other) }
    }

    linked.retain(other => not other.has_any(group))
    linked.push(group)
  }

  layout = Layout.new(Design.new(plantings))
  for a, _ in layout.placement.groups {
    for b, _ in layout.placement.groups {
      is_linked = linked.any(group => group.has(a) and group.has(b))
      is_parted = layout.row_zones.of(a) != layout.row_zones.of(b)
        or layout.column_zones.of(a) != layout.column_zones.of(b)
      expect layout.separates(a, b) == (is_parted or not is_linked)
    }
  }
}

test "varieties in solid patches are confounded with the soil, even if a check spans the field" {
  layout = layout_of(fields.solid_patches(), 12)
  for a in 0..9 {
    for b in 0..a {
      expect not layout.separates(a, b) and layout.efficiency(a, b) < 0.5
    }
  }
}

test "neighboring solid patches are confounded in a field of any size" {
  set_time_limit(120s)
  side = each(44, 48, 96, 200)
  layout = layout_of(fields.solid_patches(side), side)
  across = side / 4
  for a in 0..across * across {
    if a % across > 0 {
      expect not layout.separates(a - 1, a) and layout.efficiency(a - 1, a) < 0.5
    }
  }
}

test "patches that a field can't compare aren't compared in a larger field around it" (seed: u32) {
  set_time_limit(120s)
  var rng = random.new(seed)
  (height, width) = (rng.between(2, 8), rng.between(2, 8))

  // The patches may be staggered like bricks, and may have plots missing or alleys between plots.
  (shift, step) = (rng.below(width), rng.between(1, 2))
  (rows, columns) = (rng.between(46, 120), rng.between(46, 120))
  plantings = List
    .filled_by(rows * columns, cell => {
      (row, column) = (cell / columns, cell % columns)
      Planting {
        position: Position { row: i32(row), column: i32(column * step) },
        variety: row / height * 1000 + (column + row / height * shift) / width,
      }
    })
    .filter(_ => rng.chance(0.95))

  // The smaller field is cut between patches, so that each is the same in both.
  inner = plantings.filter(each => {
    each.variety / 1000 < 24 / height
      and each.variety % 1000 < 24 / width + each.variety / 1000 * shift / width
  })

  (small, large) = (Layout.new(Design.new(inner)), Layout.new(Design.new(plantings)))

  // A sliver at the field's edge isn't a patch.
  patches = small.placement.groups.filter((_, group) => group.plots.size >= 4).keys()
  for a in patches {
    for b in patches {
      expect small.efficiency(a, b) >= 0.5 or large.efficiency(a, b) < 0.5
    }
  }
}

test "contacts add to a comparison's variance as worked out by hand, but only on a coarse surface" {
  fine = layout_of([0, 0, 1, 1, 2, 2, 0, 0, 1, 1, 2, 2], 6)
  coarse = fine.with_coarseness(0.5)
  expect fine.placement.coarseness == 0.0

  // A patch has four contacts with itself and two with the next, among 16 pairs of plots. On
  // uniform soil the variance is a half.
  (other, contacts) = each((1, 6.0), (2, 8.0))
  added = 0.5 / coarse.efficiency(0, other) - 0.5 / fine.efficiency(0, other)
  expect added.is_near(contacts / 16.0, 1e-5)
}

test "an unreplicated variety has no patch to be judged by, so a larger field can compare it" {
  set_time_limit(120s)
  (side, is_supported) = each((44, false), (200, true))
  layout = layout_of(List.filled_by(side * side, cell => cell), side)
  expect (layout.efficiency(0, 12) >= 0.5) == is_supported
}

test "randomized blocks support comparisons in a field of any size" {
  set_time_limit(120s)
  var rng = random.new(1)
  side = each(44, 48, 96, 200)
  count = each(6, (side * side).ceil_div(3))
  layout =
    layout_of(fields.blocks(edit rng, count, (side * side).ceil_div(count))[..side * side], side)
  supported = List.filled_by(count, a => (a, (a + 1) % count)).count(((a, b)) => {
    not layout.separates(a, b) and layout.efficiency(a, b) >= 0.5
  })

  expect supported * 100 >= count * 99
}

test "a variety that keeps to one side of a small field is confounded with a slope" {
  layout = layout_of([0, 0, 1, 0, 1, 1, 0, 1, 1], 3)
  expect not layout.separates(0, 1) and layout.efficiency(0, 1) < 0.5
}
