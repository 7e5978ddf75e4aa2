import random
import ../helpers
import ../model/surface { Position }

test "two trials side by side are separated until a variety is in both" {
  var rng = random.new(1)
  var varieties = helpers.blocks(edit rng, 10, 3) + helpers.blocks(edit rng, 10, 3).map(v => v + 10)
  expect layout_of(varieties, 10).separates(0, 10)
  expect not layout_of(varieties, 10).separates(0, 9)

  varieties[59] = 5
  expect not layout_of(varieties, 10).separates(0, 10)
}

test "no two varieties are compared across fields that no shared variety links" {
  set_time_limit(240s)
  var rng = random.new(each(0..40))
  (side, distance) = (rng.between(2, 6), [60, 1000, 1_000_000][rng.below(3)])

  // Each field of a staggered grid grows one of three families, and now and then a guest as well.
  var plantings = List<Planting>(), linked = List<Set<Int>>()
  shift = rng.below(20)
  for at in 0..side * side {
    family = 3 * rng.below(3)
    var varieties = helpers.blocks(edit rng, 3, 2).map(variety => family + variety)
    if rng.below(side * side) == 0 { varieties.push(rng.below(9)) }
    (top, left) = (at / side * distance, at % side * distance + at / side * shift)
    for plot in helpers.planted(varieties, 3) {
      position = Position { row: plot.row + i32(top), column: plot.column + i32(left) }
      plantings.push(Planting { position, variety: plot.variety })
    }

    var group = Set.of(varieties)
    for other in linked {
      if other.has_any(group) { group.add_all(other) }
    }

    linked.retain(other => not other.has_any(group))
    linked.push(group)
  }

  layout = Layout.new(Design.new(plantings))
  for a, _ in layout.placement.groups {
    for b, _ in layout.placement.groups {
      is_linked = linked.any(group => group.has(a) and group.has(b))
      is_parted = layout.row_zones.of(a) != layout.row_zones.of(b)
        or layout.column_zones.of(a) != layout.column_zones.of(b)
      expect layout.separates(a, b) == (is_parted or not is_linked)
    }
  }
}
