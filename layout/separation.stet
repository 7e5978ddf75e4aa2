// Whether varieties lie apart, so that nothing can compare them. Two are together if they're in the
// same zone of rows and the same zone of columns, and shared varieties link their fields.

part of layout

// The two lie on opposite sides of a line between rows, or between columns, that no variety
// has plots on both sides of, or in fields that no shared varieties link. A change in the soil
// there would look exactly like a change in the varieties.
pub spec fn lie_apart(plantings: [Planting], ground: Ground, a: Int, b: Int) -> Bool {
  are_parted(rows_of(plantings), a, b)
    or are_parted(columns_of(plantings), a, b)
    or are_unlinked(plantings, ground, a, b)
}

// Some variety of one set lies apart from some variety of the other.
pub spec fn sets_lie_apart(
  plantings: [Planting],
  ground: Ground,
  sets: Sets,
  a: Int,
  b: Int,
) -> Bool {
  any p in plantings {
    any q in plantings {
      sets.of(p.variety) == a
        and sets.of(q.variety) == b
        and lie_apart(plantings, ground, p.variety, q.variety)
    }
  }
}

spec fn rows_of(plantings: [Planting]) -> [(Int, i32)] {
  plantings.map(plot => (plot.variety, plot.position.row))
}

spec fn columns_of(plantings: [Planting]) -> [(Int, i32)] {
  plantings.map(plot => (plot.variety, plot.position.column))
}

pub fn Layout.separates(self, a: Int, b: Int) -> Bool {
  claim result == lie_apart(@plantings, @ground, a, b)

  // The same lemma covers both directions across the field.
  proof zones_differ_when_parted(@row_zones, rows_of(@plantings), a, b)
  proof zones_differ_when_parted(@column_zones, columns_of(@plantings), a, b)
  @row_zones.of(a) != @row_zones.of(b)
    or @column_zones.of(a) != @column_zones.of(b)
    or not @links.join(a, b)
}

// Returns whether any of the first varieties is separated from any of the second.
pub fn Layout.separates_any(self, first: [Int], second: [Int]) -> Bool {
  require not first.is_empty() and not second.is_empty()
  claim result == any a in first {
    any b in second { lie_apart(@plantings, @ground, a, b) }
  }

  // Otherwise they're all together, so there's no need to try every pair.
  first.any(a => @separates(a, second[0])) or second.any(b => @separates(first[0], b))
}

// A set is marked as divided exactly when two of its varieties lie apart among these plots.
pub spec fn SetLayout.is_divided_as(self, plantings: [Planting], ground: Ground) -> Bool {
  every set, varieties in @members {
    @divided.has(set) == any a in varieties {
      any b in varieties { lie_apart(plantings, ground, a, b) }
    }
  }
}

// Returns whether a variety is separated from any of a set's. Both have used plots.
pub fn SetLayout.separates_variety(self, layout: Layout, variety: Int, set: Int) -> Bool {
  claim if @is_divided_as(layout.plantings, layout.ground)
      and @members.get(set) is some([first, ..])
      and [variety, first].all(v => layout.plantings.any(each => each.variety == v)) {
    result
      == any other in @members[set] { lie_apart(layout.plantings, layout.ground, variety, other) }
  }

  proof a_third_is_on_one_side(layout.plantings, layout.ground, variety)
  proof if @members.get(set) is some([first, ..]) {
    a_third_is_on_one_side(layout.plantings, layout.ground, first)
  }

  // No variety is together with all of a divided set. Any other set is all together.
  @divided.has(set) or layout.separates(variety, @members[set][0])
}
