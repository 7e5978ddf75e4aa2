// Judges which comparisons a layout can support. Nothing here sees a yield, because a fit can
// mistake soil for variety in just the layouts that need to be flagged.

part layout/efficiency

import ./ground { Ground, Links, are_unlinked }
import ./model/design {
  Covariance, Design, Group, Planting, Ratios, are_members, inherited_variance,
}
import ./model/matrix { Sparse }
import ./model/sets { Sets }
import ./model/surface { SoilPart }

pub type Layout {
  pub readonly plantings: ProofOnly<List<Planting>>,
  pub readonly ground: ProofOnly<Ground>,
  row_zones: Zones,
  column_zones: Zones,
  links: Links,
  placement: Placement,
}
  claim @row_zones.divide(rows_of(@plantings)) and @column_zones.divide(columns_of(@plantings))
  claim @links.follow(@plantings, @ground)

pub fn Layout.new(design: Design) -> Layout {
  claim identical(result.plantings, design.plantings)
  claim identical(result.ground, Ground.new(design))

  ground = Ground.new(design)
  Layout {
    plantings: proof_only(design.plantings),
    ground: proof_only(ground),
    row_zones: Zones.new(design.plantings.map(plot => (plot.variety, plot.position.row))),
    column_zones: Zones.new(design.plantings.map(plot => (plot.variety, plot.position.column))),
    links: Links.new(design.plantings, ground),
    placement: Placement.new(design),
  }
}

// The two lie on opposite sides of a line between rows, or between columns, that no variety
// has plots on both sides of, or in fields that no shared varieties link. A change in the soil
// there would look exactly like a change in the varieties.
pub spec fn lie_apart(plantings: [Planting], ground: Ground, a: Int, b: Int) -> Bool {
  are_parted(rows_of(plantings), a, b)
    or are_parted(columns_of(plantings), a, b)
    or are_unlinked(plantings, ground, a, b)
}

// Some variety of one set lies apart from some variety of the other.
pub spec fn sets_lie_apart(
  plantings: [Planting],
  ground: Ground,
  sets: Sets,
  a: Int,
  b: Int,
) -> Bool {
  any p in plantings {
    any q in plantings {
      sets.of(p.variety) == a
        and sets.of(q.variety) == b
        and lie_apart(plantings, ground, p.variety, q.variety)
    }
  }
}

spec fn rows_of(plantings: [Planting]) -> [(Int, i32)] {
  plantings.map(plot => (plot.variety, plot.position.row))
}

spec fn columns_of(plantings: [Planting]) -> [(Int, i32)] {
  plantings.map(plot => (plot.variety, plot.position.column))
}

pub fn Layout.separates(self, a: Int, b: Int) -> Bool {
  claim result == lie_apart(@plantings, @ground, a, b)

  // The same lemma covers both directions across the field.
  proof zones_differ_when_parted(@row_zones, rows_of(@plantings), a, b)
  proof zones_differ_when_parted(@column_zones, columns_of(@plantings), a, b)
  @row_zones.of(a) != @row_zones.of(b)
    or @column_zones.of(a) != @column_zones.of(b)
    or not @links.join(a, b)
}

// Returns whether any of the first varieties is separated from any of the second.
pub fn Layout.separates_any(self, first: [Int], second: [Int]) -> Bool {
  require not first.is_empty() and not second.is_empty()
  claim result == any a in first {
    any b in second { lie_apart(@plantings, @ground, a, b) }
  }

  // Otherwise they're all in one zone, so there's no need to try every pair.
  first.any(a => @separates(a, second[0])) or second.any(b => @separates(first[0], b))
}

// Judges two sets, or a variety and a set, by the pairs that have one variety from each.
pub type SetLayout {
  // The varieties of each set that has used plots.
  pub readonly members: Map<Int, List<Int>>,
  // The sets that have two varieties that are separated from each other.
  divided: Set<Int>,
  placement: SetPlacement,
}

pub fn SetLayout.new(layout: Layout, design: Design, sets: Sets) -> SetLayout {
  claim are_members(result.members, design.plantings, sets)
  claim result.is_divided_as(layout.plantings, layout.ground)

  members = design.members(sets)
  divided = Set.of(members.keys().filter(set => layout.separates_any(members[set], members[set])))
  placement = SetPlacement.new(layout.placement, members, sets)
  SetLayout { members, divided, placement }
}

// A set is marked as divided exactly when two of its varieties lie apart among these plots.
pub spec fn SetLayout.is_divided_as(self, plantings: [Planting], ground: Ground) -> Bool {
  every set, varieties in @members {
    @divided.has(set) == any a in varieties {
      any b in varieties { lie_apart(plantings, ground, a, b) }
    }
  }
}

// Returns whether a variety is separated from any of a set's. Both have used plots.
pub fn SetLayout.separates_variety(self, layout: Layout, variety: Int, set: Int) -> Bool {
  claim if @is_divided_as(layout.plantings, layout.ground)
      and @members.get(set) is some([first, ..])
      and [variety, first].all(v => layout.plantings.any(each => each.variety == v)) {
    result
      == any other in @members[set] { lie_apart(layout.plantings, layout.ground, variety, other) }
  }

  proof a_third_is_on_one_side(layout.plantings, layout.ground, variety)
  proof if @members.get(set) is some([first, ..]) {
    a_third_is_on_one_side(layout.plantings, layout.ground, first)
  }

  // No variety is in the same zone as all of a divided set. Any other set is all in one zone.
  @divided.has(set) or layout.separates(variety, @members[set][0])
}

pub proof fn separates_from_members(
  set_layout: SetLayout,
  layout: Layout,
  sets: Sets,
  variety: Int,
  set: Int,
) {
  require are_members(set_layout.members, layout.plantings, sets)
    and set_layout.is_divided_as(layout.plantings, layout.ground)
  require layout.plantings.any(each => each.variety == variety)
  require layout.plantings.any(each => sets.of(each.variety) == set)
  claim if set_layout.separates_variety(layout, variety, set) returns answer {
    answer == any each in layout.plantings {
      sets.of(each.variety) == set
        and lie_apart(layout.plantings, layout.ground, variety, each.variety)
    }
  }
}

// If two varieties lie apart, any planted one lies apart from at least one of them.
proof fn a_third_is_on_one_side(plantings: [Planting], ground: Ground, third: Int) {
  claim every a: Int, b: Int {
    if plantings.any(each => each.variety == third) and lie_apart(plantings, ground, a, b) {
      lie_apart(plantings, ground, third, a) or lie_apart(plantings, ground, third, b)
    }
  }
}

// The bands that a field falls into when it's cut along each line that no variety crosses. Each
// variety is mapped to the coordinate where its band starts.
type Zones { starts: Map<Int, i32> }

// Each band starts just after an uncrossed line, and on the same side of every such line as its
// varieties' plots.
spec fn Zones.divide(self, plots: [(Int, i32)]) -> Bool {
  (every variety, start in @starts {
    is_uncrossed(plots, Int(start) - 1) and plots.any(plot => plot.0 == variety)
  })
    and every line: Int {
      if is_uncrossed(plots, line) {
        every plot in plots {
          @starts.get(plot.0) is some(start) and (start <= line) == (plot.1 <= line)
        }
      }
    }
}

// The plots are pairs of a variety and a coordinate.
fn Zones.new(plots: [(Int, i32)]) -> Zones {
  claim result.divide(plots)

  ends = last_coordinates(plots)
  sorted = plots.sorted_by(plot => plot.1)

  var starts = Map<Int, i32>(), start = i32.min_value(), reach = Int.min_value()
  for index, (variety, at) in sorted {
    invariant if index == 0 {
      reach == Int.min_value()
    } else {
      start <= sorted[index - 1].1 <= reach
    }

    invariant every line: Int {
      if index > 0 and is_uncrossed(plots, line) { (start <= line) == (reach <= line) }
    }

    invariant every line: Int {
      if is_uncrossed(plots, line) {
        every plot in sorted[..index] {
          starts.get(plot.0) is some(first) and (first <= line) == (plot.1 <= line)
        }
      }
    }

    invariant every plot in sorted[..index] { ends[plot.0] <= reach }
    invariant index == 0 or is_uncrossed(plots, Int(start) - 1)
    invariant every other, first in starts {
      is_uncrossed(plots, Int(first) - 1) and plots.any(plot => plot.0 == other)
    }

    prove if at > reach { is_uncrossed(plots, Int(at) - 1) }
    if at > reach { start = at }
    starts[variety] = start
    reach = max(reach, ends[variety])
  }

  Zones { starts }
}

fn last_coordinates(plots: [(Int, i32)]) -> Map<Int, i32> {
  claim every plot in plots { result.get(plot.0) is some(end) and plot.1 <= end }
  claim every variety, end in result { plots.has((variety, end)) }

  var ends = Map<Int, i32>()
  for (variety, at) in plots { ends[variety] = max(at, ends.get(variety) else at) }
  ends
}

// No variety has plots on both sides of the line between `line` and `line + 1`.
spec fn is_uncrossed(plots: [(Int, i32)], line: Int) -> Bool {
  every p in plots {
    every q in plots { not (p.0 == q.0 and p.1 <= line < q.1) }
  }
}

spec fn are_parted(plots: [(Int, i32)], a: Int, b: Int) -> Bool {
  any line: Int {
    is_uncrossed(plots, line) and runs_between(plots, line, a, b)
  }
}

spec fn runs_between(plots: [(Int, i32)], line: Int, a: Int, b: Int) -> Bool {
  any p in plots {
    any q in plots { p.0 == a and q.0 == b and (p.1 <= line) != (q.1 <= line) }
  }
}

proof fn zones_differ_when_parted(zones: Zones, plots: [(Int, i32)], a: Int, b: Int) {
  require zones.divide(plots)
  claim if zones.starts.has(a) and zones.starts.has(b) {
    (zones.starts[a] != zones.starts[b]) == are_parted(plots, a, b)
  }

  // The line just before the later band is the one that parts them.
  if zones.starts.has(a) and zones.starts.has(b) and zones.starts[a] != zones.starts[b] {
    line = Int(max(zones.starts[a], zones.starts[b])) - 1
    prove is_uncrossed(plots, line) and runs_between(plots, line, a, b)
  }
}

fn Zones.of(self, variety: Int) -> i32 {
  @starts.get(variety) else panic("only a variety with used plots is asked about")
}
