// Judges which comparisons a layout can support. Nothing here sees a yield, because a fit can
// mistake soil for variety in just the layouts that need to be flagged.
//
// There are two questions, and a part for each: whether the varieties are separated, and if they
// aren't, how efficient their comparison is.

part layout/separation, layout/efficiency, proofs/layout

import ./layout/ground { Ground, Links, are_unlinked }
import ./layout/zones { Zones, are_parted, zones_differ_when_parted }
import ./model/design {
  Covariance, Design, Group, Planting, Ratios, are_members, inherited_variance,
}
import ./model/matrix { Sparse }
import ./model/sets { Sets }
import ./model/surface { SoilPart }

// Judges two varieties.
pub type Layout {
  pub readonly plantings: ProofOnly<List<Planting>>,
  pub readonly ground: ProofOnly<Ground>,
  row_zones: Zones,
  column_zones: Zones,
  links: Links,
  placement: Placement,
}
  claim @row_zones.divide(rows_of(@plantings)) and @column_zones.divide(columns_of(@plantings))
  claim @links.follow(@plantings, @ground)

pub fn Layout.new(design: Design) -> Layout {
  claim identical(result.plantings, design.plantings)
  claim identical(result.ground, Ground.new(design))

  ground = Ground.new(design)
  Layout {
    plantings: proof_only(design.plantings),
    ground: proof_only(ground),
    row_zones: Zones.new(design.plantings.map(plot => (plot.variety, plot.position.row))),
    column_zones: Zones.new(design.plantings.map(plot => (plot.variety, plot.position.column))),
    links: Links.new(design.plantings, ground),
    placement: Placement.new(design),
  }
}

// Judges two sets, or a variety and a set, by the pairs that have one variety from each.
pub type SetLayout {
  // The varieties of each set that has used plots.
  pub readonly members: Map<Int, List<Int>>,
  // The sets that have two varieties that are separated from each other.
  divided: Set<Int>,
  placement: SetPlacement,
}

pub fn SetLayout.new(layout: Layout, design: Design, sets: Sets) -> SetLayout {
  claim are_members(result.members, design.plantings, sets)
  claim result.is_divided_as(layout.plantings, layout.ground)

  members = design.members(sets)
  divided = Set.of(members.keys().filter(set => layout.separates_any(members[set], members[set])))
  placement = SetPlacement.new(layout.placement, members, sets)
  SetLayout { members, divided, placement }
}
