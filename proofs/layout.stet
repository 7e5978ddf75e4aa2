// The lemmas that let a set be judged by one of its varieties.

part of layout

pub proof fn separates_from_members(
  set_layout: SetLayout,
  layout: Layout,
  sets: Sets,
  variety: Int,
  set: Int,
) {
  require are_members(set_layout.members, layout.plantings, sets)
    and set_layout.is_divided_as(layout.plantings, layout.ground)
  require layout.plantings.any(each => each.variety == variety)
  require layout.plantings.any(each => sets.of(each.variety) == set)
  claim if set_layout.separates_variety(layout, variety, set) returns answer {
    answer == any each in layout.plantings {
      sets.of(each.variety) == set
        and lie_apart(layout.plantings, layout.ground, variety, each.variety)
    }
  }
}

// If two varieties lie apart, any planted one lies apart from at least one of them.
proof fn a_third_is_on_one_side(plantings: [Planting], ground: Ground, third: Int) {
  claim every a: Int, b: Int {
    if plantings.any(each => each.variety == third) and lie_apart(plantings, ground, a, b) {
      lie_apart(plantings, ground, third, a) or lie_apart(plantings, ground, third, b)
    }
  }
}
