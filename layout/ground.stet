// The fields that long gaps cut a trial's ground into, and the varieties that link them.

import ../model/design { Design, Planting }
import ../model/surface { Position, cut }

// Says which field each used plot is in. The first field is number 0, and its plots aren't listed.
pub type Ground { numbers: Map<Position, Int> }

// Each part is cut again by itself, since a gap in it may be hidden by another part's plots.
pub fn Ground.new(design: Design) -> Ground {
  max_gap = design.surface.max_gap_in_field(design.plantings.size)
  var numbers = Map<Position, Int>(), count = 0
  var pending: List<List<Position>> = [design.plantings.map(planting => planting.position)]
  while pending.pop() is some(positions) {
    parts = cut(positions, :row, max_gap).flat_map(band => cut(band, :column, max_gap))
    if parts.size > 1 {
      pending.append(parts)
      continue
    }

    if count > 0 {
      for position in positions { numbers[position] = count }
    }

    count += 1
  }

  Ground { numbers }
}

pub fn Ground.field_of(self, planting: Planting) -> Int { @numbers.get(planting.position) else 0 }

// No chain of shared varieties leads from one's fields to the other's. That's so if the varieties
// can be sorted into groups that share no field, with these two in different groups.
pub spec fn are_unlinked(plantings: [Planting], ground: Ground, a: Int, b: Int) -> Bool {
  any groups: Map<Int, Int> {
    share_no_field(groups, plantings, ground) and groups.get(a) != groups.get(b)
  }
}

// The map gives each variety's group.
spec fn share_no_field(groups: Map<Int, Int>, plantings: [Planting], ground: Ground) -> Bool {
  every p in plantings {
    every q in plantings {
      ground.field_of(p) != ground.field_of(q) or groups.get(p.variety) == groups.get(q.variety)
    }
  }
}

// Each variety is mapped to the lowest one that it's linked to.
pub type Links { lowest: Map<Int, Int> }

// Each variety is in a group. The groups share no field, and none of them could be split and still
// share none.
pub spec fn Links.follow(self, plantings: [Planting], ground: Ground) -> Bool {
  plantings.all(plot => @lowest.has(plot.variety))
    and share_no_field(@lowest, plantings, ground)
    and are_linked(@lowest, plantings, ground)
}

// Each variety is linked to the one that it's mapped to.
spec fn are_linked(lowest: Map<Int, Int>, plantings: [Planting], ground: Ground) -> Bool {
  every variety, other in lowest { not are_unlinked(plantings, ground, variety, other) }
}

pub fn Links.new(plantings: [Planting], ground: Ground) -> Links {
  claim result.follow(plantings, ground)

  // One variety stands for each field, and is paired with the variety of each plot there.
  hosts = Map.of(plantings, plot => (ground.field_of(plot), plot.variety))
  pairs = plantings.map(plot => (plot.variety, hosts[ground.field_of(plot)]))
  var lowest = Map.of(plantings, plot => (plot.variety, plot.variety))
  varieties = lowest.keys().sorted()

  // Each round joins whole groups, so even a long chain of fields takes only a few.
  while pairs.any(((a, b)) => lowest[a] != lowest[b]) {
    invariant are_linked(lowest, plantings, ground)

    for (a, b) in pairs {
      invariant are_linked(lowest, plantings, ground)

      (low, high) = (min(lowest[a], lowest[b]), max(lowest[a], lowest[b]))
      lowest[high] = min(lowest[high], low)
    }

    for variety in varieties {
      invariant are_linked(lowest, plantings, ground)

      lowest[variety] = lowest[lowest[variety]]
    }
  }

  Links { lowest }
}

pub fn Links.join(self, a: Int, b: Int) -> Bool { @lowest[a] == @lowest[b] }
