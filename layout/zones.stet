// The lines, between rows or between columns, that no variety has plots on both sides of.

// The bands that a field falls into when it's cut along each line that no variety crosses. Each
// variety is mapped to the coordinate where its band starts.
pub type Zones { starts: Map<Int, i32> }

// Each band starts just after an uncrossed line, and on the same side of every such line as its
// varieties' plots.
pub spec fn Zones.divide(self, plots: [(Int, i32)]) -> Bool {
  (every variety, start in @starts {
    is_uncrossed(plots, Int(start) - 1) and plots.any(plot => plot.0 == variety)
  })
    and every line: Int {
      if is_uncrossed(plots, line) {
        every plot in plots {
          @starts.get(plot.0) is some(start) and (start <= line) == (plot.1 <= line)
        }
      }
    }
}

// The plots are pairs of a variety and a coordinate.
pub fn Zones.new(plots: [(Int, i32)]) -> Zones {
  claim result.divide(plots)

  ends = last_coordinates(plots)
  sorted = plots.sorted_by(plot => plot.1)

  var starts = Map<Int, i32>(), start = i32.min_value(), reach = Int.min_value()
  for index, (variety, at) in sorted {
    invariant if index == 0 {
      reach == Int.min_value()
    } else {
      start <= sorted[index - 1].1 <= reach
    }

    invariant every line: Int {
      if index > 0 and is_uncrossed(plots, line) { (start <= line) == (reach <= line) }
    }

    invariant every line: Int {
      if is_uncrossed(plots, line) {
        every plot in sorted[..index] {
          starts.get(plot.0) is some(first) and (first <= line) == (plot.1 <= line)
        }
      }
    }

    invariant every plot in sorted[..index] { ends[plot.0] <= reach }
    invariant index == 0 or is_uncrossed(plots, Int(start) - 1)
    invariant every other, first in starts {
      is_uncrossed(plots, Int(first) - 1) and plots.any(plot => plot.0 == other)
    }

    prove if at > reach { is_uncrossed(plots, Int(at) - 1) }
    if at > reach { start = at }
    starts[variety] = start
    reach = max(reach, ends[variety])
  }

  Zones { starts }
}

pub fn Zones.of(self, variety: Int) -> i32 {
  @starts.get(variety) else panic("only a variety with used plots is asked about")
}

fn last_coordinates(plots: [(Int, i32)]) -> Map<Int, i32> {
  claim every plot in plots { result.get(plot.0) is some(end) and plot.1 <= end }
  claim every variety, end in result { plots.has((variety, end)) }

  var ends = Map<Int, i32>()
  for (variety, at) in plots { ends[variety] = max(at, ends.get(variety) else at) }
  ends
}

// No variety has plots on both sides of the line between `line` and `line + 1`.
spec fn is_uncrossed(plots: [(Int, i32)], line: Int) -> Bool {
  every p in plots {
    every q in plots { not (p.0 == q.0 and p.1 <= line < q.1) }
  }
}

pub spec fn are_parted(plots: [(Int, i32)], a: Int, b: Int) -> Bool {
  any line: Int {
    is_uncrossed(plots, line) and runs_between(plots, line, a, b)
  }
}

spec fn runs_between(plots: [(Int, i32)], line: Int, a: Int, b: Int) -> Bool {
  any p in plots {
    any q in plots { p.0 == a and q.0 == b and (p.1 <= line) != (q.1 <= line) }
  }
}

pub proof fn zones_differ_when_parted(zones: Zones, plots: [(Int, i32)], a: Int, b: Int) {
  require zones.divide(plots)
  claim if zones.starts.has(a) and zones.starts.has(b) {
    (zones.starts[a] != zones.starts[b]) == are_parted(plots, a, b)
  }

  // The line just before the later band is the one that parts them.
  if zones.starts.has(a) and zones.starts.has(b) and zones.starts[a] != zones.starts[b] {
    line = Int(max(zones.starts[a], zones.starts[b])) - 1
    prove is_uncrossed(plots, line) and runs_between(plots, line, a, b)
  }
}
