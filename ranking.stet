// The table of varieties, with their plot counts and ranks.

import ./comparison { Comparer, Comparison }
import ./model/fit { Estimate, Fit, Observation }
import ./trial { Plot }

pub data Standing {
  // This is 1 for the highest adjusted yield. Exact ties share a rank.
  rank: Size,
  // What the variety would yield on the trial's average soil.
  adjusted_yield: Estimate,
  // How it compares with the first variety in the list. A rank is a comparison too, and means
  // little unless this is supported.
  versus_leader: Comparison,
  // These two are the same, among the varieties of its own set.
  rank_in_set: Size,
  versus_set_leader: Comparison,
}

pub data VarietyResult {
  variety: Int,
  // This is 0 unless the caller named another.
  set: Int,
  // The number of its plots that the estimates used.
  plot_count: Size,
  // This is none if the variety has no used plots.
  standing: Standing?,
}

// Lists each variety once, best first. Those with no used plots come last.
pub fn rank_varieties(plots: [Plot], comparer: Comparer) -> List<VarietyResult> {
  claim every plot in plots { result.count(row => row.variety == plot.variety) == 1 }
  claim every row in result {
    row.plot_count > 0 or plots.any(p => p.variety == row.variety)
  }

  claim every row in result {
    row.plot_count == count_of(comparer.fit.observations, row.variety)
  }

  claim is_ranked(result)
  claim has_answers_of(result, comparer)

  entries = best_first(count_by_variety(plots, comparer.fit.observations), comparer.fit)
  by_set = split_by_set(entries)
  rows = entries.map(entry => VarietyResult {
    variety: entry.variety,
    set: entry.set,
    plot_count: entry.plot_count,
    standing: entry.adjusted.map(adjusted_yield => Standing {
      rank: 1 + count_higher(entries, adjusted_yield.value),
      adjusted_yield,
      versus_leader: comparer.compare(entry.variety, entries[0].variety),
      rank_in_set: 1 + count_higher(by_set[entry.set], adjusted_yield.value),
      versus_set_leader: comparer.compare(entry.variety, by_set[entry.set][0].variety),
    }),
  })

  prove every index, row in rows { identical(row.entry(), entries[index]) }
  prove identical(rows.map(row => row.entry()), entries)
  prove every entry in entries { is_share_of(by_set[entry.set], entries, entry.set) }
  prove every entry in entries {
    if entry.adjusted is some(own) {
      count_higher(by_set[entry.set], own.value)
        == entries.count(other => other.set == entry.set and other.exceeds(own.value))
    }
  }

  prove every row in rows {
    rows.find_where(other => other.set == row.set)
      == entries.find_where(other => other.set == row.set)
  }

  rows
}

// Each variety has the model's set, and its adjusted yield unless it has no used plots. It's then
// compared with the first in the list, and with the first of its set.
pub spec fn has_answers_of(rows: [VarietyResult], comparer: Comparer) -> Bool {
  (every row in rows {
    row.set == comparer.fit.sets.of(row.variety)
      and (row.standing is none) == (row.plot_count == 0)
      and if row.standing is some(standing) {
        identical(standing.adjusted_yield, comparer.fit.adjusted_yield(row.variety))
          and identical(standing.versus_leader, comparer.compare(row.variety, rows[0].variety))
      }
  })
    and every row in rows {
      every at, leader in rows {
        if row.standing is some(standing) and leads(rows, at, row.set) {
          identical(standing.versus_set_leader, comparer.compare(row.variety, leader.variety))
        }
      }
    }
}

// The row at this index is the set's first.
pub spec fn leads(rows: [VarietyResult], at: Int, set: Int) -> Bool {
  rows.find_where(row => row.set == set) == at
}

// The rows are in order, and a rank is one more than the number of higher adjusted yields, in the
// trial or in the set.
pub spec fn is_ranked(rows: [VarietyResult]) -> Bool {
  entries = rows.map(row => row.entry())
  is_in_order(entries) and every row in rows {
    if row.standing is some(own) {
      own.rank == 1 + entries.count(other => other.exceeds(own.adjusted_yield.value))
        and own.rank_in_set
          == 1 + entries.count(
            other => other.set == row.set and other.exceeds(own.adjusted_yield.value)
          )
    }
  }
}

// A variety's row, without its ranks or its comparisons.
data Entry { variety: Int, set: Int, plot_count: Size, adjusted: Estimate? }

spec fn VarietyResult.entry(self) -> Entry {
  Entry {
    variety: @variety,
    set: @set,
    plot_count: @plot_count,
    adjusted: @standing?.adjusted_yield,
  }
}

spec fn Entry.exceeds(self, value: F64) -> Bool { @adjusted is some(own) and own.value > value }

// Higher yields come first, and varieties with none come last. Ties go by variety number.
spec fn is_in_order(entries: [Entry]) -> Bool {
  every j, later in entries {
    every i in 0..j {
      match (entries[i].adjusted, later.adjusted) {
        (some(a), some(b)) =>
          a.value > b.value or (a.value == b.value and entries[i].variety < later.variety)
        (some(_), none) => true
        (none, some(_)) => false
        (none, none) => entries[i].variety < later.variety
      }
    }
  }
}

fn best_first(counts: Map<Int, Size>, fit: Fit) -> List<Entry> {
  claim is_in_order(result)
  claim every variety, _ in counts { result.count(entry => entry.variety == variety) == 1 }
  claim every entry in result {
    counts.get(entry.variety) == entry.plot_count
      and entry.set == fit.sets.of(entry.variety)
      and (entry.adjusted is none) == (entry.plot_count == 0)
      and if entry.adjusted is some(own) { identical(own, fit.adjusted_yield(entry.variety)) }
  }

  entries = counts.map((variety, plot_count) => Entry {
    variety,
    set: fit.sets.of(variety),
    plot_count,
    adjusted: if plot_count > 0 { fit.adjusted_yield(variety) } else { none },
  })

  prove entries.all_distinct(entry => entry.variety)
  entries.sorted_by(entry => {
    (entry.adjusted is none, -(entry.adjusted?.value else 0.0), entry.variety)
  })
}

// Each set's entries keep their order, so its first is its leader.
fn split_by_set(entries: [Entry]) -> Map<Int, List<Entry>> {
  claim every entry in entries { result.has(entry.set) }
  claim every set, own in result { is_share_of(own, entries, set) }

  by_set = entries.group_by(entry => entry.set)
  prove every set, own in by_set { is_share_of(own, entries, set) } by {
    filtering_keeps_order(entries, set)
  }

  by_set
}

spec fn is_share_of(own: [Entry], entries: [Entry], set: Int) -> Bool {
  (if is_in_order(entries) { is_in_order(own) })
    and identical(own.first(), entries.first_where(entry => entry.set == set))
    and every value: F64 {
      own.count(entry => entry.exceeds(value))
        == entries.count(entry => entry.set == set and entry.exceeds(value))
    }
}

proof fn filtering_keeps_order(entries: [Entry], set: Int) {
  claim is_share_of(entries.filter(entry => entry.set == set), entries, set)

  if entries.size > 0 { filtering_keeps_order(entries[..entries.size - 1], set) }
}

fn count_higher(entries: [Entry], value: F64) -> Size {
  claim if is_in_order(entries) { result == entries.count(entry => entry.exceeds(value)) }

  entries.partition_point(entry => entry.adjusted is some(own) and own.value > value)
}

// Counts the observations of each variety, including those that were planted and have none.
fn count_by_variety(plots: [Plot], observations: [Observation]) -> Map<Int, Size> {
  claim every plot in plots { result.has(plot.variety) }
  claim every variety, count in result { count > 0 or plots.any(plot => plot.variety == variety) }
  claim every variety, count in result { count == count_of(observations, variety) }

  var counts = Map<Int, Size>()
  for plot in plots { counts[plot.variety] = 0 }
  for observation in observations { counts.get_or_insert(observation.planting.variety, 0) += 1 }
  counts
}

pub spec fn count_of(observations: [Observation], variety: Int) -> Int {
  observations.count(observation => observation.planting.variety == variety)
}
