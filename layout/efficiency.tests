import ../model/plain { Plain }

fn Layout.with_coarseness(self, coarseness: F64) -> Layout {
  Layout { ..self, placement: Placement { ..@placement, coarseness } }
}

test "efficiency matches the textbook equations" (seed: u32) {
  sample = plain.sample(seed)
  design = Design.new(sample.plantings)
  layout = Layout.new(design)
  model = Plain.new(design.surface, Sets {}, sample.plantings, sample.yields, reference)
  for variety, group in design.groups {
    if variety == 0 { continue }
    difference =
      plain.plus(plain.effect(model.surface, 0), plain.effect(model.surface, variety), -1.0)
    uniform = 1.0 / design.groups[0].count() + 1.0 / group.count()
    expect layout.efficiency(0, variety).is_near(uniform / model.variance(difference), 1e-5)
  }
}

test "two sets are judged as going through every pair of their varieties does" (seed: u32) {
  sample = plain.sample_in_sets(seed)
  design = Design.new(sample.plantings)
  layout = Layout.new(design).with_coarseness(each(0.0, 0.7))
  sets = SetLayout.new(layout, design, sample.sets)
  for a, first in sets.members {
    for b, second in sets.members {
      if a == b { continue }
      var uniform = 0.0, variance = 0.0, is_separated = false
      for one in first {
        for other in second {
          own = 1.0 / design.groups[one].count() + 1.0 / design.groups[other].count()
          uniform += own
          variance += own / layout.efficiency(one, other)
          is_separated = is_separated or layout.separates(one, other)
        }
      }

      expect sets.efficiency(a, b).is_near(uniform / variance, 1e-5)
      expect layout.separates_any(first, second) == is_separated
    }
  }
}

test "a variety and a set are judged as going through its pairs with the set's others does" (
  seed: u32,
) {
  sample = plain.sample_in_sets(seed)
  design = Design.new(sample.plantings)
  layout = Layout.new(design).with_coarseness(each(0.0, 0.7))
  sets = SetLayout.new(layout, design, sample.sets)
  for set, members in sets.members {
    for variety, group in design.groups {
      others = members.filter(other => other != variety)
      expect sets.separates_variety(layout, variety, set)
        == others.any(other => layout.separates(variety, other))
      if others.is_empty() { continue }

      var uniform = 0.0, variance = 0.0
      for other in others {
        own = 1.0 / group.count() + 1.0 / design.groups[other].count()
        uniform += own
        variance += own / layout.efficiency(variety, other)
      }

      expect sets.variety_efficiency(layout, variety, sample.sets.of(variety), set)
        .is_near(uniform / variance, 1e-5)
    }
  }
}

test "contacts add to a comparison's variance as worked out by hand, but only on a coarse surface" {
  fine = layout_of([0, 0, 1, 1, 2, 2, 0, 0, 1, 1, 2, 2], 6)
  coarse = fine.with_coarseness(0.5)
  expect fine.placement.coarseness == 0.0

  // A patch has four contacts with itself and two with the next, among 16 pairs of plots. On
  // uniform soil the variance is a half.
  (other, contacts) = each((1, 6.0), (2, 8.0))
  added = 0.5 / coarse.efficiency(0, other) - 0.5 / fine.efficiency(0, other)
  expect added.is_near(contacts / 16.0, 1e-5)
}
