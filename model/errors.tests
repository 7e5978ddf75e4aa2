import random
import ./plain { Sample }

test "two standard errors reach as far as Student's t" {
  (noise_freedom, t) = each((5.0, 2.649), (10.0, 2.284), (100.0, 2.025))
  var fit = fit_of(plain.sample(1))
  fit.model.noise_freedom = noise_freedom
  expect (2.0 * fit.standard_error(:fertility, 1.0) / fit.noise_deviation()).is_near(t, 0.01)
}

test "errors go on widening down to one degree of freedom, and no further" {
  fit = fit_of(plain.sample(1))
  errors = [4.0, 3.0, 2.0, 1.0, 0.0].map(noise_freedom => {
    Fit { ..fit, model: Model { ..fit.model, noise_freedom } }.standard_error(:fertility, 1.0)
  })

  expect errors[0] < errors[1] < errors[2] < errors[3] and errors[3] == errors[4]
}

test "beyond the doubt about its pull, an error is only wider for a variety that's crowded into lines" (
  seed: u32,
) {
  fit = fit_of(plain.sample(seed))
  for variety, group in fit.design.groups {
    variance = 4.0
    from_pull = fit.corrections.pull * group.own_variance(fit.ratios())
    plain_error = fit.standard_error(:fertility, variance + from_pull)
    error = fit.standard_error(:varieties([variety]), variance)
    positions = group.plots.map(plot => fit.observations[plot].planting.position)
    is_scattered = Direction.all.all(direction => {
      Set.of(positions.map(position => position.line(direction))).size == positions.size
    })

    expect if is_scattered { error.is_near(plain_error, 1e-9) } else { error > plain_error - 1e-9 }
  }
}

test "two errors of a long strip reach as far as Student's t for the stripes' freedom" {
  // Six varieties are in two columns each, and there's hardly any noise.
  var rng = random.new(1)
  stripes = List.filled_by(12, _ => rng.normal())
  fit = Fit.new(List.filled_by(240, cell => Observation {
    planting: Planting {
      position: Position { row: i32(cell / 12), column: i32(cell % 12) },
      variety: cell % 6,
    },
    harvest: 100.0 + 10.0 * F64(cell % 6) + stripes[cell % 12] + 0.01 * rng.normal(),
  }))

  columns = fit.stripings[1]
  variance = columns.variance_in([0], [0])

  // Each variety's pair of columns gives one degree of freedom, and the prior gives one more. The
  // doubt about the noise brings that down to 6.8.
  expect columns.freedom is some(freedom) and freedom.is_near(7.0, 0.1)
  deviation = fit.noise_deviation() * variance.sqrt()
  expect (2.0 * fit.standard_error(:varieties([0]), variance) / deviation).is_near(2.444, 0.01)
}

test "the error of a set with one variety is that variety's" (seed: u32) {
  named = Map.of_pairs(List.filled_by(6, variety => (variety, variety)))
  fit = fit_of(Sample { ..plain.sample(seed), sets: Sets { named } })
  for a, _ in fit.design.groups {
    expect fit.set_average(a).standard_error.is_near(fit.adjusted_yield(a).standard_error, 1e-6)
    for b, _ in fit.design.groups {
      expect fit.set_difference(a, b).standard_error
        .is_near(fit.difference(a, b).standard_error, 1e-6)
    }
  }
}

test "a contrast's error is widened just as a yield's, an average's or a difference's is" (
  seed: u32,
) {
  fit = fit_of(plain.sample_in_sets(seed))
  for set, pool in fit.covariance().pools {
    for variety, _ in fit.design.groups {
      both = Contrast { variety, weight: 1.0, set, set_weight: 1.0 }
      expect fit.standard_error(:contrast(Contrast { ..both, set_weight: 0.0 }), 4.0)
        .is_near(fit.standard_error(:varieties([variety]), 4.0), 1e-9)
      if pool.varieties.filter(other => other != variety) is [other] {
        count = F64(pool.varieties.size)
        expect (count * fit.standard_error(:contrast(both), 4.0 / count.powi(2))).is_near(
          fit.standard_error(:varieties([variety, other]), 4.0),
          1e-9,
        )
      }

      if not pool.varieties.has(variety) {
        expect fit.standard_error(:contrast(Contrast { ..both, weight: 0.0 }), 4.0)
          .is_near(fit.standard_error(:sets([set]), 4.0), 1e-9)
      }
    }
  }
}
