// Turns an answer's variance in the model into its standard error.

part of fit

// What an answer is about. That decides which widenings its error gets.
type Subject =
  // The soil at one position.
  | fertility
  // One variety's yield, or the difference between two.
  | varieties([Int])
  // One set's average, or the difference between two.
  | sets([Int])
  // A variety's yield against a set's average, as in a percentage.
  | contrast(Contrast)

// What the errors of a small trial have to allow for. These are the same for every answer, so
// they're worked out once.
data Corrections { noise: F64, pull: F64 }

fn Corrections.new(design: Design, model: Model) -> Corrections {
  Corrections { noise: model.noise_correction(), pull: model.pull_doubt(design) }
}

// Every error is widened here, and nowhere else. `doubt` is the reciprocal of the degrees of
// freedom that it's measured with.
fn Fit.standard_error(self, subject: Subject, variance: F64) -> F64 {
  var widened = variance, doubt = 1.0 / max(@model.noise_freedom, 1.0)

  // Any answer but fertility allows for the stripes that weren't fitted, for how little a few
  // varieties say about their pull, and for how poorly the fitted stripes are measured.
  if subject is not :fertility {
    own = @own_variance(subject)
    unfitted = @unfitted_variance(subject)
    widened = variance + unfitted + @corrections.pull * own
    doubt += @doubt_from_stripes(subject, variance, own, unfitted)
  }

  // Every answer allows for the noise that the soil took up, and for Student's t.
  @deviation(@corrections.noise * widened) * student_ratio(1.0 / doubt)
}

// Returns what to multiply an error by, so that two of them reach as far as Student's t says they
// should. This is the Cornish-Fisher series for that ratio.
fn student_ratio(degrees_of_freedom: F64) -> F64 {
  // A fit has a replicated variety, which gives the noise one degree of freedom unless the surface
  // takes it. Below that the series means nothing.
  freedom = max(degrees_of_freedom, 1.0)
  1.0 + 1.25 / freedom + 1.53 / freedom.powi(2) + 1.41 / freedom.powi(3)
}

// The variance from stripes that the equations had no room for.
fn Fit.unfitted_variance(self, subject: Subject) -> F64 {
  @stripings.sum(each => if each.freedom is none { @stripe_variance(subject, each) } else { 0.0 })
}

// Returns what the fitted stripes add to the reciprocal of the degrees of freedom. The more of the
// variance comes from them, the more it matters how poorly they're measured (Satterthwaite's rule).
fn Fit.doubt_from_stripes(self, subject: Subject, variance: F64, own: F64, unfitted: F64) -> F64 {
  // A stripe that other varieties' plots reveal is no longer in the soil's part of the variance.
  soil = max(variance - own, 0.0)
  var doubt = 0.0
  for each in @stripings {
    freedom = each.freedom else continue
    share = min(@stripe_variance(subject, each), soil) / (own + soil + unfitted)
    doubt += share * share / freedom
  }

  doubt
}

// The variance that one direction's stripes put in an answer, because its plots share lines.
fn Fit.stripe_variance(self, subject: Subject, striping: Striping) -> F64 {
  match subject {
    :fertility => 0.0
    :varieties(varieties) => striping.variance_in(varieties.map(each => @sets.of(each)), varieties)
    :sets(sets) => striping.variance_in(sets)
    :contrast(contrast) => striping.variance_in_contrast(contrast, @sets.of(contrast.variety))
  }
}

// What an answer's variance would be if all else were known, even how far to pull a variety.
fn Fit.own_variance(self, subject: Subject) -> F64 {
  match subject {
    :fertility => 0.0
    :varieties(varieties) => varieties.sum(each => @design.group(each).own_variance(@ratios()))
    :sets(sets) =>
      sets.sum(set => @pool(set).variety_variances / F64(@pool(set).varieties.size).powi(2))
    :contrast(contrast) => {
      pool = @pool(contrast.set)
      alone = @design.group(contrast.variety).own_variance(@ratios())
      (total, count) = (pool.variety_variances, F64(pool.varieties.size))
      if @sets.of(contrast.variety) == contrast.set {
        contrast.variance_within(alone, total, count)
      } else {
        contrast.weight.powi(2) * alone + (contrast.set_weight / count).powi(2) * total
      }
    }
  }
}
