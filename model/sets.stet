// Which set each variety is in. Each set has an average of its own.

// The keys are variety numbers.
pub data Sets { named: Map<Int, Int> = Map() }

// A variety that isn't named is in set 0.
pub fn Sets.of(self, variety: Int) -> Int { @named.get(variety) else 0 }

// A variety's yield times `weight`, less a set's average times `set_weight`.
pub data Contrast { variety: Int, weight: F64, set: Int, set_weight: F64 }

// Returns its variance if the variety is one of the set's `count`, and their errors are
// independent. `own` is the variety's variance, and `total` is the sum of all of theirs.
pub fn Contrast.variance_within(self, own: F64, total: F64, count: F64) -> F64 {
  (@weight - @set_weight / count).powi(2) * own + (@set_weight / count).powi(2) * (total - own)
}
