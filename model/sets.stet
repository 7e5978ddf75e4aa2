// Which set each variety is in. Each set has an average of its own.

// The keys are variety numbers.
pub data Sets { named: Map<Int, Int> = Map() }

// A variety that isn't named is in set 0.
pub fn Sets.of(self, variety: Int) -> Int { @named.get(variety) else 0 }
