// The choices that a caller can make.

import ./comparison { Efficiency }

pub data Options {
  // Whether to leave suspicious plots out of the estimates. They're flagged either way.
  exclude_suspicious: Bool = false,
  // A plot is suspicious if it's more than this many standard errors from what the others predict.
  suspicion_limit: SuspicionLimit = 3.5,
  // The least efficiency that supports a comparison. At 0.5, not knowing the soil may at most
  // double the comparison's variance.
  min_efficiency: Efficiency = 0.5,
}

// At 2, chance alone puts about 1 clean plot in 20 over the limit.
pub type SuspicionLimit = F64 where it >= 2.0
