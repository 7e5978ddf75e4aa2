// Separates variety performance from fertility patterns in a grid of trial plots.
