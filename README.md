# fairfield

A library for Rust that separates variety performance from fertility patterns in a grid of trial plots.
