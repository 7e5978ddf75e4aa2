// What the tests share: made-up trials whose truth is known, and ways to change and analyze them.

import random { Rng }
import ./fairfield { Analysis, analyze_with_sets }
import ./options { Options }
import ./ranking { Standing }
import ./report { Report }
import ./trial { Membership, Plot }

// Lays out varieties a row at a time, with no harvests yet.
pub fn planted(varieties: [Int], columns: Int) -> List<Plot> {
  List.filled_by(varieties.size, cell => {
    Plot {
      row: i32(cell / columns),
      column: i32(cell % columns),
      variety: varieties[cell],
      harvest: none,
    }
  })
}

// Randomized complete blocks of the varieties from 0 up to `count`.
pub fn blocks(edit rng: Rng, count: Int, replicates: Int) -> List<Int> {
  var varieties = List<Int>()
  for _ in 0..replicates {
    var block = List.filled_by(count, variety => variety)
    rng.shuffle(edit block)
    varieties.append(block)
  }

  varieties
}

// Randomizes `size` plots among the varieties from 0 up to `count`. The first get those left over.
pub fn partly_replicated(edit rng: Rng, count: Int, size: Size) -> List<Int> {
  var varieties = List.filled_by(size, cell => cell % count)
  rng.shuffle(edit varieties)
  varieties
}

// Varieties in solid patches of four plots by four, numbered a row at a time, for a square field.
// One more is a check in two opposite corners, so that every line is crossed. By default that's
// nine varieties, and the check is variety 9.
pub fn solid_patches(side: Size = 12) -> List<Int> {
  across = side / 4
  var varieties = List.filled_by(side * side, cell => cell / side / 4 * across + cell % side / 4)
  (varieties[0], varieties[side * side - 1]) = (across * across, across * across)
  varieties
}

// A slope and a wave, neither of which is made from the model's own splines.
pub fn soil(plot: Plot) -> F64 {
  (row, column) = (F64(plot.row), F64(plot.column))
  0.8 * row + 6.0 * (0.5 * column + 0.2 * row).sin()
}

// Gives each plot a yield of 100, plus its variety's effect, plus its soil, plus noise.
pub fn harvested(edit rng: Rng, plots: [Plot], effects: [F64], noise: F64) -> List<Plot> {
  plots.map(plot => {
    Plot { ..plot, harvest: 100.0 + effects[plot.variety] + soil(plot) + noise * rng.normal() }
  })
}

// What a variety truly yields in `on_level_soil`.
pub fn merit(variety: Int) -> F64 { 96.0 + 2.0 * F64(variety % 5) }

// Gives each plot its variety's merit, plus noise of 3.
pub fn on_level_soil(edit rng: Rng, plots: [Plot]) -> List<Plot> {
  plots.map(plot => Plot { ..plot, harvest: merit(plot.variety) + 3.0 * rng.normal() })
}

// Swaps the rows and the columns.
pub fn turned(plots: [Plot]) -> List<Plot> {
  plots.map(plot => Plot { ..plot, row: plot.column, column: plot.row })
}

// Randomized blocks on the smooth soil, of varieties whose effects have a deviation of 4.
pub fn block_trial(
  edit rng: Rng,
  count: Size,
  replicates: Int,
  columns: Int,
  noise: F64 = 2.0,
) -> List<Plot> {
  layout = planted(blocks(edit rng, count, replicates), columns)
  harvested(edit rng, layout, List.filled_by(count, _ => 4.0 * rng.normal()), noise)
}

// Randomized blocks on level soil.
pub fn level_trial(edit rng: Rng, count: Int, replicates: Int, columns: Int) -> List<Plot> {
  on_level_soil(edit rng, planted(blocks(edit rng, count, replicates), columns))
}

// Twelve varieties in four blocks, in a field of six rows.
pub fn small_trial(seed: Int) -> List<Plot> {
  var rng = random.new(seed)
  block_trial(edit rng, 12, 4, 8)
}

// Three blocks, twelve plots to a row.
pub fn three_blocks(seed: Int, count: Size = 40, noise: F64 = 2.0) -> List<Plot> {
  var rng = random.new(seed)
  block_trial(edit rng, count, 3, 12, noise)
}

// Thirty-five equal varieties, of which only variety 0 is repeated, in the first and last plots.
pub fn one_pair_trial() -> List<Plot> {
  var rng = random.new(1)
  harvested(edit rng, planted(List.filled_by(36, cell => cell % 35), 6), List.filled(35, 0.0), 2.0)
}

// A Latin square of five varieties with no noise, and a lost plot each of varieties 6 and 7.
pub fn square() -> List<Plot> {
  plots = List.filled_by(25, cell => {
    (row, column) = (cell / 5, cell % 5)
    index = (row + 2 * column) % 5
    harvest = [10.0, 12.0, 14.0, 20.0, 22.0][index]
    Plot { row: i32(row), column: i32(column), variety: index + 1, harvest }
  })

  plots + List.filled_by(2, at => Plot { row: 5, column: i32(at), variety: 6 + at, harvest: none })
}

// What drills and harvesters leave: a random effect for each row and for each column.
pub type Stripes { rows: List<F64>, columns: List<F64> }

pub fn Stripes.new(edit rng: Rng, rows: Size, columns: Size, deviation: F64 = 1.0) -> Stripes {
  Stripes {
    rows: List.filled_by(rows, _ => deviation * rng.normal()),
    columns: List.filled_by(columns, _ => deviation * rng.normal()),
  }
}

pub fn Stripes.at(self, plot: Plot) -> F64 { @rows[plot.row] + @columns[plot.column] }

// Sixty varieties in three blocks, in a striped field of 15 rows by 12 columns.
pub fn striped_trial(edit rng: Rng) -> List<Plot> {
  layout = planted(blocks(edit rng, 60, 3), 12)
  effects = List.filled_by(60, _ => 4.0 * rng.normal())
  stripes = Stripes(edit rng, 15, 12)
  raised(harvested(edit rng, layout, effects, 2.0), plot => stripes.at(plot))
}

// Two sets of varieties in a field of 15 by 12. Each has three blocks of 30 in its own six columns.
// The first `checks` varieties are in the blocks of both, and the right's others start at 30.
pub fn side_by_side(edit rng: Rng, checks: Int = 3) -> List<Int> {
  left = blocks(edit rng, 30, 3)
  right = blocks(edit rng, 30, 3).map(v => if v < checks { v } else { v + 30 - checks })
  List.filled_by(180, cell => {
    place = cell / 12 * 6 + cell % 6
    if cell % 12 < 6 { left[place] } else { right[place] }
  })
}

// Puts the varieties from `first` up to `end` in a set.
pub fn named(first: Int, end: Int, set: Int) -> List<Membership> {
  List.filled_by(end - first, at => Membership { variety: first + at, set })
}

pub fn indexes_where(plots: [Plot], is_wanted: fn(Plot) -> Bool) -> List<Int> {
  List.filled_by(plots.size, index => index).filter(index => is_wanted(plots[index]))
}

pub fn indexes_of(plots: [Plot], variety: Int) -> List<Int> {
  indexes_where(plots, plot => plot.variety == variety)
}

pub fn mean_harvest(plots: [Plot], variety: Int) -> F64 {
  harvests = plots.filter(plot => plot.variety == variety).filter_map(plot => plot.harvest)
  harvests.sum() / F64(harvests.size)
}

// Gives a variety's plots these harvests, in order, and returns their indexes.
pub fn set_harvests(edit plots: [Plot], variety: Int, harvests: [F64]) -> List<Int> {
  own = indexes_of(plots, variety)
  for at, index in own { plots[index].harvest = harvests[at] }
  own
}

// These four leave a lost plot lost.
pub fn scale_harvest(edit plot: Plot, factor: F64) {
  plot.harvest = plot.harvest.map(harvest => harvest * factor)
}

pub fn raise_harvest(edit plot: Plot, amount: F64) {
  plot.harvest = plot.harvest.map(harvest => harvest + amount)
}

pub fn scaled(take plots: List<Plot>, factor: F64) -> List<Plot> {
  for edit plot in plots { scale_harvest(edit plot, factor) }
  plots
}

pub fn raised(take plots: List<Plot>, amount: fn(Plot) -> F64) -> List<Plot> {
  for edit plot in plots { raise_harvest(edit plot, amount(plot)) }
  plots
}

pub fn drown(plots: [Plot], is_drowned: fn(Plot) -> Bool) -> List<Plot> {
  plots.map(plot => if is_drowned(plot) { Plot { ..plot, harvest: 0.0 } } else { plot })
}

pub fn lose(plots: [Plot], is_lost: fn(Plot) -> Bool) -> List<Plot> {
  plots.map(plot => if is_lost(plot) { Plot { ..plot, harvest: none } } else { plot })
}

// Loses the plots that the report flagged.
pub fn lose_flagged(report: Report) -> List<Plot> {
  report.plots.map(row => if row.is_suspicious {
    Plot { ..row.plot, harvest: none }
  } else {
    row.plot
  })
}

pub fn analysis_of(plots: [Plot], pairs: [Membership] = []) -> Analysis {
  analyze_with_sets(plots, pairs, Options {})
}

pub fn report_of(plots: [Plot], pairs: [Membership] = []) -> Report {
  analysis_of(plots, pairs).report()
}

pub fn standing_of(report: Report, variety: Int) -> Standing {
  report.varieties.first_where(row => row.variety == variety)?.standing else panic("it's ranked")
}
