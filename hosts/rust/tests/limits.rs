//! Holds the analysis to the owner's limits on its time, in the shapes of field that cost the most.

mod common;

use common::Draws;
use std::time::{Duration, Instant};
use stet_fairfield::{analyze_with_sets, Membership, Options, Plot};

/// A striped field with about three plots of each variety, and 1 yield in 100 ten times too high.
fn field(rows: i32, columns: i32) -> Vec<Plot> {
    let mut draws = Draws(1);
    let plot = |cell: i32| {
        let (row, column) = (cell / columns, cell % columns);
        let variety = (draws.uniform() * f64::from(rows * columns / 3)) as i64;
        let soil = f64::from(row * 7 % 3 + column * 7 % 4) + 6.0 * (f64::from(column) / 20.0).sin();
        let harvest = 100.0 + (variety % 11) as f64 + soil + 6.0 * draws.uniform();
        let slip = if draws.uniform() < 0.01 { 10.0 } else { 1.0 };
        Plot { row, column, variety, harvest: Some(slip * harvest) }
    };
    (0..rows * columns).map(plot).collect()
}

#[test]
fn a_trial_of_600_plots_takes_under_a_second_and_one_of_90_000_under_half_a_minute() {
    let small = [(30, 20), (3, 200), (2, 300), (1, 600)].map(|shape| (shape, 1));
    let large = [(300, 300), (10, 9000)].map(|shape| (shape, 30));
    for ((rows, columns), seconds) in small.into_iter().chain(large) {
        let plots = field(rows, columns);
        for sets in [1, 100] {
            // Sets that are spread over the whole field cost the most.
            let pair = |plot: &Plot| Membership { variety: plot.variety, set: plot.variety % sets };
            let pairs: Vec<Membership> = plots.iter().map(pair).collect();

            // It gets three tries, in case the machine was busy.
            let is_in_time = (0..3).any(|_| {
                let start = Instant::now();
                let analysis =
                    analyze_with_sets(&plots, &pairs, &Options::with_defaults()).unwrap();
                let listed = analysis.report().unwrap().sets;
                for a in &listed {
                    for b in &listed {
                        analysis.compare_sets(a.set, b.set).unwrap();
                    }
                }
                eprintln!("{rows} by {columns} in {sets} sets took {:?}", start.elapsed());
                start.elapsed() < Duration::from_secs(seconds)
            });
            assert!(is_in_time);
        }
    }
}
