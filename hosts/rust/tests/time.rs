//! Sets the times of calls beside each other, so that the machine's speed doesn't matter.

mod common;

use common::Draws;
use std::time::{Duration, Instant};
use stet_fairfield::{analyze, analyze_with_sets, Membership, Options, Percentage, Plot};

/// A field of 200 by 200, in which a tenth of the plots hold checks that yield `lead` more than the
/// average. The checks are numbered from -1 down, and each other variety has one plot.
fn checked_field(checks: i64, lead: f64) -> Vec<Plot> {
    let mut draws = Draws(1);
    let plot = |cell: i32| {
        let (is_check, merit) = (draws.uniform() < 0.1, 10.0 * (draws.uniform() - 0.5));
        let cell_number = i64::from(cell);
        let variety = if is_check { -1 - cell_number % checks } else { cell_number };
        let harvest = 100.0 + if is_check { lead } else { merit } + 4.0 * (draws.uniform() - 0.5);
        Plot { row: cell / 200, column: cell % 200, variety, harvest: Some(harvest) }
    };
    (0..40_000).map(plot).collect()
}

/// Takes the best of two runs, in case the machine was busy during one.
fn time_of(work: impl Fn()) -> Duration {
    let run = |_| {
        let start = Instant::now();
        work();
        start.elapsed()
    };
    (0..2).map(run).min().unwrap()
}

fn analysis_time(plots: &[Plot]) -> Duration {
    time_of(|| drop(analyze(plots, &Options::with_defaults()).unwrap()))
}

#[test]
fn a_trial_is_no_slower_when_its_check_leads() {
    let average = analysis_time(&checked_field(1, 0.0));
    let leading = analysis_time(&checked_field(1, 8.0));
    assert!(leading < 3 * average, "{leading:?} against {average:?}");
}

#[test]
fn comparing_every_variety_with_any_other_is_quicker_than_the_analysis() {
    for checks in [1, 11] {
        let plots = checked_field(checks, 0.0);
        let allowed = analysis_time(&plots);
        let analysis = analyze(&plots, &Options::with_defaults()).unwrap();
        let varieties = analysis.report().unwrap().varieties;
        let (first, last) = (varieties[0].variety, varieties[varieties.len() - 1].variety);
        for other in [-1, first, last] {
            let taken = time_of(|| {
                for result in &varieties {
                    analysis.compare(result.variety, other).unwrap();
                }
            });
            assert!(taken < allowed, "{taken:?} for variety {other}, against {allowed:?}");
        }
    }
}

#[test]
fn every_variety_s_percentage_of_a_small_or_a_large_set_is_quicker_than_the_analysis() {
    let plots = checked_field(11, 0.0);
    let allowed = analysis_time(&plots);
    let pairs: Vec<_> = (-11..0).map(|variety| Membership { variety, set: 1 }).collect();
    let analysis = analyze_with_sets(&plots, &pairs, &Options::with_defaults()).unwrap();
    let varieties = analysis.report().unwrap().varieties;
    for set in [0, 1] {
        let taken = time_of(|| {
            for result in &varieties {
                let answer = analysis.percentage(result.variety, set).unwrap();
                assert!(matches!(answer, Percentage::Supported(_)), "{answer:?}");
            }
        });
        eprintln!("set {set} took {taken:?}, against {allowed:?}");
        assert!(taken < allowed, "{taken:?} for set {set}, against {allowed:?}");
    }
}
