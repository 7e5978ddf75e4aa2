//! Calls the library as a batch job would.

mod common;

use common::Draws;
use stet_fairfield::{
    analyze, analyze_with_sets, stet, AnalysisPercentageFailure, Comparison, Estimate, Membership,
    Options, Percentage, Plot, Problem,
};

fn strip(plots: &[(i64, Option<f64>)]) -> Vec<Plot> {
    let plot = |(column, &(variety, harvest))| Plot { row: 1, column, variety, harvest };
    (1..).zip(plots).map(plot).collect()
}

#[test]
fn lost_plots_are_not_counted_or_ranked() {
    let plots = strip(&[(7, Some(5.0)), (8, None), (7, None), (7, Some(5.0))]);
    let varieties = analyze(&plots, &Options::with_defaults()).unwrap().report().unwrap().varieties;

    assert_eq!((varieties[0].variety, varieties[0].plot_count), (7, 2));
    assert_eq!(varieties[0].standing.as_ref().unwrap().adjusted_yield.value, 5.0);
    assert_eq!((varieties[1].variety, varieties[1].plot_count), (8, 0));
    assert!(varieties[1].standing.is_none());
}

#[test]
fn a_problem_arrives_as_its_own_type() {
    let result = analyze(&strip(&[(7, Some(5.0)), (7, Some(f64::NAN))]), &Options::with_defaults());
    assert!(matches!(result, Err(stet::Error::Failed(Problem::BadHarvest(1)))));
}

#[test]
fn sets_are_named_by_pairs_and_compared_by_number() {
    let plots = strip(&[(7, Some(5.0)), (8, Some(9.0)), (8, Some(9.0)), (7, Some(5.0))]);
    let options = Options::with_defaults();
    let pairs = [Membership { variety: 8, set: 1 }, Membership { variety: 8, set: 2 }];
    let result = analyze_with_sets(&plots, &pairs, &options);
    assert!(matches!(result, Err(stet::Error::Failed(Problem::ConflictingSets(8)))));

    let analysis = analyze_with_sets(&plots, &pairs[..1], &options).unwrap();
    let sets = analysis.report().unwrap().sets;
    let averages: Vec<_> = sets.iter().map(|set| (set.set, set.average.unwrap().value)).collect();
    assert_eq!(averages, [(0, 5.0), (1, 9.0)]);
    assert_eq!(analysis.compare_sets(1, 0).unwrap(), analysis.compare(8, 7).unwrap());
    assert!(
        matches!(analysis.compare_sets(1, 2), Err(stet::Error::Failed(error)) if error.set == 2)
    );
}

#[test]
fn a_percentage_is_asked_for_by_variety_and_set() {
    use {
        stet::Error::Failed,
        AnalysisPercentageFailure::{UnknownSet, UnknownVariety},
    };

    let plots = strip(&[(7, Some(4.0)), (8, Some(8.0)), (8, Some(8.0)), (7, Some(4.0))]);
    let pairs = [Membership { variety: 8, set: 1 }];
    let analysis = analyze_with_sets(&plots, &pairs, &Options::with_defaults()).unwrap();
    let half = Estimate { value: 50.0, standard_error: 0.0 };
    assert_eq!(analysis.percentage(7, 1).unwrap(), Percentage::Supported(half));
    assert!(matches!(analysis.percentage(9, 2), Err(Failed(UnknownVariety(e))) if e.variety == 9));
    assert!(matches!(analysis.percentage(7, 2), Err(Failed(UnknownSet(e))) if e.set == 2));
}

#[test]
fn an_option_outside_its_range_is_refused() {
    for suspicion_limit in [1.0, f64::NAN] {
        let options = Options { suspicion_limit, ..Options::with_defaults() };
        let result = analyze(&strip(&[(7, Some(5.0)), (7, Some(6.0))]), &options);
        assert!(matches!(result, Err(stet::Error::Call(_))));
    }
}

#[test]
fn the_least_efficiency_is_from_0_to_1() {
    let plot = |cell: i32| {
        let (row, column) = (cell / 5, cell % 5);
        let index = (row + 2 * column) % 5;
        let harvest = Some([10.0, 12.0, 14.0, 20.0, 22.0][index as usize]);
        Plot { row, column, variety: i64::from(index + 1), harvest }
    };
    let square: Vec<Plot> = (0..25).map(plot).collect();
    let with =
        |min_efficiency| analyze(&square, &Options { min_efficiency, ..Options::with_defaults() });
    for outside in [-0.1, 1.5, f64::NAN] {
        assert!(matches!(with(outside), Err(stet::Error::Call(_))), "{outside}");
    }
    assert!(with(0.0).is_ok() && with(1.0).is_ok());
}

#[test]
fn varieties_at_opposite_ends_of_a_strip_are_separated() {
    let plots = strip(&[(7, Some(5.0)), (7, Some(5.2)), (8, Some(9.0)), (8, Some(9.1))]);
    let analysis = analyze(&plots, &Options::with_defaults()).unwrap();
    assert_eq!(analysis.compare(8, 7).unwrap(), Comparison::Separated);
}

#[test]
fn varieties_that_barely_overlap_are_confounded_by_default() {
    let varieties = [7, 7, 7, 7, 7, 7, 7, 8, 7, 8, 8, 8, 8, 8, 8, 8];
    let plots = strip(&varieties.map(|variety| (variety, Some(variety as f64))));
    let analysis = analyze(&plots, &Options::with_defaults()).unwrap();
    assert!(matches!(analysis.compare(7, 8).unwrap(), Comparison::Confounded(_)));

    let runner_up = analysis.report().unwrap().varieties.remove(1).standing.unwrap();
    assert_eq!(runner_up.versus_leader, analysis.compare(7, 8).unwrap());
}

#[test]
fn a_field_of_40_000_plots_is_analyzed() {
    let mut draws = Draws(1);
    let effect = |variety: i64| (variety % 11 - 5) as f64;
    let plot = |cell: i32| {
        let (row, column, variety) = (cell / 200, cell % 200, (draws.uniform() * 10_000.0) as i64);
        let soil = 10.0 * (f64::from(row + 2 * column) / 60.0).sin();
        let harvest = 100.0 + effect(variety) + soil + 2.0 * (draws.uniform() - 0.5);
        Plot { row, column, variety, harvest: (cell % 19 != 0).then_some(harvest) }
    };
    let plots: Vec<Plot> = (0..40_000).map(plot).collect();

    let report = analyze(&plots, &Options::with_defaults()).unwrap().report().unwrap();
    let counted: usize = report.varieties.iter().map(|result| result.plot_count).sum();
    assert_eq!(counted, plots.iter().filter(|plot| plot.harvest.is_some()).count());
    for result in &report.varieties {
        let Some(standing) = &result.standing else { continue };
        let error = standing.adjusted_yield.value - report.average_yield - effect(result.variety);
        assert!(error.abs() < 1.5, "{result:?}");
    }
}
