//! Prints the parts of an analysis as text.

use crate::args::Pair;
use std::collections::{BTreeMap, BTreeSet};
use std::fmt::Display;
use std::io::{Result, Write};
use stet_fairfield::{
    Comparison, Estimate, Percentage, Plot, PlotStatus, Report, SetResult, Standing, VarietyResult,
};

fn with_error(estimate: &Estimate) -> String {
    format!("{:.2} ± {:.2}", estimate.value, estimate.standard_error)
}

fn describe(comparison: &Comparison) -> String {
    match comparison {
        Comparison::Supported(difference) => with_error(difference),
        Comparison::NoPlots => "unsupported: no used plots".into(),
        Comparison::Separated => "unsupported: in separate parts of the field".into(),
        Comparison::Confounded(efficiency) => format!("unsupported: efficiency is {efficiency:.2}"),
    }
}

/// A percentage of one set for each of the report's varieties, in the same order.
pub struct Percentages {
    pub set: i64,
    pub answers: Vec<Percentage>,
}

/// Only a ranked variety's is printed, so it's the set that can lack plots.
fn describe_percentage(percentage: &Percentage) -> String {
    match percentage {
        Percentage::Supported(percent) => {
            format!("{:.1} ± {:.1}", percent.value, percent.standard_error)
        }
        Percentage::NoPlots => "unsupported: the set has no used plots".into(),
        Percentage::Separated => describe(&Comparison::Separated),
        Percentage::Confounded(efficiency) => describe(&Comparison::Confounded(*efficiency)),
        Percentage::AverageNearZero => "unsupported: the set's average is too near zero".into(),
    }
}

pub fn write_varieties(
    out: &mut impl Write,
    report: &Report,
    has_sets: bool,
    percentages: Option<&Percentages>,
) -> Result<()> {
    let (average, noise) = (report.average_yield, report.noise_deviation);
    writeln!(out, "Average yield {average:.2}, plot noise {noise:.2}\n")?;
    let in_set = |set: &dyn Display, rank: &dyn Display| {
        if has_sets {
            format!("  {set:>5}  {rank:>11}")
        } else {
            String::new()
        }
    };
    let last_cell =
        |text: Option<String>| text.map_or(String::new(), |text| format!("  {text:>12}"));

    let heading = in_set(&"set", &"rank in set");
    let last = last_cell(percentages.map(|column| format!("% of set {}", column.set)));
    writeln!(out, "rank  variety{heading}  plots  adjusted yield  versus the leader{last}")?;
    for (at, VarietyResult { variety, set, plot_count, standing }) in
        report.varieties.iter().enumerate()
    {
        let Some(Standing { rank, adjusted_yield, versus_leader, rank_in_set, .. }) = standing
        else {
            let place = in_set(set, &"-");
            writeln!(out, "   -  {variety:>7}{place}  {plot_count:>5}   no used plots")?;
            continue;
        };
        let place = in_set(set, rank_in_set);
        let (adjusted, versus) = (with_error(adjusted_yield), describe(versus_leader));
        let last = last_cell(percentages.map(|column| describe_percentage(&column.answers[at])));
        writeln!(
            out,
            "{rank:>4}  {variety:>7}{place}  {plot_count:>5}  {adjusted:>14}  {versus:>17}{last}"
        )?;
    }
    Ok(())
}

pub fn write_sets(out: &mut impl Write, report: &Report, are_apart: bool) -> Result<()> {
    writeln!(out, "\n  set  varieties  plots   average yield")?;
    for SetResult { set, variety_count, plot_count, average } in &report.sets {
        let average = average.as_ref().map_or("no used plots".into(), with_error);
        writeln!(out, "{set:>5}  {variety_count:>9}  {plot_count:>5}  {average:>14}")?;
    }
    if are_apart {
        writeln!(
            out,
            "Some sets can't be compared, so their yields and averages may include their soil."
        )?;
    }
    Ok(())
}

pub fn write_comparisons(out: &mut impl Write, comparisons: &[(Pair, Comparison)]) -> Result<()> {
    for (pair, comparison) in comparisons {
        let answer = describe(comparison);
        match pair {
            Pair::Varieties(a, b) => writeln!(out, "\n{a} minus {b}: {answer}")?,
            Pair::Sets(a, b) => writeln!(out, "\nset {a} minus set {b}: {answer}")?,
        }
    }
    Ok(())
}

pub fn write_suspicious(out: &mut impl Write, report: &Report) -> Result<()> {
    let count = report.plots.iter().filter(|result| result.is_suspicious).count();
    writeln!(out, "\nSuspicious plots: {count}")?;
    for result in &report.plots {
        if result.is_suspicious {
            let Plot { row, column, variety, .. } = result.plot;
            let fate = if result.status == PlotStatus::Excluded { "excluded" } else { "kept" };
            writeln!(out, "  row {row}, column {column}, variety {variety}: {fate}")?;
        }
    }
    Ok(())
}

/// Prints a grid of the rows and columns that have plots, with a dot where there's no estimate.
pub fn write_fertility_map(out: &mut impl Write, report: &Report) -> Result<()> {
    let mut rows: BTreeMap<i32, BTreeMap<i32, f64>> = BTreeMap::new();
    let mut columns = BTreeSet::new();
    for patch in &report.fertility_map {
        columns.insert(patch.column);
        let row = rows.entry(patch.row).or_default();
        if let Some(fertility) = &patch.fertility {
            row.insert(patch.column, fertility.value);
        }
    }

    writeln!(out, "\nFertility, as yield above the average soil's")?;
    let heading: String = columns.iter().map(|column| format!(" {column:>6}")).collect();
    writeln!(out, "    {heading}")?;
    for (row, cells) in &rows {
        write!(out, "{row:>4}")?;
        for column in &columns {
            match cells.get(column) {
                Some(fertility) => write!(out, " {fertility:>+6.2}")?,
                None => write!(out, " {:>6}", ".")?,
            }
        }
        writeln!(out)?;
    }
    Ok(())
}
