//! Prints the parts of an analysis as text.

use crate::args::Pair;
use std::collections::{BTreeMap, BTreeSet};
use std::io::{Result, Write};
use stet_fairfield::{
    Comparison, Estimate, Percentage, Plot, PlotStatus, Report, SetResult, VarietyResult,
};

fn with_error(estimate: &Estimate) -> String {
    format!("{:.2} ± {:.2}", estimate.value, estimate.standard_error)
}

fn describe(comparison: &Comparison) -> String {
    match comparison {
        Comparison::Supported(difference) => with_error(difference),
        Comparison::NoPlots => "unsupported: no used plots".into(),
        Comparison::Separated => "unsupported: in separate parts of the field".into(),
        Comparison::Confounded(efficiency) => format!("unsupported: efficiency is {efficiency:.2}"),
    }
}

/// A percentage of one set for each of the report's varieties, in the same order.
pub struct Percentages {
    pub set: i64,
    pub answers: Vec<Percentage>,
}

/// Only a ranked variety's is printed, so it's the set that can lack plots.
fn describe_percentage(percentage: &Percentage) -> String {
    match percentage {
        Percentage::Supported(percent) => {
            format!("{:.1} ± {:.1}", percent.value, percent.standard_error)
        }
        Percentage::NoPlots => "unsupported: the set has no used plots".into(),
        Percentage::Separated => describe(&Comparison::Separated),
        Percentage::Confounded(efficiency) => describe(&Comparison::Confounded(*efficiency)),
        Percentage::AverageNearZero => "unsupported: the set's average is too near zero".into(),
    }
}

/// A column of the table of varieties.
enum Column<'a> {
    Rank,
    Variety,
    Set,
    RankInSet,
    Plots,
    AdjustedYield,
    VersusLeader,
    Percent(&'a Percentages),
}

impl Column<'_> {
    fn heading(&self) -> String {
        match self {
            Column::Rank => "rank".into(),
            Column::Variety => "variety".into(),
            Column::Set => "set".into(),
            Column::RankInSet => "rank in set".into(),
            Column::Plots => "plots".into(),
            Column::AdjustedYield => "adjusted yield".into(),
            Column::VersusLeader => "versus the leader".into(),
            Column::Percent(percentages) => format!("% of set {}", percentages.set),
        }
    }

    fn width(&self) -> usize {
        match self {
            Column::Rank => 4,
            Column::Set | Column::Plots => 5,
            Column::Variety => 7,
            Column::RankInSet => 11,
            Column::Percent(_) => 12,
            Column::AdjustedYield => 14,
            Column::VersusLeader => 17,
        }
    }

    /// Returns the cell of the report's variety at this index, or none if its line has ended.
    fn cell(&self, index: usize, result: &VarietyResult) -> Option<String> {
        Some(match (self, &result.standing) {
            (Column::Variety, _) => result.variety.to_string(),
            (Column::Set, _) => result.set.to_string(),
            (Column::Plots, _) => result.plot_count.to_string(),
            (Column::Rank, Some(standing)) => standing.rank.to_string(),
            (Column::RankInSet, Some(standing)) => standing.rank_in_set.to_string(),
            (Column::AdjustedYield, Some(standing)) => with_error(&standing.adjusted_yield),
            (Column::VersusLeader, Some(standing)) => describe(&standing.versus_leader),
            (Column::Percent(of), Some(_)) => describe_percentage(&of.answers[index]),
            (Column::Rank | Column::RankInSet, None) => "-".into(),
            (Column::AdjustedYield, None) => "no used plots".into(),
            (Column::VersusLeader | Column::Percent(_), None) => return None,
        })
    }
}

pub fn write_varieties(
    out: &mut impl Write,
    report: &Report,
    has_sets: bool,
    percentages: Option<&Percentages>,
) -> Result<()> {
    let mut columns = vec![Column::Rank, Column::Variety];
    if has_sets {
        columns.extend([Column::Set, Column::RankInSet]);
    }
    columns.extend([Column::Plots, Column::AdjustedYield, Column::VersusLeader]);
    columns.extend(percentages.map(Column::Percent));

    let (average, noise) = (report.average_yield, report.noise_deviation);
    writeln!(out, "Average yield {average:.2}, plot noise {noise:.2}\n")?;
    write_line(out, &columns, |column| Some(column.heading()))?;
    for (index, result) in report.varieties.iter().enumerate() {
        write_line(out, &columns, |column| column.cell(index, result))?;
    }
    Ok(())
}

fn write_line(
    out: &mut impl Write,
    columns: &[Column],
    cell: impl Fn(&Column) -> Option<String>,
) -> Result<()> {
    let padded = |column| Some(format!("{:>1$}", cell(column)?, column.width()));
    writeln!(out, "{}", columns.iter().map_while(padded).collect::<Vec<_>>().join("  "))
}

pub fn write_sets(out: &mut impl Write, report: &Report, are_apart: bool) -> Result<()> {
    writeln!(out, "\n  set  varieties  plots   average yield")?;
    for SetResult { set, variety_count, plot_count, average } in &report.sets {
        let average = average.as_ref().map_or("no used plots".into(), with_error);
        writeln!(out, "{set:>5}  {variety_count:>9}  {plot_count:>5}  {average:>14}")?;
    }
    if are_apart {
        writeln!(
            out,
            "Some sets can't be compared, so their yields and averages may include their soil."
        )?;
    }
    Ok(())
}

pub fn write_comparisons(out: &mut impl Write, comparisons: &[(Pair, Comparison)]) -> Result<()> {
    for (pair, comparison) in comparisons {
        let answer = describe(comparison);
        match pair {
            Pair::Varieties(a, b) => writeln!(out, "\n{a} minus {b}: {answer}")?,
            Pair::Sets(a, b) => writeln!(out, "\nset {a} minus set {b}: {answer}")?,
        }
    }
    Ok(())
}

pub fn write_suspicious(out: &mut impl Write, report: &Report) -> Result<()> {
    let count = report.plots.iter().filter(|result| result.is_suspicious).count();
    writeln!(out, "\nSuspicious plots: {count}")?;
    for result in &report.plots {
        if result.is_suspicious {
            let Plot { row, column, variety, .. } = result.plot;
            let fate = if result.status == PlotStatus::Excluded { "excluded" } else { "kept" };
            writeln!(out, "  row {row}, column {column}, variety {variety}: {fate}")?;
        }
    }
    Ok(())
}

/// Prints a grid of the rows and columns that have plots, with a dot where there's no estimate.
pub fn write_fertility_map(out: &mut impl Write, report: &Report) -> Result<()> {
    let mut rows: BTreeMap<i32, BTreeMap<i32, f64>> = BTreeMap::new();
    let mut columns = BTreeSet::new();
    for patch in &report.fertility_map {
        columns.insert(patch.column);
        let row = rows.entry(patch.row).or_default();
        if let Some(fertility) = &patch.fertility {
            row.insert(patch.column, fertility.value);
        }
    }

    writeln!(out, "\nFertility, as yield above the average soil's")?;
    let heading: String = columns.iter().map(|column| format!(" {column:>6}")).collect();
    writeln!(out, "    {heading}")?;
    for (row, cells) in &rows {
        write!(out, "{row:>4}")?;
        for column in &columns {
            match cells.get(column) {
                Some(fertility) => write!(out, " {fertility:>+6.2}")?,
                None => write!(out, " {:>6}", ".")?,
            }
        }
        writeln!(out)?;
    }
    Ok(())
}
