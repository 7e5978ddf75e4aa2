//! Prints the parts of an analysis as text.

use std::collections::{BTreeMap, BTreeSet};
use std::io::{Result, Write};
use stet_fairfield::{Estimate, Plot, PlotStatus, Report};

fn with_error(estimate: &Estimate) -> String {
    format!("{:.2} ± {:.2}", estimate.value, estimate.standard_error)
}

pub fn write_varieties(out: &mut impl Write, report: &Report) -> Result<()> {
    let (average, noise) = (report.average_yield, report.noise_deviation);
    writeln!(out, "Average yield {average:.2}, plot noise {noise:.2}\n")?;
    writeln!(out, "rank  variety  plots  adjusted yield")?;
    for result in &report.varieties {
        let (rank, adjusted) = match &result.standing {
            Some(standing) => (standing.rank.to_string(), with_error(&standing.adjusted_yield)),
            None => ("-".into(), "no used plots".into()),
        };
        writeln!(out, "{rank:>4}  {:>7}  {:>5}  {adjusted}", result.variety, result.plot_count)?;
    }
    Ok(())
}

pub fn write_suspicious(out: &mut impl Write, plots: &[Plot], report: &Report) -> Result<()> {
    let count = report.plots.iter().filter(|result| result.is_suspicious).count();
    writeln!(out, "\nSuspicious plots: {count}")?;
    for (plot, result) in plots.iter().zip(&report.plots) {
        if result.is_suspicious {
            let Plot { row, column, variety, .. } = plot;
            let fate = if result.status == PlotStatus::Excluded { "excluded" } else { "kept" };
            writeln!(out, "  row {row}, column {column}, variety {variety}: {fate}")?;
        }
    }
    Ok(())
}

/// Prints a grid of the rows and columns that have plots, with a dot where there's no estimate.
pub fn write_fertility_map(out: &mut impl Write, report: &Report) -> Result<()> {
    let mut rows: BTreeMap<i32, BTreeMap<i32, f64>> = BTreeMap::new();
    let mut columns = BTreeSet::new();
    for patch in &report.fertility_map {
        columns.insert(patch.column);
        let row = rows.entry(patch.row).or_default();
        if let Some(fertility) = &patch.fertility {
            row.insert(patch.column, fertility.value);
        }
    }

    writeln!(out, "\nFertility, as yield above the average soil's")?;
    let heading: String = columns.iter().map(|column| format!(" {column:>6}")).collect();
    writeln!(out, "    {heading}")?;
    for (row, cells) in &rows {
        write!(out, "{row:>4}")?;
        for column in &columns {
            match cells.get(column) {
                Some(fertility) => write!(out, " {fertility:>+6.2}")?,
                None => write!(out, " {:>6}", ".")?,
            }
        }
        writeln!(out)?;
    }
    Ok(())
}
