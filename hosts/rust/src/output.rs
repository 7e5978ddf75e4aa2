//! Prints the parts of an analysis as text.

use std::io::{Result, Write};
use stet_fairfield::{Estimate, Report};

fn with_error(estimate: &Estimate) -> String {
    format!("{:.2} ± {:.2}", estimate.value, estimate.standard_error)
}

pub fn write_varieties(out: &mut impl Write, report: &Report) -> Result<()> {
    let (average, noise) = (report.average_yield, report.noise_deviation);
    writeln!(out, "Average yield {average:.2}, plot noise {noise:.2}\n")?;
    writeln!(out, "rank  variety  plots  adjusted yield")?;
    for result in &report.varieties {
        let (rank, adjusted) = match &result.standing {
            Some(standing) => (standing.rank.to_string(), with_error(&standing.adjusted_yield)),
            None => ("-".into(), "no used plots".into()),
        };
        writeln!(out, "{rank:>4}  {:>7}  {:>5}  {adjusted}", result.variety, result.plot_count)?;
    }
    Ok(())
}
