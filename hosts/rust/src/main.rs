//! A small batch job that reads a trial from a CSV file, and prints its analysis.

mod input;
mod output;

use output::Percentages;
use std::{env, error::Error, fs, io, io::Write, process::ExitCode};
use stet_fairfield::{analyze_with_sets, stet, Analysis, Comparison, Options, Report};

const USAGE: &str = "usage: trial-report [--exclude-suspicious] [--checks N] PLOTS.csv \
    [VARIETY:VARIETY | setN:setN ...]";

fn run(mut args: &[String]) -> Result<(), Box<dyn Error>> {
    let mut options = Options::with_defaults();
    let mut checks: Option<i64> = None;
    let (path, pairs) = loop {
        match args {
            [flag, rest @ ..] if flag == "--exclude-suspicious" && !options.exclude_suspicious => {
                options.exclude_suspicious = true;
                args = rest;
            }
            [flag, set, rest @ ..] if flag == "--checks" && checks.is_none() => {
                let refusal = |_| format!("--checks needs the number of a set, not {set}");
                checks = Some(set.parse().map_err(refusal)?);
                args = rest;
            }
            [path, pairs @ ..] if path != "--checks" => break (path, pairs),
            _ => return Err(USAGE.into()),
        }
    };
    let text = fs::read_to_string(path).map_err(|error| format!("can't read {path}: {error}"))?;
    let trial = input::parse_trial(&text)?;

    let analysis =
        analyze_with_sets(&trial.plots, &trial.pairs, &options).map_err(|error| match error {
            stet::Error::Failed(problem) => trial.describe(problem),
            stet::Error::Call(error) => error.to_string(),
        })?;
    let report = analysis.report()?;
    let mut comparisons = String::new();
    for pair in pairs {
        let (names, comparison) = if let Some((a, b)) = input::parse_pair(pair, "set") {
            (format!("set {a} minus set {b}"), analysis.compare_sets(a, b)?)
        } else {
            let (a, b) = input::parse_pair(pair, "").ok_or(USAGE)?;
            (format!("{a} minus {b}"), analysis.compare(a, b)?)
        };
        comparisons += &format!("\n{names}: {}\n", output::describe(&comparison));
    }

    let percentages = checks.map(|set| percentages_of(set, &analysis, &report)).transpose()?;

    let out = &mut io::stdout().lock();
    output::write_varieties(out, &report, trial.has_sets, percentages.as_ref())?;
    if trial.has_sets {
        output::write_sets(out, &report, has_sets_apart(&analysis, &report)?)?;
    }
    write!(out, "{comparisons}")?;
    output::write_suspicious(out, &report)?;
    output::write_fertility_map(out, &report)?;
    Ok(())
}

/// Returns whether the layout refuses to compare some set with the leader's.
fn has_sets_apart(analysis: &Analysis, report: &Report) -> Result<bool, Box<dyn Error>> {
    for listed in &report.sets {
        let comparison = analysis.compare_sets(listed.set, report.varieties[0].set)?;
        if matches!(comparison, Comparison::Separated | Comparison::Confounded(_)) {
            return Ok(true);
        }
    }
    Ok(false)
}

fn percentages_of(
    set: i64,
    analysis: &Analysis,
    report: &Report,
) -> Result<Percentages, Box<dyn Error>> {
    let answers = report.varieties.iter().map(|result| analysis.percentage(result.variety, set));
    Ok(Percentages { set, answers: answers.collect::<Result<_, _>>()? })
}

fn main() -> ExitCode {
    match run(&env::args().skip(1).collect::<Vec<_>>()) {
        Ok(()) => ExitCode::SUCCESS,
        Err(error) => {
            eprintln!("{error}");
            ExitCode::FAILURE
        }
    }
}
