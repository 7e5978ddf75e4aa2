//! A small batch job that reads a trial from a CSV file, and prints its analysis.

mod input;
mod output;

use std::{env, error::Error, fs, io, io::Write, process::ExitCode};
use stet_fairfield::{analyze_with_sets, stet, Options};

const USAGE: &str =
    "usage: trial-report [--exclude-suspicious] PLOTS.csv [VARIETY:VARIETY | setN:setN ...]";

fn run(args: &[String]) -> Result<(), Box<dyn Error>> {
    let mut options = Options::with_defaults();
    options.exclude_suspicious = args.first().is_some_and(|arg| arg == "--exclude-suspicious");
    let [path, pairs @ ..] = &args[usize::from(options.exclude_suspicious)..] else {
        return Err(USAGE.into());
    };
    let text = fs::read_to_string(path).map_err(|error| format!("can't read {path}: {error}"))?;
    let trial = input::parse_trial(&text)?;

    let analysis =
        analyze_with_sets(&trial.plots, &trial.pairs, &options).map_err(|error| match error {
            stet::Error::Failed(problem) => trial.describe(problem),
            stet::Error::Call(error) => error.to_string(),
        })?;
    let report = analysis.report()?;
    let mut comparisons = String::new();
    for pair in pairs {
        let (names, comparison) = if let Some((a, b)) = input::parse_pair(pair, "set") {
            (format!("set {a} minus set {b}"), analysis.compare_sets(a, b)?)
        } else {
            let (a, b) = input::parse_pair(pair, "").ok_or(USAGE)?;
            (format!("{a} minus {b}"), analysis.compare(a, b)?)
        };
        comparisons += &format!("\n{names}: {}\n", output::describe(&comparison));
    }

    let out = &mut io::stdout().lock();
    output::write_varieties(out, &report, trial.has_sets)?;
    if trial.has_sets {
        output::write_sets(out, &report)?;
    }
    write!(out, "{comparisons}")?;
    output::write_suspicious(out, &report)?;
    output::write_fertility_map(out, &report)?;
    Ok(())
}

fn main() -> ExitCode {
    match run(&env::args().skip(1).collect::<Vec<_>>()) {
        Ok(()) => ExitCode::SUCCESS,
        Err(error) => {
            eprintln!("{error}");
            ExitCode::FAILURE
        }
    }
}
