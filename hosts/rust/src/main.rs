//! A small batch job that reads a trial from a CSV file, and prints its analysis.

mod args;
mod input;
mod output;

use args::{Args, Pair};
use input::Trial;
use output::Percentages;
use std::{env, error::Error, fs, io, process::ExitCode};
use stet_fairfield::{analyze_with_sets, stet, Analysis, Comparison, Options, Report};

type Result<T> = std::result::Result<T, Box<dyn Error>>;

fn main() -> ExitCode {
    match run(&env::args().skip(1).collect::<Vec<_>>()) {
        Ok(()) => ExitCode::SUCCESS,
        Err(error) => {
            eprintln!("{error}");
            ExitCode::FAILURE
        }
    }
}

fn run(words: &[String]) -> Result<()> {
    let args = Args::parse(words)?;
    let trial = read_trial(args.path)?;
    let analysis = analyze(&trial, &args.options)?;
    let report = analysis.report()?;

    // These can be refused, and nothing is printed if they are.
    let comparisons = compare_pairs(args.pairs, &analysis)?;
    let percentages = args.checks.map(|set| percentages_of(set, &analysis, &report)).transpose()?;

    let out = &mut io::stdout().lock();
    output::write_varieties(out, &report, trial.has_sets, percentages.as_ref())?;
    if trial.has_sets {
        output::write_sets(out, &report, has_sets_apart(&analysis, &report)?)?;
    }
    output::write_comparisons(out, &comparisons)?;
    output::write_suspicious(out, &report)?;
    output::write_fertility_map(out, &report)?;
    Ok(())
}

fn read_trial(path: &str) -> Result<Trial> {
    let text = fs::read_to_string(path).map_err(|error| format!("can't read {path}: {error}"))?;
    Ok(input::parse_trial(&text)?)
}

fn analyze(trial: &Trial, options: &Options) -> Result<Analysis> {
    analyze_with_sets(&trial.plots, &trial.pairs, options).map_err(|error| match error {
        stet::Error::Failed(problem) => trial.describe(problem).into(),
        stet::Error::Call(error) => error.to_string().into(),
    })
}

fn compare_pairs(words: &[String], analysis: &Analysis) -> Result<Vec<(Pair, Comparison)>> {
    let mut comparisons = Vec::new();
    for word in words {
        let pair = Pair::parse(word)?;
        let comparison = match pair {
            Pair::Varieties(a, b) => analysis.compare(a, b)?,
            Pair::Sets(a, b) => analysis.compare_sets(a, b)?,
        };
        comparisons.push((pair, comparison));
    }
    Ok(comparisons)
}

fn percentages_of(set: i64, analysis: &Analysis, report: &Report) -> Result<Percentages> {
    let mut answers = Vec::new();
    for result in &report.varieties {
        answers.push(analysis.percentage(result.variety, set)?);
    }
    Ok(Percentages { set, answers })
}

/// Returns whether the layout refuses to compare some set with the leader's.
fn has_sets_apart(analysis: &Analysis, report: &Report) -> Result<bool> {
    for listed in &report.sets {
        let comparison = analysis.compare_sets(listed.set, report.varieties[0].set)?;
        if matches!(comparison, Comparison::Separated | Comparison::Confounded(_)) {
            return Ok(true);
        }
    }
    Ok(false)
}
