//! A small batch job that reads a trial from a CSV file, and prints its analysis.

mod input;
mod output;

use std::{env, error::Error, fs, io, process::ExitCode};
use stet_fairfield::analyze;

const USAGE: &str = "usage: trial-report PLOTS.csv";

fn run(args: &[String]) -> Result<(), Box<dyn Error>> {
    let [path] = args else {
        return Err(USAGE.into());
    };
    let text = fs::read_to_string(path).map_err(|error| format!("can't read {path}: {error}"))?;
    let plots = input::parse_plots(&text)?;

    let report = analyze(&plots)?.report()?;

    let out = &mut io::stdout().lock();
    output::write_varieties(out, &report)?;
    output::write_fertility_map(out, &report)?;
    Ok(())
}

fn main() -> ExitCode {
    match run(&env::args().skip(1).collect::<Vec<_>>()) {
        Ok(()) => ExitCode::SUCCESS,
        Err(error) => {
            eprintln!("{error}");
            ExitCode::FAILURE
        }
    }
}
