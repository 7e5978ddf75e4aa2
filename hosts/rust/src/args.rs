//! Reads the command line.

use stet_fairfield::Options;

const USAGE: &str = "usage: trial-report [--exclude-suspicious] [--checks N] PLOTS.csv \
    [VARIETY:VARIETY | setN:setN ...]";

pub struct Args<'a> {
    pub options: Options,
    /// The set that percentages are wanted of.
    pub checks: Option<i64>,
    pub path: &'a str,
    /// The pairs to compare. They're read later, so that a fault in the file is reported first.
    pub pairs: &'a [String],
}

impl<'a> Args<'a> {
    pub fn parse(mut words: &'a [String]) -> Result<Self, String> {
        let (mut options, mut checks) = (Options::with_defaults(), None);
        loop {
            match words {
                [flag, rest @ ..]
                    if flag == "--exclude-suspicious" && !options.exclude_suspicious =>
                {
                    options.exclude_suspicious = true;
                    words = rest;
                }
                [flag, set, rest @ ..] if flag == "--checks" && checks.is_none() => {
                    let refusal = |_| format!("--checks needs the number of a set, not {set}");
                    checks = Some(set.parse().map_err(refusal)?);
                    words = rest;
                }
                [path, pairs @ ..] if path != "--checks" => {
                    return Ok(Args { options, checks, path, pairs })
                }
                _ => return Err(USAGE.into()),
            }
        }
    }
}

/// Two things to compare.
#[derive(Clone, Copy)]
pub enum Pair {
    Varieties(i64, i64),
    Sets(i64, i64),
}

impl Pair {
    /// Reads a word such as `103:107` or `set1:set2`.
    pub fn parse(word: &str) -> Result<Pair, &'static str> {
        let (a, b) = word.split_once(':').ok_or(USAGE)?;
        let number = |text: &str| text.parse().map_err(|_| USAGE);
        match (a.strip_prefix("set"), b.strip_prefix("set")) {
            (Some(a), Some(b)) => Ok(Pair::Sets(number(a)?, number(b)?)),
            _ => Ok(Pair::Varieties(number(a)?, number(b)?)),
        }
    }
}
