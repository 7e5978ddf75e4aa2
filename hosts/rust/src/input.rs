//! Reads plots from CSV. An empty yield means that the plot was lost, and an empty set means 0.

use std::error::Error;
use stet_fairfield::{Membership, Plot, Problem};

const HEADER: &str = "row,column,variety,yield";

#[derive(Debug, Default)]
pub struct Trial {
    pub plots: Vec<Plot>,
    /// Whether the file has a column of sets.
    pub has_sets: bool,
    /// If it has, there's a pair for each plot.
    pub pairs: Vec<Membership>,
    /// The number of the line that each plot is on.
    line_numbers: Vec<usize>,
}

pub fn parse_trial(text: &str) -> Result<Trial, String> {
    // Spreadsheets start a file with a byte order mark.
    let text = text.strip_prefix('\u{feff}').unwrap_or(text);
    let mut lines = (1..).zip(text.lines()).filter(|(_, line)| !line.trim().is_empty());
    let has_sets = match lines.next().and_then(|(_, line)| line.trim().strip_prefix(HEADER)) {
        Some("") => false,
        Some(",set") => true,
        _ => return Err(format!("the first line has to be {HEADER} or {HEADER},set")),
    };

    let mut trial = Trial { has_sets, ..Trial::default() };
    for (number, line) in lines {
        trial.add(line).map_err(|error| format!("line {number}: {error}"))?;
        trial.line_numbers.push(number);
    }
    Ok(trial)
}

impl Trial {
    fn add(&mut self, line: &str) -> Result<(), Box<dyn Error>> {
        let cells: Vec<&str> = line.split(',').map(str::trim).collect();
        let (row, column, variety, harvest, set) = match (self.has_sets, &cells[..]) {
            (false, [row, column, variety, harvest]) => (row, column, variety, harvest, None),
            (true, [row, column, variety, harvest, set]) => {
                (row, column, variety, harvest, Some(set))
            }
            (false, _) => return Err("expected four cells".into()),
            (true, _) => return Err("expected five cells".into()),
        };

        let plot = Plot {
            row: row.parse()?,
            column: column.parse()?,
            variety: variety.parse()?,
            harvest: if harvest.is_empty() { None } else { Some(harvest.parse()?) },
        };
        if let Some(set) = set {
            let set = if set.is_empty() { 0 } else { set.parse()? };
            self.pairs.push(Membership { variety: plot.variety, set });
        }
        self.plots.push(plot);
        Ok(())
    }

    /// The library names a plot by its index, or a variety by its number. Someone who has only the
    /// file needs the line.
    pub fn describe(&self, problem: Problem) -> String {
        let message = problem.to_string();
        let (index, fault) = match problem {
            Problem::BadHarvest(index) => {
                (index, "the yield is negative, not a number or over 1e300")
            }
            Problem::RepeatedPosition(index) => {
                (index, "an earlier plot has the same row and column")
            }
            Problem::ConflictingSets(variety) => (self.first_conflict(variety), message.as_str()),
            Problem::NoReplication => return message,
        };
        format!("line {}: {fault}", self.line_numbers[index])
    }

    /// Returns the index of the variety's first plot that's not in the same set as its earlier ones.
    fn first_conflict(&self, variety: i64) -> usize {
        let mut own = self.pairs.iter().enumerate().filter(|(_, pair)| pair.variety == variety);
        let (_, first) = own.next().expect("the library names a variety that it was given");
        own.find(|(_, pair)| pair.set != first.set).expect("the variety has two sets").0
    }
}

#[cfg(test)]
mod tests {
    use super::*;

    #[test]
    fn an_empty_yield_is_lost_and_a_zero_is_not() {
        let Trial { plots, .. } =
            parse_trial("row,column,variety,yield\n1,1,7,\n1,2,7,0\n").unwrap();
        assert_eq!((plots[0].harvest, plots[1].harvest), (None, Some(0.0)));
    }

    #[test]
    fn a_file_saved_by_a_spreadsheet_is_read() {
        let Trial { plots, .. } =
            parse_trial("\u{feff}row,column,variety,yield\r\n1,1,7,6.5\r\n").unwrap();
        assert_eq!(plots, [Plot { row: 1, column: 1, variety: 7, harvest: Some(6.5) }]);
    }

    #[test]
    fn a_bad_line_is_named() {
        let error = parse_trial("row,column,variety,yield\n\n1,1,7\n").unwrap_err();
        assert_eq!(error, "line 3: expected four cells");
    }

    #[test]
    fn columns_in_another_order_are_refused() {
        assert!(parse_trial("variety,row,column,yield\n7,1,1,5\n").is_err());
    }
}
