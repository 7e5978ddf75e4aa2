//! Reads plots from CSV. An empty yield means that the plot was lost.

use std::error::Error;
use stet_fairfield::{Plot, Problem};

const HEADER: &str = "row,column,variety,yield";

/// Returns the plots, and the number of the line that each is on.
pub fn parse_plots(text: &str) -> Result<(Vec<Plot>, Vec<usize>), String> {
    // Spreadsheets start a file with a byte order mark.
    let text = text.strip_prefix('\u{feff}').unwrap_or(text);
    let mut lines = (1..).zip(text.lines()).filter(|(_, line)| !line.trim().is_empty());
    if lines.next().map(|(_, line)| line.trim()) != Some(HEADER) {
        return Err(format!("the first line has to be {HEADER}"));
    }

    lines
        .map(|(number, line)| match parse_plot(line) {
            Ok(plot) => Ok((plot, number)),
            Err(error) => Err(format!("line {number}: {error}")),
        })
        .collect()
}

/// The library names a plot by its index, which means nothing to someone who has only the file.
pub fn describe_problem(problem: Problem, line_numbers: &[usize]) -> String {
    let (index, fault) = match problem {
        Problem::BadHarvest(index) => (index, "the yield is negative, not a number or over 1e300"),
        Problem::RepeatedPosition(index) => (index, "an earlier plot has the same row and column"),
        Problem::NoReplication | Problem::ConflictingSets(_) => return problem.to_string(),
    };
    format!("line {}: {fault}", line_numbers[index])
}

fn parse_plot(line: &str) -> Result<Plot, Box<dyn Error>> {
    let cells: Vec<&str> = line.split(',').map(str::trim).collect();
    let [row, column, variety, harvest] = cells[..] else {
        return Err("expected four cells".into());
    };

    Ok(Plot {
        row: row.parse()?,
        column: column.parse()?,
        variety: variety.parse()?,
        harvest: if harvest.is_empty() { None } else { Some(harvest.parse()?) },
    })
}

/// Reads two variety numbers, as in `103:107`.
pub fn parse_pair(text: &str) -> Option<(i64, i64)> {
    let (a, b) = text.split_once(':')?;
    Some((a.parse().ok()?, b.parse().ok()?))
}

#[cfg(test)]
mod tests {
    use super::*;

    #[test]
    fn an_empty_yield_is_lost_and_a_zero_is_not() {
        let (plots, _) = parse_plots("row,column,variety,yield\n1,1,7,\n1,2,7,0\n").unwrap();
        assert_eq!((plots[0].harvest, plots[1].harvest), (None, Some(0.0)));
    }

    #[test]
    fn a_file_saved_by_a_spreadsheet_is_read() {
        let (plots, _) = parse_plots("\u{feff}row,column,variety,yield\r\n1,1,7,6.5\r\n").unwrap();
        assert_eq!(plots, [Plot { row: 1, column: 1, variety: 7, harvest: Some(6.5) }]);
    }

    #[test]
    fn a_bad_line_is_named() {
        let error = parse_plots("row,column,variety,yield\n\n1,1,7\n").unwrap_err();
        assert_eq!(error, "line 3: expected four cells");
    }

    #[test]
    fn columns_in_another_order_are_refused() {
        assert!(parse_plots("variety,row,column,yield\n7,1,1,5\n").is_err());
    }
}
