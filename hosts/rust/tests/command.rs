//! Runs the built batch job. In sample.csv, variety 103 is really the best, 107 is average but
//! stands on the best soil, and every plot of 110 was lost.

mod common;

use common::Draws;
use std::ops::Range;
use std::process::{Command, Output};

fn run(args: &[&str]) -> Output {
    Command::new(env!("CARGO_BIN_EXE_trial-report")).args(args).output().unwrap()
}

/// Returns the lines that a successful run printed, with single spaces between their words.
fn printed(args: &[&str]) -> Vec<String> {
    let output = run(args);
    assert!(output.status.success(), "{output:?}");
    let text = String::from_utf8(output.stdout).unwrap();
    text.lines().map(|line| line.split_whitespace().collect::<Vec<_>>().join(" ")).collect()
}

#[test]
fn the_best_variety_wins_and_a_lost_one_has_no_rank() {
    let lines = printed(&["sample.csv"]);
    assert!(lines[3].starts_with("1 103 "), "{lines:#?}");
    assert_eq!(lines[12], "- 110 0 no used plots");
}

#[test]
fn the_table_of_varieties_is_lined_up() {
    let table = "\
Average yield 7.34, plot noise 0.41

rank  variety  plots  adjusted yield  versus the leader    % of set 0
   1      103      6     8.02 ± 0.19        0.00 ± 0.00   109.2 ± 2.4
   2      108      6     7.79 ± 0.19       -0.23 ± 0.27   106.1 ± 2.5
   3      105      5     7.63 ± 0.22       -0.39 ± 0.30   103.9 ± 2.8
   4      107      3     7.42 ± 0.26       -0.60 ± 0.31   101.1 ± 3.2
   5      101      6     7.39 ± 0.18       -0.63 ± 0.26   100.7 ± 2.4
   6      104      6     7.28 ± 0.18       -0.74 ± 0.26    99.2 ± 2.3
   7      109      8     7.10 ± 0.17       -0.92 ± 0.25    96.8 ± 2.2
   8      102      6     6.75 ± 0.18       -1.27 ± 0.26    91.9 ± 2.4
   9      106      7     6.69 ± 0.18       -1.33 ± 0.26    91.2 ± 2.3
   -      110      0   no used plots
";
    let text = String::from_utf8(run(&["--checks", "0", "sample.csv"]).stdout).unwrap();
    assert!(text.starts_with(table), "{text}");
}

#[test]
fn a_missing_file_is_an_error() {
    let output = run(&["missing.csv"]);
    assert_eq!(output.status.code(), Some(1));
    assert!(String::from_utf8_lossy(&output.stderr).starts_with("can't read missing.csv"));
}

#[test]
fn the_map_shows_the_rich_corner() {
    let lines = printed(&["sample.csv"]);
    let heading = lines.iter().position(|line| line == "1 2 3 4 5 6 7 8 9 10").unwrap();
    let fertility = |row: usize, column: usize| -> f64 {
        lines[heading + row].split(' ').nth(column).unwrap().parse().unwrap()
    };
    assert!(fertility(2, 9) > 1.0 && fertility(6, 1) < 0.0, "{lines:#?}");
}

#[test]
fn a_suspicious_plot_is_excluded_only_on_request() {
    let has = |lines: &[String], text: &str| lines.iter().any(|line| line.contains(text));

    let kept = printed(&["sample.csv"]);
    assert!(has(&kept, "row 5, column 3, variety 102: kept") && has(&kept, " 102 6 "));

    let excluded = printed(&["--exclude-suspicious", "sample.csv"]);
    assert!(has(&excluded, "row 5, column 3, variety 102: excluded") && has(&excluded, " 102 5 "));
}

#[test]
fn pairs_are_compared_on_request() {
    let lines = printed(&["sample.csv", "103:107", "103:110"]);
    assert!(lines.iter().any(|line| line.starts_with("103 minus 107: 0.")), "{lines:#?}");
    assert!(lines.iter().any(|line| line == "103 minus 110: unsupported: no used plots"));
    assert_eq!(
        run(&["sample.csv", "103:999"]).stderr,
        b"variety 999 wasn't planted in this trial\n"
    );
}

/// Writes a file for the job to read, and returns its path.
fn saved(name: &str, text: &str) -> String {
    let path = format!("{}/{name}.csv", env!("CARGO_TARGET_TMPDIR"));
    std::fs::write(&path, text).unwrap();
    path
}

/// Runs the job on a file that it should refuse, and returns its message.
fn refusal(name: &str, text: &str) -> String {
    let output = run(&[&saved(name, text)]);
    assert_eq!((output.status.code(), output.stdout.len()), (Some(1), 0), "{output:?}");
    String::from_utf8(output.stderr).unwrap()
}

#[test]
fn a_refused_plot_is_named_by_its_line() {
    let message = |fifth: &str| {
        let text = format!("row,column,variety,yield\n1,1,7,5\n1,2,8,6\n\n{fifth}\n2,2,7,5.5\n");
        refusal("fifth-line", &text)
    };
    assert_eq!(message("2,1,8,-9"), "line 5: the yield is negative, not a number or over 1e300\n");
    assert_eq!(message("1,2,8,9"), "line 5: an earlier plot has the same row and column\n");
}

#[test]
fn any_fault_is_named_by_its_line_whatever_comes_before_it() {
    let faults = ["9,9,7,-9", "9,9,7,NaN", "9,9,7,1e301", "1,1,8,6", "1,1,8,", "9,9,7", "9,x,7,5"];
    let fillers = [None, Some(""), Some("  "), Some("2,2,8,"), Some("2,2,8,6")];
    for (start, ending) in [("", "\n"), ("\n\n", "\n"), ("\u{feff}", "\r\n")] {
        for (fault, filler) in faults.iter().flat_map(|fault| fillers.map(|each| (*fault, each))) {
            let lines = ["row,column,variety,yield", "1,1,7,5"].into_iter().chain(filler);
            let lines: Vec<&str> = lines.chain([fault, "", "3,3,7,4"]).collect();
            let text = start.to_owned() + &lines.join(ending);
            let number = 1 + text.lines().position(|line| line == fault).unwrap();
            let message = refusal("any-fault", &text);
            assert!(message.starts_with(&format!("line {number}: ")), "{message:?} for {text:?}");
        }
    }
}

#[test]
fn a_trial_with_no_replication_is_refused_as_a_whole() {
    let message = refusal("unreplicated", "row,column,variety,yield\n1,1,7,5\n1,2,8,6\n");
    assert_eq!(message, "no variety has two usable plots, so noise can't be estimated\n");
}

#[test]
fn a_file_with_no_plots_is_refused() {
    assert_eq!(
        refusal("empty", ""),
        "the first line has to be row,column,variety,yield or row,column,variety,yield,set\n"
    );
    assert_eq!(
        refusal("header-only", "row,column,variety,yield\n"),
        "no variety has two usable plots, so noise can't be estimated\n"
    );
}

#[test]
fn with_no_arguments_the_job_gives_its_usage() {
    let output = run(&[]);
    assert_eq!((output.status.code(), output.stdout.len()), (Some(1), 0), "{output:?}");
    assert_eq!(
        String::from_utf8(output.stderr).unwrap(),
        "usage: trial-report [--exclude-suspicious] [--checks N] PLOTS.csv \
            [VARIETY:VARIETY | setN:setN ...]\n"
    );
}

fn with_sets(ending: &str) -> String {
    format!("row,column,variety,yield,set\n1,1,7,5,1\n1,2,8,6,\n2,1,8,6.5,0\n{ending}\n")
}

#[test]
fn a_file_with_sets_gets_their_ranks_their_table_and_their_comparison() {
    let path = saved("sets", &with_sets("2,2,7,5.5,1"));
    let lines = printed(&[&path, "set0:set1", "8:7"]);
    assert_eq!(lines[2], "rank variety set rank in set plots adjusted yield versus the leader");
    assert!(lines[3].starts_with("1 8 0 1 2 6.25 ± "), "{lines:#?}");
    assert!(lines[4].starts_with("2 7 1 1 2 5.25 ± "), "{lines:#?}");
    assert_eq!(lines[6], "set varieties plots average yield");
    assert!(lines[7].starts_with("0 1 2 6.25 ± "), "{lines:#?}");
    assert!(lines[8].starts_with("1 1 2 5.25 ± "), "{lines:#?}");
    assert!(lines[10].starts_with("set 0 minus set 1: 1.00 ± "), "{lines:#?}");
    assert_eq!(lines[10].replace("set 0 minus set 1", "8 minus 7"), lines[12]);
}

#[test]
fn a_lost_set_is_listed_and_an_unknown_one_is_an_error() {
    let path = saved("lost-set", &with_sets("2,2,9,,-3"));
    let lines = printed(&[&path, "set-3:set1"]);
    assert_eq!(lines[5], "- 9 -3 - 0 no used plots");
    assert_eq!(lines[8], "-3 0 0 no used plots");

    // Three plots are too few to tell the other two sets from a slope.
    assert_eq!(lines[11], WARNING);
    assert_eq!(lines[13], "set -3 minus set 1: unsupported: no used plots");

    let message = run(&[&path, "set1:set2"]).stderr;
    assert_eq!(message, b"set 2 has no variety that was planted in this trial\n");
    assert!(run(&[&path, "set1:7"]).stderr.starts_with(b"usage: "));
}

#[test]
fn a_bad_set_or_a_conflict_is_named_by_its_line() {
    let message = |ending| refusal("bad-set", &with_sets(ending));
    for ending in ["2,2,7,5.5,2", "2,2,7,5.5,", "2,2,7,,2", "2,2,7,5.5,2\n3,1,8,6,2\n3,2,7,5,3"] {
        assert_eq!(message(ending), "line 5: variety 7 was given two different sets\n");
    }
    for ending in ["2,2,7,5.5,x", "2,2,7,5.5,1.5", "2,2,7,5.5", "2,2,7,5.5,1,1"] {
        assert!(message(ending).starts_with("line 5: "), "{ending}");
    }
    assert!(message("2,2,7,5.5,1\n\n3,1,7,5,0").starts_with("line 7: "));
}

#[test]
fn a_file_with_no_column_of_sets_prints_nothing_about_them() {
    let lines = printed(&["sample.csv"]);
    assert_eq!(lines[2], "rank variety plots adjusted yield versus the leader");
    assert!(!lines.iter().any(|line| line.contains("set")));
}

const WARNING: &str =
    "Some sets can't be compared, so their yields and averages may include their soil.";

/// Returns the lines between the last row of the table of sets and the next blank one.
fn under_sets(lines: &[String]) -> Vec<&str> {
    let table = lines.iter().skip_while(|line| !line.starts_with("set varieties")).skip(1);
    let rest = table.skip_while(|line| line.starts_with(|c: char| c.is_ascii_digit()));
    rest.take_while(|line| !line.is_empty()).map(String::as_str).collect()
}

/// Returns the lines of three randomized blocks on level soil. Each 30 varieties are a set.
fn field(
    draws: &mut Draws,
    varieties: Range<usize>,
    left: usize,
    width: usize,
    soil: f64,
) -> String {
    let (mut order, mut text): (Vec<_>, _) = (varieties.collect(), String::new());
    for cell in 0..3 * order.len() {
        let at = cell % order.len();
        let other = at + draws.below(order.len() - at);
        order.swap(at, other);
        let (row, column, variety) = (cell / width, left + cell % width, order[at]);
        let noise = draws.below(101) as f64 / 10.0 - 5.0;
        let harvest = 96.0 + 2.0 * (variety % 5) as f64 + soil + noise;
        text += &format!("{row},{column},{variety},{harvest},{}\n", 1 + variety / 30);
    }
    text
}

const HEADER: &str = "row,column,variety,yield,set\n";

#[test]
fn sets_in_separate_fields_keep_their_averages_and_get_a_warning() {
    let mut draws = Draws(1);
    let plots = field(&mut draws, 0..30, 0, 6, 10.0) + &field(&mut draws, 30..60, 1000, 6, -10.0);
    let lines = printed(&[&saved("sets-apart", &format!("{HEADER}{plots}"))]);
    for (start, level) in [("1 30 90 ", 110.0), ("2 30 90 ", 90.0)] {
        let row = lines.iter().find_map(|line| line.strip_prefix(start)).unwrap();
        let average: f64 = row.split(' ').next().unwrap().parse().unwrap();
        assert!((average - level).abs() < 2.0, "{row}");
    }
    assert_eq!(under_sets(&lines), [WARNING]);

    let unnamed: String =
        plots.lines().map(|line| format!("{}\n", &line[..line.len() - 2])).collect();
    let lines =
        printed(&[&saved("no-sets-apart", &format!("row,column,variety,yield\n{unnamed}"))]);
    assert!(!lines.iter().any(|line| line == WARNING));
}

#[test]
fn sets_that_are_randomized_together_get_no_warning_even_beside_a_lost_one() {
    let plots = field(&mut Draws(1), 0..60, 0, 12, 0.0);
    for lost in ["", "15,0,60,,3\n15,1,60,,3\n"] {
        let lines = printed(&[&saved("sets-together", &format!("{HEADER}{plots}{lost}"))]);
        assert!(!lines.iter().any(|line| line == WARNING), "{lines:#?}");
    }
}

#[test]
fn the_warning_is_printed_just_when_the_layout_refuses_some_set_against_the_leader_s() {
    let (mut draws, mut seen) = (Draws(1), [0; 3]);
    for _ in 0..200 {
        // Each of three sets has two varieties, and its own stretch of a row, which may overlap.
        let stride = draws.below(10);
        let mut text = format!("{HEADER}1,0,6,,3\n");
        let mut plots: Vec<_> =
            (0..24).map(|at| (at / 8 * stride + draws.below(8), at / 4)).collect();
        plots.sort_by_key(|(place, _)| *place);
        for (column, (_, variety)) in plots.iter().enumerate() {
            text += &format!("0,{column},{variety},{},{}\n", 90 + draws.below(20), variety / 2);
        }

        let path = saved("any-sets", &text);
        let leader = printed(&[&path])[3].split(' ').nth(2).unwrap().to_owned();
        let pairs = [0, 1, 2, 3].map(|set| format!("set{set}:set{leader}"));
        let lines = printed(&[&path, &pairs[0], &pairs[1], &pairs[2], &pairs[3]]);
        let has = |why| lines.iter().any(|line| line.contains(" minus ") && line.contains(why));
        let kind = if has("separate parts") { 1 } else { 2 * usize::from(has("efficiency")) };
        assert_eq!(under_sets(&lines), [WARNING][..usize::from(kind > 0)], "{text}");
        seen[kind] += 1;
    }
    assert!(seen.iter().all(|&count| count >= 10), "{seen:?}");
}

/// A Latin square of varieties 1 to 5 with no noise, and a lost plot each of 6 and 7. If there are
/// `sets`, there's one for each variety.
fn square(name: &str, yields: [u8; 5], sets: Option<[i64; 7]>) -> String {
    let mut text = format!("row,column,variety,yield{}\n", sets.map_or("", |_| ",set"));
    for cell in 0..27 {
        let (row, column) = (cell / 5, cell % 5);
        let index = if row < 5 { (row + 2 * column) % 5 } else { 5 + column };
        let harvest = yields.get(index).map_or(String::new(), u8::to_string);
        let set = sets.map_or(String::new(), |sets| format!(",{}", sets[index]));
        text += &format!("{row},{column},{},{harvest}{set}\n", index + 1);
    }
    saved(name, &text)
}

const YIELDS: [u8; 5] = [10, 12, 14, 20, 22];
const SETS: Option<[i64; 7]> = Some([0, 0, 0, 2, 2, 2, 3]);

#[test]
fn the_map_has_a_dot_for_each_place_in_a_lost_last_row() {
    let lines = printed(&[&square("lost-row", YIELDS, None)]);
    assert_eq!(lines.last().unwrap(), "5 . . . . .");
}

#[test]
fn varieties_rows_and_columns_may_be_negative() {
    let original = std::fs::read_to_string(square("positive", YIELDS, None)).unwrap();
    let mut text = String::from("row,column,variety,yield\n");
    for line in original.lines().skip(1) {
        let cells: Vec<&str> = line.split(',').collect();
        let [row, column, variety] = [0, 1, 2].map(|at| cells[at].parse::<i64>().unwrap());
        text += &format!("{},{},{},{}\n", row - 9, column - 9, -variety, cells[3]);
    }

    let lines = printed(&[&saved("negative", &text), "-5:-1"]);
    for expected in ["-5 minus -1: 12.00 ± 0.00", "-9 -8 -7 -6 -5"] {
        assert!(lines.iter().any(|line| line == expected), "{lines:#?}");
    }
}

#[test]
fn checks_add_a_last_column_of_percentages_and_change_nothing_else() {
    let path = square("checks", YIELDS, SETS);
    let mut expected = printed(&[&path, "5:1"]);
    let cells =
        ["% of set 2", "104.8 ± 0.0", "95.2 ± 0.0", "66.7 ± 0.0", "57.1 ± 0.0", "47.6 ± 0.0"];
    for (line, cell) in expected[2..].iter_mut().zip(cells) {
        *line += &format!(" {cell}");
    }

    let lines = printed(&["--checks", "2", &path, "5:1"]);
    assert_eq!(lines, expected);
    assert!(lines[3].starts_with("1 5 ") && lines[7].starts_with("5 1 "), "{lines:#?}");
    assert_eq!(lines[8], "- 6 2 - 0 no used plots");
}

#[test]
fn with_no_column_of_sets_the_checks_are_set_0() {
    let lines = printed(&["--checks", "0", &square("checks-no-sets", YIELDS, None)]);
    assert_eq!(lines[2], "rank variety plots adjusted yield versus the leader % of set 0");
    assert!(lines[3].starts_with("1 5 ") && lines[3].ends_with(" 141.0 ± 0.0"), "{lines:#?}");
}

#[test]
fn the_two_options_go_in_either_order() {
    let square = square("checks-order", YIELDS, SETS);
    for (set, path) in [("2", square.as_str()), ("0", "sample.csv")] {
        let lines = printed(&["--checks", set, "--exclude-suspicious", path]);
        assert_eq!(lines, printed(&["--exclude-suspicious", "--checks", set, path]));
        assert!(lines[2].ends_with(&format!(" % of set {set}")), "{lines:#?}");
        assert_eq!(lines.iter().any(|line| line.ends_with(": excluded")), path == "sample.csv");
    }
}

#[test]
fn a_line_with_no_percentage_ends_with_the_reason() {
    let strip = |name: &str, varieties: &[u8]| {
        let line = |(at, variety): (usize, &u8)| format!("1,{at},{variety},{variety}\n");
        let lines: String = varieties.iter().enumerate().map(line).collect();
        saved(name, &format!("row,column,variety,yield\n{lines}"))
    };
    let lost = square("checks-lost", YIELDS, SETS);
    let dead = square("checks-dead", [0, 12, 14, 20, 22], Some([-1, 0, 0, 0, 0, 0, 0]));
    let apart = strip("checks-apart", &[7, 7, 8, 8]);
    let patches = strip("checks-patches", &[7, 7, 7, 7, 7, 7, 7, 8, 7, 8, 8, 8, 8, 8, 8, 8]);
    for (set, path, reason) in [
        ("3", lost, "the set has no used plots"),
        ("-1", dead, "the set's average is too near zero"),
        ("0", apart, "in separate parts of the field"),
        ("0", patches, "efficiency is 0."),
    ] {
        let leader = &printed(&["--checks", set, &path])[3];
        let words = leader.trim_end_matches(|c: char| c.is_ascii_digit());
        assert!(words.ends_with(&format!(" 0.00 ± 0.00 unsupported: {reason}")), "{leader}");
    }
}

#[test]
fn checks_that_are_missing_malformed_or_not_listed_are_refused() {
    let path = square("checks-refused", YIELDS, SETS);
    let not_a_number = "--checks needs the number of a set, not ";
    let cases: [(&[&str], &str); 8] = [
        (&["--checks", "4", &path], "set 4 has no variety that was planted in this trial\n"),
        (&["--checks", "x", &path], not_a_number),
        (&["--checks", "2.0", &path], not_a_number),
        (&["--checks", &path], not_a_number),
        (&["--checks", "--exclude-suspicious", &path], not_a_number),
        (&["--checks"], "usage: "),
        (&["--checks", "2", "--checks", "0", &path], "usage: "),
        (&[&path, "--checks", "2"], "usage: "),
    ];
    for (args, message) in cases {
        let output = run(args);
        assert_eq!((output.status.code(), output.stdout.len()), (Some(1), 0), "{output:?}");
        assert!(output.stderr.starts_with(message.as_bytes()), "{output:?}");
    }
}
