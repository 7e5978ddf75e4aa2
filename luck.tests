// What one lucky plot can do for an average variety (rules 4 and 5 in NOTES.md). A flagged plot is
// kept unless the caller asks, so it can make a winner.

import random
import ./fairfield { analyze }
import ./helpers
import ./options { Options }

// Each is a number of trials.
data Outcomes {
  flagged: Int = 0,
  led: Int = 0,
  led_unflagged: Int = 0,
  led_after_excluding: Int = 0,
}

// Runs 50 trials of 20 varieties in three blocks, in which varieties differ by 4% and plot noise is
// 2%. Variety 0 is average, keeps `plot_count` of its plots, and has one multiplied by `factor`.
fn outcomes_of(plot_count: Int, factor: F64) -> Outcomes {
  var rng = random.new(5), outcomes = Outcomes {}
  for _ in 0..50 {
    layout = helpers.planted(helpers.blocks(edit rng, 20, 3), 10)
    effects = List.filled_by(20, variety => if variety == 0 { 0.0 } else { 4.0 * rng.normal() })
    var plots = helpers.harvested(edit rng, layout, effects, 2.0)
    var own = helpers.indexes_of(plots, 0)
    rng.shuffle(edit own)
    for index in own[plot_count..] { plots[index].harvest = none }
    lucky = own[0]
    helpers.scale_harvest(edit plots[lucky], factor)

    kept = analyze(plots, Options {}).report()
    screened = analyze(plots, Options { exclude_suspicious: true }).report()
    (has_led, is_flagged) = (kept.varieties[0].variety == 0, kept.plots[lucky].is_suspicious)
    outcomes.flagged += Int(is_flagged)
    outcomes.led += Int(has_led)
    outcomes.led_unflagged += Int(has_led and not is_flagged)
    outcomes.led_after_excluding += Int(screened.varieties[0].variety == 0)
  }

  outcomes
}

test "with no lucky plot, an average variety doesn't lead" {
  expect outcomes_of(each(1, 2, 3), 1.0).led == 0
}

test "a very lucky plot is flagged, makes a winner while it's kept, and makes none if it's excluded" {
  outcomes = outcomes_of(each(2, 3), each(1.3, 10.0))
  expect outcomes.flagged == 50
  expect outcomes.led >= 35
  expect outcomes.led_after_excluding == 0
}

test "a smaller piece of luck seldom makes a winner of a replicated variety without being flagged" {
  outcomes = outcomes_of(each(2, 3), each(1.05, 1.1, 1.15, 1.2))
  expect outcomes.led_unflagged <= 3 and outcomes.led_after_excluding <= 3
}

test "luck in a variety's only plot passes for merit, unless it's far beyond all the varieties" {
  expect 35 <= outcomes_of(1, 1.15).led_unflagged <= 40

  gross = outcomes_of(1, 2.0)
  expect gross.flagged == 50 and gross.led_after_excluding == 0
}
