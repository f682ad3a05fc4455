// What the tallies show about a measure's station and defect since it began.
import ./book { Book }
import ./downstream { Downstream }
import ./measure { Measure, Plan }
import ./rate { Change, Rate }
import ./station { Reading }
import ./untouched { Trend }
import ./week { Week }

// The defects fell from their baseline to `change.before`, and are at `change.after` since `since`.
pub data Relapse { since: Week, change: Change }

pub data Evidence {
  weeks: Size,
  overall: Change,  // From the baseline to all the weeks that count.
  lately: Change,   // From the baseline to the latest of them.
  relapse: Relapse?,
  trend: Trend?,
  downstream: Downstream,
}

pub fn Evidence.gather(book: Book, measure: Measure) -> Evidence {
  results = measure.plan.results(book.station(measure.plan.station))
  before = Rate.over(measure.baseline.own)
  latest = latest_trial(measure.plan, results)
  lately = Change { before, after: Rate.over(latest) }
  downstream = Downstream.of(book, measure, results, latest)
  Evidence {
    weeks: results.size,
    overall: Change { before, after: Rate.over(results) },
    lately,
    relapse: find_relapse(results, lately),
    trend: Trend.beside(book, measure, results, downstream.moved_to),
    downstream,
  }
}

// The fewest of the latest weeks that would be a whole trial by themselves, or else all of them.
fn latest_trial(plan: Plan, results: [Reading]) -> [Reading] {
  var units = 0
  for at, reading in reverse results {
    units += reading.units
    if plan.is_enough(units, results.size - at) { return results[at..] }
  }

  results
}

// Tries each week as the one in which the defects came back, and takes the sharpest. An average
// over all the weeks would let a long good run hide a relapse for months.
fn find_relapse(results: [Reading], lately: Change) -> Relapse? {
  (baseline, whole) = (lately.before, Rate.over(results))
  var earlier = Rate.over([]), found = List<Relapse>()
  for reading in results {
    gain = Change { before: baseline, after: earlier }
    change = Change { before: earlier, after: whole.minus(earlier) }
    if gain.is_clear_fall() and change.is_clear_rise() and is_half_lost(gain, change.after) {
      began_earlier = change.after.units > lately.after.units
      is_over = began_earlier and lately.is_clear_fall() and not is_half_lost(gain, lately.after)
      if not is_over { found.push(Relapse { since: reading.week, change }) }
    }

    earlier = earlier.plus(reading)
  }

  found.max_by(relapse => relapse.change.score())
}

fn is_half_lost(gain: Change, now: Rate) -> Bool {
  2.0 * now.per_unit() >= gain.before.per_unit() + gain.after.per_unit()
}
