// Whether the defects that left a station have turned up at a later one.
import ./book { Book }
import ./measure { Measure, Plan, latest_trial, latest_weeks }
import ./name { Name }
import ./rate { Change, Rate, rate_of }
import ./station { Reading, Station, downstream_of }

// A smaller rise than this share of the fall doesn't explain where the defects went.
const smallest_share = 0.25

pub data Rise { station: Name, change: Change }

pub data Downstream {
  moved_to: List<Rise>,
  unchecked: List<Name>,  // Later stations that lack the counts to tell.
}

spec fn increase(change: Change) -> F64 {
  (was, now) = (change.before, change.after)
  F64(now.defects) / F64(now.units) - F64(was.defects) / F64(was.units)
}

spec fn rise_in(plan: Plan, before: Rate, counted: [Reading], weeks: Int) -> Change? {
  overall = Change { before, after: rate_of(counted) }
  trial = Change { before, after: rate_of(latest_weeks(plan, counted)) }
  lately = Change { before, after: rate_of(counted.last_items(max(weeks, 0))) }
  if not (overall.is_clear_rise() or trial.is_clear_rise() or lately.is_clear_rise()) {
    return none
  }

  change = if lately.is_clear_rise() { lately } else { trial }
  if increase(change) > 0.0 { change } else { none }
}

// From a station's frozen baseline to its tallies for the weeks of the results.
spec fn rise_at(
  station: Station,
  measure: Measure,
  results: [Reading],
  latest: [Reading],
) -> Rise? {
  before = rate_of(measure.baseline.others.get(station.name) else [])
  counted = station.tallied_beside(measure.plan.defect, results)
  if before.units == 0 or counted.size == 0 { return none }
  Rise { station: station.name, change: try rise_in(measure.plan, before, counted, latest.size) }
}

spec fn account_for(rises: [Rise], own: Change) -> Bool {
  own.is_clear_fall() and rises.sum(rise => increase(rise.change)) >= -increase(own) * 0.25
}

// The rises at later stations, if they add up to a quarter of a clear fall at the measure's own.
pub spec fn moves(book: Book, measure: Measure, results: [Reading], latest: [Reading]) -> [Rise] {
  own = Change { before: rate_of(measure.baseline.own), after: rate_of(results) }
  rises = downstream_of(book.stations, measure.plan.station)
    .filter_map(station => rise_at(station, measure, results, latest))
  if account_for(rises, own) { rises } else { [] }
}

// `latest` is the end of `results`. A rise has to last into those weeks, so that one that has been
// dealt with doesn't hold a fix back.
pub fn Downstream.of(
  book: Book,
  measure: Measure,
  results: [Reading],
  latest: [Reading],
) -> Downstream {
  claim if succeeds {
    identical(result.moved_to, moves(book, measure, results, latest))
  }

  later = book.stations_after(measure.plan.station)
  var rises = List<Rise>(), unchecked = List<Name>()
  for at, station in later {
    invariant identical(
      rises,
      later[..at].filter_map(each => rise_at(each, measure, results, latest)),
    )

    before = Rate.over(measure.baseline.others.get(station.name) else [])
    counted = station.readings_beside(measure.plan.defect, results)
    if before.units == 0 or counted.is_empty() {
      unchecked.push(station.name)
    } else if lasting_rise(measure.plan, before, counted, latest.size) is some(change) {
      rises.push(Rise { station: station.name, change })
    }
  }

  own = Change { before: Rate.over(measure.baseline.own), after: Rate.over(results) }
  Downstream { moved_to: if explain_fall(rises, own) { rises } else { [] }, unchecked }
}

// This goes by the station's own latest weeks. A few of them can show a rise, but it takes a whole
// trial to show that one is over, so counting little or nothing doesn't end it.
fn lasting_rise(plan: Plan, before: Rate, counted: [Reading], weeks: Size) -> Change? {
  claim result == rise_in(plan, before, counted, weeks)

  overall = Change { before, after: Rate.over(counted) }
  lately = Change { before, after: Rate.over(counted.last_items(weeks)) }
  trial = Change { before, after: Rate.over(latest_trial(plan, counted)) }
  change = if lately.is_clear_rise() { lately } else { trial }
  if (overall.is_clear_rise() or change.is_clear_rise()) and change.rise() > 0.0 {
    change
  } else {
    none
  }
}

fn explain_fall(rises: [Rise], own: Change) -> Bool {
  claim result == account_for(rises, own)

  own.is_clear_fall() and rises.sum(rise => rise.change.rise()) >= -own.rise() * smallest_share
}
