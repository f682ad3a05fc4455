// Whether the defects that left a station have turned up at a later one.
import ./book { Book }
import ./measure { Measure, Plan, latest_trial, latest_weeks }
import ./name { Name }
import ./rate { Change, Rate, rate_of, reaches }
import ./station { Reading, Station, downstream_of }
import ./swing { Swing }

// A smaller rise than this share of the fall doesn't explain where the defects went.
const smallest_share = 0.25

// From a later station's baseline to its rate in some of its latest `weeks`.
pub data Stretch { change: Change, weeks: Int }

// A station's largest rise in rate, and its largest in defects a week, which may be in other weeks.
pub data Rise { station: Name, in_rate: Stretch, a_week: Stretch }

pub data Downstream {
  moved_to: List<Rise>,
  is_beyond_swing: Bool,  // There's a move, and it's more than only possible.
  unchecked: List<Name>,  // Later stations that lack the counts to tell.
}

spec fn later_rate(change: Change) -> F64 { F64(change.after.defects) / F64(change.after.units) }

spec fn increase(change: Change) -> F64 {
  (was, now) = (change.before, change.after)
  F64(now.defects) / F64(now.units) - F64(was.defects) / F64(was.units)
}

spec fn weekly_increase(change: Change, weeks: Int) -> F64 {
  increase(change) * (F64(change.after.units) / F64(weeks))
}

spec fn rises_in(
  plan: Plan,
  before: Rate,
  counted: [Reading],
  weeks: Int,
  swing: Swing?,
) -> [Stretch] {
  (trial_weeks, last_weeks) = (latest_weeks(plan, counted), counted.last_items(max(weeks, 0)))
  overall = Change { before, after: rate_of(counted) }
  trial = Change { before, after: rate_of(trial_weeks) }
  lately = Change { before, after: rate_of(last_weeks) }
  has_lasted =
    (overall.is_rise_beyond(swing) or trial.is_rise_beyond(swing)) and increase(trial) > 0.0
  of_late: [Stretch] = if lately.is_rise_beyond(swing) {
    [Stretch { change: lately, weeks: last_weeks.size }]
  } else {
    []
  }

  if has_lasted {
    of_late + [Stretch { change: trial, weeks: trial_weeks.size }]
  } else {
    of_late
  }
}

// From a station's frozen baseline to its tallies for the weeks of the results, and to all of its
// own since the measure began.
spec fn rise_at(
  station: Station,
  measure: Measure,
  results: [Reading],
  latest: [Reading],
  swing: Swing?,
) -> Rise? {
  (plan, before) = (measure.plan, rate_of(measure.baseline.others.get(station.name) else []))
  shared = station.tallied_beside(plan.defect, results)
  counted = station.readings_after(plan.defect, plan.started)
  if before.units == 0 or counted.size == 0 { return none }
  largest(
    station.name,
    rises_in(plan, before, shared, latest.size, swing)
      + rises_in(plan, before, counted, latest.size, swing),
  )
}

spec fn account_for(rises: [Rise], own: Change, weeks: Int) -> Bool {
  in_rate = rises.sum(rise => increase(rise.in_rate.change))
  a_week = rises.sum(rise => weekly_increase(rise.a_week.change, rise.a_week.weeks))
  own.is_clear_fall()
    and (reaches(in_rate, -increase(own) * 0.25)
      or reaches(a_week, -weekly_increase(own, weeks) * 0.25))
}

// The rises at later stations, if they add up to a quarter of a clear fall at the measure's own,
// either in rate or in defects a week, and that fall is beyond the swing.
pub spec fn moves(book: Book, measure: Measure, results: [Reading], latest: [Reading]) -> [Rise] {
  own = Change { before: rate_of(measure.baseline.own), after: rate_of(results) }
  rises = downstream_of(book.stations, measure.plan.station)
    .filter_map(station => rise_at(station, measure, results, latest, none))
  is_move = own.is_fall_beyond(measure.baseline.swing) and account_for(rises, own, results.size)
  if is_move { rises } else { [] }
}

// Whether there'd still be a move if each rise had to be beyond its own station's swing.
pub spec fn has_moved_beyond_swing(
  book: Book,
  measure: Measure,
  results: [Reading],
  latest: [Reading],
) -> Bool {
  own = Change { before: rate_of(measure.baseline.own), after: rate_of(results) }
  rises = downstream_of(book.stations, measure.plan.station).filter_map(station => {
    rise_at(station, measure, results, latest, measure.baseline.later_swings.get(station.name))
  })

  moves(book, measure, results, latest).size > 0 and account_for(rises, own, results.size)
}

// `latest` is the end of `results`. A rise has to last into those weeks, so that one that has been
// dealt with doesn't hold a fix back. Stations that are left out of the comparison are checked too,
// or leaving one out could hide a move.
pub fn Downstream.of(
  book: Book,
  measure: Measure,
  results: [Reading],
  latest: [Reading],
) -> Downstream {
  claim if succeeds {
    identical(result.moved_to, moves(book, measure, results, latest))
      and result.is_beyond_swing == has_moved_beyond_swing(book, measure, results, latest)
  }

  later = book.stations_after(measure.plan.station)
  var rises = List<Rise>(), beyond_swing = List<Rise>(), unchecked = List<Name>()
  for at, station in later {
    invariant identical(
      rises,
      later[..at].filter_map(each => rise_at(each, measure, results, latest, none)),
    )
    invariant identical(beyond_swing, later[..at].filter_map(each => {
      rise_at(each, measure, results, latest, measure.baseline.later_swings.get(each.name))
    }))

    before = Rate.over(measure.baseline.others.get(station.name) else [])
    counted = station.readings_after(measure.plan.defect, measure.plan.started)
    if before.units == 0 or counted.is_empty() {
      unchecked.push(station.name)
      continue
    }

    (name, plan, weeks) = (station.name, measure.plan, latest.size)
    shared = station.readings_beside(plan.defect, results)
    swing = measure.baseline.later_swings.get(name)
    if largest_rise(name, plan, before, shared, counted, weeks, none) is some(rise) {
      rises.push(rise)
    }

    if largest_rise(name, plan, before, shared, counted, weeks, swing) is some(rise) {
      beyond_swing.push(rise)
    }
  }

  own = Change { before: Rate.over(measure.baseline.own), after: Rate.over(results) }
  is_move = own.is_fall_beyond(measure.baseline.swing) and explain_fall(rises, own, results.size)
  moved_to = if is_move { rises } else { [] }
  is_beyond_swing = not moved_to.is_empty() and explain_fall(beyond_swing, own, results.size)
  Downstream { moved_to, is_beyond_swing, unchecked }
}

// `counted` is all of the station's weeks, since it may work through a batch while the measure's
// own is idle. `shared` is those that both counted, whose figure is the one that's kept in a tie.
fn largest_rise(
  station: Name,
  plan: Plan,
  before: Rate,
  shared: [Reading],
  counted: [Reading],
  weeks: Size,
  swing: Swing?,
) -> Rise? {
  claim result == largest(
    station,
    rises_in(plan, before, shared, weeks, swing) + rises_in(plan, before, counted, weeks, swing),
  )

  largest(
    station,
    lasting_rises(plan, before, shared, weeks, swing)
      + lasting_rises(plan, before, counted, weeks, swing),
  )
}

fn largest(station: Name, rises: [Stretch]) -> Rise? {
  claim (result is none) == rises.is_empty()
  claim if result is some(found) {
    found.station == station and rises.has(found.in_rate) and rises.has(found.a_week)
  }

  claim if result is some(found) {
    every rise in rises {
      not (later_rate(rise.change) > later_rate(found.in_rate.change))
        and not (weekly_increase(rise.change, rise.weeks)
          > weekly_increase(found.a_week.change, found.a_week.weeks))
    }
  }

  in_rate = try rises.max_by(rise => rise.change.after.per_unit())
  Rise { station, in_rate, a_week: try rises.max_by(rise => rise.change.weekly_rise(rise.weeks)) }
}

// This goes by the latest of these weeks. A few of them can show a rise, but it takes a whole trial
// to show that one is over, so counting little or nothing doesn't end it.
fn lasting_rises(
  plan: Plan,
  before: Rate,
  counted: [Reading],
  weeks: Size,
  swing: Swing?,
) -> List<Stretch> {
  claim result == rises_in(plan, before, counted, weeks, swing)

  (last_weeks, trial_weeks) = (counted.last_items(weeks), latest_trial(plan, counted))
  overall = Change { before, after: Rate.over(counted) }
  lately = Change { before, after: Rate.over(last_weeks) }
  trial = Change { before, after: Rate.over(trial_weeks) }
  var rises = List<Stretch>()
  if lately.is_rise_beyond(swing) {
    rises.push(Stretch { change: lately, weeks: last_weeks.size })
  }

  if (overall.is_rise_beyond(swing) or trial.is_rise_beyond(swing)) and trial.rise() > 0.0 {
    rises.push(Stretch { change: trial, weeks: trial_weeks.size })
  }

  rises
}

// Rates alone would miss a move to a busier station, and counts alone one to a station that only
// checks a sample.
fn explain_fall(rises: [Rise], own: Change, weeks: Size) -> Bool {
  claim result == account_for(rises, own, weeks)

  if not own.is_clear_fall() { return false }
  in_rate = rises.sum(rise => rise.in_rate.change.rise())
  a_week = rises.sum(rise => rise.a_week.change.weekly_rise(rise.a_week.weeks))
  prove identical(in_rate, rises.sum(rise => increase(rise.in_rate.change)))
  prove identical(a_week, rises.sum(rise => weekly_increase(rise.a_week.change, rise.a_week.weeks)))
  prove identical(own.weekly_rise(weeks), weekly_increase(own, weeks))
  reaches(in_rate, -own.rise() * smallest_share)
    or reaches(a_week, -own.weekly_rise(weeks) * smallest_share)
}
