// Whether the defects that left a station have turned up at a later one.
//
// The code comes first. The spec functions after it define a move for the claims, and each one
// whose name ends in _spec checks the function that it's named after. They only look like copies:
// if the two were merged, one slip would change both.
import ./book { Book }
import ./measure { Measure, Plan, latest_trial, latest_weeks }
import ./name { Name }
import ./rate { Change, Rate, rate_of, reaches }
import ./station { Reading, Station, downstream_of }
import ./swing { Swing }

// A smaller rise than this share of the fall doesn't explain where the defects went.
const smallest_share = 0.25

// From a station's baseline to its rate over some later weeks, and how many of those there are.
pub data Stretch { change: Change, week_count: Int }

fn Stretch.over(before: Rate, readings: [Reading]) -> Stretch {
  Stretch { change: Change { before, after: Rate.over(readings) }, week_count: readings.size }
}

// In defects a week, at the average output of its weeks.
fn Stretch.weekly_rise(self) -> F64 {
  @change.rise() * (F64(@change.after.units) / F64(@week_count))
}

// A station's largest rise in rate, and its largest in defects a week, which may be in other weeks.
pub data Rise { station: Name, in_rate: Stretch, a_week: Stretch }

// A station further down the line, with its frozen rate and two sets of weeks since the measure's.
data LaterStation {
  name: Name,
  before: Rate,
  shared: List<Reading>,   // Those that the measure's own station counted too.
  counted: List<Reading>,  // All, since it may work through a batch while that station is idle.
}

pub data Downstream {
  moved_to: List<Rise>,
  is_beyond_swing: Bool,  // There's a move, and it's more than only possible.
  unchecked: List<Name>,  // Later stations that lack the counts to tell.
}

// `lately` is the end of `results`. A rise has to last into that many of a station's latest weeks,
// so that one that has been dealt with doesn't hold a fix back. Stations that are left out of the
// comparison are checked too, or leaving one out could hide a move.
pub fn Downstream.of(
  book: Book,
  measure: Measure,
  results: [Reading],
  lately: [Reading],
) -> Downstream {
  claim if succeeds {
    identical(result.moved_to, moves(book, measure, results, lately))
      and result.is_beyond_swing == has_moved_beyond_swing(book, measure, results, lately)
  }

  (plan, stations) = (measure.plan, book.stations_after(measure.plan.station))
  var rises = List<Rise>(), beyond_swing = List<Rise>(), unchecked = List<Name>()
  for at, station in stations {
    invariant identical(
      rises,
      stations[..at].filter_map(each => rise_spec(each, measure, results, lately, none)),
    )
    invariant identical(beyond_swing, stations[..at].filter_map(each => {
      rise_spec(each, measure, results, lately, measure.baseline.later_swings.get(each.name))
    }))

    later = LaterStation.of(station, measure, results) else {
      unchecked.push(station.name)
      continue
    }

    swing = measure.baseline.later_swings.get(station.name)
    if later.rise(plan, lately.size, none) is some(rise) { rises.push(rise) }
    if later.rise(plan, lately.size, swing) is some(rise) { beyond_swing.push(rise) }
  }

  own = Stretch.over(Rate.over(measure.baseline.own), results)
  is_move = own.change.is_fall_beyond(measure.baseline.swing) and explain_fall(rises, own)
  moved_to = if is_move { rises } else { [] }
  is_beyond_swing = not moved_to.is_empty() and explain_fall(beyond_swing, own)
  Downstream { moved_to, is_beyond_swing, unchecked }
}

// It's none if the station lacks counts for the baseline, or since.
fn LaterStation.of(station: Station, measure: Measure, results: [Reading]) -> LaterStation? {
  before = Rate.over(measure.baseline.others.get(station.name) else [])
  counted = station.readings_after(measure.plan.defect, measure.plan.started)
  if before.units == 0 or counted.is_empty() { return none }

  shared = station.readings_beside(measure.plan.defect, results)
  LaterStation { name: station.name, before, shared, counted }
}

// The shared weeks come first, so that their figure is the one that's kept in a tie.
fn LaterStation.rise(self, plan: Plan, lately_length: Size, swing: Swing?) -> Rise? {
  claim result == Rise.largest_of(
    @name,
    lasting_rises_spec(plan, @before, @shared, lately_length, swing)
      + lasting_rises_spec(plan, @before, @counted, lately_length, swing),
  )

  Rise.largest_of(
    @name,
    lasting_rises(plan, @before, @shared, lately_length, swing)
      + lasting_rises(plan, @before, @counted, lately_length, swing),
  )
}

// The definition of a move calls this too, so it has claims of its own.
fn Rise.largest_of(station: Name, rises: [Stretch]) -> Rise? {
  claim (result is none) == rises.is_empty()
  claim if result is some(found) {
    found.station == station and rises.has(found.in_rate) and rises.has(found.a_week)
  }

  claim if result is some(found) {
    every rise in rises {
      not (later_rate(rise.change) > later_rate(found.in_rate.change))
        and not (weekly_increase(rise) > weekly_increase(found.a_week))
    }
  }

  in_rate = try rises.max_by(rise => rise.change.after.per_unit())
  Rise { station, in_rate, a_week: try rises.max_by(rise => rise.weekly_rise()) }
}

// This goes by the latest of these readings. A few of them can show a rise, but it takes a whole
// trial to show that one is over, so counting little or nothing doesn't end it.
fn lasting_rises(
  plan: Plan,
  before: Rate,
  readings: [Reading],
  lately_length: Size,
  swing: Swing?,
) -> List<Stretch> {
  claim result == lasting_rises_spec(plan, before, readings, lately_length, swing)

  overall = Change { before, after: Rate.over(readings) }
  lately = Stretch.over(before, readings.last_items(lately_length))
  trial = Stretch.over(before, latest_trial(plan, readings))
  var rises = List<Stretch>()
  if lately.change.is_rise_beyond(swing) { rises.push(lately) }

  has_risen = overall.is_rise_beyond(swing) or trial.change.is_rise_beyond(swing)
  if has_risen and trial.change.rise() > 0.0 { rises.push(trial) }
  rises
}

// Rates alone would miss a move to a busier station, and counts alone one to a station that only
// checks a sample.
fn explain_fall(rises: [Rise], own: Stretch) -> Bool {
  claim result == explain_fall_spec(rises, own)

  if not own.change.is_clear_fall() { return false }
  in_rate = rises.sum(rise => rise.in_rate.change.rise())
  a_week = rises.sum(rise => rise.a_week.weekly_rise())
  prove identical(in_rate, rises.sum(rise => increase(rise.in_rate.change)))
  prove identical(a_week, rises.sum(rise => weekly_increase(rise.a_week)))
  prove identical(own.weekly_rise(), weekly_increase(own))
  reaches(in_rate, -own.change.rise() * smallest_share)
    or reaches(a_week, -own.weekly_rise() * smallest_share)
}

// The definition of a move: the rises at later stations, if they explain the fall at the measure's
// own, and that fall is beyond the swing.
pub spec fn moves(book: Book, measure: Measure, results: [Reading], lately: [Reading]) -> [Rise] {
  own = own_stretch(measure, results)
  rises = downstream_of(book.stations, measure.plan.station)
    .filter_map(station => rise_spec(station, measure, results, lately, none))
  is_move = own.change.is_fall_beyond(measure.baseline.swing) and explain_fall_spec(rises, own)
  if is_move { rises } else { [] }
}

// Whether there'd still be a move if each rise had to be beyond its own station's swing.
pub spec fn has_moved_beyond_swing(
  book: Book,
  measure: Measure,
  results: [Reading],
  lately: [Reading],
) -> Bool {
  rises = downstream_of(book.stations, measure.plan.station).filter_map(station => {
    rise_spec(station, measure, results, lately, measure.baseline.later_swings.get(station.name))
  })

  moves(book, measure, results, lately).size > 0
    and explain_fall_spec(rises, own_stretch(measure, results))
}

// From the measure's frozen baseline to all of its results.
spec fn own_stretch(measure: Measure, results: [Reading]) -> Stretch {
  change = Change { before: rate_of(measure.baseline.own), after: rate_of(results) }
  Stretch { change, week_count: results.size }
}

// A later station's largest rises, from its frozen baseline to its tallies for the weeks of the
// results, and to all of its own since the measure began.
spec fn rise_spec(
  station: Station,
  measure: Measure,
  results: [Reading],
  lately: [Reading],
  swing: Swing?,
) -> Rise? {
  (plan, before) = (measure.plan, rate_of(measure.baseline.others.get(station.name) else []))
  shared = station.tallied_beside(plan.defect, results)
  counted = station.readings_after(plan.defect, plan.started)
  if before.units == 0 or counted.size == 0 { return none }
  Rise.largest_of(
    station.name,
    lasting_rises_spec(plan, before, shared, lately.size, swing)
      + lasting_rises_spec(plan, before, counted, lately.size, swing),
  )
}

// Two stretches can count as a rise. The last few weeks, as many as the measure's "Lately", count
// if they rose beyond the swing. The latest whole trial counts if it's up at all, and either it or
// all of the weeks together rose beyond the swing.
spec fn lasting_rises_spec(
  plan: Plan,
  before: Rate,
  readings: [Reading],
  lately_length: Int,
  swing: Swing?,
) -> [Stretch] {
  trial_weeks = latest_weeks(plan, readings)
  last_weeks = readings.last_items(max(lately_length, 0))
  overall = Change { before, after: rate_of(readings) }
  trial = Change { before, after: rate_of(trial_weeks) }
  lately = Change { before, after: rate_of(last_weeks) }
  has_lasted =
    (overall.is_rise_beyond(swing) or trial.is_rise_beyond(swing)) and increase(trial) > 0.0
  of_late: [Stretch] = if lately.is_rise_beyond(swing) {
    [Stretch { change: lately, week_count: last_weeks.size }]
  } else {
    []
  }

  if has_lasted {
    of_late + [Stretch { change: trial, week_count: trial_weeks.size }]
  } else {
    of_late
  }
}

// The measure's own station had a clear fall, and the rises add up to at least a quarter of it,
// either in rate or in defects a week.
spec fn explain_fall_spec(rises: [Rise], own: Stretch) -> Bool {
  in_rate = rises.sum(rise => increase(rise.in_rate.change))
  a_week = rises.sum(rise => weekly_increase(rise.a_week))
  own.change.is_clear_fall()
    and (reaches(in_rate, -increase(own.change) * 0.25)
      or reaches(a_week, -weekly_increase(own) * 0.25))
}

spec fn later_rate(change: Change) -> F64 { F64(change.after.defects) / F64(change.after.units) }

spec fn increase(change: Change) -> F64 {
  (was, now) = (change.before, change.after)
  F64(now.defects) / F64(now.units) - F64(was.defects) / F64(was.units)
}

spec fn weekly_increase(stretch: Stretch) -> F64 {
  increase(stretch.change) * (F64(stretch.change.after.units) / F64(stretch.week_count))
}
