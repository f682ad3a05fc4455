// A countermeasure, and the baseline that's frozen for it.
import ./name { Name }
import ./rate { units_in }
import ./station { Count, Reading, Station, is_in_order, max_count }
import ./swing { Swing }
import ./week { Week }

pub type Positive = Int where 1 <= it <= max_count

// What the circle decides as it starts a measure.
pub data Plan {
  name: Name,
  station: Name,
  defect: Name,
  started: Week,
  required_units: Positive,
  required_weeks: Positive,
}

// A copy of the tallies and not a reference to them, so that a correction can't reach it.
pub data Baseline {
  own: List<Reading>,
  others: Map<Name, List<Reading>>,  // The other stations, in the same weeks.
  swing: Swing? = none,
  later_swings: Map<Name, Swing> = Map(),  // Those that were measured, further down the line.
}

// Takes up to `weeks` of the latest readings from before the week in which the measure began.
pub fn Baseline.freeze(plan: Plan, own: Station, stations: [Station], weeks: Count) -> Baseline {
  claim every reading in result.own { reading.week.index < plan.started.index }
  claim is_in_order(result.own) and result.own.size <= weeks
  claim every reading in result.own { own.tallied(plan.defect, reading) }

  // An earlier week is only left out if enough later ones were taken.
  claim every week: Week {
    if week.index < plan.started.index and own.counted(plan.defect, week) {
      (any reading in result.own { reading.week == week })
        or (result.own.size == weeks
          and every reading in result.own { week.index < reading.week.index })
    }
  }

  claim every station in stations {
    station.name == plan.station or result.others.has(station.name)
  }

  claim every name, readings in result.others {
    any station in stations {
      station.name == name and readings == station.readings_beside(plan.defect, result.own)
    }
  }

  claim result.swing
    == if result.own.is_empty() { none } else { Swing.before(own, plan.defect, plan.started) }

  earlier = own.readings_before(plan.defect, plan.started)
  latest = earlier.last_items(weeks)
  others = stations.filter_map(station => {
    if station.name == plan.station { return none }
    (station.name, station.readings_beside(plan.defect, latest))
  })

  var frozen = Baseline { own: latest, others: Map.of_pairs(others) }
  if not latest.is_empty() {
    frozen.swing = Swing.before(own, plan.defect, plan.started)
    frozen.later_swings = swings_downstream(plan, stations)
  }

  frozen
}

fn swings_downstream(plan: Plan, stations: [Station]) -> Map<Name, Swing> {
  at = stations.find_where(station => station.name == plan.station)
    else panic("a measure's station is on the line")
  Map.of_pairs(stations[at + 1..].filter_map(station => {
    (station.name, try Swing.before(station, plan.defect, plan.started))
  }))
}

pub type Status =
  | on_trial
  | standard
  | stopped(last_week: Week)
  | canceled  // It was entered by mistake, and never ran.

pub data Measure {
  plan: Plan,
  baseline: Baseline,
  status: Status,
  has_withdrawn_results: Bool = false,  // A tally that counted toward it was erased or replaced.
  left_out: List<Name> = [],            // Stations that the circle says aren't untouched by it.
}

pub fn Measure.is_in_place(self) -> Bool { @status is :on_trial | :standard }

// Whether it hadn't ended before this week.
pub fn Measure.lasts_until(self, week: Week) -> Bool {
  match @status {
    :on_trial | :standard => true
    :stopped(last_week) => week.index <= last_week.index
    :canceled => false
  }
}

// No measure is lost, and each keeps the baseline and the plan that it started with.
pub spec fn keeps_baselines(was: [Measure], now: [Measure]) -> Bool {
  was.size <= now.size and every i in 0..was.size {
    identical(now[i].baseline, was[i].baseline) and now[i].plan == was[i].plan
  }
}

// The readings that count toward a measure. The week in which it began is left out, since some of
// that week's units were made without it.
pub fn Plan.results(self, own: Station) -> List<Reading> {
  claim own.has_since(@defect, @started, result)

  own.readings_after(@defect, @started)
}

pub fn Plan.is_enough(self, units: Int, weeks: Int) -> Bool {
  units >= @required_units and weeks >= @required_weeks
}

pub spec fn is_whole_trial(plan: Plan, readings: [Reading]) -> Bool {
  units_in(readings) >= plan.required_units and readings.size >= plan.required_weeks
}

pub spec fn latest_weeks(plan: Plan, results: [Reading]) -> [Reading] {
  first = range_list(0, results.size).last_where(at => is_whole_trial(plan, results[at..])) else 0
  results[first..]
}

// The fewest of the latest weeks that would be a whole trial by themselves, or else all of them.
pub fn latest_trial(plan: Plan, results: [Reading]) -> [Reading] {
  claim result == latest_weeks(plan, results)

  var units = 0
  for at, reading in reverse results {
    invariant units == units_in(results[at..])
    invariant every later in at..results.size { not is_whole_trial(plan, results[later..]) }

    units += reading.units
    if plan.is_enough(units, results.size - at) { return results[at..] }
  }

  results
}
