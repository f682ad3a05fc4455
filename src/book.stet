// The circle's book: all that it has entered, and the only ways to change that.
import json { Json }
import ./measure { Baseline, Measure, Plan, keeps_baselines }
import ./name { Name }
import ./overlap { overlaps, ran_together }
import ./refusal { Refusal }
import ./station {
  Count, Station, Tally, downstream_of, keeps_tallies, only_adds_tallies, station_named, tally_at,
}
import ./week { Week }

pub type Book {
  pub readonly defects: List<Name> = [],
  pub readonly stations: List<Station> = [],  // In the order that work flows through them.
  pub readonly measures: List<Measure> = [],
}
  claim every method { keeps_baselines(old @measures, @measures) }
  claim every method except [record, erase] { keeps_tallies(old @stations, @stations, []) }
  claim every method { cancels_none_with_results(old self, self) }

pub Book is Json { is_saved = true }

pub spec fn Book.has_station(self, name: Name) -> Bool {
  any station in @stations { station.name == name }
}

spec fn has_result(line: [Station], plan: Plan, week: Week) -> Bool {
  week.index > plan.started.index
    and tally_at(line, plan.station, week) is some(tally)
    and tally.units > 0
    and tally.defects.has(plan.defect)
}

spec fn Book.has_had_results(self, measure: Measure) -> Bool {
  measure.has_withdrawn_results or any week: Week { has_result(@stations, measure.plan, week) }
}

// A measure that has had results isn't canceled, and is still known to have had them. So no series
// of changes cancels it either.
pub spec fn cancels_none_with_results(was: Book, now: Book) -> Bool {
  was.measures.size <= now.measures.size and every at, measure in was.measures {
    if was.has_had_results(measure) {
      now.has_had_results(now.measures[at])
        and (measure.status is :canceled or now.measures[at].status is not :canceled)
    }
  }
}

// The named measure still shares a week with each one that it did, and that has had results.
pub spec fn keeps_overlaps(was: Book, now: Book, name: Name) -> Bool {
  at = was.measures.find_where(measure => measure.plan.name == name) else return false
  was.measures.size == now.measures.size and every k, other in was.measures {
    if ran_together(was.measures[at], other) and was.has_had_results(other) {
      ran_together(now.measures[at], now.measures[k])
    }
  }
}

// All that differs is whether this measure leaves this station out.
pub spec fn only_chooses(was: Book, now: Book, name: Name, station: Name, is_out: Bool) -> Bool {
  at = was.measures.find_where(measure => measure.plan.name == name) else return false
  identical(now.stations, was.stations)
    and now.defects == was.defects
    and now.measures.size == was.measures.size
    and every k, measure in was.measures {
      left_out = now.measures[k].left_out
      identical(now.measures[k], Measure { ..measure, left_out }) and every other: Name {
        left_out.has(other)
          == if k == at and other == station { is_out } else { measure.left_out.has(other) }
      }
    }
}

pub fn Book.new(stations: [Name], defects: [Name]) -> Book {
  var book = Book {}
  for name in stations { book.add_station(name) }
  for name in defects { book.add_defect(name) }
  book
}

fn Book.place_on_line(self, name: Name) -> Size {
  @stations.find_where(station => station.name == name)
    else fail Refusal.unknown(:station, name, @stations.map(station => station.name))
}

pub fn Book.station(self, name: Name) -> read Station {
  claim succeeds == @has_station(name)
  claim if succeeds { identical(station_named(@stations, name), result) }

  @stations[@place_on_line(name)]
}

pub fn Book.stations_after(self, name: Name) -> [Station] {
  claim succeeds == @has_station(name)
  claim if succeeds { identical(result, downstream_of(@stations, name)) }

  @stations[@place_on_line(name) + 1..]
}

pub fn Book.in_line_order(self, names: [Name]) -> List<Name> {
  @stations.map(station => station.name).filter(name => names.has(name))
}

// The counts of the defects that a typed tally leaves out. A correction keeps them. Otherwise, as
// on a check sheet, a type that has no marks wasn't seen, unless nobody was counting it that week.
pub fn Book.default_counts(
  self,
  station: Name,
  week: Week,
  is_correction: Bool,
) -> Map<Name, Count> {
  earlier = @station(station).tallies.get(week) else return zero_counts(@defects)
  if is_correction { earlier.defects } else { zero_counts(earlier.defects.keys()) }
}

fn zero_counts(defects: [Name]) -> Map<Name, Count> { Map.of(defects, defect => (defect, 0)) }

// In order, the weeks for which any station has a tally.
pub fn Book.tallied_weeks(self) -> List<Week> {
  Set.of(@stations.flat_map(station => station.tallies.keys())).keys().sorted_by(week => week.index)
}

// Units that are entered under a mistyped year mustn't count as made.
fn check_begun(week: Week, this_week: Week) {
  if week.index > this_week.index { fail Refusal.future(week) }
}

pub fn Book.check_defect(self, name: Name) {
  if not @defects.has(name) { fail Refusal.unknown(:defect, name, @defects) }
}

pub fn Book.add_station(edit self, name: Name, upstream_of: Name? = none) {
  if @stations.any(station => station.name == name) { fail Refusal.taken(:station, name) }
  at = if upstream_of is some(next) { @place_on_line(next) } else { @stations.size }
  @stations.insert(at, Station { name })
}

pub fn Book.add_defect(edit self, name: Name) {
  if @defects.has(name) { fail Refusal.taken(:defect, name) }
  @defects.push(name)
}

// Entering the same tally again changes nothing, so a command can safely be repeated.
pub fn Book.record(
  edit self,
  station: Name,
  week: Week,
  take tally: Tally,
  this_week: Week,
  is_correction: Bool,
) {
  claim if succeeds {
    tally_at(@stations, station, week) is some(kept)
      and kept.units == old tally.units
      and every defect: Name { kept.defects.get(defect) == (old tally).defects.get(defect) }
  }

  claim keeps_tallies(old @stations, @stations, [(station, week)])
  claim is_correction or only_adds_tallies(old @stations, @stations)

  check_begun(week, this_week)
  at = @place_on_line(station)
  for defect, count in tally.defects {
    @check_defect(defect)
    if tally.units == 0 and count > 0 { fail Refusal.defects_without_units }
  }

  if @stations[at].tallies.get(week) is some(earlier) {
    if earlier == tally { return }
    if not is_correction { fail Refusal.already_tallied(station, week) }
    note_withdrawal(edit @measures, @stations[at], week)
  }

  @stations[at].tallies[week] = tally
  prove every i, was in old @measures {
    every other: Week {
      if has_result(old @stations, was.plan, other) {
        @measures[i].has_withdrawn_results or has_result(@stations, @measures[i].plan, other)
      }
    }
  }
}

pub fn Book.erase(edit self, station: Name, week: Week) {
  claim tally_at(@stations, station, week) is none
  claim keeps_tallies(old @stations, @stations, [(station, week)])

  at = @place_on_line(station)
  if not @stations[at].tallies.has(week) { fail Refusal.not_tallied(station, week) }
  note_withdrawal(edit @measures, @stations[at], week)
  _ = @stations[at].tallies.swap_remove(week)
}

// The circle has seen this week's results, so taking them out mustn't let it cancel a measure.
fn note_withdrawal(edit measures: [Measure], station: Station, week: Week) {
  claim every at, was in old measures {
    is_result = was.plan.station == station.name
      and week.index > was.plan.started.index
      and station.counted(was.plan.defect, week)
    identical(measures[at], Measure {
      ..was,
      has_withdrawn_results: was.has_withdrawn_results or is_result,
    })
  }

  for edit measure in measures {
    if measure.plan.station == station.name
        and week.index > measure.plan.started.index
        and station.reading(measure.plan.defect, week) is not none {
      measure.has_withdrawn_results = true
    }
  }
}

pub fn Book.find_measure(self, name: Name) -> Size {
  @measures.find_where(measure => measure.plan.name == name)
    else fail Refusal.unknown(:measure, name, @measures.map(measure => measure.plan.name))
}

// A measure may ask for no baseline. It can't be judged then, but others still overlap it.
pub fn Book.start(edit self, plan: Plan, baseline_weeks: Count, this_week: Week) {
  claim if succeeds {
    @measures.size == old @measures.size + 1
      and @measures.last() is some(added)
      and added.plan == plan
      and identical(
        added.baseline,
        Baseline.freeze(plan, (old self).station(plan.station), old @stations, baseline_weeks),
      )
  }

  check_begun(plan.started, this_week)
  @check_defect(plan.defect)
  if @measures.any(measure => measure.plan.name == plan.name) {
    fail Refusal.taken(:measure, plan.name)
  }

  baseline = Baseline.freeze(plan, @station(plan.station), @stations, baseline_weeks)
  if baseline.own.is_empty() and baseline_weeks > 0 { fail Refusal.no_baseline(plan) }
  @measures.push(Measure { plan, baseline, status: :on_trial })
}

fn Book.has_results(self, plan: Plan) -> Bool {
  claim if succeeds {
    result == any week: Week { has_result(@stations, plan, week) }
  }

  not plan.results(@station(plan.station)).is_empty()
}

// Stopping a measure again corrects its last week. Returns the measures that it no longer overlaps
// and that have had results, since those may now get sole credit.
pub fn Book.stop(
  edit self,
  name: Name,
  last_week: Week,
  this_week: Week,
  is_correction: Bool,
) -> List<Name> {
  claim if succeeds and not is_correction { keeps_overlaps(old self, self, name) }

  check_begun(last_week, this_week)
  at = @find_measure(name)
  measure = @measures[at]
  if measure.status is :canceled { fail Refusal.was_canceled(name) }
  if last_week.index < measure.plan.started.index { fail Refusal.stops_too_early(measure.plan) }

  stopped = Measure { ..measure, status: :stopped(last_week) }
  var parted = List<Name>()
  for k, other in @measures {
    invariant parted.is_empty() == every seen in @measures[..k] {
      if ran_together(measure, seen) and @has_had_results(seen) { ran_together(stopped, seen) }
    }

    if overlaps(measure, other)
        and not overlaps(stopped, other)
        and (other.has_withdrawn_results or @has_results(other.plan)) {
      parted.push(other.plan.name)
    }
  }

  if not parted.is_empty() and not is_correction {
    fail Refusal.ends_overlaps(name, last_week, parted)
  }

  @measures[at] = stopped
  parted
}

pub fn Book.undo_stop(edit self, name: Name) {
  edit measure = @measures[@find_measure(name)]
  if measure.status is not :stopped(_) { fail Refusal.not_stopped(name) }
  measure.status = :on_trial
}

// Once results are in, canceling one measure would be a way to give another sole credit.
pub fn Book.cancel(edit self, name: Name) {
  at = @find_measure(name)
  if @has_results(@measures[at].plan) { fail Refusal.has_results(name) }
  if @measures[at].has_withdrawn_results { fail Refusal.had_results(name) }
  @measures[at].status = :canceled
}

pub fn Book.exclude(edit self, name: Name, station: Name) {
  claim if succeeds { only_chooses(old self, self, name, station, true) }

  at = @find_comparison(name, station)
  @measures[at].left_out.push_unique(station)
}

pub fn Book.include(edit self, name: Name, station: Name) {
  claim if succeeds { only_chooses(old self, self, name, station, false) }

  at = @find_comparison(name, station)
  @measures[at].left_out.retain(other => other != station)
}

// The measure's position, if the circle may choose whether it's compared with this station.
fn Book.find_comparison(self, name: Name, station: Name) -> Size {
  at = @find_measure(name)
  _ = @place_on_line(station)
  if not @measures[at].is_in_place() { fail Refusal.not_in_place(name) }
  if @measures[at].plan.station == station { fail Refusal.own_station(name, station) }
  at
}

// Only the agenda knows which measures are ready, so package.stet lets nothing else call this.
pub fn Book.make_standard(edit self, positions: [Size]) {
  claim @measures.size == old @measures.size and every at, was in old @measures {
    @measures[at].status
      == if was.status is :on_trial and positions.has(at) { :standard } else { was.status }
  }

  for at, edit measure in @measures {
    if measure.status is :on_trial and positions.has(at) { measure.status = :standard }
  }
}
