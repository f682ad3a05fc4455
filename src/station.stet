// A station of the line, and what was counted there each week.
import ./name { Name }
import ./week { Week }

// A trillion is low enough that the counts of all the calendar's weeks add up within an Int.
pub const max_count = 1_000_000_000_000

pub type Count = Int where 0 <= it <= max_count

pub fn read_count(text: Str) -> Count? { Count.of(try text.trim().parse_digits(10)) }

// A type that's missing from `defects` wasn't counted that week, which isn't the same as zero.
pub data Tally { units: Count, defects: Map<Name, Count> }

pub data Station { name: Name, tallies: Map<Week, Tally> = Map() }

// What has been entered for a station's week.
pub spec fn tally_at(line: [Station], name: Name, week: Week) -> Tally? {
  (try line.first_where(station => station.name == name)).tallies.get(week)
}

// No tally is added, changed or lost, apart from those that are named.
pub spec fn keeps_tallies(was: [Station], now: [Station], named: [(Name, Week)]) -> Bool {
  every name: Name {
    every week: Week {
      named.has((name, week)) or identical(tally_at(now, name, week), tally_at(was, name, week))
    }
  }
}

pub spec fn only_adds_tallies(was: [Station], now: [Station]) -> Bool {
  every name: Name {
    every week: Week {
      tally_at(was, name, week) is none
        or identical(tally_at(now, name, week), tally_at(was, name, week))
    }
  }
}

// One type of defect, at one station, in one week.
pub data Reading { week: Week, units: Count, defects: Count } where units > 0

// A week says nothing about a defect if no units were made, or if that type wasn't counted.
pub fn Station.reading(self, defect: Name, week: Week) -> Reading? {
  tally = try @tallies.get(week)
  if tally.units == 0 { return none }
  Reading { week, units: tally.units, defects: try tally.defects.get(defect) }
}

// Oldest first, in whatever order they were entered.
pub fn Station.readings_before(self, defect: Name, end: Week) -> List<Reading> {
  @tallies.keys()
    .filter_map(week => if week.index < end.index { @reading(defect, week) } else { none })
    .sorted_by(reading => reading.week.index)
}

pub spec fn Station.units_made_after(self, start: Week) -> Int {
  @tallies.keys().sum(week => {
    if week.index > start.index { @tallies.get(week)?.units else 0 } else { 0 }
  })
}

// Oldest first, as well.
pub fn Station.readings_after(self, defect: Name, start: Week) -> List<Reading> {
  claim result.sum(reading => reading.units) <= @units_made_after(start)

  @tallies.keys()
    .filter_map(week => if week.index > start.index { @reading(defect, week) } else { none })
    .sorted_by(reading => reading.week.index)
}

// The readings for the same weeks as another station's.
pub fn Station.readings_beside(self, defect: Name, others: [Reading]) -> List<Reading> {
  others.filter_map(other => @reading(defect, other.week))
}
