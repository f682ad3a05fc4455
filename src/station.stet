// A station of the line, and what was counted there each week.
import ./name { Name }
import ./week { Week }

// A trillion is low enough that the counts of all the calendar's weeks add up within an Int.
pub const max_count = 1_000_000_000_000

pub type Count = Int where 0 <= it <= max_count

pub fn read_count(text: Str) -> Count? { Count.of(try text.trim().parse_digits(10)) }

// A type that's missing from `defects` wasn't counted that week, which isn't the same as zero.
pub data Tally { units: Count, defects: Map<Name, Count> }

pub data Station { name: Name, tallies: Map<Week, Tally> = Map() }

pub spec fn station_named(line: [Station], name: Name) -> Station? {
  line.first_where(station => station.name == name)
}

pub spec fn downstream_of(line: [Station], name: Name) -> [Station] {
  at = line.find_where(station => station.name == name) else return []
  line[at + 1..]
}

// What has been entered for a station's week.
pub spec fn tally_at(line: [Station], name: Name, week: Week) -> Tally? {
  (try station_named(line, name)).tallies.get(week)
}

// No tally is added, changed or lost, apart from those that are named.
pub spec fn keeps_tallies(was: [Station], now: [Station], named: [(Name, Week)]) -> Bool {
  every name: Name {
    every week: Week {
      named.has((name, week)) or identical(tally_at(now, name, week), tally_at(was, name, week))
    }
  }
}

pub spec fn only_adds_tallies(was: [Station], now: [Station]) -> Bool {
  every name: Name {
    every week: Week {
      tally_at(was, name, week) is none
        or identical(tally_at(now, name, week), tally_at(was, name, week))
    }
  }
}

// One type of defect, at one station, in one week.
pub data Reading { week: Week, units: Count, defects: Count } where units > 0

// Whether this week's tally has some units, and a count of the defect.
pub spec fn Station.counted(self, defect: Name, week: Week) -> Bool {
  @tallies.get(week) is some(tally) and tally.units > 0 and tally.defects.has(defect)
}

// Whether the reading has just what was entered for its week.
pub spec fn Station.tallied(self, defect: Name, reading: Reading) -> Bool {
  @tallies.get(reading.week) is some(tally)
    and tally.units == reading.units
    and tally.defects.get(defect) == reading.defects
}

// Oldest first, with no week twice.
pub spec fn is_in_order(readings: [Reading]) -> Bool {
  every j in 0..readings.size {
    every i in 0..j { readings[i].week.index < readings[j].week.index }
  }
}

// Whether these are all of its counts of the defect since `start`, each once and as it was entered.
pub spec fn Station.has_since(self, defect: Name, start: Week, readings: [Reading]) -> Bool {
  is_in_order(readings)
    and (every reading in readings {
      reading.week.index > start.index and @tallied(defect, reading)
    })
    and every week: Week {
      if week.index > start.index and @counted(defect, week) {
        any reading in readings { reading.week == week }
      }
    }
}

// A week says nothing about a defect if no units were made, or if that type wasn't counted.
pub fn Station.reading(self, defect: Name, week: Week) -> Reading? {
  claim (result is not none) == @counted(defect, week)
  claim if result is some(reading) { reading.week == week and @tallied(defect, reading) }

  tally = try @tallies.get(week)
  if tally.units == 0 { return none }
  Reading { week, units: tally.units, defects: try tally.defects.get(defect) }
}

// Oldest first, in whatever order they were entered.
pub fn Station.readings_before(self, defect: Name, end: Week) -> List<Reading> {
  claim is_in_order(result)
  claim every reading in result { reading.week.index < end.index and @tallied(defect, reading) }
  claim every week: Week {
    if week.index < end.index and @counted(defect, week) {
      any reading in result { reading.week == week }
    }
  }

  as_entered = @tallies.keys()
    .filter_map(week => if week.index < end.index { @reading(defect, week) } else { none })
  oldest_first(as_entered)
}

pub spec fn Station.units_made_after(self, start: Week) -> Int {
  @tallies.keys().sum(week => {
    if week.index > start.index { @tallies.get(week)?.units else 0 } else { 0 }
  })
}

// Oldest first, as well.
pub fn Station.readings_after(self, defect: Name, start: Week) -> List<Reading> {
  claim result.sum(reading => reading.units) <= @units_made_after(start)
  claim is_in_order(result)
  claim every reading in result {
    reading.week.index > start.index and @tallied(defect, reading)
  }

  claim every week: Week {
    if week.index > start.index and @counted(defect, week) {
      any reading in result { reading.week == week }
    }
  }

  as_entered = @tallies.keys()
    .filter_map(week => if week.index > start.index { @reading(defect, week) } else { none })
  prove as_entered.sum(reading => reading.units) <= @units_made_after(start)
  oldest_first(as_entered)
}

fn oldest_first(readings: [Reading]) -> List<Reading> {
  proved require every j in 0..readings.size {
    every i in 0..j { readings[i].week != readings[j].week }
  }

  claim is_in_order(result) and is_permutation(result, readings)

  readings.sorted_by(reading => reading.week.index)
}

pub spec fn Station.tallied_beside(self, defect: Name, others: [Reading]) -> [Reading] {
  others.filter_map(other => {
    tally = try @tallies.get(other.week)
    defects = try tally.defects.get(defect)
    if tally.units > 0 { Reading { week: other.week, units: tally.units, defects } } else { none }
  })
}

// The readings for the same weeks as another station's.
pub fn Station.readings_beside(self, defect: Name, others: [Reading]) -> List<Reading> {
  claim result == @tallied_beside(defect, others)

  others.filter_map(other => @reading(defect, other.week))
}
