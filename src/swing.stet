// How far a station's weekly counts ordinarily swing, as on a Laney U′ chart.
import ./name { Name }
import ./station { Reading, Station }
import ./week { Week }

const fewest_weeks = 6
const most_weeks = 26

// The mean difference between successive values, if they vary by one standard deviation.
const difference_by_chance = 1.128

type Tenths = Int where it >= 10
type Weeks = Int where fewest_weeks <= it <= most_weeks

// In tenths of what chance alone would give. A swing that's unmeasured is none.
pub data Swing { tenths: Tenths, weeks: Weeks }

pub fn Swing.times_chance(self) -> F64 { F64(@tenths) / 10.0 }

// Over the station's latest working weeks that count the defect, before `end`.
pub fn Swing.before(station: Station, defect: Name, end: Week) -> Swing? {
  earlier = station.readings_before(defect, end)
  if earlier.size < fewest_weeks { return none }
  latest = earlier.last_items(most_weeks)
  tenths = (10.0 * spread(latest)).round().to_int() else panic("a count is at most a trillion")
  Swing { tenths: max(tenths, 10), weeks: latest.size }
}

fn spread(readings: [Reading]) -> F64 {
  defects = readings.sum(reading => reading.defects)
  if defects == 0 { return 1.0 }

  rate = F64(defects) / F64(readings.sum(reading => reading.units))
  deviations = readings.map(reading => {
    expected = F64(reading.units) * rate
    (F64(reading.defects) - expected) / expected.sqrt()
  })

  var differences = 0.0
  for at in 1..deviations.size { differences += (deviations[at] - deviations[at - 1]).abs() }
  differences / F64(deviations.size - 1) / difference_by_chance
}
