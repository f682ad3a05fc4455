// What happened to a defect where nothing was done about it.
import ./book { Book }
import ./downstream { Rise }
import ./measure { Measure }
import ./name { Name }
import ./rate { Rate }
import ./station { Reading }
import ./week { Week }

// With fewer defects than this, a trend would be mostly chance.
const fewest_defects = 10.0

pub data Trend {
  stations: List<Name>,
  factor: F64,       // What their rate has been multiplied by since the baseline.
  own_factor: F64?,  // The same for the measure's station, in just the weeks that they counted.
}

// Whether they fell by a quarter, and in the same weeks the measure's station fell little further.
pub fn Trend.was_only_matched(self) -> Bool {
  @factor <= 0.75 and not (@own_factor is some(own) and own <= 0.75 * @factor)
}

fn rate_beside(own: [Reading], others: [Reading]) -> F64 {
  weeks = Set.of(others.map(reading => reading.week))
  Rate.over(own.filter(reading => weeks.has(reading.week))).per_unit()
}

// Whether a measure on this defect was in place at the station in any of these weeks.
fn was_touched(book: Book, station: Name, defect: Name, first: Week, last: Week) -> Bool {
  book.measures.any(measure => {
    measure.plan.station == station
      and measure.plan.defect == defect
      and measure.plan.started.index <= last.index
      and measure.lasts_until(first)
  })
}

// Each station is set against its own baseline, so that work that shifts from a clean station to a
// dirty one isn't taken for a trend.
pub fn Trend.beside(book: Book, measure: Measure, results: [Reading], moved_to: [Rise]) -> Trend? {
  claim if result is some(trend) {
    every name in trend.stations { not measure.left_out.has(name) }
  }

  defect = measure.plan.defect
  first = (try measure.baseline.own.first()).week
  var stations = List<Name>(), frozen = 0.0, expected = 0.0, seen = 0.0
  var own_before = 0.0, own_after = 0.0
  for station in book.stations {
    baseline = measure.baseline.others.get(station.name) else continue
    if measure.left_out.has(station.name) { continue }
    if moved_to.any(rise => rise.station == station.name) { continue }

    // A station that gets its own measure later still speaks for the weeks before that.
    untouched = results.partition_point(reading => {
      not was_touched(book, station.name, defect, first, reading.week)
    })

    counted = station.readings_beside(defect, results[..untouched])
    (before, after) = (Rate.over(baseline), Rate.over(counted))
    if before.defects == 0 or after.units == 0 { continue }

    stations.push(station.name)
    frozen += F64(before.defects)
    weight = before.per_unit() * F64(after.units)
    expected += weight
    seen += F64(after.defects)
    own_before += weight * rate_beside(measure.baseline.own, baseline)
    own_after += weight * rate_beside(results, counted)
  }

  if min(frozen, expected) < fewest_defects { return none }
  own_factor = if own_before > 0.0 { some(own_after / own_before) } else { none }
  Trend { stations, factor: seen / expected, own_factor }
}
