// What happened to a defect where nothing was done about it.
import ./book { Book }
import ./downstream { Rise }
import ./measure { Measure }
import ./name { Name }
import ./rate { Rate }
import ./station { Reading }
import ./week { Week }

// With fewer defects than this, a trend would be mostly chance.
const fewest_defects = 10.0

// `factor` is what their rate has been multiplied by since the baseline.
pub data Trend { stations: List<Name>, factor: F64 }

// Whether a measure on this defect was in place at the station in any of these weeks.
fn was_touched(book: Book, station: Name, defect: Name, first: Week, last: Week) -> Bool {
  book.measures.any(measure => {
    measure.plan.station == station
      and measure.plan.defect == defect
      and measure.plan.started.index <= last.index
      and measure.lasts_until(first)
  })
}

// Each station is set against its own baseline, so that work that shifts from a clean station to a
// dirty one isn't taken for a trend.
pub fn Trend.beside(book: Book, measure: Measure, results: [Reading], moved_to: [Rise]) -> Trend? {
  defect = measure.plan.defect
  first = (try measure.baseline.own.first()).week
  var stations = List<Name>(), frozen = 0.0, expected = 0.0, seen = 0.0
  for station in book.stations {
    baseline = measure.baseline.others.get(station.name) else continue
    if moved_to.any(rise => rise.station == station.name) { continue }

    // A station that gets its own measure later still speaks for the weeks before that.
    untouched = results.partition_point(reading => {
      not was_touched(book, station.name, defect, first, reading.week)
    })

    before = Rate.over(baseline)
    after = Rate.over(station.readings_beside(defect, results[..untouched]))
    if before.defects == 0 or after.units == 0 { continue }

    stations.push(station.name)
    frozen += F64(before.defects)
    expected += before.per_unit() * F64(after.units)
    seen += F64(after.defects)
  }

  if min(frozen, expected) < fewest_defects { return none }
  Trend { stations, factor: seen / expected }
}
