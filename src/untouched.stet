// What happened to a defect where nothing was done about it.
import ./book { Book }
import ./downstream { Rise }
import ./measure { Measure }
import ./name { Name }
import ./rate { Change, reaches }
import ./station { Reading }
import ./swing { Swing }
import ./week { Week }
import ./weekly { Comparison, Pair, rate_here, rate_there }

// With fewer defects than this, a trend would be mostly chance.
const fewest_defects = 10.0

pub data Trend {
  stations: List<Name>,
  factor: F64,         // What their rate has been multiplied by since the baseline.
  own_factor: F64?,    // The same for the measure's station, in just the weeks that they counted.
  weekly_factor: F64,  // What `factor` comes to week by week, if that's lower, or else the same.
}

// Whether `factor` is a fall of a quarter, and in the same weeks the measure's station fell little
// further.
pub fn Trend.was_only_matched(self, factor: F64) -> Bool {
  factor <= 0.75 and not (@own_factor is some(own) and own <= 0.75 * factor)
}

// Whether one of its factors leaves too little of the fall for the measure.
pub fn Trend.explains(self, factor: F64, fall: Change, swing: Swing?) -> Bool {
  not reaches(factor, 1.0) and (@was_only_matched(factor) or not fall.beats(factor, swing))
}

// If they all matched the measure's station in every week that they counted, they fell as far as it
// did in those weeks, however little they made or whichever of them was counting.
fn matched_factor(compared: [Comparison]) -> F64? {
  if not compared.all(each => each.is_matched()) { return none }
  before = rate_here(once_each(compared.flat_map(each => each.baseline)))
  if before.defects == 0 { return none }
  rate_here(once_each(compared.flat_map(each => each.since))).per_unit() / before.per_unit()
}

fn once_each(pairs: [Pair]) -> List<Pair> { Map.of(pairs, pair => (pair.here.week, pair)).values() }

// Whether a measure on this defect was in place at the station in any of these weeks.
fn was_touched(book: Book, station: Name, defect: Name, first: Week, last: Week) -> Bool {
  book.measures.any(measure => {
    measure.plan.station == station
      and measure.plan.defect == defect
      and measure.plan.started.index <= last.index
      and measure.lasts_until(first)
  })
}

// Each station is set against its own baseline, so that work that shifts from a clean station to a
// dirty one isn't taken for a trend.
pub fn Trend.beside(book: Book, measure: Measure, results: [Reading], moved_to: [Rise]) -> Trend? {
  claim if result is some(trend) {
    every name in trend.stations { not measure.left_out.has(name) }
  }

  defect = measure.plan.defect
  first = (try measure.baseline.own.first()).week
  var stations = List<Name>(), frozen = 0.0, expected = 0.0, seen = 0.0
  var own_before = 0.0, own_after = 0.0, seen_weekly = 0.0, compared = List<Comparison>()
  own_baseline = Map.of(measure.baseline.own, reading => (reading.week, reading))
  for station in book.stations {
    baseline = measure.baseline.others.get(station.name) else continue
    if measure.left_out.has(station.name) { continue }
    if moved_to.any(rise => rise.station == station.name) { continue }

    // A station that gets its own measure later still speaks for the weeks before that.
    untouched = results.partition_point(reading => {
      not was_touched(book, station.name, defect, first, reading.week)
    })

    pairs = Comparison {
      baseline: baseline.filter_map(there => Pair {
        here: try own_baseline.get(there.week),
        there,
      }),
      since: results[..untouched].filter_map(here => Pair {
        here,
        there: try station.reading(defect, here.week),
      }),
    }

    (before, after) = (rate_there(pairs.baseline), rate_there(pairs.since))
    if before.defects == 0 or after.units == 0 { continue }

    stations.push(station.name)
    frozen += F64(before.defects)
    weight = before.per_unit() * F64(after.units)
    expected += weight
    seen += F64(after.defects)
    own_before += weight * rate_here(pairs.baseline).per_unit()
    own_after += weight * rate_here(pairs.since).per_unit()
    seen_weekly += weight * pairs.factor()
    compared.push(pairs)
  }

  if min(frozen, expected) < fewest_defects { return none }
  own_factor = if own_before > 0.0 { some(own_after / own_before) } else { none }
  factor = seen / expected
  lowest = min(seen_weekly / expected, matched_factor(compared) else factor)

  // With even output they only differ by rounding, which mustn't break a tie.
  weekly_factor = if reaches(lowest, factor) { factor } else { lowest }
  Trend { stations, factor, own_factor, weekly_factor }
}
