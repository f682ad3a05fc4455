// Whether the defects that left a station have turned up at a later one.
import ./book { Book }
import ./measure { Measure }
import ./name { Name }
import ./rate { Change, Rate, rate_of }
import ./station { Reading, Station, downstream_of }

// A smaller rise than this share of the fall doesn't explain where the defects went.
const smallest_share = 0.25

pub data Rise { station: Name, change: Change }

pub data Downstream {
  moved_to: List<Rise>,
  unchecked: List<Name>,  // Later stations that lack the counts to tell.
}

// From a station's frozen baseline to its tallies for these weeks.
spec fn change_at(station: Station, measure: Measure, weeks: [Reading]) -> Change {
  Change {
    before: rate_of(measure.baseline.others.get(station.name) else []),
    after: rate_of(station.tallied_beside(measure.plan.defect, weeks)),
  }
}

spec fn increase(change: Change) -> F64 {
  (was, now) = (change.before, change.after)
  F64(now.defects) / F64(now.units) - F64(was.defects) / F64(was.units)
}

spec fn rise_at(
  station: Station,
  measure: Measure,
  results: [Reading],
  latest: [Reading],
) -> Rise? {
  (overall, lately) = (change_at(station, measure, results), change_at(station, measure, latest))
  if not overall.has_units() or not (overall.is_clear_rise() or lately.is_clear_rise()) {
    return none
  }

  change = if lately.has_units() { lately } else { overall }
  if increase(change) > 0.0 { Rise { station: station.name, change } } else { none }
}

// The rises at later stations, if they add up to a quarter of a clear fall at the measure's own.
pub spec fn moves(book: Book, measure: Measure, results: [Reading], latest: [Reading]) -> [Rise] {
  own = Change { before: rate_of(measure.baseline.own), after: rate_of(results) }
  rises = downstream_of(book.stations, measure.plan.station)
    .filter_map(station => rise_at(station, measure, results, latest))
  if own.is_clear_fall() and rises.sum(rise => increase(rise.change)) >= -increase(own) * 0.25 {
    rises
  } else {
    []
  }
}

// `latest` is the end of `results`. A rise has to last into those weeks, so that one that has been
// dealt with doesn't hold a fix back.
pub fn Downstream.of(
  book: Book,
  measure: Measure,
  results: [Reading],
  latest: [Reading],
) -> Downstream {
  claim if succeeds {
    identical(result.moved_to, moves(book, measure, results, latest))
  }

  defect = measure.plan.defect
  var rises = List<Rise>(), unchecked = List<Name>()
  later = book.stations_after(measure.plan.station)
  for at, station in later {
    invariant identical(
      rises,
      later[..at].filter_map(each => rise_at(each, measure, results, latest)),
    )

    before = Rate.over(measure.baseline.others.get(station.name) else [])
    overall = Change { before, after: Rate.over(station.readings_beside(defect, results)) }
    lately = Change { before, after: Rate.over(station.readings_beside(defect, latest)) }
    if before.units == 0 or overall.after.units == 0 {
      unchecked.push(station.name)
      continue
    }

    // A station can't make a rise go away by no longer handing in its tallies.
    change = if lately.after.units > 0 { lately } else { overall }
    if (overall.is_clear_rise() or lately.is_clear_rise()) and change.rise() > 0.0 {
      rises.push(Rise { station: station.name, change })
    }
  }

  own = Change { before: Rate.over(measure.baseline.own), after: Rate.over(results) }
  has_moved =
    own.is_clear_fall() and rises.sum(rise => rise.change.rise()) >= -own.rise() * smallest_share
  prove rises == downstream_of(book.stations, measure.plan.station)
    .filter_map(station => rise_at(station, measure, results, latest))
  prove if own.is_clear_fall() { identical(own.rise(), increase(own)) }
  prove has_moved
    == (own.is_clear_fall() and rises.sum(rise => increase(rise.change)) >= -increase(own) * 0.25)
  Downstream { moved_to: if has_moved { rises } else { [] }, unchecked }
}
