// Whether the defects that left a station have turned up at a later one.
import ./book { Book }
import ./measure { Measure }
import ./name { Name }
import ./rate { Change, Rate }
import ./station { Reading }

// A smaller rise than this share of the fall doesn't explain where the defects went.
const smallest_share = 0.25

pub data Rise { station: Name, change: Change }

pub data Downstream {
  moved_to: List<Rise>,
  unchecked: List<Name>,  // Later stations that lack the counts to tell.
}

// `latest` is the end of `results`. A rise has to last into those weeks, so that one that has been
// dealt with doesn't hold a fix back.
pub fn Downstream.of(
  book: Book,
  measure: Measure,
  results: [Reading],
  latest: [Reading],
) -> Downstream {
  defect = measure.plan.defect
  var rises = List<Rise>(), unchecked = List<Name>()
  for station in book.stations_after(measure.plan.station) {
    before = Rate.over(measure.baseline.others.get(station.name) else [])
    overall = Change { before, after: Rate.over(station.readings_beside(defect, results)) }
    lately = Change { before, after: Rate.over(station.readings_beside(defect, latest)) }
    if before.units == 0 or overall.after.units == 0 {
      unchecked.push(station.name)
      continue
    }

    // A station can't make a rise go away by no longer handing in its tallies.
    change = if lately.after.units > 0 { lately } else { overall }
    if (overall.is_clear_rise() or lately.is_clear_rise()) and change.rise() > 0.0 {
      rises.push(Rise { station: station.name, change })
    }
  }

  own = Change { before: Rate.over(measure.baseline.own), after: Rate.over(results) }
  has_moved =
    own.is_clear_fall() and rises.sum(rise => rise.change.rise()) >= -own.rise() * smallest_share
  Downstream { moved_to: if has_moved { rises } else { [] }, unchecked }
}
