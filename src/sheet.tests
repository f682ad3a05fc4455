import ./helpers { today }

// A book of two weeks, in which one of two defects wasn't counted in the second.
fn expect_round_trip(station: Name, defect: Name, units: Count, count: Count) {
  other = Name { key: "not {defect}" }
  var written = Book([station], [defect, other])
  for index, defects in [
    Map.of_pairs([(defect, count), (other, count)]),
    Map.of_pairs([(other, count)]),
  ] {
    written.record(station, Week { index }, Tally { units, defects }, today, false)
  }

  var reread = Book([station], [defect, other])
  expect enter(edit reread, of_book(written), today, false).size == 2
  expect reread.stations == written.stations
}

test "a printed sheet reads back, even with names that a sheet has other uses for" {
  name = Name {
    key: each("week", "station", "units", "n/a", "+x", "'+x", "a,-b", "a;b;c;d;e", "\""),
  }

  expect_round_trip(name, name, 1000, 7)
}

test "a printed sheet reads back, whatever its names and counts" (
  station: Text,
  defect: Text,
  units: Count,
  count: Count,
) {
  (some(place), some(kind)) = (Name.read(station), Name.read(defect)) else return
  expect_round_trip(place, kind, units, if units == 0 { 0 } else { count })
}

test "cells are separated by commas, semicolons, tabs or bars" {
  var book = Book([Name { key: "weld" }], [Name { key: "burr" }])
  text = "week,station,units,burr\n2020-W01,weld,9,1\n"
  _ = enter(edit book, text.replace(",", each(",", ";", "\t", "|")), today, false)
  expect of_book(book) == text
}

test "a damaged sheet is entered or refused, with no panic" (position: u8, byte: u8?) {
  var input = copy "week,station,units,burr\n2020-W02,\"weld\",9,1\n2020-01-15,weld,0,n/a\n".bytes
  at = Int(position) % input.size
  if byte is some(damage) { input[at] = damage } else { input.truncate(at) }
  var book = Book([Name { key: "weld" }], [Name { key: "burr" }])
  _ = enter(edit book, input.utf8_lossy(), today, false) catch _ {}
}
