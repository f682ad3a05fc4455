import ./helpers { named, new_book, start, swinging_history }
import ./measure { Plan, Positive }
import ./name { Name }
import ./station { Count, Tally }
import ./week { Week }

data Entry { typed_name: Text, week: Week, units: Positive, count: Count, is_stopped: Bool }

// The book is built from typed names, since the program refuses any other.
test "a book reads back as it was saved, whatever its names, weeks and counts" (
  entries: List<Entry>,
) {
  last_week = Week.read("9999-W52") else panic("it's a week")
  var book = Book([], [])
  for entry in entries {
    name = Name.read(entry.typed_name) else continue
    book.add_station(name) catch :taken(_, _) { continue }
    book.add_defect(name)
    tally = Tally { units: entry.units, defects: Map.of_pairs([(name, entry.count)]) }
    book.record(name, entry.week, tally, last_week, false)
    plan = Plan {
      name,
      station: name,
      defect: name,
      started: last_week,
      required_units: entry.units,
      required_weeks: 3,
    }

    book.start(plan, 4, last_week) catch :no_baseline(_) { continue }
    if entry.is_stopped { _ = book.stop(name, last_week, last_week, false) }
  }

  expect json.decode_saved<Book>(encode(book)) == book
}

test "a measure's swings read back as they were saved" {
  var book = new_book()
  for station in ["weld", "paint"] { swinging_history(edit book, station, 100, 14, []) }
  start(edit book, "jig")
  expect json.decode_saved<Book>(encode(book)) == book
}

test "the stations that are left out read back as they were saved" {
  var book = new_book()
  start(edit book, "jig", baseline_weeks: 0)
  for station in ["paint", "press"] { book.exclude(named("jig"), named(station)) }
  expect json.decode_saved<Book>(encode(book)) == book
}
