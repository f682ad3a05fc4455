import ./helpers { history, jig_book, new_book, start, stop, tally }
import ./station { Count }

fn first_finding(book: Book) -> Finding { Finding.of(book, book.measures[0]) }
fn verdict(book: Book) -> Verdict { first_finding(book).verdict }
fn weeks_of(weeks: Size, burrs: Count) -> List<Count> { List.filled(weeks, burrs) }

test "even a perfect fix waits for its last unit and its last week" {
  expect verdict(jig_book([])) == :too_early
  expect verdict(jig_book([0, 0, 0], units: 3001)) == :too_early
  expect verdict(jig_book([0, 0], units: 1)) == :too_early
  expect verdict(jig_book([0, 0, 0], units: 3000)) == :held
}

test "idle weeks and other stations' units don't count" {
  var book = jig_book([0, 0], units: 2000)
  tally(edit book, "weld", 7, [0, 0], units: 0)
  history(edit book, "press", 0, [0, 0, 0, 0])
  expect verdict(book) == :too_early
}

test "fewer defects from fewer units isn't a fall" {
  var book = jig_book([], units: 300)
  tally(edit book, "weld", 5, [4, 4, 4], units: 100)
  expect verdict(book) == :no_clear_fall
}

test "a fix can do nothing, or do harm" {
  expect verdict(jig_book([38, 35, 41])) == :no_clear_fall
  expect verdict(jig_book([60, 70, 65])) == :worse
}

test "a defect that never happened can't have been fixed" {
  var book = new_book()
  history(edit book, "weld", 0, [0, 0, 0])
  start(edit book, "jig")
  expect verdict(book) == :no_clear_fall
}

test "a measure isn't judged without a baseline, or once it's stopped" {
  var book = new_book()
  history(edit book, "weld", 40, [0, 0, 0])
  start(edit book, "jig", baseline_weeks: 0)
  expect verdict(book) == :no_baseline
  stop(edit book, "jig", 7)
  expect verdict(book) == :not_in_place
}

test "a relapse is dated, and stays reported, however long the good and bad runs are" {
  (good, bad) = (each(1, 3, 100), each(1, 3, 100))
  found = first_finding(jig_book(weeks_of(good, 10) + weeks_of(bad, 40)))
  expect found.verdict == :relapsed
  expect found.evidence.relapse?.since.index == 5 + good
}

test "a slow fade is a relapse, and so is losing over half of the gain" {
  expect verdict(jig_book([10, 12, 15, 19, 22, 26, 29, 33])) == :relapsed
  expect verdict(jig_book(weeks_of(9, 4) + weeks_of(9, 23))) == :relapsed
  expect verdict(jig_book(weeks_of(9, 4) + weeks_of(9, 21))) == :held
}

test "a relapse ends when the defects fall again" {
  expect verdict(jig_book([10, 10, 10, 40, 40, 40, 40, 40, 10])) == :relapsed
  expect verdict(jig_book([10, 10, 10, 40, 40, 40, 40, 40, 10, 10, 10])) == :held
}

test "a good average doesn't hold if the latest weeks are poor" {
  expect verdict(jig_book([26, 26, 26, 26, 26, 26, 32, 32, 32])) == :no_clear_fall
}

test "later weeks are compared with the frozen baseline, and not with corrected tallies" {
  var book = jig_book([40, 40, 40])
  tally(edit book, "weld", 0, weeks_of(4, 400))
  expect verdict(book) == :no_clear_fall
}
