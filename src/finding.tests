import ./helpers {
  Place, first_finding, history, jig_book, new_book, start, stop, swinging_book,
  swinging_book_beside, tally, verdict, weeks_of,
}
import ./station { Count }

test "even a perfect fix waits for its last unit and its last week" {
  expect verdict(jig_book([])) == :too_early
  expect verdict(jig_book([0, 0, 0], units: 3001)) == :too_early
  expect verdict(jig_book([0, 0], units: 1)) == :too_early
  expect verdict(jig_book([0, 0, 0], units: 3000)) == :held
}

test "idle weeks and other stations' units don't count" {
  var book = jig_book([0, 0], units: 2000)
  tally(edit book, "weld", 7, [0, 0], units: 0)
  history(edit book, "press", 0, [0, 0, 0, 0])
  expect verdict(book) == :too_early
}

test "fewer defects from fewer units isn't a fall" {
  var book = jig_book([], units: 300)
  tally(edit book, "weld", 5, [4, 4, 4], units: 100)
  expect verdict(book) == :no_clear_fall
}

test "a fix can do nothing, or do harm" {
  expect verdict(jig_book([38, 35, 41])) == :no_clear_fall
  expect verdict(jig_book([60, 70, 65])) == :worse
}

test "a defect that never happened can't have been fixed" {
  var book = new_book()
  history(edit book, "weld", 0, [0, 0, 0])
  start(edit book, "jig")
  expect verdict(book) == :no_clear_fall
}

test "a measure isn't judged without a baseline, or once it's stopped" {
  var book = new_book()
  history(edit book, "weld", 40, [0, 0, 0])
  start(edit book, "jig", baseline_weeks: 0)
  expect verdict(book) == :no_baseline
  stop(edit book, "jig", 7)
  expect verdict(book) == :not_in_place
}

test "a good average doesn't hold if the latest weeks are poor" {
  expect verdict(jig_book([26, 26, 26, 26, 26, 26, 32, 32, 32])) == :no_clear_fall
}

test "later weeks are compared with the frozen baseline, and not with corrected tallies" {
  var book = jig_book([40, 40, 40])
  tally(edit book, "weld", 0, weeks_of(4, 400))
  expect verdict(book) == :no_clear_fall
}

type WeekUpToStart = Int where -2 <= it <= 4
data Correction { place: Place, week: WeekUpToStart, units: Count, burrs: Count }

test "no station's tallies from up to the start have any say afterwards" (
  corrections: List<Correction>,
) {
  var book = new_book()
  history(edit book, "press", 40, [30, 30, 30, 30])
  history(edit book, "weld", 40, [10, 10, 10, 40])
  history(edit book, "paint", 5, [30, 30, 30, 30])
  start(edit book, "jig")
  was = first_finding(book)
  expect was.evidence.relapse is not none
  expect was.evidence.trend is not none and was.evidence.downstream.moved_to.size == 1

  for fix in corrections {
    tally(
      edit book,
      fix.place.name,
      fix.week,
      [if fix.units == 0 { 0 } else { fix.burrs }],
      fix.units,
    )
  }

  expect first_finding(book) == was
}

test "a fall only holds if it's beyond the swing" {
  expect verdict(swinging_book(weeks_of(3, 60))) == :held
  expect verdict(swinging_book(weeks_of(3, each(61, 75)))) == :within_swing
  expect verdict(swinging_book(weeks_of(2, 61))) == :too_early
}

test "swing isn't blamed for a fall that's too small, or that didn't last" {
  expect verdict(swinging_book(weeks_of(3, 76))) == :no_clear_fall
  expect verdict(swinging_book(weeks_of(3, 65) + weeks_of(3, 80))) == :no_clear_fall
}

test "a rise within the swing is neither worse nor a fall" {
  expect verdict(swinging_book(weeks_of(3, each(125, 149)))) == :no_clear_fall
  expect verdict(swinging_book(weeks_of(3, 150))) == :worse
}

test "only a fall that's beyond the swing can relapse, fade or move" {
  expect verdict(swinging_book(weeks_of(3, 61) + weeks_of(each(3, 6), 110))) == :no_clear_fall
  expect verdict(swinging_book(weeks_of(3, 60) + weeks_of(each(3, 6), 110))) == :relapsed
  expect verdict(swinging_book_beside([61, 61, 61], "paint", 0, [90, 90, 90])) == :within_swing
  expect verdict(swinging_book_beside([60, 60, 60], "paint", 0, [90, 90, 90])) == :moved_downstream
}

test "the order is relapse, move, possible relapse, possible move" {
  for (at_weld, at_paint, expected) in [
    (100, 100, Verdict.relapsed),
    (70, 100, :moved_downstream),
    (70, 70, :possibly_relapsed),
    (50, 70, :possibly_moved),
  ] {
    book = swinging_book_beside(
      [36, 36, 36, 36, 36, 36] + weeks_of(2, at_weld),
      "paint",
      10,
      weeks_of(8, at_paint),
    )
    expect verdict(book) == expected
    expect first_finding(book).evidence.downstream.moved_to.size == 1
  }
}
