import ./helpers {
  Place, WeekCount, first_finding, history, jig_book, new_book, start, stop, swinging,
  swinging_book, swinging_book_beside, swinging_history, tally, verdict, weeks_of,
}
import ./station { Count }

test "even a perfect fix waits for its last unit and its last week" {
  expect verdict(jig_book([])) == :too_early
  expect verdict(jig_book([0, 0, 0], units: 3001)) == :too_early
  expect verdict(jig_book([0, 0], units: 1)) == :too_early
  expect verdict(jig_book([0, 0, 0], units: 3000)) == :held
}

test "idle weeks and other stations' units don't count" {
  var book = jig_book([0, 0], units: 2000)
  tally(edit book, "weld", 7, [0, 0], units: 0)
  history(edit book, "press", 0, [0, 0, 0, 0])
  expect verdict(book) == :too_early
}

test "fewer defects from fewer units isn't a fall" {
  var book = jig_book([], units: 300)
  tally(edit book, "weld", 5, [4, 4, 4], units: 100)
  expect verdict(book) == :no_clear_fall
}

test "a fix can do nothing, or do harm" {
  expect verdict(jig_book([38, 35, 41])) == :no_clear_fall
  expect verdict(jig_book([60, 70, 65])) == :worse
}

test "a defect that never happened can't have been fixed" {
  var book = new_book()
  history(edit book, "weld", 0, [0, 0, 0])
  start(edit book, "jig")
  expect verdict(book) == :no_clear_fall
}

test "a measure isn't judged without a baseline, or once it's stopped" {
  var book = new_book()
  history(edit book, "weld", 40, [0, 0, 0])
  start(edit book, "jig", baseline_weeks: 0)
  expect verdict(book) == :no_baseline
  stop(edit book, "jig", 7)
  expect verdict(book) == :not_in_place
}

test "a good average doesn't hold if the latest weeks are poor" {
  expect verdict(jig_book([26, 26, 26, 26, 26, 26, 32, 32, 32])) == :no_clear_fall
}

test "later weeks are compared with the frozen baseline, and not with corrected tallies" {
  var book = jig_book([40, 40, 40])
  tally(edit book, "weld", 0, weeks_of(4, 400))
  expect verdict(book) == :no_clear_fall
}

// From 40 a week, any week that raises the baseline by a third is a clear rise.
type Usual = Int where 40 <= it <= 200
type Outbreak = Int where 0 <= it <= 2000
type OtherWeeks = Int where 1 <= it <= 4  // Too few to measure a swing.
type Position = Int where 0 <= it <= 40

test "whatever one week of the baseline had, a measure only holds if it beats the usual rate" (
  usual: Usual,
  outbreak: Outbreak,
  others: OtherWeeks,
  position: Position,
  more_weeks: WeekCount,
  does_work: Bool,
) {
  var book = new_book()
  var baseline = weeks_of(others, usual)
  baseline.insert(position % (others + 1), usual + outbreak)
  tally(edit book, "weld", 4 - baseline.size, baseline)
  tally(edit book, "weld", 5, weeks_of(3 + more_weeks, if does_work { usual / 4 } else { usual }))
  start(edit book, "jig", baseline_weeks: baseline.size)
  expect (verdict(book) == :held) == does_work
}

// The jig starts in week 4, just after these weeks' burrs and units.
fn after_baseline(weeks: [(Count, Count)], later: [Count]) -> Verdict {
  var book = new_book()
  for at, (burrs, units) in weeks {
    tally(edit book, "weld", 4 - weeks.size + at, [burrs], units)
  }

  tally(edit book, "weld", 5, later)
  start(edit book, "jig", baseline_weeks: weeks.size)
  verdict(book)
}

test "after a bad week, the fall from the other weeks has to be clear" {
  baseline: List<(Count, Count)> = [(20, 1000), (20, 1000), (20, 1000), (100, 1000)]
  expect after_baseline(baseline, weeks_of(3, 13)) == :follows_bad_week
  expect after_baseline(baseline, weeks_of(3, 12)) == :held
  expect after_baseline(baseline[3..], weeks_of(3, 20)) == :held
}

test "the worst week goes by its rate, and is the earliest in a tie" {
  // Only the week of 1,000 units is a clear rise.
  expect after_baseline([(100, 1000), (1, 10), (120, 6000)], [20, 20, 20]) == :follows_bad_week
  expect after_baseline([(1, 10), (100, 1000), (120, 6000)], [20, 20, 20]) == :held
}

test "a bad week counts within the swing, and so does the fall from the others" {
  for (burrs, expected) in [(76, Verdict.follows_bad_week), (75, :held)] {
    var book = new_book()
    tally(edit book, "weld", -22, swinging(100, 10, 22) + [100, 100, 100, 150, 100])
    tally(edit book, "weld", 5, weeks_of(6, burrs))
    start(edit book, "jig")
    expect book.measures[0].baseline.swing?.tenths == 17
    expect verdict(book) == expected
  }
}

test "a bad week is only the verdict if the fix would otherwise have held" {
  var book = new_book()
  tally(edit book, "weld", 0, [20, 20, 20, 100, 30])
  for station in ["press", "paint"] { history(edit book, station, 40, []) }
  start(edit book, "jig")
  for (station, burrs, expected) in [
    ("weld", 20, Verdict.follows_bad_week),
    ("press", 20, :fell_elsewhere_too(:on_average)),
    ("paint", 80, :moved_downstream),
  ] {
    tally(edit book, station, 5, weeks_of(3, burrs))
    expect verdict(book) == expected
  }

  tally(edit book, "weld", 8, [40, 40, 40])
  expect verdict(book) == :relapsed
}

type WeekUpToStart = Int where -2 <= it <= 4
data Correction { place: Place, week: WeekUpToStart, units: Count, burrs: Count }

test "no station's tallies from up to the start have any say afterwards" (
  corrections: List<Correction>,
) {
  var book = new_book()
  history(edit book, "press", 40, [30, 30, 30, 30])
  history(edit book, "weld", 40, [10, 10, 10, 40])
  history(edit book, "paint", 5, [30, 30, 30, 30])
  start(edit book, "jig")
  was = first_finding(book)
  expect was.evidence.relapse is not none
  expect was.evidence.trend is not none and was.evidence.downstream.moved_to.size == 1

  for fix in corrections {
    tally(
      edit book,
      fix.place.name,
      fix.week,
      [if fix.units == 0 { 0 } else { fix.burrs }],
      fix.units,
    )
  }

  expect first_finding(book) == was
}

test "a fall only holds if it's beyond the swing" {
  expect verdict(swinging_book(weeks_of(3, 60))) == :held
  expect verdict(swinging_book(weeks_of(3, each(61, 75)))) == :within_swing
  expect verdict(swinging_book(weeks_of(2, 61))) == :too_early
}

test "swing isn't blamed for a fall that's too small, or that didn't last" {
  expect verdict(swinging_book(weeks_of(3, 76))) == :no_clear_fall
  expect verdict(swinging_book(weeks_of(3, 65) + weeks_of(3, 80))) == :no_clear_fall
}

test "a rise within the swing is neither worse nor a fall" {
  expect verdict(swinging_book(weeks_of(3, each(125, 149)))) == :no_clear_fall
  expect verdict(swinging_book(weeks_of(3, 150))) == :worse
}

test "only a fall that's beyond the swing can relapse, fade or move" {
  expect verdict(swinging_book(weeks_of(3, 61) + weeks_of(each(3, 6), 110))) == :no_clear_fall
  expect verdict(swinging_book(weeks_of(3, 60) + weeks_of(each(3, 6), 110))) == :relapsed
  expect verdict(swinging_book_beside([61, 61, 61], "paint", 0, [90, 90, 90])) == :within_swing
  expect verdict(swinging_book_beside([60, 60, 60], "paint", 0, [90, 90, 90])) == :moved_downstream
}

test "the order is relapse, move, possible relapse, possible move" {
  for (at_weld, at_paint, expected) in [
    (100, 100, Verdict.relapsed),
    (70, 100, :moved_downstream),
    (70, 70, :possibly_relapsed),
    (50, 70, :possibly_moved),
  ] {
    book = swinging_book_beside(
      [36, 36, 36, 36, 36, 36] + weeks_of(2, at_weld),
      "paint",
      10,
      weeks_of(8, at_paint),
    )
    expect verdict(book) == expected
    expect first_finding(book).evidence.downstream.moved_to.size == 1
  }
}

// "Oil" runs from week -6, and clearly takes weld from 100 burrs a week to 130, though that's
// within the swing. The jig starts in week 4.
fn after_harm(last_week_of_oil: Int, later: [Count]) -> Verdict {
  var book = new_book()
  tally(edit book, "weld", -32, swinging(100, 20, 26) + swinging(130, 20, 11) + later)
  start(edit book, "oil", -6)
  stop(edit book, "oil", last_week_of_oil)
  start(edit book, "jig")
  Finding.of(book, book.measures[1]).verdict
}

test "harm counts within the swing, but only a fall beyond it excuses that" {
  // The rate is clearly below oil's own baseline.
  expect after_harm(3, weeks_of(9, 70)) == :follows_setback
  expect after_harm(3, weeks_of(9, 50)) == :held

  // It clearly fell while oil still ran.
  expect after_harm(5, weeks_of(30, 76)) == :follows_setback
  expect after_harm(13, weeks_of(30, 76)) == :held
}
