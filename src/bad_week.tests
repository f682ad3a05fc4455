import ./finding { Verdict }
import ./helpers { WeekCount, history, new_book, start, swinging, tally, verdict, weeks_of }
import ./station { Count }

// From 40 a week, any week that raises the baseline by a third is a clear rise.
type Usual = Int where 40 <= it <= 200
type Outbreak = Int where 0 <= it <= 2000
type OtherWeeks = Int where 1 <= it <= 4  // Too few to measure a swing.
type Position = Int where 0 <= it <= 40

test "whatever one week of the baseline had, a measure only holds if it beats the usual rate" (
  usual: Usual,
  outbreak: Outbreak,
  others: OtherWeeks,
  position: Position,
  more_weeks: WeekCount,
  does_work: Bool,
) {
  var book = new_book()
  var baseline = weeks_of(others, usual)
  baseline.insert(position % (others + 1), usual + outbreak)
  tally(edit book, "weld", 4 - baseline.size, baseline)
  tally(edit book, "weld", 5, weeks_of(3 + more_weeks, if does_work { usual / 4 } else { usual }))
  start(edit book, "jig", baseline_weeks: baseline.size)
  expect (verdict(book) == :held) == does_work
}

// The jig starts in week 4, just after these weeks' burrs and units.
fn after_baseline(weeks: [(Count, Count)], later: [Count]) -> Verdict {
  var book = new_book()
  for at, (burrs, units) in weeks {
    tally(edit book, "weld", 4 - weeks.size + at, [burrs], units)
  }

  tally(edit book, "weld", 5, later)
  start(edit book, "jig", baseline_weeks: weeks.size)
  verdict(book)
}

test "after a bad week, the fall from the other weeks has to be clear" {
  baseline: List<(Count, Count)> = [(20, 1000), (20, 1000), (20, 1000), (100, 1000)]
  expect after_baseline(baseline, weeks_of(3, 13)) == :follows_bad_week
  expect after_baseline(baseline, weeks_of(3, 12)) == :held
  expect after_baseline(baseline[3..], weeks_of(3, 20)) == :held
}

test "the worst week goes by its rate, and is the earliest in a tie" {
  // Only the week of 1,000 units is a clear rise.
  expect after_baseline([(100, 1000), (1, 10), (120, 6000)], [20, 20, 20]) == :follows_bad_week
  expect after_baseline([(1, 10), (100, 1000), (120, 6000)], [20, 20, 20]) == :held
}

test "a bad week counts within the swing, and so does the fall from the others" {
  for (burrs, expected) in [(76, Verdict.follows_bad_week), (75, :held)] {
    var book = new_book()
    tally(edit book, "weld", -22, swinging(100, 10, 22) + [100, 100, 100, 150, 100])
    tally(edit book, "weld", 5, weeks_of(6, burrs))
    start(edit book, "jig")
    expect book.measures[0].baseline.swing?.tenths == 17
    expect verdict(book) == expected
  }
}

test "a bad week is only the verdict if the fix would otherwise have held" {
  var book = new_book()
  tally(edit book, "weld", 0, [20, 20, 20, 100, 30])
  for station in ["press", "paint"] { history(edit book, station, 40, []) }
  start(edit book, "jig")
  for (station, burrs, expected) in [
    ("weld", 20, Verdict.follows_bad_week),
    ("press", 20, :fell_elsewhere_too(:on_average)),
    ("paint", 80, :moved_downstream),
  ] {
    tally(edit book, station, 5, weeks_of(3, burrs))
    expect verdict(book) == expected
  }

  tally(edit book, "weld", 8, [40, 40, 40])
  expect verdict(book) == :relapsed
}
