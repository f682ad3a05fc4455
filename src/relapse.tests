import ./finding { Verdict }
import ./helpers {
  first_finding, jig_book, new_book, start, swinging_book, swinging_history, verdict, weeks_of,
}

test "a relapse is dated, and stays reported, however long the good and bad runs are" {
  (good, bad) = (each(1, 3, 100), each(1, 3, 100))
  found = first_finding(jig_book(weeks_of(good, 10) + weeks_of(bad, 40)))
  expect found.verdict == :relapsed
  expect found.evidence.relapse?.since.index == 5 + good
}

test "a slow fade is a relapse, and so is losing over half of the gain" {
  expect verdict(jig_book([10, 12, 15, 19, 22, 26, 29, 33])) == :relapsed
  expect verdict(jig_book(weeks_of(9, 4) + weeks_of(9, 23))) == :relapsed
  expect verdict(jig_book(weeks_of(9, 4) + weeks_of(9, 21))) == :held
}

test "a relapse ends when the defects fall again" {
  expect verdict(jig_book([10, 10, 10, 40, 40, 40, 40, 40, 10])) == :relapsed
  expect verdict(jig_book([10, 10, 10, 40, 40, 40, 40, 40, 10, 10, 10])) == :held
}

test "with no clear rise, a relapse needs twice the required units and twice the weeks" {
  expect verdict(jig_book(weeks_of(3, 29) + weeks_of(6, 36), units: 3000)) == :relapsed
  expect verdict(jig_book(weeks_of(3, 29) + weeks_of(6, 36), units: 3001)) == :no_clear_fall
  expect verdict(jig_book(weeks_of(3, 29) + weeks_of(5, 36), units: 1)) == :no_clear_fall
}

test "with no clear rise, a relapse has lost half of the gain, and isn't down a quarter" {
  expect verdict(jig_book(weeks_of(3, 29) + weeks_of(20, 34))) == :no_clear_fall
  expect verdict(jig_book([19] + weeks_of(6, 30))) == :held
  expect verdict(jig_book([19] + weeks_of(5, 30) + [31])) == :relapsed
}

test "losing exactly half of the gain is a relapse" {
  expect verdict(jig_book(weeks_of(3, 12) + weeks_of(3, 26))) == :relapsed
}

test "whatever the gain, losing half is a relapse, and losing one burr less isn't" {
  for half in 12..=20 {
    for (later, expected) in [(40 - half, Verdict.relapsed), (39 - half, Verdict.held)] {
      expect verdict(jig_book(weeks_of(9, 40 - 2 * half) + weeks_of(3, later))) == expected
    }
  }
}

test "a fade ends when the defects fall again" {
  faded = weeks_of(3, 29) + weeks_of(20, 36)
  expect verdict(jig_book(faded + [29, 29])) == :relapsed
  expect verdict(jig_book(faded + [29, 29, 29])) == :no_clear_fall
}

test "a first week that's good only within the swing doesn't make a relapse of the rest" {
  for (step, expected) in [(14, Verdict.held), (0, :relapsed)] {
    var book = new_book()
    swinging_history(edit book, "weld", 100, step, [50] + weeks_of(9, 75))
    start(edit book, "jig", baseline_weeks: 26)
    expect verdict(book) == expected
  }
}

test "a relapse is over after a clear fall, even one that's within the swing" {
  relapse = weeks_of(6, 50) + weeks_of(6, 110)
  expect verdict(swinging_book(relapse + [70, 70])) == :relapsed
  expect verdict(swinging_book(relapse + [70, 70, 70])) == :no_clear_fall
}

test "a relapse is only possible until its rise is beyond the swing" {
  expect verdict(swinging_book(weeks_of(3, 50) + weeks_of(3, 89))) == :possibly_relapsed
  expect verdict(swinging_book(weeks_of(3, 50) + weeks_of(3, 90))) == :relapsed
}

test "a fade is never only possible, though it's dated to a rise that's within the swing" {
  expect verdict(swinging_book(weeks_of(3, 55) + weeks_of(5, 78))) == :possibly_relapsed
  expect verdict(swinging_book(weeks_of(3, 55) + weeks_of(6, 78))) == :relapsed

  found = first_finding(swinging_book([55, 55, 55, 66, 66, 66, 95, 95, 95]))
  expect found.verdict == :relapsed and found.evidence.relapse?.since.index == 11
  expect found.evidence.relapse?.change.is_rise_beyond(found.measure.baseline.swing) == false
}
