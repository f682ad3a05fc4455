import ./finding { Verdict }
import ./helpers {
  WeekCount, first_finding, history, jig_book_beside, named, new_book, start, swinging_book_beside,
  swinging_history, tally, verdict, weeks_of,
}

test "a rise at a later station is a move, and one at an earlier station isn't" {
  expect verdict(jig_book_beside([10, 10, 10], "paint", each(0, 5), [30, 30, 30]))
    == :moved_downstream
  expect verdict(jig_book_beside([10, 10, 10], "press", 5, [30, 30, 30])) == :held
}

test "a move is reported before the trial is over" {
  expect verdict(jig_book_beside([10], "paint", 5, [30])) == :moved_downstream
}

test "nothing has moved if nothing left, or if the rise is far smaller than the fall" {
  expect verdict(jig_book_beside([40, 40, 40], "paint", 5, [30, 30, 30])) == :no_clear_fall
  expect verdict(jig_book_beside([10, 10, 10], "paint", 0, [7, 7, 7])) == :held
  expect verdict(jig_book_beside([10, 10, 10], "paint", 0, [8, 8, 8])) == :moved_downstream
}

test "a rise of exactly a quarter of the fall in rate is a move" {
  var book = new_book()
  tally(edit book, "weld", -16, weeks_of(21, 40) + weeks_of(20, 8))
  tally(edit book, "paint", -16, weeks_of(21, 5) + weeks_of(20, 9), units: 500)
  start(edit book, "jig", baseline_weeks: 20)
  expect verdict(book) == :moved_downstream
}

test "at a station of any size, a quarter of the fall is a move, and one burr less isn't" {
  // The rate decides at a station with fewer units than weld, and the burrs a week at one with
  // more.
  for (units, quarter) in [(200, 2), (400, 4), (500, 5), (1000, 10), (3000, 10), (7000, 10)] {
    for usual in 0..4 {
      for (rise, expected) in [(quarter, Verdict.moved_downstream), (quarter - 1, Verdict.held)] {
        var book = new_book()
        history(edit book, "weld", 40, weeks_of(40, 0))
        tally(edit book, "weld", -40, weeks_of(40, 40))
        tally(edit book, "paint", -40, weeks_of(45, usual) + weeks_of(40, usual + rise), units)
        start(edit book, "jig", baseline_weeks: 40)
        expect verdict(book) == expected
      }
    }
  }
}

test "defects can spread over several later stations" {
  var book = new_book()
  history(edit book, "press", 40, [10, 10, 10])
  for later in ["weld", "paint"] { history(edit book, later, 0, [5, 5, 5]) }
  start(edit book, "die", station: "press")
  expect first_finding(book).evidence.downstream.moved_to.size == 2
}

test "a later station's burrs a week go by its output in the weeks behind its later rate" {
  // It was ten times as busy in the baseline, or in earlier weeks of the trial, as it is now.
  for (burrs, expected) in [(7, Verdict.held), (8, :moved_downstream)] {
    var book = new_book()
    history(edit book, "weld", 40, weeks_of(6, 10))
    tally(edit book, "paint", 0, weeks_of(11, 0), units: 5000)
    tally(edit book, "paint", each(0, 4), weeks_of(4, 0), units: 50_000)
    tally(edit book, "paint", 8, weeks_of(3, burrs), units: 5000)
    start(edit book, "jig")
    expect verdict(book) == expected
  }
}

test "a later station's burrs a week leave out the weeks that it didn't count" {
  var book = new_book()
  history(edit book, "weld", 40, [10, 10, 10])
  tally(edit book, "paint", 0, weeks_of(5, 0) + [8], units: 5000)
  start(edit book, "jig")
  expect verdict(book) == :moved_downstream
}

type Hundreds = Int where 1 <= it <= 200
type Fall = Int where 20 <= it <= 40
type Arrivals = Int where 0 <= it <= 12

// A later station's hundreds of units a week, and the burrs that it gains each week.
data Later { hundreds: Hundreds, burrs: Arrivals }

test "a rise is a move just if it's a quarter of the fall, in rate or in burrs a week" (
  own_hundreds: Hundreds,
  fall: Fall,
  weld: Later,
  paint: Later,
  more_weeks: WeekCount,
) {
  var book = new_book()
  weeks = 3 + more_weeks
  tally(edit book, "press", 0, weeks_of(5, 40) + weeks_of(weeks, 40 - fall), 100 * own_hundreds)

  // From none in the baseline, three burrs a week are a clear rise, and fewer may not be.
  gains = [weld, paint].map(later => if later.burrs < 3 { 0 } else { later.burrs })
  tally(edit book, "weld", 0, weeks_of(5, 0) + weeks_of(weeks, gains[0]), 100 * weld.hundreds)
  tally(edit book, "paint", 0, weeks_of(5, 0) + weeks_of(weeks, gains[1]), 100 * paint.hundreds)
  start(edit book, "die", station: "press", units: 1)

  rises_in_rate = (gains[0] * paint.hundreds + gains[1] * weld.hundreds) * own_hundreds
  fall_in_rate = fall * weld.hundreds * paint.hundreds
  is_move = 4 * gains.sum() >= fall or 4 * rises_in_rate >= fall_in_rate
  expect verdict(book) == if is_move { :moved_downstream } else { :held }
}

test "a move ends when the later station recovers, and not when it stops counting" {
  expect verdict(jig_book_beside(weeks_of(6, 10), "paint", 5, [30, 30, 30, 5, 5, 5])) == :held
  expect verdict(jig_book_beside(weeks_of(6, 10), "paint", 5, [30, 30, 30])) == :moved_downstream
}

test "a move isn't ended by five clean units at the later station" {
  var book = jig_book_beside(weeks_of(6, 10), "paint", 5, [35, 35, 35])
  tally(edit book, "paint", 10, [0], units: 5)
  expect verdict(book) == :moved_downstream
}

test "a move that began late isn't ended by the later station's silence" {
  at_paint = weeks_of(20, 5) + weeks_of(3, 35)
  expect verdict(jig_book_beside(weeks_of(each(23, 26), 10), "paint", 5, at_paint))
    == :moved_downstream
}

type ThinUnits = Int where 0 <= it <= 20
type ThinWeeks = List<ThinUnits?> where it.size <= 20

test "weeks in which a later station counts next to nothing neither end a move nor revive one" (
  good_weeks: WeekCount,
  more_bad_weeks: WeekCount,
  has_recovered: Bool,
  thin_weeks: ThinWeeks,
) {
  recovery = weeks_of(if has_recovered { 3 } else { 0 }, 5)
  at_paint = weeks_of(good_weeks, 5) + weeks_of(3 + more_bad_weeks, 35) + recovery
  var book = jig_book_beside(weeks_of(at_paint.size, 10), "paint", 5, at_paint)
  for at, thin_week in thin_weeks {
    tally(edit book, "weld", 5 + at_paint.size + at, [10])
    if thin_week is some(units) {
      tally(edit book, "paint", 5 + at_paint.size + at, [0], units)
    }

    expect verdict(book) == if has_recovered { :held } else { :moved_downstream }
  }
}

// What weld did in a week.
type Shift = worked | idle | no_tally
type Shifts = List<Shift> where it.size <= 12
type FirstWeek = Int where 5 <= it <= 45

test "a later station's latest trial shows a move, whichever weeks the fix's own station worked" (
  first_week: FirstWeek,
  shifts: Shifts,
  good_weeks: WeekCount,
  more_bad_weeks: WeekCount,
  has_moved: Bool,
) {
  at_paint = weeks_of(good_weeks, 5) + weeks_of(3 + more_bad_weeks, if has_moved { 35 } else { 5 })
  var book = jig_book_beside([], "paint", 5, at_paint)
  for at, shift in shifts + [Shift.worked, :worked, :worked] {
    match shift {
      :worked => tally(edit book, "weld", first_week + at, [10])
      :idle => tally(edit book, "weld", first_week + at, [0], units: 0)
      :no_tally => {}
    }
  }

  expect verdict(book) == if has_moved { :moved_downstream } else { :held }
  expect first_finding(book).evidence.downstream.unchecked.is_empty()
}

test "a later station counts with its most burrs a week, though its highest rate is in other weeks" {
  for (burrs, expected) in [(7, Verdict.held), (8, :moved_downstream)] {
    var book = jig_book_beside([10, 10, 10], "paint", 0, [6, 6, 6])
    tally(edit book, "paint", 8, weeks_of(3, burrs), units: 2000)
    expect verdict(book) == expected
  }
}

test "a move while the fix's own station is idle may be only possible" {
  for (burrs, expected) in [(70, Verdict.possibly_moved), (90, :moved_downstream)] {
    at_paint = weeks_of(3, 50) + weeks_of(3, burrs)
    expect verdict(swinging_book_beside([40, 40, 40], "paint", 10, at_paint)) == expected
  }
}

test "a slight rise at a sample doesn't hide more burrs a week over the later station's trial" {
  var book = new_book()
  history(edit book, "weld", 120, [10, 10, 10])
  history(edit book, "paint", 0, [])
  start(edit book, "jig", units: 3000)
  tally(edit book, "paint", 5, [200], units: 20_000)
  tally(edit book, "paint", 6, weeks_of(3, each(0, 5)), units: 300)
  expect verdict(book) == :moved_downstream
}

type FewHundreds = Int where 1 <= it <= 30
type PerHundred = Int where 0 <= it <= 12
type SwingStep = Int where 0 <= it <= 12
type Thousands = Int where 1 <= it <= 9

// Three weeks at paint, and what weld did in them.
data Spell { hundreds: FewHundreds, per_hundred: PerHundred, shift: Shift }
type Spells = List<Spell> where 1 <= it.size <= 4

test "more burrs at a later station never take its move off the agenda, or make it less sure" (
  step: SwingStep,
  spells: Spells,
  trial_thousands: Thousands,
) {
  var book = new_book()
  tally(edit book, "weld", 0, weeks_of(5, 600) + [50], units: 5000)
  swinging_history(edit book, "paint", 12, step, [])
  start(edit book, "jig", units: 1000 * trial_thousands)
  for at, spell in spells {
    if spell.shift is :worked {
      tally(edit book, "weld", 6 + 3 * at, [50, 50, 50], units: 5000)
    }

    tally(
      edit book,
      "paint",
      6 + 3 * at,
      weeks_of(3, spell.hundreds * spell.per_hundred),
      100 * spell.hundreds,
    )
  }

  // Each spell in turn goes from no burrs to 60 in 1,000.
  for at, spell in spells {
    var worse = copy book, was = Verdict.held
    for per_thousand in 0..=60 by 2 {
      burrs = spell.hundreds * per_thousand / 10
      tally(edit worse, "paint", 6 + 3 * at, weeks_of(3, burrs), 100 * spell.hundreds)
      now = verdict(worse)
      if was is :moved_downstream | :possibly_moved {
        expect now == was or now is :moved_downstream
      }

      was = now
    }
  }
}

test "a good run doesn't hide a move to a station that only checks a sample" {
  var book = jig_book_beside(weeks_of(33, 10), "paint", 10, [])
  tally(edit book, "paint", 5, weeks_of(30, 1) + weeks_of(3, 4), units: 100)
  expect verdict(book) == :moved_downstream
}

test "leaving a station out doesn't hide a move to it, even a possible one" {
  for (burrs, expected) in [(70, Verdict.possibly_moved), (90, :moved_downstream)] {
    var book = swinging_book_beside([40, 40, 40], "paint", 10, weeks_of(3, burrs))
    book.exclude(named("jig"), named("paint"))
    expect verdict(book) == expected
  }
}

test "a move goes by the later station's own swing" {
  for (step, burrs, expected) in [
    (0, 70, Verdict.moved_downstream),
    (10, 70, :possibly_moved),
    (10, 90, :moved_downstream),
    (20, 90, :possibly_moved),
  ] {
    expect verdict(swinging_book_beside([40, 40, 40], "paint", step, weeks_of(3, burrs)))
      == expected
  }
}

test "a move is only possible if it needs a rise within the swing to make a quarter of the fall" {
  for (at_weld, expected) in [(14, Verdict.possibly_moved), (15, :moved_downstream)] {
    var book = new_book()
    swinging_history(edit book, "press", 100, 14, [40, 40, 40])
    swinging_history(edit book, "weld", 0, 0, weeks_of(3, at_weld))
    swinging_history(edit book, "paint", 50, 10, [70, 70, 70])
    start(edit book, "die", station: "press")
    expect verdict(book) == expected
    expect first_finding(book).evidence.downstream.moved_to.size == 2
  }
}
