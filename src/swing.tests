import ./helpers { named, new_book, swinging, tally }
import ./book { Book }
import ./station { Count, max_count }

fn swing_before(book: Book, week: Int) -> Swing? {
  Swing.before(book.station(named("weld")), named("burr"), Week { index: week })
}

fn swing_of(burrs: [Count]) -> Swing? {
  var book = new_book()
  tally(edit book, "weld", 0, burrs)
  swing_before(book, burrs.size)
}

test "swings match those worked out by hand" {
  expect swing_of(swinging(100, 14, 6)) == Swing { tenths: 25, weeks: 6 }  // 2.8 / 1.128 = 2.48
  expect swing_of(swinging(100, 15, 6))?.tenths == 27                      // 2.66
  expect swing_of(swinging(100, 12, 6))?.tenths == 21                      // 2.13

  // One step isn't swinging, though these are the same counts as above.
  expect swing_of([86, 86, 86, 114, 114, 114])?.tenths == 10
}

test "a swing needs six weeks, and is 1.0 if they're steady or have no defects" {
  expect swing_of(swinging(100, 14, each(0..6))) is none
  expect swing_of(List.filled(5, 0)) is none
  expect swing_of(List.filled(6, each(0, 100))) == Swing { tenths: 10, weeks: 6 }
}

test "a swing takes the latest 26 weeks, and none from the measure's own week on" {
  var book = new_book()
  tally(edit book, "weld", 0, [900] + swinging(100, 14, 26) + [900, 900])
  expect swing_before(book, 27) == Swing { tenths: 25, weeks: 26 }
  expect swing_before(book, each(26, 28))?.tenths != 25
}

test "a swing goes by the calendar, and skips weeks that are idle or don't count the defect" {
  var book = new_book()
  tally(edit book, "weld", 0, List.filled(60, 0), units: 0)
  for week in [10, 30, 50] { tally(edit book, "weld", week, [86]) }
  for week in [20, 40, 60] { tally(edit book, "weld", week, [114]) }
  var weld = copy book.station(named("weld"))
  weld.tallies[Week { index: 35 }].units = 1000
  weld.tallies[Week { index: 35 }].defects = Map()
  expect Swing.before(weld, named("burr"), Week { index: 99 }) == Swing { tenths: 25, weeks: 6 }
}

test "output that swings, at a steady rate, isn't swing" {
  var book = new_book()
  for week, burrs in swinging(100, 90, 8) { tally(edit book, "weld", week, [burrs], 10 * burrs) }
  expect swing_before(book, 8)?.tenths == 10
}

test "the wildest counts have a swing" {
  var book = new_book()
  tally(edit book, "weld", 0, List.filled(26, 0), max_count)
  tally(edit book, "weld", 9, [max_count], units: 1)
  expect swing_before(book, 26)?.tenths == 3_546_099_432_624  // 2 (5e12 + 2e5) / 25 / 1.128
}
