import ./helpers { named, new_book, start, swinging_history, tally }

test "swings are frozen for the measure's station and later ones, unless it has no baseline" {
  var book = new_book()
  for (station, step) in [("press", 12), ("weld", 14), ("paint", 15)] {
    swinging_history(edit book, station, 100, step, [])
  }

  start(edit book, "jig", baseline_weeks: each(1, 4, 40))
  start(edit book, "sign", baseline_weeks: 0)
  for station in ["weld", "paint"] { tally(edit book, station, -3, [900]) }

  (jig, sign) = (book.measures[0].baseline, book.measures[1].baseline)
  expect jig.swing == Swing { tenths: 25, weeks: 26 }
  expect jig.later_swings == Map.of_pairs([(named("paint"), Swing { tenths: 27, weeks: 26 })])
  expect sign.swing is none and sign.later_swings.is_empty()
}
