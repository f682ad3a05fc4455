import ./helpers { named, new_book, start, stop }

test "measures overlap if they share even one week, or through a third" {
  var book = new_book()
  for (name, first, last) in [("a", 1, 2), ("b", 6, 7), ("c", 4, 5), ("d", 2, 4)] {
    start(edit book, name, first, baseline_weeks: 0)
    stop(edit book, name, last)
  }

  expect groups(book.measures) == [[0, 2, 3], [1]]
  book.cancel(named("d"))
  expect groups(book.measures) == [[0], [1], [2], [3]]
}

type Few = Int where 0 <= it <= 5
data Run { at_press: Bool, on_dents: Bool, first: Few, extra_weeks: Few? }

fn Run.weeks(self) -> Set<Int> {
  Set.of(List.filled_by((@extra_weeks else 20) + 1, at => @first + at))
}

fn Run.meets(self, other: Run) -> Bool {
  (@at_press, @on_dents) == (other.at_press, other.on_dents) and @weeks().has_any(other.weeks())
}

type Runs = List<Run> where it.size <= 12

test "each measure is in one group, with just those that a chain of shared weeks reaches" (
  runs: Runs,
) {
  var book = new_book()
  for at, run in runs {
    station = if run.at_press { "press" } else { "weld" }
    defect = if run.on_dents { "dent" } else { "burr" }
    start(edit book, "m{at}", run.first, station, defect, baseline_weeks: 0)
    if run.extra_weeks is some(extra) { stop(edit book, "m{at}", run.first + extra) }
  }

  found = groups(book.measures)
  for origin in 0..runs.size {
    var reached: List<Size> = [origin]
    for _ in runs {
      for at, run in runs {
        if reached.any(other => run.meets(runs[other])) { reached.push_unique(at) }
      }
    }

    expect found.filter(group => group.has(origin)) == [reached.sorted()]
  }
}
