import ./finding { Verdict }
import ./helpers { first_finding, history, named, new_book, start, tally, verdict }
import ./station { Count }

// What it would be if the tallies of the untouched stations didn't count.
fn verdict_alone(book: Book) -> Verdict {
  var alone = copy book
  for station in ["press", "paint"] { alone.exclude(named("jig"), named(station)) }
  verdict(alone)
}

// The jig begins at weld in week 4, with all the earlier weeks as its baseline.
fn week_at(at: Int, baseline_weeks: Int) -> Int {
  if at < baseline_weeks { 4 - baseline_weeks + at } else { 5 - baseline_weeks + at }
}

table Output | hundreds: Int {
  usual      | 10
  low        | 3
  least      | 1
  high       | 40
  highest    | 500
}

type PerHundred = Int where 0 <= it <= 9
type Times = Int where 1 <= it <= 3

// One untouched station works every week, and the other may be idle.
data PlantWeek { per_hundred: PerHundred, own: Output, steady: Output, fitful: Output? }
type PlantWeeks = List<PlantWeek> where 1 <= it.size <= 6

test "no fix holds for matching the untouched stations every week, whatever each made" (
  earlier: PlantWeeks,
  later: PlantWeeks,
  times_as_many: [Times; 3],
) {
  var book = new_book()
  for at, week in earlier + later + later + later {
    outputs = [("weld", some(week.own)), ("press", some(week.steady)), ("paint", week.fitful)]
    for k, (station, output) in outputs {
      hundreds = output?.hundreds else 0
      burrs = times_as_many[k] * week.per_hundred * hundreds
      tally(edit book, station, week_at(at, earlier.size), [burrs], 100 * hundreds)
    }
  }

  start(edit book, "jig", units: 1, baseline_weeks: earlier.size)
  has_enough_counts = first_finding(book).evidence.trend is not none
  if has_enough_counts and verdict_alone(book) is :held {
    expect verdict(book) is :fell_elsewhere_too(_)
  }
}

test "stations that are level never hold a fix back, whatever each made" (
  earlier: PlantWeeks,
  later: PlantWeeks,
  levels: [PerHundred; 2],
) {
  var book = new_book()
  for at, week in earlier + later + later + later {
    for (station, per_hundred, hundreds) in [
      ("weld", week.per_hundred, week.own.hundreds),
      ("press", levels[0], week.steady.hundreds),
      ("paint", levels[1], week.fitful?.hundreds else 0),
    ] {
      tally(edit book, station, week_at(at, earlier.size), [per_hundred * hundreds], 100 * hundreds)
    }
  }

  start(edit book, "jig", units: 1, baseline_weeks: earlier.size)
  if verdict_alone(book) is :held { expect verdict(book) == :held }
}

type Handful = Int where 1 <= it <= 12
type BurrsAfterFix = Int where 10 <= it <= 22

// Press has 40 burrs in 1,000 units, or none in a handful. It works fully once before and once
// since.
test "a fix beats a level station that made very little in some weeks" (
  handfuls: [Handful?; 8],
  burrs: [BurrsAfterFix; 3],
) {
  var book = new_book()
  falling = burrs.sorted().reversed()
  tally(
    edit book,
    "weld",
    0,
    [40, 40, 40, 40, 40] + falling.flat_map(count => [Count(count), count]),
  )
  tally(edit book, "press", 0, List.filled(11, 40))
  for at, week in [0, 1, 2, 6, 7, 8, 9, 10] {
    if handfuls[at] is some(units) { tally(edit book, "press", week, [0], units) }
  }

  start(edit book, "jig")
  expect verdict(book) == :held
}

test "a fall that was matched every week doesn't hold because a busy station missed its best" {
  var book = new_book()
  for station in ["press", "weld"] { history(edit book, station, 40, [40, 40, 10, 10, 10, 10]) }
  tally(edit book, "paint", 0, List.filled(7, 2000), units: 50_000)
  start(edit book, "jig")
  expect verdict(book) == :fell_elsewhere_too(:week_by_week)
}

type AnyBurrs = Int where 0 <= it <= 100
type EvenWeeks = List<[AnyBurrs; 3]> where 5 <= it.size <= 12

test "with even output, going week by week changes nothing" (
  weeks: EvenWeeks,
  outputs: [Output; 3],
) {
  var book = new_book()
  for at, week in weeks {
    for k, station in ["press", "weld", "paint"] {
      tally(edit book, station, week_at(at, 4), [week[k]], 100 * outputs[k].hundreds)
    }
  }

  start(edit book, "jig")
  trend = first_finding(book).evidence.trend else return
  expect trend.weekly_factor == trend.average_factor
}

test "rounding doesn't make a fall of a level station, which would hold back a fall of a quarter" {
  for level in 1..=200 {
    var book = new_book()
    tally(edit book, "weld", 0, [400, 400, 400, 400, 400, 300, 300, 300], units: 10_000)
    tally(edit book, "press", 0, List.filled(8, level))
    start(edit book, "jig")
    expect verdict(book) == :held
  }
}

// This is a known fault. With 154 burrs in all, weld is exactly a quarter below their trend.
test "rounding can hold back a fix that's exactly a quarter below the untouched stations" {
  for (last_week, expected) in [(52, Verdict.fell_elsewhere_too(:on_average)), (51, :held)] {
    var book = new_book()
    for (station, usual) in [("press", 18), ("weld", 48), ("paint", 54)] {
      history(edit book, station, usual, [])
    }

    tally(edit book, "press", 5, [25, 26, 26], units: 2000)
    tally(edit book, "weld", 5, [51, 51, last_week], units: 2000)
    tally(edit book, "paint", 5, [77, 77, 77], units: 2000)
    start(edit book, "jig")
    expect verdict(book) == expected
  }
}
