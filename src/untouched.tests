import ./finding { Verdict }
import ./helpers {
  first_finding, history, jig_book_beside, named, new_book, start, stop, swinging_book_beside,
  tally, verdict, weeks_of,
}
import ./station { Count }

// The jig takes weld from 40 burrs a week to 10, while press goes from `usual` to `later`.
fn beside_press(usual: Count, later: Count) -> Book {
  jig_book_beside([10, 10, 10], "press", usual, weeks_of(3, later))
}

test "a fall has to beat that of the untouched stations" {
  expect verdict(beside_press(40, each(0, 10, 13))) == :fell_elsewhere_too(:on_average)
  expect verdict(beside_press(40, each(25, 40, 90))) == :held
}

test "a rise at the untouched stations doesn't make a success of standing still" {
  expect verdict(jig_book_beside([40, 40, 40], "press", 40, [160, 160, 160])) == :no_clear_fall
}

test "a station with hardly any defects shows no trend" {
  expect first_finding(beside_press(each(0, 2), 0)).evidence.trend is none
}

test "a station is untouched until it has a measure on the same defect" {
  for (week, defect, expected) in [
    (2, "burr", Verdict.held),
    (5, "burr", :held),
    (6, "burr", :fell_elsewhere_too(:on_average)),
    (2, "dent", :fell_elsewhere_too(:on_average)),
  ] {
    var book = beside_press(40, 10)
    start(edit book, "die", week, "press", defect)
    expect verdict(book) == expected
  }
}

test "a station is untouched again if its measure stopped before the baseline" {
  var book = beside_press(40, 10)
  start(edit book, "die", -5, "press", baseline_weeks: 0)
  stop(edit book, "die", 0)
  expect verdict(book) == :held
  stop(edit book, "die", -1)
  expect verdict(book) == :fell_elsewhere_too(:on_average)
}

test "a fall that an untouched station matched isn't credited once that station is touched" {
  everywhere = weeks_of(2, 40) + weeks_of(6, 10)
  var book = jig_book_beside(everywhere, "press", 40, everywhere)
  expect verdict(book) == :fell_elsewhere_too(:on_average)
  start(edit book, "sign", 9, "press")
  expect verdict(book) == :fell_elsewhere_too(:on_average)
}

type Tens = Int where 1 <= it <= 9
data MatchedWeek { tens: Tens, is_counted_at_press: Bool }
type MatchedWeeks = List<MatchedWeek> where 3 <= it.size <= 12

// Gives weld and press the same burrs, and returns those that press counted.
fn tally_matched(edit book: Book, first: Int, weeks: [MatchedWeek], extra: Count) -> List<Int> {
  var at_press = List<Int>()
  for at, week in weeks {
    burrs = 10 * week.tens + extra
    tally(edit book, "weld", first + at, [burrs])
    if week.is_counted_at_press {
      tally(edit book, "press", first + at, [burrs])
      at_press.push(burrs)
    }
  }

  at_press
}

test "matching an untouched station's fall is no success, whichever weeks that station counted" (
  earlier: MatchedWeeks,
  later: MatchedWeeks,
) {
  var book = new_book()
  was = tally_matched(edit book, 4 - earlier.size, earlier, extra: 20)
  now = tally_matched(edit book, 5, later, extra: 0)
  start(edit book, "jig", baseline_weeks: earlier.size)
  if 4 * now.sum() * was.size < 3 * was.sum() * now.size { expect verdict(book) != :held }
}

test "work that shifts to a cleaner station isn't a trend" {
  var book = new_book()
  history(edit book, "press", 100, [100, 100, 100])
  history(edit book, "weld", 40, [10, 10, 10])
  history(edit book, "paint", 1, [])
  start(edit book, "jig")
  tally(edit book, "paint", 5, [50, 50, 50], units: 50_000)
  expect first_finding(book).evidence.trend?.average_factor == 1.0
}

test "a station that the defects moved to isn't untouched" {
  expect first_finding(jig_book_beside([10, 10, 10], "paint", 5, [30, 30, 30])).evidence.trend
    is none
}

test "a fix is judged against the stations that aren't left out, for better or worse" {
  // Paint echoes the jig's fall, from 40 burrs a week to 10.
  for (usual, later, out, with_both, expected) in [
    (5, 5, "paint", Verdict.fell_elsewhere_too(:on_average), Verdict.held),
    (40, 10, "paint", :fell_elsewhere_too(:on_average), :fell_elsewhere_too(:on_average)),
    (90, 90, "press", :held, :fell_elsewhere_too(:on_average)),
  ] {
    var book = new_book()
    history(edit book, "press", usual, weeks_of(3, later))
    for station in ["weld", "paint"] { history(edit book, station, 40, [10, 10, 10]) }
    start(edit book, "jig")
    expect verdict(book) == with_both
    book.exclude(named("jig"), named(out))
    expect verdict(book) == expected
  }
}

test "leaving a station out may leave none to compare with" {
  var book = beside_press(40, 10)
  book.exclude(named("jig"), named("press"))
  expect first_finding(book).evidence.trend is none
  expect verdict(book) == :held
}

test "a fix has to beat the untouched stations by more than its own swing" {
  step = each(0, 40)
  expect verdict(swinging_book_beside([50, 50, 50], "press", step, [40, 40, 40]))
    == :fell_elsewhere_too(:on_average)
  expect verdict(swinging_book_beside([40, 40, 40], "press", step, [40, 40, 40])) == :held
}

// What it would be if the tallies of the untouched stations didn't count.
fn verdict_alone(book: Book) -> Verdict {
  var alone = copy book
  for station in ["press", "paint"] { alone.exclude(named("jig"), named(station)) }
  verdict(alone)
}

// The jig begins at weld in week 4, with all the earlier weeks as its baseline.
fn week_at(at: Int, baseline_weeks: Int) -> Int {
  if at < baseline_weeks { 4 - baseline_weeks + at } else { 5 - baseline_weeks + at }
}

table Output | hundreds: Int {
  usual      | 10
  low        | 3
  least      | 1
  high       | 40
  highest    | 500
}

type PerHundred = Int where 0 <= it <= 9
type Times = Int where 1 <= it <= 3

// One untouched station works every week, and the other may be idle.
data PlantWeek { per_hundred: PerHundred, own: Output, steady: Output, fitful: Output? }
type PlantWeeks = List<PlantWeek> where 1 <= it.size <= 6

test "no fix holds for matching the untouched stations every week, whatever each made" (
  earlier: PlantWeeks,
  later: PlantWeeks,
  times_as_many: [Times; 3],
) {
  var book = new_book()
  for at, week in earlier + later + later + later {
    outputs = [("weld", some(week.own)), ("press", some(week.steady)), ("paint", week.fitful)]
    for k, (station, output) in outputs {
      hundreds = output?.hundreds else 0
      burrs = times_as_many[k] * week.per_hundred * hundreds
      tally(edit book, station, week_at(at, earlier.size), [burrs], 100 * hundreds)
    }
  }

  start(edit book, "jig", units: 1, baseline_weeks: earlier.size)
  has_enough_counts = first_finding(book).evidence.trend is not none
  if has_enough_counts and verdict_alone(book) is :held {
    expect verdict(book) is :fell_elsewhere_too(_)
  }
}

test "stations that are level never hold a fix back, whatever each made" (
  earlier: PlantWeeks,
  later: PlantWeeks,
  levels: [PerHundred; 2],
) {
  var book = new_book()
  for at, week in earlier + later + later + later {
    for (station, per_hundred, hundreds) in [
      ("weld", week.per_hundred, week.own.hundreds),
      ("press", levels[0], week.steady.hundreds),
      ("paint", levels[1], week.fitful?.hundreds else 0),
    ] {
      tally(edit book, station, week_at(at, earlier.size), [per_hundred * hundreds], 100 * hundreds)
    }
  }

  start(edit book, "jig", units: 1, baseline_weeks: earlier.size)
  if verdict_alone(book) is :held { expect verdict(book) == :held }
}

type Handful = Int where 1 <= it <= 12
type BurrsAfterFix = Int where 10 <= it <= 22

// Press has 40 burrs in 1,000 units, or none in a handful. It works fully once before and once
// since.
test "a fix beats a level station that made very little in some weeks" (
  handfuls: [Handful?; 8],
  burrs: [BurrsAfterFix; 3],
) {
  var book = new_book()
  falling = burrs.sorted().reversed()
  tally(
    edit book,
    "weld",
    0,
    [40, 40, 40, 40, 40] + falling.flat_map(count => [Count(count), count]),
  )
  tally(edit book, "press", 0, List.filled(11, 40))
  for at, week in [0, 1, 2, 6, 7, 8, 9, 10] {
    if handfuls[at] is some(units) { tally(edit book, "press", week, [0], units) }
  }

  start(edit book, "jig")
  expect verdict(book) == :held
}

test "a fall that was matched every week doesn't hold because a busy station missed its best" {
  var book = new_book()
  for station in ["press", "weld"] { history(edit book, station, 40, [40, 40, 10, 10, 10, 10]) }
  tally(edit book, "paint", 0, List.filled(7, 2000), units: 50_000)
  start(edit book, "jig")
  expect verdict(book) == :fell_elsewhere_too(:week_by_week)
}

type AnyBurrs = Int where 0 <= it <= 100
type EvenWeeks = List<[AnyBurrs; 3]> where 5 <= it.size <= 12

test "with even output, going week by week changes nothing" (
  weeks: EvenWeeks,
  outputs: [Output; 3],
) {
  var book = new_book()
  for at, week in weeks {
    for k, station in ["press", "weld", "paint"] {
      tally(edit book, station, week_at(at, 4), [week[k]], 100 * outputs[k].hundreds)
    }
  }

  start(edit book, "jig")
  trend = first_finding(book).evidence.trend else return
  expect trend.weekly_factor == trend.average_factor
}

test "rounding doesn't make a fall of a level station, which would hold back a fall of a quarter" {
  for level in 1..=200 {
    var book = new_book()
    tally(edit book, "weld", 0, [400, 400, 400, 400, 400, 300, 300, 300], units: 10_000)
    tally(edit book, "press", 0, List.filled(8, level))
    start(edit book, "jig")
    expect verdict(book) == :held
  }
}

// This is a known fault. With 154 burrs in all, weld is exactly a quarter below their trend.
test "rounding can hold back a fix that's exactly a quarter below the untouched stations" {
  for (last_week, expected) in [(52, Verdict.fell_elsewhere_too(:on_average)), (51, :held)] {
    var book = new_book()
    for (station, usual) in [("press", 18), ("weld", 48), ("paint", 54)] {
      history(edit book, station, usual, [])
    }

    tally(edit book, "press", 5, [25, 26, 26], units: 2000)
    tally(edit book, "weld", 5, [51, 51, last_week], units: 2000)
    tally(edit book, "paint", 5, [77, 77, 77], units: 2000)
    start(edit book, "jig")
    expect verdict(book) == expected
  }
}
