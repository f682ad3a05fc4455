// Short ways to build a book and judge it. A week is given by its index, and week 0 is 1970-W01.
import ./book { Book }
import ./finding { Finding, Verdict }
import ./measure { Plan, Positive }
import ./name { Name }
import ./station { Count, Tally }
import ./week { Week }

pub const today = Week { index: 3000 }

// The stations of `new_book`, in line order.
pub type Place = press | weld | paint

// How many weeks something lasts, in a generated test.
pub type WeekCount = Int where 0 <= it <= 40

pub fn named(key: Str) -> Name { Name { key } }

pub fn weeks_of(weeks: Size, burrs: Count) -> List<Count> { List.filled(weeks, burrs) }

// These are about the book's first measure.
pub fn first_finding(book: Book) -> Finding { Finding.of(book, book.measures[0]) }
pub fn verdict(book: Book) -> Verdict { first_finding(book).verdict }

pub fn new_book() -> Book {
  Book([named("press"), named("weld"), named("paint")], [named("burr"), named("dent")])
}

// Enters a station's burrs for one week after another.
pub fn tally(edit book: Book, station: Str, first: Int, burrs: [Count], units: Count = 1000) {
  for at, count in burrs {
    defects: Map<Name, Count> = Map.of_pairs([(named("burr"), count), (named("dent"), 0)])
    book.record(named(station), Week { index: first + at }, Tally { units, defects }, today, true)
  }
}

// Enters `usual` burrs in 1,000 units for weeks 0 to 4, and `later` from week 5 on.
pub fn history(edit book: Book, station: Str, usual: Count, later: [Count]) {
  tally(edit book, station, 0, List.filled(5, usual))
  tally(edit book, station, 5, later)
}

// Weeks that are `step` below the mean and `step` above it, by turns.
pub fn swinging(mean: Count, step: Count, weeks: Size) -> List<Count> {
  List.filled_by(weeks, at => if at % 2 == 0 { mean - step } else { mean + step })
}

// Enters 26 weeks that swing about `mean` before week 4, and `later` from week 5 on.
pub fn swinging_history(edit book: Book, station: Str, mean: Count, step: Count, later: [Count]) {
  tally(edit book, station, -22, swinging(mean, step, 26) + [mean] + later)
}

pub fn start(
  edit book: Book,
  name: Str,
  week: Int = 4,
  station: Str = "weld",
  defect: Str = "burr",
  units: Positive = 3000,
  baseline_weeks: Count = 4,
) {
  plan = Plan {
    name: named(name),
    station: named(station),
    defect: named(defect),
    started: Week { index: week },
    required_units: units,
    required_weeks: 3,
  }

  book.start(plan, baseline_weeks, today)
}

pub fn stop(edit book: Book, name: Str, week: Int) {
  _ = book.stop(named(name), Week { index: week }, today, false)
}

// Weld has had 40 burrs a week, starts "jig" in week 4, and then has `later`.
pub fn jig_book(later: [Count], units: Positive = 3000) -> Book {
  var book = new_book()
  history(edit book, "weld", 40, later)
  start(edit book, "jig", units: units)
  book
}

// The same, with another station's history in the baseline too.
pub fn jig_book_beside(later: [Count], other: Str, usual: Count, other_later: [Count]) -> Book {
  var book = new_book()
  history(edit book, "weld", 40, later)
  history(edit book, other, usual, other_later)
  start(edit book, "jig")
  book
}

// Weld has had 100 burrs a week with a swing of 2.5, starts "jig" in week 4, and then has `later`.
pub fn swinging_book(later: [Count]) -> Book {
  var book = new_book()
  swinging_history(edit book, "weld", 100, 14, later)
  start(edit book, "jig")
  book
}

// The same, with a station that has swung by `step` about 50 burrs a week.
pub fn swinging_book_beside(later: [Count], other: Str, step: Count, other_later: [Count]) -> Book {
  var book = new_book()
  swinging_history(edit book, "weld", 100, 14, later)
  swinging_history(edit book, other, 50, step, other_later)
  start(edit book, "jig")
  book
}
