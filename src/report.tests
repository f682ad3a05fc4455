import ./evidence { Evidence }
import ./helpers {
  Place, history, jig_book, jig_book_beside, named, new_book, start, stop, swinging_history, tally,
}
import ./station { Count }

test "an empty book still has the three main headings" {
  expect of_agenda(new_book()) == """
    Agenda, with no tallies yet

    READY TO BECOME STANDARD
      None.

    RELAPSES
      None.

    DEFECTS THAT SEEM TO HAVE MOVED DOWNSTREAM
      None.

    """
}

test "a success names those that share it, and says what couldn't be checked" {
  var book = jig_book([10, 10, 10])
  start(edit book, "training")
  stop(edit book, "training", 4)
  expect heading(book)
    == "Agenda, with tallies up to 1970-W08\nThat week is missing from: press, paint\n"
  expect item_text(book, agenda.items(book)[0]) == """
    * jig + training: burr at weld
      These overlap and cannot be told apart, so none of them gets sole credit.
      jig began in 1970-W05, and is on trial.
        Baseline    40.0 per 1,000 (160 in 4,000)
        Since       10.0 per 1,000 (30 in 3,000), down 75%
        Untouched   none with enough counts of this defect to compare with
        Downstream  no counts to check at paint
        Verdict     The defects clearly fell, and have stayed down.
      training began in 1970-W05, and stopped after 1970-W05.
      To decide: adopt jig?

    """
}

test "a fix that shared weeks with a stopped measure says what it's waiting for" {
  var book = jig_book([10, 10, 10])
  start(edit book, "training")
  stop(edit book, "training", 5)
  expect of_agenda(book).ends_with("  Still needed: a whole trial of jig without training.\n")
  tally(edit book, "weld", 8, [10])
  expect of_agenda(book).contains("stopped after 1970-W06.\n  To decide: adopt jig?\n")
}

test "a fix can beat a trend of fewer weeks, and is shown beside it for those weeks" {
  text = of_agenda(jig_book_beside([8, 8, 2, 2], "press", 40, [20, 20]))
  expect text.contains("down 50% at press, and down 80% here in the same weeks\n")
  expect text.contains("To decide: adopt jig?")
}

test "the untouched stations' fall week by week is only shown if it decides the verdict" {
  for (at_press, row) in [
    (40, "unchanged at press"),
    (25, "down 19% at press"),
    (10, "down 38% at press, but down 67% there week by week"),
    (0, "down 50% at press, but down 73% there week by week"),
  ] {
    var book = jig_book_beside([], "press", 40, [40, 40, 40] + List.filled(3, at_press))
    tally(edit book, "weld", 5, [10, 10, 10], units: 250)
    tally(edit book, "weld", 8, [20, 20, 20], units: 2000)
    expect of_agenda(book).contains("Untouched   {row}\n")
  }
}

test "a fall that follows a harmful measure names it" {
  var book = jig_book([80, 80, 80, 80, 40, 40, 40, 40])
  stop(edit book, "jig", 8)
  start(edit book, "poster", 9)
  text = of_measure(book, named("poster"))
  expect text.contains("Earlier     40.0 per 1,000 (160 in 4,000), before jig began\n")
  expect text.contains("perhaps only because another measure stopped.\n")
}

test "the reason for having no trend is true, whether press is clean, silent or touched" {
  var touched = jig_book_beside([10], "press", 40, [40])
  start(edit touched, "die", station: "press")
  for book in [
    touched,
    jig_book_beside([10], "press", 40, []),
    jig_book_beside([10], "press", 1, [1]),
  ] {
    expect of_measure(book, named("jig"))
      .contains("Untouched   none with enough counts of this defect to compare with\n")
  }
}

test "the stations that are left out follow the untouched ones, in line order" {
  var book = jig_book_beside([10, 10, 10], "press", 40, [40, 40, 40])
  book.exclude(named("jig"), named("paint"))
  book.add_station(named("saw"), named("press"))
  book.exclude(named("jig"), named("saw"))
  expect of_agenda(book).contains("Untouched   unchanged at press\n    Left out    saw, paint\n")

  book.exclude(named("jig"), named("press"))
  expect of_measure(book, named("jig"))
    .contains("of this defect to compare with\n    Left out    saw, press, paint\n")
}

test "with no Untouched row, there's no Left out row" {
  var book = jig_book([10, 10, 10])
  start(edit book, "sign", baseline_weeks: 0)
  start(edit book, "untried", 7)
  for name in ["jig", "sign", "untried"] { book.exclude(named(name), named("paint")) }
  stop(edit book, "jig", 7)
  text = of_agenda(book)
  expect not text.contains("Untouched") and not text.contains("Left out")
}

test "a move says where to, and an unfinished trial says how far it has got" {
  text = of_agenda(jig_book_beside([10], "paint", 5, [30]))
  expect text.contains("At paint   30.0 per 1,000 (30 in 1,000), up from 5.0\n")
  expect text.contains("Trial      1,000 of 3,000 units, and 1 of 3 weeks\n")
}

test "a later station's row has its highest rate, from the weeks that both counted in a tie" {
  for (burrs, row) in [
    (59, "30.0 per 1,000 (90 in 3,000)"),
    (60, "30.0 per 1,000 (90 in 3,000)"),
    (61, "30.5 per 1,000 (183 in 6,000)"),
  ] {
    var book = jig_book_beside([10, 10, 10], "paint", 5, [30, 30, 30])
    tally(edit book, "paint", 8, [burrs, burrs, burrs], units: 2000)
    expect of_agenda(book).contains("At paint   {row}, up from 5.0\n")
  }
}

test "a swing is shown where it was measured, even before any results" {
  var book = new_book()
  swinging_history(edit book, "press", 100, 14, [])
  history(edit book, "weld", 0, [40])
  swinging_history(edit book, "paint", 25, 6, [80])
  start(edit book, "die", station: "press")
  expect of_agenda(book).contains("(400 in 4,000)\n    Swing     2.5 times chance, over 26 weeks\n")

  tally(edit book, "press", 5, [10])
  expect of_agenda(book).contains("(40 in 1,000), up from 0.0\n")
  expect of_agenda(book).contains("(80 in 1,000), up from 25.0, swing 2.1\n")
}

test "a longer baseline shows smaller falls" {
  for (weeks, counts, percent) in [(4, "400 burr in 4,000", 40), (26, "2,600 burr in 26,000", 33)] {
    var book = new_book()
    swinging_history(edit book, "weld", 100, 14, [])
    start(edit book, "jig", baseline_weeks: weeks)
    expect of_start(book, named("jig"), false) == """
      Started jig. Its baseline is frozen at {counts} units, over {weeks} weeks.
      Its swing is 2.5 times chance, over 26 weeks.
      In 3,000 units, a fall of {percent}% or more would be clear.
      It won't be compared with press, which has no counts for those weeks.
      It won't be compared with paint, which has no counts for those weeks.

      """
  }
}

test "a measure is shown with its frozen weeks, and with those that overlap it" {
  var book = jig_book([10, 0])
  start(edit book, "training", baseline_weeks: 0)
  stop(edit book, "training", 4)
  tally(edit book, "weld", 0, [99])
  text = of_measure(book, named(each("jig", "training")))
  expect text.starts_with("CANNOT BE TOLD APART FROM ANOTHER CHANGE\n* jig + training:")
  expect text.ends_with("""
      jig, week by week
        1970-W01  frozen  40.0 per 1,000 (40 in 1,000)  ########################
        1970-W02  frozen  40.0 per 1,000 (40 in 1,000)  ########################
        1970-W03  frozen  40.0 per 1,000 (40 in 1,000)  ########################
        1970-W04  frozen  40.0 per 1,000 (40 in 1,000)  ########################
        1970-W06  after   10.0 per 1,000 (10 in 1,000)  ######
        1970-W07  after   0.0 per 1,000 (0 in 1,000)

      training, week by week
        No weeks.

    """)
}

test "a measure with no baseline is on the agenda, with no rates and no success" {
  var book = new_book()
  tally(edit book, "weld", 5, [0, 0, 0])
  start(edit book, "jig", baseline_weeks: 0)
  expect of_agenda(book).ends_with("""
    NOT JUDGED YET
    * jig: burr at weld
      jig began in 1970-W05, and is on trial.
        Verdict  There's no baseline to compare with.

    """)
}

test "a rate in parts per million isn't rounded away" {
  expect per_thousand(Rate { defects: 34, units: 10_000_000 }) == "0.0034"
  expect per_thousand(Rate { defects: 0, units: 1 }) == "0.0"
  expect per_thousand(Rate { defects: 2, units: 1_000_000_000_000_000_000 }) == "0.0000000000000020"
}

type EarlyWeek = Int where 0 <= it <= 9

type Step =
  | count(place: Place, week: EarlyWeek, units: Count, burrs: Count)
  | begin(place: Place, week: EarlyWeek, thousands: EarlyWeek)

// It starts from a fix that's ready, so that many runs end with one.
test "the printed agenda never offers a fix early or alone" (steps: List<Step>) {
  var book = jig_book([10, 10, 10])
  var made = Map.of_pairs(List.filled_by(8, week => ((Place.weld, Int(week)), 1000)))
  var begun: List<(Text, Place, Int, Int)> = [("jig", :weld, 4, 3000)]
  for step in steps {
    match step {
      :count(place, week, units, burrs) => {
        tally(edit book, place.name, week, [burrs], units) catch :defects_without_units { continue }
        made[(place, week)] = units
      }
      :begin(place, week, thousands) => {
        (name, required) = ("fix{begun.size}", thousands * 1000 + 1)
        start(edit book, name, week, place.name, units: required) catch :no_baseline(_) { continue }
        begun.push((name, place, week, required))
      }
    }
  }

  text = of_agenda(book)
  (ready, _) = text.cut_text("RELAPSES")
  for (name, place, began, required) in begun {
    together = begun.filter(other => other.1 == place).map(other => other.0).join(" + ")
    expect text.count("* {together}: burr at {place.name}\n") == 1
    expect text.count("  {name} began") == 1

    var units = 0
    for week in began + 1..10 { units += made.get((place, week)) else 0 }
    if units < required { expect not ready.contains("  {name} began") }
  }
}

type HistoryBurrs = Int where 0 <= it <= 60
type Fix = jig | poster | die
data History { usual: HistoryBurrs, later: [HistoryBurrs; 4] }
data Choice { fix: Fix, place: Place, is_left_out: Bool }

fn History.enter(self, edit book: Book, place: Place) {
  history(edit book, place.name, @usual, @later.map(burrs => Count(burrs)))
}

// Jig and poster overlap at weld, and press is untouched until it gets the die.
test "a choice of stations is for one measure, hides no bad news, and can be undone" (
  histories: [History; 3],
  choices: List<Choice>,
) {
  var book = new_book()
  for at, place in Place.all { histories[at].enter(edit book, place) }

  for name in ["jig", "poster"] { start(edit book, name) }
  start(edit book, "die", 7, "press")
  at_first = of_agenda(book)

  for choice in choices {
    (name, station) = (named(choice.fix.name), named(choice.place.name))
    if book.measures[book.find_measure(name)].plan.station == station { continue }

    findings = book.measures.map(measure => Finding.of(book, measure))
    if choice.is_left_out { book.exclude(name, station) } else { book.include(name, station) }
    for at, was in findings {
      now = Finding.of(book, book.measures[at])
      expect now.evidence == Evidence { ..was.evidence, trend: now.evidence.trend }
      if was.measure.plan.name != name { expect now == was }
    }
  }

  for choice in choices {
    book.include(named(choice.fix.name), named(choice.place.name)) catch :own_station(_, _) {}
  }

  expect of_agenda(book) == at_first
}

test "the untouched stations' trend is as if the one that's left out had never counted" (
  histories: [History; 3],
  is_upstream: Bool,
) {
  out = if is_upstream { Place.press } else { Place.paint }
  var book = new_book(), without = new_book()
  for at, place in Place.all {
    histories[at].enter(edit book, place)
    if place != out { histories[at].enter(edit without, place) }
  }

  start(edit book, "jig")
  start(edit without, "jig")
  book.exclude(named("jig"), named(out.name))
  expect Evidence.gather(book, book.measures[0]).trend
    == Evidence.gather(without, without.measures[0]).trend
}
