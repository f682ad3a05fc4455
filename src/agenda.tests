import ./helpers {
  history, jig_book, jig_book_beside, named, new_book, start, stop, swinging_book,
  swinging_book_beside, swinging_history, tally,
}
import ./measure { Status }
import ./rate { Change, Rate }

fn sections(book: Book) -> List<Section> { items(book).map(item => item.section) }
fn statuses(book: Book) -> List<Status> { book.measures.map(measure => measure.status) }

test "a lone measure goes where its verdict says, and is only adopted if it's ready" {
  for (found, expected) in [
    (jig_book([10, 10]), Section.waiting),
    (jig_book([10, 10, 40]), Section.relapsed),
    (jig_book([40, 40, 40]), Section.not_working),
    (jig_book([80, 80, 80]), Section.not_working),
    (swinging_book([70, 70, 70]), Section.not_working),
    (swinging_book([40, 80]), Section.possible),
    (swinging_book_beside([40, 40, 40], "paint", 10, [70, 70, 70]), Section.possible),
    (jig_book_beside([10, 10, 10], "paint", 5, [30, 30, 30]), Section.moved),
    (jig_book_beside([10, 10, 10], "press", 40, [10, 10, 10]), Section.confounded),
  ] {
    var book = copy found
    expect sections(book) == [expected]
    expect adopt(edit book, named("jig")) fails :not_ready(_, _)
  }
}

test "a standard is still watched for a relapse" {
  var book = jig_book([10, 10, 10])
  expect sections(book) == [:ready]
  adopt(edit book, named("jig"))
  expect sections(book) == [:standard]
  tally(edit book, "weld", 8, [40])
  expect sections(book) == [:relapsed]
}

test "a standard's possible relapse holds back a fix that overlaps it, and gives way to worse" {
  var book = swinging_book([50, 50, 50])
  adopt(edit book, named("jig"))
  tally(edit book, "weld", 8, [80, 80, 80])
  expect sections(book) == [:possible]

  tally(edit book, "weld", -27, List.filled(5, 400))
  start(edit book, "clamp", -23)
  expect items(book)[0].findings[1].verdict == :held
  expect sections(book) == [:possible]
  expect adopt(edit book, named("clamp")) fails :not_ready(_, _)

  tally(edit book, "weld", 11, [150])
  expect sections(book) == [:relapsed]
}

fn without_swings(take measure: Measure) -> Measure {
  measure.baseline.swing = none
  measure.baseline.later_swings = Map()
  measure
}

type PhaseBurrs = Int where 0 <= it <= 130
type SwingStep = Int where 0 <= it <= 30
data Phase { burrs: PhaseBurrs, at_paint: PhaseBurrs, more_weeks: FewWeeks }
type Phases = List<Phase> where it.size <= 3

// The same weeks are judged with their swings, and with none, as for a measure from an older book.
test "once a fall is beyond the swing, swing hides no relapse or move" (
  step: SwingStep,
  at_first: Phase,
  later: Phases,
) {
  var book = new_book()
  swinging_history(edit book, "weld", 100, 14, [])
  swinging_history(edit book, "paint", 50, step, [])
  start(edit book, "jig")
  jig = book.measures[0]

  var week = 5
  for phase in [Phase { ..at_first, burrs: at_first.burrs / 4 }] + later {
    tally(edit book, "weld", week, List.filled(1 + phase.more_weeks, phase.burrs))
    tally(edit book, "paint", week, List.filled(1 + phase.more_weeks, phase.at_paint))
    week += 1 + phase.more_weeks

    (now, was) = (Finding.of(book, jig).evidence, Finding.of(book, without_swings(jig)))
    expect was.verdict is not :possibly_relapsed | :possibly_moved | :within_swing
    has_relapsed = was.evidence.relapse is some(relapse)
      and Change { ..now.overall, after: relapse.change.before }.is_fall_beyond(jig.baseline.swing)
    has_moved = not was.evidence.downstream.moved_to.is_empty()
      and now.overall.is_fall_beyond(jig.baseline.swing)
    if has_relapsed { expect now.relapse?.since == was.evidence.relapse?.since }
    if has_moved {
      expect now.downstream.moved_to == was.evidence.downstream.moved_to
    }

    if has_relapsed or has_moved {
      expect sections(book) is [:relapsed | :moved | :possible]
      expect adopt(edit book, named("jig")) fails :not_ready(_, _)
    }
  }
}

test "however slight its gain, a standard that's back at its baseline for a month has relapsed" {
  var standards = 0
  for usual in 1..60 {
    for low in 0..usual {
      var book = new_book()
      history(edit book, "weld", usual, [low, low, low])
      start(edit book, "jig")
      adopt(edit book, named("jig")) catch :not_ready(_, _) { continue }
      standards += 1
      tally(edit book, "weld", 8, [usual, usual, usual, usual])
      expect sections(book) == [:relapsed]
    }
  }

  expect standards > 1000
}

test "a standard that slips too little for a clear rise stops holding, and then is a relapse" {
  var book = jig_book([29, 29, 29])
  adopt(edit book, named("jig"))
  tally(edit book, "weld", 8, List.filled(5, 36))
  expect sections(book) == [:standard]
  expect items(book)[0].findings[0].verdict == :no_clear_fall
  for week in 13..60 {
    tally(edit book, "weld", week, [36])
    expect sections(book) == [:relapsed]
    expect items(book)[0].findings[0].evidence.relapse?.since.index == 8
  }
}

type BaselineBurrs = Int where 8 <= it <= 80
type Share = Int where 0 <= it <= 100
type Weeks = Int where 0 <= it <= 30

test "a fix that was ready, and has been most of the way back for two trials, is a relapse" (
  usual: BaselineBurrs,
  percent_at_first: Share,
  above_the_least: Share,
  more_baseline_weeks: Weeks,
  more_weeks: Weeks,
  is_adopted: Bool,
) {
  // Take the slightest gain that gets it offered, from this share of the baseline down.
  for low in reverse 0..=usual * percent_at_first / 100 {
    var book = new_book()
    tally(edit book, "weld", -40, List.filled(45, usual) + [low, low, low])
    start(edit book, "jig", baseline_weeks: 4 + more_baseline_weeks)
    if sections(book) != [:ready] { continue }
    if is_adopted { adopt(edit book, named("jig")) }

    least = max(3 * usual / 4, (usual + low) / 2) + 1
    later = least + (usual - least) * above_the_least / 100
    tally(edit book, "weld", 8, List.filled(6 + more_weeks, later))
    expect sections(book) == [:relapsed]
    expect adopt(edit book, named("jig")) fails :not_ready(_, _)
    return
  }
}

test "measures that overlap wait for each other's units, and are adopted together" {
  var book = jig_book([10, 10, 10])
  start(edit book, "training", units: 4000)
  expect sections(book) == [:confounded]
  expect adopt(edit book, named("jig")) fails :not_ready(_, _)
  tally(edit book, "weld", 8, [10])
  adopt(edit book, named(each("jig", "training")))
  expect statuses(book) == [:standard, :standard]
}

test "a stopped measure stays in the item, but isn't adopted" {
  var book = jig_book([10, 10, 10])
  start(edit book, "training")
  stop(edit book, "training", 4)
  expect item_with(book, named("jig")).findings.size == 2
  expect adopt(edit book, named("training")) fails :not_in_place(_)
  adopt(edit book, named("jig"))
  expect statuses(book) is [:standard, :stopped(_)]
}

test "adopting a fix leaves an unrelated one on trial, though that's ready too" {
  var book = jig_book_beside([10, 10, 10], "press", 40, [10, 10, 10])
  start(edit book, "die", station: "press")
  expect sections(book) == [:ready, :ready]
  adopt(edit book, named("jig"))
  expect statuses(book) == [:standard, :on_trial]
}

test "a later measure can't ride on a standard's gain" {
  var book = jig_book(List.filled(9, 10))
  adopt(edit book, named("jig"))
  start(edit book, "poster", 10)
  expect sections(book) == [:confounded]
}

test "a second measure can mend a standard's relapse" {
  var book = jig_book([10, 10, 10])
  adopt(edit book, named("jig"))
  tally(edit book, "weld", 8, [40, 40, 40, 40, 40])
  start(edit book, "clamp", 12)
  expect sections(book) == [:relapsed]
  tally(edit book, "weld", 13, [10, 10, 10])
  expect sections(book) == [:ready]
}

test "a measure gets no credit for the end of one that did harm" {
  var book = jig_book([80, 80, 80, 80, 40, 40, 40, 40])
  stop(edit book, "jig", 8)
  start(edit book, "poster", 9)
  expect sections(book) == [:closed, :confounded]
}

test "a measure that ends an outbreak is ready, unless another's end can explain that" {
  for (station, defect, first, last) in [
    ("press", "burr", 4, 8),
    ("weld", "dent", 4, 8),
    ("weld", "burr", 3, 4),
    ("weld", "burr", 4, 11),
  ] {
    var book = new_book()
    history(edit book, "weld", 40, [80, 80, 80, 80, 40, 40, 40, 40, 40, 40])
    history(edit book, "press", 40, [])
    start(edit book, "other", first, station, defect)
    stop(edit book, "other", last)
    start(edit book, "jig", 9)
    expect item_with(book, named("jig")).section == :ready
  }
}

// From 40 a week, a baseline that's a third higher is beyond chance.
type Usual = Int where 40 <= it <= 200
type Harm = Int where 0 <= it <= 200
type FewWeeks = Int where 0 <= it <= 8

test "after a failed measure, the next is ready only if it beats the usual rate" (
  usual: Usual,
  harm: Harm,
  stopped_after: FewWeeks,
  replaced_after: FewWeeks,
  does_work: Bool,
) {
  var book = new_book()
  for week in 0..60 {
    from_jig = if 4 <= week <= 4 + stopped_after { harm } else { 0 }
    burrs = (usual + from_jig) / if does_work and week > 4 + replaced_after { 4 } else { 1 }
    tally(edit book, "weld", week, [burrs])
  }

  start(edit book, "jig")
  stop(edit book, "jig", 4 + stopped_after)
  start(edit book, "next", 4 + replaced_after)
  next = book.measures[1]
  older = Finding.of(book, without_swings(next))
  expect (older.verdict is :held) == does_work

  // The harm adds to the swing, which the fall has to be beyond, both to hold and to excuse it.
  (swing, overall) = (next.baseline.swing, older.evidence.overall)
  beside_jig = older.evidence.results.filter(reading => reading.week.index <= 4 + stopped_after)
  is_excused = Change {
    ..overall,
    before: Rate { defects: 4 * usual, units: 4000 },
  }.is_fall_beyond(swing)
    or Change { ..overall, after: Rate.over(beside_jig) }.is_fall_beyond(swing)
  expect (item_with(book, named("next")).section is :ready)
    == (does_work and overall.is_fall_beyond(swing) and is_excused)
}

test "one very harmful week can widen the swing too far for the next fix to be told apart" {
  var book = jig_book([40, 40] + List.filled(53, 10))
  tally(edit book, "weld", 4, [154])
  stop(edit book, "jig", 4)
  start(edit book, "next", 6)
  expect book.measures[1].baseline.swing?.tenths == 53
  expect item_with(book, named("next")).findings[0].verdict == :follows_setback
}
