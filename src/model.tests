// A plain account of a circle's book, written from NOTES.md. It shares no code with the program,
// and knows it only by its command lines and what it prints. scenes/series.tests runs the two
// side by side.

pub type Place = press | weld
pub type Fix = jig | die | oil

// Too few weeks come before any start to measure a swing.
pub type WeekNumber = Int where 1 <= it <= 6

// A bad week and a clean one are so far apart that no statistics are needed to tell which is which.
pub table Level | units: Int | burrs: Int {
  bad           | 1000       | 100
  clean         | 1000       | 0
  idle          | 0          | 0
}

pub type Step =
  | tally(place: Place, week: WeekNumber, level: Level, is_correction: Bool)
  | erase(place: Place, week: WeekNumber)
  | start(fix: Fix, place: Place, week: WeekNumber, is_long: Bool)
  | preview(fix: Fix, place: Place, week: WeekNumber)
  | stop(fix: Fix, week: WeekNumber, is_correction: Bool)
  | unstop(fix: Fix)
  | cancel(fix: Fix)
  | adopt(fix: Fix)
  | choose(fix: Fix, place: Place, is_left_out: Bool)

fn required_units(is_long: Bool) -> Int {
  if is_long { 1001 } else { 1000 }
}

pub fn Step.command(self) -> Text {
  match self {
    :tally(
      place, week, level, is_correction,
    ) => "tally 2020-W{week} {place.name} {level.units} burr={level.burrs}"
      + if is_correction { " --correct" } else { "" }
    :erase(place, week) => "erase 2020-W{week} {place.name}"
    :start(fix, place, week, is_long) =>
      "start 2020-W{week} {place.name} burr {fix.name} --units {required_units(is_long)}"
        + " --weeks 1 --baseline-weeks 1"
    :preview(fix, place, week) =>
      "start 2020-W{week} {place.name} burr {fix.name} --units 1000 --preview"
    :stop(fix, week, is_correction) => "stop 2020-W{week} {fix.name}"
      + if is_correction { " --correct" } else { "" }
    :unstop(fix) => "unstop {fix.name}"
    :cancel(fix) => "cancel {fix.name}"
    :adopt(fix) => "adopt {fix.name}"
    :choose(fix, place, true) => "exclude {fix.name} {place.name}"
    :choose(fix, place, false) => "include {fix.name} {place.name}"
  }
}

type State = on_trial | standard | stopped(last: Int) | canceled

data Trial {
  place: Place,
  began: Int,
  required: Int,
  baseline: Level,
  was_clean_downstream: Bool,
  state: State = :on_trial,
  has_had_results: Bool = false,
  left_out: Place? = none,  // There's only one other place.
}

fn Trial.ran_in(self, week: Int) -> Bool {
  if @state is :stopped(last) {
    @began <= week <= last
  } else {
    @state != :canceled and @began <= week
  }
}

fn Trial.meets(self, other: Trial) -> Bool {
  @place == other.place and any week in 1..=6 { @ran_in(week) and other.ran_in(week) }
}

pub type Circle { tallies: Map<(Place, Int), Level> = Map(), trials: Map<Fix, Trial> = Map() }

pub fn Circle.new() -> Circle { Circle {} }

fn Circle.level(self, place: Place, week: Int) -> Level { @tallies.get((place, week)) else :idle }

fn Circle.working_weeks(self, place: Place, first: Int, last: Int) -> List<Int> {
  var weeks = List<Int>()
  for week in first..=last {
    if @level(place, week) != :idle { weeks.push(week) }
  }

  weeks
}

// How `place` did in the weeks that count toward the trial.
fn Circle.results(self, trial: Trial, place: Place) -> List<Level> {
  @working_weeks(trial.place, trial.began + 1, 6).map(week => @level(place, week))
}

// Those that have had results, and that would no longer meet `fix` if this were its last week.
fn Circle.left_behind(self, fix: Fix, week: Int) -> List<Text> {
  trial = @trials.get(fix) else return []
  stopped = Trial { ..trial, state: :stopped(week) }
  var names = List<Text>()
  for other, rival in @trials {
    if rival.has_had_results and trial.meets(rival) and not stopped.meets(rival) {
      names.push(other.name)
    }
  }

  names
}

// What this stop should print, if it's accepted.
pub fn Circle.stop_notice(self, fix: Fix, week: Int) -> Text {
  names = @left_behind(fix, week).join(" + ")
  warning = if names.is_empty() { "" } else { "It no longer overlaps {names}.\n" }
  "Stopped {fix.name} after 2020-W0{week}.\n{warning}"
}

// Returns false if the step should be refused. `agenda` is what was printed just before it.
pub fn Circle.apply(edit self, step: Step, agenda: Str) -> Bool {
  match step {
    :tally(place, week, level, is_correction) => {
      if not is_correction and (@tallies.get((place, week)) else level) != level { return false }
      @tallies[(place, week)] = level
    }
    :erase(place, week) => if @tallies.swap_remove((place, week)) is none { return false }
    :start(fix, place, began, is_long) => {
      if @trials.has(fix) { return false }
      before = @working_weeks(place, 1, began - 1).last() else return false
      @trials[fix] = Trial {
        place,
        began,
        required: required_units(is_long),
        baseline: @level(place, before),
        was_clean_downstream: place is :press and @level(:weld, before) is :clean,
      }
    }
    :preview(fix, place, began) =>
      return not @trials.has(fix) and not @working_weeks(place, 1, began - 1).is_empty()
    :stop(fix, week, is_correction) => {
      if not is_correction and not @left_behind(fix, week).is_empty() { return false }
      edit trial = @trials.get(fix) else return false
      if trial.state is :canceled or week < trial.began { return false }
      trial.state = :stopped(week)
    }
    :unstop(fix) => {
      edit trial = @trials.get(fix) else return false
      if trial.state is not :stopped(_) { return false }
      trial.state = :on_trial
    }
    :cancel(fix) => {
      edit trial = @trials.get(fix) else return false
      if trial.has_had_results { return false }
      trial.state = :canceled
    }
    :choose(fix, place, is_left_out) => {
      edit trial = @trials.get(fix) else return false
      if trial.state is :stopped(_) | :canceled or place == trial.place { return false }
      trial.left_out = if is_left_out { place } else { none }
    }
    :adopt(fix) => {
      if @trials.get(fix)?.state is not some(:on_trial | :standard) { return false }
      item = Item.with_fix(agenda, fix)
      if not Fix.all.any(other => item.offers(other)) { return false }
      for other, edit trial in @trials {
        if item.offers(other) { trial.state = :standard }
      }
    }
  }

  for fix in @trials.keys() {
    if not @results(@trials[fix], @trials[fix].place).is_empty() {
      @trials[fix].has_had_results = true
    }
  }

  true
}

pub fn Circle.sheet(self) -> Text {
  var text = "week,station,units,burr\n"
  for week in 1..=6 {
    for place in Place.all {
      level = @tallies.get((place, week)) else continue
      text += "2020-W0{week},{place.name},{level.units},{level.burrs}\n"
    }
  }

  text
}

// An item of a printed agenda.
data Item { heading: Text, text: Text }

fn Item.with_fix(agenda: Str, fix: Fix) -> Item {
  expect agenda.count("\n  {fix.name} ") == 1
  var heading = ""
  for paragraph in agenda.split_text("\n\n") {
    if not paragraph.starts_with("* ") { heading = paragraph.cut('\n').0 }
    if paragraph.contains("\n  {fix.name} ") { return Item { heading, text: paragraph } }
  }

  panic("it was counted above")
}

fn Item.offers(self, fix: Fix) -> Bool {
  (@text.cut_text("To decide: adopt").1 else "").contains(fix.name)
}

// The fix's own line, and the table below it.
fn Item.lines_about(self, fix: Fix) -> Text {
  entries =
    @text.replace("\n    ", "|").lines().filter(line => line.starts_with("  {fix.name} ")).join("")
  entries.words().list().join(" ")
}

pub fn Circle.expect_shared_credit(self, adopted: Fix, announcement: Str) {
  for fix, trial in @trials {
    if trial.meets(@trials[adopted]) { expect announcement.contains(fix.name) }
  }
}

// Holds the printed agenda to NOTES.md's rules 1 to 4, and to the stations that were left out.
pub fn Circle.expect_fair(self, agenda: Str) {
  for fix, trial in @trials {
    item = Item.with_fix(agenda, fix)
    for other, rival in @trials {
      if other == fix or not trial.meets(rival) { continue }
      expect Item.with_fix(agenda, other) == item
      expect item.text.contains("none of them gets sole credit")
      if item.offers(fix) and rival.state is :on_trial { expect item.offers(other) }
      if item.offers(fix) and rival.state is :stopped(last) {
        weeks_without = @working_weeks(trial.place, last + 1, 6)
        expect weeks_without.sum(week => @level(trial.place, week).units) >= trial.required
      }
    }

    said = item.lines_about(fix)
    expect said.contains(match trial.state {
      :on_trial => "is on trial."
      :standard => "is standard."
      :stopped(last) => "stopped after 2020-W0{last}."
      :canceled => "was canceled."
    })

    expect item.offers(fix) == (trial.state is :on_trial and item.heading.starts_with("READY"))
    if trial.state is not :on_trial | :standard { continue }

    frozen = trial.baseline.burrs
    expect said.contains("Baseline {frozen}.0 per 1,000 ({frozen} in 1,000)")

    results = @results(trial, trial.place)
    if trial.left_out is some(place) and not results.is_empty() {
      expect said.contains("of this defect to compare with|Left out {place.name}|")
      expect not said.contains("more than at untouched stations")
    } else {
      expect not said.contains("Left out")
    }

    if item.offers(fix) or said.contains("stayed down") {
      expect results.sum(level => level.units) >= trial.required
      expect trial.baseline == :bad and results.last() == :clean
    }

    if trial.baseline is :bad and results.has(:clean) and results.last() == :bad {
      expect item.heading == "RELAPSES" and said.contains("has been lost")
    }

    // Weld is checked in the weeks that both counted, and in all of its own.
    has_gone = trial.baseline is :bad and results.has(:clean) and not results.has(:bad)
    has_arrived = @results(trial, :weld).last() == :bad
      or (@working_weeks(:weld, trial.began + 1, 6).last() is some(week)
        and @level(:weld, week) is :bad)
    if has_gone and trial.was_clean_downstream and has_arrived {
      expect not item.offers(fix) and said.contains("rose further down the line")
    }
  }
}
