// These tests run the real main on a simulated machine.
import server/scenarios {
  CommandResult, check_all_or_nothing, check_concurrent, read_file, run_command, write_file,
}

// Runs a command that has to succeed, and returns what it printed.
pub fn output_of(command: Str) -> ignorable Text {
  outcome = run_command(command)
  expect (outcome.exit_code, outcome.stderr) == (0, "")
  outcome.stdout
}

// Enters the same units and counts for each of these weeks of 2024.
pub fn tally_weeks(first: Int, last: Int, rest: Str) {
  for week in first..=last { output_of("tally 2024-W{week} {rest}") }
}

pub fn saved_book() -> Book {
  json.decode_saved<Book>(read_file("circle.json") else panic("there's no book"))
}

pub fn expect_refusal(command: Str, message: Str) {
  saved = read_file("circle.json")
  expect run_command(command) == CommandResult { exit_code: 1, stderr: "fixhold: {message}\n" }
  expect read_file("circle.json") == saved
}

// `adopt` has to be refused, since the measure is under this heading of the agenda.
pub fn expect_not_ready(name: Str, heading: Str) {
  expect_refusal("adopt {name}", "{name} can't be adopted. It's on the agenda under: {heading}")
}

pub fn in_empty_folder(scene: fn()) { scenarios.run(main, autostart: false, scene) }

// `line` is what to give `init`.
pub fn with_new_book(line: Str, scene: fn()) {
  in_empty_folder(() => {
    output_of("init {line}")
    scene()
  })
}

// The book has one tally, and week2.csv has two more that are yet to be entered.
pub fn with_book(scene: fn()) {
  with_new_book("press weld paint -d burr -d dent", () => {
    output_of("tally 2020-W01 weld 1000 burr=40")
    write_file("week2.csv", "week,station,units,burr\n2020-W02,press,9,1\n2020-W02,weld,9,2\n")
    scene()
  })
}

// The same, with a measure that has no results yet.
pub fn with_jig_started(scene: fn()) {
  with_book(() => {
    output_of("start 2020-W02 weld burr jig --units 10")
    scene()
  })
}

// Jig and training overlap at weld, and are offered together.
pub fn with_two_ready_fixes(scene: fn()) {
  with_book(() => {
    for name in ["jig", "training"] {
      output_of("start 2020-W02 weld burr {name} --units 1000 --weeks 1")
    }

    output_of("tally 2020-W03 weld 1000 burr=1")
    scene()
  })
}

test "a measure that only ends one bad week can't be told apart, but a real fix is ready"
    with scenarios {
  with_new_book("press -d burr -d dent -d chip -d crack", () => {
    for at, (usual, cracks) in [(20, 400), (20, 410), (20, 390), (100, 400), (30, 350)] {
      output_of(
        "tally 2024-W{at + 1} press 1000 burr={usual} dent={usual} chip={usual} crack={cracks}"
      )
    }

    tally_weeks(6, 8, "press 1000 burr=20 dent=5 chip=20 crack=300")
    output_of("start 2024-W05 press burr poster --units 3000")
    output_of("start 2024-W05 press dent guide --units 3000")
    output_of("start 2024-W05 press chip regrind --units 3000 --baseline-weeks 1")
    output_of("start 2024-W05 press crack anneal --units 3000")
    expect output_of("agenda") == """
      Agenda, with tallies up to 2024-W08

      READY TO BECOME STANDARD
      * guide: dent at press
        guide began in 2024-W05, and is on trial.
          Baseline   40.0 per 1,000 (160 in 4,000)
          Since      5.0 per 1,000 (15 in 3,000), down 88%
          Untouched  none with enough counts of this defect to compare with
          Verdict    The defects clearly fell, and have stayed down.
        To decide: adopt guide?

      * regrind: chip at press
        regrind began in 2024-W05, and is on trial.
          Baseline   100.0 per 1,000 (100 in 1,000)
          Since      20.0 per 1,000 (60 in 3,000), down 80%
          Untouched  none with enough counts of this defect to compare with
          Verdict    The defects clearly fell, and have stayed down.
        To decide: adopt regrind?

      * anneal: crack at press
        anneal began in 2024-W05, and is on trial.
          Baseline   400.0 per 1,000 (1,600 in 4,000)
          Since      300.0 per 1,000 (900 in 3,000), down 25%
          Untouched  none with enough counts of this defect to compare with
          Verdict    The defects clearly fell, and have stayed down.
        To decide: adopt anneal?

      RELAPSES
        None.

      DEFECTS THAT SEEM TO HAVE MOVED DOWNSTREAM
        None.

      CANNOT BE TOLD APART FROM ANOTHER CHANGE
      * poster: burr at press
        poster began in 2024-W05, and is on trial.
          Baseline   40.0 per 1,000 (160 in 4,000)
          Since      20.0 per 1,000 (60 in 3,000), down 50%
          Untouched  none with enough counts of this defect to compare with
          Verdict    The defects fell, but perhaps only because the baseline had one bad week.

      """
    expect_not_ready("poster", "Cannot be told apart from another change")
  })
}

test "a fix is started, entered and shown, though other stations lack some counts" with scenarios {
  with_new_book("press weld paint -d burr", () => {
    for station in ["press", "weld"] { tally_weeks(1, 4, "{station} 1000 burr=40") }
    expect output_of("start 2024-W05 press burr jig --units 3000") == """
      Started jig. Its baseline is frozen at 160 burr in 4,000 units, over 4 weeks.
      Its swing is unmeasured.
      In 3,000 units, a fall of 27% or more would be clear.
      It won't be compared with paint, which has no counts for those weeks.

      """
    write_file(
      "later.csv",
      """
        Week;Station;Units;Burr
        2024-W06;press;1000;8
        2024-W07;press;1000;8
        2024-W08;press;1000;4
        2024-02-28;Press;1000;4
        2024-W06;weld;1000;20
        2024-W07;weld;1000;20
        2024-W08;weld;1000;n/a
        2024-W09;paint;1000;

        """,
    )
    expect output_of("enter later.csv") == "Entered 8 tallies.\n"
    expect output_of("show jig") == """
      READY TO BECOME STANDARD
      * jig: burr at press
        jig began in 2024-W05, and is on trial.
          Baseline    40.0 per 1,000 (160 in 4,000)
          Since       6.0 per 1,000 (24 in 4,000), down 85%
          Lately      5.3 per 1,000 (16 in 3,000), down 87%
          Untouched   down 50% at weld, and down 80% here in the same weeks
          Downstream  no counts to check at paint
          Verdict     The defects clearly fell, and have stayed down.
        To decide: adopt jig?

        jig, week by week
          2024-W01  frozen  40.0 per 1,000 (40 in 1,000)  ########################
          2024-W02  frozen  40.0 per 1,000 (40 in 1,000)  ########################
          2024-W03  frozen  40.0 per 1,000 (40 in 1,000)  ########################
          2024-W04  frozen  40.0 per 1,000 (40 in 1,000)  ########################
          2024-W06  after   8.0 per 1,000 (8 in 1,000)    #####
          2024-W07  after   8.0 per 1,000 (8 in 1,000)    #####
          2024-W08  after   4.0 per 1,000 (4 in 1,000)    ###
          2024-W09  after   4.0 per 1,000 (4 in 1,000)    ###

      """
  })
}

test "the agenda says if untouched stations only account for a fall week by week" with scenarios {
  with_new_book("press weld -d burr", () => {
    tally_weeks(1, 5, "press 1000 burr=40")
    tally_weeks(6, 8, "press 250 burr=10")
    tally_weeks(9, 11, "press 2000 burr=16")
    tally_weeks(1, 8, "weld 1000 burr=40")
    tally_weeks(9, 11, "weld 1000 burr=8")
    output_of("start 2024-W05 press burr poster --units 3000")
    expect output_of("agenda") == """
      Agenda, with tallies up to 2024-W11

      READY TO BECOME STANDARD
        None.

      RELAPSES
        None.

      DEFECTS THAT SEEM TO HAVE MOVED DOWNSTREAM
        None.

      CANNOT BE TOLD APART FROM ANOTHER CHANGE
      * poster: burr at press
        poster began in 2024-W05, and is on trial.
          Baseline   40.0 per 1,000 (160 in 4,000)
          Since      11.6 per 1,000 (78 in 6,750), down 71%
          Lately     8.0 per 1,000 (48 in 6,000), down 80%
          Untouched  down 40% at weld, but down 71% there week by week
          Verdict    The defects fell, but not clearly more than at untouched stations.

      """
  })
}

test "the agenda names a harmful measure whose end may explain a fall" with scenarios {
  with_new_book("press -d burr", () => {
    tally_weeks(1, 4, "press 1000 burr=40")
    tally_weeks(5, 5, "press 1000 burr=60")
    tally_weeks(6, 9, "press 1000 burr=80")
    tally_weeks(10, 13, "press 1000 burr=40")
    output_of("start 2024-W05 press burr oil --units 3000")
    output_of("stop 2024-W09 oil")
    output_of("start 2024-W10 press burr poster --units 3000")
    expect output_of("agenda") == """
      Agenda, with tallies up to 2024-W13

      READY TO BECOME STANDARD
        None.

      RELAPSES
        None.

      DEFECTS THAT SEEM TO HAVE MOVED DOWNSTREAM
        None.

      CANNOT BE TOLD APART FROM ANOTHER CHANGE
      * poster: burr at press
        poster began in 2024-W10, and is on trial.
          Baseline   80.0 per 1,000 (320 in 4,000)
          Swing      1.0 times chance, over 9 weeks
          Since      40.0 per 1,000 (120 in 3,000), down 50%
          Untouched  none with enough counts of this defect to compare with
          Earlier    40.0 per 1,000 (160 in 4,000), before oil began
          Verdict    The defects fell, but perhaps only because another measure stopped.

      NO LONGER IN PLACE
      * oil: burr at press
        oil began in 2024-W05, and stopped after 2024-W09.

      """
  })
}

fn expect_poster_matched() {
  output_of("start 2024-W05 press burr poster --units 3000")
  expect output_of("show poster").contains("not clearly more than at untouched stations.\n")
  expect_not_ready("poster", "Cannot be told apart from another change")
}

test "a fall of the whole plant isn't credited to a station that got busier with it"
    with scenarios {
  with_new_book("press weld -d burr", () => {
    tally_weeks(1, 5, "press 1000 burr=40")
    tally_weeks(6, 8, "press 250 burr=10")
    tally_weeks(9, 11, "press 2000 burr=20")
    tally_weeks(1, 8, "weld 1000 burr=40")
    tally_weeks(9, 11, "weld 1000 burr=10")
    expect_poster_matched()
  })
}

test "a fall of the whole plant isn't credited to a station that was busiest in the baseline's worst weeks"
    with scenarios {
  with_new_book("press weld -d burr", () => {
    tally_weeks(1, 2, "press 4000 burr=160")
    tally_weeks(3, 4, "press 500 burr=5")
    tally_weeks(5, 8, "press 4000 burr=40")
    tally_weeks(1, 2, "weld 1000 burr=40")
    tally_weeks(3, 8, "weld 4000 burr=40")
    expect_poster_matched()
  })
}

test "a fix beats a level station that made ten clean units in some weeks" with scenarios {
  with_new_book("press weld -d burr", () => {
    tally_weeks(1, 4, "press 1000 burr=40")
    tally_weeks(5, 5, "press 1000 burr=30")
    tally_weeks(6, 8, "press 1000 burr=20")
    tally_weeks(1, 6, "weld 1000 burr=40")
    tally_weeks(7, 8, "weld 10 burr=0")
    output_of("start 2024-W05 press burr jig --units 3000")
    expect output_of("adopt jig") == "Now standard: jig.\n"
  })
}

test "a book is never replaced, even a damaged one" with scenarios {
  with_book(() => {
    expect_refusal("init saw", "this folder already has a circle.json")
    write_file("circle.json", "\{")
    expect run_command("defect chip").exit_code == 3
    expect read_file("circle.json") == "\{"
  })
}

test "with no book, a command says how to begin" with scenarios {
  in_empty_folder(() => {
    expect_refusal("defect chip", "there's no circle.json in this folder. Begin one with init")
  })
}
