// The helpers for scenes, which run the real main on a simulated machine. Most scenes are in
// scenes/, by subject.
import server/scenarios { CommandResult, read_file, run_command, write_file }

// Runs a command that has to succeed, and returns what it printed.
pub fn output_of(command: Str) -> ignorable Text {
  outcome = run_command(command)
  expect (outcome.exit_code, outcome.stderr) == (0, "")
  outcome.stdout
}

// Enters the same units and counts for each of these weeks of 2024.
pub fn tally_weeks(first: Int, last: Int, rest: Str) {
  for week in first..=last { output_of("tally 2024-W{week} {rest}") }
}

pub fn saved_book() -> Book {
  json.decode_saved<Book>(read_file("circle.json") else panic("there's no book"))
}

pub fn expect_refusal(command: Str, message: Str) {
  saved = read_file("circle.json")
  expect run_command(command) == CommandResult { exit_code: 1, stderr: "fixhold: {message}\n" }
  expect read_file("circle.json") == saved
}

// `adopt` has to be refused, since the measure is under this heading of the agenda.
pub fn expect_not_ready(name: Str, heading: Str) {
  expect_refusal("adopt {name}", "{name} can't be adopted. It's on the agenda under: {heading}")
}

pub fn in_empty_folder(scene: fn()) { scenarios.run(main, autostart: false, scene) }

// `line` is what to give `init`.
pub fn with_new_book(line: Str, scene: fn()) {
  in_empty_folder(() => {
    output_of("init {line}")
    scene()
  })
}

// The book has one tally, and week2.csv has two more that are yet to be entered.
pub fn with_book(scene: fn()) {
  with_new_book("press weld paint -d burr -d dent", () => {
    output_of("tally 2020-W01 weld 1000 burr=40")
    write_file("week2.csv", "week,station,units,burr\n2020-W02,press,9,1\n2020-W02,weld,9,2\n")
    scene()
  })
}

// The same, with a measure that has no results yet.
pub fn with_jig_started(scene: fn()) {
  with_book(() => {
    output_of("start 2020-W02 weld burr jig --units 10")
    scene()
  })
}

// Jig and training overlap at weld, and are offered together.
pub fn with_two_ready_fixes(scene: fn()) {
  with_book(() => {
    for name in ["jig", "training"] {
      output_of("start 2020-W02 weld burr {name} --units 1000 --weeks 1")
    }

    output_of("tally 2020-W03 weld 1000 burr=1")
    scene()
  })
}

test "a fix is started, entered and shown, though other stations lack some counts" with scenarios {
  with_new_book("press weld paint -d burr", () => {
    for station in ["press", "weld"] { tally_weeks(1, 4, "{station} 1000 burr=40") }
    expect output_of("start 2024-W05 press burr jig --units 3000") == """
      Started jig. Its baseline is frozen at 160 burr in 4,000 units, over 4 weeks.
      Its swing is unmeasured.
      In 3,000 units, a fall of 27% or more would be clear.
      It won't be compared with paint, which has no counts for those weeks.

      """
    write_file(
      "later.csv",
      """
        Week;Station;Units;Burr
        2024-W06;press;1000;8
        2024-W07;press;1000;8
        2024-W08;press;1000;4
        2024-02-28;Press;1000;4
        2024-W06;weld;1000;20
        2024-W07;weld;1000;20
        2024-W08;weld;1000;n/a
        2024-W09;paint;1000;

        """,
    )
    expect output_of("enter later.csv") == "Entered 8 tallies.\n"
    expect output_of("show jig") == """
      READY TO BECOME STANDARD
      * jig: burr at press
        jig began in 2024-W05, and is on trial.
          Baseline    40.0 per 1,000 (160 in 4,000)
          Since       6.0 per 1,000 (24 in 4,000), down 85%
          Lately      5.3 per 1,000 (16 in 3,000), down 87%
          Untouched   down 50% at weld, and down 80% here in the same weeks
          Downstream  no counts to check at paint
          Verdict     The defects clearly fell, and have stayed down.
        To decide: adopt jig?

        jig, week by week
          2024-W01  frozen  40.0 per 1,000 (40 in 1,000)  ########################
          2024-W02  frozen  40.0 per 1,000 (40 in 1,000)  ########################
          2024-W03  frozen  40.0 per 1,000 (40 in 1,000)  ########################
          2024-W04  frozen  40.0 per 1,000 (40 in 1,000)  ########################
          2024-W06  after   8.0 per 1,000 (8 in 1,000)    #####
          2024-W07  after   8.0 per 1,000 (8 in 1,000)    #####
          2024-W08  after   4.0 per 1,000 (4 in 1,000)    ###
          2024-W09  after   4.0 per 1,000 (4 in 1,000)    ###

      """
  })
}

test "a book is never replaced, even a damaged one" with scenarios {
  with_book(() => {
    expect_refusal("init saw", "this folder already has a circle.json")
    write_file("circle.json", "\{")
    expect run_command("defect chip").exit_code == 3
    expect read_file("circle.json") == "\{"
  })
}

test "with no book, a command says how to begin" with scenarios {
  in_empty_folder(() => {
    expect_refusal("defect chip", "there's no circle.json in this folder. Begin one with init")
  })
}
