// A fall that may have another cause: a fall of the whole plant, the end of a harmful measure, or
// the end of one bad week.
import server/scenarios
import /src/main { expect_not_ready, output_of, tally_weeks, with_new_book }

test "the agenda says if untouched stations only account for a fall week by week" with scenarios {
  with_new_book("press weld -d burr", () => {
    tally_weeks(1, 5, "press 1000 burr=40")
    tally_weeks(6, 8, "press 250 burr=10")
    tally_weeks(9, 11, "press 2000 burr=16")
    tally_weeks(1, 8, "weld 1000 burr=40")
    tally_weeks(9, 11, "weld 1000 burr=8")
    output_of("start 2024-W05 press burr poster --units 3000")
    expect output_of("agenda") == """
      Agenda, with tallies up to 2024-W11

      READY TO BECOME STANDARD
        None.

      RELAPSES
        None.

      DEFECTS THAT SEEM TO HAVE MOVED DOWNSTREAM
        None.

      CANNOT BE TOLD APART FROM ANOTHER CHANGE
      * poster: burr at press
        poster began in 2024-W05, and is on trial.
          Baseline   40.0 per 1,000 (160 in 4,000)
          Since      11.6 per 1,000 (78 in 6,750), down 71%
          Lately     8.0 per 1,000 (48 in 6,000), down 80%
          Untouched  down 40% at weld, but down 71% there week by week
          Verdict    The defects fell, but not clearly more than at untouched stations.

      """
  })
}

fn expect_poster_matched() {
  output_of("start 2024-W05 press burr poster --units 3000")
  expect output_of("show poster").contains("not clearly more than at untouched stations.\n")
  expect_not_ready("poster", "Cannot be told apart from another change")
}

test "a fall of the whole plant isn't credited to a station that got busier with it"
    with scenarios {
  with_new_book("press weld -d burr", () => {
    tally_weeks(1, 5, "press 1000 burr=40")
    tally_weeks(6, 8, "press 250 burr=10")
    tally_weeks(9, 11, "press 2000 burr=20")
    tally_weeks(1, 8, "weld 1000 burr=40")
    tally_weeks(9, 11, "weld 1000 burr=10")
    expect_poster_matched()
  })
}

test "a fall of the whole plant isn't credited to a station that was busiest in the baseline's worst weeks"
    with scenarios {
  with_new_book("press weld -d burr", () => {
    tally_weeks(1, 2, "press 4000 burr=160")
    tally_weeks(3, 4, "press 500 burr=5")
    tally_weeks(5, 8, "press 4000 burr=40")
    tally_weeks(1, 2, "weld 1000 burr=40")
    tally_weeks(3, 8, "weld 4000 burr=40")
    expect_poster_matched()
  })
}

test "a fix beats a level station that made ten clean units in some weeks" with scenarios {
  with_new_book("press weld -d burr", () => {
    tally_weeks(1, 4, "press 1000 burr=40")
    tally_weeks(5, 5, "press 1000 burr=30")
    tally_weeks(6, 8, "press 1000 burr=20")
    tally_weeks(1, 6, "weld 1000 burr=40")
    tally_weeks(7, 8, "weld 10 burr=0")
    output_of("start 2024-W05 press burr jig --units 3000")
    expect output_of("adopt jig") == "Now standard: jig.\n"
  })
}

test "the agenda names a harmful measure whose end may explain a fall" with scenarios {
  with_new_book("press -d burr", () => {
    tally_weeks(1, 4, "press 1000 burr=40")
    tally_weeks(5, 5, "press 1000 burr=60")
    tally_weeks(6, 9, "press 1000 burr=80")
    tally_weeks(10, 13, "press 1000 burr=40")
    output_of("start 2024-W05 press burr oil --units 3000")
    output_of("stop 2024-W09 oil")
    output_of("start 2024-W10 press burr poster --units 3000")
    expect output_of("agenda") == """
      Agenda, with tallies up to 2024-W13

      READY TO BECOME STANDARD
        None.

      RELAPSES
        None.

      DEFECTS THAT SEEM TO HAVE MOVED DOWNSTREAM
        None.

      CANNOT BE TOLD APART FROM ANOTHER CHANGE
      * poster: burr at press
        poster began in 2024-W10, and is on trial.
          Baseline   80.0 per 1,000 (320 in 4,000)
          Swing      1.0 times chance, over 9 weeks
          Since      40.0 per 1,000 (120 in 3,000), down 50%
          Untouched  none with enough counts of this defect to compare with
          Earlier    40.0 per 1,000 (160 in 4,000), before oil began
          Verdict    The defects fell, but perhaps only because another measure stopped.

      NO LONGER IN PLACE
      * oil: burr at press
        oil began in 2024-W05, and stopped after 2024-W09.

      """
  })
}

test "a measure that only ends one bad week can't be told apart, but a real fix is ready"
    with scenarios {
  with_new_book("press -d burr -d dent -d chip -d crack", () => {
    for at, (usual, cracks) in [(20, 400), (20, 410), (20, 390), (100, 400), (30, 350)] {
      output_of(
        "tally 2024-W{at + 1} press 1000 burr={usual} dent={usual} chip={usual} crack={cracks}"
      )
    }

    tally_weeks(6, 8, "press 1000 burr=20 dent=5 chip=20 crack=300")
    output_of("start 2024-W05 press burr poster --units 3000")
    output_of("start 2024-W05 press dent guide --units 3000")
    output_of("start 2024-W05 press chip regrind --units 3000 --baseline-weeks 1")
    output_of("start 2024-W05 press crack anneal --units 3000")
    expect output_of("agenda") == """
      Agenda, with tallies up to 2024-W08

      READY TO BECOME STANDARD
      * guide: dent at press
        guide began in 2024-W05, and is on trial.
          Baseline   40.0 per 1,000 (160 in 4,000)
          Since      5.0 per 1,000 (15 in 3,000), down 88%
          Untouched  none with enough counts of this defect to compare with
          Verdict    The defects clearly fell, and have stayed down.
        To decide: adopt guide?

      * regrind: chip at press
        regrind began in 2024-W05, and is on trial.
          Baseline   100.0 per 1,000 (100 in 1,000)
          Since      20.0 per 1,000 (60 in 3,000), down 80%
          Untouched  none with enough counts of this defect to compare with
          Verdict    The defects clearly fell, and have stayed down.
        To decide: adopt regrind?

      * anneal: crack at press
        anneal began in 2024-W05, and is on trial.
          Baseline   400.0 per 1,000 (1,600 in 4,000)
          Since      300.0 per 1,000 (900 in 3,000), down 25%
          Untouched  none with enough counts of this defect to compare with
          Verdict    The defects clearly fell, and have stayed down.
        To decide: adopt anneal?

      RELAPSES
        None.

      DEFECTS THAT SEEM TO HAVE MOVED DOWNSTREAM
        None.

      CANNOT BE TOLD APART FROM ANOTHER CHANGE
      * poster: burr at press
        poster began in 2024-W05, and is on trial.
          Baseline   40.0 per 1,000 (160 in 4,000)
          Since      20.0 per 1,000 (60 in 3,000), down 50%
          Untouched  none with enough counts of this defect to compare with
          Verdict    The defects fell, but perhaps only because the baseline had one bad week.

      """
    expect_not_ready("poster", "Cannot be told apart from another change")
  })
}
