// Defects that come back, or turn up at a later station, from the tallies to the agenda.
import server/scenarios
import /src/main { expect_not_ready, output_of, tally_weeks, with_book, with_new_book }

test "a fix is tried, adopted, and caught when it fades" with scenarios {
  with_book(() => {
    output_of("start 2020-W02 weld burr jig --units 2000 --weeks 1")
    output_of("tally 2020-W02 weld 5000")
    output_of("tally 2020-W03 weld 1999 burr=9")
    expect_not_ready("jig", "Not judged yet")
    output_of("tally 2020-W04 weld 1")
    expect output_of("agenda").contains("READY TO BECOME STANDARD\n* jig: burr at weld\n")
    expect output_of("adopt jig") == "Now standard: jig.\n"
    expect output_of("show jig").starts_with("STANDARDS UNDER WATCH\n")
    output_of("tally 2020-W05 weld 1000 burr=38")
    printed = output_of("agenda")
    expect printed.contains("RELAPSES\n* jig: burr at weld\n")
    expect printed.contains("From 2020-W05  38.0 per 1,000 (38 in 1,000), down 5%\n")
  })
}

test "a standard that has faded is a relapse from its sixth week, and not its fifth"
    with scenarios {
  with_new_book("press -d burr -d dent", () => {
    tally_weeks(1, 5, "press 1000 burr=40 dent=40")
    output_of("start 2024-W05 press burr new-die --units 3000")
    output_of("start 2024-W06 press dent soft-jaws --units 3000")
    tally_weeks(6, 6, "press 1000 burr=29 dent=40")
    tally_weeks(7, 8, "press 1000 burr=29 dent=29")
    output_of("adopt new-die")
    tally_weeks(9, 9, "press 1000 burr=36 dent=29")
    output_of("adopt soft-jaws")
    tally_weeks(10, 14, "press 1000 burr=36 dent=36")
    expect output_of("agenda") == """
      Agenda, with tallies up to 2024-W14

      READY TO BECOME STANDARD
        None.

      RELAPSES
      * new-die: burr at press
        new-die began in 2024-W05, and is standard.
          Baseline       40.0 per 1,000 (160 in 4,000)
          At first       29.0 per 1,000 (87 in 3,000), down 28%
          From 2024-W09  36.0 per 1,000 (216 in 6,000), down 10%
          Untouched      none with enough counts of this defect to compare with
          Verdict        The defects fell, but at least half of that gain has been lost.

      DEFECTS THAT SEEM TO HAVE MOVED DOWNSTREAM
        None.

      STANDARDS UNDER WATCH
      * soft-jaws: dent at press
        soft-jaws began in 2024-W06, and is standard.
          Baseline   40.0 per 1,000 (160 in 4,000)
          Since      33.4 per 1,000 (267 in 8,000), down 17%
          Lately     36.0 per 1,000 (108 in 3,000), down 10%
          Untouched  none with enough counts of this defect to compare with
          Verdict    There's no clear, lasting fall of a quarter or more.

      """
  })
}

test "a fix whose defects turn up at a busier station is under the moves" with scenarios {
  with_new_book("press paint -d burr -d dent", () => {
    tally_weeks(1, 5, "press 1000 burr=40 dent=40")
    tally_weeks(1, 5, "paint 5000 burr=10 dent=0")
    output_of("start 2024-W05 press burr new-die --units 3000")
    output_of("start 2024-W05 press dent soft-jaws --units 3000")
    tally_weeks(6, 8, "press 1000 burr=10 dent=10")
    tally_weeks(6, 8, "paint 5000 burr=40 dent=7")
    expect output_of("agenda") == """
      Agenda, with tallies up to 2024-W08

      READY TO BECOME STANDARD
      * soft-jaws: dent at press
        soft-jaws began in 2024-W05, and is on trial.
          Baseline   40.0 per 1,000 (160 in 4,000)
          Since      10.0 per 1,000 (30 in 3,000), down 75%
          Untouched  none with enough counts of this defect to compare with
          Verdict    The defects clearly fell, and have stayed down.
        To decide: adopt soft-jaws?

      RELAPSES
        None.

      DEFECTS THAT SEEM TO HAVE MOVED DOWNSTREAM
      * new-die: burr at press
        new-die began in 2024-W05, and is on trial.
          Baseline   40.0 per 1,000 (160 in 4,000)
          Since      10.0 per 1,000 (30 in 3,000), down 75%
          Untouched  none with enough counts of this defect to compare with
          At paint   8.0 per 1,000 (120 in 15,000), up from 2.0
          Verdict    The defects fell here, but rose further down the line.

      """
    expect_not_ready("new-die", "Defects that seem to have moved downstream")
  })
}

test "a move is seen while the fix's own station is idle, and isn't hidden by those weeks"
    with scenarios {
  with_new_book("press weld -d burr -d dent", () => {
    tally_weeks(1, 4, "press 1000 burr=40 dent=40")
    tally_weeks(5, 5, "press 1000 burr=25 dent=25")
    tally_weeks(6, 8, "press 1000 burr=10 dent=10")
    tally_weeks(9, 10, "press 0")
    tally_weeks(1, 4, "weld 1000 burr=10 dent=10")
    tally_weeks(5, 5, "weld 1000 burr=10 dent=25")
    tally_weeks(6, 8, "weld 1000 burr=10 dent=40")
    tally_weeks(9, 11, "weld 1000 burr=60 dent=10")
    output_of("start 2024-W05 press burr jig --units 3000")
    output_of("start 2024-W05 press dent guide --units 3000")
    expect output_of("agenda") == """
      Agenda, with tallies up to 2024-W11
      That week is missing from: press

      READY TO BECOME STANDARD
        None.

      RELAPSES
        None.

      DEFECTS THAT SEEM TO HAVE MOVED DOWNSTREAM
      * jig: burr at press
        jig began in 2024-W05, and is on trial.
          Baseline   40.0 per 1,000 (160 in 4,000)
          Since      10.0 per 1,000 (30 in 3,000), down 75%
          Untouched  none with enough counts of this defect to compare with
          At weld    60.0 per 1,000 (180 in 3,000), up from 10.0
          Verdict    The defects fell here, but rose further down the line.

      * guide: dent at press
        guide began in 2024-W05, and is on trial.
          Baseline   40.0 per 1,000 (160 in 4,000)
          Since      10.0 per 1,000 (30 in 3,000), down 75%
          Untouched  none with enough counts of this defect to compare with
          At weld    40.0 per 1,000 (120 in 3,000), up from 10.0
          Verdict    The defects fell here, but rose further down the line.

      """
    expect_not_ready("jig", "Defects that seem to have moved downstream")
  })
}

test "a move is still listed while a slower later station is a little high" with scenarios {
  with_new_book("press weld -d burr", () => {
    tally_weeks(1, 4, "press 3000 burr=120")
    tally_weeks(5, 5, "press 3000 burr=75")
    tally_weeks(6, 14, "press 3000 burr=30")
    tally_weeks(1, 4, "weld 1000 burr=10")
    tally_weeks(5, 5, "weld 1000 burr=35")
    tally_weeks(6, 11, "weld 1000 burr=60")
    tally_weeks(12, 14, "weld 1000 burr=17")
    output_of("start 2024-W05 press burr jig --units 9000")
    expect output_of("agenda") == """
      Agenda, with tallies up to 2024-W14

      READY TO BECOME STANDARD
        None.

      RELAPSES
        None.

      DEFECTS THAT SEEM TO HAVE MOVED DOWNSTREAM
      * jig: burr at press
        jig began in 2024-W05, and is on trial.
          Baseline   40.0 per 1,000 (480 in 12,000)
          Since      10.0 per 1,000 (270 in 27,000), down 75%
          Lately     10.0 per 1,000 (90 in 9,000), down 75%
          Untouched  none with enough counts of this defect to compare with
          At weld    45.7 per 1,000 (411 in 9,000), up from 10.0
          Verdict    The defects fell here, but rose further down the line.

      """
  })
}
