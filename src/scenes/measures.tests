// Starting, stopping and canceling measures, and what that does to those that overlap.
import json
import server/scenarios { CommandResult, read_file, run_command, write_file }
import /src/main {
  expect_not_ready, expect_refusal, output_of, saved_book, tally_weeks, with_book, with_jig_started,
  with_new_book, with_two_ready_fixes,
}

test "a baseline is the latest working weeks before the start, whatever happens to them"
    with scenarios {
  with_book(() => {
    output_of("tally 2020-W05 weld 1 burr=1")
    output_of("tally 2020-W03 weld 300 burr=30")
    output_of("tally 2020-W04 weld 0")
    output_of("tally 2020-W02 weld 2000 burr=2")
    output_of("tally 2020-W02 press 70 burr=7")
    expect output_of("start 2020-W05 weld burr jig --units 10 --baseline-weeks 2")
      == "Started jig. Its baseline is frozen at 32 burr in 2,300 units, over 2 weeks.\n"
        + "Its swing is unmeasured.\nIn 10 units, no fall would be clear.\n"
        + "It won't be compared with paint, which has no counts for those weeks.\n"
    frozen = saved_book().measures[0].baseline
    for command in [
      "tally 2020-W03 weld 300 burr=99 --correct",
      "tally 2020-W03 press 300 burr=99",
      "erase 2020-W02 weld",
      "erase 2020-W02 press",
      "station saw --before press",
      "stop 2020-W06 jig",
      "unstop jig",
      "cancel jig",
    ] {
      output_of(command)
      expect saved_book().measures[0].baseline == frozen
    }

    expect_refusal("start 2020-W05 weld burr jig --units 1", "there's already a measure called jig")
  })
}

test "a measure only starts without a baseline if it asks to" with scenarios {
  with_book(() => {
    expect_refusal(
      "start 2020-W01 weld burr jig --units 10",
      "weld has no count of burr from before 2020-W01. Enter those weeks first, or add"
        + " --baseline-weeks 0 to record a measure that can never be judged",
    )
    expect run_command("start 2020-W02 weld burr jig --units 0").exit_code == 2
    expect output_of("start 2020-W01 weld burr jig --units 10 --baseline-weeks 0")
      == "Started jig. Its baseline is frozen at 0 burr in 0 units, over 0 weeks.\n"
  })
}

test "a preview prints or refuses what start would, and saves nothing" with scenarios {
  with_book(() => {
    output_of("start 2020-W02 weld dent oil --units 10")
    saved = read_file("circle.json")
    command = each(
      "start 2020-W02 weld burr jig --units 1000",
      "start 2020-W02 weld burr jig --units 1000 --baseline-weeks 0",
      "start 2020-W01 weld burr jig --units 1000",
      "start 2200-W01 weld burr jig --units 1000",
      "start 2020-W02 wled burr jig --units 1000",
      "start 2020-W02 weld chip jig --units 1000",
      "start 2020-W02 weld burr oil --units 1000",
    )

    preview = run_command("{command} --preview")
    expect read_file("circle.json") == saved
    real = run_command(command)
    stdout =
      real.stdout.replace("Started jig. Its baseline is", "Would start jig. Its baseline would be")
    expect preview == CommandResult { ..real, stdout }
  })
}

test "a measure that has results can be stopped, but not struck out" with scenarios {
  with_jig_started(() => {
    output_of("start 2020-W02 weld dent slip --units 10")
    output_of("cancel slip")
    expect_refusal("stop 2020-W02 slip", "slip was canceled")
    output_of("tally 2020-W03 weld 9")
    expect_refusal("cancel jig", "jig already has results, so it can only be stopped")
    expect_refusal("unstop jig", "jig isn't stopped")
    expect_refusal("stop 2020-W01 jig", "jig only began in 2020-W02")
    expect output_of("stop 2020-W02 jig") == "Stopped jig after 2020-W02.\n"
  })
}

test "taking a measure's results out doesn't let it be struck out" with scenarios {
  with_two_ready_fixes(() => {
    write_file("in.csv", "week,station,units,burr\n2020-W03,weld,1000,n/a\n")
    output_of(
      each(
        "erase 2020-W03 weld",
        "tally 2020-W03 weld 0 burr=0 --correct",
        "enter in.csv --correct",
      )
    )
    expect_refusal(
      "cancel training",
      "training had results that were since erased or corrected, so it can only be stopped",
    )
    output_of("tally 2020-W03 weld 1000 burr=1 --correct")
    expect output_of("agenda").contains("To decide: adopt jig + training?\n")
  })
}

test "erasing a tally that never counted toward a measure leaves it free to cancel" with scenarios {
  with_jig_started(() => {
    for (place, units) in [("2020-W02 weld", 9), ("2020-W03 press", 9), ("2020-W03 weld", 0)] {
      output_of("tally {place} {units}")
      output_of("erase {place}")
    }

    expect output_of("cancel jig") == "Canceled jig.\n"
  })
}

test "a book from before withdrawals were noted still keeps its measures" with scenarios {
  with_jig_started(() => {
    output_of("tally 2020-W03 weld 9")
    older = json.encode(saved_book()).replace(`,"has_withdrawn_results":false`, "")
    expect not older.contains("withdrawn")
    write_file("circle.json", older)
    output_of("erase 2020-W03 weld")
    expect_refusal(
      "cancel jig",
      "jig had results that were since erased or corrected, so it can only be stopped",
    )
  })
}

test "stopping a measure doesn't hand the weeks that it shared to the other" with scenarios {
  with_two_ready_fixes(() => {
    output_of("stop 2020-W03 jig")
    expect_not_ready("training", "Cannot be told apart from another change")
  })
}

test "a fix that outlasted another isn't announced alone" with scenarios {
  with_two_ready_fixes(() => {
    output_of("stop 2020-W03 jig")
    output_of("tally 2020-W04 weld 1000 burr=1")
    expect output_of("adopt training")
      == "Now standard: training.\nThe credit is shared by jig + training, which overlap.\n"
  })
}

test "a fix waits for a whole trial without a stopped measure, and then shares the credit"
    with scenarios {
  with_new_book("press -d burr", () => {
    tally_weeks(1, 5, "press 1000 burr=40")
    tally_weeks(6, 8, "press 1000 burr=10")
    for name in ["jig", "training"] { output_of("start 2024-W05 press burr {name} --units 3000") }
    output_of("stop 2024-W06 training")
    expect output_of("agenda") == """
      Agenda, with tallies up to 2024-W08

      READY TO BECOME STANDARD
        None.

      RELAPSES
        None.

      DEFECTS THAT SEEM TO HAVE MOVED DOWNSTREAM
        None.

      CANNOT BE TOLD APART FROM ANOTHER CHANGE
      * jig + training: burr at press
        These overlap and cannot be told apart, so none of them gets sole credit.
        jig began in 2024-W05, and is on trial.
          Baseline   40.0 per 1,000 (160 in 4,000)
          Since      10.0 per 1,000 (30 in 3,000), down 75%
          Untouched  none with enough counts of this defect to compare with
          Verdict    The defects clearly fell, and have stayed down.
        training began in 2024-W05, and stopped after 2024-W06.
        Still needed: a whole trial of jig without training.

      """
    expect output_of("tally 2024-W09 press 1000 burr=10") == "Entered 2024-W09 at press.\n"
    expect output_of("adopt jig")
      == "Now standard: jig.\nThe credit is shared by jig + training, which overlap.\n"
  })
}

// Jig began in 2024-W05 and poster in W06, and they're offered together.
fn with_jig_and_poster(scene: fn()) {
  with_new_book("press -d burr", () => {
    tally_weeks(1, 6, "press 1000 burr=40")
    output_of("start 2024-W05 press burr jig --units 3000")
    output_of("start 2024-W06 press burr poster --units 3000")
    tally_weeks(7, 10, "press 1000 burr=10")
    expect output_of("agenda").contains("To decide: adopt jig + poster?\n")
    scene()
  })
}

test "a mistyped stop doesn't give the other measure sole credit" with scenarios {
  with_jig_and_poster(() => {
    expect_refusal(
      "stop 2024-W05 jig",
      "jig would no longer overlap poster. If 2024-W05 really was its last week, add --correct",
    )
    expect output_of("stop 2024-W05 jig --correct")
      == "Stopped jig after 2024-W05.\nIt no longer overlaps poster.\n"
    expect output_of("agenda").contains("To decide: adopt poster?\n")
  })
}

test "a stop names just those with results that it would leave, in the order entered"
    with scenarios {
  with_jig_and_poster(() => {
    for (week, name) in [(8, "oil"), (10, "untried"), (5, "clamp"), (7, "brush")] {
      output_of("start 2024-W{week} press burr {name} --units 3000")
    }

    expect output_of("stop 2024-W10 jig --correct") == "Stopped jig after 2024-W10.\n"
    expect_refusal(
      "stop 2024-W05 jig",
      "jig would no longer overlap poster + oil + brush. If 2024-W05 really was its last week,"
        + " add --correct",
    )
    expect_refusal("stop 2024-W04 jig --correct", "jig only began in 2024-W05")
    expect output_of("stop 2024-W05 jig --correct")
      == "Stopped jig after 2024-W05.\nIt no longer overlaps poster + oil + brush.\n"
  })
}
