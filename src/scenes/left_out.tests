// Leaving a station out of a measure's comparison, and putting it back.
import json
import server/scenarios { check_concurrent, read_file, write_file }
import /src/main { expect_not_ready, expect_refusal, output_of, saved_book, with_new_book }

// Jig and guide cut press's burrs and dents, and so those that reach inspect and pack. The book is
// as it was saved before stations could be left out.
fn with_echoing_line(scene: fn()) {
  var rows = "week,station,units,burr,dent\n"
  for (station, usual, later) in [
    ("press", "40,40", "10,10"),
    ("weld", "5,0", "5,0"),
    ("inspect", "30,8", "6,2"),
    ("pack", "10,0", "2,0"),
  ] {
    for week in 1..=4 { rows += "2024-W{week},{station},1000,{usual}\n" }
    for week in 6..=8 { rows += "2024-W{week},{station},1000,{later}\n" }
  }

  with_new_book("press weld inspect pack -d burr -d dent", () => {
    write_file("in.csv", rows)
    output_of("enter in.csv")
    output_of("start 2024-W05 press burr jig --units 3000")
    output_of("start 2024-W05 press dent guide --units 3000")
    older = json.encode(saved_book()).replace(`,"left_out":[]`, "")
    expect not older.contains("left_out")
    write_file("circle.json", older)
    scene()
  })
}

test "a fix is ready while its echoes are left out, and another measure is as it was"
    with scenarios {
  guide = """
    * guide: dent at press
      guide began in 2024-W05, and is on trial.
        Baseline   40.0 per 1,000 (160 in 4,000)
        Since      10.0 per 1,000 (30 in 3,000), down 75%
        Untouched  down 75% at inspect
        Verdict    The defects fell, but not clearly more than at untouched stations.
    """
  with_echoing_line(() => {
    expect output_of("exclude jig pack") == "Left pack out of the comparison for jig.\n"
    expect output_of("exclude jig inspect") == "Left inspect out of the comparison for jig.\n"
    expect output_of("agenda") == """
      Agenda, with tallies up to 2024-W08

      READY TO BECOME STANDARD
      * jig: burr at press
        jig began in 2024-W05, and is on trial.
          Baseline   40.0 per 1,000 (160 in 4,000)
          Since      10.0 per 1,000 (30 in 3,000), down 75%
          Untouched  unchanged at weld
          Left out   inspect, pack
          Verdict    The defects clearly fell, and have stayed down.
        To decide: adopt jig?

      RELAPSES
        None.

      DEFECTS THAT SEEM TO HAVE MOVED DOWNSTREAM
        None.

      CANNOT BE TOLD APART FROM ANOTHER CHANGE
      {guide}

      """
    expect output_of("include jig inspect") == "Put inspect back in the comparison for jig.\n"
    expect output_of("agenda") == """
      Agenda, with tallies up to 2024-W08

      READY TO BECOME STANDARD
        None.

      RELAPSES
        None.

      DEFECTS THAT SEEM TO HAVE MOVED DOWNSTREAM
        None.

      CANNOT BE TOLD APART FROM ANOTHER CHANGE
      * jig: burr at press
        jig began in 2024-W05, and is on trial.
          Baseline   40.0 per 1,000 (160 in 4,000)
          Since      10.0 per 1,000 (30 in 3,000), down 75%
          Untouched  down 69% at weld, inspect
          Left out   pack
          Verdict    The defects fell, but not clearly more than at untouched stations.

      {guide}

      """
    expect_refusal("exclude jig press", "press is jig's own station")
    expect output_of("exclude guide inspect") == "Left inspect out of the comparison for guide.\n"
    expect output_of("adopt guide") == "Now standard: guide.\n"
  })
}

test "leaving a station out again, or putting it back again, changes nothing" with scenarios {
  with_echoing_line(() => {
    printed = output_of("agenda")
    for command in ["exclude jig inspect", "include JIG Inspect"] {
      (said, saved) = (output_of(command), read_file("circle.json"))
      expect output_of(command) == said
      expect read_file("circle.json") == saved
    }

    expect output_of("agenda") == printed
  })
}

test "exclude and include refuse the same slips, in the same order" with scenarios {
  with_echoing_line(() => {
    verb = each("exclude", "include")
    expect_refusal("{verb} jog saw", "there's no measure called jog. The book has: jig, guide")
    expect_refusal("{verb} jig press", "press is jig's own station")
    output_of("exclude jig pack")
    output_of("stop 2024-W08 jig")
    output_of("start 2024-W08 press burr slip --units 10")
    output_of("cancel slip")
    for name in ["jig", "slip"] {
      expect_refusal(
        "{verb} {name} saw",
        "there's no station called saw. The book has: press, weld, inspect, pack",
      )
      for station in ["press", "weld", "pack"] {
        expect_refusal("{verb} {name} {station}", "{name} is no longer in place")
      }
    }
  })
}

test "a station stays out through adopt, stop, unstop and later weeks" with scenarios {
  with_echoing_line(() => {
    for station in ["inspect", "pack"] { output_of("exclude jig {station}") }
    for command in ["adopt jig", "stop 2024-W08 jig", "unstop jig"] { output_of(command) }
    for station in ["press", "inspect"] { output_of("tally 2024-W09 {station} 1000 burr=1") }
    expect output_of("show jig").contains(
      "unchanged at weld, and down 75% here in the same weeks\n    Left out   inspect, pack\n"
    )
    expect output_of("adopt jig") == "Now standard: jig.\n"
  })
}

test "putting a station back changes a standard's verdict, but it stays standard" with scenarios {
  with_echoing_line(() => {
    for command in ["exclude guide inspect", "adopt guide", "include guide inspect"] {
      output_of(command)
    }

    printed = output_of("show guide")
    expect printed.starts_with("STANDARDS UNDER WATCH\n")
    expect printed.contains("down 75% at inspect\n    Verdict    The defects fell, but not clearly")
  })
}

test "fixes that overlap each need their echoes left out, and still share the credit"
    with scenarios {
  with_echoing_line(() => {
    output_of("start 2024-W05 press dent poster --units 3000")
    output_of("exclude guide inspect")
    expect_not_ready("guide", "Cannot be told apart from another change")
    output_of("exclude poster inspect")
    expect output_of("adopt guide") == "Now standard: guide + poster.\n"
  })
}

test "a choice of stations isn't lost to another, or missed by an adoption just then"
    with scenarios {
  with_echoing_line(() => {
    output_of("exclude guide inspect")
    check_concurrent("include guide inspect", each("exclude guide pack", "adopt guide"))
  })
}
