// Entering and correcting tallies, by hand and from a sheet.
import server/scenarios { read_file, run_command, write_file }
import /src/main { expect_refusal, output_of, tally_weeks, with_book, with_new_book }

test "a tally can be repeated, but only changed on purpose" with scenarios {
  with_book(() => {
    saved = read_file("circle.json")
    expect output_of("tally 2020-01-03 Weld 1000 dent=0 BURR=40") == "Entered 2020-W01 at weld.\n"
    expect read_file("circle.json") == saved
    expect_refusal(
      "tally 2020-W01 weld 1000 burr=4",
      "weld already has a different tally for 2020-W01. To replace it, add --correct",
    )
    output_of("tally 2020-W01 weld 1000 burr=4 --correct")
    output_of("tally 2020-W01 weld 1000 burr=4")
    output_of("erase 2020-W01 weld")
    expect_refusal("erase 2020-W01 weld", "weld has no tally for 2020-W01")
  })
}

test "correcting a week doesn't invent a count for a defect that was added since" with scenarios {
  with_book(() => {
    output_of("defect chip")
    output_of("tally 2020-W01 weld 900 burr=40 --correct")
    expect output_of("sheet") == "week,station,units,burr,dent,chip\n2020-W01,weld,900,40,0,n/a\n"
  })
}

test "correcting a week's dents keeps its burrs, so a useless measure isn't offered"
    with scenarios {
  with_new_book("press -d burr -d dent", () => {
    tally_weeks(1, 8, "press 1000 burr=40 dent=3")
    output_of("start 2024-W05 press burr poster --units 3000")
    expect output_of("tally 2024-W08 press 1000 dent=5 --correct") == "Entered 2024-W08 at press.\n"
    expect output_of("sheet").ends_with("2024-W07,press,1000,40,3\n2024-W08,press,1000,40,5\n")
    expect output_of("show poster").starts_with("NOT SHOWN TO WORK\n")
  })
}

test "a week's units are only corrected to zero along with its defects" with scenarios {
  with_book(() => {
    expect_refusal(
      "tally 2020-W01 weld 0 dent=0 --correct",
      "a week with no units can't have defects",
    )
    output_of("tally 2020-W01 weld 0 burr=0 --correct")
    expect output_of("sheet") == "week,station,units,burr,dent\n2020-W01,weld,0,0,0\n"
  })
}

test "in a first tally, or one without --correct, a defect that's left out is zero" with scenarios {
  with_book(() => {
    expect_refusal(
      "tally 2020-W01 weld 1000 dent=0",
      "weld already has a different tally for 2020-W01. To replace it, add --correct",
    )
    output_of("tally 2020-W02 weld 900 dent=2{each("", " --correct")}")
    expect output_of("sheet").ends_with("2020-W01,weld,1000,40,0\n2020-W02,weld,900,0,2\n")
  })
}

test "a slip in a tally is refused" with scenarios {
  with_book(() => {
    expect_refusal(
      "tally 2020-W02 weld 9 burrs=1",
      "there's no defect called burrs. The book has: burr, dent",
    )
    expect_refusal("tally 2020-W02 weld 9 burr=1 Burr=2", "burr is counted twice")
    expect_refusal("tally 2020-W02 weld 0 burr=1", "a week with no units can't have defects")
    expect_refusal("tally 2200-W02 weld 9", "2200-W02 hasn't begun yet")
    for counts in ["-1", "1000000000001", "9 burr", "9 burr=-1", "9 =1"] {
      expect run_command("tally 2020-W02 weld {counts}").exit_code == 2
    }
  })
}

// The simulated clock starts in 2027-W09.
test "this week's units can be entered, but not next week's" with scenarios {
  with_book(() => {
    output_of("tally 2027-W09 weld 9")
    output_of("start 2027-W09 weld burr jig --units 9")
    for command in [
      "tally 2027-W10 weld 9",
      "start 2027-W10 weld burr oil --units 9",
      "stop 2027-W10 jig",
    ] {
      expect_refusal(command, "2027-W10 hasn't begun yet")
    }
  })
}

test "stations and defects can be added later, once each" with scenarios {
  with_book(() => {
    output_of("station pack")
    output_of("station grind --before paint")
    output_of("defect chip")
    output_of("tally 2020-W02 grind 9 chip=1")
    expect_refusal(
      "tally 2020-W02 wled 9",
      "there's no station called wled. The book has: press, weld, grind, paint, pack",
    )
    expect_refusal("station Pack", "there's already a station called pack")
    expect_refusal("defect chip", "there's already a defect called chip")
  })
}

test "a sheet tells a blank from a defect that wasn't counted, and reads back" with scenarios {
  with_book(() => {
    write_file(
      "in.csv",
      "\u{feff}Week;Station;Units;Dent\r\n2020-01-08;paint;700;\r\n2020-W02;Press; 800;3\r\n",
    )
    expect output_of("enter in.csv") == "Entered 2 tallies.\n"
    printed = """
      week,station,units,burr,dent
      2020-W01,weld,1000,40,0
      2020-W02,press,800,n/a,3
      2020-W02,paint,700,n/a,0

      """
    expect output_of("sheet") == printed
    write_file("in.csv", printed)
    expect output_of("enter in.csv") == "Entered 3 tallies.\n"
    expect output_of("sheet") == printed
  })
}

test "a sheet that corrects one defect keeps the others" with scenarios {
  with_book(() => {
    write_file("in.csv", "week,station,units,dent\n2020-W01,weld,1000,7\n")
    output_of("enter in.csv --correct")
    expect output_of("sheet") == "week,station,units,burr,dent\n2020-W01,weld,1000,40,7\n"
  })
}

test "a sheet with one bad line enters nothing" with scenarios {
  good = "week,station,units,burr\n2020-W02,weld,9,1\n"
  with_book(() => {
    for (text, message) in [
      ("{good}2020-W02,weld,9,1", "line 3: weld has two rows for 2020-W02"),
      ("{good}2020-W03,weld,,1", "line 3: '' isn't a whole number from 0 to a trillion"),
      ("{good}3,weld,9,1", "line 3: '3' isn't a week, such as 2025-W09 or 2025-02-26"),
      ("{good}2200-W03,weld,9,1", "line 3: 2200-W03 hasn't begun yet"),
      ("{good}2020-W03,weld,9", "line 3: the header has 4 cells, but this row has 3"),
      ("{good}2020-W03,weld,1,200,1", "line 3: the header has 4 cells, but this row has 5"),
      ("week,station,units,burr,burr", "line 1: burr is counted twice"),
      ("week,station,units,burr,Burr", "line 1: burr is counted twice"),
      ("\n\nweek,station,units,burr,burr", "line 3: burr is counted twice"),
      ("", "line 1: the first three columns must be week, station and units"),
    ] {
      write_file("in.csv", text)
      expect_refusal("enter in.csv", message)
    }
  })
}

test "a sheet that breaks off inside a cell enters nothing" with scenarios {
  with_book(() => {
    saved = read_file("circle.json")
    write_file("in.csv", "week,station,units,burr\n2020-W02,weld,9,1\n2020-W03,\"we")
    expect run_command("enter in.csv").exit_code == 1
    expect read_file("circle.json") == saved
  })
}
