// A line whose counts swing more than chance explains.
import json
import server/scenarios { write_file }
import /src/main { expect_not_ready, output_of, saved_book, with_new_book }

// Up to 2024-W29, press had as many of each defect, and paint had only dents.
const usual_at_press: List<Int> = [
  200, 10, 100, 120, 85, 110, 75, 105, 130, 95, 160, 115, 100, 70, 110, 125, 90, 52, 80, 120, 95,
  110, 75, 100, 115, 85, 120, 80, 100,
]

const usual_at_paint: List<Int> = [
  50, 50, 45, 65, 40, 55, 70, 45, 35, 60, 50, 65, 40, 55, 35, 60, 70, 45, 55, 40, 60, 35, 65, 50,
  60, 40, 55, 45, 50,
]

// As it was saved before swings were measured.
const old_pad = `{"plan":{"name":"old-pad","station":"press","defect":"scuff","started":"2024-W29",`
  + `"required_units":3000,"required_weeks":3},"baseline":{"own":[`
  + `{"week":"2024-W25","units":1000,"defects":115},{"week":"2024-W26","units":1000,"defects":85},`
  + `{"week":"2024-W27","units":1000,"defects":120},{"week":"2024-W28","units":1000,"defects":80}],`
  + `"others":{"paint":[`
  + `{"week":"2024-W25","units":1000,"defects":0},{"week":"2024-W26","units":1000,"defects":0},`
  + `{"week":"2024-W27","units":1000,"defects":0},{"week":"2024-W28","units":1000,"defects":0}]}},`
  + `"status":"on_trial","has_withdrawn_results":false}`

fn with_swinging_line(scene: fn()) {
  var rows = "week,station,units,burr,dent,chip,crack,scuff\n"
  for at, n in usual_at_press {
    week = at + 1
    units = match week {
      11 => 2000
      18 => 500
      else => 1000
    }

    rows += "2024-W{week},press,{units},{n},{n},{n},{n},{n}\n"
    rows += "2024-W{week},paint,1000,0,{usual_at_paint[at]},0,0,0\n"
  }

  for week in 30..=36 {
    (burrs, cracks) = (if week < 34 { 50 } else { 76 }, if week < 31 { 38 } else { 76 })
    rows += "2024-W{week},press,1000,{burrs},40,74,{cracks},{burrs}\n"
    rows += "2024-W{week},paint,1000,0,68,0,0,0\n"
  }

  with_new_book("press paint -d burr -d dent -d chip -d crack -d scuff", () => {
    write_file("in.csv", rows)
    output_of("enter in.csv")
    older = json.encode(saved_book()).replace(`"measures":[]`, `"measures":[` + old_pad + "]")
    write_file("circle.json", older)
    scene()
  })
}

test "a preview says that a short trial after five weeks could show nothing" with scenarios {
  with_swinging_line(() => {
    expect output_of("start 2024-W06 press burr jig --units 20 --preview") == """
      Would start jig. Its baseline would be frozen at 315 burr in 4,000 units, over 4 weeks.
      Its swing is unmeasured.
      In 20 units, no fall would be clear.

      """
  })
}

test "the agenda allows for each new measure's frozen swing, and for none in an older one"
    with scenarios {
  with_swinging_line(() => {
    swing = "Its swing is 2.5 times chance, over 26 weeks.\n"
    for (defect, name) in [("burr", "jig"), ("dent", "guide"), ("chip", "poster")] {
      expect output_of("start 2024-W29 press {defect} {name} --units 3000")
        == "Started {name}. Its baseline is frozen at 400 {defect} in 4,000 units, over 4 weeks.\n"
          + "{swing}In 3,000 units, a fall of 40% or more would be clear.\n"
    }

    expect output_of("start 2024-W29 press crack anneal --units 3000 --baseline-weeks 8")
      == "Started anneal. Its baseline is frozen at 780 crack in 8,000 units, over 8 weeks.\n"
        + "{swing}In 3,000 units, a fall of 37% or more would be clear.\n"
    expect output_of("tally 2024-W15 press 1000 burr=900 --correct")
      == "Entered 2024-W15 at press.\n"
    expect output_of("agenda") == """
      Agenda, with tallies up to 2024-W36

      READY TO BECOME STANDARD
        None.

      RELAPSES
      * old-pad: scuff at press
        old-pad began in 2024-W29, and is on trial.
          Baseline       100.0 per 1,000 (400 in 4,000)
          At first       50.0 per 1,000 (200 in 4,000), down 50%
          From 2024-W34  76.0 per 1,000 (228 in 3,000), down 24%
          Untouched      none with enough counts of this defect to compare with
          Verdict        The defects fell, but at least half of that gain has been lost.

      * anneal: crack at press
        anneal began in 2024-W29, and is on trial.
          Baseline       97.5 per 1,000 (780 in 8,000)
          Swing          2.5 times chance, over 26 weeks
          At first       38.0 per 1,000 (38 in 1,000), down 61%
          From 2024-W31  76.0 per 1,000 (456 in 6,000), down 22%
          Untouched      none with enough counts of this defect to compare with
          Verdict        The defects fell, but at least half of that gain has been lost.

      DEFECTS THAT SEEM TO HAVE MOVED DOWNSTREAM
        None.

      POSSIBLE RELAPSES AND MOVES
      * jig: burr at press
        jig began in 2024-W29, and is on trial.
          Baseline       100.0 per 1,000 (400 in 4,000)
          Swing          2.5 times chance, over 26 weeks
          At first       50.0 per 1,000 (200 in 4,000), down 50%
          From 2024-W34  76.0 per 1,000 (228 in 3,000), down 24%
          Untouched      none with enough counts of this defect to compare with
          Verdict        The defects may have come back, or it may be ordinary swing.

      * guide: dent at press
        guide began in 2024-W29, and is on trial.
          Baseline   100.0 per 1,000 (400 in 4,000)
          Swing      2.5 times chance, over 26 weeks
          Since      40.0 per 1,000 (280 in 7,000), down 60%
          Lately     40.0 per 1,000 (120 in 3,000), down 60%
          Untouched  none with enough counts of this defect to compare with
          At paint   68.0 per 1,000 (204 in 3,000), up from 50.0, swing 2.2
          Verdict    The defects may have moved, or it may be ordinary swing.

      NOT SHOWN TO WORK
      * poster: chip at press
        poster began in 2024-W29, and is on trial.
          Baseline   100.0 per 1,000 (400 in 4,000)
          Swing      2.5 times chance, over 26 weeks
          Since      74.0 per 1,000 (518 in 7,000), down 26%
          Lately     74.0 per 1,000 (222 in 3,000), down 26%
          Untouched  none with enough counts of this defect to compare with
          Verdict    The defects fell, but not beyond the ordinary swing.

      """
    expect_not_ready("guide", "Possible relapses and moves")
  })
}
