// Whether a fall may only be the end of an earlier measure that did harm.
import ./measure { Measure }
import ./name { Name }
import ./rate { Change, Rate }
import ./station { Reading }

// The defects were at `before` until this measure began.
pub data Setback { measure: Name, before: Rate }

fn ran_in_baseline(earlier: Measure, measure: Measure) -> Bool {
  earlier.plan.station == measure.plan.station
    and earlier.plan.defect == measure.plan.defect
    and measure.baseline.own.any(reading => {
      earlier.plan.started.index <= reading.week.index and earlier.lasts_until(reading.week)
    })
}

// A stopped measure that raised this one's baseline. Its end doesn't explain a fall that came while
// it still ran, or one to clearly below where it began, if that fall is beyond the swing.
pub fn Setback.behind(measures: [Measure], measure: Measure, results: [Reading]) -> Setback? {
  (baseline, swing) = (Rate.over(measure.baseline.own), measure.baseline.swing)
  for earlier in measures {
    if earlier.is_in_place() or not ran_in_baseline(earlier, measure) { continue }

    before = Rate.over(earlier.baseline.own)
    shared = Rate.over(results.filter(reading => earlier.lasts_until(reading.week)))
    did_harm = Change { before, after: baseline }.is_clear_rise()
    fell_sooner = Change { before: baseline, after: shared }.is_fall_beyond(swing)
    fell_further = Change { before, after: Rate.over(results) }.is_fall_beyond(swing)
    if did_harm and not fell_sooner and not fell_further {
      return Setback { measure: earlier.plan.name, before }
    }
  }

  none
}
