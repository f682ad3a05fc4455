// Whether a fall may only be the end of one bad week in the baseline.
import ./rate { Change, Rate, rate_of }
import ./station { Reading }

// A circle is likeliest to start a measure just after a bad week, which may have ended by itself.
// A baseline of one week has no others, and nothing is a clear rise over those.
pub fn only_ends_bad_week(baseline: [Reading], since: Rate) -> Bool {
  claim result == rests_on_one_week(baseline, since)

  at = baseline.find_max_by(week => Rate.of(week).per_unit()) else return false
  worst = Rate.of(baseline[at])
  others = Rate.over(baseline).minus(worst)
  Change { before: others, after: worst }.is_clear_rise()
    and not Change { before: others, after: since }.is_clear_fall()
}

// The baseline's worst week is a clear rise over its others, and `since` is no clear fall from
// them. This checks `only_ends_bad_week`, so the two are kept apart.
pub spec fn rests_on_one_week(baseline: [Reading], since: Rate) -> Bool {
  worst = baseline.find_max_by(week => F64(week.defects) / F64(week.units)) else return false
  others = rate_of(baseline[..worst] + baseline[worst + 1..])
  Change { before: others, after: rate_of([baseline[worst]]) }.is_clear_rise()
    and not Change { before: others, after: since }.is_clear_fall()
}
