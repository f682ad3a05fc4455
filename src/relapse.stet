// Whether the defects fell and then came back, by a clear rise or by a slow fade.
//
// The code comes first. The spec functions after it define a relapse for the claims. They only look
// like copies: if the two were merged, one slip would change both.
import ./measure { Plan }
import ./rate { Change, Rate, rate_of, reaches }
import ./station { Reading }
import ./swing { Swing }
import ./week { Week }

// The defects fell from their baseline to `change.before`, and are at `change.after` since `since`.
pub data Relapse { since: Week, change: Change, is_only_possible: Bool }

// Tries each week as the one in which the defects came back, and takes the sharpest. An average
// over all the weeks would let a long good run hide a relapse for months.
pub fn Relapse.find(plan: Plan, results: [Reading], lately: Change, swing: Swing?) -> Relapse? {
  claim (result is not none) == has_come_back(plan, results, lately, swing)
  claim (result is some(relapse) and not relapse.is_only_possible)
    == has_surely_come_back(plan, results, lately, swing)

  (baseline, whole) = (lately.before, Rate.over(results))
  var earlier = Rate.over([]), found = List<Relapse>()
  for at, reading in results {
    invariant found.is_empty()
      == every tried in 0..at { not relapsed_at(plan, results, tried, lately, swing) }
    invariant (every relapse in found { relapse.is_only_possible })
      == every tried in 0..at { not surely_relapsed_at(plan, results, tried, lately, swing) }

    prove earlier == rate_of(results[..at])
    gain = Change { before: baseline, after: earlier }
    change = Change { before: earlier, after: whole.minus(earlier) }
    prove change.after == rate_of(results[at..])

    // A short good run may be too little for any later weeks to be a clear rise from it.
    is_faded = makes_two_trials(plan, change.after.units, results.size - at)
      and not Change { before: baseline, after: change.after }.fell_by_a_quarter()
    if gain.is_fall_beyond(swing)
        and (change.is_clear_rise() or is_faded)
        and is_half_lost(gain, change.after) {
      began_earlier = change.after.units > lately.after.units
      is_over = began_earlier and lately.is_clear_fall() and not is_half_lost(gain, lately.after)
      is_only_possible = not is_faded and not change.is_rise_beyond(swing)
      if not is_over {
        found.push(Relapse { since: reading.week, change, is_only_possible })
      }
    }

    earlier = earlier.plus(reading)
  }

  // The sharpest rise may be within the swing, while another week begins a fade.
  sharpest = try found.max_by(relapse => relapse.change.score())
  Relapse { ..sharpest, is_only_possible: found.all(relapse => relapse.is_only_possible) }
}

fn makes_two_trials(plan: Plan, units: Int, weeks: Int) -> Bool {
  units >= 2 * plan.required_units and weeks >= 2 * plan.required_weeks
}

fn is_half_lost(gain: Change, now: Rate) -> Bool {
  reaches(2.0 * now.per_unit(), gain.before.per_unit() + gain.after.per_unit())
}

spec fn is_halfway_back(gain: Change, now: Rate) -> Bool {
  gain.has_units()
    and now.units > 0
    and reaches(2.0 * now.per_unit(), gain.before.per_unit() + gain.after.per_unit())
}

// These weeks make two whole trials, and together aren't down a quarter from the baseline.
spec fn has_faded(plan: Plan, baseline: Rate, weeks: [Reading]) -> Bool {
  rate_of(weeks).units >= 2 * plan.required_units
    and weeks.size >= 2 * plan.required_weeks
    and not Change { before: baseline, after: rate_of(weeks) }.is_down_a_quarter()
}

// The defects had clearly fallen before this week, and have clearly risen or faded since, at least
// halfway back to the baseline. Only a whole trial of later weeks can show that that's over.
spec fn came_back_at(plan: Plan, results: [Reading], at: Int, lately: Change) -> Bool {
  require 0 <= at <= results.size

  (earlier, since) = (rate_of(results[..at]), rate_of(results[at..]))
  gain = Change { before: lately.before, after: earlier }
  gain.is_clear_fall()
    and (Change { before: earlier, after: since }.is_clear_rise()
      or has_faded(plan, lately.before, results[at..]))
    and is_halfway_back(gain, since)
    and (since.units <= lately.after.units
      or not lately.is_clear_fall()
      or is_halfway_back(gain, lately.after))
}

// All that swing asks of a relapse is that the fall before it was beyond the swing.
spec fn relapsed_at(
  plan: Plan,
  results: [Reading],
  at: Int,
  lately: Change,
  swing: Swing?,
) -> Bool {
  require 0 <= at <= results.size

  came_back_at(plan, results, at, lately)
    and Change { before: lately.before, after: rate_of(results[..at]) }.is_fall_beyond(swing)
}

pub spec fn has_come_back(plan: Plan, results: [Reading], lately: Change, swing: Swing?) -> Bool {
  any at in 0..results.size { relapsed_at(plan, results, at, lately, swing) }
}

// A relapse that ordinary swing can't explain. A fade needs no rise, so it always is one.
spec fn surely_relapsed_at(
  plan: Plan,
  results: [Reading],
  at: Int,
  lately: Change,
  swing: Swing?,
) -> Bool {
  require 0 <= at <= results.size

  rise = Change { before: rate_of(results[..at]), after: rate_of(results[at..]) }
  relapsed_at(plan, results, at, lately, swing)
    and (rise.is_rise_beyond(swing) or has_faded(plan, lately.before, results[at..]))
}

pub spec fn has_surely_come_back(
  plan: Plan,
  results: [Reading],
  lately: Change,
  swing: Swing?,
) -> Bool {
  any at in 0..results.size { surely_relapsed_at(plan, results, at, lately, swing) }
}
