// Sets a measure's own station beside one other, week by week, so that it doesn't matter which of
// them was busier in the better weeks.
import ./name { Name }
import ./rate { Rate, reaches }
import ./station { Reading }

// A week that both stations counted.
pub data Pair { own: Reading, other: Reading }

// Those weeks of the baseline, or those since, and each station's rate over them.
pub data Period { pairs: List<Pair>, own: Rate, other: Rate }

pub fn Period.of(take pairs: List<Pair>) -> Period {
  own = Rate.over(pairs.map(pair => pair.own))
  other = Rate.over(pairs.map(pair => pair.other))
  Period { pairs, own, other }
}

// `station` is the other one.
pub data Comparison { station: Name, baseline: Period, since: Period }

// Without both of these there's nothing to compare, so the other methods assume them.
pub fn Comparison.has_counts(self) -> Bool {
  @baseline.other.defects > 0 and @since.other.units > 0
}

// The defects that the other station would have had since, at its baseline rate.
pub fn Comparison.expected_defects(self) -> F64 {
  @baseline.other.per_unit() * F64(@since.other.units)
}

// What the other station's rate would have been multiplied by, had the two outputs kept pace.
// Weighting the weeks by one station's output makes too much of a week in which its partner made
// little, so this tries both, and takes the smaller fall.
pub fn Comparison.weekly_factor(self) -> F64 {
  max(
    @since.by_own_output() / @baseline.by_own_output(),
    @since.by_other_output() / @baseline.by_other_output(),
  )
}

// The other station's weekly rates, averaged by the own station's output. A week in which it would
// expect less than one defect says nothing by itself, so it gets the average.
fn Period.by_own_output(self) -> F64 {
  average = @other.per_unit()
  defects = @pairs.sum(pair => {
    is_telling = average * F64(pair.other.units) >= 1.0
    F64(pair.own.units) * if is_telling { Rate.of(pair.other).per_unit() } else { average }
  })

  defects / F64(@own.units)
}

// The other station's average, corrected by as much as the own station's would be off with the
// other's output.
fn Period.by_other_output(self) -> F64 {
  if @own.defects == 0 { return @other.per_unit() }
  own_reweighted =
    @pairs.sum(pair => F64(pair.other.units) * Rate.of(pair.own).per_unit()) / F64(@other.units)
  @other.per_unit() * (@own.per_unit() / own_reweighted)
}

// Whether no week since was better at the own station, next to the other, than any week of the
// baseline.
pub fn Comparison.is_matched_every_week(self) -> Bool {
  worst_before = @baseline.ratios().max() else panic("the other had defects in the baseline")
  @since.ratios().all(ratio => reaches(ratio, worst_before))
}

// Each week's own rate over the other's. That's infinite if only the own station had defects, and a
// week in which neither did is left out.
fn Period.ratios(self) -> List<F64> {
  @pairs.filter_map(pair => {
    if pair.own.defects + pair.other.defects == 0 { return none }
    Rate.of(pair.own).per_unit() / Rate.of(pair.other).per_unit()
  })
}
