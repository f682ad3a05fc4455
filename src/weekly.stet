// Sets a measure's station beside an untouched one week by week, so that it doesn't matter which of
// them was busier in the better weeks.
import ./rate { Rate, reaches }
import ./station { Reading }

// A week that both counted, at the measure's station and at the untouched one.
pub data Pair { here: Reading, there: Reading }

// Neither list is empty, and the untouched station had some defects in the baseline.
pub data Comparison { baseline: List<Pair>, since: List<Pair> }

pub fn rate_here(pairs: [Pair]) -> Rate { Rate.over(pairs.map(pair => pair.here)) }
pub fn rate_there(pairs: [Pair]) -> Rate { Rate.over(pairs.map(pair => pair.there)) }

// What the untouched station's rate would have been multiplied by, had its output kept pace with
// ours. Weighting the weeks by either one's output makes too much of a week in which the other made
// little, so this tries both, and takes the smaller fall.
pub fn Comparison.factor(self) -> F64 {
  max(
    by_our_output(@since) / by_our_output(@baseline),
    by_their_output(@since) / by_their_output(@baseline),
  )
}

// Their weekly rates, averaged by our output. A week in which they'd expect less than one defect
// says nothing by itself, so it gets their average.
fn by_our_output(pairs: [Pair]) -> F64 {
  average = rate_there(pairs).per_unit()
  defects = pairs.sum(pair => {
    is_telling = average * F64(pair.there.units) >= 1.0
    F64(pair.here.units) * if is_telling { pair.there.per_unit() } else { average }
  })

  defects / F64(pairs.sum(pair => pair.here.units))
}

// Their average, corrected by as much as ours would be off if we'd had their output.
fn by_their_output(pairs: [Pair]) -> F64 {
  (ours, theirs) = (rate_here(pairs), rate_there(pairs))
  if ours.defects == 0 { return theirs.per_unit() }
  ours_reweighted =
    pairs.sum(pair => F64(pair.there.units) * pair.here.per_unit()) / F64(theirs.units)
  theirs.per_unit() * (ours.per_unit() / ours_reweighted)
}

// Whether no week since was better here, next to them, than any week of the baseline.
pub fn Comparison.is_matched(self) -> Bool {
  worst_before =
    @baseline.filter_map(pair => pair.ratio()).max() else panic("they had defects in the baseline")
  @since.filter_map(pair => pair.ratio()).all(ratio => reaches(ratio, worst_before))
}

// Our rate over theirs, which is infinite if only we had defects, and none if neither did.
fn Pair.ratio(self) -> F64? {
  if @here.defects + @there.defects == 0 { none } else { @here.per_unit() / @there.per_unit() }
}
