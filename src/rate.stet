// Defect rates, and whether two of them differ by more than chance would explain.
import ./station { Reading }
import ./swing { Swing }

// Enough for the largest Count in each of the calendar's weeks.
const max_total = 1_000_000_000_000_000_000

pub type Total = Int where 0 <= it <= max_total

// A score this high comes by chance about once in 100 looks. The usual 1 in 20 would be too lax,
// since the circle looks again every week.
const clear_score = 2.33

// What a fall of a quarter multiplies a rate by.
pub const quarter_fall_factor = 0.75

// The score that a change needs to be beyond a station's swing. One that's unmeasured acts as 1.0.
fn score_beyond(swing: Swing?) -> F64 {
  if swing is some(measured) { clear_score * measured.times_chance() } else { clear_score }
}

pub data Rate { defects: Total, units: Total }

pub spec fn units_in(readings: [Reading]) -> Int { readings.sum(reading => reading.units) }
pub spec fn defects_in(readings: [Reading]) -> Int { readings.sum(reading => reading.defects) }

// A proof's lists have no limit, so this needs a cap. `Rate.over` proves that it loses nothing.
pub spec fn rate_of(readings: [Reading]) -> Rate {
  Rate { defects: min(defects_in(readings), max_total), units: min(units_in(readings), max_total) }
}

pub fn Rate.of(reading: Reading) -> Rate { Rate { defects: reading.defects, units: reading.units } }

pub fn Rate.over(readings: [Reading]) -> Rate {
  claim result.defects == defects_in(readings) and result.units == units_in(readings)
  claim result == rate_of(readings)

  Rate {
    defects: readings.sum(reading => reading.defects),
    units: readings.sum(reading => reading.units),
  }
}

pub fn Rate.plus(self, reading: Reading) -> Rate {
  Rate { defects: @defects + reading.defects, units: @units + reading.units }
}

pub fn Rate.minus(self, part: Rate) -> Rate {
  Rate { defects: @defects - part.defects, units: @units - part.units }
}

pub fn Rate.per_unit(self) -> F64 {
  require @units > 0

  claim identical(result, F64(@defects) / F64(@units))

  F64(@defects) / F64(@units)
}

// A rate in one period, and in a later one.
pub data Change { before: Rate, after: Rate }

// How much higher the later rate is, in defects per unit.
pub fn Change.rise(self) -> F64 { @after.per_unit() - @before.per_unit() }

// Whether `amount` is at least `mark`, which isn't negative. Rounding can leave an exact tie a few
// last digits short, and that still counts.
pub fn reaches(amount: F64, mark: F64) -> Bool {
  // A mark comes from whole counts, so one that isn't zero is well within this range.
  claim if 1e-40 <= mark <= 1e40 and amount >= mark { result }
  claim if 1e-40 <= mark <= 1e40 and result { amount >= 0.999_999_999_999 * mark }

  amount >= mark * (1.0 - 1e-13)
}

// How many standard deviations the later count is above what's expected if the rate was only
// multiplied by `trend`. This is the usual test of two Poisson counts: given their total, the later
// one is binomial. It uses Freeman and Tukey's square roots, because the plain normal approximation
// makes too much of a defect or two in a short week.
pub fn Change.score(self, trend: F64 = 1.0) -> F64 {
  (earlier, later) = (F64(@before.units), F64(@after.units) * trend)
  if earlier == 0.0 or later == 0.0 { return 0.0 }

  score_of(F64(@before.defects), earlier, F64(@after.defects), later)
}

// From `was` defects in `earlier` units, to `now` in `later`.
fn score_of(was: F64, earlier: F64, now: F64, later: F64) -> F64 {
  rise = (now * earlier).sqrt() - ((was + 1.0) * later).sqrt()
  fall = (was * later).sqrt() - ((now + 1.0) * earlier).sqrt()
  2.0 * (max(rise, 0.0) - max(fall, 0.0)) / (earlier + later).sqrt()
}

pub spec fn Change.has_units(self) -> Bool { @before.units > 0 and @after.units > 0 }

pub spec fn Change.is_down_a_quarter(self) -> Bool {
  (was, now) = (@before.defects * @after.units, @after.defects * @before.units)
  4 * (was - now) >= was
}

pub fn Change.fell_by_a_quarter(self) -> Bool {
  claim result == @is_down_a_quarter()

  4 * i128(@after.defects) * i128(@before.units) <= 3 * i128(@before.defects) * i128(@after.units)
}

// With enough units any fall is beyond chance, so it has to be large enough to matter too.
pub fn Change.is_clear_fall(self) -> Bool {
  claim if result {
    @before.defects > 0 and @has_units() and @is_down_a_quarter()
  }

  @before.defects > 0 and @fell_by_a_quarter() and @score() <= -clear_score
}

pub fn Change.is_fall_beyond(self, swing: Swing?) -> Bool {
  @is_clear_fall() and @score() <= -score_beyond(swing)
}

// Whether it's still such a fall from where `trend` alone would have taken the rate.
pub fn Change.beats(self, trend: F64, swing: Swing?) -> Bool {
  @score(trend) <= -score_beyond(swing)
    and @after.per_unit() <= quarter_fall_factor * trend * @before.per_unit()
}

pub fn Change.is_clear_rise(self) -> Bool {
  claim if result { @has_units() }

  @score() >= clear_score
}

pub fn Change.is_rise_beyond(self, swing: Swing?) -> Bool {
  @is_clear_rise() and @score() >= score_beyond(swing)
}

// The least whole percent that would be a clear fall from this rate, beyond the swing, in just
// `units` more. The count that it leaves isn't rounded.
pub fn Rate.least_clear_fall(self, units: Int, swing: Swing?) -> Int? {
  require @units > 0, units > 0

  for percent in 25..=100 {
    left = @per_unit() * F64(units) * F64(100 - percent) / 100.0
    if score_of(F64(@defects), F64(@units), left, F64(units)) <= -score_beyond(swing) {
      return percent
    }
  }

  none
}
