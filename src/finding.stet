// The verdict on one measure, before any that overlap it are considered.
import ./bad_week { only_ends_bad_week, rests_on_one_week }
import ./book { Book }
import ./evidence { Evidence }
import ./measure { Measure, Plan, is_whole_trial }
import ./rate { Rate, reaches }
import ./swing { Swing }
import ./untouched { Basis, lacks_lead }
import ./week { Week }

pub type Verdict =
  | not_in_place
  | no_baseline
  | relapsed
  | moved_downstream
  | possibly_relapsed
  | possibly_moved
  | too_early
  | worse
  | no_clear_fall
  | within_swing
  | fell_elsewhere_too(Basis)
  | follows_setback
  | follows_bad_week
  | held

pub data Finding { measure: Measure, evidence: Evidence, verdict: Verdict }

pub fn Finding.is_on_trial(self) -> Bool { @measure.status is :on_trial }

pub spec fn has_trial_after(evidence: Evidence, plan: Plan, week: Week) -> Bool {
  is_whole_trial(plan, evidence.results.filter(reading => reading.week.index > week.index))
}

// Whether its trial has held, but only counting weeks that it shared with a stopped measure.
pub fn Finding.leans_on(self, other: Measure) -> Bool {
  claim result
    == (@measure.status is :on_trial
      and @verdict is :held
      and other.status is :stopped(last)
      and not has_trial_after(@evidence, @measure.plan, last))

  if not @is_on_trial() or @verdict is not :held { return false }
  :stopped(last_week) = other.status else return false
  since = @evidence.results.filter(reading => reading.week.index > last_week.index)
  not @measure.plan.is_enough(Rate.over(since).units, since.size)
}

fn decide(measure: Measure, evidence: Evidence) -> Verdict {
  if not measure.is_in_place() { return :not_in_place }
  if evidence.overall.before.units == 0 { return :no_baseline }
  if evidence.has_sure_relapse() { return :relapsed }
  if evidence.downstream.is_beyond_swing { return :moved_downstream }
  if evidence.relapse is not none { return :possibly_relapsed }
  if not evidence.downstream.moved_to.is_empty() { return :possibly_moved }
  if not measure.plan.is_enough(evidence.overall.after.units, evidence.results.size) {
    return :too_early
  }

  swing = measure.baseline.swing
  if evidence.overall.is_rise_beyond(swing) { return :worse }
  if not evidence.overall.is_clear_fall() or not evidence.lately.fell_by_a_quarter() {
    return :no_clear_fall
  }

  if not evidence.overall.is_fall_beyond(swing) { return :within_swing }
  if evidence.trend is some(trend) and trend.explanation(evidence.overall, swing) is some(basis) {
    return :fell_elsewhere_too(basis)
  }

  if evidence.setback is not none { return :follows_setback }
  if only_ends_bad_week(measure.baseline.own, evidence.overall.after) { return :follows_bad_week }
  :held
}

pub spec fn has_required_units(book: Book, plan: Plan) -> Bool {
  any station in book.stations {
    station.name == plan.station and station.units_made_after(plan.started) >= plan.required_units
  }
}

pub spec fn is_sound(evidence: Evidence) -> Bool {
  (was, now) = (evidence.overall.before, evidence.overall.after)
  now.defects * was.units < was.defects * now.units
    and evidence.overall.is_down_a_quarter()
    and evidence.lately.is_down_a_quarter()
    and evidence.relapse is none
    and evidence.downstream.moved_to.is_empty()
}

// What the book's own tallies have to show before a measure is offered or adopted.
pub spec fn supports(evidence: Evidence, book: Book, measure: Measure) -> Bool {
  evidence.follows_from(book, measure)
    and has_required_units(book, measure.plan)
    and is_whole_trial(measure.plan, evidence.results)
    and is_sound(evidence)
    and evidence.overall.is_fall_beyond(measure.baseline.swing)
    and not rests_on_one_week(measure.baseline.own, evidence.overall.after)
}

spec fn beats_any_trend(evidence: Evidence, swing: Swing?) -> Bool {
  trend = evidence.trend else return true
  every factor in [trend.average_factor, trend.weekly_factor] {
    reaches(factor, 1.0)
      or (evidence.overall.has_units()
        and evidence.overall.beats(factor, swing)
        and not lacks_lead(trend.own_factor, factor))
  }
}

pub spec fn Verdict.is_bad_news(self) -> Bool {
  self is :relapsed | :moved_downstream | :possibly_relapsed | :possibly_moved
}

// The worst of its relapse and its move, if it's in place and has either.
pub spec fn bad_news(measure: Measure, evidence: Evidence) -> Verdict? {
  if measure.status is not :on_trial | :standard { return none }
  if evidence.relapse?.is_only_possible == false { return :relapsed }
  if evidence.downstream.is_beyond_swing { return :moved_downstream }
  if evidence.relapse is not none { return :possibly_relapsed }
  if evidence.downstream.moved_to.size > 0 { :possibly_moved } else { none }
}

pub fn Finding.of(book: Book, measure: Measure) -> Finding {
  claim succeeds == book.has_station(measure.plan.station)
  claim if succeeds { identical(result.measure, measure) }
  claim if succeeds { result.evidence.follows_from(book, measure) }
  claim if succeeds {
    match bad_news(measure, result.evidence) {
      some(worst) => result.verdict == worst
      none => not result.verdict.is_bad_news()
    }
  }

  claim if succeeds {
    (result.verdict is :held)
      == (measure.status is :on_trial | :standard
        and supports(result.evidence, book, measure)
        and beats_any_trend(result.evidence, measure.baseline.swing)
        and result.evidence.setback is none)
  }

  evidence = Evidence.gather(book, measure)
  Finding { measure, evidence, verdict: decide(measure, evidence) }
}
