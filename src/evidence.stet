// What the tallies show about a measure's station and defect since it began.
import ./book { Book }
import ./downstream { Downstream, has_moved_beyond_swing, moves }
import ./measure { Measure, latest_trial, latest_weeks }
import ./rate { Change, Rate, rate_of }
import ./relapse { Relapse, has_come_back, has_surely_come_back }
import ./setback { Setback }
import ./station { Reading, station_named }
import ./untouched { Trend }

pub data Evidence {
  results: List<Reading>,
  overall: Change,  // From the baseline to all the weeks that count.
  lately: Change,   // From the baseline to the latest of them.
  relapse: Relapse?,
  trend: Trend?,
  setback: Setback?,
  downstream: Downstream,
}

// Whether it sets the station's tallies since the measure began against the frozen baseline.
pub spec fn Evidence.follows_from(self, book: Book, measure: Measure) -> Bool {
  plan = measure.plan
  own = station_named(book.stations, plan.station) else return false
  before = rate_of(measure.baseline.own)
  own.has_since(plan.defect, plan.started, @results)
    and @overall == Change { before, after: rate_of(@results) }
    and @lately == Change { before, after: rate_of(latest_weeks(plan, @results)) }
    and (@relapse is not none) == has_come_back(plan, @results, @lately, measure.baseline.swing)
    and @has_sure_relapse() == has_surely_come_back(plan, @results, @lately, measure.baseline.swing)
    and identical(
      @downstream.moved_to,
      moves(book, measure, @results, latest_weeks(plan, @results)),
    )
    and @downstream.is_beyond_swing
      == has_moved_beyond_swing(book, measure, @results, latest_weeks(plan, @results))
}

pub fn Evidence.has_sure_relapse(self) -> Bool {
  @relapse is some(relapse) and not relapse.is_only_possible
}

pub fn Evidence.gather(book: Book, measure: Measure) -> Evidence {
  claim succeeds == book.has_station(measure.plan.station)
  claim if succeeds { result.follows_from(book, measure) }

  results = measure.plan.results(book.station(measure.plan.station))
  before = Rate.over(measure.baseline.own)
  lately_weeks = latest_trial(measure.plan, results)
  lately = Change { before, after: Rate.over(lately_weeks) }
  downstream = Downstream.of(book, measure, results, lately_weeks)
  Evidence {
    overall: Change { before, after: Rate.over(results) },
    lately,
    relapse: Relapse.find(measure.plan, results, lately, measure.baseline.swing),
    trend: Trend.beside(book, measure, results, downstream.moved_to),
    setback: Setback.behind(book.measures, measure, results),
    downstream,
    results,
  }
}
