// What happened to a defect where nothing was done about it. The measure's station is its "own",
// and a factor is what a rate has been multiplied by since the baseline.
import ./book { Book }
import ./downstream { Rise }
import ./measure { Measure }
import ./name { Name }
import ./rate { Change, Rate, quarter_fall_factor, reaches }
import ./station { Reading }
import ./swing { Swing }
import ./week { Week }
import ./weekly { Comparison, Pair, Period }

// With fewer defects than this, a trend would be mostly chance.
const fewest_defects = 10.0

pub data Trend {
  stations: List<Name>,
  average_factor: F64,  // For those stations together.
  weekly_factor: F64,   // What that comes to week by week, if it's lower, or else the same.
  own_factor: F64?,     // For the own station, in just the weeks that they counted.
}

// The two ways in which a fix has to beat the untouched stations.
pub type Basis = on_average | week_by_week

// The first way, if any, in which the trend leaves too little of the fall for the measure.
pub fn Trend.explanation(self, fall: Change, swing: Swing?) -> Basis? {
  if @explains(:on_average, fall, swing) { return :on_average }
  if @explains(:week_by_week, fall, swing) { :week_by_week } else { none }
}

fn Trend.explains(self, basis: Basis, fall: Change, swing: Swing?) -> Bool {
  factor = match basis {
    :on_average => @average_factor
    :week_by_week => @weekly_factor
  }

  has_fallen = not reaches(factor, 1.0)
  has_fallen and (lacks_lead(@own_factor, factor) or not fall.beats(factor, swing))
}

// Whether the untouched stations fell by a quarter, and in the weeks that they counted, the own
// station didn't fall a quarter below that.
pub fn lacks_lead(own_factor: F64?, factor: F64) -> Bool {
  factor <= quarter_fall_factor
    and not (own_factor is some(own) and own <= quarter_fall_factor * factor)
}

// Each station is set against its own baseline, so that work that shifts from a clean station to a
// dirty one isn't taken for a trend.
pub fn Trend.beside(book: Book, measure: Measure, results: [Reading], moved_to: [Rise]) -> Trend? {
  claim if result is some(trend) {
    every name in trend.stations { not measure.left_out.has(name) }
  }

  compared = comparisons(book, measure, results, moved_to)
  in_baseline = compared.sum(each => F64(each.baseline.other.defects))
  if min(in_baseline, expected_defects(compared)) < fewest_defects { return none }

  average_factor = compared.sum(each => F64(each.since.other.defects)) / expected_defects(compared)
  Trend {
    stations: compared.map(each => each.station),
    average_factor,
    weekly_factor: weekly_factor(compared, average_factor),
    own_factor: own_factor(compared),
  }
}

// One for each untouched station that has counts to compare, in line order.
fn comparisons(
  book: Book,
  measure: Measure,
  results: [Reading],
  moved_to: [Rise],
) -> List<Comparison> {
  claim every each in result { not measure.left_out.has(each.station) }

  own_baseline = Map.of(measure.baseline.own, reading => (reading.week, reading))
  book.stations.filter_map(station => {
    name = station.name
    if measure.left_out.has(name) or moved_to.any(rise => rise.station == name) { return none }

    frozen = try measure.baseline.others.get(name)
    baseline = frozen.filter_map(other => Pair { own: try own_baseline.get(other.week), other })
    since = while_untouched(book, measure, name, results)
      .filter_map(own => Pair { own, other: try station.reading(measure.plan.defect, own.week) })
    comparison = Comparison {
      station: name,
      baseline: Period.of(baseline),
      since: Period.of(since),
    }

    if comparison.has_counts() { comparison } else { none }
  })
}

// The results from before this station had a measure on the same defect. One that gets a measure
// later still speaks for those weeks.
fn while_untouched(book: Book, measure: Measure, station: Name, results: [Reading]) -> [Reading] {
  first = measure.baseline.own.first() else return []
  weeks = results.partition_point(reading => {
    not was_touched(book, station, measure.plan.defect, first.week, reading.week)
  })

  results[..weeks]
}

// Whether a measure on this defect was in place at the station in any of these weeks.
fn was_touched(book: Book, station: Name, defect: Name, first: Week, last: Week) -> Bool {
  book.measures.any(measure => {
    measure.plan.station == station
      and measure.plan.defect == defect
      and measure.plan.started.index <= last.index
      and measure.lasts_until(first)
  })
}

// Wherever the stations are added together, each is weighted by its share of this.
fn expected_defects(compared: [Comparison]) -> F64 { compared.sum(each => each.expected_defects()) }

fn own_factor(compared: [Comparison]) -> F64? {
  before = compared.sum(each => each.expected_defects() * each.baseline.own.per_unit())
  after = compared.sum(each => each.expected_defects() * each.since.own.per_unit())
  if before > 0.0 { after / before } else { none }
}

fn weekly_factor(compared: [Comparison], average_factor: F64) -> F64 {
  reweighted = compared.sum(each => each.expected_defects() * each.weekly_factor())
  lowest =
    min(reweighted / expected_defects(compared), matched_factor(compared) else average_factor)

  // With even output they only differ by rounding, which mustn't break a tie.
  if reaches(lowest, average_factor) { average_factor } else { lowest }
}

// If they all matched the own station in every week that they counted, they fell as far as it did
// in those weeks, however little they made or whichever of them was counting.
fn matched_factor(compared: [Comparison]) -> F64? {
  if not compared.all(each => each.is_matched_every_week()) { return none }
  before = own_rate(compared.flat_map(each => each.baseline.pairs))
  if before.defects == 0 { return none }
  own_rate(compared.flat_map(each => each.since.pairs)).per_unit() / before.per_unit()
}

// A week counts once, however many stations it's paired with.
fn own_rate(pairs: [Pair]) -> Rate {
  Rate.over(Map.of(pairs, pair => (pair.own.week, pair.own)).values())
}
