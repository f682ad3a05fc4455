// Puts the agenda into words.
import unicode
import ./agenda { Item, Section }
import ./book { Book }
import ./finding { Finding, Verdict }
import ./measure { Measure }
import ./name { Name }
import ./rate { Change, Rate }
import ./swing { Swing }
import ./untouched { Trend }

const bar_width = 24

pub fn of_agenda(book: Book) -> Text {
  items = agenda.items(book)
  var text = heading(book)
  for section in Section.all {
    listed = items.filter(item => item.section == section)
    if listed.is_empty() and section is not :ready | :relapsed | :moved { continue }

    text += "\n{section.title.upper_ascii()}\n"
    if listed.is_empty() { text += "  None.\n" }
    text += listed.map(item => item_text(book, item)).join("\n")
  }

  text
}

// A measure's agenda item, and then the weeks behind it for each measure in that item.
pub fn of_measure(book: Book, name: Name) -> Text {
  item = agenda.item_with(book, name)
  var text = "{item.section.title.upper_ascii()}\n{item_text(book, item)}"
  for finding in item.findings {
    text += "\n  {finding.measure.plan.name}, week by week\n"
    text += indented_table(weekly_rows(book, finding.measure))
  }

  text
}

// What `start` prints: what it froze, and what the trial could show.
pub fn of_start(book: Book, name: Name, is_preview: Bool) -> Text {
  measure = book.measures[book.find_measure(name)]
  (plan, frozen) = (measure.plan, measure.baseline)
  rate = Rate.over(frozen.own)
  counts = "{rate.defects.with_commas()} {plan.defect} in {rate.units.with_commas()} units"
  weeks = frozen.own.size.with_noun("week", "weeks")
  var text = if is_preview {
    "Would start {plan.name}. Its baseline would be frozen at {counts}, over {weeks}.\n"
  } else {
    "Started {plan.name}. Its baseline is frozen at {counts}, over {weeks}.\n"
  }

  if frozen.own.is_empty() { return text }

  swing = if frozen.swing is some(measured) { swing_text(measured) } else { "unmeasured" }
  fall = match rate.least_clear_fall(plan.required_units, frozen.swing) {
    some(percent) => "a fall of {percent}% or more"
    none => "no fall"
  }

  text += "Its swing is {swing}.\n"
  text += "In {plan.required_units.with_commas()} units, {fall} would be clear.\n"
  for station, readings in frozen.others {
    if readings.is_empty() {
      text += "It won't be compared with {station}, which has no counts for those weeks.\n"
    }
  }

  text
}

pub fn of_adoption(book: Book, name: Name) -> Text {
  findings = agenda.item_with(book, name).findings
  standards = findings.filter(finding => finding.measure.status is :standard)
  var text = "Now standard: {names_of(standards)}.\n"
  if standards.size < findings.size {
    text += "The credit is shared by {names_of(findings)}, which overlap.\n"
  }

  text
}

fn weekly_rows(book: Book, measure: Measure) -> List<List<Text>> {
  results = measure.plan.results(book.station(measure.plan.station))
  readings = measure.baseline.own + results.filter(reading => measure.lasts_until(reading.week))
  rates = readings.map(reading => Rate.of(reading))
  highest = rates.max_by(rate => rate.per_unit()) else return [["No weeks."]]

  var rows = List<List<Text>>()
  for at, rate in rates {
    share = if rate.defects == 0 { 0.0 } else { rate.per_unit() / highest.per_unit() }
    bar = "#".repeat((share * F64(bar_width)).ceil().to_int_clamped(0, bar_width))
    period = if at < measure.baseline.own.size { "frozen" } else { "after" }
    rows.push(["{readings[at].week}", period, rate_text(rate), bar])
  }

  rows
}

fn heading(book: Book) -> Text {
  weeks = book.tallied_weeks()
  latest = weeks.last() else return "Agenda, with no tallies yet\n"
  missing = book.stations.filter_map(station => {
    if station.tallies.has(latest) { none } else { station.name }
  })

  var text = "Agenda, with tallies up to {latest}\n"
  if not missing.is_empty() {
    text += "That week is missing from: {Name.join(missing, ", ")}\n"
  }

  text
}

fn names_of(findings: [Finding]) -> Text {
  Name.join(findings.map(finding => finding.measure.plan.name), " + ")
}

fn item_text(book: Book, item: Item) -> Text {
  plan = item.findings[0].measure.plan
  var text = "* {names_of(item.findings)}: {plan.defect} at {plan.station}\n"
  if item.findings.size > 1 {
    text += "  These overlap and cannot be told apart, so none of them gets sole credit.\n"
  }

  for finding in item.findings {
    text += "  {status_text(finding.measure)}\n"
    if finding.measure.is_in_place() { text += indented_table(finding_rows(book, finding)) }
  }

  for finding in item.findings {
    stopped = item.findings.filter(other => finding.leans_on(other.measure))
    if not stopped.is_empty() {
      name = finding.measure.plan.name
      text += "  Still needed: a whole trial of {name} without {names_of(stopped)}.\n"
    }
  }

  if item.section is :ready {
    text += "  To decide: adopt {names_of(item.findings.filter(each => each.is_on_trial()))}?\n"
  }

  text
}

fn status_text(measure: Measure) -> Text {
  began = "{measure.plan.name} began in {measure.plan.started}"
  match measure.status {
    :on_trial => "{began}, and is on trial."
    :standard => "{began}, and is standard."
    :stopped(last_week) => "{began}, and stopped after {last_week}."
    :canceled => "{measure.plan.name} was canceled."
  }
}

// These speak of the defects and never of the measure, which may not be the only one at work.
table sentence(verdict: Verdict) -> Str {
  :not_in_place          => "It's no longer judged."
  :no_baseline           => "There's no baseline to compare with."
  :relapsed              => "The defects fell, but at least half of that gain has been lost."
  :moved_downstream      => "The defects fell here, but rose further down the line."
  :possibly_relapsed     => "The defects may have come back, or it may be ordinary swing."
  :possibly_moved        => "The defects may have moved, or it may be ordinary swing."
  :too_early             => "It's too early to say."
  :worse                 => "The defects have clearly risen."
  :no_clear_fall         => "There's no clear, lasting fall of a quarter or more."
  :within_swing          => "The defects fell, but not beyond the ordinary swing."
  :fell_elsewhere_too(_) => "The defects fell, but not clearly more than at untouched stations."
  :follows_setback       => "The defects fell, but perhaps only because another measure stopped."
  :follows_bad_week      => "The defects fell, but perhaps only because the baseline had one bad week."
  :held                  => "The defects clearly fell, and have stayed down."
}

fn finding_rows(book: Book, finding: Finding) -> List<List<Text>> {
  (plan, evidence) = (finding.measure.plan, finding.evidence)
  var rows = if finding.verdict is :no_baseline {
    List<List<Text>>()
  } else {
    evidence_rows(finding, book.in_line_order(finding.measure.left_out))
  }

  made = evidence.overall.after.units
  if not plan.is_enough(made, evidence.results.size) {
    units = "{made.with_commas()} of {plan.required_units.with_commas()} units"
    rows.push(["Trial", "{units}, and {evidence.results.size} of {plan.required_weeks} weeks"])
  }

  rows.push(["Verdict", sentence(finding.verdict)])
  rows
}

fn evidence_rows(finding: Finding, left_out: [Name]) -> List<List<Text>> {
  (evidence, frozen) = (finding.evidence, finding.measure.baseline)
  var rows: List<List<Text>> = [["Baseline", rate_text(evidence.overall.before)]]
  if frozen.swing is some(swing) { rows.push(["Swing", swing_text(swing)]) }
  if evidence.results.is_empty() { return rows }

  if evidence.relapse is some(relapse) {
    baseline = evidence.overall.before
    rows.push(["At first", change_text(Change { before: baseline, after: relapse.change.before })])
    rows.push([
      "From {relapse.since}",
      change_text(Change { before: baseline, after: relapse.change.after }),
    ])
  } else {
    rows.push(["Since", change_text(evidence.overall)])
    if evidence.lately != evidence.overall { rows.push(["Lately", change_text(evidence.lately)]) }
  }

  untouched = if evidence.trend is some(trend) {
    trend_text(trend, finding)
  } else {
    "none with enough counts of this defect to compare with"
  }

  rows.push(["Untouched", untouched])
  if not left_out.is_empty() { rows.push(["Left out", Name.join(left_out, ", ")]) }
  if evidence.setback is some(setback) {
    rows.push(["Earlier", "{rate_text(setback.before)}, before {setback.measure} began"])
  }

  for rise in evidence.downstream.moved_to {
    highest = rise.in_rate.change
    var text = "{rate_text(highest.after)}, up from {per_thousand(highest.before)}"
    if frozen.later_swings.get(rise.station) is some(swing) {
      text += ", swing {swing.times_chance().to_fixed(1)}"
    }

    rows.push(["At {rise.station}", text])
  }

  if not evidence.downstream.unchecked.is_empty() {
    rows.push([
      "Downstream",
      "no counts to check at {Name.join(evidence.downstream.unchecked, ", ")}",
    ])
  }

  rows
}

fn swing_text(swing: Swing) -> Text {
  "{swing.times_chance().to_fixed(1)} times chance, over {swing.weeks} weeks"
}

fn trend_text(trend: Trend, finding: Finding) -> Text {
  var text = "{factor_text(trend.average_factor)} at {Name.join(trend.stations, ", ")}"
  if trend.own_factor is some(own_factor) {
    (own, overall) = (factor_text(own_factor), finding.evidence.overall)
    if own != factor_text(overall.after.per_unit() / overall.before.per_unit()) {
      text += ", and {own} here in the same weeks"
    }
  }

  if finding.verdict is :fell_elsewhere_too(:week_by_week) {
    text += ", but {factor_text(trend.weekly_factor)} there week by week"
  }

  text
}

fn indented_table(rows: [List<Text>]) -> Text {
  unicode.format_table(rows, []).lines().map(line => "    {line}\n").join("")
}

// Has at least two significant digits, since some lines count their defects in parts per million.
fn per_thousand(rate: Rate) -> Text {
  value = rate.per_unit() * 1000.0
  var places = 1
  while value > 0.0 and value * 10.0.powi(places) < 10.0 { places += 1 }
  value.to_fixed(places)
}

fn rate_text(rate: Rate) -> Text {
  "{per_thousand(rate)} per 1,000 ({rate.defects.with_commas()} in {rate.units.with_commas()})"
}

fn change_text(change: Change) -> Text {
  if change.before.defects == 0 { return rate_text(change.after) }
  "{rate_text(change.after)}, {factor_text(change.after.per_unit() / change.before.per_unit())}"
}

fn factor_text(factor: F64) -> Text {
  percent = ((factor - 1.0).abs() * 100.0).to_fixed(0)
  if percent == "0" {
    "unchanged"
  } else if factor < 1.0 {
    "down {percent}%"
  } else {
    "up {percent}%"
  }
}
