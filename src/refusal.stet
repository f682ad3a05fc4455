// Why a command can be turned down, in the words that the circle sees.
import ./measure { Plan }
import ./name { Name }
import ./week { Week }

pub type Kind = station | defect | measure

pub type Refusal =
  | no_book
  | has_book
  | unknown(kind: Kind, name: Name, known: List<Name>)
  | taken(kind: Kind, name: Name)
  | future(Week)
  | counted_twice(defect: Name)
  | defects_without_units
  | already_tallied(station: Name, week: Week)
  | not_tallied(station: Name, week: Week)
  | bad_header
  | wrong_width(cells: Size, columns: Size)
  | bad_cell(cell: Text, expected: Text)
  | repeated_row(station: Name, week: Week)
  | no_baseline(Plan)
  | stops_too_early(Plan)
  | ends_overlaps(measure: Name, last_week: Week, others: List<Name>)
  | was_canceled(measure: Name)
  | not_stopped(measure: Name)
  | has_results(measure: Name)
  | had_results(measure: Name)
  | not_in_place(measure: Name)
  | own_station(measure: Name, station: Name)
  | not_ready(measure: Name, section: Text)

pub fn Refusal.message(self) -> Text {
  match self {
    :no_book => "there's no circle.json in this folder. Begin one with init"
    :has_book => "this folder already has a circle.json"
    :unknown(kind, name, known) => {
      hint = if known.is_empty() { "" } else { ". The book has: {Name.join(known, ", ")}" }
      "there's no {kind.name} called {name}{hint}"
    }
    :taken(kind, name) => "there's already a {kind.name} called {name}"
    :future(week) => "{week} hasn't begun yet"
    :counted_twice(defect) => "{defect} is counted twice"
    :defects_without_units => "a week with no units can't have defects"
    :already_tallied(station, week) =>
      "{station} already has a different tally for {week}. To replace it, add --correct"
    :not_tallied(station, week) => "{station} has no tally for {week}"
    :bad_header => "the first three columns must be week, station and units"
    :wrong_width(cells, columns) => "the header has {columns} cells, but this row has {cells}"
    :bad_cell(cell, expected) => "'{cell}' isn't {expected}"
    :repeated_row(station, week) => "{station} has two rows for {week}"
    :no_baseline(plan) =>
      "{plan.station} has no count of {plan.defect} from before {plan.started}. Enter those weeks"
        + " first, or add --baseline-weeks 0 to record a measure that can never be judged"
    :stops_too_early(plan) => "{plan.name} only began in {plan.started}"
    :ends_overlaps(measure, last_week, others) =>
      "{measure} would no longer overlap {Name.join(others, " + ")}. If {last_week} really was its"
        + " last week, add --correct"
    :was_canceled(measure) => "{measure} was canceled"
    :not_stopped(measure) => "{measure} isn't stopped"
    :has_results(measure) => "{measure} already has results, so it can only be stopped"
    :had_results(measure) =>
      "{measure} had results that were since erased or corrected, so it can only be stopped"
    :not_in_place(measure) => "{measure} is no longer in place"
    :own_station(measure, station) => "{station} is {measure}'s own station"
    :not_ready(measure, section) =>
      "{measure} can't be adopted. It's on the agenda under: {section}"
  }
}
