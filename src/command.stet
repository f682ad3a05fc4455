// The command line. The comments on these types are its help.
import cli
import ./measure { Positive }
import ./name { Name }
import ./station { Count, read_count }
import ./week { Week }

// Follows a quality circle's countermeasures through its weekly defect tallies.
// Its book is circle.json, in the working folder. A WEEK is 2025-W09, or any date in it.
pub type Command =
  | init(stations: Names, InitOptions)   // begin a book, naming the stations in line order
  | station(name: Name, StationOptions)  // add a station to the line
  | defect(name: Name)                   // add a type of defect
  // enter a station's week, with each count as DEFECT=N
  | tally(week: Week, station: Name, units: Count, counts: List<DefectCount>, EntryOptions)
  | erase(week: Week, station: Name)     // remove a tally that was entered by mistake
  | enter(file: cli.File, EntryOptions)  // enter a CSV sheet of week,station,units,DEFECT...
  | sheet                                // print every tally as such a sheet
  // start a countermeasure, and freeze its baseline
  | start(week: Week, station: Name, defect: Name, measure: Name, StartOptions)
  | agenda                // print the meeting's agenda
  | show(measure: Name)   // print a measure's baseline and results, week by week
  | adopt(measure: Name)  // make a ready fix standard, with any that overlap it
  // say that this was a measure's last week
  | stop(week: Week, measure: Name, StopOptions)
  | unstop(measure: Name)  // undo a stop that was entered by mistake
  | cancel(measure: Name)  // strike out a mistaken measure, before it has results
  // leave a station out of the untouched ones that a measure is compared with
  | exclude(measure: Name, station: Name)
  | include(measure: Name, station: Name)  // put such a station back

pub Command is cli.Cli

pub spec fn Command.may_replace_tallies(self) -> Bool {
  match self {
    :tally(_, _, _, _, options) | :enter(_, options) => options.correct
    :erase(_, _) => true
    else => false
  }
}

pub spec fn Command.is_preview(self) -> Bool {
  self is :start(_, _, _, _, options) and options.preview
}

pub type Names = List<Name> where it.size > 0

pub data InitOptions {
  defect: List<Name>,  // a type of defect that the circle counts
}

pub InitOptions is cli.Cli { defect as "-d --defect NAME" }

pub data StationOptions {
  before: Name?,  // put it just upstream of this station, and not at the end
}

pub StationOptions is cli.Cli { before as "--before STATION" }

pub data EntryOptions {
  correct: Bool,  // change just the units and defects that are given. Frozen baselines stay
}

pub data StartOptions {
  units: Positive,            // units that have to be made before it's judged
  weeks: Positive = 3,        // weeks that have to be tallied before it's judged
  baseline_weeks: Count = 4,  // earlier weeks to freeze as its baseline
  preview: Bool,              // say what it would freeze and could show, and save nothing
}

pub data StopOptions {
  correct: Bool,  // go ahead even if it then no longer overlaps a measure that has had results
}

pub data DefectCount { defect: Name, count: Count }

pub DefectCount is Shown {
  fn text(self) -> Text { "{@defect}={@count}" }
}

pub DefectCount is FromText {
  misfit = "must be a defect and a whole number from 0 to a trillion, such as burr=12"

  fn read(text: Str) -> DefectCount? {
    (defect, count) = text.cut('=')
    DefectCount { defect: try Name.read(defect), count: try read_count(try count) }
  }
}
