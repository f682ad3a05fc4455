// A station of the line, and what was counted there each week.
import ./name { Name }
import ./week { Week }

// A trillion is low enough that the counts of all the calendar's weeks add up within an Int.
pub type Count = Int where 0 <= it <= 1_000_000_000_000

pub fn read_count(text: Str) -> Count? { Count.of(try text.trim().parse_digits(10)) }

// A type that's missing from `defects` wasn't counted that week, which isn't the same as zero.
pub data Tally { units: Count, defects: Map<Name, Count> }

pub data Station { name: Name, tallies: Map<Week, Tally> = Map() }
