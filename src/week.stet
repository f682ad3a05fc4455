// Calendar weeks, from Monday to Sunday, numbered as in ISO 8601.
import time

// Weeks since the one that holds January 1, 1970. The range is 0000-W01 to 9999-W52.
type Index = Int where -102_789 <= it <= 418_985

pub data Week { index: Index }

// January 1, 1970 was a Thursday.
const epoch_days_after_monday = 3

pub fn Week.containing(date: time.Date) -> Week? {
  Week { index: try Index.of((date.day_number() + epoch_days_after_monday).floor_div(7)) }
}

// The latest week that has begun in any time zone, so that no factory's own week is after it.
pub fn Week.latest_begun(now: Moment) -> Week {
  Week.containing(time.date(now + 14h)) else panic("the clock is before the first week of year 0")
}

fn Week.monday(self) -> time.Date {
  time.Date.from_day_number(@index * 7 - epoch_days_after_monday)
}

fn Week.numbered(year: Int, number: Int) -> Week? {
  first = try Week.containing(try time.Date.of(year, 1, 4))  // January 4 is always in week 1.
  week = Week { index: try Index.of(first.index + number - 1) }
  if week.monday().iso_week() == (year, number) { week } else { none }
}

pub Week is Shown {
  fn text(self) -> Text {
    (year, number) = @monday().iso_week()
    "{year.zero_pad(4)}-W{number.zero_pad(2)}"
  }
}

pub Week is FromText {
  misfit = "must be a week such as 2025-W09, or a date in it such as 2025-02-26"

  fn read(text: Str) -> Week? {
    upper = text.upper_ascii()
    (year, some(number)) =
      upper.cut_text("-W") else return Week.containing(try time.Date.read(text))

    if year.size != 4 or number.size > 2 { return none }
    Week.numbered(Int(try year.parse_digits(10)), Int(try number.parse_digits(10)))
  }
}
