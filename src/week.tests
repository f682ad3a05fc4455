fn reread(text: Str) -> Text? { Week.read(text).map(week => "{week}") }

test "a week is named by its number, or by any date in it" {
  expect reread(each("2025-W09", "2025-w9", "2025-02-24", "2025-03-02")) == "2025-W09"
  expect reread("2025-03-03") == "2025-W10"
}

test "a week at the turn of the year belongs to the year of its Thursday" {
  expect reread("2027-01-03") == "2026-W53"
  expect reread("2024-12-30") == "2025-W01"
  expect reread("0000-01-03") == "0000-W01"
  expect reread("9999-12-31") == "9999-W52"
}

test "a week that doesn't exist is refused" {
  expect reread(each("", "9", "25-W09", "2025-W", "2025-W00", "2025-W53", "0000-01-02")) is none
}

test "a week begins at Monday's first midnight, 14 hours ahead of UTC" {
  monday = Moment.epoch() + 96h
  expect "{Week.latest_begun(monday - 14h - 1s)}" == "1970-W01"
  expect "{Week.latest_begun(monday - 14h)}" == "1970-W02"
}

test "every week reads back as itself" (week: Week) { expect Week.read("{week}") == week }
