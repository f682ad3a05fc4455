// Tallies as a CSV sheet. Its columns are week, station, units, and then one for each defect.
import csv
import ./book { Book, cancels_none_with_results }
import ./name { Name }
import ./refusal { Refusal }
import ./station { Count, Tally, keeps_tallies, only_adds_tallies, read_count, tally_at }
import ./week { Week }

const leading_columns: List<Text> = ["week", "station", "units"]
const not_counted = "n/a"
const separators = ascii_set(",;\t|")

pub data BadLine { line: Int, refusal: Refusal }

fn name_in(cell: Str) -> Name {
  Name.read(csv.unescape_formula(cell)) else fail Refusal.bad_cell(cell, "a name")
}

fn count_in(cell: Str) -> Count {
  read_count(cell) else fail Refusal.bad_cell(cell, "a whole number from 0 to a trillion")
}

fn week_in(cell: Str) -> Week {
  Week.read(cell.trim()) else fail Refusal.bad_cell(cell, "a week, such as 2025-W09 or 2025-02-26")
}

// The one after "week". A guess from the whole sheet could be misled by those inside names.
fn separator_in(text: Str) -> csv.Separator {
  if text.find_in(separators) is some(at) { text[at] } else { ',' }
}

fn defect_columns(book: Book, header: [Text]) -> List<Name> {
  if header.first_items(3).map(cell => cell.trim().lower_ascii()) != leading_columns {
    fail Refusal.bad_header
  }

  var defects = List<Name>()
  for cell in header[3..] {
    defect = name_in(cell)
    book.check_defect(defect)
    if defects.has(defect) { fail Refusal.counted_twice(defect) }
    defects.push(defect)
  }

  defects
}

// A defect that has no column keeps its earlier count, so a narrow sheet can't erase it.
fn tally_in(row: [Text], columns: [Name], earlier: read Tally?) -> Tally {
  claim if succeeds {
    every defect: Name {
      columns.has(defect) or result.defects.get(defect) == earlier?.defects.get(defect)
    }
  }

  var defects = if earlier is some(tally) { copy tally.defects } else { Map<Name, Count>() }
  for at, defect in columns {
    match row[3 + at].trim() {
      "" => defects[defect] = 0
      cell if cell.equals_no_case_ascii(not_counted) => _ = defects.swap_remove(defect)
      cell => defects[defect] = count_in(cell)
    }
  }

  Tally { units: count_in(row[2]), defects }
}

// Enters every row, and returns their stations and weeks. After a failure, discard the book.
pub fn enter(
  edit book: Book,
  text: Str,
  this_week: Week,
  is_correction: Bool,
) -> Set<(Name, Week)> {
  claim if succeeds {
    keeps_tallies(old book.stations, book.stations, result.keys())
  }

  claim if succeeds {
    every row in result { tally_at(book.stations, row.0, row.1) is not none }
  }

  claim is_correction or only_adds_tallies(old book.stations, book.stations)
  claim cancels_none_with_results(old book, book)

  // Columns go by position, since a defect may have the same name as a leading column.
  var reader = csv.reader(text, separator_in(text))
  header: List<Text> = if reader.next() { reader.row } else { [] }
  columns = defect_columns(book, header) catch refusal {
    fail BadLine { line: reader.line, refusal }
  }

  var entered = Set<(Name, Week)>()
  while reader.next() {
    invariant keeps_tallies(old book.stations, book.stations, entered.keys())
    invariant cancels_none_with_results(old book, book)

    {
      if reader.row.size != header.size { fail Refusal.wrong_width(reader.row.size, header.size) }
      (week, station) = (week_in(reader.row[0]), name_in(reader.row[1]))
      if not entered.add((station, week)) { fail Refusal.repeated_row(station, week) }
      tally = tally_in(reader.row, columns, book.station(station).tallies.get(week))
      book.record(station, week, tally, this_week, is_correction)
    } catch refusal {
      fail BadLine { line: reader.line, refusal }
    }
  }

  entered
}

// Every tally, by week and then in line order, in the form that `enter` reads.
pub fn of_book(book: Book) -> Text {
  var writer = csv.Writer.for_people(',', line_ending: :lf)
  writer.write_row(leading_columns + book.defects.map(defect => defect.key))
  for week in book.tallied_weeks() {
    for station in book.stations {
      tally = station.tallies.get(week) else continue
      var row: List<Text> = ["{week}", "{station.name}", "{tally.units}"]
      for defect in book.defects {
        row.push(if tally.defects.get(defect) is some(count) { "{count}" } else { not_counted })
      }

      writer.write_row(row)
    }
  }

  writer.take_text()
}
