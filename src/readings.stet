// The steward's table of readings, as a spreadsheet saves it.
import csv
import unicode
import ./cycle { Letter }
import ./input { BadLine, Mistake }
import ./rules { Rules, WeekNumber }
import ./year/season { Week }

// `heading` is that of its column, such as Gospel. Parts of one continuing passage have the same
// `passage`.
pub data Reading { heading: Text, reference: Text, passage: Text? = none }

// What a set of readings is for.
pub type Slot = week(Week) | occasion(Text)

// 1 is the highest.
pub type Priority = Int where it >= 1

// One row of the table.
pub data ReadingSet {
  row: Int,
  years: List<Letter>,
  slot: Slot,
  name: Text,
  title: Text,
  priority: Priority,
  readings: List<Reading>,
}

// Where each column is. Any column that has none of these jobs holds readings.
data Columns { headings: List<Text>, year: Size, sunday: Size, priority: Size, title: Size? }

fn parse_columns(headings: [Text]) -> Columns {
  keys = headings.map(heading => input.name_key(heading))
  for index, key in keys {
    if not key.is_empty() and keys[..index].has(key) {
      fail BadLine { message: "two columns are called {headings[index]}" }
    }
  }

  (some(year), some(sunday), some(priority)) = (
    keys.find("year"),
    keys.find("sunday"),
    keys.find("priority"),
  ) else fail BadLine { message: "expected columns called Year, Sunday and Priority" }
  Columns { headings, year, sunday, priority, title: keys.find("title") }
}

fn Columns.holds_readings(self, index: Size) -> Bool {
  index != @year and index != @sunday and index != @priority and @title != index
}

// Accepts "B", "ABC" and "A, C".
fn parse_years(text: Str) -> List<Letter>? {
  var years = List<Letter>()
  for char in text.chars {
    if char is not ' ' | ',' { years.push(try cycle.parse_letter("{char}")) }
  }

  if years.is_empty() { none } else { years }
}

fn parse_priority(text: Str) -> Priority? { Priority.of(try text.to_int()) }

// Returns the slot, and its name for the plan. A season's name with no number means its week 1.
fn parse_slot(rules: Rules, text: Str) -> (Slot, Text)? {
  if rules.occasion_called(text) is some(name) { return (:occasion(name), name) }
  if rules.season_called(text) is some(season) {
    return (:week(Week { season, number: 1 }), season)
  }

  (name, digits) = text.cut_last(' ')
  season = try rules.season_called(name)
  number = try WeekNumber.of(try (try digits).parse_digits(10))
  (:week(Week { season, number }), "{season} {number}")
}

// Whether the words after an @ run on into another reading, which would be lost in the mark.
fn runs_on(mark: Str) -> Bool {
  words =
    unicode.split_where(input.name_key(mark), c => not unicode.is_letter(c) and not c.is_digit())
  mark.has(':') or words.has("or")
}

// Reads "Mark 1:1-8", or "Mark 1:1-8 @Mark" for a part of a continuing passage. The mark isn't a
// bracket, since lectionaries use those for optional verses.
fn parse_reading(heading: Str, cell: Str) -> Reading {
  (reference, some(passage)) = cell.cut('@') else return Reading { heading, reference: cell }
  if runs_on(passage) {
    fail BadLine { message: "the mark goes last in its cell, but \"{cell}\" has more after it" }
  }

  if reference.is_blank() or passage.is_blank() or passage.has('@') {
    fail BadLine { message: "expected a reading such as \"Mark 1:1-8 @Mark\", not \"{cell}\"" }
  }

  Reading { heading, reference: reference.trim(), passage: input.name_key(passage) }
}

fn parse_readings(columns: Columns, cells: [Text]) -> List<Reading> {
  var readings = List<Reading>()
  for index, cell in cells {
    if cell.is_empty() or not columns.holds_readings(index) { continue }
    heading = columns.headings[index]
    if heading.is_empty() {
      fail BadLine { message: "\"{cell}\" is in a column with no heading" }
    }

    readings.push(parse_reading(heading, cell))
  }

  if readings.is_empty() { fail BadLine { message: "this row has no readings" } }
  readings
}

fn parse_row(rules: Rules, columns: Columns, row: Int, cells: [Text]) -> ReadingSet {
  if cells.size != columns.headings.size {
    counts = "expected {columns.headings.size} cells, not {cells.size}"
    fail BadLine { message: "{counts} (a cell with a comma needs quotes around it)" }
  }

  years = parse_years(cells[columns.year])
    else fail BadLine { message: "the Year must be A, B, C or several of them, such as ABC" }
  sunday = cells[columns.sunday]
  (slot, name) = parse_slot(rules, sunday)
    else fail BadLine { message: "rules.txt has no Sunday called \"{sunday}\"" }
  priority = parse_priority(cells[columns.priority])
    else fail BadLine { message: "the Priority must be a whole number, 1 or more" }
  title = if columns.title is some(index) { cells[index] } else { "" }
  ReadingSet { row, years, slot, name, title, priority, readings: parse_readings(columns, cells) }
}

// Returns the sets in the order of their rows.
pub fn parse(rules: Rules, text: Str) -> List<ReadingSet> {
  var reader = csv.reader(text, ','), columns: Columns? = none, sets = List<ReadingSet>()
  while reader.next() catch e { fail Mistake { source: :readings, message: "{e}" } } {
    cells = reader.row.map(cell => input.tidy(cell))
    if cells.all(cell => cell.is_empty()) { continue }
    {
      match columns {
        some(known) => sets.push(parse_row(rules, known, reader.row_number, cells))
        none => columns = parse_columns(cells)
      }
    } catch e {
      fail Mistake { source: :readings, line: reader.row_number, message: e.message }
    }
  }

  if sets.is_empty() {
    fail Mistake { source: :readings, message: "it has no readings" }
  }

  sets
}
