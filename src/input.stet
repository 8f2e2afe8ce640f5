// What the readers of the steward's three files share.
import time { Date }
import unicode

pub table Source | file_name: Str {
  readings       | "readings.csv"
  rules          | "rules.txt"
  easter         | "easter.txt"
}

// Something that the steward has to put right. `line` is none if no one line is at fault.
pub data Mistake { source: Source, line: Int? = none, message: Text }

Mistake is Shown {
  fn text(self) -> Text {
    file = @source.file_name
    place = if @source is :readings { "row" } else { "line" }
    if @line is some(line) { "{file}, {place} {line}: {@message}" } else { "{file}: {@message}" }
  }
}

// A mistake in one line, whose place the caller knows.
pub data BadLine { message: Text }

// Leaves one space between words, and none at the ends.
pub fn tidy(text: Str) -> Text { unicode.words(text).join(" ") }

// Names match whatever their capitals and spacing.
pub fn name_key(name: Str) -> Text { unicode.name_key(tidy(name)) }

// Passes on each line that has more than a comment, tidied, with its number.
pub fn for_each_line(source: Source, text: Str, handle: fn(Int, Str) fails BadLine) {
  for index, whole in text.trim_prefix("\u{feff}").lines() {
    line = tidy(whole.cut('#').0)
    if line.is_empty() { continue }
    handle(index + 1, line) catch e { fail Mistake { source, line: index + 1, message: e.message } }
  }
}

// Accepts "September", "Sept" and "sep".
pub fn parse_month(word: Str) -> time.Month? {
  if word.size < 3 { return none }
  index =
    try time.month_names.find_where(name => name.lower_ascii().starts_with(word.lower_ascii()))
  index + 1
}

// Accepts "28 March 2027" and "2027-03-28".
pub fn parse_date(text: Str) -> Date? {
  [day, month, year] = text.words().list() else return Date.parse(text)
  if year.size != 4 { return none }
  Date.of(try year.to_int(), try parse_month(month), try day.to_int())
}
