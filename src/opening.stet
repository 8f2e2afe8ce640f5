// The lines that open or close the chapel on particular Sundays, whatever `meets:` says.
import ./calendar { Sunday }
import ./input { BadLine }

// The Sundays that a line covers.
pub type Scope = date(Sunday)

// An `open:` or `closed:` line.
pub data Opening { line: Int, is_open: Bool, scope: Scope, note: Text? }

fn parse_scope(text: Str) -> Scope {
  date = input.parse_date(text)
    else fail BadLine { message: "expected a date such as \"18 July 2027\", not \"{text}\"" }
  :date(calendar.sunday_of(date) else fail BadLine { message: "{text} isn't a Sunday" })
}

// Reads words such as "18 July 2027; Circuit service".
pub fn parse(line: Int, is_open: Bool, text: Str) -> Opening {
  (words, rest) = text.cut(';')
  note = (rest else "").trim()
  scope = parse_scope(words.trim())
  Opening { line, is_open, scope, note: if note.is_empty() { none } else { note } }
}
