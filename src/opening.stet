// The lines that open or close the chapel on particular Sundays, whatever `meets:` says.
import time { Date }
import ./calendar { Sunday }
import ./input { BadLine }

// A month and a day, which may be 29 February.
pub type DayOfYear = (time.Month, time.Day)

// The Sundays that a line covers. A span includes both its ends, and `days` holds every year.
pub type Scope = date(Sunday) | dates(Date, Date) | days(DayOfYear, DayOfYear)

// 1 is the strongest.
pub table rank(scope: Scope) -> Int {
  :date(_)     => 1
  :dates(_, _) => 2
  :days(_, _)  => 3
}

// An `open:` or `closed:` line.
pub data Opening { line: Int, is_open: Bool, scope: Scope, note: Text? }

// A span whose first day is later than its last runs over New Year.
pub fn is_between(first: DayOfYear, last: DayOfYear, date: Date) -> Bool {
  day = (date.month, date.day)
  if first <= last { first <= day <= last } else { first <= day or day <= last }
}

fn parse_day(text: Str) -> DayOfYear? {
  leap_year = 2000
  date = try input.parse_date("{text} {leap_year}")
  (date.month, date.day)
}

fn parse_span(from: Str, to: Str) -> Scope {
  if parse_day(from) is some(first) and parse_day(to) is some(last) { return :days(first, last) }
  (some(first), some(last)) = (input.parse_date(from), input.parse_date(to)) else {
    examples = `"1 March 2027 to 30 April 2027", or "22 December to 29 February" for every year`
    fail BadLine { message: "expected a span such as {examples}" }
  }

  if last < first { fail BadLine { message: "this span ends before it begins" } }
  if time.days_between(first, last) < 7 - first.weekday() {
    fail BadLine { message: "this span has no Sunday" }
  }

  :dates(first, last)
}

fn parse_scope(text: Str) -> Scope {
  lower = text.lower_ascii()
  if lower.cut_text(" to ") is (from, some(to)) { return parse_span(from, to) }
  date = input.parse_date(text)
    else fail BadLine { message: "expected a date such as \"18 July 2027\", not \"{text}\"" }
  :date(calendar.sunday_of(date) else fail BadLine { message: "{text} isn't a Sunday" })
}

// Reads words such as "18 July 2027; Circuit service".
pub fn parse(line: Int, is_open: Bool, text: Str) -> Opening {
  (words, rest) = text.cut(';')
  note = (rest else "").trim()
  scope = parse_scope(words.trim())
  Opening { line, is_open, scope, note: if note.is_empty() { none } else { note } }
}
