// The lines that open or close the chapel on particular Sundays, whatever `meets:` says.
import time { Date }
import ./calendar { Sunday }
import ./input { BadLine }
import ./occasion { When }

// A month and a day, which may be 29 February.
pub type DayOfYear = (time.Month, time.Day)

// The Sundays that a line covers. A span includes both its ends, and `days` holds every year. `due`
// has the line's own words for a Sunday, or those of each line of the occasion that it names.
pub type Scope = date(Sunday) | dates(Date, Date) | due(List<When>) | days(DayOfYear, DayOfYear)

// 1 is the strongest.
pub table rank(scope: Scope) -> Int {
  :date(_)     => 1
  :dates(_, _) => 2
  :due(_)      => 3
  :days(_, _)  => 4
}

// Whether `a` is of a stronger kind than `b`.
pub spec fn is_stronger(a: Scope, b: Scope) -> Bool {
  match a {
    :date(_) => b is not :date(_)
    :dates(_, _) => b is :due(_) | :days(_, _)
    :due(_) => b is :days(_, _)
    :days(_, _) => false
  }
}

// An `open:` or `closed:` line.
pub data Opening { line: Int, is_open: Bool, scope: Scope, note: Text? }

// A span whose first day is later than its last runs over New Year.
pub fn is_between(first: DayOfYear, last: DayOfYear, date: Date) -> Bool {
  day = (date.month, date.day)
  if first <= last { first <= day <= last } else { first <= day or day <= last }
}

fn parse_day(text: Str) -> DayOfYear? {
  leap_year = 2000
  date = try input.parse_date("{text} {leap_year}")
  (date.month, date.day)
}

fn parse_span(from: Str, to: Str) -> Scope {
  if parse_day(from) is some(first) and parse_day(to) is some(last) { return :days(first, last) }
  (some(first), some(last)) = (input.parse_date(from), input.parse_date(to)) else {
    examples = `"1 March 2027 to 30 April 2027", or "22 December to 29 February" for every year`
    fail BadLine { message: "expected a span such as {examples}" }
  }

  if last < first { fail BadLine { message: "this span ends before it begins" } }
  if time.days_between(first, last) < 7 - first.weekday() {
    fail BadLine { message: "this span has no Sunday" }
  }

  :dates(first, last)
}

fn parse_scope(occasions: Map<Text, List<When>>, text: Str) -> Scope {
  if occasions.get(input.name_key(text)) is some(whens) { return :due(whens) }
  lower = text.lower_ascii()
  if lower.cut_text(" to ") is (from, some(to)) { return parse_span(from, to) }
  if input.parse_date(text) is some(date) {
    return :date(calendar.sunday_of(date) else fail BadLine { message: "{text} isn't a Sunday" })
  }

  when = occasion.parse_when(text) catch _ {
    kinds = `a date, a span, an occasion's name or a Sunday such as "last Sunday in May"`
    fail BadLine { message: "expected {kinds}, not \"{text}\"" }
  }

  :due([when])
}

// Reads words such as "18 July 2027; Circuit service". `occasions` says when each occasion is due,
// by its name's key.
pub fn parse(occasions: Map<Text, List<When>>, line: Int, is_open: Bool, text: Str) -> Opening {
  (words, rest) = text.cut(';')
  note = (rest else "").trim()
  scope = parse_scope(occasions, words.trim())
  Opening { line, is_open, scope, note: if note.is_empty() { none } else { note } }
}
