// A model of the example's seasons. It works from the dates that a printed lectionary gives, and
// uses none of the program's anchors or week numbers.
import time { Date }

pub fn on(year: Int, month: Int, day: Int) -> Date {
  Date.of(year, month, day) else panic("no such day")
}

// The anonymous Gregorian algorithm.
pub fn easter_day(year: Int) -> Date {
  (a, b, c) = (year % 19, year / 100, year % 100)
  h = (19 * a + b - b / 4 - (b - (b + 8) / 25 + 1) / 3 + 15) % 30
  l = (32 + 2 * (b % 4) + 2 * (c / 4) - h - c % 4) % 7
  n = h + l - 7 * ((a + 11 * h + 22 * l) / 451) + 114
  on(year, n / 31, n % 31 + 1)
}

pub fn model_letter(date: Date) -> Str {
  advent_year = if date >= on(date.year, 11, 27) { date.year } else { date.year - 1 }
  ["A", "B", "C"][advent_year % 3]
}

pub fn model_week(date: Date) -> Text {
  year = date.year
  since_easter = time.days_between(easter_day(year), date)
  if date == on(year, 12, 25) { return "Christmas Day" }
  if date > on(year, 12, 25) or date == on(year, 1, 1) { return "Christmas 1" }
  if date >= on(year, 11, 27) {
    return "Advent {time.days_between(on(year, 11, 27), date) / 7 + 1}"
  }

  if date <= on(year, 1, 6) { return "Christmas 2" }
  if since_easter < -49 {
    return "Epiphany {time.days_between(on(year, 1, 7), date) / 7 + 1}"
  }

  if since_easter == -49 { return "Sunday before Lent" }
  if since_easter < 0 { return "Lent {(since_easter + 49) / 7}" }
  if since_easter < 49 { return "Easter {since_easter / 7 + 1}" }
  if since_easter == 49 { return "Pentecost" }
  if since_easter == 56 { return "Trinity Sunday" }
  "Ordinary Time {time.days_between(on(year, 5, 22), date) / 7 + 8}"
}

fn numbered(season: Str, first: Int, last: Int) -> List<Text> {
  List.filled_by(last - first + 1, index => "{season} {first + index}")
}

pub fn all_weeks() -> List<Text> {
  numbered("Advent", 1, 4)
    + numbered("Christmas", 1, 2)
    + numbered("Epiphany", 1, 9)
    + ["Sunday before Lent"]
    + numbered("Lent", 1, 6)
    + numbered("Easter", 1, 7)
    + ["Pentecost", "Trinity Sunday"]
    + numbered("Ordinary Time", 8, 34)
}
