// Compares whole plans with a model of the example's rules. The model works from the dates that a
// printed lectionary gives, and uses none of the program's anchors or week numbers.
import time { Date, YearMonth }
import ./helpers { example_readings, example_rules }
import ./report

fn on(year: Int, month: Int, day: Int) -> Date {
  Date.of(year, month, day) else panic("no such day")
}

// The anonymous Gregorian algorithm.
fn easter_day(year: Int) -> Date {
  (a, b, c) = (year % 19, year / 100, year % 100)
  h = (19 * a + b - b / 4 - (b - (b + 8) / 25 + 1) / 3 + 15) % 30
  l = (32 + 2 * (b % 4) + 2 * (c / 4) - h - c % 4) % 7
  n = h + l - 7 * ((a + 11 * h + 22 * l) / 451) + 114
  on(year, n / 31, n % 31 + 1)
}

fn model_letter(date: Date) -> Str {
  advent_year = if date >= on(date.year, 11, 27) { date.year } else { date.year - 1 }
  ["A", "B", "C"][advent_year % 3]
}

fn model_week(date: Date) -> Text {
  year = date.year
  since_easter = time.days_between(easter_day(year), date)
  if date == on(year, 12, 25) { return "Christmas Day" }
  if date > on(year, 12, 25) or date == on(year, 1, 1) { return "Christmas 1" }
  if date >= on(year, 11, 27) {
    return "Advent {time.days_between(on(year, 11, 27), date) / 7 + 1}"
  }

  if date <= on(year, 1, 6) { return "Christmas 2" }
  if since_easter < -49 {
    return "Epiphany {time.days_between(on(year, 1, 7), date) / 7 + 1}"
  }

  if since_easter == -49 { return "Sunday before Lent" }
  if since_easter < 0 { return "Lent {(since_easter + 49) / 7}" }
  if since_easter < 49 { return "Easter {since_easter / 7 + 1}" }
  if since_easter == 49 { return "Pentecost" }
  if since_easter == 56 { return "Trinity Sunday" }
  "Ordinary Time {time.days_between(on(year, 5, 22), date) / 7 + 8}"
}

fn model_is_open(date: Date) -> Bool { date.day <= 7 or 15 <= date.day <= 21 or date.day >= 29 }

// Harvest is 29 or 30 September if that's a Sunday, and otherwise October's first.
fn model_is_harvest(date: Date) -> Bool { on(date.year, 9, 29) <= date <= on(date.year, 10, 5) }

fn numbered(season: Str, first: Int, last: Int) -> List<Text> {
  List.filled_by(last - first + 1, index => "{season} {first + index}")
}

fn all_weeks() -> List<Text> {
  numbered("Advent", 1, 4)
    + numbered("Christmas", 1, 2)
    + numbered("Epiphany", 1, 9)
    + ["Sunday before Lent"]
    + numbered("Lent", 1, 6)
    + numbered("Easter", 1, 7)
    + ["Pentecost", "Trinity Sunday"]
    + numbered("Ordinary Time", 8, 34)
}

// Every week of every year reads a part of one long passage. The rows are in reverse order.
fn whole_table() -> Text {
  var text = "Year,Sunday,Priority,Gospel\nABC,Christmas Day,1,Christmas Day\n"
  for letter in ["A", "B", "C"] {
    for week in all_weeks().reversed() { text.add("{letter},{week},2,{letter} {week} @all\n") }
  }

  text + "ABC,Harvest,1,Harvest\n"
}

// What becomes of each Sunday's readings, what is lost, and where missed parts are offered.
data Account { sundays: List<Text> = [], lost: List<Text> = [], offers: List<Text> = [] }

// Covers the church year that begins in `year`.
fn model_account(year: Int) -> Account {
  var account = Account {}, dates = Map<Text, Date>(), heard = List<Text>()
  for date in on(year, 11, 27).through(on(year + 1, 11, 26)) {
    if date.weekday() != 7 { continue }
    week = model_week(date)
    reading = if week == "Christmas Day" { copy week } else { "{model_letter(date)} {week}" }
    dates[week] = date
    if not model_is_open(date) {
      account.sundays.push("{date} closed {reading}")
    } else if model_is_harvest(date) {
      account.sundays.push("{date} read Harvest")
      account.sundays.push("{date} outranked {reading}")
    } else {
      account.sundays.push("{date} read {reading}")
      if week != "Christmas Day" { heard.push(week) }
    }
  }

  letter = model_letter(on(year + 1, 1, 1))
  weeks = all_weeks()
  for index, week in weeks {
    if not dates.has(week) { account.lost.push("{letter} {week}") }
    if heard.has(week) { continue }
    host = weeks[index..].first_where(later => heard.has(later)) else heard[heard.size - 1][..]
    account.offers.push("{letter} {week} on {dates.get(host) else panic("it was heard")}")
  }

  account
}

// Gathers the same church year from the five plans that it's spread over.
fn real_account(year: Int, first_month: time.Month) -> Account {
  her_rules = rules.parse(example_rules)
  sets = readings.parse(her_rules, whole_table())
  easters = easter.parse(List.filled_by(3, index => "{easter_day(year + index)}").join("\n"))
  var account = Account {}
  for quarter in 0..5 {
    month = YearMonth { year, month: first_month }.plus_months(3 * quarter) else panic("in range")
    for part in make(her_rules, easters, sets, month).parts {
      if part.year.advent_year == year { add_part(edit account, sets, part) }
    }
  }

  account
}

fn add_part(edit account: Account, sets: [ReadingSet], part: Part) {
  for entry in part.entries {
    date = calendar.date_of(entry.day.sunday)
    if entry.service is some(index) {
      account.sundays.push("{date} read {sets[index].readings[0].reference}")
    }

    for miss in part.misses.filter(each => each.sunday == entry.day.sunday) {
      reference = sets[miss.set].readings[0].reference
      if miss.reason is :short_season {
        account.lost.push(reference)
      } else {
        account.sundays.push("{date} {miss.reason.name} {reference}")
      }
    }
  }

  for found in part.catch_ups {
    account.offers.push("{found.part.reference} on {calendar.date_of(found.offer.sunday)}")
  }
}

test "sixty years of plans agree with the model, however the quarters are cut" {
  for year in 2020..2080 {
    expect real_account(year, 9 + year % 3) == model_account(year)
  }
}

test "the ends of the calendar, and the earliest Easter, agree with the model" {
  year = each(1583, 1599, 2099, 2284, 9989)
  expect real_account(year, 9) == model_account(year)
}

type Byte = digit(Digit) | other(u8)
type Digit = u8 where '0' <= it <= '9'

// Changes one byte of a file, or cuts the file there.
fn damaged(text: Str, position: u16, change: Byte?) -> Text {
  var bytes = copy text.bytes
  index = Int(position) % bytes.size
  match change {
    some(:digit(digit)) => bytes[index] = digit
    some(:other(byte)) => bytes[index] = byte
    none => bytes.truncate(index)
  }

  bytes.utf8_lossy()
}

test "a damaged file gives a plan or a mistake, and never a crash" (
  source: input.Source,
  position: u16,
  change: Byte?,
  month: time.Month,
) {
  var texts: List<Text> = [example_readings, example_rules, helpers.easter_dates]
  texts[Int(source)] = damaged(texts[Int(source)], position, change)
  {
    her_rules = rules.parse(texts[1])
    sets = readings.parse(her_rules, texts[0])
    plan = make(her_rules, easter.parse(texts[2]), sets, YearMonth { year: 2027, month })
    expect report.write(sets, plan).starts_with("Chapel readings")
  } catch mistake {
    expect not mistake.message.is_empty()
  }
}
