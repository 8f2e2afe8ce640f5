// Compares whole church years with a model of the example's seasons and harvest.
import random
import time { Date, YearMonth }
import server/scenarios
import ./almanac { all_weeks, easter_day, model_letter, model_week, on }
import ./command {
  example_seasons, expect_golden_plan, golden_file, planned, refusal, winter_table,
}
import ./helpers { easter_dates, example_readings, example_rules }
import ./made_up { easters_around, rules_with_any_sundays }
import ./report

fn model_is_open(date: Date) -> Bool { date.day <= 7 or 15 <= date.day <= 21 or date.day >= 29 }

// Harvest is 29 or 30 September if that's a Sunday, and otherwise October's first.
fn model_is_harvest(date: Date) -> Bool { on(date.year, 9, 29) <= date <= on(date.year, 10, 5) }

// Every week of every year reads a part of one long passage. The rows are in reverse order.
fn whole_table() -> Text {
  var text = "Year,Sunday,Priority,Gospel\nABC,Christmas Day,1,Christmas Day\n"
  for letter in ["A", "B", "C"] {
    for week in all_weeks().reversed() { text.add("{letter},{week},2,{letter} {week} @all\n") }
  }

  text + "ABC,Harvest,1,Harvest\n"
}

// What becomes of each Sunday's readings, what is lost, and where missed parts are offered.
data Account { sundays: List<Text> = [], lost: List<Text> = [], offers: List<Text> = [] }

// Covers the church year that begins in `year`.
fn model_account(year: Int) -> Account {
  var account = Account {}, dates = Map<Text, Date>(), heard = List<Text>()
  for date in on(year, 11, 27).through(on(year + 1, 11, 26)) {
    if date.weekday() != 7 { continue }
    week = model_week(date)
    reading = if week == "Christmas Day" { copy week } else { "{model_letter(date)} {week}" }
    dates[week] = date
    if not model_is_open(date) {
      account.sundays.push("{date} closed {reading}")
    } else if model_is_harvest(date) {
      account.sundays.push("{date} read Harvest")
      account.sundays.push("{date} outranked {reading}")
    } else {
      account.sundays.push("{date} read {reading}")
      if week != "Christmas Day" { heard.push(week) }
    }
  }

  letter = model_letter(on(year + 1, 1, 1))
  weeks = all_weeks()
  for index, week in weeks {
    if not dates.has(week) { account.lost.push("{letter} {week}") }
    if heard.has(week) { continue }
    host = weeks[index..].first_where(later => heard.has(later)) else heard[heard.size - 1][..]
    account.offers.push("{letter} {week} on {dates.get(host) else panic("it was heard")}")
  }

  account
}

// Gathers the same church year from the five plans that it's spread over.
fn real_account(year: Int, first_month: time.Month) -> Account {
  her_rules = rules.parse(example_rules)
  sets = readings.parse(her_rules, whole_table())
  easters = easter.parse(List.filled_by(3, index => "{easter_day(year + index)}").join("\n"))
  var account = Account {}
  for quarter in 0..5 {
    month = YearMonth { year, month: first_month }.plus_months(3 * quarter) else panic("in range")
    for segment in make(her_rules, easters, sets, month).segments {
      if segment.year.advent_year == year { add_segment(edit account, sets, segment) }
    }
  }

  account
}

fn add_segment(edit account: Account, sets: [ReadingSet], segment: Segment) {
  for entry in segment.entries {
    date = calendar.date_of(entry.day.sunday)
    if entry.service is some(index) {
      account.sundays.push("{date} read {sets[index].readings[0].reference}")
    }

    for miss in segment.misses.filter(each => each.sunday == entry.day.sunday) {
      reference = sets[miss.set].readings[0].reference
      if miss.reason is :short_season {
        account.lost.push(reference)
      } else {
        account.sundays.push("{date} {miss.reason.name} {reference}")
      }
    }
  }

  for offer in segment.offers {
    account.offers.push("{offer.part.reference} on {calendar.date_of(offer.sunday)}")
  }
}

test "sixty years of plans agree with the model, however the quarters are cut" {
  for year in 2020..2080 {
    expect real_account(year, 9 + year % 3) == model_account(year)
  }
}

test "the ends of the calendar, and the earliest Easter, agree with the model" {
  year = each(1583, 1599, 2099, 2284, 9989)
  expect real_account(year, 9) == model_account(year)
}

test "wherever an occasion moves, a row for the year it's due in is read or missed, once" (
  seed: u64,
) {
  var rng = random.new(seed)
  year = 2000 + rng.below(100)
  due = calendar.date_of(calendar.sunday_on_or_after(on(year, 11, 6).day_number()) + rng.below(6))
  move = made_up.any_move(edit rng)
  her_rules = rules.parse("{rules_with_any_sundays(edit rng)}occasion Gift Day: {due}{move}")
  years = ["A", "B", "C"].filter(letter => letter == model_letter(due) or rng.chance(0.3)).join("")
  sets = readings.parse(her_rules, "{whole_table()}{years},Gift Day,{1 + rng.below(3)},Gifts")
  gifts = sets.size - 1
  var times = 0
  for month in [on(year, 7, 1), on(year, 10, 1), on(year + 1, 1, 1)] {
    for segment in make(her_rules, easters_around(year), sets, month.year_month()).segments {
      times += segment.entries.count(entry => entry.service == gifts)
      times += segment.misses.count(miss => miss.set == gifts)
    }
  }

  expect times == 1
}

test "a plan is made only if each season is in its own place in the list" {
  var seasons = example_rules.lines().filter(line => line.starts_with("season"))
  (from, to) = (each(1..9), each(1..9))
  moved = seasons.remove(from)
  seasons.insert(to, moved)
  her_rules = rules.parse(
    "cycle: Advent 2025 begins Year A\nmeets: 5th\n{seasons.join("\n")}\noccasion Festival: 30 May 2027"
  )

  // The quarter's one service has a row whatever its week, so only the order can be at fault.
  sets = readings.parse(her_rules, "Year,Sunday,Priority,Gospel\nB,Festival,1,John 3")
  april = YearMonth { year: 2027, month: 4 }
  if from == to {
    expect make(her_rules, easters_around(2027), sets, april) succeeds
  } else {
    expect make(her_rules, easters_around(2027), sets, april) fails Mistake { source: :rules, .. }
  }
}

type Byte = digit(Digit) | other(u8)
type Digit = u8 where '0' <= it <= '9'

// Changes one byte of a file, or cuts the file there.
fn damaged(text: Str, position: u16, change: Byte?) -> Text {
  var bytes = copy text.bytes
  index = Int(position) % bytes.size
  match change {
    some(:digit(digit)) => bytes[index] = digit
    some(:other(byte)) => bytes[index] = byte
    none => bytes.truncate(index)
  }

  bytes.utf8_lossy()
}

test "a damaged file gives a plan or a mistake, and never a crash" (
  source: input.Source,
  position: u16,
  change: Byte?,
  month: time.Month,
) {
  var texts: List<Text> = [example_readings, example_rules, helpers.easter_dates]
  texts[Int(source)] = damaged(texts[Int(source)], position, change)
  {
    her_rules = rules.parse(texts[1])
    sets = readings.parse(her_rules, texts[0])
    plan = make(her_rules, easter.parse(texts[2]), sets, YearMonth { year: 2027, month })
    expect report.write(sets, plan).starts_with("Chapel readings")
  } catch mistake {
    expect not mistake.message.is_empty()
  }
}

test "a quarter that spans Advent changes year there" with scenarios {
  expected = """
    Chapel readings, November 2027 to January 2028

    YEAR B (from Advent Sunday, 29 November 2026)

     7 Nov  Ordinary Time 32
            Epistle  Hebrews 9
            Gospel   Mark 12

    14 Nov  Ordinary Time 33 / Remembrance Sunday: no service
            The table has no Year B row for Ordinary Time 33.

    21 Nov  Ordinary Time 34 (Christ the King)
            Gospel  John 18

    YEAR C (from Advent Sunday, 28 November 2027)

    28 Nov  Advent 1: no service
            The table has no Year C row for Advent 1.

     5 Dec  Advent 2
            Gospel  Luke 3
            Rows 6 and 7 have the same priority, so the first is used.

    """

  expect planned("2027-11", winter_table).stdout.first_bytes(expected.size) == expected
}

test "a Sunday whose week was mistyped says that it has no row" with scenarios {
  expect_golden_plan("mistyped_week", "2027-01")
}

test "neither an occasion's row nor another year's stands in for a week's" with scenarios {
  occasions = """
    occasion Harvest: last Sunday in September; or the next service
    occasion Remembrance Sunday: Sunday nearest 11 November
    """

  expect_golden_plan("missing_weeks", "2027-09", example_seasons + occasions)
}

test "a Sunday before its season's first week isn't said to lack a row" with scenarios {
  expect_golden_plan("christmas_day", "2033-10", easters: "{easter_dates}2033-04-17")
}

test "a service with no readings stops the plan" with scenarios {
  message = "readings.csv: it has no row for Lent 4 in Year B, the service on 2027-03-07"
  expect planned("2027-03", winter_table) == refusal(1, message)
}

test "a service with no row at all is refused, and not just noted" with scenarios {
  message = "readings.csv: it has no row for Ordinary Time 16 in Year B, the service on 2027-07-18"
  expect planned("2027-06", golden_file("missing_service.csv"), example_seasons)
    == refusal(1, message)
}

test "a service before its season's first week needs an occasion" with scenarios {
  message = "readings.csv: it has no row for an occasion before Christmas 1 in Year C, the service on 2033-12-25"
  rules_text = example_rules.replace("1st, 3rd and 5th", "4th")
  expect planned("2033-12", winter_table, rules_text) == refusal(1, message)
}

test "an extra service needs a row" with scenarios {
  table_text = golden_file("open_easter.csv").replace("B,Easter 1,", "A,Easter 1,")
  message = "readings.csv: it has no row for Easter 1 in Year B, the service on 2027-03-28"
  expect planned("2027-03", table_text, "{example_seasons}open: Easter") == refusal(1, message)
}
