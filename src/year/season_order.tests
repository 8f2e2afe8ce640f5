import time
import server/scenarios
import ../almanac
import ../calendar { Sunday }
import ../church_year { lay_out }
import ../command { planned, refusal }
import ../helpers { example_rules }

test "a season is refused if no year has room for it, and not if few years have" {
  never_there = each("Advent", "36th Sunday after Easter")
  expect check(rules.parse("{example_rules}season Late: {never_there}")) fails Mistake {
    line: 20,
    ..,
  }

  // Only an Easter from 22 to 26 March leaves room for this.
  expect check(rules.parse("{example_rules}season Late: 35th Sunday after Easter")) succeeds
}

// The seasons follow Advent, from line 3.
fn rules_with(seasons: [Str]) -> Rules {
  start = "cycle: Advent 2025 begins Year A\nseason Advent: 4th Sunday before 25 December\n"
  rules.parse(start + seasons.map(season => "season {season}\n").join(""))
}

// With an early Easter, Winter would begin before Advent. With any other, Soon has begun by then.
test "a year that can't be planned isn't room for a season" {
  her_rules = rules_with(["Winter: 17th Sunday before Easter", "Soon: Sunday after Advent"])
  expect check(her_rules) fails Mistake { line: 3, .. }
}

// Returns the seasons that have a Sunday in any year that can be laid out.
fn seasons_seen(her_rules: Rules) -> Set<Text> {
  var seen = Set<Text>()
  for year in 2040..2068 {
    for date in almanac.on(year + 1, 3, 22).through(almanac.on(year + 1, 4, 25)) {
      if date.weekday() != 7 { continue }
      whole = lay_out(her_rules, easter.parse("{date}"), year) catch _ { continue }
      for day in whole.days { seen.add(day.week.season) }
    }
  }

  seen
}

test "seasons near Advent are accepted just if each has a Sunday in a year that can be laid out" {
  from_easter = "Winter: {each(13..=20)}th Sunday before Easter"
  other = each(
    "Soon: Sunday after Advent",
    "Soon: 2nd Sunday after Advent",
    "Soon: Sunday on or after 5 December",
    "Soon: Sunday on or after 25 December",
  )

  her_rules = if each(true, false) {
    rules_with([from_easter, other])
  } else {
    rules_with([other, from_easter])
  }

  if seasons_seen(her_rules).size == her_rules.seasons.size {
    expect check(her_rules) succeeds
  } else {
    expect check(her_rules) fails Mistake { line: 3, .. }
  }
}

fn day_and_month(day: Int) -> Text {
  date = time.Date.from_day_number(day)
  "{date.day} {time.month_names[date.month - 1]}"
}

// Ways to name the Sunday on or after a day. A leap day or another Easter moves them apart.
fn anchors_for(day: Int, easter_day: Sunday) -> List<Text> {
  weeks = calendar.sunday_on_or_after(day) - easter_day
  [
    "Sunday on or after {day_and_month(day)}",
    "52nd Sunday after {day_and_month(day - 358)}",
    "52nd Sunday before {day_and_month(day + 364)}",
    "{weeks.abs()}th Sunday {if weeks < 0 { "before" } else { "after" }} Easter",
  ]
}

// Returns the day number of the month's third Sunday.
fn third_sunday(year: Int, month: Int) -> Int {
  calendar.date_of(calendar.sunday_on_or_after(almanac.on(year, month, 15).day_number()))
    .day_number()
}

// Narrow has one Sunday, and would lose it if Next's date were a day closer, or Late's a day
// further from Advent's. So for each shape of calendar, some of these rules have room in that shape
// alone.
test "a season is accepted if any one year has room for it" {
  // A whole round of 28 years, and those around 2100, which has no leap day.
  year = each(2070..2104)
  day = third_sunday(year + 1, each(1, 6))
  january = third_sunday(year, 1)
  easter_day = easter.possible_in(year + 1)[each(0, 4)]
  for narrow in anchors_for(day, easter_day) {
    for next in anchors_for(day + 1, easter_day) {
      her_rules = rules.parse("""
        cycle: Advent 2025 begins Year A
        season Advent: 45th Sunday after {day_and_month(january)}
        season Narrow: {narrow}
        season Next: {next}
        season Late: Sunday on or after {day_and_month(january + 45 * 7)}
        """)

      days = lay_out(her_rules, easter.parse("{calendar.date_of(easter_day)}"), year).days
      expect days.count(each => each.week.season == "Narrow") == 1
      expect check(her_rules) succeeds
    }
  }
}

test "seasons that are listed out of order are refused" with scenarios {
  pentecost = "season Pentecost: 7th Sunday after Easter\n"
  trinity = "season Trinity Sunday: 8th Sunday after Easter\n"
  message = "rules.txt, line 11: Trinity Sunday would never have a Sunday, since it has to begin before Pentecost: list the seasons in order"
  rules_text = example_rules.replace(pentecost + trinity, trinity + pentecost)
  expect planned("2027-04", rules_text: rules_text) == refusal(1, message)
}
