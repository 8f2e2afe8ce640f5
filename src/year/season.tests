import random
import time
import server/scenarios
import ../church_year { lay_out }
import ../command { example_seasons, expect_golden_plan }
import ../helpers { example_rules }
import ../made_up { easters_around }
import ./example_year { day_on }

fn named(date: Str, more_rules: Str = "") -> Text {
  week = day_on(date, more_rules).week
  "{week.season} {week.number}"
}

test "the Sundays of 2026 to 2027 have their usual names" {
  expect named("2026-11-29") == "Advent 1"
  expect named("2027-01-03") == "Christmas 2"
  expect named("2027-01-31") == "Epiphany 4"
  expect named("2027-02-07") == "Sunday before Lent 1"
  expect named("2027-03-21") == "Lent 6"
  expect named("2027-03-28") == "Easter 1"
  expect named("2027-05-16") == "Pentecost 1"
  expect named("2027-05-30") == "Ordinary Time 9"
  expect named("2027-11-21") == "Ordinary Time 34"
}

test "the earliest and latest Easters" {
  expect named("2285-01-25") == "Epiphany 3"
  expect named("2285-05-24") == "Ordinary Time 8"
  expect named("2038-02-28") == "Epiphany 8"
  expect named("2038-06-27") == "Ordinary Time 13"
}

test "Christmas Day on a Sunday comes before Christmas 1" {
  expect named("2033-12-18") == "Advent 4"
  expect named("2033-12-25") == "Christmas 0"
  expect named("2034-01-01") == "Christmas 1"
}

test "a season's date can't take Advent Sunday from the year before" {
  expect named("2026-11-29", "season Late: Sunday on or after 24 November") == "Advent 1"
}

test "a season can begin a week after Advent Sunday" {
  expect named("2026-12-06", "season Soon: Sunday after Advent") == "Soon 1"
}

test "a season's weeks can be counted from Advent Sunday, or from beyond the next" {
  winter = "season Winter: Sunday on or after 25 December; week 1 is Advent"
  expect named("2026-12-27", winter) == "Winter 5"
  autumn = "season Autumn: 9th Sunday before 25 December; week 9 is Sunday before 25 December"
  expect named("2027-10-24", autumn) == "Autumn 1"
}

fn nearest(day: Sunday) -> Text {
  date = calendar.date_of(day)
  "Sunday nearest {min(date.day, 28)} {time.month_names[date.month - 1]}"
}

test "a season has the same numbers, whichever of its weeks is given" (seed: u64) {
  var rng = random.new(seed)
  year = 2000 + rng.below(100)
  index = 1 + rng.below(51)
  starts = frame.advent(rules.parse(example_rules), year) + index

  // Much longer counts could fairly be read from either of two years.
  first_week = 1 + rng.below(40)
  week = max(1 + rng.below(40), first_week - 10)
  line = "season Own: {nearest(starts)}; week {week} is {nearest(starts + week - first_week)}"
  days = lay_out(rules.parse("{example_rules}{line}"), easters_around(year), year).days
  expect days[index].week == Week { season: "Own", number: first_week }
}

test "a season that only some years have room for is planned" with scenarios {
  new_year = "season New Year: Sunday on or after 1 January\nseason Epiphany"
  expect_golden_plan("new_year", "2027-01", example_seasons.replace("season Epiphany", new_year))
}
