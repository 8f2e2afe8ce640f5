// An anchor picks out one Sunday in each year, as "6th Sunday before Easter" does.
import time { Date }
import ./calendar { Sunday, day_of }
import ./input { BadLine }

// A day that every year has, so not 29 February.
pub data Yearly { month: time.Month, day: time.Day }

// What an anchor is measured from.
pub type Point = easter | advent | yearly(Yearly) | end_of(time.Month)

pub type Weeks = Int where 1 <= it <= 52
pub type Relation = on_or_after | on_or_before | nearest | after(Weeks) | before(Weeks)
pub data Anchor { relation: Relation, point: Point }

// Returns the Sunday that has this relation to `day`, which is a Date's day number.
pub fn Relation.to(self, day: Int) -> Sunday {
  claim match self {
    :on_or_after => 0 <= day_of(result) - day <= 6
    :on_or_before => 0 <= day - day_of(result) <= 6
    :nearest => (day_of(result) - day).abs() <= 3
    :after(weeks) => day_of(result - weeks) <= day < day_of(result - weeks + 1)
    :before(weeks) => day_of(result + weeks - 1) < day <= day_of(result + weeks)
  }

  earliest = match self {
    :on_or_after => day
    :on_or_before => day - 6
    :nearest => day - 3
    :after(weeks) => day + 7 * weeks - 6
    :before(weeks) => day - 7 * weeks
  }

  calendar.sunday_on_or_after(earliest)
}

pub fn Relation.to_sunday(self, sunday: Sunday) -> Sunday {
  @to(calendar.date_of(sunday).day_number())
}

pub fn Yearly.in_year(self, year: Int) -> Date {
  Date.of(year, @month, @day) else panic("every year near a plan has this day")
}

// Returns the anchor's Sunday for a calendar year, or none if it's measured from Easter or Advent.
pub fn Anchor.in_year(self, year: Int) -> Sunday? {
  claim (result is none) == (@point is :easter | :advent)
  claim if @point is :yearly(day) and Date.of(year, day.month, day.day) is some(named) {
    result == @relation.to(named.day_number())
  }

  claim if @point is :end_of(month)
      and Date.of(year, month, time.days_in_month(year, month)) is some(last) {
    result == @relation.to(last.day_number())
  }

  date = match @point {
    :easter | :advent => return none
    :yearly(day) => day.in_year(year)
    :end_of(month) => Yearly { month, day: time.days_in_month(year, month) }.in_year(year)
  }

  @relation.to(date.day_number())
}

// Accepts "3rd" and "third", in lower case.
pub fn parse_ordinal(word: Str) -> Weeks? {
  names = ["first", "second", "third", "fourth", "fifth", "sixth", "seventh", "eighth", "ninth"]
  if names.find(word) is some(index) { return index + 1 }
  suffix = try ["st", "nd", "rd", "th"].first_where(ending => word.ends_with(ending))
  Weeks.of(try word.trim_suffix(suffix).parse_digits(10))
}

// Accepts "25 December".
pub fn parse_yearly(words: [Str]) -> Yearly? {
  [day, month] = words else return none
  common_year = 2001
  date = try Date.of(common_year, try input.parse_month(month), try day.to_int())
  Yearly { month: date.month, day: date.day }
}

fn parse_point(words: [Str]) -> Point? {
  match words {
    ["easter"] => :easter
    ["advent"] => :advent
    else => :yearly(try parse_yearly(words))
  }
}

fn parse_in_month(ordinal: Str, month_name: Str) -> Anchor? {
  month = try input.parse_month(month_name)
  if ordinal == "last" {
    return Anchor { relation: :on_or_before, point: :end_of(month) }
  }

  nth = try parse_ordinal(ordinal)
  if nth > 4 { return none }  // A month may have no fifth Sunday.
  Anchor { relation: :on_or_after, point: :yearly(Yearly { month, day: nth * 7 - 6 }) }
}

fn parse_words(words: [Str]) -> Anchor? {
  (relation, used): (Relation, Int) = match words {
    ["easter"] | ["advent"] => (:on_or_after, 0)
    [ordinal, "sunday", "in" | "of", month] => return parse_in_month(ordinal, month)
    ["sunday", "on", "or", "after", ..] => (:on_or_after, 4)
    ["sunday", "on", "or", "before", ..] => (:on_or_before, 4)
    ["sunday", "nearest", ..] => (:nearest, 2)
    ["sunday", "after", ..] => (:after(1), 2)
    ["sunday", "before", ..] => (:before(1), 2)
    [ordinal, "sunday", "after", ..] => (:after(try parse_ordinal(ordinal)), 3)
    [ordinal, "sunday", "before", ..] => (:before(try parse_ordinal(ordinal)), 3)
    else => return none
  }

  Anchor { relation, point: try parse_point(words[used..]) }
}

pub fn parse(text: Str) -> Anchor {
  lower = text.lower_ascii()
  parse_words(lower.words().filter(word => word != "the")) else {
    examples = `"2nd Sunday before Easter", "Sunday on or after 7 January" or "last Sunday in May"`
    fail BadLine { message: "expected a Sunday such as {examples}, not \"{text.trim()}\"" }
  }
}
