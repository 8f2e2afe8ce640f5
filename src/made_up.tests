// Makes up a chapel, a quarter to plan, and the steward's three files.
import random { Rng }
import time { Date, YearMonth }
import ./almanac { all_weeks, easter_day, on }
import ./easter { Easters }
import ./helpers { example_rules }

pub type Due =
  | once(Date)
  | if_sunday(Date)  // Only its day and month count, and so for `nearest`.
  | nearest(Date)
  | last_in(time.Month)
  | after_easter(Int)
  | advent

// If the chapel is closed, it moves by `step` weeks at a time, which is -1, 0 or 1.
pub data Feast { name: Text, due: Due, step: Int }

pub type Cover =
  | day(Date)
  | span(Date, Date)
  | words(Due)  // This is never `once`, which would be written as a day.
  | feast(Text)
  | yearly(Date, Date)  // Only their days and months count.

// An `open:` or `closed:` line. They come first in the rules, and `note` may be empty.
pub data Change { opens: Bool, cover: Cover, note: Text }

// `passage` is empty for a reading that isn't part of one.
pub data Cell { heading: Text, reference: Text, passage: Text }
pub data Row { years: Text, sunday: Text, priority: Int, title: Text, cells: List<Cell> }

pub data Chapel {
  month: YearMonth,
  meets: List<Int>,
  feasts: List<Feast>,
  changes: List<Change>,
  rows: List<Row>,
  extras_limit: Int?,
}

// These are equally wide, so that the model needn't line them up.
const headings: List<Text> = ["Lesson", "Letter", "Gospel"]

// Epiphany 7 to 9 are a season of their own here, which an early Easter squeezes out.
const late_winter = "season Late Winter: Sunday on or after 18 February\n"

pub fn renamed(week: Str) -> Text {
  match week {
    "Epiphany 7" => "Late Winter 1"
    "Epiphany 8" => "Late Winter 2"
    "Epiphany 9" => "Late Winter 3"
    else => week
  }
}

// The example's rules, for a chapel that meets on any of the Sundays of the month.
pub fn rules_with_any_sundays(edit rng: Rng) -> Text {
  meets = rng.sample(["1st", "2nd", "3rd", "4th", "5th"], 1 + rng.below(5))
  example_rules.replace("1st, 3rd and 5th", meets.join(", "))
}

// The end of an occasion's line.
pub fn any_move(edit rng: Rng) -> Text {
  one_of(edit rng, ["", "; or the next service", "; or the previous service"])
}

pub fn easters_around(year: Int) -> Easters {
  easter.parse(List.filled_by(5, index => "{easter_day(year - 1 + index)}").join("\n"))
}

fn one_of(edit rng: Rng, choices: [Str]) -> Text { choices[rng.below(choices.size)] }

// There are few priorities, passages and references, so that rows often share them. `usual` is a
// verse that the rows for this week and a neighbour often have, and any row may have verse 0.
fn row_for(edit rng: Rng, years: Str, sunday: Str, usual: Int) -> Row {
  left_out = rng.below(5)
  var cells = List<Cell>()
  for index, heading in headings {
    if index == left_out { continue }
    passage = if rng.chance(0.03) { "rare" } else { one_of(edit rng, ["", "", "john", "paul"]) }
    verse = match rng.below(6) {
      0 => 0
      1 | 2 => usual
      else => rng.below(400)
    }

    cells.push(Cell { heading, reference: "Verse {verse}", passage })
  }

  title = one_of(edit rng, ["", "", "Gaudete"])
  Row { years, sunday, priority: 1 + rng.below(3), title, cells }
}

fn due_near(edit rng: Rng, date: Date) -> Due {
  sunday = date.plus_days(7 - date.weekday()) else panic("it's in range")
  match rng.below(6) {
    0 => :once(sunday)
    1 => :if_sunday(sunday.with_day(min(sunday.day, 28)))
    2 => :nearest(date.with_day(min(date.day, 28)))
    3 => :last_in(date.month)
    4 => :after_easter(1 + rng.below(8))
    else => :advent
  }
}

fn days_after(date: Date, days: Int) -> Date { date.plus_days(days) else panic("it's in range") }

// Some spans are long enough to close the chapel for a whole church year.
fn change_near(edit rng: Rng, start: Date, feasts: [Feast]) -> Change {
  date = days_after(start, rng.below(210) - 60)
  sunday = days_after(date, 7 - date.weekday())
  reach = if rng.chance(0.15) { 700 } else { 45 }
  (first, last) = (days_after(sunday, -rng.below(reach)), days_after(sunday, rng.below(reach)))
  due = due_near(edit rng, date)
  cover: Cover = match rng.below(5) {
    0 => :day(sunday)
    1 => :span(first, last)
    2 => :yearly(first, last)
    3 => :feast(feasts[rng.below(feasts.size)].name)
    else => if due is :once(day) { :day(day) } else { :words(due) }
  }

  Change {
    opens: rng.chance(0.4),
    cover,
    note: one_of(edit rng, ["", "", "Repairs", "Hall; 3 pm"]),
  }
}

pub fn chapel(seed: u64) -> Chapel {
  var rng = random.new(seed)

  // Half of the quarters are near Advent, where a plan has two church years.
  first_month = if rng.chance(0.5) { 9 + rng.below(4) } else { 1 + rng.below(8) }
  start = on(2000 + rng.below(100), first_month, 1)
  meets = rng.sample([1, 2, 3, 4, 5], 1 + rng.below(5))
  var feasts: List<Feast> = [
    Feast { name: "Christmas Day", due: :if_sunday(on(2000, 12, 25)), step: 0 },
  ]

  for _ in 0..rng.below(9) {
    date = start.plus_days(rng.below(120) - 14) else panic("it's in range")
    name = one_of(edit rng, ["Harvest", "Gift Day", "Anniversary", "Covenant"])
    feasts.push(Feast { name, due: due_near(edit rng, date), step: rng.below(3) - 1 })
  }

  var rows = List<Row>()
  for at, sunday in all_weeks().map(week => renamed(week)) + feasts.map(feast => feast.name) {
    if rng.chance(0.97) { rows.push(row_for(edit rng, "ABC", sunday, at / 2)) }
    while rng.chance(0.3) {
      years = one_of(edit rng, ["A", "B", "C", "AB", "BC"])
      rows.push(row_for(edit rng, years, sunday, at / 2))
    }
  }

  rng.shuffle(edit rows)
  var changes = List<Change>()
  if rng.chance(0.7) {
    for _ in 0..=rng.below(12) { changes.push(change_near(edit rng, start, feasts)) }
  }

  extras_limit: Int? = if rng.chance(0.6) { 1 + rng.below(4) } else { none }
  Chapel { month: start.year_month(), meets, feasts, changes, rows, extras_limit }
}

fn day_and_month(date: Date) -> Text { "{date.day} {time.month_names[date.month - 1]}" }

fn Due.wording(self) -> Text {
  match self {
    :once(date) => "{date}"
    :if_sunday(date) => day_and_month(date)
    :nearest(date) => "Sunday nearest {day_and_month(date)}"
    :last_in(month) => "last Sunday in {time.month_names[month - 1]}"
    :after_easter(weeks) => "{weeks}th Sunday after Easter"
    :advent => "Advent"
  }
}

fn Feast.line(self) -> Text {
  move = ["; or the previous service", "", "; or the next service"][@step + 1]
  "occasion {@name}: {@due.wording()}{move}\n"
}

fn Change.line(self) -> Text {
  words = match @cover {
    :day(date) => "{date}"
    :span(first, last) => "{day_and_month(first)} {first.year} to {last}"
    :words(due) => due.wording()
    :feast(name) => name.lower_ascii()
    :yearly(first, last) => "{day_and_month(first)} to {day_and_month(last)}"
  }

  "{if @opens { "open" } else { "closed" }}: {words}; {@note}\n"
}

pub fn Chapel.rules_file(self) -> Text {
  var text = "cycle: Advent 2025 begins Year A\nmeets: {@meets.map(nth => "{nth}th").join(", ")}\n"
  if @extras_limit is some(limit) { text.add("extras: {limit}\n") }
  for line in example_rules.lines() {
    if line.starts_with("season") { text.add("{line}\n") }
    if line.starts_with("season Epiphany") { text.add(late_winter) }
  }

  @changes.map(change => change.line()).join("")
    + text
    + @feasts.map(feast => feast.line()).join("")
}

pub fn Chapel.easter_file(self) -> Text {
  "{easter_day(@month.year)}\n{easter_day(@month.year + 1)}\n"
}

fn Row.text_under(self, heading: Str) -> Text {
  cell = @cells.first_where(each => each.heading == heading) else return ""
  if cell.passage.is_empty() { cell.reference } else { "{cell.reference} @{cell.passage}" }
}

pub fn Chapel.readings_file(self) -> Text {
  var text = "Year,Sunday,Priority,Title,{headings.join(",")}\n"
  for row in @rows {
    cells = headings.map(heading => row.text_under(heading)).join(",")
    text.add("{row.years},{row.sunday},{row.priority},{row.title},{cells}\n")
  }

  text
}
