// Writes a plan as text.
import printf
import time
import unicode
import ./calendar { Sunday }
import ./choice
import ./plan { Entry, Part, Plan }
import ./readings { Reading, ReadingSet }

// As wide as a date and the gap after it.
const indent = "        "

fn month_name(month: time.Month) -> Str { time.month_names[month - 1] }

fn short_date(sunday: Sunday) -> Text {
  date = calendar.date_of(sunday)
  "{date.day} {month_name(date.month)[..3]}"
}

fn dated(sunday: Sunday, text: Str) -> Text { "{short_date(sunday).pad_start(6)}  {text}" }

fn heading(plan: Plan) -> Text {
  first = plan.month
  last = calendar.last_month(first)
  first_year = if first.year == last.year { "" } else { " {first.year}" }
  "Chapel readings, {month_name(first.month)}{first_year} to {month_name(last.month)} {last.year}"
}

fn year_heading(part: Part) -> Text {
  advent = calendar.date_of(part.year.sundays.first)
  since = "{advent.day} {month_name(advent.month)} {advent.year}"
  "YEAR {part.year.letter.text} (from Advent Sunday, {since})"
}

fn set_name(set: ReadingSet) -> Text {
  if set.title.is_empty() { set.name } else { "{set.name} ({set.title})" }
}

// A Sunday goes by the name that the table gives it, if it has a row.
fn sunday_name(sets: [ReadingSet], part: Part, entry: Entry) -> Text {
  match choice.choose(sets, part.year.letter, entry.day) {
    some(index) => set_name(sets[index])
    none => entry.day.week.text()
  }
}

fn reading_row(reading: Reading) -> List<Text> { [reading.heading, reading.reference] }

fn reading_lines(set: ReadingSet) -> List<Text> {
  columns = unicode.format_table(set.readings.map(reading_row), [])
  columns.lines().map(line => "{indent}{line}")
}

fn entry_lines(sets: [ReadingSet], part: Part, entry: Entry) -> List<Text> {
  name = sunday_name(sets, part, entry)
  chosen = entry.service else return [dated(entry.day.sunday, "{name}: no service")]
  [dated(entry.day.sunday, name)] + reading_lines(sets[chosen])
}

pub fn write(sets: [ReadingSet], plan: Plan) -> Text {
  var paragraphs: List<List<Text>> = [[heading(plan)]]
  for part in plan.parts {
    paragraphs.push([year_heading(part)])
    for entry in part.entries { paragraphs.push(entry_lines(sets, part, entry)) }
  }

  lines = paragraphs.join([""])
  lines.map(line => "{printf.replace_control_chars(line)}\n").join("")
}
