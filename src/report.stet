// Writes a plan as text.
import printf
import time
import unicode
import ./calendar { Sunday }
import ./choice
import ./church_year { Day }
import ./could_add
import ./cycle { Letter }
import ./missed { Miss, Reason }
import ./offers { Offer }
import ./plan { Entry, Segment, Plan }
import ./readings { Reading, ReadingSet }
import ./year/observance { Observance }

// As wide as a date and the gap after it.
const indent = "        "

fn month_name(month: time.Month) -> Str { time.month_names[month - 1] }

fn short_date(sunday: Sunday) -> Text {
  date = calendar.date_of(sunday)
  "{date.day} {month_name(date.month)[..3]}"
}

fn dated(sunday: Sunday, text: Str) -> Text { "{short_date(sunday).pad_start(6)}  {text}" }

fn heading(plan: Plan) -> Text {
  first = plan.month
  last = calendar.last_month(first)
  first_year = if first.year == last.year { "" } else { " {first.year}" }
  "Chapel readings, {month_name(first.month)}{first_year} to {month_name(last.month)} {last.year}"
}

fn year_heading(segment: Segment) -> Text {
  since = calendar.long_date(segment.year.sundays.first)
  "YEAR {segment.year.letter.text} (from Advent Sunday, {since})"
}

fn set_name(set: ReadingSet) -> Text {
  if set.title.is_empty() { set.name } else { "{set.name} ({set.title})" }
}

// A Sunday goes by the name that the table gives it, if it has a row.
fn week_name(sets: [ReadingSet], letter: Letter, day: Day) -> Text {
  match choice.choose(sets, letter, Day { ..day, occasions: [] }) {
    some(index) => set_name(sets[index])
    none => day.week.text()
  }
}

fn occasion_name(observance: Observance) -> Text {
  if observance.kept == observance.due { return observance.name }
  "{observance.name} (moved from {short_date(observance.due)})"
}

fn sunday_name(sets: [ReadingSet], letter: Letter, day: Day) -> Text {
  var names: List<Text> = [week_name(sets, letter, day)]
  for observance in day.occasions { names.push_unique(occasion_name(observance)) }
  names.join(" / ")
}

fn reading_row(reading: Reading) -> List<Text> { [reading.heading, reading.reference] }

fn reading_lines(set: ReadingSet) -> List<Text> {
  columns = unicode.format_table(set.readings.map(reading_row), [])
  columns.lines().map(line => "{indent}{line}")
}

// Puts each passage's parts together, still in their order.
fn by_passage(offers: [Offer]) -> List<Offer> {
  claim is_permutation(result, offers)

  offers.sorted_by(offer => offer.passage())
}

internal fn could_add_line(offer: Offer) -> Text {
  mark = if offer.is_over_limit { " (over the limit)" } else { "" }
  "{indent}Could add {offer.words()}{mark}"
}

fn no_row_line(letter: Letter, day: Day) -> Text {
  "{indent}The table has no Year {letter.text} row for {day.week.text()}."
}

fn moved_line(departure: Observance) -> Text {
  "{indent}{departure.name} is moved to {short_date(departure.kept)}."
}

table service_words(is_usual: Bool, has_service: Bool) -> Str {
  true  | true  => "usual service"
  false | true  => "extra service"
  true  | false => "service cancelled"
  false | false => "no service"
}

// The end of a Sunday's own line.
fn ending(day: Day) -> Text {
  // Every Sunday that differs from `meets:` says so, and no other does.
  claim result.starts_with(": extra service") == (day.has_service and not day.is_usual)
  claim result.starts_with(": service cancelled") == (day.is_usual and not day.has_service)
  claim result.starts_with(": no service") == (not day.is_usual and not day.has_service)

  words = service_words(day.is_usual, day.has_service)
  if day.is_usual and day.has_service and day.note is none { return "" }
  brackets = if day.note is some(note) { " ({note})" } else { "" }
  ": {words}{brackets}"
}

internal fn entry_lines(sets: [ReadingSet], segment: Segment, entry: Entry) -> List<Text> {
  claim result.size > 0 and result[0].ends_with(ending(entry.day))

  // A week that has no row is reported directly under its Sunday, whether or not there's a service.
  claim if entry.lacks_row {
    result.size > 1 and result[1] == no_row_line(segment.year.letter, entry.day)
  }

  // Every occasion that moves is named on the Sunday that it leaves.
  claim every departure in entry.day.departures { result.has(moved_line(departure)) }

  day = entry.day
  name = sunday_name(sets, segment.year.letter, day)
  var lines: List<Text> = [dated(day.sunday, "{name}{ending(day)}")]
  if entry.lacks_row { lines.push(no_row_line(segment.year.letter, day)) }
  for departure in day.departures { lines.push_unique(moved_line(departure)) }
  index = entry.service else return lines
  chosen = sets[index]
  if not day.occasions.is_empty() { lines.push("{indent}Readings for {set_name(chosen)}:") }
  lines.append(reading_lines(chosen))
  for rival in choice.tied_with(sets, segment.year.letter, day, chosen) {
    tie = "Rows {chosen.row} and {rival.row} have the same priority, so the first is used."
    lines.push("{indent}{tie}")
  }

  for line in could_add.lines_of(entry.offers) {
    lines.push(could_add_line(entry.offers[line.positions[0]]))
  }

  lines
}

const offers_heading = "MISSED PARTS OF CONTINUING PASSAGES"

table reason_heading(reason: Reason) -> Str {
  :closed       => "MISSED BECAUSE THE CHAPEL WAS CLOSED"
  :short_season => "LOST TO A SHORT SEASON"
  :outranked    => "GAVE WAY TO A HIGHER PRIORITY"
}

fn miss_lines(sets: [ReadingSet], miss: Miss) -> List<Text> {
  set = sets[miss.set]
  name = set_name(set)
  first = if miss.reason is :short_season { "{indent}{name}" } else { dated(miss.sunday, name) }
  [first] + reading_lines(set).map(line => "  {line}")
}

fn offer_lines(sets: [ReadingSet], offer: Offer) -> List<Text> {
  miss = offer.miss
  why = match miss.reason {
    :closed => "closed on {short_date(miss.sunday)}"
    :short_season => "{sets[miss.set].name} is lost"
    :outranked => "gave way on {short_date(miss.sunday)}"
  }

  verb = if offer.has_line() { "Could be read" } else { "Is read" }
  date = "{short_date(offer.sunday)} {calendar.date_of(offer.sunday).year}"
  ["{indent}{offer.part.reference} ({why})", "{indent}  {verb} on {date}, {offer.fit.words()}"]
}

// An empty section says so, so that nobody wonders whether it was left out.
fn section(title: Str, lines: [Text]) -> List<Text> {
  claim result.size > 1 and result[0] == title
  claim if not lines.is_empty() { result[1..] == lines }

  var all: List<Text> = [title]
  if lines.is_empty() { all.push("{indent}None.") } else { all.extend(lines) }
  all
}

fn missed_list(sets: [ReadingSet], plan: Plan, reason: Reason) -> List<Text> {
  // It has what each church year of the plan missed for this reason, and nothing else.
  claim every line: Text {
    result.has(line) == any segment in plan.segments {
      any miss in segment.misses { miss.reason == reason and miss_lines(sets, miss).has(line) }
    }
  }

  misses = plan.segments.flat_map(segment => segment.misses)
  prove every miss: Miss {
    misses.has(miss) == any segment in plan.segments { segment.misses.has(miss) }
  }

  listed = misses.filter(miss => miss.reason == reason)
  lines = listed.flat_map(miss => miss_lines(sets, miss))
  prove every line: Text {
    lines.has(line) == any miss in listed { miss_lines(sets, miss).has(line) }
  }

  lines
}

fn offer_list(sets: [ReadingSet], plan: Plan) -> List<Text> {
  // It has the missed parts of each church year of the plan, and nothing else.
  claim every line: Text {
    result.has(line) == any segment in plan.segments {
      any offer in segment.offers { offer_lines(sets, offer).has(line) }
    }
  }

  // Each takes two lines, and none is printed again.
  claim result.size == 2 * plan.segments.sum(segment => segment.offers.size)

  offers = plan.segments.flat_map(segment => by_passage(segment.offers))
  prove every offer: Offer {
    offers.has(offer) == any segment in plan.segments { segment.offers.has(offer) }
  }

  lines = offers.flat_map(offer => offer_lines(sets, offer))
  prove every line: Text {
    lines.has(line) == any offer in offers { offer_lines(sets, offer).has(line) }
  }

  lines
}

fn paragraphs(sets: [ReadingSet], plan: Plan) -> List<List<Text>> {
  claim every segment in plan.segments {
    every entry in segment.entries { result.has(entry_lines(sets, segment, entry)) }
  }

  claim every reason: Reason {
    result.has(section(reason_heading(reason), missed_list(sets, plan, reason)))
  }

  claim result.has(section(offers_heading, offer_list(sets, plan)))

  var all: List<List<Text>> = [[heading(plan)]]
  for segment in plan.segments {
    all.push([year_heading(segment)])
    for entry in segment.entries { all.push(entry_lines(sets, segment, entry)) }
  }

  for at, reason in Reason.all {
    // This keeps the search for a proof shorter.
    invariant every done: Reason {
      if Int(done) < at {
        all.has(section(reason_heading(done), missed_list(sets, plan, done)))
      }
    }

    all.push(section(reason_heading(reason), missed_list(sets, plan, reason)))
  }

  all.push(section(offers_heading, offer_list(sets, plan)))
  all
}

pub fn write(sets: [ReadingSet], plan: Plan) -> Text {
  lines = paragraphs(sets, plan).join([""])
  lines.map(line => "{printf.replace_control_chars(line)}\n").join("")
}
