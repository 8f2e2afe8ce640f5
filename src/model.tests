// Works out a made-up chapel's printed plan slowly, with none of the program's code. It goes down
// the list of every week that a year could have, as a steward would with a printed lectionary.
import time { Date }
import ./almanac { all_weeks, easter_day, model_letter, model_week, on }
import ./made_up { Cell, Chapel, Cover, Due, Feast, Row, renamed }

// A week of the lectionary in one year. `date` is none if it's lost, and `rows` are positions in
// the table. `best` is the row that wins, even if the chapel is closed.
data Week {
  name: Text,
  date: Date?,
  is_open: Bool,
  feasts: List<Text>,
  rows: List<Int>,
  best: Int?,
}

// A missed part. `week`, `home` and `host` are positions among the year's weeks.
data Offer { cell: Cell, week: Int, home: Int, host: Int, words: Text, is_over: Bool = false }

const margin = "        "

fn weeks_after(date: Date, weeks: Int) -> Date { date.plus_days(7 * weeks) else panic("in range") }

fn month_of(date: Date) -> Str { time.month_names[date.month - 1] }

fn short(date: Date) -> Text { "{date.day} {month_of(date)[..3]}" }

fn is_usual(chapel: Chapel, date: Date) -> Bool { chapel.meets.has((date.day + 6) / 7) }

// Counts round a year whose months all have 31 days.
fn days_round(from: Date, to: Date) -> Int {
  (31 * (Int(to.month) - from.month) + to.day - from.day).floor_mod(12 * 31)
}

// Returns which of the four kinds a line is, if it covers this Sunday.
fn kind_on(chapel: Chapel, cover: Cover, date: Date) -> Int? {
  (kind, covers) = match cover {
    :day(day) => (1, date == day)
    :span(first, last) => (2, not date.is_before(first) and not date.is_after(last))
    :words(due) => (3, is_due(due, date))
    :feast(name) => (3, chapel.feasts.any(feast => feast.name == name and is_due(feast.due, date)))
    :yearly(first, last) => (4, days_round(first, date) <= days_round(first, last))
  }

  if covers { kind } else { none }
}

// Returns the position of the line that decides this Sunday.
fn decider(chapel: Chapel, date: Date) -> Size? {
  kinds = chapel.changes.map(change => kind_on(chapel, change.cover, date))
  for strongest in 1..=4 {
    if kinds.find_last_where(kind => kind == strongest) is some(at) { return at }
  }

  none
}

fn is_open(chapel: Chapel, date: Date) -> Bool {
  if decider(chapel, date) is some(at) { chapel.changes[at].opens } else { is_usual(chapel, date) }
}

fn remark(chapel: Chapel, date: Date) -> Text {
  note = if decider(chapel, date) is some(at) { chapel.changes[at].note } else { "" }
  brackets = if note.is_empty() { "" } else { " ({note})" }
  if is_open(chapel, date) != is_usual(chapel, date) {
    return if is_usual(chapel, date) {
      ": service cancelled{brackets}"
    } else {
      ": extra service{brackets}"
    }
  }

  if not is_open(chapel, date) { return ": no service{brackets}" }
  if note.is_empty() { "" } else { ": usual service{brackets}" }
}

fn is_due(due: Due, date: Date) -> Bool {
  match due {
    :once(day) => date == day
    :if_sunday(day) => date == on(date.year, day.month, day.day)
    :nearest(day) => [0, 1].any(
      later => time.days_between(date, on(date.year + later, day.month, day.day)).abs() <= 3
    )
    :last_in(month) => date.month == month and weeks_after(date, 1).month != month
    :after_easter(weeks) => date == weeks_after(easter_day(date.year), weeks)
    :advent => on(date.year, 11, 27) <= date <= on(date.year, 12, 3)
  }
}

// Returns the Sunday for a feast that is due on this date.
fn moved(chapel: Chapel, feast: Feast, date: Date) -> Date {
  near = List.filled_by(9, weeks => weeks_after(date, feast.step * weeks))
  near.first_where(sunday => is_open(chapel, sunday)) else date
}

// Returns each feast that is kept on this Sunday, and the Sunday on which it was due.
fn feasts_on(chapel: Chapel, date: Date) -> List<(Text, Date)> {
  var kept = List<(Text, Date)>()
  for feast in chapel.feasts {
    for weeks in -8..=8 {
      due = weeks_after(date, weeks)
      if is_due(feast.due, due) and moved(chapel, feast, due) == date {
        kept.push((feast.name, due))
      }
    }
  }

  kept
}

// Whether the row's feast is due on this Sunday, and moves to a year that the row isn't for.
fn is_stranded(chapel: Chapel, row: Row, date: Date) -> Bool {
  for feast in chapel.feasts {
    if feast.name != row.sunday or feast.step == 0 or not is_due(feast.due, date) { continue }
    if not row.years.contains(model_letter(moved(chapel, feast, date))) { return true }
  }

  false
}

fn week_called(chapel: Chapel, letter: Str, name: Str, date: Date?) -> Week {
  var names: List<Text> = [name], feasts = List<Text>()
  if date is some(day) {
    for (feast, due) in feasts_on(chapel, day) {
      names.push(feast)
      feasts.push_unique(if due == day { feast } else { "{feast} (moved from {short(due)})" })
    }
  }

  rows = List
    .filled_by(chapel.rows.size, at => at)
    .filter(at => chapel.rows[at].years.contains(letter))
    .filter(
      at => names.has(chapel.rows[at].sunday)
        or (date is some(day) and is_stranded(chapel, chapel.rows[at], day))
    )
  best = rows.sorted_by(at => chapel.rows[at].priority).first()
  Week { name, date, is_open: date is some(day) and is_open(chapel, day), feasts, rows, best }
}

// Christmas Day is a feast, and the week that it falls in has no number.
fn week_on(date: Date) -> Text {
  renamed(model_week(date)).replace("Christmas Day", "Christmas")
}

fn weeks_of(chapel: Chapel, sundays: [Date]) -> List<Week> {
  dates = Map.of(sundays, date => (week_on(date), date))
  var names = all_weeks().map(week => renamed(week))
  names.insert(4, "Christmas")
  names.map(name => week_called(chapel, model_letter(sundays[0]), name, dates.get(name)))
}

fn Week.season(self) -> Str { @name.trim_chars(ascii_set(" 0123456789")) }

fn Week.numbered(self) -> Text {
  if @season() == @name and @name != "Christmas" { "{@name} 1" } else { @name }
}

fn Week.day(self) -> Date { @date else panic("it isn't lost") }

// The week's own rows come before those of its feasts.
fn Week.unread(self, chapel: Chapel) -> List<Row> {
  rows = @rows.filter(at => not @is_open or @best != at).map(at => chapel.rows[at])
  rows.sorted_by(row => row.sunday != @name)
}

fn Week.heard(self, chapel: Chapel) -> List<Cell> {
  if @is_open and @best is some(row) { chapel.rows[row].cells } else { [] }
}

// The Sunday whose quarter lists what this week missed.
fn listed_on(weeks: [Week], at: Int) -> Date {
  beside = weeks[..at + 1].last_where(
    week => week.date is not none and week.season() == weeks[at].season()
  )
    else weeks[at..].first_where(week => week.date is not none)
    else panic("week 34 isn't lost")
  beside.day()
}

fn services_in(weeks: [Week]) -> List<Int> {
  List.filled_by(weeks.size, index => index).filter(index => weeks[index].is_open)
}

// How a part that week `at` missed would fit into week `host`.
fn words_at(chapel: Chapel, weeks: [Week], host: Int, at: Int, cell: Cell) -> Text {
  heard = weeks[host].heard(chapel)
  theirs = heard.filter(other => other.passage == cell.passage).map(other => other.reference)
  word = ["after", "with", "before"][(host - at).sign() + 1]
  if theirs.is_empty() { "on its own" } else { "{word} {theirs.join(" and ")}" }
}

// Returns the week that could take a part which week `at` missed, and how.
fn host_for(chapel: Chapel, weeks: [Week], at: Int, cell: Cell) -> (Int, Text) {
  services = services_in(weeks)
  var hosts = List<(Int, Text)>()
  for index in services {
    heard = weeks[index].heard(chapel)
    if heard.any(other => other.reference == cell.reference) { return (index, "as appointed") }
    words = words_at(chapel, weeks, index, at, cell)
    if words != "on its own" { hosts.push((index, words)) }
  }

  if hosts.is_empty() { hosts = services.map(index => (index, "on its own")) }
  hosts.first_where(host => host.0 >= at) else hosts[hosts.size - 1]
}

// A lost week's part belongs with the first real Sunday that misses it too.
fn home_of(chapel: Chapel, weeks: [Week], at: Int, cell: Cell) -> Int {
  if weeks[at].date is not none { return at }
  for index, week in weeks {
    if week.date is none { continue }
    for other in week.unread(chapel).flat_map(row => row.cells) {
      if (other.reference, other.passage) == (cell.reference, cell.passage) { return index }
    }
  }

  at
}

// A week offers each reference once under each mark, however many of its cells have it.
fn offers_in(chapel: Chapel, weeks: [Week]) -> List<Offer> {
  var offers = List<Offer>()
  for at, week in weeks {
    var parts = List<Cell>()
    for cell in week.unread(chapel).flat_map(row => row.cells) {
      if not cell.passage.is_empty() { parts.push_unique(Cell { ..cell, heading: "" }) }
    }

    for cell in parts {
      home = home_of(chapel, weeks, at, cell)
      (host, words) = host_for(chapel, weeks, home, cell)
      offers.push(Offer { cell, week: at, home, host, words })
    }
  }

  offers.sorted_by(offer => offer.cell.passage)
}

fn Offer.is_on(self, host: Int, line: Str) -> Bool { @host == host and @line() == line }

fn Offer.line(self) -> Text { "Could add {@cell.reference}, {@words}" }

// Lists a line, after the line before it in each passage that has it.
fn list_line(here: [Offer], line: Str, edit begun: Set<Text>, edit lines: List<Text>) {
  if not begun.add(line) { return }
  for part in here.filter(offer => offer.line() == line) {
    same = here.filter(offer => offer.cell.passage == part.cell.passage)
    theirs = Set.of(same.map(offer => offer.line())).keys()
    if theirs.find(line) is some(at) and at > 0 {
      list_line(here, theirs[at - 1], edit begun, edit lines)
    }
  }

  lines.push(line)
}

// A service's lines, as they are printed.
fn lines_at(offers: [Offer], host: Int) -> List<Text> {
  here = offers
    .filter(offer => offer.host == host and offer.words != "as appointed")
    .sorted_by(offer => (offer.cell.passage, offer.home))
  var begun = Set<Text>(), lines = List<Text>()
  for offer in here { list_line(here, offer.line(), edit begun, edit lines) }
  lines
}

// A lost week is dated two days before or after the Sunday that lists it.
fn missed_on(weeks: [Week], at: Int) -> Date {
  beside = listed_on(weeks, at)
  position = weeks.find_where(week => week.date == beside) else panic("it's a Sunday of the year")
  beside.plus_days(2 * (at - position).sign()) else panic("in range")
}

// The days from week `at` to week `host`, and the weeks with rows between them in its own gap.
fn nearness(weeks: [Week], at: Int, host: Int) -> (Int, Int) {
  day = missed_on(weeks, at)
  var passed = 0
  for other in min(at, host) + 1..max(at, host) {
    if not weeks[other].rows.is_empty() and missed_on(weeks, other) == day { passed += 1 }
  }

  (time.days_between(day, weeks[host].day()).abs(), passed)
}

// Whether no earlier week of the passage is heard after the offer, and no later week before it.
fn Offer.is_in_order(self, chapel: Chapel, weeks: [Week]) -> Bool {
  services_in(weeks)
    .filter(at => (at < @home and at > @host) or (at > @home and at < @host))
    .all(at => not weeks[at].heard(chapel).any(cell => cell.passage == @cell.passage))
}

// Tries one line's parts at every service, and returns the nearest that breaks no rule.
fn new_host(chapel: Chapel, weeks: [Week], offers: [Offer], parts: [Offer], limit: Int) -> Int? {
  from = weeks[parts[0].host].day()
  try services_in(weeks)
    .filter(host => time.days_between(from, weeks[host].day()).abs() <= 56)
    .filter(host => {
      there = parts.map(part => part.moved_to(chapel, weeks, host))
      lines_at(offers.filter(offer => not offer.is_over) + there, host).size <= limit
        and there.all(part => part.is_in_order(chapel, weeks))
    })
    .min_by(host => (time.days_between(from, weeks[host].day()).abs(), host))
}

fn Offer.moved_to(self, chapel: Chapel, weeks: [Week], host: Int) -> Offer {
  Offer { ..self, host, words: words_at(chapel, weeks, host, @home, @cell), is_over: false }
}

// Each service's lines beyond the limit, nearest first.
fn spare_lines(weeks: [Week], offers: [Offer], limit: Int) -> List<(Int, Text)> {
  var spare = List<(Int, Text)>()
  for host in services_in(weeks) {
    ranked = lines_at(offers, host).sorted_by(line => {
      parts = offers.filter(offer => offer.is_on(host, line))
      parts.map(part => nearness(weeks, part.home, host)).min() else panic("it has a part")
    })

    for line in ranked[min(limit, ranked.size)..] { spare.push((host, line)) }
  }

  spare
}

// Goes down the weeks, and deals each line the earliest date that its passage has left.
fn dealt(chapel: Chapel, weeks: [Week], first: [Offer], after_moves: [Offer]) -> List<Offer> {
  var left = Map<(Text, Int, Text), Int>(), given = Map<(Text, Int, Text), Int>()
  keys = first.map(offer => (offer.cell.passage, offer.host, offer.line()))
  for at, offer in after_moves {
    if offer.words != "as appointed" { left[keys[at]] = offer.host }
  }

  for week in 0..weeks.size {
    for at, offer in first {
      if offer.home != week or offer.words == "as appointed" or given.has(keys[at]) { continue }
      own = left.entry_list().filter(date => date.key.0 == offer.cell.passage)
      earliest = own.min_by(date => date.value) else panic("each line brought a date")
      given[keys[at]] = earliest.value
      _ = left.swap_remove(earliest.key)
    }
  }

  List.filled_by(first.size, at => match given.get(keys[at]) {
    some(host) => first[at].moved_to(chapel, weeks, host)
    none => first[at]
  })
}

fn shared_out(chapel: Chapel, weeks: [Week], first: [Offer]) -> List<Offer> {
  var offers = copy first
  limit = chapel.extras_limit else return offers
  spare = spare_lines(weeks, offers, limit)
  for edit offer in offers { offer.is_over = spare.has((offer.host, offer.line())) }

  for (from, line) in spare {
    parts = offers.filter(offer => offer.is_on(from, line))
    host = new_host(chapel, weeks, offers, parts, limit) else continue
    for edit offer in offers {
      if offer.is_on(from, line) { offer = offer.moved_to(chapel, weeks, host) }
    }
  }

  offers = dealt(chapel, weeks, first, offers)
  over = spare_lines(weeks, offers, limit)
  offers.map(offer => Offer { ..offer, is_over: over.has((offer.host, offer.line())) })
}

fn titled(row: Row) -> Text {
  if row.title.is_empty() { row.sunday } else { "{row.sunday} ({row.title})" }
}

fn readings_text(row: Row, start: Str) -> Text {
  row.cells.map(cell => "{start}{cell.heading}  {cell.reference}\n").join("")
}

// Why there's no plan.
pub data Refused { message: Text }

fn sunday_text(chapel: Chapel, week: Week, position: Int, offers: [Offer]) -> Text {
  own = week.rows.map(at => chapel.rows[at]).filter(row => row.sunday == week.name)
  var names = copy week.feasts
  names.insert(0, own.sorted_by(row => row.priority).first().map(titled) else week.numbered())
  var text = "\n{short(week.day()).pad_start(6)}  {names.join(" / ")}"
  text.add("{remark(chapel, week.day())}\n")
  if own.is_empty() and week.name != "Christmas" {
    text.add(
      "{margin}The table has no Year {model_letter(week.day())} row for {week.numbered()}.\n"
    )
  }

  for feast in chapel.feasts.filter(each => is_due(each.due, week.day())) {
    kept = moved(chapel, feast, week.day())
    line = "{margin}{feast.name} is moved to {short(kept)}.\n"
    if kept != week.day() and not text.contains(line) { text.add(line) }
  }

  if not week.is_open { return text }
  best = week.best else {
    sunday = if week.name == "Christmas" {
      "an occasion before Christmas 1"
    } else {
      week.numbered()
    }

    gap = "{sunday} in Year {model_letter(week.day())}, the service on {week.day()}"
    fail Refused { message: "readings.csv: it has no row for {gap}" }
  }

  if not week.feasts.is_empty() {
    text.add("{margin}Readings for {titled(chapel.rows[best])}:\n")
  }

  text.add(readings_text(chapel.rows[best], margin))
  for rival in week.rows {
    if rival == best or chapel.rows[rival].priority != chapel.rows[best].priority { continue }
    text.add(
      "{margin}Rows {best + 2} and {rival + 2} have the same priority, so the first is used.\n"
    )
  }

  for line in lines_at(offers, position) {
    is_over = offers.any(offer => offer.is_on(position, line) and offer.is_over)
    text.add("{margin}{line}{if is_over { " (over the limit)" } else { "" }}\n")
  }

  text
}

fn offer_text(weeks: [Week], offer: Offer) -> Text {
  week = weeks[offer.week]
  why = match week.date {
    some(date) => "{if week.is_open { "gave way" } else { "closed" }} on {short(date)}"
    none => "{week.name} is lost"
  }

  host = weeks[offer.host].day()
  verb = if offer.words == "as appointed" { "Is read" } else { "Could be read" }
  "{margin}{offer.cell.reference} ({why})\n{margin}  {verb} on {short(host)} {host.year}, {offer.words}\n"
}

data Page {
  sundays: Text = "",
  closed: Text = "",
  lost: Text = "",
  beaten: Text = "",
  parts: Text = "",
}

// Adds what the church year that begins in `year` has on these days.
fn Page.add_year(edit self, chapel: Chapel, year: Int, days: [Date]) {
  sundays = on(year, 11, 27).through(on(year + 1, 11, 26)).filter(date => date.weekday() == 7)
  if not sundays.any(date => days.has(date)) { return }
  advent = sundays[0]
  since = "from Advent Sunday, {advent.day} {month_of(advent)} {year}"
  if not sundays.any(date => is_open(chapel, date)) {
    usual = sundays.filter(date => is_usual(chapel, date))
    line = 1 + (decider(chapel, usual[0]) else panic("a line has closed it"))
    fail Refused {
      message: "rules.txt, line {line}: the church year {since}, has no service at all",
    }
  }

  @sundays.add("\nYEAR {model_letter(advent)} ({since})\n")
  weeks = weeks_of(chapel, sundays)
  offers = shared_out(chapel, weeks, offers_in(chapel, weeks))
  for at, week in weeks {
    if not days.has(listed_on(weeks, at)) { continue }
    if week.date is not none { @sundays.add(sunday_text(chapel, week, at, offers)) }

    edit list = if week.date is none { @lost } else if week.is_open { @beaten } else { @closed }
    date = week.date.map(short) else ""
    for row in week.unread(chapel) {
      list.add("{date.pad_start(6)}  {titled(row)}\n{readings_text(row, "{margin}  ")}")
    }
  }

  for offer in offers {
    if days.has(listed_on(weeks, offer.week)) { @parts.add(offer_text(weeks, offer)) }
  }
}

fn list_text(title: Str, items: Str) -> Text {
  if items.is_empty() { "\n{title}\n{margin}None.\n" } else { "\n{title}\n{items}" }
}

pub fn printed(chapel: Chapel) -> Text {
  first = chapel.month.first_day()
  last = (chapel.month.plus_months(2) else panic("in range")).last_day()
  var page = Page {}
  for year in first.year - 1..=first.year { page.add_year(chapel, year, first.through(last)) }
  from = if first.month > 10 { "{month_of(first)} {first.year}" } else { "{month_of(first)}" }
  "Chapel readings, {from} to {month_of(last)} {last.year}\n{page.sundays}"
    + list_text("MISSED BECAUSE THE CHAPEL WAS CLOSED", page.closed)
    + list_text("LOST TO A SHORT SEASON", page.lost)
    + list_text("GAVE WAY TO A HIGHER PRIORITY", page.beaten)
    + list_text("MISSED PARTS OF CONTINUING PASSAGES", page.parts)
}
