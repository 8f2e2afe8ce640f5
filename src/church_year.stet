// Lays the rules over the calendar, from one Advent Sunday to the next.
import ./anchor { Anchor }
import ./calendar { Stretch, Sunday }
import ./cycle { Letter }
import ./easter { Easters }
import ./input { Mistake }
import ./occasion { Occasion, When }
import ./opening { Opening }
import ./rules { Numbering, Rules }

// A week of a season. The number is below 1 for a Sunday that comes before the season's week 1.
pub data Week { season: Text, number: Int }

pub fn Week.text(self) -> Text {
  if @number < 1 { @season } else { "{@season} {@number}" }
}

// An occasion as it falls in one year. `kept` differs from `due` if it was moved to a service.
pub data Observance { name: Text, due: Sunday, kept: Sunday }

// `is_usual` says that `meets:` gives it a service. `note` is that of its deciding line.
// `occasions` are kept on this Sunday. `departures` are due on it, and move to another.
pub data Day {
  sunday: Sunday,
  has_service: Bool,
  is_usual: Bool,
  note: Text?,
  week: Week,
  occasions: List<Observance>,
  departures: List<Observance>,
}

// A season as it falls in one year.
pub data Season { name: Text, starts: Sunday, week_one: Int }

// `advent_year` is the calendar year in which it begins.
pub data ChurchYear {
  advent_year: Int,
  letter: Letter,
  sundays: Stretch,
  seasons: List<Season>,
  days: List<Day>,
}

// Whether the steward's rule for Advent gives this Sunday in this calendar year.
pub spec fn is_advent(rules: Rules, year: Int, sunday: Int) -> Bool {
  rules.seasons[0].starts.in_year(year) is some(start) and start == sunday
}

// Whether the year runs from its Advent to the next under one letter, with each Sunday once.
pub spec fn follows(rules: Rules, year: ChurchYear) -> Bool {
  is_advent(rules, year.advent_year, year.sundays.first)
    and is_advent(rules, year.advent_year + 1, year.sundays.end)
    and 0 <= year.advent_year <= 9999
    and year.letter == rules.cycle.letter_from(u16(year.advent_year))
    and year.days.size == year.sundays.end - year.sundays.first
    and every index, day in year.days {
      day.sunday == year.sundays.first + index
        and day.is_usual == calendar.is_usual(rules.meets, day.sunday)
    }
}

// Returns Advent Sunday of a calendar year.
pub fn advent(rules: Rules, year: Int) -> Sunday {
  claim if succeeds {
    is_advent(rules, year, result) and calendar.date_of(result).year == year
  }

  season = rules.seasons[0]
  sunday = season.starts.in_year(year) else panic("Advent is measured from a date")
  date = calendar.date_of(sunday)
  if date.year != year or date.month < 11 {
    message = "Advent must begin in November or December"
    fail Mistake { source: :rules, line: season.line, message }
  }

  sunday
}

// Returns the calendar year of the latest Advent Sunday, on or before this Sunday.
pub fn year_of(rules: Rules, sunday: Sunday) -> Int {
  year = calendar.date_of(sunday).year
  if sunday >= advent(rules, year) { year } else { year - 1 }
}

// What anchors are measured from, in the church year whose Advent is in `year`. An anchor can be a
// year from its date, so `nearby` lists every calendar year that could reach into this church year.
// Seasons go by the year's own `easter`, and the other rules by any of `easters`.
data Frame {
  year: Int,
  sundays: Stretch,
  easter: Sunday,
  easters: List<Sunday>,
  nearby: List<Int>,
  advents: List<Sunday>,
}

// Returns the Sundays that this could be, if it's measured from Easter of this calendar year.
fn from_any_easter(when: When, year: Int) -> List<Sunday> {
  :anchored(Anchor { point: :easter, relation }) = when else return []
  easter.possible_in(year).map(point => relation.to_sunday(point))
}

// Whether Easter of this calendar year could have an occasion due or kept on one of these Sundays.
fn occasion_could_reach(rules: Rules, services: [Sunday], year: Int, sundays: Stretch) -> Bool {
  rules.occasions.any(
    local => from_any_easter(local.when, year)
      .any(due => sundays.has(due) or sundays.has(occasion.kept_on(services, local.if_closed, due)))
  )
}

// Whether Easter of this calendar year could have a line open or close one of these Sundays.
fn opening_could_reach(rules: Rules, year: Int, sundays: Stretch) -> Bool {
  rules.openings.any(line => {
    :due(whens) = line.scope else return false
    whens.any(when => from_any_easter(when, year).any(due => sundays.has(due)))
  })
}

// A frame with no `easters`, which is enough for the seasons.
fn Frame.for_seasons(rules: Rules, year: Int, own_easter: Sunday) -> Frame {
  sundays = Stretch { first: advent(rules, year), end: advent(rules, year + 1) }
  nearby = List.filled_by(5, i => year - 1 + i)
  advents = nearby.map(near => advent(rules, near))
  Frame { year, sundays, easter: own_easter, easters: [], nearby, advents }
}

// It has the nearby Easters that are listed. Which of them the year needs depends on its services.
fn Frame.new(rules: Rules, easters: Easters, year: Int) -> Frame {
  frame = Frame.for_seasons(rules, year, easters.in_year(year + 1))
  Frame { ..frame, easters: frame.nearby.filter_map(near => easters.listed(near)) }
}

// The year's Sundays, and those from which or to which an occasion could move across its ends.
fn Frame.surroundings(self) -> Stretch {
  claim result.first == @sundays.first - 8 and result.end == @sundays.end + 8

  Stretch {
    first: @sundays.first - occasion.longest_move,
    end: @sundays.end + occasion.longest_move,
  }
}

// Refuses the year if an Easter that could change it isn't listed.
fn Frame.check_easters(self, rules: Rules, easters: Easters, services: [Sunday]) {
  for near in @nearby {
    is_needed = opening_could_reach(rules, near, @surroundings())
      or occasion_could_reach(rules, services, near, @sundays)
    if is_needed { _ = easters.in_year(near) }
  }
}

// Returns the Sundays that an anchor picks out in and around the church year, in order.
fn Frame.sundays_for(self, anchor: Anchor) -> List<Sunday> {
  points: List<Sunday> = match anchor.point {
    :easter => [@easter]
    :advent => @advents
    :yearly(_) | :end_of(_) => return @nearby.filter_map(year => anchor.in_year(year))
  }

  points.map(point => anchor.relation.to_sunday(point))
}

// Returns none if the season is measured from Easter, and would begin before the year does.
fn Frame.start_of(self, season: rules.Season, is_first: Bool) -> Sunday? {
  // Advent Sunday is Advent's alone. Another season that began on it would take the whole year.
  earliest = if is_first { @sundays.first } else { @sundays.first + 1 }
  try @sundays_for(season.starts).first_where(sunday => sunday >= earliest)
}

// If the season at `index` has no Sunday this year, returns the name of what has begun by then.
fn Frame.overtaker(self, rules: Rules, index: Size) -> Text? {
  starts = try @start_of(rules.seasons[index], index == 0)
  if starts >= @sundays.end { return "the next Advent" }
  below = try rules.seasons[index + 1..].last_where(
    season => @start_of(season, false) is some(other) and other <= starts
  )
  below.name
}

// A year can't be laid out if its Easter would have a season begin too early.
fn Frame.starts_every_season(self, rules: Rules) -> Bool {
  rules.seasons[1..].all(season => @start_of(season, false) is not none)
}

// Refuses a season that no year has room for. One that only some years squeeze out is just short.
pub fn check_order(rules: Rules) {
  // These 28 years have every shape of calendar.
  var frames = List<Frame>()
  for year in 2000..2028 {
    for day in easter.possible_in(year + 1) { frames.push(Frame.for_seasons(rules, year, day)) }
  }

  frames.retain(frame => frame.starts_every_season(rules))
  if frames.is_empty() { return }  // lay_out says which season is too early.

  for index, season in rules.seasons {
    rival = frames[0].overtaker(rules, index) else continue
    if frames.any(frame => frame.overtaker(rules, index) is none) { continue }
    problem = "{season.name} would never have a Sunday, since it has to begin before {rival}"
    fail Mistake {
      source: :rules,
      line: season.line,
      message: "{problem}: list the seasons in order",
    }
  }
}

// Returns the Sunday that is week 1 of a season. Its anchor has a Sunday in every year, and the one
// that is meant may be outside this church year. So this takes the count that passes closest to the
// season's start, and prefers one that reaches week 1 before the year ends.
fn Frame.week_one(self, numbering: Numbering, starts: Sunday) -> Int {
  counted = numbering.week - 1
  firsts = @sundays_for(numbering.anchor).map(known => known - counted)
  firsts.min_by(first => {
    closest = Int(starts).clamp(first, first + counted)
    (first >= @sundays.end, (starts - closest).abs())
  }) else panic("an anchor always has a Sunday")
}

fn Frame.place(self, season: rules.Season, is_first: Bool) -> Season {
  starts = @start_of(season, is_first) else {
    message = "{season.name} must come after Advent Sunday, and in {@year} it doesn't"
    fail Mistake { source: :rules, line: season.line, message }
  }

  Season { name: season.name, starts, week_one: @week_one(season.numbering, starts) }
}

// Returns the Sundays on which an occasion or a line is due, in and around the church year.
fn Frame.due_dates(self, when: When) -> List<Sunday> {
  match when {
    :anchored(Anchor { point: :easter, relation }) => @easters.map(day => relation.to_sunday(day))
    :anchored(anchor) => @sundays_for(anchor)
    :if_sunday(day) => @nearby.filter_map(year => calendar.sunday_of(day.in_year(year)))
    :once(sunday) => if @nearby.has(calendar.date_of(sunday).year) { [sunday] } else { [] }
  }
}

fn Frame.covers(self, line: Opening, sunday: Sunday) -> Bool {
  match line.scope {
    :date(date) => date == sunday
    :dates(first, last) => first <= calendar.date_of(sunday) <= last
    :due(whens) => whens.any(when => @due_dates(when).has(sunday))
    :days(first, last) => opening.is_between(first, last, calendar.date_of(sunday))
  }
}

// Whether the line at `at` covers this Sunday, and any other that does is weaker, or is no stronger
// and comes earlier.
spec fn Frame.decides(self, lines: [Opening], at: Size, sunday: Sunday) -> Bool {
  at < lines.size and @covers(lines[at], sunday) and every index, other in lines {
    if @covers(other, sunday) {
      opening.is_stronger(lines[at].scope, other.scope)
        or (index <= at and not opening.is_stronger(other.scope, lines[at].scope))
    }
  }
}

// Returns the line that decides whether this Sunday has a service, or none if `meets:` does.
fn Frame.deciding_line(self, rules: Rules, sunday: Sunday) -> Opening? {
  claim (result is none) == every line in rules.openings { not @covers(line, sunday) }
  claim if result is some(found) {
    any at, line in rules.openings { line == found and @decides(rules.openings, at, sunday) }
  }

  var best: Size? = none
  for index, line in rules.openings {
    if best is some(leader)
        and opening.rank(rules.openings[leader].scope) < opening.rank(line.scope) {
      continue
    }

    if @covers(line, sunday) { best = index }
  }

  rules.openings[try best]
}

fn Frame.has_service(self, rules: Rules, sunday: Sunday) -> Bool {
  @deciding_line(rules, sunday)?.is_open else calendar.is_usual(rules.meets, sunday)
}

// Returns the Sundays with a service in the year's surroundings. No service beyond them can change
// which occasions the year keeps.
fn Frame.services(self, rules: Rules) -> List<Sunday> {
  claim every sunday: Sunday {
    result.has(sunday) == (@surroundings().has(sunday) and @has_service(rules, sunday))
  }

  around = @surroundings()
  var services = List<Sunday>()
  for sunday in around.first..around.end {
    if @has_service(rules, sunday) { services.push(sunday) }
  }

  services
}

// Whether the day has the service and the note of its deciding line, or else goes by `meets:`.
spec fn Frame.is_decided(self, rules: Rules, day: Day) -> Bool {
  if any line in rules.openings { @covers(line, day.sunday) } {
    any at, line in rules.openings {
      @decides(rules.openings, at, day.sunday)
        and day.has_service == line.is_open
        and day.note == line.note
    }
  } else {
    day.has_service == calendar.is_usual(rules.meets, day.sunday) and day.note is none
  }
}

// Whether the rules decide each Sunday, and occasions move by the same answers.
pub spec fn keeps_openings(rules: Rules, easters: Easters, year: ChurchYear) -> Bool {
  Frame(rules, easters, year.advent_year) returns frame and every day in year.days {
    frame.is_decided(rules, day) and day.has_service == frame.services(rules).has(day.sunday)
  }
}

// Refuses a year that has no service, at the line that cancels its first usual one.
fn Frame.check_services(self, rules: Rules, services: [Sunday]) {
  claim fails == every service in services { not @sundays.has(service) }

  if services.any(service => @sundays.has(service)) { return }
  var usual = @sundays.first
  while not calendar.is_usual(rules.meets, usual) { usual += 1 }
  closing = @deciding_line(rules, usual) else panic("only a line cancels a service")
  advent_sunday = calendar.long_date(@sundays.first)
  message = "the church year from Advent Sunday, {advent_sunday}, has no service at all"
  fail Mistake { source: :rules, line: closing.line, message }
}

// Whether the occasion is due when this says, and the chapel's services move it as this says.
spec fn Frame.gives(self, services: [Sunday], local: Occasion, observance: Observance) -> Bool {
  observance.name == local.name
    and @due_dates(local.when).has(observance.due)
    and occasion.moves_to(services, local.if_closed, observance.due, observance.kept)
}

// Returns each time that an occasion is kept, in and around the church year.
fn Frame.observances(self, services: [Sunday], local: Occasion) -> List<Observance> {
  claim every observance: Observance {
    result.has(observance) == @gives(services, local, observance)
  }

  @due_dates(local.when).map(due => Observance {
    name: local.name,
    due,
    kept: occasion.kept_on(services, local.if_closed, due),
  })
}

fn Frame.all_observances(self, rules: Rules, services: [Sunday]) -> List<Observance> {
  claim every observance: Observance {
    result.has(observance) == any local in rules.occasions { @gives(services, local, observance) }
  }

  rules.occasions.flat_map(local => @observances(services, local))
}

// Whether each Sunday has just the occasions that stay on it or move to it, and just the departures
// that leave it.
pub spec fn keeps_occasions(rules: Rules, easters: Easters, year: ChurchYear) -> Bool {
  Frame(rules, easters, year.advent_year) returns frame and every day in year.days {
    every observance: Observance {
      is_given = any local in rules.occasions {
        frame.gives(frame.services(rules), local, observance)
      }

      day.occasions.has(observance) == (is_given and observance.kept == day.sunday)
        and day.departures.has(observance)
          == (is_given and observance.due == day.sunday and observance.kept != day.sunday)
    }
  }
}

// Whether no occasion is moved to a closed Sunday, or is kept more than eight weeks from its own.
pub spec fn moves_are_safe(year: ChurchYear) -> Bool {
  every day in year.days {
    every observance in day.occasions {
      observance.due == day.sunday or (day.has_service and (day.sunday - observance.due).abs() <= 8)
    }
  }
}

// The position of the week's season in the list.
pub spec fn rank(seasons: [Season], week: Week) -> Int {
  seasons.find_where(each => each.name == week.season) else seasons.size
}

// Whether a year with room for both weeks would have `a` first.
pub spec fn comes_before(seasons: [Season], a: Week, b: Week) -> Bool {
  rank(seasons, a) < rank(seasons, b) or (a.season == b.season and a.number < b.number)
}

spec fn names_differ(seasons: [Season]) -> Bool {
  every i in 0..seasons.size {
    every j in 0..i { seasons[j].name != seasons[i].name }
  }
}

// A Sunday belongs to the last season in the list that has begun, and counts from its week 1.
spec fn is_week_of(seasons: [Season], sunday: Sunday, week: Week) -> Bool {
  at = rank(seasons, week)
  at < seasons.size
    and seasons[at].starts <= sunday
    and seasons[at].week_one + week.number - 1 == sunday
    and every later in at + 1..seasons.size { seasons[later].starts > sunday }
}

// Whether the year has its Sundays in turn, and never has a week twice or goes back to an earlier
// one.
pub spec fn runs_in_order(year: ChurchYear) -> Bool {
  year.days.size == year.sundays.end - year.sundays.first
    and year.days.size > 0
    and (every index, day in year.days { day.sunday == year.sundays.first + index })
    and every a in year.days {
      every b in year.days {
        if a.sunday < b.sunday { comes_before(year.seasons, a.week, b.week) }
      }
    }
}

fn week_of(seasons: [Season], sunday: Sunday) -> Week {
  claim if names_differ(seasons) { is_week_of(seasons, sunday, result) }

  season = seasons.last_where(each => each.starts <= sunday) else panic("Advent has begun")
  Week { season: season.name, number: sunday - season.week_one + 1 }
}

// Lays out the church year whose Advent is in this calendar year.
pub fn lay_out(rules: Rules, easters: Easters, year: Int) -> ChurchYear {
  claim if succeeds { result.advent_year == year and follows(rules, result) }
  claim if succeeds {
    calendar.date_of(result.sundays.first).year == year
      and calendar.date_of(result.sundays.end).year == year + 1
  }

  claim if succeeds { keeps_openings(rules, easters, result) }
  claim if succeeds { keeps_occasions(rules, easters, result) }
  claim if succeeds { moves_are_safe(result) }
  claim if succeeds {
    every day in result.days { is_week_of(result.seasons, day.sunday, day.week) }
  }

  claim if succeeds { runs_in_order(result) }

  // There's a service at which to offer what is missed.
  claim if succeeds {
    any day in result.days { day.has_service }
  }

  frame = Frame(rules, easters, year)
  sundays = frame.sundays
  services = frame.services(rules)
  frame.check_easters(rules, easters, services)
  frame.check_services(rules, services)
  var seasons = List<Season>()
  for index, season in rules.seasons {
    invariant seasons.size == index
    invariant every i in 0..index { seasons[i].name == rules.seasons[i].name }

    seasons.push(frame.place(season, index == 0))
  }

  prove names_differ(seasons)

  observances = frame.all_observances(rules, services)
  var days = List<Day>()
  for sunday in sundays.first..sundays.end {
    invariant every day in days { frame.is_decided(rules, day) }
    invariant every day in days { day.has_service == services.has(day.sunday) }
    invariant every day in days {
      every observance: Observance {
        day.occasions.has(observance)
          == (observance.kept == day.sunday and observances.has(observance))
      }
    }

    invariant every day in days {
      every observance: Observance {
        day.departures.has(observance)
          == (observance.due == day.sunday
            and observance.kept != day.sunday
            and observances.has(observance))
      }
    }

    days.push(Day {
      sunday,
      has_service: services.has(sunday),
      is_usual: calendar.is_usual(rules.meets, sunday),
      note: frame.deciding_line(rules, sunday)?.note,
      week: week_of(seasons, sunday),
      occasions: observances.filter(observance => observance.kept == sunday),
      departures: observances.filter(each => each.due == sunday and each.kept != sunday),
    })
  }

  prove every service in services {
    if sundays.has(service) { days[service - sundays.first].has_service }
  }

  ChurchYear {
    advent_year: year,
    letter: rules.cycle.letter_from(u16(year)),
    sundays,
    seasons,
    days,
  }
}
