// Places the seasons in one church year, and gives each Sunday its week.
import ../calendar { Sunday }
import ../input { Mistake }
import ../rules { Numbering, Rules }
import ./frame { Frame }

// A week of a season. The number is below 1 for a Sunday that comes before the season's week 1.
pub data Week { season: Text, number: Int }

pub fn Week.text(self) -> Text {
  if @number < 1 { @season } else { "{@season} {@number}" }
}

// A season as it falls in one year.
pub data Season { name: Text, starts: Sunday, week_one: Int }

// Returns none if the season is measured from Easter, and would begin before the year does.
pub fn start_of(frame: Frame, season: rules.Season, is_first: Bool) -> Sunday? {
  // Advent Sunday is Advent's alone. Another season that began on it would take the whole year.
  earliest = if is_first { frame.sundays.first } else { frame.sundays.first + 1 }
  try frame.sundays_for(season.starts).first_where(sunday => sunday >= earliest)
}

// Returns the Sunday that is week 1 of a season. Its anchor has a Sunday in every year, and the one
// that is meant may be outside this church year. So this takes the count that passes closest to the
// season's start, and prefers one that reaches week 1 before the year ends.
fn week_one(frame: Frame, numbering: Numbering, starts: Sunday) -> Int {
  counted = numbering.week - 1
  firsts = frame.sundays_for(numbering.anchor).map(known => known - counted)
  firsts.min_by(first => {
    closest = Int(starts).clamp(first, first + counted)
    (first >= frame.sundays.end, (starts - closest).abs())
  }) else panic("an anchor always has a Sunday")
}

fn place(frame: Frame, season: rules.Season, is_first: Bool) -> Season {
  starts = start_of(frame, season, is_first) else {
    message = "{season.name} must come after Advent Sunday, and in {frame.year} it doesn't"
    fail Mistake { source: :rules, line: season.line, message }
  }

  Season { name: season.name, starts, week_one: week_one(frame, season.numbering, starts) }
}

pub spec fn names_differ(seasons: [Season]) -> Bool {
  every i in 0..seasons.size {
    every j in 0..i { seasons[j].name != seasons[i].name }
  }
}

// The frame's only Easter should be the year's own.
pub fn place_all(frame: Frame, rules: Rules) -> List<Season> {
  claim if succeeds { names_differ(result) }

  var seasons = List<Season>()
  for index, season in rules.seasons { seasons.push(place(frame, season, index == 0)) }

  seasons
}

// The position of the week's season in the list.
pub spec fn rank(seasons: [Season], week: Week) -> Int {
  seasons.find_where(each => each.name == week.season) else seasons.size
}

// Whether a year with room for both weeks would have `a` first.
pub spec fn comes_before(seasons: [Season], a: Week, b: Week) -> Bool {
  rank(seasons, a) < rank(seasons, b) or (a.season == b.season and a.number < b.number)
}

// A Sunday belongs to the last season in the list that has begun, and counts from its week 1.
pub spec fn is_week_of(seasons: [Season], sunday: Sunday, week: Week) -> Bool {
  at = rank(seasons, week)
  at < seasons.size
    and seasons[at].starts <= sunday
    and seasons[at].week_one + week.number - 1 == sunday
    and every later in at + 1..seasons.size { seasons[later].starts > sunday }
}

pub fn week_of(seasons: [Season], sunday: Sunday) -> Week {
  claim if names_differ(seasons) { is_week_of(seasons, sunday, result) }

  season = seasons.last_where(each => each.starts <= sunday) else panic("Advent has begun")
  Week { season: season.name, number: sunday - season.week_one + 1 }
}
