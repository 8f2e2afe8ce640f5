// Checks that the rules list the seasons in an order that some year has room for.
import ../easter
import ../input { Mistake }
import ../rules { Rules }
import ./frame { Frame }
import ./season { start_of }

// If the season at `index` has no Sunday this year, returns the name of what has begun by then.
fn overtaker(frame: Frame, rules: Rules, index: Size) -> Text? {
  starts = try start_of(frame, rules.seasons[index], index == 0)
  if starts >= frame.sundays.end { return "the next Advent" }
  below = try rules.seasons[index + 1..].last_where(
    season => start_of(frame, season, false) is some(other) and other <= starts
  )
  below.name
}

// A year can't be laid out if its Easter would have a season begin too early.
fn starts_every_season(frame: Frame, rules: Rules) -> Bool {
  rules.seasons[1..].all(season => start_of(frame, season, false) is not none)
}

// Refuses a season that no year has room for. One that only some years squeeze out is just short.
pub fn check(rules: Rules) {
  // These 28 years have every shape of calendar.
  var frames = List<Frame>()
  for year in 2000..2028 {
    for day in easter.possible_in(year + 1) { frames.push(Frame(rules, year, [day])) }
  }

  frames.retain(frame => starts_every_season(frame, rules))
  if frames.is_empty() { return }  // Placing the seasons says which is too early.

  for index, season in rules.seasons {
    rival = overtaker(frames[0], rules, index) else continue
    if frames.any(frame => overtaker(frame, rules, index) is none) { continue }
    problem = "{season.name} would never have a Sunday, since it has to begin before {rival}"
    fail Mistake {
      source: :rules,
      line: season.line,
      message: "{problem}: list the seasons in order",
    }
  }
}
