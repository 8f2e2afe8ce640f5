// Where a church year begins and ends, and the dates that its rules are measured from.
import ../anchor { Anchor }
import ../calendar { Stretch, Sunday }
import ../easter { Easters }
import ../input { Mistake }
import ../occasion { When }
import ../rules { Rules }

// Whether the steward's rule for Advent gives this Sunday in this calendar year.
pub spec fn is_advent(rules: Rules, year: Int, sunday: Int) -> Bool {
  rules.seasons[0].starts.in_year(year) is some(start) and start == sunday
}

// Returns Advent Sunday of a calendar year.
pub fn advent(rules: Rules, year: Int) -> Sunday {
  claim if succeeds {
    is_advent(rules, year, result) and calendar.date_of(result).year == year
  }

  season = rules.seasons[0]
  sunday = season.starts.in_year(year) else panic("Advent is measured from a date")
  date = calendar.date_of(sunday)
  if date.year != year or date.month < 11 {
    message = "Advent must begin in November or December"
    fail Mistake { source: :rules, line: season.line, message }
  }

  sunday
}

// Returns the calendar year of the latest Advent Sunday, on or before this Sunday.
pub fn year_of(rules: Rules, sunday: Sunday) -> Int {
  year = calendar.date_of(sunday).year
  if sunday >= advent(rules, year) { year } else { year - 1 }
}

// What anchors are measured from, in the church year whose Advent is in `year`. An anchor can be a
// year from its date, so `nearby` lists every calendar year that could reach into this church year.
pub data Frame {
  year: Int,
  sundays: Stretch,
  nearby: List<Int>,
  advents: List<Sunday>,
  easters: List<Sunday>,
}

fn years_near(year: Int) -> List<Int> { List.filled_by(5, i => year - 1 + i) }

pub fn Frame.new(rules: Rules, year: Int, take easters: List<Sunday>) -> Frame {
  sundays = Stretch { first: advent(rules, year), end: advent(rules, year + 1) }
  nearby = years_near(year)
  Frame { year, sundays, nearby, advents: nearby.map(near => advent(rules, near)), easters }
}

// The frame for occasions and for `open:` and `closed:` lines, which may be measured from the
// Easter of any nearby year.
pub fn Frame.with_nearby_easters(rules: Rules, easters: Easters, year: Int) -> Frame {
  Frame(rules, year, years_near(year).filter_map(near => easters.listed(near)))
}

// The year's Sundays, and those from which or to which an occasion could move across its ends.
pub fn Frame.surroundings(self) -> Stretch {
  claim result.first == @sundays.first - 8 and result.end == @sundays.end + 8

  Stretch {
    first: @sundays.first - occasion.longest_move,
    end: @sundays.end + occasion.longest_move,
  }
}

// Returns the Sundays that an anchor picks out in and around the church year, in order.
pub fn Frame.sundays_for(self, anchor: Anchor) -> List<Sunday> {
  points: List<Sunday> = match anchor.point {
    :easter => @easters
    :advent => @advents
    :yearly(_) | :end_of(_) => return @nearby.filter_map(year => anchor.in_year(year))
  }

  points.map(point => anchor.relation.to_sunday(point))
}

// Returns the Sundays on which an occasion or a line is due, in and around the church year.
pub fn Frame.due_dates(self, when: When) -> List<Sunday> {
  match when {
    :anchored(anchor) => @sundays_for(anchor)
    :if_sunday(day) => @nearby.filter_map(year => calendar.sunday_of(day.in_year(year)))
    :once(sunday) => if @nearby.has(calendar.date_of(sunday).year) { [sunday] } else { [] }
  }
}
