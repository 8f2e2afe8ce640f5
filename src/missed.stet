// Finds the sets of readings that a church year leaves unread, and why.
import ./calendar { Sunday }
import ./choice { choose, is_appointed }
import ./church_year { ChurchYear, Day }
import ./cycle { Letter }
import ./readings { ReadingSet }
import ./year/season { Week }

pub type Reason = closed | short_season | outranked

// A lost week has no Sunday of its own, so it's placed before or after one that the year does have.
// `offset` is how many points that is from the Sunday.
pub table Side | offset: Int {
  before       | -1
  on           | 0
  after        | 1
}

// A week has a point for each side of its Sunday, so that a gap lies between two Sundays.
const points_per_week = 3

// Where a Sunday comes in the year. Misses and services are compared by their points alone.
pub fn point_on(sunday: Sunday) -> Int { points_per_week * sunday }

// `set` is a position in the table. The quarter that has `sunday` lists it.
pub data Miss { set: Size, reason: Reason, side: Side, sunday: Sunday }

pub fn Miss.point(self) -> Int { point_on(@sunday) + @side.offset }

// Whether this year's table has the set for a week that this year's calendar doesn't have.
spec fn has_no_sunday(set: ReadingSet, year: ChurchYear) -> Bool {
  set.years.has(year.letter)
    and set.slot is :week(week)
    and every day in year.days { day.week != week }
}

// Whether the set's occasion moves from this day to a year of the cycle that the set isn't for.
fn is_left_behind(set: ReadingSet, year: ChurchYear, day: Day) -> Bool {
  set.years.has(year.letter)
    and set.slot is :occasion(name)
    and day.departures.any(
      moved => moved.name == name
        and not year.sundays.has(moved.kept)
        and not set.years.has(year.letter.plus((moved.kept - moved.due).sign()))
    )
}

// Whether the set is missed on this day unless it's read then.
fn is_due(set: ReadingSet, year: ChurchYear, day: Day) -> Bool {
  is_appointed(set, year.letter, day) or is_left_behind(set, year, day)
}

spec fn is_read(sets: [ReadingSet], letter: Letter, day: Day, set: Int) -> Bool {
  day.has_service and choose(sets, letter, day) is some(chosen) and chosen == set
}

// Whether the set was due on this day, and went unread for the reason that's given.
spec fn happened_on(sets: [ReadingSet], year: ChurchYear, day: Day, miss: Miss) -> Bool {
  miss.sunday == day.sunday
    and miss.side is :on
    and miss.set < sets.size
    and is_due(sets[miss.set], year, day)
    and not is_read(sets, year.letter, day, miss.set)
    and miss.reason == if day.has_service { Reason.outranked } else { Reason.closed }
}

// Whether each set that was due on this day is read then, or is among the misses for that day.
pub spec fn accounts_for(sets: [ReadingSet], year: ChurchYear, day: Day, misses: [Miss]) -> Bool {
  every index, set in sets {
    if is_due(set, year, day) and not is_read(sets, year.letter, day, index) {
      any miss in misses { miss.set == index and miss.sunday == day.sunday }
    }
  }
}

// Whether all the Sundays up to this place have earlier weeks, and none of those beyond it has.
spec fn is_gap(year: ChurchYear, week: Week, side: Side, sunday: Sunday) -> Bool {
  side is not :on and year.sundays.has(sunday) and every day in year.days {
    season.comes_before(year.seasons, day.week, week)
      == (day.sunday < sunday or (side is :after and day.sunday == sunday))
  }
}

// Whether the year has no Sunday for the set, and it's placed where its week would have come.
spec fn was_lost(sets: [ReadingSet], year: ChurchYear, miss: Miss) -> Bool {
  miss.reason is :short_season
    and miss.set < sets.size
    and has_no_sunday(sets[miss.set], year)
    and if sets[miss.set].slot is :week(week) { is_gap(year, week, miss.side, miss.sunday) }
}

// Whether the set went unread, when it says and for the reason that it gives.
pub spec fn is_true(sets: [ReadingSet], year: ChurchYear, miss: Miss) -> Bool {
  if miss.reason is :short_season {
    was_lost(sets, year, miss)
  } else {
    any day in year.days { happened_on(sets, year, day, miss) }
  }
}

// Whether they are missed on one Sunday, or are lost with one week.
pub spec fn are_together(sets: [ReadingSet], a: Miss, b: Miss) -> Bool {
  if a.reason is :short_season or b.reason is :short_season {
    a.reason == b.reason and sets.get(a.set)?.slot == sets.get(b.set)?.slot
  } else {
    a.sunday == b.sunday
  }
}

// Whether a lost week's rows are all placed by one Sunday, so that one quarter lists them.
pub spec fn keeps_weeks_whole(sets: [ReadingSet], misses: [Miss]) -> Bool {
  every a in misses {
    every b in misses {
      if are_together(sets, a, b) { a.sunday == b.sunday }
    }
  }
}

fn missed_on(sets: [ReadingSet], year: ChurchYear, day: Day) -> List<Miss> {
  claim every miss in result { happened_on(sets, year, day, miss) }
  claim accounts_for(sets, year, day, result)

  chosen = choose(sets, year.letter, day)
  reason = if day.has_service { Reason.outranked } else { Reason.closed }
  var misses = List<Miss>()
  for index, set in sets {
    if is_due(set, year, day) and not (day.has_service and chosen == index) {
      misses.push(Miss { set: index, reason, side: :on, sunday: day.sunday })
    }
  }

  misses
}

fn season_position(year: ChurchYear, week: Week) -> Int {
  claim result == season.rank(year.seasons, week) and result < year.seasons.size

  year.seasons.find_where(each => each.name == week.season)
    else panic("the table's seasons come from the rules")
}

// Returns the place in the year where a lost week would have come.
fn gap_for(year: ChurchYear, week: Week) -> (Side, Sunday) {
  claim is_gap(year, week, result.0, result.1)

  if year.days.last_where(day => day.week.season == week.season and day.week.number < week.number)
      is some(day) {
    return (:after, day.sunday)
  }

  // The season's own start won't do, since a later season may have begun before it.
  position = season_position(year, week)
  match year.days.first_where(day => season_position(year, day.week) >= position) {
    some(day) => (:before, day.sunday)
    none => (:after, year.sundays.end - 1)
  }
}

fn lost(sets: [ReadingSet], year: ChurchYear) -> List<Miss> {
  claim every miss in result { was_lost(sets, year, miss) }
  claim keeps_weeks_whole(sets, result)
  claim every index, set in sets {
    if has_no_sunday(set, year) {
      any miss in result { miss.set == index }
    }
  }

  var misses = List<Miss>()
  for index, set in sets {
    invariant every miss in misses {
      miss.set < sets.size
        and sets[miss.set].slot is :week(its)
        and miss.sunday == gap_for(year, its).1
    }

    :week(week) = set.slot else continue
    if not set.years.has(year.letter) or year.days.any(day => day.week == week) { continue }
    (side, sunday) = gap_for(year, week)
    misses.push(Miss { set: index, reason: :short_season, side, sunday })
  }

  misses
}

// Sorts misses into the order in which a year with room for them all would read them.
fn order(sets: [ReadingSet], year: ChurchYear, miss: Miss) -> (Int, Int, Int) {
  (season, number): (Int, Int) = match sets[miss.set].slot {
    :week(week) => (season_position(year, week), week.number)
    :occasion(_) => (year.seasons.size, 0)
  }

  (miss.point(), season, number)
}

// Returns all that the year leaves unread, in order.
pub fn find(sets: [ReadingSet], year: ChurchYear) -> List<Miss> {
  claim every miss in result { is_true(sets, year, miss) }
  claim every day in year.days { accounts_for(sets, year, day, result) }
  claim keeps_weeks_whole(sets, result)

  // Each is on a Sunday of this year, so there is a quarter to list it.
  claim every miss in result { year.sundays.has(miss.sunday) }

  // No set for one of the year's weeks vanishes.
  claim every index, set in sets {
    if set.years.has(year.letter) and set.slot is :week(_) {
      (any day in year.days { is_read(sets, year.letter, day, index) })
        or (any miss in result { miss.set == index })
    }
  }

  var misses = lost(sets, year)
  for day in year.days { misses.append(missed_on(sets, year, day)) }

  misses.sorted_by(miss => order(sets, year, miss))
}
