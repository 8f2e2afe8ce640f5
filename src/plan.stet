// Puts together the plan for a quarter.
import ./calendar { FirstMonth, Stretch }
import ./catch_up { CatchUp }
import ./choice
import ./church_year { ChurchYear, Day }
import ./cycle { Letter }
import ./easter { Easters }
import ./extras
import ./input { Mistake }
import ./missed { Miss }
import ./readings { ReadingSet }
import ./rules { ExtrasLimit, Rules }
import ./year/frame
import ./year/season { Week }
import ./year/season_order

// A Sunday of the plan. `service` is the position of the set that is read, or none if the chapel is
// closed. `extras` are the missed parts that it could take, which may be from another quarter.
// `lacks_row` says that it has a week, for which this year of the table has no row.
pub data Entry { day: Day, service: Size?, extras: List<CatchUp>, lacks_row: Bool }

// The Sundays of the quarter that are in one church year, and what is missed among them.
pub data Part {
  year: ChurchYear,
  entries: List<Entry>,
  misses: List<Miss>,
  catch_ups: List<CatchUp>,
}

// A quarter has two parts if Advent begins during it.
pub data Plan { month: FirstMonth, parts: List<Part> }

// Whether the Sunday has the set that its priorities choose if there's a service, and else none.
spec fn is_settled(sets: [ReadingSet], year: ChurchYear, entry: Entry) -> Bool {
  (entry.service is not none) == entry.day.has_service
    and if entry.day.has_service { entry.service == choice.choose(sets, year.letter, entry.day) }
}

// Whether the part has just the Sundays that its year shares with the quarter, in order.
spec fn covers(sets: [ReadingSet], part: Part, quarter: Stretch) -> Bool {
  first = max(part.year.sundays.first, quarter.first)
  end = min(part.year.sundays.end, quarter.end)
  part.entries.size == max(end - first, 0) and every index, entry in part.entries {
    entry.day.sunday == first + index
      and part.year.days.has(entry.day)
      and is_settled(sets, part.year, entry)
  }
}

// Whether the part has all that its year misses during the quarter, and nothing else.
spec fn has_its_misses(sets: [ReadingSet], part: Part, quarter: Stretch) -> Bool {
  part.misses == missed.find(sets, part.year).filter(miss => quarter.has(miss.sunday))
}

// Whether each miss is true, and each set for one of the part's Sundays is read or is a miss.
spec fn misses_are_right(sets: [ReadingSet], part: Part) -> Bool {
  (every miss in part.misses { missed.is_true(sets, part.year, miss) })
    and every entry in part.entries { missed.accounts_for(sets, part.year, entry.day, part.misses) }
}

spec fn is_for(set: ReadingSet, letter: Letter, week: Week) -> Bool {
  set.years.has(letter) and set.slot is :week(its) and its == week
}

// Whether the Sunday's week has rows, and each is read then or is listed as missed.
spec fn shows_its_week(sets: [ReadingSet], part: Part, entry: Entry) -> Bool {
  (any set in sets { is_for(set, part.year.letter, entry.day.week) }) and every index, set in sets {
    if is_for(set, part.year.letter, entry.day.week) {
      (entry.service is some(chosen) and chosen == index)
        or any miss in part.misses { miss.set == index and miss.sunday == entry.day.sunday }
    }
  }
}

// Whether each Sunday that has a week shows its rows or else says that there are none, and no other
// Sunday says so.
spec fn has_no_silent_week(sets: [ReadingSet], part: Part) -> Bool {
  every entry in part.entries {
    if entry.lacks_row {
      entry.day.week.number >= 1
        and every set in sets { not is_for(set, part.year.letter, entry.day.week) }
    } else {
      entry.day.week.number < 1 or shows_its_week(sets, part, entry)
    }
  }
}

// Whether a service could add just the parts that are offered to it, apart from those it reads
// anyway.
spec fn has_its_extras(entry: Entry, catch_ups: [CatchUp]) -> Bool {
  every found: CatchUp {
    entry.extras.has(found)
      == (catch_ups.has(found)
        and found.offer.sunday == entry.day.sunday
        and found.offer.fit is not :already_read)
  }
}

// Whether the part has its year's offers for its own misses, and each Sunday has those made to it.
spec fn has_its_offers(
  sets: [ReadingSet],
  part: Part,
  quarter: Stretch,
  limit: ExtrasLimit?,
) -> Bool {
  if not church_year.runs_in_order(part.year) { return false }
  all = extras.share_out(sets, part.year, missed.find(sets, part.year), limit)
  part.catch_ups == all.filter(found => quarter.has(found.miss.sunday))
    and every entry in part.entries { has_its_extras(entry, all) }
}

// Whether no service has too many lines to add, apart from those that are marked. With no limit,
// none is marked.
spec fn keeps_limit(part: Part, limit: ExtrasLimit?) -> Bool {
  every entry in part.entries {
    match limit {
      some(most) => extras.is_within(most, entry.extras, entry.day.sunday)
      none => every extra in entry.extras { not extra.is_over_limit }
    }
  }
}

spec fn offers_are_right(sets: [ReadingSet], part: Part) -> Bool {
  catch_up.answers(sets, part.misses, part.catch_ups)
    and catch_up.has_no_repeats(sets, part.catch_ups)
    and every found in part.catch_ups { catch_up.is_sound(sets, part.year, found) }
}

fn entry_for(sets: [ReadingSet], year: ChurchYear, day: Day, catch_ups: [CatchUp]) -> Entry {
  claim fails == (day.has_service and choice.choose(sets, year.letter, day) is none)
  claim if succeeds { result.day == day and is_settled(sets, year, result) }
  claim if succeeds and day.has_service { has_its_extras(result, catch_ups) }
  claim if succeeds and not day.has_service { result.extras.size == 0 }

  week = day.week
  lacks_row =
    week.number >= 1 and not sets.any(set => set.slot == :week(week) and set.years.has(year.letter))
  if not day.has_service { return Entry { day, service: none, extras: [], lacks_row } }
  chosen = choice.choose(sets, year.letter, day) else {
    name = if week.number < 1 { "an occasion before {week.season} 1" } else { week.text() }
    sunday = "{name} in Year {year.letter.text}"
    message = "it has no row for {sunday}, the service on {calendar.date_of(day.sunday)}"
    fail Mistake { source: :readings, message }
  }

  offered = catch_ups.filter(
    found => found.offer.sunday == day.sunday and found.offer.fit is not :already_read
  )
  Entry { day, service: chosen, extras: offered, lacks_row }
}

fn part_for(
  sets: [ReadingSet],
  take year: ChurchYear,
  quarter: Stretch,
  limit: ExtrasLimit?,
) -> Part {
  proved require church_year.runs_in_order(year)

  // It's refused only for a service of the quarter that has no row.
  claim if fails {
    any day in (old year).days {
      quarter.has(day.sunday)
        and day.has_service
        and choice.choose(sets, (old year).letter, day) is none
    }
  }

  claim if succeeds { result.year == old year and covers(sets, result, quarter) }
  claim if succeeds {
    has_its_misses(sets, result, quarter) and misses_are_right(sets, result)
  }

  claim if succeeds { has_its_offers(sets, result, quarter, limit) }
  claim if succeeds { offers_are_right(sets, result) }
  claim if succeeds { keeps_limit(result, limit) }
  claim if succeeds { has_no_silent_week(sets, result) }

  misses = missed.find(sets, year)
  catch_ups = extras.share_out(sets, year, misses, limit)
  prove every miss in misses {
    every found in catch_ups {
      if missed.are_together(sets, found.miss, miss) { found.miss.sunday == miss.sunday }
    }
  }

  var entries = List<Entry>()
  for sunday in max(year.sundays.first, quarter.first)..min(year.sundays.end, quarter.end) {
    invariant every entry in entries {
      every extra in entry.extras { catch_ups.has(extra) }
    }

    entries.push(entry_for(sets, year, year.days[sunday - year.sundays.first], catch_ups))
  }

  spec most = limit else 0
  prove every entry in entries {
    if limit is not none { extras.is_within(most, entry.extras, entry.day.sunday) }
  } by {
    extras.fewer_are_within(most, catch_ups, entry.extras, entry.day.sunday)
  }

  Part {
    year,
    entries,
    misses: misses.filter(miss => quarter.has(miss.sunday)),
    catch_ups: catch_ups.filter(found => quarter.has(found.miss.sunday)),
  }
}

pub fn make(rules: Rules, easters: Easters, sets: [ReadingSet], month: FirstMonth) -> Plan {
  claim if succeeds {
    every part in result.parts {
      church_year.follows(rules, part.year) and covers(sets, part, calendar.quarter(month))
    }
  }

  claim if succeeds {
    every part in result.parts {
      church_year.runs_in_order(part.year)
        and church_year.keeps_occasions(rules, easters, part.year)
    }
  }

  claim if succeeds {
    every part in result.parts {
      church_year.keeps_openings(rules, easters, part.year)
        and church_year.moves_are_safe(part.year)
        and any day in part.year.days { day.has_service }
    }
  }

  claim if succeeds {
    every part in result.parts {
      has_its_misses(sets, part, calendar.quarter(month)) and misses_are_right(sets, part)
    }
  }

  claim if succeeds {
    every part in result.parts {
      has_its_offers(sets, part, calendar.quarter(month), rules.extras)
        and offers_are_right(sets, part)
    }
  }

  claim if succeeds {
    every part in result.parts { keeps_limit(part, rules.extras) }
  }

  claim if succeeds {
    every part in result.parts { has_no_silent_week(sets, part) }
  }

  // The years follow one another with no gap, from before the quarter until after it.
  claim if succeeds {
    result.parts.size > 0
      and result.parts[0].year.sundays.first <= calendar.quarter(month).first
      and result.parts[result.parts.size - 1].year.sundays.end >= calendar.quarter(month).end
  }

  claim if succeeds {
    every index in 1..result.parts.size {
      result.parts[index].year.sundays.first == result.parts[index - 1].year.sundays.end
        and result.parts[index].year.advent_year == result.parts[index - 1].year.advent_year + 1
    }
  }

  season_order.check(rules)
  quarter = calendar.quarter(month)
  first = church_year.lay_out(rules, easters, frame.year_of(rules, quarter.first))
  var parts: List<Part> = [part_for(sets, first, quarter, rules.extras)]
  while parts[parts.size - 1].year.sundays.end < quarter.end {
    next = church_year.lay_out(rules, easters, parts[parts.size - 1].year.advent_year + 1)
    parts.push(part_for(sets, next, quarter, rules.extras))
  }

  Plan { month, parts }
}
