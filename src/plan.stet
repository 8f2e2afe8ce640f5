// Puts together the plan for a quarter.
import ./calendar { FirstMonth, Stretch }
import ./catch_up { CatchUp }
import ./choice
import ./church_year { ChurchYear, Day }
import ./easter { Easters }
import ./input { Mistake }
import ./missed { Miss }
import ./readings { ReadingSet }
import ./rules { Rules }

// A Sunday of the plan. `service` is the position of the set that is read, or none if the chapel is
// closed. `extras` are the missed parts that it could take, which may be from another quarter.
pub data Entry { day: Day, service: Size?, extras: List<CatchUp> }

// The Sundays of the quarter that are in one church year, and what is missed among them.
pub data Part {
  year: ChurchYear,
  entries: List<Entry>,
  misses: List<Miss>,
  catch_ups: List<CatchUp>,
}

// A quarter has two parts if Advent begins during it.
pub data Plan { month: FirstMonth, parts: List<Part> }

fn entry_for(sets: [ReadingSet], year: ChurchYear, day: Day, catch_ups: [CatchUp]) -> Entry {
  if not day.has_service { return Entry { day, service: none, extras: [] } }
  chosen = choice.choose(sets, year.letter, day) else {
    sunday = "{day.week.text()} in Year {year.letter.text}"
    message = "it has no row for {sunday}, the service on {calendar.date_of(day.sunday)}"
    fail Mistake { source: :readings, message }
  }

  extras = catch_ups.filter(
    found => found.offer.sunday == day.sunday and found.offer.fit is not :already_read
  )
  Entry { day, service: chosen, extras }
}

fn part_for(sets: [ReadingSet], take year: ChurchYear, quarter: Stretch) -> Part {
  misses = missed.find(sets, year)
  catch_ups = catch_up.find(sets, year, misses)
  var entries = List<Entry>()
  for day in year.days {
    if quarter.has(day.sunday) { entries.push(entry_for(sets, year, day, catch_ups)) }
  }

  Part {
    year,
    entries,
    misses: misses.filter(miss => quarter.has(miss.sunday)),
    catch_ups: catch_ups.filter(found => quarter.has(found.miss.sunday)),
  }
}

pub fn make(rules: Rules, easters: Easters, sets: [ReadingSet], month: FirstMonth) -> Plan {
  quarter = calendar.quarter(month)
  first_year = church_year.year_of(rules, quarter.first)
  last_year = church_year.year_of(rules, quarter.end - 1)
  var parts = List<Part>()
  for year in first_year..=last_year {
    parts.push(part_for(sets, church_year.lay_out(rules, easters, year), quarter))
  }

  Plan { month, parts }
}
