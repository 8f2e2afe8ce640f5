// Lays the rules over the calendar, from one Advent Sunday to the next. Each of its jobs has a
// module in year/, and this one puts their answers together.
import ./calendar { Stretch, Sunday }
import ./cycle { Letter }
import ./easter { Easters }
import ./rules { Rules }
import ./year/frame { Frame, is_advent }
import ./year/needed_easters
import ./year/observance { Observance, all_observances, gives }
import ./year/open_sundays
import ./year/season { Season, Week }

// `is_usual` says that `meets:` gives it a service. `note` is that of its deciding line.
// `occasions` are kept on this Sunday. `departures` are due on it, and move to another.
pub data Day {
  sunday: Sunday,
  has_service: Bool,
  is_usual: Bool,
  note: Text?,
  week: Week,
  occasions: List<Observance>,
  departures: List<Observance>,
}

// `advent_year` is the calendar year in which it begins.
pub type ChurchYear {
  pub readonly advent_year: Int,
  pub readonly letter: Letter,
  pub readonly sundays: Stretch,
  pub readonly seasons: List<Season>,
  pub readonly days: List<Day>,
}
  // It has its Sundays in turn, and never has a week twice or goes back to an earlier one.
  claim @days.size == @sundays.end - @sundays.first and @days.size > 0
  claim every index, day in @days { day.sunday == @sundays.first + index }
  claim every a in @days {
    every b in @days {
      if a.sunday < b.sunday { season.comes_before(@seasons, a.week, b.week) }
    }
  }

// Whether the year runs from its Advent to the next under one letter, with each Sunday once.
pub spec fn follows(rules: Rules, year: ChurchYear) -> Bool {
  is_advent(rules, year.advent_year, year.sundays.first)
    and is_advent(rules, year.advent_year + 1, year.sundays.end)
    and 0 <= year.advent_year <= 9999
    and year.letter == rules.cycle.letter_from(u16(year.advent_year))
    and year.days.size == year.sundays.end - year.sundays.first
    and every index, day in year.days {
      day.sunday == year.sundays.first + index
        and day.is_usual == calendar.is_usual(rules.meets, day.sunday)
    }
}

// Whether the rules decide each Sunday, and occasions move by the same answers.
pub spec fn keeps_openings(rules: Rules, easters: Easters, year: ChurchYear) -> Bool {
  Frame.with_nearby_easters(rules, easters, year.advent_year) returns frame
    and every day in year.days {
      open_sundays.is_decided(frame, rules, day.sunday, day.has_service, day.note)
        and day.has_service == open_sundays.services_around(frame, rules).has(day.sunday)
    }
}

// Whether each Sunday has just the occasions that stay on it or move to it, and just the departures
// that leave it.
pub spec fn keeps_occasions(rules: Rules, easters: Easters, year: ChurchYear) -> Bool {
  Frame.with_nearby_easters(rules, easters, year.advent_year) returns frame
    and every day in year.days {
      every observance: Observance {
        is_given = any local in rules.occasions {
          gives(frame, open_sundays.services_around(frame, rules), local, observance)
        }

        day.occasions.has(observance) == (is_given and observance.kept == day.sunday)
          and day.departures.has(observance)
            == (is_given and observance.due == day.sunday and observance.kept != day.sunday)
      }
    }
}

// Whether no occasion is moved to a closed Sunday, or is kept more than eight weeks from its own.
pub spec fn moves_are_safe(year: ChurchYear) -> Bool {
  every day in year.days {
    every observance in day.occasions {
      observance.due == day.sunday or (day.has_service and (day.sunday - observance.due).abs() <= 8)
    }
  }
}

// Lays out the church year whose Advent is in this calendar year.
pub fn lay_out(rules: Rules, easters: Easters, year: Int) -> ChurchYear {
  claim if succeeds { result.advent_year == year and follows(rules, result) }
  claim if succeeds {
    calendar.date_of(result.sundays.first).year == year
      and calendar.date_of(result.sundays.end).year == year + 1
  }

  claim if succeeds { keeps_openings(rules, easters, result) }
  claim if succeeds { keeps_occasions(rules, easters, result) }
  claim if succeeds { moves_are_safe(result) }
  claim if succeeds {
    every day in result.days { season.is_week_of(result.seasons, day.sunday, day.week) }
  }

  // No year is laid out without its own Easter.
  claim if succeeds { easters.listed(year + 1) is not none }

  // There's a service at which to offer what is missed.
  claim if succeeds {
    any day in result.days { day.has_service }
  }

  // Seasons are measured from the year's own Easter, and from no other.
  season_frame = Frame(rules, year, [easters.in_year(year + 1)])
  frame = Frame.with_nearby_easters(rules, easters, year)
  sundays = frame.sundays
  services = open_sundays.services_around(frame, rules)
  needed_easters.check(frame, rules, easters, services)
  open_sundays.check_services(frame, rules, services)
  seasons = season.place_all(season_frame, rules)
  observances = all_observances(frame, rules, services)
  var days = List<Day>()
  for sunday in sundays.first..sundays.end {
    invariant every day in days {
      open_sundays.is_decided(frame, rules, day.sunday, day.has_service, day.note)
    }

    invariant every day in days { day.has_service == services.has(day.sunday) }
    invariant every day in days {
      every observance: Observance {
        day.occasions.has(observance)
          == (observance.kept == day.sunday and observances.has(observance))
      }
    }

    invariant every day in days {
      every observance: Observance {
        day.departures.has(observance)
          == (observance.due == day.sunday
            and observance.kept != day.sunday
            and observances.has(observance))
      }
    }

    has_service = services.has(sunday)
    note = open_sundays.deciding_line(frame, rules, sunday)?.note

    // This keeps the search for a proof short.
    prove open_sundays.is_decided(frame, rules, sunday, has_service, note)

    days.push(Day {
      sunday,
      has_service,
      is_usual: calendar.is_usual(rules.meets, sunday),
      note,
      week: season.week_of(seasons, sunday),
      occasions: observances.filter(observance => observance.kept == sunday),
      departures: observances.filter(each => each.due == sunday and each.kept != sunday),
    })
  }

  prove every service in services {
    if sundays.has(service) { days[service - sundays.first].has_service }
  }

  ChurchYear {
    advent_year: year,
    letter: rules.cycle.letter_from(u16(year)),
    sundays,
    seasons,
    days,
  }
}
