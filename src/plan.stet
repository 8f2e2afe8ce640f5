// Puts together the plan for a quarter.
import ./calendar { FirstMonth, Stretch }
import ./choice
import ./church_year { ChurchYear, Day }
import ./cycle { Letter }
import ./easter { Easters }
import ./extras
import ./input { Mistake }
import ./missed { Miss }
import ./offers { Offer, needs_line }
import ./readings { ReadingSet }
import ./rules { ExtrasLimit, Rules }
import ./year/frame
import ./year/season { Week }
import ./year/season_order

// A Sunday of the plan. `service` is the position of the set that is read, or none if the chapel is
// closed. `offers` are of the missed parts that it could add, which may be from another quarter.
// `lacks_row` says that it has a week, for which this year of the table has no row.
pub data Entry { day: Day, service: Size?, offers: List<Offer>, lacks_row: Bool }

// The Sundays of the quarter that are in one church year, and what is missed among them.
pub data Segment { year: ChurchYear, entries: List<Entry>, misses: List<Miss>, offers: List<Offer> }

// A quarter has two segments if Advent begins during it.
pub data Plan { month: FirstMonth, segments: List<Segment> }

// Whether the Sunday has the set that its priorities choose if there's a service, and else none.
spec fn is_settled(sets: [ReadingSet], year: ChurchYear, entry: Entry) -> Bool {
  (entry.service is not none) == entry.day.has_service
    and if entry.day.has_service { entry.service == choice.choose(sets, year.letter, entry.day) }
}

// Whether the segment has just the Sundays that its year shares with the quarter, in order.
spec fn covers(sets: [ReadingSet], segment: Segment, quarter: Stretch) -> Bool {
  first = max(segment.year.sundays.first, quarter.first)
  end = min(segment.year.sundays.end, quarter.end)
  segment.entries.size == max(end - first, 0) and every index, entry in segment.entries {
    entry.day.sunday == first + index
      and segment.year.days.has(entry.day)
      and is_settled(sets, segment.year, entry)
  }
}

// Whether the segment has all that its year misses during the quarter, and nothing else.
spec fn has_its_misses(sets: [ReadingSet], segment: Segment, quarter: Stretch) -> Bool {
  segment.misses == missed.find(sets, segment.year).filter(miss => quarter.has(miss.sunday))
}

// Whether each miss is true, and each set for one of the segment's Sundays is read or is a miss.
spec fn misses_are_right(sets: [ReadingSet], segment: Segment) -> Bool {
  (every miss in segment.misses { missed.is_true(sets, segment.year, miss) })
    and every entry in segment.entries {
      missed.accounts_for(sets, segment.year, entry.day, segment.misses)
    }
}

spec fn is_for(set: ReadingSet, letter: Letter, week: Week) -> Bool {
  set.years.has(letter) and set.slot is :week(its) and its == week
}

// Whether the Sunday's week has rows, and each is read then or is listed as missed.
spec fn shows_its_week(sets: [ReadingSet], segment: Segment, entry: Entry) -> Bool {
  (any set in sets { is_for(set, segment.year.letter, entry.day.week) })
    and every index, set in sets {
      if is_for(set, segment.year.letter, entry.day.week) {
        (entry.service is some(chosen) and chosen == index)
          or any miss in segment.misses { miss.set == index and miss.sunday == entry.day.sunday }
      }
    }
}

// Whether each Sunday that has a week shows its rows or else says that there are none, and no other
// Sunday says so.
spec fn has_no_silent_week(sets: [ReadingSet], segment: Segment) -> Bool {
  every entry in segment.entries {
    if entry.lacks_row {
      entry.day.week.number >= 1
        and every set in sets { not is_for(set, segment.year.letter, entry.day.week) }
    } else {
      entry.day.week.number < 1 or shows_its_week(sets, segment, entry)
    }
  }
}

// Whether a service could add just the parts that are offered to it, apart from those it reads
// anyway.
spec fn is_offered_its_own(entry: Entry, offers: [Offer]) -> Bool {
  every offer: Offer {
    entry.offers.has(offer)
      == (offers.has(offer) and offer.sunday == entry.day.sunday and needs_line(offer))
  }
}

// Whether the segment has its year's offers for its own misses, and each Sunday has those made to
// it.
spec fn has_its_offers(
  sets: [ReadingSet],
  segment: Segment,
  quarter: Stretch,
  limit: ExtrasLimit?,
) -> Bool {
  all = extras.share_out(sets, segment.year, missed.find(sets, segment.year), limit)
  segment.offers == all.filter(offer => quarter.has(offer.miss.sunday))
    and every entry in segment.entries { is_offered_its_own(entry, all) }
}

// Whether no service has too many lines to add, apart from those that are marked. With no limit,
// none is marked.
spec fn keeps_limit(segment: Segment, limit: ExtrasLimit?) -> Bool {
  every entry in segment.entries {
    match limit {
      some(most) => extras.is_within(most, entry.offers, entry.day.sunday)
      none => every offer in entry.offers { not offer.is_over_limit }
    }
  }
}

spec fn offers_are_right(sets: [ReadingSet], segment: Segment) -> Bool {
  offers.answers(sets, segment.misses, segment.offers)
    and offers.has_no_repeats(sets, segment.offers)
    and every offer in segment.offers { offers.is_sound(sets, segment.year, offer) }
}

fn entry_for(sets: [ReadingSet], year: ChurchYear, day: Day, offers: [Offer]) -> Entry {
  claim fails == (day.has_service and choice.choose(sets, year.letter, day) is none)
  claim if succeeds { result.day == day and is_settled(sets, year, result) }
  claim if succeeds and day.has_service { is_offered_its_own(result, offers) }
  claim if succeeds and not day.has_service { result.offers.size == 0 }

  week = day.week
  lacks_row =
    week.number >= 1 and not sets.any(set => set.slot == :week(week) and set.years.has(year.letter))
  if not day.has_service { return Entry { day, service: none, offers: [], lacks_row } }
  chosen = choice.choose(sets, year.letter, day) else {
    name = if week.number < 1 { "an occasion before {week.season} 1" } else { week.text() }
    sunday = "{name} in Year {year.letter.text}"
    message = "it has no row for {sunday}, the service on {calendar.date_of(day.sunday)}"
    fail Mistake { source: :readings, message }
  }

  offered = offers.filter(offer => offer.sunday == day.sunday and offer.has_line())
  Entry { day, service: chosen, offers: offered, lacks_row }
}

fn segment_for(
  sets: [ReadingSet],
  take year: ChurchYear,
  quarter: Stretch,
  limit: ExtrasLimit?,
) -> Segment {
  // It's refused only for a service of the quarter that has no row.
  claim if fails {
    any day in (old year).days {
      quarter.has(day.sunday)
        and day.has_service
        and choice.choose(sets, (old year).letter, day) is none
    }
  }

  claim if succeeds { result.year == old year and covers(sets, result, quarter) }
  claim if succeeds {
    has_its_misses(sets, result, quarter) and misses_are_right(sets, result)
  }

  claim if succeeds { has_its_offers(sets, result, quarter, limit) }
  claim if succeeds { offers_are_right(sets, result) }
  claim if succeeds { keeps_limit(result, limit) }
  claim if succeeds { has_no_silent_week(sets, result) }

  all_misses = missed.find(sets, year)
  all_offers = extras.share_out(sets, year, all_misses, limit)
  prove every miss in all_misses {
    every offer in all_offers {
      if missed.are_together(sets, offer.miss, miss) { offer.miss.sunday == miss.sunday }
    }
  }

  own_misses = all_misses.filter(miss => quarter.has(miss.sunday))
  own_offers = all_offers.filter(offer => quarter.has(offer.miss.sunday))

  // These keep the search for a proof short.
  prove offers.answers(sets, own_misses, own_offers)
  prove offers.has_no_repeats(sets, own_offers)

  var entries = List<Entry>()
  for sunday in max(year.sundays.first, quarter.first)..min(year.sundays.end, quarter.end) {
    invariant every entry in entries {
      every offer in entry.offers { all_offers.has(offer) }
    }

    entries.push(entry_for(sets, year, year.days[sunday - year.sundays.first], all_offers))
  }

  spec most = limit else 0
  prove every entry in entries {
    if limit is not none { extras.is_within(most, entry.offers, entry.day.sunday) }
  } by {
    extras.fewer_are_within(most, all_offers, entry.offers, entry.day.sunday)
  }

  Segment { year, entries, misses: own_misses, offers: own_offers }
}

pub fn make(rules: Rules, easters: Easters, sets: [ReadingSet], month: FirstMonth) -> Plan {
  claim if succeeds {
    every segment in result.segments {
      church_year.follows(rules, segment.year) and covers(sets, segment, calendar.quarter(month))
    }
  }

  claim if succeeds {
    every segment in result.segments { church_year.keeps_occasions(rules, easters, segment.year) }
  }

  claim if succeeds {
    every segment in result.segments {
      church_year.keeps_openings(rules, easters, segment.year)
        and church_year.moves_are_safe(segment.year)
        and any day in segment.year.days { day.has_service }
    }
  }

  claim if succeeds {
    every segment in result.segments {
      has_its_misses(sets, segment, calendar.quarter(month)) and misses_are_right(sets, segment)
    }
  }

  claim if succeeds {
    every segment in result.segments {
      has_its_offers(sets, segment, calendar.quarter(month), rules.extras_limit)
        and offers_are_right(sets, segment)
    }
  }

  claim if succeeds {
    every segment in result.segments { keeps_limit(segment, rules.extras_limit) }
  }

  claim if succeeds {
    every segment in result.segments { has_no_silent_week(sets, segment) }
  }

  // The years follow one another with no gap, from before the quarter until after it.
  claim if succeeds {
    result.segments.size > 0
      and result.segments[0].year.sundays.first <= calendar.quarter(month).first
      and result.segments[result.segments.size - 1].year.sundays.end >= calendar.quarter(month).end
  }

  claim if succeeds {
    every index in 1..result.segments.size {
      result.segments[index].year.sundays.first == result.segments[index - 1].year.sundays.end
        and result.segments[index].year.advent_year
          == result.segments[index - 1].year.advent_year + 1
    }
  }

  season_order.check(rules)
  quarter = calendar.quarter(month)
  first = church_year.lay_out(rules, easters, frame.year_of(rules, quarter.first))
  var segments: List<Segment> = [segment_for(sets, first, quarter, rules.extras_limit)]
  while segments[segments.size - 1].year.sundays.end < quarter.end {
    next = church_year.lay_out(rules, easters, segments[segments.size - 1].year.advent_year + 1)
    segments.push(segment_for(sets, next, quarter, rules.extras_limit))
  }

  Plan { month, segments }
}
