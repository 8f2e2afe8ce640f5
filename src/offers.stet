// Finds where the missed parts of continuing passages could be read.
import ./calendar { Sunday }
import ./choice
import ./church_year { ChurchYear, Day }
import ./cycle { Letter }
import ./missed { Miss }
import ./readings { Reading, ReadingSet, Slot }

// A service has no readings if it's outside the quarter, and the table has no row for it yet.
pub data Service { sunday: Sunday, readings: List<Reading> }

// How a missed part fits into a service. The text is the part of its passage that the service has.
pub type Fit = already_read | ahead_of(Text) | following(Text) | beside(Text) | alone

pub fn Fit.words(self) -> Text {
  match self {
    :ahead_of(theirs) => "before {theirs}"
    :following(theirs) => "after {theirs}"
    :beside(theirs) => "with {theirs}"
    :alone => "on its own"
    :already_read => "as appointed"
  }
}

// A missed part, and the Sunday whose service could read it.
// `place` is the miss that shows where the part comes in its passage, which is usually its own.
// `is_over_limit` says that its service has too many parts to add, and keeps others before it.
pub data Offer {
  miss: Miss,
  part: Reading,
  place: Miss,
  sunday: Sunday,
  fit: Fit,
  is_over_limit: Bool = false,
}

pub fn Offer.passage(self) -> Text {
  @part.passage else panic("only a passage's parts are offered")
}

// Whether its service gets a "Could add" line for it. A part that is read anyway has none.
pub fn Offer.has_line(self) -> Bool { @fit is not :already_read }

// What follows "Could add". Parts that have the same words at one service share a line.
pub fn Offer.words(self) -> Text { "{@part.reference}, {@fit.words()}" }

pub fn Service.point(self) -> Int { missed.point_on(@sunday) }

fn Service.reads(self, part: Reading) -> Bool {
  @readings.any(reading => reading.reference == part.reference)
}

pub fn Service.continues(self, part: Reading) -> Bool {
  @readings.any(reading => reading.passage == part.passage)
}

// Names what the service has of this part's passage.
fn Service.its_part(self, part: Reading) -> Text {
  @readings.filter(each => each.passage == part.passage).map(each => each.reference).join(" and ")
}

// How a part that isn't read anyway would fit into this service.
fn Service.fit_for(self, place: Miss, part: Reading) -> Fit {
  if not @continues(part) {
    :alone
  } else if place.point() == @point() {
    :beside(@its_part(part))
  } else if place.point() < @point() {
    :ahead_of(@its_part(part))
  } else {
    :following(@its_part(part))
  }
}

pub fn Offer.moved_to(self, host: Service) -> Offer {
  Offer { ..self, sunday: host.sunday, fit: host.fit_for(@place, @part), is_over_limit: false }
}

// The claims' own word for `Offer.has_line`, which is kept apart so that they check it.
pub spec fn needs_line(offer: Offer) -> Bool { offer.fit is not :already_read }

spec fn in_order(services: [Service]) -> Bool {
  every i in 0..services.size {
    every j in 0..i { services[j].sunday < services[i].sunday }
  }
}

// The point in the year where a part was missed, in thirds of a week. Sunday n is at 3 * n. The
// claims use this and not `Miss.point`, so that one slip can't change both them and the code.
pub spec fn point_of(miss: Miss) -> Int {
  3 * miss.sunday + match miss.side {
    :before => -1
    :on => 0
    :after => 1
  }
}

// Whether the part at `a` goes by an earlier point than the one at `b`, or ties and is placed
// first.
pub spec fn is_earlier(offers: [Offer], a: Int, b: Int) -> Bool {
  0 <= a < offers.size
    and 0 <= b < offers.size
    and (point_of(offers[a].place) < point_of(offers[b].place)
      or (point_of(offers[a].place) == point_of(offers[b].place) and a < b))
}

pub spec fn go_by_weeks(offers: [Offer], positions: [Size]) -> Bool {
  every j in 0..positions.size {
    every i in 0..j { is_earlier(offers, positions[i], positions[j]) }
  }
}

spec fn has_reference(service: Service, part: Reading) -> Bool {
  any reading in service.readings { reading.reference == part.reference }
}

spec fn has_passage(service: Service, part: Reading) -> Bool {
  any reading in service.readings { reading.passage == part.passage }
}

// Whether the part would be heard after its passage's earlier weeks, and before its later ones.
pub spec fn keeps_order(services: [Service], place: Miss, part: Reading, sunday: Sunday) -> Bool {
  every service in services {
    if has_passage(service, part) {
      if 3 * service.sunday < point_of(place) {
        service.sunday <= sunday
      } else {
        3 * service.sunday == point_of(place) or sunday <= service.sunday
      }
    }
  }
}

// Whether what the offer says of this service is so.
spec fn describes(offer: Offer, service: Service) -> Bool {
  match offer.fit {
    :already_read => has_reference(service, offer.part)
    :ahead_of(_) => has_passage(service, offer.part) and point_of(offer.place) < 3 * service.sunday
    :beside(_) => has_passage(service, offer.part) and point_of(offer.place) == 3 * service.sunday
    :following(_) => has_passage(service, offer.part) and point_of(offer.place) > 3 * service.sunday
    :alone => not has_passage(service, offer.part)
  }
}

pub spec fn suits(services: [Service], offer: Offer) -> Bool {
  (any service in services { service.sunday == offer.sunday and describes(offer, service) })
    and (not needs_line(offer) or keeps_order(services, offer.place, offer.part, offer.sunday))
}

// Whether the service has the part's passage, or else none has.
spec fn could_host(services: [Service], service: Service, part: Reading) -> Bool {
  has_passage(service, part) or every other in services { not has_passage(other, part) }
}

// Whether the offer is at the next service that could host the part, or else at the last.
spec fn is_first_choice(services: [Service], offer: Offer) -> Bool {
  (any host in services {
    host.sunday == offer.sunday
      and could_host(services, host, offer.part)
      and describes(offer, host)
  })
    and every service in services {
      if could_host(services, service, offer.part) {
        if point_of(offer.place) <= 3 * service.sunday {
          point_of(offer.place) <= 3 * offer.sunday <= 3 * service.sunday
        } else {
          service.sunday <= offer.sunday
        }
      }
    }
}

// Whether the part has a line, where it was first placed.
pub spec fn is_first_placed(services: [Service], offer: Offer) -> Bool {
  needs_line(offer) and is_first_choice(services, offer)
}

// A passage's parts are first placed in the order of their weeks.
pub proof fn placed_in_order(services: [Service], a: Offer, b: Offer) {
  require is_first_placed(services, a), is_first_placed(services, b)
  require a.part.passage == b.part.passage, point_of(a.place) <= point_of(b.place)
  claim a.sunday <= b.sunday
}

// No service reads a passage between two of its parts that are first placed alike.
pub proof fn placed_together(services: [Service], a: Offer, b: Offer, sunday: Sunday) {
  require is_first_placed(services, a), is_first_placed(services, b)
  require a.part.passage == b.part.passage, a.sunday == b.sunday, a.fit == b.fit
  require keeps_order(services, a.place, a.part, sunday)
  claim keeps_order(services, b.place, b.part, sunday)
}

fn offer_for(services: [Service], miss: Miss, part: Reading, place: Miss) -> Offer {
  proved require in_order(services)

  claim result.miss == miss
    and result.part == part
    and result.place == place
    and not result.is_over_limit

  // It's offered at a service that is held, in true words, and where it keeps its passage in order.
  claim suits(services, result)

  // `suits` allows a line for a part that is read anyway, so this rules that out.
  claim needs_line(result) == every service in services { not has_reference(service, part) }

  // Several services may suit, and this says which is chosen.
  claim if needs_line(result) { is_first_choice(services, result) }

  if services.first_where(each => each.reads(part)) is some(service) {
    return Offer { miss, part, place, sunday: service.sunday, fit: :already_read }
  }

  host = services.first_where(each => each.continues(part) and each.point() >= place.point())
    else services.last_where(each => each.continues(part))
    else services.first_where(each => each.point() >= place.point())
    else services.last()
    else panic("a year with no service is refused")
  Offer { miss, part, place, sunday: host.sunday, fit: host.fit_for(place, part) }
}

fn service_on(sets: [ReadingSet], letter: Letter, day: Day) -> Service {
  match choice.choose(sets, letter, day) {
    some(index) => Service { sunday: day.sunday, readings: sets[index].readings }
    none => Service { sunday: day.sunday, readings: [] }
  }
}

// Whether the service is held on this day, with the readings that are chosen for it.
spec fn is_held(sets: [ReadingSet], letter: Letter, day: Day, service: Service) -> Bool {
  day.has_service and service.sunday == day.sunday and match choice.choose(sets, letter, day) {
    some(index) => service.readings == sets[index].readings
    none => service.readings.size == 0
  }
}

pub fn services_of(sets: [ReadingSet], year: ChurchYear) -> List<Service> {
  claim every service in result {
    any day in year.days { is_held(sets, year.letter, day, service) }
  }

  claim every day in year.days {
    if day.has_service {
      any service in result { is_held(sets, year.letter, day, service) }
    }
  }

  claim in_order(result)

  year.days.filter(day => day.has_service).map(day => service_on(sets, year.letter, day))
}

fn has_part(set: ReadingSet, part: Reading) -> Bool {
  set.readings.any(each => each.reference == part.reference and each.passage == part.passage)
}

// Two seasons may share some weeks' readings, for whichever of them has room that year. So a lost
// part that is also missed on a real Sunday goes by that Sunday.
fn place_of(sets: [ReadingSet], misses: [Miss], miss: Miss, part: Reading) -> Miss {
  if miss.reason is not :short_season { return miss }
  misses.first_where(other => other.reason is not :short_season and has_part(sets[other.set], part))
    else miss
}

// Whether the part is placed where it was missed, or was lost and is placed where it went unread.
spec fn is_in_place(sets: [ReadingSet], year: ChurchYear, offer: Offer) -> Bool {
  offer.place == offer.miss
    or (offer.miss.reason is :short_season
      and offer.place.reason is not :short_season
      and missed.is_true(sets, year, offer.place)
      and offer.place.set < sets.size
      and has_part(sets[offer.place.set], offer.part))
}

// Whether it's a marked part of the set that was missed, offered at a service that suits it.
pub spec fn is_sound(sets: [ReadingSet], year: ChurchYear, offer: Offer) -> Bool {
  offer.miss.set < sets.size
    and sets[offer.miss.set].readings.has(offer.part)
    and offer.part.passage is not none
    and is_in_place(sets, year, offer)
    and suits(services_of(sets, year), offer)
}

// Whether it lists this part for the Sunday or the lost week of this miss, from any row or column.
spec fn lists(sets: [ReadingSet], offer: Offer, miss: Miss, part: Reading) -> Bool {
  missed.are_together(sets, offer.miss, miss)
    and offer.part.reference == part.reference
    and offer.part.passage == part.passage
}

// Whether no part is listed twice for one Sunday or one lost week.
pub spec fn has_no_repeats(sets: [ReadingSet], offers: [Offer]) -> Bool {
  every i in 0..offers.size {
    every j in 0..i { not lists(sets, offers[j], offers[i].miss, offers[i].part) }
  }
}

// Whether each marked part of these misses has an offer for each Sunday or lost week that misses
// it, and each offer is for one of these misses.
pub spec fn answers(sets: [ReadingSet], misses: [Miss], offers: [Offer]) -> Bool {
  (every offer in offers { misses.has(offer.miss) }) and every miss in misses {
    miss.set < sets.size and every part in sets[miss.set].readings {
      if part.passage is not none {
        any offer in offers { lists(sets, offer, miss, part) }
      }
    }
  }
}

// Several lost weeks may be placed by one Sunday, so each goes by its own slot.
type Gap = sunday(Sunday) | lost(Slot)

// A part, and what misses it. Several rows or columns may give the same one.
data Listing { gap: Gap, reference: Text, passage: Text? }

fn listing_of(sets: [ReadingSet], offer: Offer) -> Listing {
  miss = offer.miss
  gap: Gap = if miss.reason is :short_season {
    :lost(sets[miss.set].slot)
  } else {
    :sunday(miss.sunday)
  }

  Listing { gap, reference: offer.part.reference, passage: offer.part.passage }
}

// Keeps the first of a part's offers for each Sunday or lost week.
fn without_repeats(sets: [ReadingSet], offers: [Offer]) -> List<Offer> {
  proved require every offer in offers { offer.miss.set < sets.size }

  claim has_no_repeats(sets, result)
  claim every kept in result { offers.has(kept) }
  claim every offer in offers {
    any kept in result { lists(sets, kept, offer.miss, offer.part) }
  }

  var firsts = List<Offer>(), listed = Set<Listing>()
  for offer in offers {
    invariant every listing: Listing {
      listed.has(listing) == any kept in firsts { listing_of(sets, kept) == listing }
    }

    if listed.add(listing_of(sets, offer)) { firsts.push(offer) }
  }

  firsts
}

// Returns an offer for each part of a continuing passage in `misses`, in the same order. Offers are
// chosen from the whole church year, so that the plans for two quarters agree.
pub fn find(sets: [ReadingSet], year: ChurchYear, misses: [Miss]) -> List<Offer> {
  proved require every miss in misses { missed.is_true(sets, year, miss) }

  claim every offer in result {
    any day in year.days { day.has_service and day.sunday == offer.sunday }
  }

  claim answers(sets, misses, result)
  claim has_no_repeats(sets, result)
  claim every offer in result { not offer.is_over_limit }
  claim every offer in result { is_sound(sets, year, offer) }

  claim every offer in result {
    not needs_line(offer) or is_first_placed(services_of(sets, year), offer)
  }

  services = services_of(sets, year)
  var offers = List<Offer>()
  for miss in misses {
    for part in sets[miss.set].readings {
      if part.passage is none { continue }
      offers.push(offer_for(services, miss, part, place_of(sets, misses, miss, part)))
    }
  }

  prove every offer in offers { misses.has(offer.miss) }
  prove every miss in misses {
    every part in sets[miss.set].readings {
      if part.passage is not none {
        any offer in offers { offer.miss == miss and offer.part == part }
      }
    }
  }

  without_repeats(sets, offers)
}
