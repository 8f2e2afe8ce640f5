// Shares out a church year's missed parts, so that no service has too many to add.
import ./calendar { Sunday }
import ./church_year { ChurchYear }
import ./could_add { Line, is_among }
import ./missed { Miss }
import ./offers { Offer, Service, needs_line }
import ./readings { ReadingSet }
import ./rules { ExtrasLimit }
import ./trade

// A limit moves a part no more weeks than this from where it was first placed.
const longest_move = 8

// Whether the part has a "Could add" line on this Sunday, which isn't marked as over the limit.
pub spec fn counts_on(offer: Offer, sunday: Sunday) -> Bool {
  offer.sunday == sunday and needs_line(offer) and not offer.is_over_limit
}

// Whether `limit` lines are enough for all the parts that count on this Sunday.
pub spec fn is_within(limit: Int, offers: [Offer], sunday: Sunday) -> Bool {
  any lines: Set<Text> {
    lines.size <= limit and every offer in offers {
      if counts_on(offer, sunday) { lines.has(offer.words()) }
    }
  }
}

pub proof fn fewer_are_within(limit: Int, all: [Offer], fewer: [Offer], sunday: Sunday) {
  require is_within(limit, all, sunday), every offer in fewer { all.has(offer) }
  claim is_within(limit, fewer, sunday)
}

// Returns one miss for each lost week, in order.
fn lost_weeks(sets: [ReadingSet], misses: [Miss]) -> List<Miss> {
  var lost = misses.filter(miss => miss.reason is :short_season)
  lost.dedup_by(miss => sets[miss.set].slot)
  lost
}

// How far from this Sunday a part was missed. The lost weeks in one gap have no dates to tell them
// apart, so the second number counts those of them that are nearer.
fn distance(sets: [ReadingSet], lost: [Miss], place: Miss, sunday: Sunday) -> (Int, Int) {
  points = missed.point_on(sunday) - place.point()
  gap = lost.filter(miss => miss.point() == place.point())
  at = gap.find_where(miss => sets[miss.set].slot == sets[place.set].slot)
    else return (points.abs(), 0)
  (points.abs(), if points > 0 { gap.size - 1 - at } else { at })
}

// Returns the lines in the order that they take their turns: an earlier service's first, then those
// missed nearest to it, and then as they are printed.
fn in_turn(sets: [ReadingSet], misses: [Miss], offers: [Offer]) -> List<Line> {
  claim every line in result { is_among(offers, line) }

  lost = lost_weeks(sets, misses)
  could_add.lines_of(offers).sorted_by(line => {
    distances = line.positions.map(at => distance(sets, lost, offers[at].place, line.sunday))
    (line.sunday, distances.min() else panic("a line has a part"))
  })
}

// Whether a service that reads the part's passage comes between this Sunday and where it was
// missed.
fn breaks_order(services: [Service], offer: Offer, sunday: Sunday) -> Bool {
  (from, to) = (offer.place.point(), missed.point_on(sunday))
  services.any(
    service => min(from, to) < service.point() < max(from, to) and service.continues(offer.part)
  )
}

// `taken` has the words of the lines that each service has taken.
type Sharing { limit: ExtrasLimit, taken: Map<Sunday, Set<Text>> }
  claim every _, lines in @taken { lines.size <= @limit }

// Every service keeps what it can of its own lines, which are in turn.
fn Sharing.new(limit: ExtrasLimit, lines: [Line]) -> Sharing {
  claim result.limit == limit

  var sharing = Sharing { limit, taken: Map() }
  for line in lines { _ = sharing.give(line.sunday, [line.words]) }
  sharing
}

fn Sharing.has(self, sunday: Sunday, words: Text) -> Bool {
  @taken.get(sunday) is some(lines) and lines.has(words)
}

// Has a service take all these lines, some of which it may have already. Returns false if it has no
// room for them.
fn Sharing.give(edit self, sunday: Sunday, lines: [Text]) -> Bool {
  claim @limit == old @limit

  edit taken = @taken.get_or_insert(sunday, Set())
  added = Set.of(lines).difference(taken)
  if taken.size + added.size > @limit { return false }
  taken.add_all(added)
  true
}

// Gives the line to the nearest service that can take it, and returns its Sunday. The earlier wins
// a tie.
fn Sharing.move(edit self, services: [Service], first: [Offer], line: Line) -> Sunday? {
  proved require is_among(first, line)

  claim if result is some(sunday) {
    every at in line.positions { trade.may_go(services, first[at], sunday) }
  }

  near = services.filter(each => (each.sunday - line.sunday).abs() <= longest_move)
  for host in near.sorted_by(each => (each.sunday - line.sunday).abs()) {
    if line.positions.any(at => breaks_order(services, first[at], host.sunday)) { continue }

    // Parts of different passages may need a line each here.
    words = line.positions.map(at => first[at].moved_to(host).words())
    if @give(host.sunday, words) { return host.sunday }
  }

  none
}

// Returns each part's date, once the lines that don't fit have moved where they can.
fn moved_dates(
  limit: ExtrasLimit,
  services: [Service],
  first: [Offer],
  lines: [Line],
) -> List<Sunday> {
  proved require every line in lines { is_among(first, line) }
  proved require trade.are_first_placed(services, first)

  claim trade.may_all_go(services, first, result)

  var sharing = Sharing(limit, lines), dates = first.map(offer => offer.sunday)
  left_over = lines.filter(line => not sharing.has(line.sunday, line.words))
  for line in left_over {
    sunday = sharing.move(services, first, line) else continue
    for at in line.positions { dates[at] = sunday }
  }

  dates
}

// Marks the parts whose lines their services haven't taken.
fn Sharing.marked(self, offers: [Offer]) -> List<Offer> {
  claim every sunday: Sunday { is_within(@limit, result, sunday) } by {
    prove (@taken.get(sunday) else Set<Text>()).size <= @limit
  }

  claim result.size == offers.size and every at, offer in result {
    offer == Offer { ..offers[at], is_over_limit: offer.is_over_limit }
      and (not offer.is_over_limit or needs_line(offer))
  }

  offers.map(offer => Offer {
    ..offer,
    is_over_limit: offer.has_line() and not @has(offer.sunday, offer.words()),
  })
}

// Returns the year's offers in the same order. Lines that don't fit at their service move, each
// passage's lines then trade dates, and those that still don't fit are marked as over the limit.
pub fn share_out(
  sets: [ReadingSet],
  year: ChurchYear,
  misses: [Miss],
  limit: ExtrasLimit?,
) -> List<Offer> {
  proved require every miss in misses { missed.is_true(sets, year, miss) }

  claim if limit is none { result == offers.find(sets, year, misses) }
  claim trade.are_moved_well(
    offers.services_of(sets, year),
    offers.find(sets, year, misses),
    result,
  )
  claim if limit is some(most) {
    every day in year.days { is_within(most, result, day.sunday) }
  }

  // No passage is offered backwards.
  claim trade.are_in_order(offers.find(sets, year, misses), result)

  // No part ends up more than eight weeks from where it was first placed.
  claim every at, first in offers.find(sets, year, misses) {
    (result[at].sunday - first.sunday).abs() <= 8
  }

  // All that holds of the first offers still does.
  claim every offer in result {
    any day in year.days { day.has_service and day.sunday == offer.sunday }
  }

  claim offers.answers(sets, misses, result)
  claim offers.has_no_repeats(sets, result)
  claim every offer in result { offers.is_sound(sets, year, offer) }

  first = offers.find(sets, year, misses)
  proof trade.first_placed_in_order(offers.services_of(sets, year), first)
  most = limit else return first
  services = offers.services_of(sets, year)
  dates = moved_dates(most, services, first, in_turn(sets, misses, first))
  traded = trade.traded(services, first, dates)
  last = Sharing(most, in_turn(sets, misses, traded)).marked(traded)
  prove trade.are_moved_well(services, first, last)
  last
}
