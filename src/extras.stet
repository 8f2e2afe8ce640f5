// Shares out a church year's missed parts, so that no service has too many to add.
import ./calendar { Sunday }
import ./catch_up { CatchUp, Service }
import ./church_year { ChurchYear }
import ./could_add { Line, is_among }
import ./missed { Miss }
import ./readings { ReadingSet }
import ./rules { ExtrasLimit }
import ./trade

// A limit moves a part no more weeks than this from where it was first placed.
const longest_move = 8

// Whether the part has a "Could add" line on this Sunday, which isn't marked as over the limit.
pub spec fn counts_on(found: CatchUp, sunday: Sunday) -> Bool {
  found.offer.sunday == sunday and found.offer.fit is not :already_read and not found.is_over_limit
}

// Whether `limit` lines are enough for all the parts that count on this Sunday.
pub spec fn is_within(limit: Int, catch_ups: [CatchUp], sunday: Sunday) -> Bool {
  any lines: Set<Text> {
    lines.size <= limit and every found in catch_ups {
      if counts_on(found, sunday) { lines.has(found.words()) }
    }
  }
}

// Whether they are the same parts, and each has its offer from `before` or another that suits it.
// One that is read anyway, or is over the limit, hasn't moved.
spec fn are_moved_well(services: [Service], before: [CatchUp], after: [CatchUp]) -> Bool {
  after.size == before.size and every at, now in after {
    was = before[at]
    now.miss == was.miss
      and now.part == was.part
      and now.place == was.place
      and (now.offer.fit is :already_read) == (was.offer.fit is :already_read)
      and (not now.is_over_limit or now.offer.fit is not :already_read)
      and (now.offer == was.offer
        or (not now.is_over_limit
          and now.offer.fit is not :already_read
          and catch_up.suits(services, now.place, now.part, now.offer)))
  }
}

// Returns one miss for each lost week, in order.
fn lost_weeks(sets: [ReadingSet], misses: [Miss]) -> List<Miss> {
  var lost = misses.filter(miss => miss.reason is :short_season)
  lost.dedup_by(miss => sets[miss.set].slot)
  lost
}

// How far from this Sunday a part was missed. The lost weeks in one gap have no dates to tell them
// apart, so the second number counts those of them that are nearer.
fn distance(sets: [ReadingSet], lost: [Miss], place: Miss, sunday: Sunday) -> (Int, Int) {
  thirds = 3 * sunday - place.point()
  gap = lost.filter(miss => miss.point() == place.point())
  at = gap.find_where(miss => sets[miss.set].slot == sets[place.set].slot)
    else return (thirds.abs(), 0)
  (thirds.abs(), if thirds > 0 { gap.size - 1 - at } else { at })
}

// Returns the lines in the order that they take their turns: an earlier service's first, then those
// missed nearest to it, and then as they are printed.
fn in_turn(sets: [ReadingSet], misses: [Miss], catch_ups: [CatchUp]) -> List<Line> {
  claim every line in result { is_among(catch_ups, line) }

  lost = lost_weeks(sets, misses)
  could_add.lines_of(catch_ups).sorted_by(line => {
    distances = line.parts.map(at => distance(sets, lost, catch_ups[at].place, line.sunday))
    (line.sunday, distances.min() else panic("a line has a part"))
  })
}

// Whether a service that reads the part's passage comes between this Sunday and where it was
// missed.
fn breaks_order(services: [Service], found: CatchUp, sunday: Sunday) -> Bool {
  (from, to) = (found.place.point(), 3 * sunday)
  services.any(
    service => min(from, to) < 3 * service.sunday < max(from, to) and service.continues(found.part)
  )
}

// Every part begins over the limit, and stays so until a service takes it. `taken` has the words of
// the lines that each service has taken.
type Sharing { limit: ExtrasLimit, catch_ups: List<CatchUp>, taken: Map<Sunday, Set<Text>> }
  claim every _, lines in @taken { lines.size <= @limit }
  claim every found in @catch_ups {
    if counts_on(found, found.offer.sunday) {
      @taken.get(found.offer.sunday) is some(lines) and lines.has(found.words())
    }
  }

fn Sharing.new(limit: ExtrasLimit, services: [Service], catch_ups: [CatchUp]) -> Sharing {
  claim result.limit == limit and are_moved_well(services, catch_ups, result.catch_ups)

  Sharing {
    limit,
    catch_ups: catch_ups.map(found => CatchUp {
      ..found,
      is_over_limit: found.offer.fit is not :already_read,
    }),
    taken: Map.of(services, service => (service.sunday, Set<Text>())),
  }
}

// Has the host take all the line's parts. Returns false if it has no room for them, or if one would
// be out of its passage's order there.
fn Sharing.give(edit self, services: [Service], line: Line, host: Service) -> Bool {
  proved require services.has(host) and is_among(@catch_ups, line)

  claim @limit == old @limit
  claim every first: List<CatchUp> {
    if are_moved_well(services, first, old @catch_ups) {
      are_moved_well(services, first, @catch_ups)
    }
  }

  if line.parts.any(at => breaks_order(services, @catch_ups[at], host.sunday)) { return false }

  // Parts of different passages may need a line each here, or may join one that the host has.
  offered = line.parts.map(at => @catch_ups[at].offered_at(host))
  edit taken = @taken.get(host.sunday) else panic("each service has its lines")
  added = Set.of(offered.map(found => found.words())).difference(taken)
  if taken.size + added.size > @limit { return false }
  taken.add_all(added)
  for index, at in line.parts { @catch_ups[at] = offered[index] }
  true
}

// Gives the line to the nearest service that can take it, if any can. The earlier wins a tie.
fn Sharing.move(edit self, services: [Service], line: Line) {
  proved require is_among(@catch_ups, line)

  claim @limit == old @limit
  claim every first: List<CatchUp> {
    if are_moved_well(services, first, old @catch_ups) {
      are_moved_well(services, first, @catch_ups)
    }
  }

  near = services.filter(each => (each.sunday - line.sunday).abs() <= longest_move)
  for host in near.sorted_by(each => (each.sunday - line.sunday).abs()) {
    if @give(services, line, host) { return }
  }
}

// Returns the year's offers in the same order, with those that don't fit at their service moved to
// another, or else marked as over the limit.
pub fn share_out(
  sets: [ReadingSet],
  year: ChurchYear,
  misses: [Miss],
  limit: ExtrasLimit?,
) -> List<CatchUp> {
  proved require every miss in misses { missed.is_true(sets, year, miss) }

  claim if limit is none { result == catch_up.find(sets, year, misses) }
  claim are_moved_well(catch_up.services_of(sets, year), catch_up.find(sets, year, misses), result)
  claim if limit is some(most) {
    every day in year.days { is_within(most, result, day.sunday) }
  }

  // No passage is offered backwards.
  claim if church_year.runs_in_order(year) {
    trade.are_in_order(catch_up.find(sets, year, misses), result)
  }

  // No part ends up more than eight weeks from where it was first placed.
  claim every at, first in catch_up.find(sets, year, misses) {
    (result[at].offer.sunday - first.offer.sunday).abs() <= 8
  }

  // All that holds of the first offers still does.
  claim every found in result {
    any day in year.days { day.has_service and day.sunday == found.offer.sunday }
  }

  claim catch_up.answers(sets, misses, result)
  claim catch_up.has_no_repeats(sets, result)
  claim if church_year.runs_in_order(year) {
    every found in result { catch_up.is_sound(sets, year, found) }
  }

  catch_ups = catch_up.find(sets, year, misses)
  most = limit else return catch_ups
  services = catch_up.services_of(sets, year)
  var sharing = Sharing(most, services, catch_ups)

  // Every service keeps what it can of its own before any takes another's.
  var left_over = List<Line>()
  for line in in_turn(sets, misses, catch_ups) {
    invariant sharing.limit == most and are_moved_well(services, catch_ups, sharing.catch_ups)
    invariant every spare in left_over { is_among(catch_ups, spare) }

    home = services.first_where(each => each.sunday == line.sunday)
      else panic("a part is offered at a service")
    if not sharing.give(services, line, home) { left_over.push(line) }
  }

  for line in left_over {
    invariant sharing.limit == most and are_moved_well(services, catch_ups, sharing.catch_ups)

    sharing.move(services, line)
  }

  prove every day in year.days { is_within(most, sharing.catch_ups, day.sunday) } by {
    prove (sharing.taken.get(day.sunday) else Set<Text>()).size <= most
  }

  sharing.catch_ups
}
