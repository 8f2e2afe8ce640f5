// Shares out a church year's missed parts, so that no service has too many to add.
import ./calendar { Sunday }
import ./catch_up { CatchUp, Service }
import ./church_year { ChurchYear }
import ./missed { Miss }
import ./readings { ReadingSet }
import ./rules { ExtrasLimit }

// The parts that are first offered on one "Could add" line, as positions among the year's offers.
data Line { sunday: Sunday, parts: List<Size> }

// Where in the year it was missed, in thirds of a week, so that a gap lies between its Sundays.
fn point(miss: Miss) -> Int { 3 * miss.sunday + Int(miss.side) - 1 }

// Returns one miss for each lost week, in order.
fn lost_weeks(sets: [ReadingSet], misses: [Miss]) -> List<Miss> {
  var lost = misses.filter(miss => miss.reason is :short_season)
  lost.dedup_by(miss => sets[miss.set].slot)
  lost
}

// How far from this Sunday a part was missed. The lost weeks in one gap have no dates to tell them
// apart, so the second number counts those of them that are nearer.
fn distance(sets: [ReadingSet], lost: [Miss], place: Miss, sunday: Sunday) -> (Int, Int) {
  thirds = 3 * sunday - point(place)
  gap = lost.filter(miss => point(miss) == point(place))
  at = gap.find_where(miss => sets[miss.set].slot == sets[place.set].slot)
    else return (thirds.abs(), 0)
  (thirds.abs(), if thirds > 0 { gap.size - 1 - at } else { at })
}

// Returns the lines in the order that they take their turns: an earlier service's first, then those
// missed nearest to it, and then as they are printed.
fn lines_of(sets: [ReadingSet], misses: [Miss], catch_ups: [CatchUp]) -> List<Line> {
  printed = List
    .filled_by(catch_ups.size, at => Size(at))
    .filter(at => catch_ups[at].offer.fit is not :already_read)
    .sorted_by(at => catch_ups[at].passage())
  lines = printed
    .group_by(at => (catch_ups[at].offer.sunday, catch_ups[at].words()))
    .map(((sunday, _), parts) => Line { sunday, parts })
  lost = lost_weeks(sets, misses)
  ranked = lines.map(line => {
    distances = line.parts.map(at => distance(sets, lost, catch_ups[at].place, line.sunday))
    (line, distances.min() else panic("a line has a part"))
  })

  ranked.sorted_by(((line, nearest)) => (line.sunday, nearest)).map(((line, _)) => line)
}

// Whether a service that reads the part's passage comes between this Sunday and where it was
// missed.
fn breaks_order(services: [Service], found: CatchUp, sunday: Sunday) -> Bool {
  (from, to) = (point(found.place), 3 * sunday)
  services.any(
    service => min(from, to) < 3 * service.sunday < max(from, to) and service.continues(found.part)
  )
}

// Every part begins over the limit, and stays so until a service takes it. `taken` has the words of
// the lines that each service has taken.
type Sharing { limit: ExtrasLimit, catch_ups: List<CatchUp>, taken: Map<Sunday, Set<Text>> }

fn Sharing.new(limit: ExtrasLimit, services: [Service], catch_ups: [CatchUp]) -> Sharing {
  Sharing {
    limit,
    catch_ups: catch_ups.map(found => CatchUp {
      ..found,
      is_over_limit: found.offer.fit is not :already_read,
    }),
    taken: Map.of(services, service => (service.sunday, Set<Text>())),
  }
}

// Has the host take all the line's parts. Returns false if it has no room for them, or if one would
// be out of its passage's order there.
fn Sharing.give(edit self, services: [Service], line: Line, host: Service) -> Bool {
  if line.parts.any(at => breaks_order(services, @catch_ups[at], host.sunday)) { return false }

  // Parts of different passages may need a line each here, or may join one that the host has.
  offered = line.parts.map(at => @catch_ups[at].offered_at(host))
  edit taken = @taken.get(host.sunday) else panic("each service has its lines")
  added = Set.of(offered.map(found => found.words())).difference(taken)
  if taken.size + added.size > @limit { return false }
  taken.add_all(added)
  for index, at in line.parts { @catch_ups[at] = offered[index] }
  true
}

// Gives the line to the nearest service that can take it, if any can. The earlier wins a tie.
fn Sharing.move(edit self, services: [Service], line: Line) {
  for host in services.sorted_by(each => (each.sunday - line.sunday).abs()) {
    if @give(services, line, host) { return }
  }
}

// Returns the year's offers in the same order, with those that don't fit at their service moved to
// another, or else marked as over the limit.
pub fn share_out(
  sets: [ReadingSet],
  year: ChurchYear,
  misses: [Miss],
  limit: ExtrasLimit?,
) -> List<CatchUp> {
  proved require every miss in misses { missed.is_true(sets, year, miss) }

  catch_ups = catch_up.find(sets, year, misses)
  most = limit else return catch_ups
  services = catch_up.services_of(sets, year)
  var sharing = Sharing(most, services, catch_ups)

  // Every service keeps what it can of its own before any takes another's.
  var left_over = List<Line>()
  for line in lines_of(sets, misses, catch_ups) {
    home = services.first_where(each => each.sunday == line.sunday)
      else panic("a part is offered at a service")
    if not sharing.give(services, line, home) { left_over.push(line) }
  }

  for line in left_over { sharing.move(services, line) }

  sharing.catch_ups
}
